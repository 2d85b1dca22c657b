// Lower bounds on a window's warping cost, cheapest first. A window whose bound is over the limit
// can't be a hit, so it needn't be warped.
part proofs/bounds

import ./batch { Batch, levels_are_exact, window_is_exact }
import ./envelope { RowSpan, write_suffixes }
import ./example { Example, point_span_is_below_floor }
import ./lanes {
  Costs, Frame, Lane, Mask, Row, are_normal, common, cost_between, first_of, has_lane,
}
import ./lanes { lane_of, lanes, no_costs, pairs, plus, row_dot, row_of, row_products, second_of }
import ./lanes { series_of, spread, vector_of, within }
import ./model { Vector, Warping, dot, each_is_small, floors_are_a_bound, gap, outside }
import ./model { outside_is_least, paths_pay_for_the_ends }

pub inline fn ends_cost(first: Frame, last: Frame, example: Example) -> Costs {
  claim every k in 0..lanes {
    (x, y) = (lane_of(first, k), lane_of(last, k))
    exact = gap(x, example.series[0]) + gap(y, example.series[example.length - 1])
    if x.is_small() and y.is_small() and exact <= i32.max_value() { result[k] == exact }
  }

  proof each_is_small(example.series, 0)
  proof each_is_small(example.series, example.length - 1)
  plus(
    cost_between(first, spread(example.levels[0])),
    cost_between(last, spread(example.levels[example.length - 1])),
  )
}

// Every path pairs the two first samples, and the two last ones.
pub inline fn endpoint_bound(batch: Batch, example: Example) -> Costs {
  proved require batch.suits(example.length)
  claim every k in 0..lanes { 0 <= result[k] <= warping_of(batch, example, k).cost() }

  (first, last) = (batch.levels(0), batch.levels(example.length - 1))
  bound = ends_cost(first, last, example)
  prove every k in 0..lanes { 0 <= bound[k] <= warping_of(batch, example, k).cost() } by {
    levels_are_exact(batch, example.length, 0, first, k)
    paths_pay_for_the_ends(warping_of(batch, example, k))
  }

  bound
}

pub spec fn warping_of(batch: Batch, example: Example, k: Lane) -> Warping {
  example.warping(batch.series(k, example.length))
}

const samples_between_checks = 32

// Every path pairs each of the window's samples with something in the example's envelope there.
//
// Returns the lanes of `alive` that are within the limit, and stops as soon as there are none. The
// window is normalised on the way. If any lane is left, `window` has all of its levels.
pub simd fn within_example_envelope(
  batch: Batch,
  example: Example,
  alive: Mask,
  limit: i32,
  edit window: [Frame],
) -> Mask {
  require window.size == example.length
  proved require batch.suits(example.length)
  claim every k in 0..lanes {
    if has_lane(alive, k) and warping_of(batch, example, k).cost() <= limit { has_lane(result, k) }
  }

  claim result == 0 or batch.is_in(window)

  var bound = no_costs, left = alive, from: Size = 0
  while from < window.size {
    invariant every k in 0..lanes { 0 <= bound[k] <= warping_of(batch, example, k).floors(from) }

    to = min(from + samples_between_checks, window.size)
    batch.write_levels(from, edit window[from..to])
    for at in from..to {
      invariant every k in 0..lanes { 0 <= bound[k] <= warping_of(batch, example, k).floors(at) }

      term = example.envelope[at].cost_to(window[at])
      prove every k in 0..lanes {
        0 <= term[k] <= warping_of(batch, example, k).floor(at) and bound[k] + term[k] < 1 << 28
      } by {
        levels_are_exact(batch, example.length, at, window[at], k)
        point_span_is_below_floor(example, batch.series(k, example.length), at)
        floors_are_a_bound(warping_of(batch, example, k), at + 1)
      }

      bound = plus(bound, term)
    }

    prove every k in 0..lanes { bound[k] <= warping_of(batch, example, k).cost() } by {
      floors_are_a_bound(warping_of(batch, example, k), to)
    }

    left = common(left, within(bound, limit))
    if left == 0 { return left }
    from = to
  }

  proof window_is_exact(batch, window)
  left
}

// Likewise, every path pairs each of the example's samples with something in the window's envelope.
// `spans` is scratch space.
pub simd fn window_envelope_bound(
  window: [Frame],
  example: Example,
  edit spans: [RowSpan],
) -> Costs {
  require window.size == example.length
  proved require are_normal(window)
  claim every k in 0..lanes {
    0 <= result[k] <= example.warping(series_of(window, k)).cost()
  } by {
    floors_are_a_bound(example.warping(series_of(window, k)), window.size)
  }

  var bound = no_costs, middle: Size = 0
  while middle < window.size {
    end = min(middle + spans.size, window.size)
    for pair in 0..pairs {
      invariant every k in 0..lanes {
        0 <= bound[k] <= block_floors(flipped(window, example, k), middle, end, pair)
      }

      prove every k in 0..lanes {
        block_floors(flipped(window, example, k), middle, end, pairs) < 1 << 28
      } by {
        floors_are_a_bound(flipped(window, example, k), end)
      }

      bound = add_block(bound, window, example, pair, middle, edit spans)
    }

    prove every k in 0..lanes { bound[k] <= flipped(window, example, k).floors(end) } by {
      pairs_add_up(flipped(window, example, k), middle, end)
    }

    middle = end
  }

  bound
}

// Adds one pair's terms, for as many positions as there are spans. This does what `write_spans`
// does, but uses each span without storing it.
inline fn add_block(
  earlier: Costs,
  window: [Frame],
  example: Example,
  pair: Int,
  middle: Size,
  edit spans: [RowSpan],
) -> Costs {
  spec end = min(middle + (old spans).size, window.size)
  require window.size == example.length, middle < window.size, spans.size == 2 * example.band + 1
  proved require are_normal(window)
  proved require every k in 0..lanes {
    earlier[k] + pair_floors(flipped(window, example, k), pair, middle, end) < 1 << 28
  }

  claim every k in 0..lanes {
    0 <= result[k] - earlier[k] <= pair_floors(flipped(window, example, k), pair, middle, end)
  }

  var bound = earlier
  band = example.band
  last = min(middle + band, window.size - 1)
  write_suffixes(window, pair, middle - band, last, edit spans)
  count = min(spans.size, window.size - middle)
  levels = example.levels[middle..middle + count]
  var prefix = RowSpan.of(window[last][pair])
  for at, suffix in spans[..count] {
    invariant every k in 0..lanes {
      0
        <= bound[k] - earlier[k]
        <= pair_floors(flipped(window, example, k), pair, middle, middle + at)
    }

    prefix.reach(window, pair, proof_only(last), middle + at + band)
    var span = RowSpan { low: suffix.low, high: suffix.high }
    span.widen(prefix)
    gaps = span.gaps_to(levels[at][pair])
    prove every k in 0..lanes {
      0 <= row_dot(gaps, gaps, k) <= pair_floor(flipped(window, example, k), pair, middle + at)
        and bound[k] + row_dot(gaps, gaps, k) < 1 << 28
    } by {
      span_is_below_floor(window, example, span, gaps, pair, middle + at, k)
      pair_floors_grow(flipped(window, example, k), pair, middle, middle + at + 1, end)
    }

    bound = row_products(bound, gaps, gaps)
  }

  bound
}
