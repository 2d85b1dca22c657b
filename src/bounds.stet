// Lower bounds on a window's warping cost, cheapest first. A window whose bound is over the limit
// can't be a hit, so it needn't be warped.
import ./batch { Batch }
import ./envelope { Span, each_span }
import ./example { Example }
import ./lanes {
  Costs, Frame, Mask, Row, cost_between, lanes, no_costs, plus, row_of, row_products,
}
import ./lanes { spread, within }

// Every path pairs the two first samples, and the two last ones.
pub inline fn endpoint_bound(first: Frame, last: Frame, example: Example) -> Costs {
  plus(
    cost_between(first, spread(example.levels[0])),
    cost_between(last, spread(example.levels[example.length - 1])),
  )
}

const samples_between_checks = 32

// Every path pairs each of the window's samples with something in the example's envelope there.
//
// Returns the lanes of `alive` that are within the limit, and stops as soon as there are none. The
// window is normalised on the way. If any lane is left, `window` has all of its levels.
pub simd fn within_example_envelope(
  batch: Batch,
  example: Example,
  alive: Mask,
  limit: i32,
  edit window: [Frame],
) -> Mask {
  require window.size == example.length

  var bound = no_costs, left = alive
  for from in 0..window.size by samples_between_checks {
    to = min(from + samples_between_checks, window.size)
    ranges = example.envelope[from..to]
    batch.write_levels(from, edit window[from..to])
    for at, frame in window[from..to] { bound = plus(bound, ranges[at].cost_to(frame)) }
    left &= within(bound, limit)
    if left == 0 { break }
  }

  left
}

// Likewise, every path pairs each of the example's samples with something in the window's envelope.
pub simd fn window_envelope_bound(
  window: [Frame],
  example: Example,
  edit suffixes: [Span],
) -> Costs {
  var bound = no_costs
  each_window_envelope_gap(window, example, edit suffixes, (_, gaps) => {
    bound = row_products(bound, gaps, gaps)
  })

  bound
}

// Calls `visit` with each of the example's samples, once for each pair of channels.
pub inline fn each_window_envelope_gap(
  window: [Frame],
  example: Example,
  edit suffixes: [Span],
  visit: fn(Int, Row),
) {
  levels = example.levels[..window.size]
  each_span(window, example.band, edit suffixes, (pair, at, span) => {
    visit(at, span.gaps_to(row_of([levels[at][pair]; lanes])))
  })
}
