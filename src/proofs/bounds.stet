// The window's envelope is added up a pair of channels at a time, so this splits the floors
// likewise.
part of bounds

pub spec fn flipped(window: [Frame], example: Example, k: Lane) -> Warping {
  example.warping(series_of(window, k)).flipped()
}

spec fn channels_of(x: Vector, pair: Int) -> (Int, Int) {
  if pair == 0 { (x.a, x.b) } else if pair == 1 { (x.c, x.d) } else { (x.e, x.f) }
}

spec fn pair_gap(x: (Int, Int), y: (Int, Int)) -> Int {
  claim result >= 0

  (x.0 - y.0) * (x.0 - y.0) + (x.1 - y.1) * (x.1 - y.1)
}

spec fn pair_floor(warping: Warping, pair: Int, at: Int) -> Int {
  opaque

  claim result >= 0

  if not warping.allows(at, at) { return 0 }
  nearest = warping.example[warping.nearest(at, warping.example.size)]
  pair_gap(channels_of(warping.window[at], pair), channels_of(nearest, pair))
}

spec fn pair_floors(warping: Warping, pair: Int, from: Int, to: Int) -> Int {
  decreases to - from
  claim result >= 0

  if to <= from {
    0
  } else {
    pair_floors(warping, pair, from, to - 1) + pair_floor(warping, pair, to - 1)
  }
}

// The floors before `from`, and those of the first `done` pairs from there up to `to`.
spec fn block_floors(warping: Warping, from: Int, to: Int, done: Int) -> Int {
  warping.floors(from)
    + (if done > 0 { pair_floors(warping, 0, from, to) } else { 0 })
    + (if done > 1 { pair_floors(warping, 1, from, to) } else { 0 })
    + (if done > 2 { pair_floors(warping, 2, from, to) } else { 0 })
}

proof fn pair_floors_grow(warping: Warping, pair: Int, from: Int, to: Int, end: Int) {
  require to <= end
  decreases end - to
  claim pair_floors(warping, pair, from, to) <= pair_floors(warping, pair, from, end)

  if to < end { pair_floors_grow(warping, pair, from, to, end - 1) }
}

proof fn pairs_make_a_floor(warping: Warping, at: Int) {
  claim warping.floor(at)
    == pair_floor(warping, 0, at) + pair_floor(warping, 1, at) + pair_floor(warping, 2, at)
}

proof fn pairs_add_up(warping: Warping, from: Int, to: Int) {
  require 0 <= from <= to
  decreases to - from
  claim block_floors(warping, from, to, pairs) == warping.floors(to)

  if from < to {
    pairs_add_up(warping, from, to - 1)
    pairs_make_a_floor(warping, to - 1)
  }
}

proof fn gaps_are_least(span: RowSpan, gaps: Row, inside: Row, levels: (Int, Int), k: Lane) {
  require span.has(inside),
    span.has_gap(2 * k, levels.0, gaps),
    span.has_gap(2 * k + 1, levels.1, gaps)
  require (levels.0 - inside[2 * k]).abs() <= 32_767, (levels.1 - inside[2 * k + 1]).abs() <= 32_767
  claim 0 <= row_dot(gaps, gaps, k) <= pair_gap(levels, (inside[2 * k], inside[2 * k + 1]))

  outside_is_least(levels.0, span.low[2 * k], span.high[2 * k], inside[2 * k])
  outside_is_least(levels.1, span.low[2 * k + 1], span.high[2 * k + 1], inside[2 * k + 1])
}

proof fn span_is_below_floor(
  window: [Frame],
  example: Example,
  span: RowSpan,
  gaps: Row,
  pair: Int,
  at: Int,
  k: Lane,
) {
  require are_normal(window), window.size == example.length, 0 <= at < window.size
  require span.covers(window, pair, at - example.band, at + example.band)
  require span.has_gap(2 * k, first_of(example.levels[at][pair]), gaps)
  require span.has_gap(2 * k + 1, second_of(example.levels[at][pair]), gaps)
  claim 0 <= row_dot(gaps, gaps, k) <= pair_floor(flipped(window, example, k), pair, at)

  other = flipped(window, example, k).nearest(at, window.size)
  (inside, levels) = (window[other][pair], channels_of(example.series[at], pair))
  each_is_small(series_of(window, k), other)
  gaps_are_least(span, gaps, inside, levels, k)
}
