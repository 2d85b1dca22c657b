// Why the example's envelope is no further from a sample than any path is.
part of example

spec fn PairSpan.has(self, levels: Row) -> Bool {
  first_of(@low) <= levels[0] <= first_of(@high)
    and second_of(@low) <= levels[1] <= second_of(@high)
}

spec fn are_pair_spans(spans: [PairSpan], frames: [Frame], pair: Int, band: Int) -> Bool {
  require 0 <= pair < pairs

  every at in 0..spans.size {
    every other in max(at - band, 0)..min(at + band + 1, frames.size) {
      spans[at].has(frames[other][pair])
    }
  }
}

pub proof fn point_span_is_below_floor(example: Example, window: [Vector], at: Int) {
  require is_normal(window), window.size == example.length, 0 <= at < window.size

  spec nearest =
    window[at].clamped(vector_of(example.envelope[at].low), vector_of(example.envelope[at].high))
  claim gap(window[at], nearest) <= example.warping(window).floor(at)
  claim window[at].minus(nearest).is_within(32_767)

  other = example.warping(window).nearest(at, example.length)
  each_is_small(window, at)
  span = example.envelope[at]
  clamped_is_nearest(window[at], vector_of(span.low), vector_of(span.high), example.series[other])
}

pub proof fn column_gives_gap(example: Example, at: Int, levels: Vector) {
  require 0 <= at < example.length

  spec column = example.columns[at]
  claim column.power == example.series[at].power() <= 66_000_000
  claim gap(levels, example.series[at])
    == levels.power() + dot(levels, vector_of(column.doubled)) + column.power
  claim gap(example.series[at], levels)
    == gap(levels, example.series[at])
    <= 2 * levels.power() + 2 * column.power

  each_is_small(example.series, at)
  gap_expands(levels, example.series[at])
}
