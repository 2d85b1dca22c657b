// An envelope holds, for each sample of a series, the lowest and highest levels within the band
// around it. Whatever a path pairs with that position, it pairs it with something in that span.
import ./lanes { Frame, Row, higher, lanes, lower, pairs, zip_rows }

// The envelope of one pair of channels at one position.
pub data Span { low: Row, high: Row }

pub const blank_span = Span { low: [0; 2 * lanes], high: [0; 2 * lanes] }

// Returns how far each level is from the nearest point of its span.
pub inline fn Span.gaps_to(self, levels: Row) -> Row {
  zip_rows(levels, lower(higher(levels, @low), @high), (level, nearest) => level -% nearest)
}

// Calls `visit` with each pair of channels, each position and its span. `suffixes` is scratch
// space.
//
// This is van Herk's method, whose work doesn't grow with the band. The series is cut into blocks
// as wide as a span, so each span is the end of one block joined with the start of the next. Taking
// one pair at a time keeps a wide band's suffixes in the fastest cache.
pub inline fn each_span(
  series: [Frame],
  band: Size,
  edit suffixes: [Span],
  visit: fn(Int, Int, Span),
) {
  require series.size > 0, suffixes.size == 2 * band + 1

  var middle = 0
  while middle < series.size {
    for pair in 0..pairs {
      each_span_in_block(
        series,
        pair,
        middle,
        band,
        edit suffixes,
        (at, span) => visit(pair, at, span),
      )
    }

    middle += suffixes.size
  }
}

// Visits the positions whose spans begin in the block around `middle`.
inline fn each_span_in_block(
  series: [Frame],
  pair: Int,
  middle: Size,
  band: Size,
  edit suffixes: [Span],
  visit: fn(Int, Span),
) {
  (first, last) = (max(middle - band, 0), min(middle + band, series.size - 1))
  missing = first - (middle - band)
  block = series[first..last + 1]
  edit stored = suffixes[missing..][..block.size]
  var low = copy series[last][pair], high = copy series[last][pair]
  for k, frame in reverse block {
    low = lower(low, frame[pair])
    high = higher(high, frame[pair])
    stored[k].low = low
    stored[k].high = high
  }

  for edit suffix in suffixes[..missing] {
    suffix.low = low
    suffix.high = high
  }

  // Each span reaches one sample further than the one before, until the series runs out.
  count = min(suffixes.size, series.size - middle)
  newest = series[last..min(last + count, series.size)]
  low = series[last][pair]
  high = series[last][pair]
  for k, frame in newest {
    low = lower(low, frame[pair])
    high = higher(high, frame[pair])
    visit(middle + k, Span {
      low: lower(low, suffixes[k].low),
      high: higher(high, suffixes[k].high),
    })
  }

  for k in newest.size..count {
    visit(middle + k, Span {
      low: lower(low, suffixes[k].low),
      high: higher(high, suffixes[k].high),
    })
  }
}
