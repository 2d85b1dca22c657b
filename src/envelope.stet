// An envelope has a span for each sample of a series: the lowest and highest levels within the band
// around it. Whatever a path pairs with that position, it pairs it with something in that span.
import ./lanes {
  Frame, Pair, Row, first_of, higher, lanes, lower, pairs, row_of, second_of, zip_rows,
}
import ./model { outside }

// The span of one pair of channels, in every lane.
pub data RowSpan { low: Row, high: Row }

pub const blank_span = RowSpan { low: [0; 2 * lanes], high: [0; 2 * lanes] }

pub spec fn RowSpan.has(self, levels: Row) -> Bool {
  opaque

  every k in 0..2 * lanes { @low[k] <= levels[k] <= @high[k] }
}

// Whether it has every sample of the series from `first` to `last`.
pub spec fn RowSpan.covers(self, series: [Frame], pair: Int, first: Int, last: Int) -> Bool {
  0 <= pair < pairs
    and every at in max(first, 0)..min(last + 1, series.size) { @has(series[at][pair]) }
}

pub inline fn RowSpan.of(levels: Row) -> RowSpan {
  claim result.has(levels)

  RowSpan { low: levels, high: levels }
}

pub inline fn RowSpan.widen(edit self, other: RowSpan) {
  claim every levels: Row {
    if (old self).has(levels) or other.has(levels) { @has(levels) }
  }

  @low = lower(@low, other.low)
  @high = higher(@high, other.high)
}

// Takes in one more sample, unless the series has run out.
pub inline fn RowSpan.reach(
  edit self,
  series: [Frame],
  pair: Int,
  first: ProofOnly<Int>,
  last: Size,
) {
  proved require @covers(series, pair, first, last - 1)
  claim @covers(series, pair, first, last)

  @widen(RowSpan.of(series[min(last, series.size - 1)][pair]))
}

// Assigning a whole span would copy it by way of the stack.
inline fn RowSpan.set(edit self, other: RowSpan) {
  claim self == other

  @low = other.low
  @high = other.high
}

// Returns how far the pair's levels are from the nearest point of each lane's span.
pub inline fn RowSpan.gaps_to(self, pair: Pair) -> Row {
  claim every k in 0..lanes {
    @has_gap(2 * k, first_of(pair), result) and @has_gap(2 * k + 1, second_of(pair), result)
  }

  levels = row_of([pair; lanes])
  zip_rows(levels, lower(higher(levels, @low), @high), (level, nearest) => level -% nearest)
}

pub spec fn RowSpan.has_gap(self, at: Int, level: Int, gaps: Row) -> Bool {
  require 0 <= at < 2 * lanes

  exact = outside(level, @low[at], @high[at])
  gaps[at] == exact or exact.abs() > i16.max_value()
}

// Writes the spans of one pair of channels, from position `middle` on, and returns how many.
//
// This is van Herk's method, whose work doesn't grow with the band. The series is cut into blocks
// as wide as a span, so each span is the end of one block joined with the start of the next. Taking
// one pair at a time keeps a wide band's spans in the fastest cache.
pub inline fn write_spans(
  series: [Frame],
  pair: Int,
  middle: Size,
  band: Size,
  edit spans: [RowSpan],
) -> Size {
  require 0 <= pair < pairs, middle < series.size, spans.size == 2 * band + 1
  claim result == min(spans.size, series.size - middle)
  claim every k in 0..result {
    spans[k].covers(series, pair, middle + k - band, middle + k + band)
  }

  last = min(middle + band, series.size - 1)
  write_suffixes(series, pair, middle - band, last, edit spans)
  count = min(spans.size, series.size - middle)
  var prefix = RowSpan.of(series[last][pair])
  for k in 0..count {
    // The spans before k are whole, and the others still have only their suffixes.
    invariant prefix.covers(series, pair, last, middle + k + band - 1)
    invariant every done in 0..k {
      spans[done].covers(series, pair, middle + done - band, middle + done + band)
    }

    invariant every left in k..count {
      spans[left].covers(series, pair, middle - band + left, last)
    }

    prefix.reach(series, pair, proof_only(last), middle + k + band)
    spans[k].widen(prefix)
  }

  count
}

// Writes the span from each position of a block to its last. It may begin before the series does.
pub inline fn write_suffixes(
  series: [Frame],
  pair: Int,
  first: Int,
  last: Size,
  edit spans: [RowSpan],
) {
  require 0 <= pair < pairs, first <= last < series.size, last - first < spans.size
  claim every k in 0..last - first + 1 { spans[k].covers(series, pair, first + k, last) }

  missing = max(-first, 0)
  block = series[first + missing..last + 1]
  var suffix = RowSpan.of(series[last][pair])
  for k, frame in reverse block {
    invariant suffix.covers(series, pair, first + missing + k, last)
    invariant every done in missing + k..last - first + 1 {
      spans[done].covers(series, pair, first + done, last)
    }

    suffix.widen(RowSpan.of(frame[pair]))
    spans[missing + k].set(suffix)
  }

  for k in 0..missing {
    invariant every done in 0..last - first + 1 {
      k <= done < missing or spans[done].covers(series, pair, first + done, last)
    }

    spans[k].set(suffix)
  }
}
