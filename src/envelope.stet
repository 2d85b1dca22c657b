// An envelope holds, for each sample of a series, the lowest and highest levels within the band
// around it. Whatever a path pairs with that position, it pairs it with something in that span.
import ./lanes { Costs, Frame, blank_frame, cost_between, lanes, pairs }

pub data Span { low: Frame, high: Frame }

pub const blank_span = Span { low: blank_frame, high: blank_frame }

inline fn Span.of(frame: Frame) -> Span { Span { low: frame, high: frame } }

inline fn Span.joined(self, other: Span) -> Span {
  var both = blank_span
  for pair in 0..pairs {
    for k in 0..2 * lanes {
      both.low[pair][k] = min(@low[pair][k], other.low[pair][k])
      both.high[pair][k] = max(@high[pair][k], other.high[pair][k])
    }
  }

  both
}

// Returns the squared distance from the frame to the nearest point of the span.
pub inline fn Span.cost_to(self, frame: Frame) -> Costs {
  var nearest = blank_frame
  for pair in 0..pairs {
    for k in 0..2 * lanes {
      nearest[pair][k] = min(max(frame[pair][k], @low[pair][k]), @high[pair][k])
    }
  }

  cost_between(frame, nearest)
}

// Calls `visit` with each position and its span, in order. `suffixes` is scratch space.
//
// This is van Herk's method, whose work doesn't grow with the band. The series is cut into blocks
// as wide as a span, so each span is the end of one block joined with the start of the next.
// Positions past either end of the series stand for the sample at that end, which is in the span
// anyway.
pub inline fn each_span(series: [Frame], band: Size, edit suffixes: [Span], visit: fn(Int, Span)) {
  require series.size > 0, suffixes.size == 2 * band + 1

  last = series.size - 1
  var block = 0
  while block < series.size {
    var suffix = Span.of(series[min(block + band, last)])
    for k in reverse 0..suffixes.size {
      suffix = suffix.joined(Span.of(series[(block + k - band).clamp(0, last)]))
      suffixes[k] = suffix
    }

    var prefix = Span.of(series[min(block + band, last)])
    for k in 0..min(suffixes.size, series.size - block) {
      prefix = prefix.joined(Span.of(series[min(block + k + band, last)]))
      visit(block + k, suffixes[k].joined(prefix))
    }

    block += suffixes.size
  }
}
