// An envelope holds, for each sample of a series, the lowest and highest levels within the band
// around it. Whatever a path pairs with that position, it pairs it with something in that span.
import ./lanes { Costs, Frame, blank_frame, cost_between, higher, lower, store }

pub data Span { low: Frame, high: Frame }

pub const blank_span = Span { low: blank_frame, high: blank_frame }

// Returns the squared distance from the frame to the nearest point of the span.
pub inline fn Span.cost_to(self, frame: Frame) -> Costs {
  cost_between(frame, lower(higher(frame, @low), @high))
}

// Calls `visit` with each position and its span, in order. `suffixes` is scratch space.
//
// This is van Herk's method, whose work doesn't grow with the band. The series is cut into blocks
// as wide as a span, so each span is the end of one block joined with the start of the next.
pub inline fn each_span(series: [Frame], band: Size, edit suffixes: [Span], visit: fn(Int, Span)) {
  require series.size > 0, suffixes.size == 2 * band + 1

  last = series.size - 1
  var middle = 0
  while middle < series.size {
    first = max(middle - band, 0)
    block = series[first..min(middle + band, last) + 1]
    var low = copy block[block.size - 1], high = copy block[block.size - 1]
    for k, frame in reverse block {
      low = lower(low, frame)
      high = higher(high, frame)
      store(edit suffixes[k].low, low)
      store(edit suffixes[k].high, high)
    }

    low = block[block.size - 1]
    high = block[block.size - 1]
    for at in middle..min(middle + suffixes.size, series.size) {
      newest = series[min(at + band, last)]
      low = lower(low, newest)
      high = higher(high, newest)
      suffix = suffixes[max(at - band, 0) - first]
      visit(at, Span { low: lower(low, suffix.low), high: higher(high, suffix.high) })
    }

    middle += suffixes.size
  }
}
