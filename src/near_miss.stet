// Picks the stage at which a near miss is counted: abandoned early, or run to the end.
//
// This decides no hit and no distance. Those come from src/quick_warp.stet, which can't always tell
// the two stages apart. So a near miss is warped again here, more slowly, weighing at each sample
// what's still to come.
import ./envelope { RowSpan, write_spans }
import ./example { Example }
import ./lanes {
  Costs, Frame, Mask, cost_between, greatest, lanes, least, minus, no_costs, pairs, plus,
  row_products, spread, within,
}
import ./quick_warp { out_of_reach }

// The least that any path pays for each sample of the window, and for each sample of the example.
// These are the terms of the two envelope bounds.
data Floors { window: List<Costs>, example: List<Costs> }

inline fn Floors.of(window: [Frame], example: Example, edit spans: [RowSpan]) -> Floors {
  var floors = Floors { window: [], example: List.filled(window.size, no_costs) }
  floors.window.reserve(window.size)
  for at, frame in window { floors.window.push(example.envelope[at].cost_to(frame)) }
  for block in 0..window.size.ceil_div(spans.size) {
    middle = block * spans.size
    for pair in 0..pairs {
      count = write_spans(window, pair, middle, example.band, edit spans)
      for k, span in spans[..count] {
        gaps = span.gaps_to(example.levels[middle + k][pair])
        floors.example[middle + k] = row_products(floors.example[middle + k], gaps, gaps)
      }
    }
  }

  floors
}

inline fn total(terms: [Costs]) -> Costs {
  var sum = no_costs
  for term in terms { sum = plus(sum, term) }
  sum
}

// Returns the lanes of `alive` that aren't abandoned. A lane is abandoned once its best path so
// far, plus the floors of the samples that no path has reached yet, is over the limit. `spans` and
// `row` are scratch space.
pub simd fn run_to_the_end(
  window: [Frame],
  example: Example,
  alive: Mask,
  limit: i32,
  edit spans: [RowSpan],
  edit row: [Costs],
) -> Mask {
  require window.size == example.length, row.size == example.length + 1

  band = example.band
  floors = Floors.of(window, example, edit spans)
  var finished = alive
  var window_to_come = total(floors.window)
  var example_to_come = total(floors.example[min(band, example.length)..])

  // row[j + 1] is the cost of the best path to the example's sample j and the window's latest one.
  row.fill(out_of_reach)
  for i, frame in window {
    first = max(i - band, 0)
    var left = out_of_reach, best = out_of_reach
    var diagonal = if i == 0 { no_costs } else { row[first] }
    for j in first..min(i + band + 1, example.length) {
      above = row[j + 1]
      before = least(least(least(above, diagonal), out_of_reach), left)
      left = plus(before, cost_between(frame, spread(example.levels[j])))
      best = least(best, left)
      row[j + 1] = left
      diagonal = above
    }

    if i == window.size - 1 { break }
    window_to_come = minus(window_to_come, floors.window[i])
    if floors.example.get(i + band) is some(floor) {
      example_to_come = minus(example_to_come, floor)
    }

    // One step of a path can pay for a sample of both series, so the two can't be added together.
    finished &= within(plus(best, greatest(window_to_come, example_to_come)), limit)
    if finished == 0 { break }
  }

  finished
}
