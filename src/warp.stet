// Dynamic time warping within a band.
//
// A path pairs the first samples of the window and the example, steps on in one or both, and ends
// by pairing their last samples. It never pairs samples that are more than `band` apart. The
// window's cost is the least sum of squared distances along any path.
import ./lanes { Costs, Frame, Mask, cost_between, greatest, lanes, least, minus, no_costs }
import ./lanes { plus, within }

// This is above every threshold's limit. A path that costs more is only known to cost at least this
// much, which keeps the sums within 32 bits.
const out_of_reach: Costs = [1 << 28; lanes]

// The least that any path pays for each sample of the window, and for each sample of the example.
// These are the terms of the two envelope bounds.
pub data Floors { window: List<Costs>, example: List<Costs> }

pub fn Floors.new(length: Size) -> Floors {
  Floors { window: List.filled(length, no_costs), example: List.filled(length, no_costs) }
}

// Only the lanes that were warped to the end have a cost.
pub data Warped { finished: Mask, costs: Costs }

inline fn total(terms: [Costs]) -> Costs {
  var sum = no_costs
  for term in terms { sum = plus(sum, term) }
  sum
}

// Warps the lanes of `alive`. A lane is abandoned once its best path so far, plus the floors of the
// samples that no path has reached yet, is over the limit. `row` is scratch space.
pub simd fn warp(
  window: [Frame],
  example: [Frame],
  band: Size,
  floors: Floors,
  alive: Mask,
  limit: i32,
  edit row: [Costs],
) -> Warped {
  require window.size == example.size, row.size == example.size + 1

  var finished = alive
  var window_to_come = total(floors.window)
  var example_to_come = total(floors.example[min(band, example.size)..])

  // row[j + 1] is the cost of the best path to the example's sample j and the window's latest one.
  row.fill(out_of_reach)
  for i, frame in window {
    first = max(i - band, 0)
    var left = out_of_reach, best = out_of_reach
    var diagonal = if i == 0 { no_costs } else { row[first] }
    for j in first..min(i + band + 1, example.size) {
      above = row[j + 1]
      before = least(least(least(above, diagonal), out_of_reach), left)
      left = plus(before, cost_between(frame, example[j]))
      best = least(best, left)
      row[j + 1] = left
      diagonal = above
    }

    if i == window.size - 1 { break }
    window_to_come = minus(window_to_come, floors.window[i])
    if floors.example.get(i + band) is some(floor) {
      example_to_come = minus(example_to_come, floor)
    }

    // One step of a path can pay for a sample of both series, so the two can't be added together.
    finished &= within(plus(best, greatest(window_to_come, example_to_come)), limit)
    if finished == 0 { break }
  }

  Warped { finished, costs: row[example.size] }
}
