// Dynamic time warping within a band.
//
// A path pairs the first samples of the window and the example, steps on in one or both, and ends
// by pairing their last samples. It never pairs samples that are more than `band` apart. The
// window's cost is the least sum of squared distances along any path.
import ./lanes { Costs, Frame, cost_between, lanes, least, no_costs, plus }

// This is above every threshold's limit. A path that costs more is only known to cost at least this
// much, which keeps the sums within 32 bits.
const out_of_reach: Costs = [1 << 28; lanes]

// Returns each lane's cost. `row` is scratch space.
pub simd fn warp(window: [Frame], example: [Frame], band: Size, edit row: [Costs]) -> Costs {
  require window.size == example.size, row.size == example.size + 1

  // row[j + 1] is the cost of the best path to the example's sample j and the window's latest one.
  row.fill(out_of_reach)
  for i, frame in window {
    first = max(i - band, 0)
    var left = out_of_reach, diagonal = if i == 0 { no_costs } else { row[first] }
    for j in first..min(i + band + 1, example.size) {
      above = row[j + 1]
      before = least(least(least(above, diagonal), out_of_reach), left)
      left = plus(before, cost_between(frame, example[j]))
      row[j + 1] = left
      diagonal = above
    }
  }

  row[example.size]
}
