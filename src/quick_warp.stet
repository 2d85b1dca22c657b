// Dynamic time warping in seven instructions a cell, where src/warp.stet takes eleven.
//
// A hit gets exactly the same cost here. But this looks only now and then at whether a window can
// be abandoned, so it can't always tell which stage a miss is to be counted at.
import ./example { Column, Example }
import ./lanes {
  Costs, Frame, Mask, lanes, least, no_costs, pairs, plus, products, spread, store, within,
}
import ./warp { Warped }

// Nothing here caps a cost, so this says for which windows none can overflow.
//
// Any cell can be reached by pairing one series's first sample with up to `band` of the other's,
// and then stepping on in both. A pairing costs at most twice the powers of its two samples, and a
// series's powers add up to about 2^26. So with this limit, a cell costs under 2^30 + 2^29.
pub inline fn can_warp_quickly(first: Frame, example: Example, alive: Mask) -> Bool {
  most_power = i32((1 << 29) / (example.band + 1))
  example.columns[0].power <= most_power
    and alive & ~within(products(no_costs, first, first), most_power) == 0
}

// This is above the cost of any cell, and has room for a sample's power to be added to it.
const outside_band: Costs = [(1 << 31) - (1 << 27); lanes]

// This many of the window's samples go across the band together, and share each column's loads.
const rows_together = 4

const rows_between_checks = 4 * rows_together

// A lane that isn't finished is one that `warp` abandons. It may also abandon a finished one whose
// cost is over the limit. `row` is scratch space.
//
// Every path pays at least once for the power of each of the window's samples. So those are added
// up in `powers`, and a cell has only the powers of steps that stay on the same sample. Then
// row[j + 1] + powers is the cost of the best path to the example's sample j and the window's
// latest one.
pub simd fn quick_warp(
  window: [Frame],
  example: Example,
  alive: Mask,
  limit: i32,
  edit row: [Costs],
) -> Warped {
  require window.size == example.length, row.size == example.length + 1

  var finished = alive, powers = no_costs, done = 0
  last = example.length - 1
  row.fill(outside_band)
  row[0] = no_costs
  while done <= last {
    if done + rows_together <= last and 2 * example.band + 1 >= rows_together {
      powers = plus(powers, advance<rows_together>(window, example, done, edit row))
      done += rows_together
    } else {
      powers = plus(powers, advance<1>(window, example, done, edit row))
      done += 1
    }

    if done == last or (done % rows_between_checks == 0 and done < last) {
      var best = outside_band
      for cell in row[max(done - example.band, 1)..min(done + example.band, last + 1) + 1] {
        best = least(best, cell)
      }

      if done == last {
        best = plus(best, example.envelope[last].cost_to(window[last]))
      }

      finished &= within(plus(best, powers), limit)
      if finished == 0 { break }
    }
  }

  Warped { finished, costs: plus(row[example.length], powers) }
}

// Moves `row` on by the n samples of the window from `first` on, and returns their total power.
inline fn advance<n>(window: [Frame], example: Example, first: Size, edit row: [Costs]) -> Costs {
  require row.size == example.length + 1

  var rows = Rows<n>.new(window[first..first + n])
  (from, to) = (first - example.band, first + example.band + 1)
  var corner = copy row[max(from, 0)]
  row[0] = outside_band

  // Each sample's band begins and ends one column after that of the sample before.
  for k in 0..n - 1 {
    if from + k >= 0 {
      rows.cross(example.columns[from + k], 0, k + 1, edit corner, edit row[from + k + 1])
    }
  }

  (start, end) = (max(from + n - 1, 0), min(to, example.length))
  edit cells = row[start + 1..end + 1]
  for j, column in example.columns[start..end] {
    rows.cross(column, 0, n, edit corner, edit cells[j])
  }

  for k in 0..n - 1 {
    if to + k < example.length {
      rows.cross(example.columns[to + k], k + 1, n, edit corner, edit row[to + k + 1])
    }
  }

  var total = no_costs
  for r in 0..n { total = plus(total, rows.powers[r]) }
  total
}

// Some of the window's samples, and the latest cell of each.
type Rows<n> { frames: [Frame; n], powers: [Costs; n], cells: [Costs; n] }

inline fn Rows.new<n>(window: [Frame]) -> Rows<n> {
  require window.size == n

  var rows = Rows<n> {
    frames: [[[0; 2 * lanes]; pairs]; n],
    powers: [[0; lanes]; n],
    cells: [outside_band; n],
  }

  for r in 0..n {
    store(edit rows.frames[r], window[r])
    rows.powers[r] = products(no_costs, window[r], window[r])
  }

  rows
}

// Works out a column's cells in the rows from `top` up to `bottom`. `cell` begins as the one above
// the first row, and ends as the last that was worked out. `corner` is the one to its left.
inline fn Rows.cross(
  edit self,
  column: Column,
  top: Int,
  bottom: Int,
  edit corner: Costs,
  edit cell: Costs,
) {
  doubled = spread(column.doubled)
  var above = copy cell, diagonal = copy corner
  corner = above
  for r in 0..n {
    left = copy @cells[r]
    if top <= r < bottom {
      step = products([column.power; lanes], @frames[r], doubled)
      above = plus(least(least(plus(left, @powers[r]), diagonal), above), step)
      @cells[r] = above
    }

    diagonal = left
  }

  cell = above
}
