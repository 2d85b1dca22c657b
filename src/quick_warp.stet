// Dynamic time warping in seven instructions a cell, where src/warp.stet takes eleven. It also
// skips the cells that are over the limit in every lane, at either side of the band.
//
// A hit gets exactly the same cost here. But this doesn't weigh what's to come at each sample, so
// it can't always tell which stage a miss is to be counted at.
//
// No cell needs a cap. It costs no more than the diagonal that leads to it from one that's
// `out_of_reach`, and a diagonal takes each sample once, so that's under 2^30.
import ./example { Column, Example }
import ./lanes { Costs, Frame, Mask, lanes, least, no_costs, pairs, plus, products, spread }
import ./lanes { common, store, within }
import ./sums { power_of }
import ./warp { Warped, out_of_reach }

// This many of the window's samples go across the band together, and share each column's loads.
const rows_together = 4

// How far the paths have come, after `done` of the window's samples.
//
// Every path pays at least once for the power of each of those samples. So those are added up in
// `powers`, and a cell has only the powers of steps that stay on the same sample. Then the best
// path to the example's sample j costs row[j + 1] + powers. Only samples from `from` up to `to` are
// still in reach.
type Front {
  alive: Mask,
  limit: i32,
  done: Size = 0,
  powers: Costs = no_costs,
  from: Int = 0,
  to: Int = 0,
}

// A lane that isn't finished is one that `warp` abandons. It may also abandon a finished one whose
// cost is over the limit. `row` is scratch space.
pub simd fn quick_warp(
  window: [Frame],
  example: Example,
  alive: Mask,
  limit: i32,
  edit row: [Costs],
) -> Warped {
  require window.size == example.length, row.size == example.length + 1
  claim result.finished <= alive

  var front = Front { alive, limit }, finished = alive
  last = example.length - 1
  row.fill(out_of_reach)
  row[0] = no_costs
  while front.done <= last {
    if front.done == last {
      var best = out_of_reach
      for cell in row[front.from + 1..front.to + 1] { best = least(best, cell) }
      finished = front.in_reach(plus(best, example.envelope[last].cost_to(window[last])))
    }

    if front.done + rows_together <= last and 2 * example.band + 1 >= rows_together {
      front.advance<rows_together>(window, example, edit row)
    } else {
      front.advance<1>(window, example, edit row)
    }

    front.narrow(edit row)
    if front.from == front.to and front.done <= last {
      return Warped { finished: 0, costs: out_of_reach }
    }
  }

  Warped { finished, costs: plus(row[example.length], front.powers) }
}

inline fn Front.in_reach(self, cell: Costs) -> Mask {
  common(@alive, within(plus(cell, @powers), @limit))
}

inline fn Front.narrow(edit self, edit row: [Costs]) {
  while @from < @to and @in_reach(row[@from + 1]) == 0 {
    @from += 1
    row[@from] = out_of_reach
  }

  while @from < @to and @in_reach(row[@to]) == 0 {
    row[@to] = out_of_reach
    @to -= 1
  }
}

// Moves on by n of the window's samples.
inline fn Front.advance<n>(edit self, window: [Frame], example: Example, edit row: [Costs]) {
  require row.size == example.length + 1

  var rows = Rows<n>.new(window[@done..@done + n])
  (band_from, band_to) = (@done - example.band, @done + example.band + 1)
  var corner = copy row[max(band_from, @from)]
  row[0] = out_of_reach

  // Each sample's band begins and ends one column after that of the sample before.
  for k in 0..n - 1 {
    j = band_from + k
    if j >= @from {
      rows.cross(example.columns[j], 0, k + 1, edit corner, edit row[j + 1])
    }
  }

  @from = max(band_from + n - 1, @from)
  end = min(band_to, example.length)
  var next = @from
  @to = min(@to + n, end)
  loop {
    edit cells = row[next + 1..@to + 1]
    for j, column in example.columns[next..@to] {
      rows.cross(column, 0, n, edit corner, edit cells[j])
    }

    // Beyond the earlier sample's reach, a path can only come from the left.
    if @to == end or @in_reach(rows.best()) == 0 { break }
    (next, @to) = (@to, min(@to + n, end))
  }

  if @to == band_to {
    for k in 0..n - 1 {
      j = band_to + k
      if j < example.length {
        rows.cross(example.columns[j], k + 1, n, edit corner, edit row[j + 1])
      }
    }

    @to = min(band_to + n - 1, example.length)
  }

  for r in 0..n { @powers = plus(@powers, rows.powers[r]) }
  @done += n
}

// Some of the window's samples, and the latest cell of each.
type Rows<n> { frames: [Frame; n], powers: [Costs; n], cells: [Costs; n] }

inline fn Rows.new<n>(window: [Frame]) -> Rows<n> {
  require window.size == n

  var rows = Rows<n> {
    frames: [[[0; 2 * lanes]; pairs]; n],
    powers: [[0; lanes]; n],
    cells: [out_of_reach; n],
  }

  for r in 0..n {
    store(edit rows.frames[r], window[r])
    rows.powers[r] = power_of(window[r])
  }

  rows
}

// Returns the least of the latest cells, with the powers of these samples added back.
inline fn Rows.best(self) -> Costs {
  var best = plus(@cells[n - 1], @powers[n - 1])
  for r in reverse 0..n - 1 { best = plus(least(best, @cells[r]), @powers[r]) }
  best
}

// Works out a column's cells in the rows from `top` up to `bottom`. `cell` begins as the one above
// the first row, and ends as the last that was worked out. `corner` is the one to its left.
inline fn Rows.cross(
  edit self,
  column: Column,
  top: Int,
  bottom: Int,
  edit corner: Costs,
  edit cell: Costs,
) {
  doubled = spread(column.doubled)
  var above = copy cell, diagonal = copy corner
  corner = above
  for r in 0..n {
    left = copy @cells[r]
    if top <= r < bottom {
      step = products([column.power; lanes], @frames[r], doubled)
      above = plus(least(least(plus(left, @powers[r]), diagonal), above), step)
      @cells[r] = above
    }

    diagonal = left
  }

  cell = above
}
