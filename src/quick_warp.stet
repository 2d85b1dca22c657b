// Dynamic time warping within a band, which gives every hit its distance.
//
// A path pairs the first samples of the window and the example, steps on in one or both, and ends
// by pairing their last samples. It never pairs samples that are more than `band` apart. The
// window's cost is the least sum of squared distances along any path.
//
// This takes seven instructions a cell, and skips the cells that are over the limit in every lane,
// at either side of the band. It doesn't weigh what's to come at each sample, so it can't always
// tell which stage a miss is to be counted at. src/near_miss.stet settles that.
//
// No cell needs a cap. It costs no more than the diagonal that leads to it from one that's
// `out_of_reach`, and a diagonal takes each sample once, so that's under 2^30.
part proofs/quick_warp

import ./example { Column, Example, column_gives_gap, point_span_is_below_floor }
import ./lanes {
  Costs, Frame, Lane, Mask, are_normal, common, has_lane, lane_of, lanes, least, no_costs, pairs,
  plus, products, series_of, spread, store, within,
}
import ./model {
  Warping, cost_is_limited, each_is_small, floor_is_least, floors_are_a_bound, gap, no_path,
  power_to, power_to_is_limited,
}
import ./sums { power_of }

// This is above every threshold's limit. A path that costs more is only known to cost at least this
// much, which keeps the sums within 32 bits.
pub const out_of_reach: Costs = [1 << 28; lanes]

// Only the lanes that were warped to the end have a cost.
pub data Warped { finished: Mask, costs: Costs }

// This many of the window's samples go across the band together, and share each column's loads.
const rows_together = 4

// How far the paths have come, after `done` of the window's samples.
//
// Every path pays at least once for the power of each of those samples. So those are added up in
// `powers`, and a cell has only the powers of steps that stay on the same sample. Then the best
// path to the example's sample j costs row[j + 1] + powers. Only samples from `from` up to `to` are
// still in reach.
type Front {
  alive: Mask,
  limit: i32,
  done: Size = 0,
  powers: Costs = no_costs,
  from: Int = 0,
  to: Int = 0,
  job: ProofOnly<Job>,
}

// A lane that isn't finished counts as abandoned early. A finished one whose cost is over the limit
// is a near miss, which may count at either stage. `row` is scratch space.
pub simd fn quick_warp(
  window: [Frame],
  example: Example,
  alive: Mask,
  limit: i32,
  edit row: [Costs],
) -> Warped {
  require window.size == example.length, row.size == example.length + 1
  proved require are_normal(window)

  // A window that's within the limit is finished, at its exact cost. No cost is too low.
  claim every k in 0..lanes {
    cost = example.warping(series_of(window, k)).cost()
    result.costs[k] >= cost
      and if has_lane(alive, k) and cost <= limit {
        has_lane(result.finished, k) and result.costs[k] == cost
      }
  }

  claim result.finished <= alive,
    every k in 0..lanes {
      if has_lane(result.finished, k) { has_lane(alive, k) }
    }

  spec job = Job { window, example, alive, limit }
  var front = Front { alive, limit, job: proof_only(job) }, finished = alive
  last = example.length - 1
  row.fill(out_of_reach)
  row[0] = no_costs
  proof front_starts(front, row)
  while front.done <= last {
    // Every cell that a hit's path can use is exact, and no hit has been abandoned.
    invariant front.job == job, front.describes(row), front.done <= last + 1
    invariant finished <= alive,
      every k in 0..lanes {
        if has_lane(finished, k) { has_lane(alive, k) }
      }

    invariant every k in 0..lanes {
      if job.matters(k, last, last) { has_lane(finished, k) }
    }

    if front.done == last { finished = front.may_finish(window, example, row) }
    if front.done + rows_together <= last and 2 * example.band + 1 >= rows_together {
      front.advance<rows_together>(window, example, edit row)
    } else {
      front.advance<1>(window, example, edit row)
    }

    front.narrow(edit row)
    if front.from == front.to and front.done <= last {
      proof empty_front_is_the_end(front, row)
      prove every k in 0..lanes { job.warping(k).cost() <= out_of_reach[k] } by {
        cost_is_limited(job.warping(k))
      }

      return Warped { finished: 0, costs: out_of_reach }
    }
  }

  proof last_cell_is_the_cost(front, row)
  Warped { finished, costs: plus(row[example.length], front.powers) }
}

inline fn Front.in_reach(self, cell: Costs) -> Mask {
  claim every k in 0..lanes {
    has_lane(result, k) == (has_lane(@alive, k) and plus(cell, @powers)[k] <= @limit)
  }

  claim result <= @alive

  common(@alive, within(plus(cell, @powers), @limit))
}

// Returns the lanes whose best path so far can still afford the window's last sample.
inline fn Front.may_finish(self, window: [Frame], example: Example, row: [Costs]) -> Mask {
  proved require @describes(row), @job.is_of(window, example), @done == example.length - 1
  claim every k in 0..lanes {
    if @job.matters(k, @done, @done) { has_lane(result, k) }
  }

  claim result <= @alive,
    every k in 0..lanes {
      if has_lane(result, k) { has_lane(@alive, k) }
    }

  var best = out_of_reach
  for at, cell in row[@from + 1..@to + 1] {
    invariant every k in 0..lanes { -66_000_000 <= best[k] <= 1 << 28 }
    invariant every k in 0..lanes {
      every seen in @from + 1..@from + 1 + at { best[k] <= row[seen][k] }
    }

    proof cells_are_limited(@job, cell, @done - 1, @from + at)
    best = least(best, cell)
  }

  finishing = @in_reach(plus(best, example.envelope[@done].cost_to(window[@done])))
  prove every k in 0..lanes {
    if @job.matters(k, @done, @done) { has_lane(finishing, k) }
  } by {
    point_span_is_below_floor(example, series_of(window, k), @done)
    if @job.matters(k, @done, @done) { best_can_finish(self, row, best[k], k) }
  }

  finishing
}

inline fn Front.narrow(edit self, edit row: [Costs]) {
  proved require @describes(row), @done > 0
  claim @describes(row), @done == old @done, @job == old @job

  while @from < @to and @in_reach(row[@from + 1]) == 0 {
    invariant @describes(row)

    proof out_of_reach_is_dead(self, row[@from + 1], @from)
    @from += 1
    row[@from] = out_of_reach
  }

  while @from < @to and @in_reach(row[@to]) == 0 {
    invariant @describes(row)

    proof out_of_reach_is_dead(self, row[@to], @to - 1)
    row[@to] = out_of_reach
    @to -= 1
  }
}

// Moves on by n of the window's samples.
inline fn Front.advance<n>(edit self, window: [Frame], example: Example, edit row: [Costs]) {
  require row.size == example.length + 1
  proved require @describes(row), @job.is_of(window, example), 1 <= n <= 2 * example.band + 1
  proved require @done + n <= example.length
  claim @describes(row), @done == old @done + n, @job == old @job

  spec job = @job
  (band_from, band_to) = (@done - example.band, @done + example.band + 1)
  proof left_is_dead(self, row, n)
  var rows = Rows<n>.new(window, @done, row[max(band_from, @from)], @job)
  row[0] = out_of_reach
  rows.enter_band(example, band_from, @from, edit row)

  from = max(band_from + n - 1, @from)
  var to = @cross_band(edit rows, example, from, edit row)
  if to == band_to {
    rows.leave_band(example, band_to, edit row)
    to = min(band_to + n - 1, example.length)
  }

  prove every j in to..example.length { job.is_dead(@done + n - 1, j) } by {
    outside_is_dead(job, @done + n - 1, j)
  }

  prove every j in -1..from { job.is_dead(@done + n - 1, j) } by {
    outside_is_dead(job, @done + n - 1, j)
  }

  proof dead_is_out_of_reach(job, @done + n - 1, from - 1)
  (@from, @to) = (from, to)
  @powers = rows.add_powers(@powers)
  @done += n
}

// Crosses the columns that are in all of the rows' bands, and returns where it stopped.
inline fn Front.cross_band<n>(
  self,
  edit rows: Rows<n>,
  example: Example,
  from: Int,
  edit row: [Costs],
) -> Int {
  spec job = @job
  spec band_to = @done + example.band + 1
  proved require rows.job == job, rows.done == @done, job.example == example, @has_powers()
  proved require row.size == example.length + 1, from >= max(@done - example.band + n - 1, 0)
  proved require 0 <= @to <= min(band_to - 1, example.length), is_clear(row, max(@to, from) + 1)
  proved require rows.are_before(0, from), job.knows_row(row, @done - 1, from, example.length)
  proved require every j in @to..example.length { job.is_dead(@done - 1, j) }
  claim max(from, @to) <= result <= min(band_to, example.length), is_clear(row, result + 1)
  claim rows.job == job, rows.done == @done, rows.are_before(0, result)
  claim job.knows_row(row, @done + n - 1, from, result), row[from] == (old row)[from]
  claim result == band_to or every j in result..example.length { job.is_dead(@done + n - 1, j) }

  end = min(@done + example.band + 1, example.length)
  var next = from, to = min(@to + n, end)
  loop {
    invariant from <= next, min(@to + n, end) <= to <= end, next == from or next <= to
    invariant rows.job == job, rows.done == @done, rows.are_before(0, next)
    invariant job.knows_row(row, @done + n - 1, from, next)
    invariant every at in 0..row.size { from < at <= next or row[at] == (old row)[at] }

    rows.cross_all(example, next, to, edit row)

    // Beyond the earlier sample's reach, a path can only come from the left.
    if to == end { return to }
    if @in_reach(rows.best(proof_only(to))) == 0 {
      proof rows_are_dead(self, rows, to)
      prove every j in to..example.length { job.is_dead(@done + n - 1, j) } by {
        right_stays_dead(job, @done, to, @done + n - 1, j)
      }

      return to
    }

    (next, to) = (to, min(to + n, end))
  }
}

// The window's samples after the first `done`, and the latest cell of each. `corner` is the one
// above those.
type Rows<n> {
  frames: [Frame; n],
  powers: [Costs; n],
  cells: [Costs; n],
  corner: Costs,
  job: ProofOnly<Job>,
  done: ProofOnly<Size>,
}
  claim @job.is_sound(), n >= 1, @done + n <= @job.window.size
  claim every r in 0..n { @job.has_sample(@done + r, @frames[r], @powers[r]) }

inline fn Rows.new<n>(window: [Frame], done: Size, corner: Costs, job: ProofOnly<Job>) -> Rows<n> {
  require done + n <= window.size
  proved require job.is_sound(), job.window == window, n >= 1
  claim result.job == job, result.done == done, result.corner == corner
  claim every r in 0..n { result.cells[r] == out_of_reach }

  var frames: [Frame; n] = [[[0; 2 * lanes]; pairs]; n], powers: [Costs; n] = [[0; lanes]; n]
  for r in 0..n {
    invariant every earlier in 0..r {
      job.has_sample(done + earlier, frames[earlier], powers[earlier])
    }

    store(edit frames[r], window[done + r])
    powers[r] = power_of(window[done + r])
    proof unfold job.has_sample(done + r, frames[r], powers[r])
  }

  Rows<n> { frames, powers, cells: [out_of_reach; n], corner, job, done: proof_only(done) }
}

inline fn Rows.add_powers(self, earlier: Costs) -> Costs {
  proved require @job.are_powers(earlier, @done)
  claim @job.are_powers(result, @done + n)

  var powers = earlier
  for r in 0..n {
    invariant @job.are_powers(powers, @done + r)

    proof one_more_power(@job, @done + r, @frames[r], @powers[r])
    powers = plus(powers, @powers[r])
  }

  powers
}

// Returns the least of the latest cells, with the powers of these samples added back.
inline fn Rows.best(self, j: ProofOnly<Int>) -> Costs {
  proved require @are_before(0, j), 0 <= j <= @job.window.size
  claim @is_best(result, 0)

  proof best_grows(self, j, @cells[n - 1], n - 1)
  var best = plus(@cells[n - 1], @powers[n - 1])
  for r in reverse 0..n - 1 {
    invariant @is_best(best, r)

    proof best_grows(self, j, best, r)
    best = plus(least(best, @cells[r]), @powers[r])
  }

  best
}

// Each sample's band begins one column after that of the sample before.
inline fn Rows.enter_band(
  edit self,
  example: Example,
  band_from: Int,
  from: Int,
  edit row: [Costs],
) {
  spec first = max(band_from, from)
  spec end = max(band_from + n - 1, from)
  proved require @job.example == example,
    band_from == @done - example.band,
    n <= 2 * example.band + 1
  proved require row.size == example.length + 1, from >= 0
  proved require @are_before(0, first), @job.knows_row(row, @done - 1, first, example.length)
  claim @job == old @job, @done == old @done, @are_before(0, end)
  claim every at in 0..row.size { first < at <= end or row[at] == (old row)[at] }

  for k in 0..n - 1 {
    invariant @job == old @job, @done == old @done, @are_before(0, max(band_from + k, from))
    invariant every at in 0..row.size { first < at <= band_from + k or row[at] == (old row)[at] }

    j = band_from + k
    if j >= from {
      @cross(example.columns[j], 0, k + 1, edit row[j + 1], proof_only(j))
    }
  }
}

inline fn Rows.cross_all(edit self, example: Example, from: Int, to: Int, edit row: [Costs]) {
  proved require @job.example == example, row.size == example.length + 1, from >= 0
  proved require @done - example.band + n - 1 <= from,
    to <= min(@done + example.band + 1, example.length)
  proved require @are_before(0, from), @job.knows_row(row, @done - 1, from, to)
  claim @job == old @job, @done == old @done, @are_before(0, to), from <= to
  claim @job.knows_row(row, @done + n - 1, from, to)
  claim every at in 0..row.size { from < at <= to or row[at] == (old row)[at] }

  edit cells = row[from + 1..to + 1]
  for j, column in example.columns[from..to] {
    invariant @job == old @job, @done == old @done, @are_before(0, from + j)
    invariant every at in 0..j { @job.knows(cells[at], @done + n - 1, from + at) }
    invariant every at in j..cells.size { @job.knows(cells[at], @done - 1, from + at) }

    @cross(column, 0, n, edit cells[j], proof_only(from + j))
  }
}

// Likewise, each sample's band ends one column after that of the sample before.
inline fn Rows.leave_band(edit self, example: Example, band_to: Int, edit row: [Costs]) {
  spec end = min(band_to + n - 1, example.length)
  proved require @job.example == example,
    band_to == @done + example.band + 1,
    n <= 2 * example.band + 1
  proved require row.size == example.length + 1, band_to <= example.length
  proved require @are_before(0, band_to), is_clear(row, band_to + 1)
  claim @job == old @job, @done == old @done, @job.knows_row(row, @done + n - 1, band_to, end)
  claim every at in 0..row.size { band_to < at <= end or row[at] == (old row)[at] }

  for k in 0..n - 1 {
    invariant @job == old @job, @done == old @done
    invariant band_to + k > example.length or @are_before(k + 1, band_to + k)
    invariant @job.knows_row(row, @done + n - 1, band_to, band_to + k)
    invariant every at in 0..row.size { band_to < at <= band_to + k or row[at] == (old row)[at] }

    j = band_to + k
    if j < example.length {
      proof outside_is_dead(@job, @done + k, j)
      proof dead_is_out_of_reach(@job, @done + k, j)
      @cross(example.columns[j], k + 1, n, edit row[j + 1], proof_only(j))
    }
  }
}

// Works out column j's cells in the rows from `top` up to `bottom`. `cell` begins as the one above
// the first row, and ends as the last that was worked out.
inline fn Rows.cross(
  edit self,
  column: Column,
  top: Int,
  bottom: Int,
  edit cell: Costs,
  j: ProofOnly<Int>,
) {
  proved require 0 <= top < bottom <= n,
    0 <= j < @job.window.size,
    column == @job.example.columns[j]
  proved require j - @job.example.band <= @done + top,
    @done + bottom == min(@done + n, j + @job.example.band + 1)
  proved require @are_before(top, j), @job.knows(cell, @done + top - 1, j)
  claim @job == old @job, @done == old @done, @job.knows(cell, @done + bottom - 1, j)
  claim @are_before(if top == 0 { 0 } else { top + 1 }, j + 1)

  doubled = spread(column.doubled)
  var above = copy cell, diagonal = copy @corner
  @corner = above
  for r in 0..n {
    invariant every earlier in top..r { @job.knows(@cells[earlier], @done + earlier, j) }
    invariant every later in r..n { @cells[later] == (old @cells)[later] }
    invariant @job.knows(above, @done + r.clamp(top, bottom) - 1, j)
    invariant r < top or @job.knows(diagonal, @done + r - 1, j - 1)

    left = copy @cells[r]
    proof if r >= bottom { outside_stays(@job, left, @done + r, j) }
    if top <= r < bottom {
      proof cell_follows(@job, @done + r, j, @frames[r], @powers[r], left, diagonal, above)
      step = products([column.power; lanes], @frames[r], doubled)
      above = plus(least(least(plus(left, @powers[r]), diagonal), above), step)
      @cells[r] = above
    }

    diagonal = left
  }

  cell = above
}
