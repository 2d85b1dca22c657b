// Why skipping cells and abandoning lanes change no cost that's within the limit.
//
// A cell matters in a lane if the model's best path to it is within the limit. Such a path only
// passes through cells that matter, so those stay exact, and the others need only stay too high.
part of quick_warp

spec data Job { window: List<Frame>, example: Example, alive: Mask, limit: i32 }

spec fn Job.is_of(self, window: [Frame], example: Example) -> Bool {
  @window == window and @example == example
}

spec fn Job.is_sound(self) -> Bool { @window.size == @example.length and are_normal(@window) }

spec fn Job.warping(self, k: Lane) -> Warping { @example.warping(series_of(@window, k)) }

spec fn Job.power(self, k: Lane, count: Int) -> Int { power_to(series_of(@window, k), count) }

spec fn Job.are_powers(self, powers: Costs, count: Int) -> Bool {
  every k in 0..lanes { powers[k] == @power(k, count) and powers[k] <= 66_000_000 }
}

spec fn Job.has_sample(self, i: Int, frame: Frame, power: Costs) -> Bool {
  opaque

  0 <= i < @window.size and frame == @window[i] and every k in 0..lanes {
    if lane_of(frame, k).is_small() { power[k] == lane_of(frame, k).power() }
  }
}

spec fn Job.matters(self, k: Lane, i: Int, j: Int) -> Bool {
  has_lane(@alive, k) and @warping(k).best(i, j) <= min(@limit, (1 << 28) - 1)
}

spec fn Job.is_dead(self, i: Int, j: Int) -> Bool {
  opaque

  every k in 0..lanes { not @matters(k, i, j) }
}

// The upper limit is what a diagonal from `out_of_reach` can come to.
spec fn Job.knows_lane(self, k: Lane, cell: Int, i: Int, j: Int) -> Bool {
  (cost, best) = (cell + @power(k, i + 1), @warping(k).best(i, j))
  min(best, 1 << 28)
      <= cost
      <= (1 << 28) + 2 * @power(k, i + 1) + 2 * power_to(@example.series, j + 1)
    and (cost == best or not @matters(k, i, j))
}

// Whether the cell can stand for the best path to the window's sample i and the example's sample j.
spec fn Job.knows(self, cell: Costs, i: Int, j: Int) -> Bool {
  opaque

  every k in 0..lanes { @knows_lane(k, cell[k], i, j) }
}

spec fn Job.knows_row(self, row: [Costs], i: Int, from: Int, to: Int) -> Bool {
  every at in max(from + 1, 0)..min(to + 1, row.size) { @knows(row[at], i, at - 1) }
}

spec fn is_clear(row: [Costs], from: Int) -> Bool {
  every at in max(from, 0)..row.size { row[at] == out_of_reach }
}

spec fn Front.has_powers(self) -> Bool {
  @job.is_sound()
    and @job.alive == @alive
    and @job.limit == @limit
    and @job.are_powers(@powers, @done)
}

// What's true between one advance and the next.
spec fn Front.describes(self, row: [Costs]) -> Bool {
  (length, band) = (@job.example.length, @job.example.band)
  @has_powers()
    and row.size == length + 1
    and @done <= length
    and (@done > 0 or @from == 0)
    and max(@done - 1 - band, 0) <= @from <= @to <= min(@done + band, length)
    and @job.knows_row(row, @done - 1, max(@from, @done - band) - 1, @to)
    and is_clear(row, @to + 1)
    and (@from == 0 or @from < @done - band or row[@from] == out_of_reach)
    and (every j in 0..@from { @job.is_dead(@done - 1, j) })
    and every j in @to..length { @job.is_dead(@done - 1, j) }
}

// Whether the rows from `top` on have what they need from the column before j.
spec fn Rows.are_before(self, top: Int, j: Int) -> Bool {
  (top > 0 or @job.knows(@corner, @done - 1, j - 1))
    and every r in max(top - 1, 0)..n { @job.knows(@cells[r], @done + r, j - 1) }
}

spec fn Rows.is_best(self, best: Costs, top: Int) -> Bool {
  opaque

  every k in 0..lanes { @is_best_in(k, best[k] + @job.power(k, @done + top), top) }
}

spec fn Rows.is_best_in(self, k: Lane, cost: Int, top: Int) -> Bool {
  0 <= cost <= 1 << 30
    and every r in max(top, 0)..n { cost <= @cells[r][k] + @job.power(k, @done + r + 1) }
}

proof fn outside_is_dead(job: Job, i: Int, j: Int) {
  require i >= 0
  claim if j < 0 or (i - j).abs() > job.example.band { job.is_dead(i, j) }
}

proof fn dead_is_out_of_reach(job: Job, i: Int, j: Int) {
  require job.is_dead(i, j)
  claim job.knows(out_of_reach, i, j)
}

proof fn left_stays_dead(job: Job, done: Int, from: Int, i: Int, j: Int) {
  require done > 0, every at in 0..from { job.is_dead(done - 1, at) }
  require i >= done - 1, -1 <= j < from
  decreases i + j + 1
  claim job.is_dead(i, j)

  if i >= done and j >= 0 {
    left_stays_dead(job, done, from, i - 1, j - 1)
    left_stays_dead(job, done, from, i - 1, j)
    left_stays_dead(job, done, from, i, j - 1)
  }
}

proof fn right_stays_dead(job: Job, done: Int, to: Int, i: Int, j: Int) {
  require done >= 0, every at in to - 1..job.example.length { job.is_dead(done - 1, at) }
  require every at in done..i + 1 { job.is_dead(at, to - 1) }
  require i >= done - 1, to - 1 <= j < job.example.length
  decreases i - done + j - to + 2
  claim job.is_dead(i, j)

  if i >= done and j >= to {
    right_stays_dead(job, done, to, i - 1, j - 1)
    right_stays_dead(job, done, to, i - 1, j)
    right_stays_dead(job, done, to, i, j - 1)
  }
}

proof fn cells_are_limited(job: Job, cell: Costs, i: Int, j: Int) {
  require job.is_sound(),
    job.knows(cell, i, j),
    -1 <= i < job.window.size,
    -1 <= j < job.window.size
  claim every k in 0..lanes {
    0 <= cell[k] + job.power(k, i + 1) <= 1 << 29 and job.power(k, i + 1) <= 66_000_000
  }

  power_to_is_limited(job.example.series, j + 1)
}

proof fn one_more_power(job: Job, i: Int, frame: Frame, power: Costs) {
  require job.is_sound(), job.has_sample(i, frame, power)
  claim 0 <= i < job.window.size and frame == job.window[i]
  claim every k in 0..lanes {
    power[k] == lane_of(frame, k).power()
      and job.power(k, i) + power[k] == job.power(k, i + 1) <= 66_000_000
  } by {
    each_is_small(series_of(job.window, k), i)
    power_to_is_limited(series_of(job.window, k), i + 1)
  }
}

proof fn outside_stays(job: Job, cell: Costs, i: Int, j: Int) {
  require i >= 0, j >= 0, i - j > job.example.band, job.knows(cell, i, j - 1)
  claim job.knows(cell, i, j)
}

proof fn lane_follows(job: Job, k: Lane, i: Int, j: Int, left: Int, diagonal: Int, above: Int) {
  require job.is_sound(), job.warping(k).allows(i, j), job.knows_lane(k, left, i, j - 1)
  require job.knows_lane(k, diagonal, i - 1, j - 1), job.knows_lane(k, above, i - 1, j)

  spec levels = lane_of(job.window[i], k)
  spec step = gap(levels, job.example.series[j]) - levels.power()
  claim job.knows_lane(k, min(min(left + levels.power(), diagonal), above) + step, i, j)

  column_gives_gap(job.example, j, levels)
}

proof fn cell_follows(
  job: Job,
  i: Int,
  j: Int,
  frame: Frame,
  power: Costs,
  left: Costs,
  diagonal: Costs,
  above: Costs,
) {
  require job.is_sound(), job.has_sample(i, frame, power)
  require 0 <= j < job.window.size, (i - j).abs() <= job.example.band
  require job.knows(left, i, j - 1), job.knows(diagonal, i - 1, j - 1), job.knows(above, i - 1, j)

  spec column = job.example.columns[j]
  spec step = products([column.power; lanes], frame, spread(column.doubled))
  spec cell = plus(least(least(plus(left, power), diagonal), above), step)
  claim job.knows(cell, i, j)

  one_more_power(job, i, frame, power)
  prove every k in 0..lanes { job.knows_lane(k, cell[k], i, j) } by {
    column_gives_gap(job.example, j, lane_of(frame, k))
    lane_follows(job, k, i, j, left[k], diagonal[k], above[k])
  }
}

proof fn best_grows<n>(rows: Rows<n>, j: Int, best: Costs, r: Int) {
  require 0 <= r < n, rows.are_before(0, j), 0 <= j <= rows.job.window.size
  require r == n - 1 or rows.is_best(best, r + 1)

  spec next =
    plus(if r == n - 1 { rows.cells[r] } else { least(best, rows.cells[r]) }, rows.powers[r])
  claim rows.is_best(next, r)

  one_more_power(rows.job, rows.done + r, rows.frames[r], rows.powers[r])
  cells_are_limited(rows.job, rows.cells[r], rows.done + r, j - 1)
  unfold rows.is_best(best, r + 1)
}

proof fn rows_are_dead<n>(front: Front, rows: Rows<n>, j: Int) {
  require front.has_powers(), rows.job == front.job, rows.done == front.done
  require rows.are_before(0, j), 0 <= j <= rows.job.window.size, front.in_reach(rows.best(j)) == 0
  claim every i in front.done..front.done + n { front.job.is_dead(i, j - 1) } by {
    unfold front.job.knows(rows.cells[i - front.done], i, j - 1)
    unfold front.job.is_dead(i, j - 1)
  }

  unfold rows.is_best(rows.best(j), 0)
}

proof fn out_of_reach_is_dead(front: Front, cell: Costs, j: Int) {
  require front.has_powers(), front.job.knows(cell, front.done - 1, j), front.in_reach(cell) == 0
  claim front.job.is_dead(front.done - 1, j), front.job.knows(out_of_reach, front.done - 1, j)
}

proof fn front_starts(front: Front, row: [Costs]) {
  require front.job.is_sound(), front.job.alive == front.alive, front.job.limit == front.limit
  require front.done == 0, front.from == 0, front.to == 0, front.powers == no_costs
  require row.size == front.job.example.length + 1, row[0] == no_costs, is_clear(row, 1)
  claim front.describes(row)

  job = front.job

  prove every j in 0..job.example.length { job.is_dead(-1, j) }
}

// The next `count` samples have nothing in reach to the left of where they begin.
proof fn left_is_dead(front: Front, row: [Costs], count: Int) {
  require front.describes(row), count >= 1

  spec job = front.job
  spec first = max(front.done - job.example.band, front.from)
  claim every r in 0..count { job.knows(out_of_reach, front.done + r, first - 1) } by {
    if first == front.from > 0 {
      left_stays_dead(job, front.done, front.from, front.done + r, first - 1)
    }

    dead_is_out_of_reach(job, front.done + r, first - 1)
  }

  claim every j in 0..front.from { job.is_dead(front.done + count - 1, j) } by {
    left_stays_dead(job, front.done, front.from, front.done + count - 1, j)
  }

  claim job.knows_row(row, front.done - 1, first - 1, job.example.length)
}

proof fn empty_front_is_the_end(front: Front, row: [Costs]) {
  require front.describes(row), front.from == front.to, front.done > 0

  spec last = front.job.example.length - 1
  claim every k in 0..lanes { not front.job.matters(k, last, last) }

  left_stays_dead(front.job, front.done, last + 1, last, last)
}

proof fn last_cell_is_the_cost(front: Front, row: [Costs]) {
  require front.describes(row), front.done == front.job.example.length

  spec job = front.job
  spec costs = plus(row[front.done], front.powers)
  claim every k in 0..lanes {
    cost = job.warping(k).cost()
    costs[k] >= cost
      and cost < 1 << 28
      and if has_lane(job.alive, k) and cost <= job.limit { costs[k] == cost }
  } by {
    cost_is_limited(job.warping(k))
  }

  cells_are_limited(job, row[front.done], front.done - 1, front.done - 1)
  unfold job.knows(row[front.done], front.done - 1, front.done - 1)
}

// The example's sample that the best path to (i, j) last pairs with the window's sample i - 1.
spec fn way_in(warping: Warping, i: Int, j: Int) -> Int {
  decreases j

  if j <= 0 { return j }
  (left, diagonal, above) =
    (warping.best(i, j - 1), warping.best(i - 1, j - 1), warping.best(i - 1, j))
  if left < min(diagonal, above) {
    way_in(warping, i, j - 1)
  } else if diagonal < above {
    j - 1
  } else {
    j
  }
}

proof fn way_in_is_cheaper(warping: Warping, i: Int, j: Int) {
  require warping.is_square(), i > 0, warping.best(i, j) < no_path
  decreases j
  claim warping.best(i - 1, way_in(warping, i, j)) + warping.floor(i) <= warping.best(i, j)
  claim 0 <= way_in(warping, i, j) <= j

  floor_is_least(warping, i, j)
  if j > 0 and warping.best(i, j - 1) < no_path { way_in_is_cheaper(warping, i, j - 1) }
}

proof fn best_can_finish(front: Front, row: [Costs], best: Int, k: Lane) {
  require front.describes(row), front.done == front.job.example.length - 1
  require front.job.matters(k, front.done, front.done)
  require every at in front.from + 1..front.to + 1 { best <= row[at][k] }

  spec warping = front.job.warping(k)
  claim best + front.powers[k] + warping.floor(front.done) <= warping.cost()

  j = way_in(warping, front.done, front.done)
  way_in_is_cheaper(warping, front.done, front.done)
  unfold front.job.is_dead(front.done - 1, j)
  unfold front.job.knows(row[j + 1], front.done - 1, j)
}
