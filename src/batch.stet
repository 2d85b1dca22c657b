// Up to sixteen windows that go through a stage together, one in each lane.
//
// The windows that a stage leaves come in runs of neighbours. Packing the runs end to end keeps
// every lane busy, and each run still takes only one load for each pair of channels.
part proofs/batch

import ./lanes {
  Frame, Lane, Mask, blank_frame, frame_of, has_lane, lane_of, lanes, pairs_of, row_of, series_of,
  store,
}
import ./model {
  Scaling, Vector, each_is_small, is_moving, is_normal, levels_are_normal, levels_of,
}
import ./model { moments_give_scaling, no_gain_is_normal, scaled, scaling_for, scaling_of, zero }
import ./normalise { Scale, Scales, gives }
import ./planes { Planes, moments_are_the_windows }
import ./sums { Length, Sums }

// A moving window that starts at sample `start` of its planes.
pub data Candidate { start: Size, scale: Scale }

pub spec fn Candidate.is_true_of(self, planes: Planes, length: Int) -> Bool {
  window = planes.window(@start, length)
  @start + length <= planes.size and @scale.scaling() == scaling_of(window) and is_moving(window)
}

pub spec fn are_true(candidates: [Candidate], planes: Planes, length: Int) -> Bool {
  every candidate in candidates { candidate.is_true_of(planes, length) }
}

// From `first_lane` on, lane k has the window that starts at sample `offset + k`.
data Run { first_lane: i32 = 0, offset: Int = 0 }

// Returns the run's own numbers, after those of the lanes before it.
inline fn Run.over<T: Plain>(self, earlier: [T; lanes], own: [T; lanes]) -> [T; lanes] {
  claim every k in 0..lanes {
    identical(result[k], if k >= @first_lane { own[k] } else { earlier[k] })
  }

  var both = own
  for k in 0..lanes {
    both[k] = if i32(k) >= @first_lane { own[k] } else { earlier[k] }
  }

  both
}

inline fn Run.lay_over(self, earlier: Frame, own: Frame) -> Frame {
  claim every k in 0..lanes {
    lane_of(result, k) == if k >= @first_lane { lane_of(own, k) } else { lane_of(earlier, k) }
  }

  frame_of(pair => row_of(@over(pairs_of(earlier[pair]), pairs_of(own[pair]))))
}

inline fn Run.sums_over(self, earlier: Sums, own: Sums) -> Sums {
  claim every k in 0..lanes {
    result.lane(k) == if k >= @first_lane { own.lane(k) } else { earlier.lane(k) }
  }

  earlier.zip(own, (a, b) => @over(a, b))
}

// Where lane k's window starts, once the first `count` runs are laid.
spec fn start_in(runs: [Run; lanes], count: Int, k: Int) -> Int {
  require count <= lanes

  if count <= 1 { return runs[0].offset + k }
  if k >= runs[count - 1].first_lane {
    runs[count - 1].offset + k
  } else {
    start_in(runs, count - 1, k)
  }
}

pub type Batch {
  pub readonly occupied: Mask,
  pub readonly scales: Scales,
  pub readonly planes: read Planes,
  runs: [Run; lanes],
  run_count: Int,
} where 1 <= run_count <= lanes
  claim @runs[0].first_lane == 0

pub spec fn Batch.start(self, k: Lane) -> Int { start_in(@runs, @run_count, k) }

// The levels of lane k's window.
pub spec fn Batch.series(self, k: Lane, length: Int) -> [Vector] {
  scaled(@planes.window(@start(k), length), @scales.lane(k))
}

// Whether every lane's scale suits its window, even if the lane isn't occupied.
pub spec fn Batch.suits(self, length: Int) -> Bool {
  every k in 0..lanes {
    is_normal(@series(k, length)) and @scales.lane(k).mean.is_within(16_383)
  }
}

// Lane k gets the window that starts at `start_of(k)`, for each k below `count`.
inline fn Batch.new(planes: Planes, count: Int, start_of: fn(Int) -> Int) -> Batch {
  require 1 <= count <= lanes
  claim identical(result.planes, planes), identical(result.scales, Scales.new())
  claim every k in 0..count { result.start(k) == start_of(k) }
  claim every k in 0..lanes { has_lane(result.occupied, k) == (k < count) },
    result.occupied < 1 << lanes

  var runs = [Run { offset: start_of(0) }; lanes], run_count = 1
  for lane in 1..count {
    invariant 1 <= run_count <= lane, runs[0].first_lane == 0, runs[run_count - 1].first_lane < lane

    offset = start_of(lane) - lane
    if offset == runs[run_count - 1].offset { continue }
    runs[run_count] = Run { first_lane: i32(lane), offset }

    run_count += 1
  }

  Batch { occupied: first_lanes(count), scales: Scales.new(), planes, runs, run_count }
}

inline fn first_lanes(count: Int) -> Mask {
  require 1 <= count <= lanes
  claim every k in 0..lanes { has_lane(result, k) == (k < count) }, result < 1 << lanes

  (u32(1) << count) - 1
}

// Works out the scales of the windows that have these starts.
pub inline fn Batch.starting_at(planes: Planes, starts: [Size], length: Length) -> Batch {
  from planes
  require 1 <= starts.size <= lanes
  claim result.suits(length)
  claim every k in 0..lanes { has_lane(result.occupied, k) == (k < starts.size) },
    result.occupied < 1 << lanes
  claim every k in 0..starts.size {
    window = planes.window(starts[k], length)
    result.series(k, length) == levels_of(window)
      and result.scales.lane(k) == scaling_of(window)
      and (result.scales.lane(k).gain > 0) == is_moving(window)
  }

  var batch = Batch.new(planes, starts.size, lane => starts[lane]), sums = Sums.new()
  for laid, run in batch.runs[..batch.run_count] {
    invariant if laid > 0 {
      every k in 0..lanes {
        sums.lane(k) == planes.moments(start_in(batch.runs, laid, k), length)
      }
    }

    sums = run.sums_over(sums, Sums.of_windows(planes, run.offset, length))
  }

  batch.scales = Scales.of(sums, length)
  prove every k in 0..lanes {
    is_scaling_at(batch.scales.lane(k), planes, batch.start(k), length)
  } by {
    sums_give_scaling(planes, batch.start(k), length)
  }

  batch
}

pub inline fn Batch.of(
  planes: Planes,
  candidates: [Candidate],
  length: ProofOnly<Length>,
) -> Batch {
  from planes
  require 1 <= candidates.size <= lanes
  proved require are_true(candidates, planes, length)
  claim result.suits(length)
  claim every k in 0..lanes { has_lane(result.occupied, k) == (k < candidates.size) },
    result.occupied < 1 << lanes
  claim every k in 0..candidates.size {
    result.series(k, length) == levels_of(planes.window(candidates[k].start, length))
  }

  var batch = Batch.new(planes, candidates.size, lane => candidates[lane].start)
  for lane, candidate in candidates {
    invariant every k in 0..lanes {
      batch.scales.lane(k)
        == if k < lane { candidates[k].scale.scaling() } else { Scaling { mean: zero(), gain: 0 } }
    }

    batch.scales.set(lane, candidate.scale)
  }

  prove every k in 0..candidates.size {
    is_scaling_at(batch.scales.lane(k), planes, batch.start(k), length)
  } by {
    sums_give_scaling(planes, batch.start(k), length)
  }

  batch
}

// Whether the frame has the levels of each window's sample `at`.
pub spec fn Batch.has_levels(self, at: Int, frame: Frame) -> Bool {
  opaque

  every k in 0..lanes {
    gives(@scales.lane(k), @planes.sample(@start(k) + at), lane_of(frame, k))
  }
}

// Returns the levels of each window's sample `at`.
pub inline fn Batch.levels(self, at: Size) -> Frame {
  claim @has_levels(at, result)

  var frames = [blank_frame]
  @write_levels(at, edit frames)
  frames[0]
}

// Writes all of each window's levels.
pub inline fn Batch.write_window(self, edit window: [Frame]) {
  proved require @suits(window.size)
  claim @is_in(window)

  @write_levels(0, edit window)
  proof window_is_exact(self, window)
}

pub spec fn Batch.is_in(self, window: [Frame]) -> Bool {
  every k in 0..lanes { series_of(window, k) == @series(k, window.size) }
}

// Writes the levels of each window's samples, from sample `from` on.
pub inline fn Batch.write_levels(self, from: Size, edit frames: [Frame]) {
  claim every at in 0..frames.size { @has_levels(from + at, frames[at]) }

  // The last pass lays two runs, which is usually all that there are.
  for laid in 0..max(@run_count - 2, 0) { @lay_run(laid, from, edit frames) }

  // Each call gets its own copy of the loops.
  if @scales.only_shrink() {
    @lay_last_runs(from, edit frames, true)
  } else {
    @lay_last_runs(from, edit frames, false)
  }
}

inline fn Batch.lay_run(self, laid: Size, from: Size, edit frames: [Frame]) {
  proved require laid < lanes,
    every at in 0..frames.size { laid == 0 or @has_laid(laid, from + at, frames[at]) }
  claim every at in 0..frames.size { @has_laid(laid + 1, from + at, frames[at]) }

  run = copy @runs[laid]
  columns = @planes.columns(run.offset + from, frames.size)
  for at in 0..frames.size {
    own = columns.get(at)
    readings = run.lay_over(frames[at], own)
    store(edit frames[at], readings)
  }
}

// Also turns each frame's readings into levels.
inline fn Batch.lay_last_runs(self, from: Size, edit frames: [Frame], only_shrink: Bool) {
  proved require every at in 0..frames.size {
    @run_count <= 2 or @has_laid(@run_count - 2, from + at, frames[at])
  }

  proved require if only_shrink { @scales.are_below_one() }
  claim every at in 0..frames.size { @has_levels(from + at, frames[at]) }

  scales = copy @scales
  last = copy @runs[@run_count - 1]
  lasts = @planes.columns(last.offset + from, frames.size)
  if @run_count == 1 {
    for at in 0..frames.size {
      readings = lasts.get(at)
      levels = scales.levels(readings, only_shrink)
      proof all_runs_give_levels(self, from + at, readings, levels)
      store(edit frames[at], levels)
    }

    return
  }

  other = copy @runs[@run_count - 2]
  others = @planes.columns(other.offset + from, frames.size)
  if @run_count == 2 {
    for at in 0..frames.size {
      invariant every done in 0..at { @has_levels(from + done, frames[done]) }

      (earlier, own) = (others.get(at), lasts.get(at))
      readings = last.lay_over(earlier, own)
      levels = scales.levels(readings, only_shrink)
      proof one_more_run(self, 1, from + at, earlier, own, readings)
      proof all_runs_give_levels(self, from + at, readings, levels)
      store(edit frames[at], levels)
    }
  } else {
    for at in 0..frames.size {
      invariant every done in 0..at { @has_levels(from + done, frames[done]) }
      invariant every left in at..frames.size {
        @has_laid(@run_count - 2, from + left, frames[left])
      }

      (before, own) = (others.get(at), lasts.get(at))
      earlier = other.lay_over(frames[at], before)
      readings = last.lay_over(earlier, own)
      levels = scales.levels(readings, only_shrink)
      proof one_more_run(self, @run_count - 1, from + at, earlier, own, readings)
      store(edit frames[at], levels)
    }
  }
}
