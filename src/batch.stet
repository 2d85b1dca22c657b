// Up to sixteen windows that go through a stage together, one in each lane.
//
// The windows that a stage leaves come in runs of neighbours. Packing the runs end to end keeps
// every lane busy, and each run still takes only one load for each pair of channels.
import ./lanes { Frame, Mask, Pairs, blank_frame, frame_of, lanes, pairs, pairs_of, row_of, store }
import ./normalise { Scale, Scales }
import ./planes { Planes }
import ./sums { Length, Sums }

// A moving window that starts at sample `start` of its planes.
pub data Candidate { start: Size, scale: Scale }

// From `first_lane` on, lane k has the window that starts at sample `offset + k`.
data Run { first_lane: i32 = 0, offset: Int = 0 }

// Returns the run's own numbers, after those of the lanes before it.
inline fn Run.over<T: Plain>(self, earlier: [T; lanes], own: [T; lanes]) -> [T; lanes] {
  var both = own
  for k in 0..lanes {
    both[k] = if i32(k) >= @first_lane { own[k] } else { earlier[k] }
  }

  both
}

inline fn Run.lay_over(self, earlier: Frame, columns: [Pairs; pairs]) -> Frame {
  frame_of(pair => row_of(@over(pairs_of(earlier[pair]), columns[pair])))
}

pub type Batch {
  pub readonly occupied: Mask,
  pub readonly scales: Scales,
  planes: read Planes,
  runs: [Run; lanes],
  run_count: Int,
} where 1 <= run_count <= lanes

// Lane k gets the window that starts at `start_of(k)`, for each k below `count`.
inline fn Batch.new(planes: Planes, count: Int, start_of: fn(Int) -> Int) -> Batch {
  require 1 <= count <= lanes

  var runs = [Run { offset: start_of(0) }; lanes], run_count = 1
  for lane in 1..count {
    offset = start_of(lane) - lane
    if offset == runs[run_count - 1].offset { continue }
    runs[run_count] = Run { first_lane: i32(lane), offset }
    run_count += 1
  }

  Batch { occupied: (u32(1) << count) - 1, scales: Scales.new(), planes, runs, run_count }
}

// Works out the scales of the windows that have these starts.
pub inline fn Batch.starting_at(planes: Planes, starts: [Size], length: Length) -> Batch {
  from planes
  require 1 <= starts.size <= lanes

  var batch = Batch.new(planes, starts.size, lane => starts[lane]), sums = Sums.new()
  for run in batch.runs[..batch.run_count] {
    sums = sums.zip(
      Sums.of_windows(planes, run.offset, length),
      (earlier, own) => run.over(earlier, own),
    )
  }

  batch.scales = Scales.of(sums, length)
  batch
}

pub inline fn Batch.of(planes: Planes, candidates: [Candidate]) -> Batch {
  from planes
  require 1 <= candidates.size <= lanes

  var batch = Batch.new(planes, candidates.size, lane => candidates[lane].start)
  for lane, candidate in candidates { batch.scales.set(lane, candidate.scale) }
  batch
}

// Returns the levels of each window's sample `at`.
pub inline fn Batch.levels(self, at: Size) -> Frame {
  var frames = [blank_frame]
  @write_levels(at, edit frames)
  frames[0]
}

// Writes the levels of each window's samples, from sample `from` on.
pub inline fn Batch.write_levels(self, from: Size, edit frames: [Frame]) {
  @visit_levels(from, edit frames, (_, _) => {})
}

// Also calls `visit` with each frame's place and levels.
pub inline fn Batch.visit_levels(self, from: Size, edit frames: [Frame], visit: fn(Size, Frame)) {
  // The last pass lays two runs, which is usually all that there are.
  for run in @runs[..max(@run_count - 2, 0)] {
    columns = @planes.columns(run.offset + from, frames.size)
    for at in 0..frames.size {
      store(edit frames[at], run.lay_over(frames[at], columns.get(at)))
    }
  }

  scales = copy @scales
  if scales.only_shrink() {
    @lay_last_runs(from, edit frames, (at, readings) => {
      levels = scales.shrunk_levels(readings)
      visit(at, levels)
      levels
    })
  } else {
    @lay_last_runs(from, edit frames, (at, readings) => {
      levels = scales.levels(readings)
      visit(at, levels)
      levels
    })
  }
}

// Passes each frame's readings through `finish`.
inline fn Batch.lay_last_runs(
  self,
  from: Size,
  edit frames: [Frame],
  finish: fn(Size, Frame) -> Frame,
) {
  last = copy @runs[@run_count - 1]
  lasts = @planes.columns(last.offset + from, frames.size)
  if @run_count == 1 {
    for at in 0..frames.size {
      store(edit frames[at], finish(at, frame_of(pair => row_of(lasts.get(at)[pair]))))
    }

    return
  }

  other = copy @runs[@run_count - 2]
  others = @planes.columns(other.offset + from, frames.size)
  if @run_count == 2 {
    for at in 0..frames.size {
      earlier = frame_of(pair => row_of(others.get(at)[pair]))
      store(edit frames[at], finish(at, last.lay_over(earlier, lasts.get(at))))
    }
  } else {
    for at in 0..frames.size {
      earlier = other.lay_over(frames[at], others.get(at))
      store(edit frames[at], finish(at, last.lay_over(earlier, lasts.get(at))))
    }
  }
}
