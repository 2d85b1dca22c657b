// Up to sixteen windows that go through a stage together, one in each lane.
//
// The windows that a stage leaves come in runs of neighbours. Packing the runs end to end keeps
// every lane busy, and each run still takes only one load for each pair of channels.
import ./lanes { Frame, Mask, blank_frame, frame_of, lanes, pairs_of, row_of, store }
import ./normalise { Scale, Scales }
import ./planes { Planes }

// A moving window that starts at sample `start` of its planes.
pub data Candidate { start: Size, scale: Scale }

// From `first_lane` on, lane k has the window that starts at sample `offset + k`.
data Run { first_lane: i32 = 0, offset: Int = 0 }

pub type Batch {
  pub readonly occupied: Mask,
  pub readonly scales: Scales,
  planes: read Planes,
  runs: [Run; lanes],
  run_count: Int,
} where 1 <= run_count <= lanes

// Lane k gets the window that starts at `start_of(k)`, for each k below `count`.
pub inline fn Batch.new(
  planes: Planes,
  count: Int,
  start_of: fn(Int) -> Int,
  scales: Scales,
) -> Batch {
  from planes
  require 1 <= count <= lanes

  var runs = [Run { offset: start_of(0) }; lanes], run_count = 1
  for lane in 1..count {
    offset = start_of(lane) - lane
    if offset == runs[run_count - 1].offset { continue }
    runs[run_count] = Run { first_lane: i32(lane), offset }
    run_count += 1
  }

  Batch { occupied: (u32(1) << count) - 1, scales, planes, runs, run_count }
}

pub inline fn Batch.of(planes: Planes, candidates: [Candidate]) -> Batch {
  require 1 <= candidates.size <= lanes

  var scales = Scales.new()
  for lane, candidate in candidates { scales.set(lane, candidate.scale) }
  Batch.new(planes, candidates.size, lane => candidates[lane].start, scales)
}

// Returns the levels of each window's sample `at`.
pub inline fn Batch.levels(self, at: Size) -> Frame {
  var frames = [blank_frame]
  @write_levels(at, edit frames)
  frames[0]
}

// Writes the levels of each window's samples, from sample `from` on.
pub inline fn Batch.write_levels(self, from: Size, edit frames: [Frame]) {
  for run in @runs[..@run_count - 1] { @lay_run(run, from, edit frames, readings => readings) }

  scales = copy @scales
  last = @runs[@run_count - 1]
  if scales.only_shrink() {
    @lay_run(last, from, edit frames, readings => scales.shrunk_levels(readings))
  } else {
    @lay_run(last, from, edit frames, readings => scales.levels(readings))
  }
}

// Puts a run's readings in its lanes and those after it, and passes each frame through `finish`.
inline fn Batch.lay_run(
  self,
  run: Run,
  from: Size,
  edit frames: [Frame],
  finish: fn(Frame) -> Frame,
) {
  first_lane = run.first_lane
  @planes.each_column(run.offset + from, frames.size, (at, columns) => {
    readings = frame_of(pair => {
      var column = pairs_of(frames[at][pair])
      for k in 0..lanes {
        column[k] = if i32(k) >= first_lane { columns[pair][k] } else { column[k] }
      }

      row_of(column)
    })

    store(edit frames[at], finish(readings))
  })
}
