// Why laying runs over each other leaves each lane with its own window's levels.
part of batch

spec fn is_scaling_at(scaling: Scaling, planes: Planes, start: Int, length: Int) -> Bool {
  window = planes.window(start, length)
  scaling == scaling_of(window)
    and (scaling.gain > 0) == is_moving(window)
    and scaling.mean.is_within(16_383)
    and is_normal(scaled(window, scaling))
}

proof fn sums_give_scaling(planes: Planes, start: Int, length: Length) {
  claim is_scaling_at(scaling_for(planes.moments(start, length), length), planes, start, length)

  moments_are_the_windows(planes, start, length)
  moments_give_scaling(planes.window(start, length))
  levels_are_normal(planes.window(start, length))
}

// Whether the frame has the readings that the first `count` runs give for sample `at`.
spec fn Batch.has_laid(self, count: Int, at: Int, frame: Frame) -> Bool {
  opaque

  count <= lanes and every k in 0..lanes {
    lane_of(frame, k) == @planes.sample(start_in(@runs, count, k) + at)
  }
}

proof fn one_more_run(batch: Batch, laid: Int, at: Int, earlier: Frame, own: Frame, both: Frame) {
  require 0 <= laid < lanes, laid == 0 or batch.has_laid(laid, at, earlier)
  require every k in 0..lanes {
    lane_of(own, k) == batch.planes.sample(batch.runs[laid].offset + at + k)
  }

  require every k in 0..lanes {
    lane_of(both, k)
      == if k >= batch.runs[laid].first_lane { lane_of(own, k) } else { lane_of(earlier, k) }
  }

  claim batch.has_laid(laid + 1, at, both)
}

proof fn all_runs_give_levels(batch: Batch, at: Int, readings: Frame, levels: Frame) {
  require batch.has_laid(batch.run_count, at, readings)
  require every k in 0..lanes {
    gives(batch.scales.lane(k), lane_of(readings, k), lane_of(levels, k))
  }

  claim batch.has_levels(at, levels)
}

// A window's own levels always fit in 16 bits.
pub proof fn levels_are_exact(batch: Batch, length: Int, at: Int, frame: Frame, k: Lane) {
  require batch.suits(length), 0 <= at < length, batch.has_levels(at, frame)
  claim lane_of(frame, k) == batch.series(k, length)[at], lane_of(frame, k).is_small()

  each_is_small(batch.series(k, length), at)
  unfold gives(batch.scales.lane(k), batch.planes.sample(batch.start(k) + at), lane_of(frame, k))
}

pub proof fn window_is_exact(batch: Batch, window: [Frame]) {
  require batch.suits(window.size), every at in 0..window.size { batch.has_levels(at, window[at]) }
  claim batch.is_in(window)

  prove every k in 0..lanes { series_of(window, k) == batch.series(k, window.size) } by {
    prove every at in 0..window.size {
      series_of(window, k)[at] == batch.series(k, window.size)[at]
    } by {
      levels_are_exact(batch, window.size, at, window[at], k)
    }
  }
}
