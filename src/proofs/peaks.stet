// Why the peaks add up to no more than the floors of the example's samples.
part of peaks

spec fn floors_from(warping: Warping, from: Int, to: Int) -> Int {
  warping.floors(to) - warping.floors(from)
}

// The floors of the samples below `end` that are in the first `count` peaks.
spec fn floors_of_peaks(warping: Warping, peaks: [Peak], count: Int, end: Int) -> Int {
  require count <= peaks.size
  decreases end
  claim 0 <= result <= warping.floors(end)

  if end <= 0 { return 0 }
  is_in_peak = any at in 0..count { peaks[at].start < end <= peaks[at].start + peak_samples }
  floors_of_peaks(warping, peaks, count, end - 1)
    + if is_in_peak { warping.floor(end - 1) } else { 0 }
}

proof fn one_more_peak(warping: Warping, peaks: [Peak], count: Int, end: Int) {
  require are_separate(peaks), 0 <= count < peaks.size, end >= 0
  decreases end

  spec start = peaks[count].start
  claim floors_of_peaks(warping, peaks, count + 1, end)
    == floors_of_peaks(warping, peaks, count, end)
      + floors_from(warping, min(start, end), min(start + peak_samples, end))

  if end > 0 { one_more_peak(warping, peaks, count, end - 1) }
}

// Whether `nearest`, with the power of the example's sample j, is a gap that's no greater than its
// floor, once the window's samples below `seen` take in the one that gives that floor.
spec fn is_nearest(nearest: Costs, window: [Frame], example: Example, j: Int, seen: Int) -> Bool {
  opaque

  0 <= j < example.length == window.size and every k in 0..lanes {
    is_nearest_in(flipped(window, example, k), nearest[k] + example.columns[j].power, j, seen)
  }
}

spec fn is_nearest_in(warping: Warping, cost: Int, j: Int, seen: Int) -> Bool {
  warping.allows(j, j)
    and cost >= 0
    and (warping.nearest(j, warping.example.size) >= seen or cost <= warping.floor(j))
}

proof fn one_more_is_seen(nearest: Costs, window: [Frame], example: Example, j: Int, seen: Int) {
  require 0 <= j < example.length == window.size, 0 <= seen < window.size
  require are_normal(window), is_nearest(nearest, window, example, j, seen)

  spec next = least(
    nearest,
    products(power_of(window[seen]), window[seen], spread(example.columns[j].doubled)),
  )
  claim is_nearest(next, window, example, j, seen + 1)

  prove every k in 0..lanes {
    is_nearest_in(flipped(window, example, k), next[k] + example.columns[j].power, j, seen + 1)
  } by {
    each_is_small(series_of(window, k), seen)
    column_gives_gap(example, j, lane_of(window[seen], k))
  }
}

proof fn all_are_seen(
  nearest: Costs,
  window: [Frame],
  example: Example,
  j: Int,
  seen: Int,
  k: Lane,
) {
  require 0 <= j < example.length,
    is_nearest(nearest, window, example, j, seen),
    seen > j + example.band
  claim 0 <= nearest[k] + example.columns[j].power <= flipped(window, example, k).floor(j)
}
