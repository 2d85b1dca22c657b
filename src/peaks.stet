// A bound that rules out other kinds of stroke, which often fit inside both envelopes.
//
// Every path pairs each of the example's samples with one of the window's, so it pays at least the
// distance to the nearest that the band allows. For a stroke of another kind, the example's few
// strongest samples are enough to put that over the limit.
//
// Only samples that every path has passed before the window's last one are used. So a window that
// this rules out is one that the warp would abandon.
part proofs/peaks

import ./bounds { flipped }
import ./example { Column, Example, are_columns, column_gives_gap }
import ./lanes {
  Costs, Frame, Lane, Mask, are_normal, common, has_lane, lane_of, lanes, least, no_costs, plus,
  products, series_of, spread, within,
}
import ./model { Vector, Warping, dot, each_is_small, floors_are_a_bound, gap, gap_expands }
import ./normalise { unit }
import ./sums { power_of }

// A peak is this many of the example's samples, from `start` on.
const peak_samples = 4

// `share` is how much of the example's power is in this peak and the stronger ones.
pub data Peak { start: Size, share: F64 }

// No sample may be paid for twice.
pub spec fn are_separate(peaks: [Peak]) -> Bool {
  every j in 0..peaks.size {
    every i in 0..j { (peaks[i].start - peaks[j].start).abs() >= peak_samples }
  }
}

// Returns the example's strongest peaks, strongest first.
pub fn peaks_of(example: Example) -> List<Peak> {
  claim are_separate(result)

  count = max(example.length - 1 - example.band, 0) / peak_samples
  numbers = strongest_first(example, count)

  // Any more would cost a good part of what the warp does.
  var peaks = List<Peak>(), power = 0
  for at, number in numbers.first_items(example.length / (4 * peak_samples)) {
    invariant peaks.size == at,
      every done in 0..at { peaks[done].start == numbers[done] * peak_samples }

    start = number * peak_samples
    power += power_at(example, start)
    peaks.push(Peak { start, share: F64(power) / F64(unit * unit) })
  }

  peaks
}

fn strongest_first(example: Example, count: Size) -> List<Size> {
  claim every j in 0..result.size {
    every i in 0..j { result[i] != result[j] }
  }

  List
    .filled_by(count, number => Size(number))
    .sorted_by(number => -power_at(example, number * peak_samples))
}

fn power_at(example: Example, start: Size) -> Int {
  example.columns[start..start + peak_samples].sum(column => Int(column.power))
}

// A lane is on course if its share of the limit is at least this times the peaks' share.
const least_pace = 0.6

// Returns the lanes of `alive` that aren't ruled out. It gives up once none is on course to be.
pub simd fn within_peaks(
  window: [Frame],
  example: Example,
  peaks: [Peak],
  alive: Mask,
  limit: i32,
) -> Mask {
  require window.size == example.length
  proved require are_normal(window), are_separate(peaks)
  claim every k in 0..lanes {
    if has_lane(alive, k) and example.warping(series_of(window, k)).cost() <= limit {
      has_lane(result, k)
    }
  }

  var bound = no_costs, left = alive
  for done, peak in peaks {
    invariant every k in 0..lanes {
      0 <= bound[k] <= floors_of_peaks(flipped(window, example, k), peaks, done, window.size)
    }

    cost = peak_cost(window, example, peak.start)
    prove every k in 0..lanes {
      bound[k] + cost[k]
        <= floors_of_peaks(flipped(window, example, k), peaks, done + 1, window.size)
        <= example.warping(series_of(window, k)).cost()
        < 1 << 28
    } by {
      one_more_peak(flipped(window, example, k), peaks, done, window.size)
      floors_are_a_bound(example.warping(series_of(window, k)), window.size)
    }

    bound = plus(bound, cost)
    left = common(left, within(bound, limit))
    on_course = (F64(limit) * peak.share * least_pace).to_int() else panic("a share is finite")
    if left & ~within(bound, i32(on_course)) == 0 { break }
  }

  left
}

inline fn peak_cost(window: [Frame], example: Example, start: Size) -> Costs {
  proved require are_normal(window), window.size == example.length
  claim start + peak_samples <= window.size
  claim every k in 0..lanes {
    0 <= result[k] <= floors_from(flipped(window, example, k), start, start + peak_samples)
  }

  columns = example.columns[start..start + peak_samples]
  first = max(start - example.band, 0)
  var nearest = [[i32.max_value(); lanes]; peak_samples]

  for at, frame in window[first..start + peak_samples + example.band] {
    invariant every j in 0..peak_samples {
      is_nearest(nearest[j], window, example, start + j, first + at)
    }

    power = power_of(frame)
    for j in 0..peak_samples {
      invariant every done in 0..j {
        is_nearest(nearest[done], window, example, start + done, first + at + 1)
      }

      proof one_more_is_seen(nearest[j], window, example, start + j, first + at)
      nearest[j] = least(nearest[j], products(power, frame, spread(columns[j].doubled)))
    }
  }

  var cost = no_costs
  for j in 0..peak_samples {
    invariant every k in 0..lanes {
      0 <= cost[k] <= floors_from(flipped(window, example, k), start, start + j)
    }

    prove every k in 0..lanes {
      0 <= nearest[j][k] + columns[j].power <= flipped(window, example, k).floor(start + j)
        and flipped(window, example, k).floors(start + j + 1) < 1 << 28
    } by {
      all_are_seen(nearest[j], window, example, start + j, start + peak_samples + example.band, k)
      floors_are_a_bound(example.warping(series_of(window, k)), start + j + 1)
    }

    cost = plus(cost, plus(nearest[j], [columns[j].power; lanes]))
  }

  cost
}
