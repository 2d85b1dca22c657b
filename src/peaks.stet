// A bound that rules out other kinds of stroke, which often fit inside both envelopes.
//
// Every path pairs each of the example's samples with one of the window's, so it pays at least the
// distance to the nearest that the band allows. For a stroke of another kind, the example's few
// strongest samples are enough to put that over the limit.
//
// Only samples that every path has passed before the window's last one are used. So a window that
// this rules out is one that the warp would abandon.
import ./example { Example }
import ./lanes { Costs, Frame, Mask, lanes, least, no_costs, plus, products, spread, within }
import ./normalise { unit }

// A peak is this many of the example's samples, from `start` on.
const peak_samples = 4

// `share` is how much of the example's power is in this peak and the stronger ones.
pub data Peak { start: Size, share: F64 }

// Returns the example's strongest peaks, strongest first.
pub fn peaks_of(example: Example) -> List<Peak> {
  count = max(example.length - 1 - example.band, 0) / peak_samples
  starts = List
    .filled_by(count, peak => Size(peak * peak_samples))
    .sorted_by(start => -power_at(example, start))

  // Any more would cost a good part of what the warp does.
  var power = 0
  starts.first_items(example.length / (4 * peak_samples)).map(start => {
    power += power_at(example, start)
    Peak { start, share: F64(power) / F64(unit * unit) }
  })
}

fn power_at(example: Example, start: Size) -> Int {
  example.columns[start..start + peak_samples].sum(column => Int(column.power))
}

// A lane is on course if its share of the limit is at least this times the peaks' share.
const least_pace = 0.6

// Returns the lanes of `alive` that aren't ruled out. It gives up once none is on course to be.
pub simd fn within_peaks(
  window: [Frame],
  example: Example,
  peaks: [Peak],
  alive: Mask,
  limit: i32,
) -> Mask {
  require window.size == example.length

  var bound = no_costs, left = alive
  for peak in peaks {
    bound = plus(bound, peak_cost(window, example, peak.start))
    left &= within(bound, limit)
    on_course = (F64(limit) * peak.share * least_pace).to_int() else panic("a share is finite")
    if left & ~within(bound, i32(on_course)) == 0 { break }
  }

  left
}

inline fn peak_cost(window: [Frame], example: Example, start: Size) -> Costs {
  columns = example.columns[start..start + peak_samples]
  var nearest = [[i32.max_value(); lanes]; peak_samples]
  for frame in window[max(start - example.band, 0)..start + peak_samples + example.band] {
    power = products(no_costs, frame, frame)
    for j in 0..peak_samples {
      nearest[j] = least(nearest[j], products(power, frame, spread(columns[j].doubled)))
    }
  }

  var cost = no_costs
  for j in 0..peak_samples {
    cost = plus(cost, plus(nearest[j], [columns[j].power; lanes]))
  }

  cost
}
