// Settles most windows cheaply, at the same stage that would settle each of them alone.
//
// Neighbouring windows are taken in groups. The first two stages judge each window. The third, the
// example's envelope, is tried on the whole group at once, by a bound that's below each window's:
// - It has only the samples that all of the windows share, in blocks, and only each block's mean.
// - A block may be anywhere in the envelope for any of the windows.
// - It may take any of their means, and it takes the greatest of their energies. That can only
//   bring it nearer, because the envelope is stretched to take in zero.
part proofs/screen

import ./estimate { Estimator, Floats, Verdict, gain_error, root_loses_little }
import ./example { Example }
import ./lanes { Costs, Mask, channel_of, lanes, no_costs, pairs }
import ./lanes { plus }
import ./model { rounded }
import ./motion { channels, max_reading }
import ./normalise { unit }
import ./planes { Planes }
import ./slider { Slider }
import ./strips { Strips, is_frame }
import ./sums { Length, Sums, Totals, add_frame, totals_in }

// Where the mean of a block's levels can be at no cost, with levels divided by `unit`.
data Probe { low: [F32; channels], high: [F32; channels] }

// The longest example has groups of 44.
type Width = Int where 1 <= it < 64

// A group has `width` windows, and a block has `width` samples. The first probe is for the block
// that begins just after the group's last window does.
pub type Screen { width: Width, probes: List<Probe> }

// Narrower blocks would cost more than the few extra windows that they'd settle.
const probes_per_window = 3

pub fn Screen.new(example: Example) -> Screen {
  width = max((example.length / probes_per_window).isqrt(), 1)
  probes = List.filled_by(
    example.length / width - 1,
    block => probe_at(example, (block + 1) * width, width),
  )
  Screen { width, probes }
}

fn probe_at(example: Example, start: Size, width: Size) -> Probe {
  var probe = Probe { low: [0.0; channels], high: [0.0; channels] }
  for window in 0..width {
    spans = example.envelope[start - window..][..width]
    for channel in 0..channels {
      low = F32(spans.sum(span => Int(channel_of(span.low, channel)))) / F32(width * unit)
      high = F32(spans.sum(span => Int(channel_of(span.high, channel)))) / F32(width * unit)
      probe.low[channel] = min(probe.low[channel], low)
      probe.high[channel] = max(probe.high[channel], high)
    }
  }

  probe
}

// Of the `settled` windows, `moving` passed the first stage and `near` passed the second too. None
// of them would pass the third. `starts` has all the other windows, in order.
pub data Screened { settled: Int, moving: Int, near: Int, starts: List<Size> }

// A number for each channel of each lane.
type Table = [Floats; channels]

// The extremes of a group's windows, and how many of them passed each stage.
data Group {
  lowest: Table = [[F32.max_value(); lanes]; channels],
  highest: Table = [[F32.min_value(); lanes]; channels],
  most_energy: Floats = [0.0; lanes],
  moving: Costs = no_costs,
  near: Costs = no_costs,
}

pub simd fn Screen.run(self, planes: Planes, example: Example, limit: i32) -> Screened {
  require planes.size >= example.length, (@probes.size + 1) * @width <= example.length
  claim every start in result.starts { start + example.length <= planes.size }

  (length, width) = (example.length, @width)
  window_count = planes.size - length + 1
  groups = window_count.ceil_div(lanes * width)
  var strips = Strips.new(planes, groups * width, length + width)
  var strip_starts = no_costs
  for k in 0..lanes { strip_starts[k] = i32(k * groups * width) }
  estimator = Estimator.new(example, limit)
  reach = reach_of(limit, length)

  strips.load(length)
  var slider = Slider.new(strips, length)

  // This is a ring, whose oldest block is at `oldest`.
  var blocks = List<Table>.filled(@probes.size, [[0.0; lanes]; channels]), oldest = 0
  for block in 1..blocks.size {
    blocks[block] = block_totals(strips, block * width, width, length)
  }

  var moving = no_costs, near = no_costs, unsettled = List<Mask>()
  unsettled.reserve_exact(groups)
  for number in 0..groups {
    invariant strips.ring.size >= length + width + lanes,
      strips.loaded < number * width + length + lanes
    invariant slider.follows(strips, length, number * width)

    first = number * width
    strips.load(first + length + width - 1)
    slider.carry()
    var group = Group {}
    for start in first..first + width {
      invariant slider.follows(strips, length, start), slider.sums.has_uncarried(1 + start - first)

      ends = slider.slide(strips)
      group.add(estimator.judge(slider.sums, ends))
    }

    blocks[oldest] = block_totals(strips, first + blocks.size * width, width, length)
    oldest = if oldest + 1 == blocks.size { 0 } else { oldest + 1 }
    bound = @bound(group, blocks, oldest, length)

    last_whole = i32(window_count - width - first)
    var left: Mask = 0
    for k in 0..lanes {
      size = group.most_energy[k].sqrt()
      allowed = size * size.mul_add(gain_error, reach)
      is_whole = strip_starts[k] <= last_whole
      is_settled = is_whole & ((group.near[k] == 0) | (bound[k] > allowed * allowed))
      left |= if is_settled { 0 } else { u32(1) << k }
      moving[k] += if is_settled { group.moving[k] } else { 0 }
      near[k] += if is_settled { group.near[k] } else { 0 }
    }

    unsettled.push(left)
  }

  starts = starts_of(unsettled, width, window_count)
  Screened {
    settled: window_count - starts.size,
    moving: moving.sum(count => Int(count)),
    near: near.sum(count => Int(count)),
    starts,
  }
}

// Returns how far from the envelope a hit can be before its levels are rounded, as a share of
// `unit`. Rounding moves each level by at most a half, and the rest is for what the floats lose.
fn reach_of(limit: i32, length: Length) -> F32 {
  require limit >= 0
  claim F64(result) * 8000.0 >= F64(limit).sqrt() + 0.5 * F64(6 * length).sqrt() + 1.9

  proof root_loses_little(limit)
  proof root_loses_little(6 * length)
  (F32(limit).sqrt() + 0.5 * F32(channels * length).sqrt() + 2.0) / F32(unit)
}

inline fn Group.add(edit self, verdict: Verdict) {
  for channel in 0..channels {
    for k in 0..lanes {
      @lowest[channel][k] = lesser(@lowest[channel][k], verdict.totals[channel][k])
      @highest[channel][k] = greater(@highest[channel][k], verdict.totals[channel][k])
    }
  }

  for k in 0..lanes {
    @most_energy[k] = greater(@most_energy[k], verdict.most_energy[k])
  }

  @moving = plus(@moving, verdict.moving)
  @near = plus(@near, verdict.near)
}

// No float here is ever NaN, and these take one instruction.
inline fn lesser(a: F32, b: F32) -> F32 {
  if a < b { a } else { b }
}

inline fn greater(a: F32, b: F32) -> F32 {
  if a > b { a } else { b }
}

inline fn totals_of_block(strips: Strips, start: Size, width: Width) -> Totals {
  proved require strips.hold(start, start + width)
  claim every k in 0..lanes {
    totals_in(result, k) == strips.planes.moments(k * strips.stride + start, width).total
  }

  var totals = Sums.new().totals, cursor = strips.cursor(start)
  for done in 0..width {
    invariant cursor.is_at(strips, start + done)
    invariant every k in 0..lanes {
      totals_in(totals, k) == strips.planes.moments(k * strips.stride + start, done).total
    }

    frame = strips.next(edit cursor)
    totals = add_frame(totals, frame)
  }

  totals
}

// Returns the totals that a window would have if all of it had this block's mean.
inline fn block_totals(strips: Strips, start: Size, width: Width, length: Size) -> Table {
  proved require strips.hold(start, start + width)

  totals = totals_of_block(strips, start, width)
  var stretched: Table = [[0.0; lanes]; channels]
  for channel in 0..channels {
    for k in 0..lanes {
      stretched[channel][k] = F32(totals[channel][k]) * (F32(length) / F32(width))
    }
  }

  stretched
}

// A mean is rounded by up to half a count, and the rest is for what the floats lose.
const mean_error: F32 = 0.6

// Returns the squared distance from the group's blocks to the envelope, in counts, where the
// envelope is stretched to the group's greatest energy.
inline fn Screen.bound(self, group: Group, blocks: [Table], oldest: Size, length: Size) -> Floats {
  var stretch = [F32(0); lanes]
  for k in 0..lanes { stretch[k] = group.most_energy[k].sqrt() * F32(length) }

  var lowest = copy group.lowest, highest = copy group.highest
  for channel in 0..channels {
    for k in 0..lanes {
      lowest[channel][k] -= mean_error * F32(length)
      highest[channel][k] += mean_error * F32(length)
    }
  }

  var sums = [[F32(0); lanes]; pairs], slot = oldest
  for probe in @probes {
    block = blocks[slot]
    slot = if slot + 1 == blocks.size { 0 } else { slot + 1 }
    for channel in 0..channels {
      for k in 0..lanes {
        low = stretch[k].mul_add(probe.low[channel], lowest[channel][k])
        high = stretch[k].mul_add(probe.high[channel], highest[channel][k])
        gap = lesser(greater(low, block[channel][k]), high) - block[channel][k]
        sums[channel / 2][k] = gap.mul_add(gap, sums[channel / 2][k])
      }
    }
  }

  var bound = [F32(0); lanes]
  for k in 0..lanes {
    bound[k] = (sums[0][k] + sums[1][k] + sums[2][k]) * (F32(@width) / F32(length * length))
  }

  bound
}

// `unsettled` has a mask for each group of a strip, with a bit for each strip.
fn starts_of(unsettled: [Mask], width: Size, window_count: Size) -> List<Size> {
  claim every start in result { start < window_count }

  var starts = List<Size>()
  starts.reserve_exact(width * unsettled.sum(mask => mask.count_ones()))
  for strip in 0..lanes {
    for group, mask in unsettled {
      if (mask >> strip) & 1 == 0 { continue }
      first = (strip * unsettled.size + group) * width
      for start in first..min(first + width, window_count) { starts.push(start) }
    }
  }

  starts
}
