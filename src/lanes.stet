// Sixteen neighbouring windows side by side, one in each lane of a vector.
//
// Neighbours read almost the same samples, and usually meet the same fate, so they go through every
// stage together. No lane's numbers depend on another's.
//
// The arithmetic here uses wrapping operators, which need no guards, but nothing wraps. A level is
// within `unit` of zero, and two windows' squared differences add up to about (2 * unit)^2 at most.
import ./motion { Sample, channels }
import ./normalise { Scale, gain_bits, unit }

pub const lanes = 16
pub const pairs = channels / 2

// Two channels of each lane. Processors square and add such a pair in one instruction.
pub type Row = [i16; 2 * lanes]

// One moment of each lane's window.
pub type Frame = [Row; pairs]

// A sum of squared differences for each lane.
pub type Costs = [i32; lanes]

// A bit for each lane.
pub type Mask = u32

pub const blank_frame: Frame = [[0; 2 * lanes]; pairs]
pub const no_costs: Costs = [0; lanes]

// A recording's samples, in one list for each pair of channels, so that a Row is a single load.
pub type Planes { by_pair: [List<i16>; pairs] }

pub fn Planes.new(samples: [Sample]) -> Planes {
  Planes { by_pair: [plane(samples, 0), plane(samples, 1), plane(samples, 2)] }
}

fn plane(samples: [Sample], pair: Int) -> List<i16> {
  require 0 <= pair < pairs

  // The padding is for the last group's empty lanes.
  var readings = List<i16>.filled(2 * (samples.size + lanes), 0)
  for at, sample in samples {
    readings[2 * at] = sample[2 * pair]
    readings[2 * at + 1] = sample[2 * pair + 1]
  }

  readings
}

// Each lane's Scale, with its gain in two parts that fit in 16 bits. A lane that's never set has no
// gain, so its levels are all zero.
pub type Scales { means: Frame, whole: Row, fraction: Row }

pub inline fn Scales.new() -> Scales {
  Scales { means: blank_frame, whole: [0; 2 * lanes], fraction: [0; 2 * lanes] }
}

pub inline fn Scales.set(edit self, lane: Int, scale: Scale) {
  require 0 <= lane < lanes

  for side in 0..2 {
    for pair in 0..pairs { @means[pair][2 * lane + side] = scale.means[2 * pair + side] }
    @whole[2 * lane + side] = i16(scale.gain >> gain_bits)
    @fraction[2 * lane + side] = i16(scale.gain & ((1 << gain_bits) - 1))
  }
}

// Returns the levels of sample `at` in the first lane, of the next sample in the second, and so on.
pub inline fn Planes.levels(self, at: Size, scales: Scales) -> Frame {
  tested claim every row in result {
    every level in row { -unit <= level <= unit }
  }

  var frame = blank_frame
  for pair in 0..pairs {
    readings = @by_pair[pair][2 * at..2 * at + 2 * lanes]
    for k in 0..2 * lanes {
      centred = readings[k] -% scales.means[pair][k]
      part = (i32(centred) * i32(scales.fraction[k]) + (1 << (gain_bits - 1))) >> gain_bits
      frame[pair][k] = centred *% scales.whole[k] +% i16.wrap(part)
    }
  }

  frame
}

// Returns a frame that has the first lane's levels in every lane.
pub fn spread_first_lane(frame: Frame) -> Frame {
  var spread = blank_frame
  for pair in 0..pairs {
    for k in 0..2 * lanes { spread[pair][k] = frame[pair][k % 2] }
  }

  spread
}

// Returns the squared distance between two frames, over all channels.
pub inline fn cost_between(a: Frame, b: Frame) -> Costs {
  var costs = no_costs
  for pair in 0..pairs {
    var gaps: Row = [0; 2 * lanes]
    for k in 0..2 * lanes { gaps[k] = a[pair][k] -% b[pair][k] }
    for k in 0..lanes {
      first = i32(gaps[2 * k])
      second = i32(gaps[2 * k + 1])
      costs[k] = costs[k] +% (first * first +% second * second)
    }
  }

  costs
}

pub inline fn plus(a: Costs, b: Costs) -> Costs {
  var sums = no_costs
  for k in 0..lanes { sums[k] = a[k] +% b[k] }
  sums
}

pub inline fn minus(a: Costs, b: Costs) -> Costs {
  var differences = no_costs
  for k in 0..lanes { differences[k] = a[k] -% b[k] }
  differences
}

pub inline fn greatest(a: Costs, b: Costs) -> Costs {
  var higher = no_costs
  for k in 0..lanes { higher[k] = max(a[k], b[k]) }
  higher
}

pub inline fn least(a: Costs, b: Costs) -> Costs {
  var lower = no_costs
  for k in 0..lanes { lower[k] = min(a[k], b[k]) }
  lower
}

// Returns the lanes whose cost is no more than the limit.
pub inline fn within(costs: Costs, limit: i32) -> Mask {
  var mask: Mask = 0
  for k in 0..lanes {
    mask |= if costs[k] <= limit { u32(1) << k } else { 0 }
  }

  mask
}
