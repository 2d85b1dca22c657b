// Puts every window on the same scale, so that a soft stroke looks like a hard one.
//
// Each channel has its mean taken away, and the whole window is then stretched until its squares
// add up to `unit` squared. The results, which are called levels, are integers. So costs are exact,
// and a lower bound can't be rounded to more than the cost that it bounds.
part proofs/normalise

import ./lanes { Frame, Mask, Pair, Pairs, Point, Row, differences, lanes, pair_of, pairs, row_of }
import ./lanes { Lane, first_of, frame_of, has_lane, lane_of, second_of, unpacked }
import ./model {
  Scaling, Vector, zero, centring, energy_for, gain_for, gain_is_limited, level, mean_for, rounded,
  scaling_for,
}
import ./motion { channels, max_reading }
import ./sums { Length, Sums, Totals, totals_in }

pub const unit = 8000
pub const gain_bits = 15

// A window that strays from its mean by less than this many counts, as a root mean square, is
// motionless. Stretching it would turn the sensor's noise into a stroke.
const still_counts = 50

pub inline fn least_energy(length: Length) -> Int { still_counts * still_counts * length }

// A reading's level is (reading - mean) * gain / 2^gain_bits, to the nearest integer. No reading is
// further from its mean than the root of the window's energy, so a level is within `unit` of zero.
// The gain is kept in two parts that fit in 16 bits. A motionless lane has none.
pub type Scales { means: [Pairs; pairs], whole: Pairs, fraction: Pairs }
  claim every k in 0..lanes { is_twice(@whole[k]) and is_twice(@fraction[k]) }

// One lane of some Scales.
pub type Scale { means: Point, whole: Pair, fraction: Pair }
  claim is_twice(@whole) and is_twice(@fraction)

// Both channels of a pair have the same gain.
spec fn is_twice(part: Pair) -> Bool { first_of(part) == second_of(part) and first_of(part) >= 0 }

spec fn gain_of(whole: Pair, fraction: Pair) -> Int {
  first_of(whole) * 32_768 + first_of(fraction)
}

pub spec fn Scales.lane(self, k: Lane) -> Scaling {
  Scaling {
    mean: unpacked(@means[0][k], @means[1][k], @means[2][k]),
    gain: gain_of(@whole[k], @fraction[k]),
  }
}

pub spec fn Scale.scaling(self) -> Scaling {
  Scaling { mean: unpacked(@means[0], @means[1], @means[2]), gain: gain_of(@whole, @fraction) }
}

pub inline fn Scales.new() -> Scales {
  claim every k in 0..lanes { result.lane(k) == Scaling { mean: zero(), gain: 0 } }

  Scales { means: [[0; lanes]; pairs], whole: [0; lanes], fraction: [0; lanes] }
}

pub inline fn Scales.get(self, lane: Int) -> Scale {
  claim 0 <= lane < lanes and result.scaling() == @lane(lane)

  Scale {
    means: [@means[0][lane], @means[1][lane], @means[2][lane]],
    whole: @whole[lane],
    fraction: @fraction[lane],
  }
}

pub inline fn Scales.set(edit self, lane: Int, scale: Scale) {
  claim every k in 0..lanes {
    @lane(k) == if k == lane { scale.scaling() } else { (old self).lane(k) }
  }

  for pair in 0..pairs { @means[pair][lane] = scale.means[pair] }
  @whole[lane] = scale.whole
  @fraction[lane] = scale.fraction
}

pub inline fn Scales.moving(self) -> Mask {
  claim every k in 0..lanes { has_lane(result, k) == (@lane(k).gain > 0) }

  var moving: Mask = 0
  for k in 0..lanes {
    moving |= if @whole[k] | @fraction[k] != 0 { u32(1) << k } else { 0 }
  }

  moving
}

pub inline fn Scales.of(sums: Sums, length: Length) -> Scales {
  proved require every k in 0..lanes { sums.lane(k).suit(length) }
  claim every k in 0..lanes { result.lane(k) == scaling_for(sums.lane(k), length) }

  means = means_of(sums, length)
  Scales.packed(means, gains_of(energies_of(sums, means, length), length))
}

inline fn means_of(sums: Sums, length: Length) -> Totals {
  proved require every k in 0..lanes { sums.lane(k).suit(length) }
  claim every k in 0..lanes {
    totals_in(result, k) == mean_for(sums.lane(k), length)
      and totals_in(result, k).is_within(max_reading)
  }

  var means = [[i32(0); lanes]; channels]
  for channel in 0..channels {
    for k in 0..lanes { means[channel][k] = mean_of(sums.totals[channel][k], length) }
  }

  means
}

// This works in floats because vectors can divide those.
inline fn mean_of(total: i32, length: Length) -> i32 {
  proved require -max_reading * length <= total <= max_reading * length
  claim result == rounded(total, length) and result.abs() <= max_reading

  // The extra half keeps a quotient well clear of a whole number, so its floor is exact.
  mean = to_i32(((F64(total) + (F64(length / 2) + 0.5)) * (1.0 / F64(length))).floor())
  prove mean * length <= total + length / 2 < (mean + 1) * length
  mean
}

inline fn energies_of(sums: Sums, means: Totals, length: Length) -> [Int; lanes] {
  proved require every k in 0..lanes {
    sums.lane(k).suit(length)
      and totals_in(means, k) == mean_for(sums.lane(k), length)
      and totals_in(means, k).is_within(max_reading)
  }

  claim every k in 0..lanes {
    result[k] == energy_for(sums.lane(k), length) and result[k] <= 1 << 46
  }

  var energies = [0; lanes]
  for k in 0..lanes {
    energies[k] = Int(sums.high[k]) * 65_536
      + sums.low[k]
      + over_channels(channel => change_of(sums.totals[channel][k], means[channel][k], length))
  }

  energies
}

inline fn over_channels(term: fn(Int) -> Int) -> Int {
  term(0) + term(1) + term(2) + term(3) + term(4) + term(5)
}

// Returns what a channel's squares gain when its mean is taken away.
inline fn change_of(total: i32, mean: i32, length: Length) -> Int {
  claim result.abs() <= 1 << 46
  claim if total.abs() <= max_reading * length and mean.abs() <= max_reading {
    result == centring(total, mean, length) and result <= 5_000_000_000_000
  }

  Int(i16.wrap(mean)) * Int(mean *% i32(length) -% total -% total)
}

inline fn gains_of(energies: [Int; lanes], length: Length) -> [i32; lanes] {
  proved require every k in 0..lanes { energies[k] <= 1 << 46 }
  claim every k in 0..lanes {
    result[k] == if energies[k] >= 2500 * length { gain_for(energies[k]) } else { 0 }
  }

  claim every k in 0..lanes { 0 <= result[k] <= 4_000_000 } by {
    if energies[k] >= 2500 * length { gain_is_limited(energies[k]) }
  }

  var gains = [i32(0); lanes]
  for k in 0..lanes {
    gain = F64(unit << gain_bits) / F64(energies[k]).sqrt()
    gains[k] = to_i32(if energies[k] >= least_energy(length) { gain } else { 0.0 })
  }

  gains
}

inline fn Scales.packed(means: Totals, gains: [i32; lanes]) -> Scales {
  proved require every k in 0..lanes {
    totals_in(means, k).is_within(max_reading) and 0 <= gains[k] < 1 << 30
  }

  claim every k in 0..lanes {
    result.lane(k) == Scaling { mean: totals_in(means, k), gain: gains[k] }
  }

  var whole = [i32(0); lanes], fraction = [i32(0); lanes]
  for k in 0..lanes {
    whole[k] = gains[k] >> gain_bits
    fraction[k] = gains[k] & ((1 << gain_bits) - 1)
  }

  Scales {
    means: [paired(means[0], means[1]), paired(means[2], means[3]), paired(means[4], means[5])],
    whole: paired(whole, whole),
    fraction: paired(fraction, fraction),
  }
}

// Means and gains are well inside this range. The clamped conversion is the one that vectors have.
inline fn to_i32(x: F64) -> i32 { i32(x.to_int_clamped(i32.min_value(), i32.max_value())) }

// Every number fits in 16 bits.
inline fn paired(first: [i32; lanes], second: [i32; lanes]) -> Pairs {
  claim every k in 0..lanes {
    first_of(result[k]) == i16.wrap(first[k]) and second_of(result[k]) == i16.wrap(second[k])
  }

  var column: Pairs = [0; lanes]
  for k in 0..lanes { column[k] = pair_of(i16.wrap(first[k]), i16.wrap(second[k])) }
  column
}

// Whether these are the sample's levels, provided that 16 bits can hold them.
pub spec fn gives(scaling: Scaling, sample: Vector, levels: Vector) -> Bool {
  opaque

  exact = scaling.levels(sample)
  levels == exact or not (sample.minus(scaling.mean).is_within(32_767) and exact.is_within(32_767))
}

// Each lane's sample has to be in the window that the lane's scale was made from. If every gain is
// below 1, `only_shrink` gives the same levels for half the work.
pub inline fn Scales.levels(self, readings: Frame, only_shrink: Bool = false) -> Frame {
  proved require if only_shrink { @are_below_one() }
  claim every k in 0..lanes { gives(@lane(k), lane_of(readings, k), lane_of(result, k)) }

  centred = @centred(readings)
  whole: Pairs = if only_shrink { [0; lanes] } else { @whole }

  levels = frame_of(pair => level_row(centred[pair], whole, @fraction))
  prove every k in 0..lanes { gives(@lane(k), lane_of(readings, k), lane_of(levels, k)) } by {
    channels_give(@lane(k), lane_of(readings, k), lane_of(centred, k), lane_of(levels, k))
  }

  levels
}

pub spec fn Scales.are_below_one(self) -> Bool {
  every k in 0..lanes { @lane(k).gain < 1 << gain_bits }
}

// Whether every gain is below 1, as a stroke's usually is.
pub inline fn Scales.only_shrink(self) -> Bool {
  claim if result { @are_below_one() }

  var any_whole: Pair = 0
  for k in 0..lanes { any_whole |= @whole[k] }
  any_whole == 0
}

inline fn Scales.centred(self, readings: Frame) -> Frame {
  claim every k in 0..lanes {
    exact = lane_of(readings, k).minus(@lane(k).mean)
    if exact.is_within(i16.max_value()) { lane_of(result, k) == exact }
  }

  differences(readings, frame_of(pair => row_of(@means[pair])))
}

inline fn level_row(centred: Row, whole: Pairs, fraction: Pairs) -> Row {
  proved require every k in 0..lanes { is_twice(whole[k]) and is_twice(fraction[k]) }
  claim every k in 0..lanes {
    gain = gain_of(whole[k], fraction[k])
    is_level(centred[2 * k], gain, result[2 * k])
      and is_level(centred[2 * k + 1], gain, result[2 * k + 1])
  }

  (wholes, fractions) = (row_of(whole), row_of(fraction))
  var row: Row = [0; 2 * lanes]
  for k in 0..2 * lanes { row[k] = level_of(centred[k], wholes[k], fractions[k]) }

  row
}

inline fn level_of(centred: i16, whole: i16, fraction: i16) -> i16 {
  claim if fraction >= 0 { is_level(centred, whole * 32_768 + fraction, result) }

  centred *% whole +% shrunk(centred, fraction)
}

inline fn shrunk(centred: i16, fraction: i16) -> i16 {
  claim if fraction >= 0 { result == level(centred, fraction) }

  i16.wrap((i32(centred) * i32(fraction) + (1 << (gain_bits - 1))) >> gain_bits)
}
