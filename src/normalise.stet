// Puts every window on the same scale, so that a soft stroke looks like a hard one.
//
// Each channel has its mean taken away, and the whole window is then stretched until its squares
// add up to `unit` squared. The results, which are called levels, are integers. So costs are exact,
// and a lower bound can't be rounded to more than the cost that it bounds.
import ./lanes { Frame, Mask, Pair, Pairs, Point, differences, lanes, pair_of, pairs, row_of }
import ./lanes { frame_of, sum_of, zip }
import ./motion { channels }
import ./sums { Length, Sums }

pub const unit = 8000
pub const gain_bits = 15

// A window that strays from its mean by less than this many counts, as a root mean square, is
// motionless. Stretching it would turn the sensor's noise into a stroke.
const still_counts = 50

pub inline fn least_energy(length: Length) -> Int { still_counts * still_counts * length }

// A reading's level is (reading - mean) * gain / 2^gain_bits, to the nearest integer. No reading is
// further from its mean than the root of the window's energy, so a level is within `unit` of zero.
// The gain is kept in two parts that fit in 16 bits. A motionless lane has none.
pub type Scales { means: [Pairs; pairs], whole: Pairs, fraction: Pairs }

// One lane of some Scales.
pub type Scale { means: Point, whole: Pair, fraction: Pair }

pub inline fn Scales.new() -> Scales {
  Scales { means: [[0; lanes]; pairs], whole: [0; lanes], fraction: [0; lanes] }
}

pub inline fn Scales.get(self, lane: Int) -> Scale {
  Scale {
    means: [@means[0][lane], @means[1][lane], @means[2][lane]],
    whole: @whole[lane],
    fraction: @fraction[lane],
  }
}

pub inline fn Scales.set(edit self, lane: Int, scale: Scale) {
  for pair in 0..pairs { @means[pair][lane] = scale.means[pair] }
  @whole[lane] = scale.whole
  @fraction[lane] = scale.fraction
}

pub inline fn Scales.moving(self) -> Mask {
  var moving: Mask = 0
  for k in 0..lanes {
    moving |= if @whole[k] | @fraction[k] != 0 { u32(1) << k } else { 0 }
  }

  moving
}

// This works in floats because vectors can divide those. Each sum is a whole number far below 2^53,
// as are the means and energies that are made from them, so nothing is rounded.
pub inline fn Scales.of(sums: Sums, length: Length) -> Scales {
  // The extra half keeps a quotient well clear of a whole number, so its floor is exact.
  rounding = F64(length / 2) + 0.5
  reciprocal = 1.0 / F64(length)

  var means = [[i32(0); lanes]; channels], changes = [0.0; lanes]
  for channel in 0..channels {
    for k in 0..lanes {
      total = F64(sums.totals[channel][k])
      mean = ((total + rounding) * reciprocal).floor()
      changes[k] += mean * (mean * F64(length) - 2.0 * total)
      means[channel][k] = to_i32(mean)
    }
  }

  least = F64(least_energy(length))
  var gains = [i32(0); lanes]
  for k in 0..lanes {
    energy = F64(sums.high[k]) * 65_536.0 + F64(sums.low[k]) + changes[k]
    gain = F64(unit << gain_bits) / energy.sqrt()
    gains[k] = to_i32(if energy >= least { gain } else { 0.0 })
  }

  var scales = Scales.new()
  for pair in 0..pairs {
    scales.means[pair] = paired(means[2 * pair], means[2 * pair + 1])
  }

  var whole = [i32(0); lanes], fraction = [i32(0); lanes]
  for k in 0..lanes {
    whole[k] = gains[k] >> gain_bits
    fraction[k] = gains[k] & ((1 << gain_bits) - 1)
  }

  scales.whole = paired(whole, whole)
  scales.fraction = paired(fraction, fraction)
  scales
}

// Means and gains are well inside this range. The clamped conversion is the one that vectors have.
inline fn to_i32(x: F64) -> i32 { i32(x.to_int_clamped(i32.min_value(), i32.max_value())) }

// Every number fits in 16 bits.
inline fn paired(first: [i32; lanes], second: [i32; lanes]) -> Pairs {
  var column: Pairs = [0; lanes]
  for k in 0..lanes { column[k] = pair_of(i16.wrap(first[k]), i16.wrap(second[k])) }
  column
}

// Each lane's sample has to be in the window that the lane's scale was made from.
pub inline fn Scales.levels(self, readings: Frame) -> Frame {
  wholes =
    zip(@centred(readings), frame_of(_ => row_of(@whole)), (centred, whole) => centred *% whole)
  sum_of(wholes, @shrunk_levels(readings))
}

// Whether every gain is below 1, as a stroke's usually is.
pub inline fn Scales.only_shrink(self) -> Bool {
  var any_whole: Pair = 0
  for k in 0..lanes { any_whole |= @whole[k] }
  any_whole == 0
}

// If every gain is below 1, this gives the same as `levels` for half the work.
pub inline fn Scales.shrunk_levels(self, readings: Frame) -> Frame {
  zip(@centred(readings), frame_of(_ => row_of(@fraction)), (centred, fraction) => {
    i16.wrap((i32(centred) * i32(fraction) + (1 << (gain_bits - 1))) >> gain_bits)
  })
}

inline fn Scales.centred(self, readings: Frame) -> Frame {
  differences(readings, frame_of(pair => row_of(@means[pair])))
}
