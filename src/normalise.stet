// Puts every window on the same scale, so that a soft stroke looks like a hard one.
//
// Each channel has its mean taken away, and the whole window is then stretched until its squares
// add up to `unit` squared. The results, which are called levels, are integers. So costs are exact,
// and a lower bound can't be rounded to more than the cost that it bounds.
import ./lanes { Frame, Mask, Row, blank_frame, lanes, pairs }
import ./motion { channels }
import ./sums { Length, Window }

pub const unit = 8000
const gain_bits = 15

// A window that strays from its mean by less than this many counts, as a root mean square, is
// motionless. Stretching it would turn the sensor's noise into a stroke.
const still_counts = 50

// The running sums of each lane's window. A lane that's never set is motionless.
//
// They're floats because vectors can divide those. Each is a whole number far below 2^53, as are
// the means and energies that are made from them, so nothing is rounded.
pub type Sums { totals: [[F64; lanes]; channels], squares: [F64; lanes] }

pub inline fn Sums.new() -> Sums {
  Sums { totals: [[0.0; lanes]; channels], squares: [0.0; lanes] }
}

pub inline fn Sums.set(edit self, lane: Int, window: Window) {
  require 0 <= lane < lanes

  for channel in 0..channels { @totals[channel][lane] = F64(window.totals[channel]) }
  @squares[lane] = F64(window.squares)
}

// A reading's level is (reading - mean) * gain / 2^gain_bits, to the nearest integer. No reading is
// further from its mean than the root of the window's energy, so a level is within `unit` of zero.
// The gain is kept in two parts that fit in 16 bits. A motionless lane has none.
pub type Scales { pub readonly moving: Mask, means: Frame, whole: Row, fraction: Row }

pub inline fn Sums.scales(self, length: Length) -> Scales {
  // The extra half keeps a quotient well clear of a whole number, so its floor is exact.
  rounding = F64(length / 2) + 0.5
  reciprocal = 1.0 / F64(length)

  var means = [[i32(0); lanes]; channels], energies = copy @squares
  for channel in 0..channels {
    for k in 0..lanes {
      total = @totals[channel][k]
      mean = ((total + rounding) * reciprocal).floor()
      energies[k] += mean * (mean * F64(length) - 2.0 * total)
      means[channel][k] = to_i32(mean)
    }
  }

  least_energy = F64(still_counts * still_counts * length)
  var gains = [i32(0); lanes], moving: Mask = 0
  for k in 0..lanes {
    gain = F64(unit << gain_bits) / energies[k].sqrt()
    gains[k] = to_i32(if energies[k] >= least_energy { gain } else { 0.0 })
  }

  for k in 0..lanes {
    moving |= if gains[k] > 0 { u32(1) << k } else { 0 }
  }

  var scales = Scales {
    moving,
    means: blank_frame,
    whole: [0; 2 * lanes],
    fraction: [0; 2 * lanes],
  }

  for pair in 0..pairs {
    scales.means[pair] = paired(means[2 * pair], means[2 * pair + 1])
  }

  var whole = [i32(0); lanes], fraction = [i32(0); lanes]
  for k in 0..lanes {
    whole[k] = gains[k] >> gain_bits
    fraction[k] = gains[k] & ((1 << gain_bits) - 1)
  }

  scales.whole = paired(whole, whole)
  scales.fraction = paired(fraction, fraction)
  scales
}

// Means and gains are well inside this range. The clamped conversion is the one that vectors have.
inline fn to_i32(x: F64) -> i32 { i32(x.to_int_clamped(i32.min_value(), i32.max_value())) }

// Every number fits in 16 bits.
inline fn paired(first: [i32; lanes], second: [i32; lanes]) -> Row {
  var row: Row = [0; 2 * lanes]
  for k in 0..lanes {
    row[2 * k] = i16.wrap(first[k])
    row[2 * k + 1] = i16.wrap(second[k])
  }

  row
}

// Each lane's sample has to be in the window that the lane's scale was made from.
pub inline fn Scales.levels(self, readings: Frame) -> Frame {
  var frame = blank_frame
  for pair in 0..pairs {
    for k in 0..2 * lanes {
      centred = readings[pair][k] -% @means[pair][k]
      part = (i32(centred) * i32(@fraction[k]) + (1 << (gain_bits - 1))) >> gain_bits
      frame[pair][k] = centred *% @whole[k] +% i16.wrap(part)
    }
  }

  frame
}
