// Puts every window on the same scale, so that a soft stroke looks like a hard one.
//
// Each channel has its mean taken away, and the whole window is then stretched until its squares
// add up to `unit` squared. The sums are integers, so no error builds up as the window slides. The
// results are integers too, so a lower bound can't be rounded to more than the cost that it bounds.
import ./motion { Sample, channels }

pub const unit = 8000
pub const gain_bits = 15

// A window that strays from its mean by less than this many counts, as a root mean square, is
// motionless. Stretching it would turn the sensor's noise into a stroke.
const still_counts = 50

// The longest window is a minute, which keeps the total of a channel within 32 bits.
pub const max_length = 6000

pub type Length = Int where 2 <= it <= max_length

// A reading's level is (reading - mean) * gain / 2^gain_bits, to the nearest integer. No reading is
// further from its mean than the root of the window's energy, so a level is within `unit` of zero.
pub data Scale { means: Sample, gain: i32 }

// A window that slides along some samples, with its running sums.
pub type Window {
  pub readonly samples: [Sample],
  pub readonly length: Length,
  pub readonly start: Size,
  totals: [Int; channels],
  squares: Int,
}
  claim @start + @length <= @samples.size
  // However far the window has slid, the sums are those of the samples that are in it now.
  claim every channel in 0..channels { @totals[channel] == total_of(@inside(), channel) }
  claim @squares == squares_of(@inside())

spec fn Window.inside(self) -> [Sample] { @samples[@start..@start + @length] }

spec fn total_of(samples: [Sample], channel: Int) -> Int {
  samples.sum(sample => Int(sample[channel]))
}

spec fn squares_of(samples: [Sample]) -> Int { samples.sum(sample => power(sample)) }

inline fn power(sample: Sample) -> Int {
  var sum = 0
  for reading in sample { sum += Int(reading) * Int(reading) }
  sum
}

pub fn Window.new(samples: [Sample], length: Length) -> Window {
  require length <= samples.size

  var totals = [0; channels], squares = 0
  for sample in samples[..length] {
    for channel in 0..channels { totals[channel] += sample[channel] }
    squares += power(sample)
  }

  Window { samples, length, start: 0, totals, squares }
}

// Moves the window on by one sample.
pub inline fn Window.slide(edit self) {
  require @start + @length < @samples.size

  leaving = @samples[@start]
  entering = @samples[@start + @length]
  for channel in 0..channels {
    @totals[channel] += Int(entering[channel]) - leaving[channel]
  }

  @squares += power(entering) - power(leaving)
  @start += 1
}

// Returns none if the racket is motionless.
pub inline fn Window.scale(self) -> Scale? {
  var means: Sample = [0; channels], energy = @squares
  for channel in 0..channels {
    mean = (@totals[channel] + @length / 2).floor_div(@length)
    means[channel] = i16(mean)
    energy += mean * (mean * @length - 2 * @totals[channel])
  }

  if energy < still_counts * still_counts * @length { return none }
  gain = F64(unit << gain_bits) / F64(energy).sqrt()
  Scale { means, gain: i32(gain.to_int() else panic("a moving window has some energy")) }
}
