// The running sums of a sliding window. They're integers, so no error builds up as it slides.
import ./motion { Sample, channels }

// The longest window is a minute, which is the shortest session. Its energy is then shared by
// 36,000 levels, and rounding more of them than that would blur the distances.
pub const max_length = 6000

pub type Length = Int where 2 <= it <= max_length

// A window that slides along some samples, with its running sums.
pub type Window {
  pub readonly samples: [Sample],
  pub readonly length: Length,
  pub readonly start: Size,
  pub readonly totals: [Int; channels],
  pub readonly squares: Int,
}
  claim @start + @length <= @samples.size
  // However far the window has slid, the sums are those of the samples that are in it now.
  claim every channel in 0..channels { @totals[channel] == total_of(@inside(), channel) }
  claim @squares == squares_of(@inside())

spec fn Window.inside(self) -> [Sample] { @samples[@start..@start + @length] }

spec fn total_of(samples: [Sample], channel: Int) -> Int {
  samples.sum(sample => Int(sample[channel]))
}

spec fn squares_of(samples: [Sample]) -> Int { samples.sum(sample => power(sample)) }

inline fn power(sample: Sample) -> Int {
  // The window's claim shares this function with the code, so it has a claim of its own.
  claim result == sample.sum(reading => Int(reading) * Int(reading))

  var sum = 0
  for reading in sample { sum += Int(reading) * Int(reading) }
  sum
}

pub fn Window.new(samples: [Sample], length: Length) -> Window {
  require length <= samples.size

  var totals = [0; channels], squares = 0
  for sample in samples[..length] {
    for channel in 0..channels { totals[channel] += sample[channel] }
    squares += power(sample)
  }

  Window { samples, length, start: 0, totals, squares }
}

// Moves the window on by one sample.
pub inline fn Window.slide(edit self) {
  require @start + @length < @samples.size

  leaving = @samples[@start]
  entering = @samples[@start + @length]
  for channel in 0..channels {
    @totals[channel] += Int(entering[channel]) - leaving[channel]
  }

  @squares += power(entering) - power(leaving)
  @start += 1
}
