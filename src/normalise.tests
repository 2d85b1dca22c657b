import random
import ./batch { Batch }
import ./lanes { blank_frame, first_of, second_of }
import ./motion { Reading, Sample, max_reading }
import ./plain
import ./planes { Planes }
import ./sums { max_length }

// Returns the window's gain and means, or none if it's motionless. Each start tries another lane.
fn scale_of(window: Window) -> (Int, List<Int>)? {
  lane = window.start % lanes
  var sums = Sums.new()
  sums.set(lane, window)
  scales = sums.scales(window.length)
  if scales.moving() == 0 { return none }
  expect scales.moving() == u32(1) << lane
  scale = scales.get(lane)
  gain = (Int(first_of(scale.whole)) << gain_bits) + second_of(scale.fraction)
  (gain, scale.means.flat_map(both => [Int(first_of(both)), Int(second_of(both))]))
}

fn expect_plain_scale(samples: [Sample], window: Window) {
  inside = samples[window.start..window.start + window.length]
  expect scale_of(window) == plain.gain(inside).map(gain => (gain, plain.means(inside)))
}

fn noise(edit rng: random.Rng, rest: Int, counts: Int) -> Sample {
  var sample: Sample = [0; channels]
  for edit reading in sample { reading = Reading(rest + rng.between(-counts, counts)) }
  sample
}

test "a window that has slid has the scale of one that's worked out afresh" (
  samples: List<Sample>,
  extra: u8,
) {
  length = 2 + Int(extra) % 8
  if samples.size < length { return }
  planes = Planes.of(samples)
  var window = Window.new(planes, 0, length)
  expect_plain_scale(samples, window)
  while window.start + length < samples.size {
    window.slide()
    expect_plain_scale(samples, window)
  }
}

test "a long and violent recording leaves no trace in the sums" {
  var rng = random.new(1)
  var samples = List.filled_by(200_000, _ => noise(edit rng, 0, max_reading))
  samples.append(List.filled_by(100, _ => noise(edit rng, 16_000, 60)))
  samples.grow_by(100, [-max_reading; channels])

  planes = Planes.of(samples)
  var window = Window.new(planes, 0, 100)
  for _ in 0..200_000 { window.slide() }
  expect scale_of(window) is not none
  expect_plain_scale(samples, window)
  for _ in 0..100 { window.slide() }
  expect scale_of(window) is none
}

test "the longest window can hold the largest readings" {
  low_count = each(0, 1, max_length / 2, max_length - 1, max_length)
  samples: List<Sample> = List.filled_by(max_length, at => {
    if at < low_count { [-max_reading; channels] } else { [max_reading; channels] }
  })

  expect_plain_scale(samples, Window.new(Planes.of(samples), 0, max_length))
}

test "motion begins at 50 counts" {
  expect scale_of(Window.new(Planes.of([[49, 0, 0, 0, 0, 9], [-49, 0, 0, 0, 0, 9]]), 0, 2)) is none
  expect scale_of(Window.new(Planes.of([[50, 0, 0, 0, 0, 9], [-50, 0, 0, 0, 0, 9]]), 0, 2))
    is not none
}

test "a mean that's on the edge of rounding is exact at any length" (
  length: Length,
  base: Reading,
) {
  low = Reading(min(base, max_reading - 1))
  var samples: List<Sample> = List.filled(length, [low; channels])
  samples[0][5] = if low < 0 { max_reading } else { -max_reading }

  // Each channel has another number of samples that are one count higher.
  for channel, higher in [0, (length - 1) / 2, length / 2, (length + 1) / 2, length - 1] {
    for at in 0..higher { samples[at][channel] = low + 1 }
  }

  expect_plain_scale(samples, Window.new(Planes.of(samples), 0, length))
}

// The wrapping arithmetic of every later stage relies on this limit.
fn expect_plain_levels(samples: [Sample], length: Length) {
  count = min(lanes, samples.size - length + 1)
  planes = Planes.of(samples)
  var window = Window.new(planes, 0, length), sums = Sums.new()
  for lane in 0..count {
    if lane > 0 { window.slide() }
    sums.set(lane, window)
  }

  scales = sums.scales(length)
  var frames = List.filled(length, blank_frame)
  Batch.new(planes, count, lane => lane, scales).write_levels(0, edit frames)
  for lane in 0..lanes {
    moving = if lane < count { plain.levels(samples[lane..lane + length]) } else { none }
    expected = moving else List.filled(length, [0; channels])
    for at, frame in frames {
      for channel in 0..channels {
        level = frame[channel / 2][2 * lane + channel % 2]
        expect level == expected[at][channel]
        expect -unit <= level <= unit
      }
    }
  }
}

test "levels are the plain version's, and within `unit` of zero" (
  samples: List<Sample>,
  extra: u8,
) {
  length = 2 + Int(extra) % 8
  if samples.size >= length { expect_plain_levels(samples, length) }
}

test "a lone spike's level is within `unit` of zero, however faint or large it is" {
  (length, height) =
    each((2, 100), (2, 32_766), (120, 551), (120, 32_766), (max_length, 3874), (max_length, 32_766))
  var samples: List<Sample> = List.filled(length + 1, [-max_reading; channels])
  samples[1][3] = Reading(height - max_reading)
  expect plain.levels(samples[..length]) is not none
  expect_plain_levels(samples, Length(length))
}
