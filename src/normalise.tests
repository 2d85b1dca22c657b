import random
import ./batch { Batch }
import ./lanes { blank_frame, first_of, minus, second_of }
import ./motion { Reading, Sample, max_reading }
import ./plain
import ./planes { Planes }
import ./recordings { near }
import ./sums { max_length, power_of }

// Returns the gain and means of a lane's window, or none if it's motionless.
fn scale_in(sums: Sums, lane: Int, length: Length) -> (Int, List<Int>)? {
  scales = Scales.of(sums, length)
  if (scales.moving() >> lane) & 1 == 0 { return none }
  scale = scales.get(lane)
  gain = (Int(first_of(scale.whole)) << gain_bits) + second_of(scale.fraction)
  (gain, scale.means.flat_map(both => [Int(first_of(both)), Int(second_of(both))]))
}

fn scale_of(window: [Sample], lane: Int = 0) -> (Int, List<Int>)? {
  length = Length(window.size)
  scale_in(Sums.of_windows(Planes.of(window), -lane, length), lane, length)
}

fn plain_scale(window: [Sample]) -> (Int, List<Int>)? {
  plain.gain(window).map(gain => (gain, plain.means(window)))
}

test "a window that has slid has the scale of one that's worked out afresh" (
  samples: List<Sample>,
  extra: u8,
) {
  length = 2 + Int(extra) % 8
  if samples.size < length { return }
  planes = Planes.of(samples)
  for start in 0..samples.size - length + 1 {
    lane = start % lanes
    expect scale_in(Sums.of_windows(planes, start - lane, length), lane, length)
      == plain_scale(samples[start..start + length])
  }
}

test "a long and violent recording leaves no trace in the sums" {
  var rng = random.new(1)
  var samples = List.filled_by(200_000, _ => near(edit rng, [0; channels], max_reading))
  samples.append(List.filled_by(100, _ => near(edit rng, [16_000; channels], 60)))
  samples.grow_by(100, [-max_reading; channels])

  planes = Planes.of(samples)
  var sums = Sums.of_windows(planes, 0, 100)
  for start in 1..=200_100 {
    leaving = frame_of(pair => row_of(planes.column(pair, start - 1)))
    entering = frame_of(pair => row_of(planes.column(pair, start + 99)))
    sums.add(differences(entering, leaving), minus(power_of(entering), power_of(leaving)))
    if start % 300 == 0 { sums.carry() }
    if start == 200_000 {
      expect scale_in(sums, 0, 100) is not none
      expect scale_in(sums, 0, 100) == plain_scale(samples[start..start + 100])
    }
  }

  expect scale_in(sums, 0, 100) is none
}

test "the longest window can hold the largest readings" {
  low_count = each(0, 1, max_length / 2, max_length - 1, max_length)
  samples: List<Sample> = List.filled_by(max_length, at => {
    if at < low_count { [-max_reading; channels] } else { [max_reading; channels] }
  })

  expect scale_of(samples, 15) == plain_scale(samples)
}

test "motion begins at 50 counts" {
  expect scale_of([[49, 0, 0, 0, 0, 9], [-49, 0, 0, 0, 0, 9]]) is none
  expect scale_of([[50, 0, 0, 0, 0, 9], [-50, 0, 0, 0, 0, 9]]) is not none
}

test "a mean that's on the edge of rounding is exact at any length" (
  length: Length,
  base: Reading,
) {
  low = Reading(min(base, max_reading - 1))
  var samples: List<Sample> = List.filled(length, [low; channels])
  samples[0][5] = if low < 0 { max_reading } else { -max_reading }

  // Each channel has another number of samples that are one count higher.
  for channel, higher in [0, (length - 1) / 2, length / 2, (length + 1) / 2, length - 1] {
    for at in 0..higher { samples[at][channel] = low + 1 }
  }

  expect scale_of(samples, 15) == plain_scale(samples)
}

// The wrapping arithmetic of every later stage relies on this limit.
fn expect_plain_levels(samples: [Sample], length: Length) {
  count = min(lanes, samples.size - length + 1)
  planes = Planes.of(samples)
  var frames = List.filled(length, blank_frame)
  Batch.starting_at(planes, List.filled_by(count, lane => Size(lane)), length)
    .write_levels(0, edit frames)
  for lane in 0..count {
    moving = plain.levels(samples[lane..lane + length])
    expected = moving else List.filled(length, [0; channels])
    for at, frame in frames {
      for channel in 0..channels {
        level = frame[channel / 2][2 * lane + channel % 2]
        expect level == expected[at][channel]
        expect -unit <= level <= unit
      }
    }
  }
}

test "levels are the plain version's, and within `unit` of zero" (
  samples: List<Sample>,
  extra: u8,
) {
  length = 2 + Int(extra) % 8
  if samples.size >= length { expect_plain_levels(samples, length) }
}

test "a lone spike's level is within `unit` of zero, however faint or large it is" {
  (length, height) =
    each((2, 100), (2, 32_766), (120, 551), (120, 32_766), (max_length, 3874), (max_length, 32_766))
  var samples: List<Sample> = List.filled(length + 1, [-max_reading; channels])
  samples[1][3] = Reading(height - max_reading)
  expect plain.levels(samples[..length]) is not none
  expect_plain_levels(samples, Length(length))
}
