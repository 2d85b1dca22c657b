import random
import ./motion { Reading, max_reading }
import ./plain

fn expect_plain_scale(window: Window) {
  inside = window.samples[window.start..window.start + window.length]
  scale = window.scale()
  expect scale.map(found => Int(found.gain)) == plain.gain(inside)
  if scale is some(found) {
    expect found.means.map(mean => Int(mean)) == plain.means(inside)
  }
}

fn noise(edit rng: random.Rng, rest: Int, counts: Int) -> Sample {
  var sample: Sample = [0; channels]
  for edit reading in sample { reading = Reading(rest + rng.between(-counts, counts)) }
  sample
}

test "a window that has slid has the scale of one that's worked out afresh" (
  samples: List<Sample>,
  extra: u8,
) {
  length = 2 + Int(extra) % 8
  if samples.size < length { return }
  var window = Window.new(samples, length)
  expect_plain_scale(window)
  while window.start + length < samples.size {
    window.slide()
    expect_plain_scale(window)
  }
}

test "a long and violent recording leaves no trace in the sums" {
  var rng = random.new(1)
  var samples = List.filled_by(200_000, _ => noise(edit rng, 0, max_reading))
  samples.append(List.filled_by(100, _ => noise(edit rng, 16_000, 60)))
  samples.grow_by(100, [-max_reading; channels])

  var window = Window.new(samples, 100)
  for _ in 0..200_000 { window.slide() }
  expect window.scale() is not none
  expect_plain_scale(window)
  for _ in 0..100 { window.slide() }
  expect window.scale() is none
}

test "the longest window can hold the largest readings" {
  low_count = each(0, 1, max_length / 2, max_length - 1, max_length)
  samples: List<Sample> = List.filled_by(max_length, at => {
    if at < low_count { [-max_reading; channels] } else { [max_reading; channels] }
  })

  expect_plain_scale(Window.new(samples, max_length))
}

test "motion begins at 50 counts" {
  expect Window.new([[49, 0, 0, 0, 0, 9], [-49, 0, 0, 0, 0, 9]], 2).scale() is none
  expect Window.new([[50, 0, 0, 0, 0, 9], [-50, 0, 0, 0, 0, 9]], 2).scale() is not none
}
