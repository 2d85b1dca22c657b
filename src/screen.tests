// Each test makes a group's bound as tight as it can be, and one thing that it allows for as bad.
// So it fails if that allowance is too small.
import random
import ./motion { Sample, max_reading }
import ./plain
import ./recordings { near, sample_of }

// Returns whether the screen leaves the window to the exact stages, at a limit of `percent` of its
// envelope bound.
fn leaves_at(samples: [Sample], start: Size, wanted: [Sample], band: Size, percent: Int) -> Bool {
  window = samples[start..start + wanted.size]
  example = Example.new(Planes.of(wanted), band) else panic("the example has to move")
  theirs = plain.levels(wanted) else panic("the example has to move")
  ours = plain.levels(window) else panic("the window has to move")
  last = window.size - 1
  ends = plain.gap(ours[0], theirs[0]) + plain.gap(ours[last], theirs[last])
  limit = max(ends, plain.outside_envelope(ours, theirs, band).sum() * percent / 100)

  Screen.new(example).run(Planes.of(samples), example, i32(limit)).starts.has(start)
}

// The window is the first of its group, and the rest slide on over copies of its last sample.
fn leaves(window: [Sample], wanted: [Sample], band: Size, percent: Int = 100) -> Bool {
  after = List.filled(width_for(window.size) - 1, window[window.size - 1])
  leaves_at(window + after, 0, wanted, band, percent)
}

fn width_for(length: Int) -> Width {
  example = Example.new(Planes.of(twitch(length)), 2) else panic("a twitch moves")
  Screen.new(example).width
}

// With a band of 2, this example's envelope has zero everywhere, and soon nothing else.
fn twitch(length: Int) -> List<Sample> {
  List.filled_by(length, at => sample_of(_ => [0, 9000, -9000].get(at) else 0))
}

// A square wave that turns where the screen's blocks do, and is zero where there are none.
fn square_wave(length: Int, height: Int) -> List<Sample> {
  width = width_for(length)
  first = 6.ceil_div(width) + 1
  half = ((length - 1) / width - first) / 2
  List.filled_by(length, at => {
    block = at / width - first
    sign = if 0 <= block < half { 1 } else if half <= block < 2 * half { -1 } else { 0 }
    sample_of(_ => sign * height)
  })
}

test "a group's bound allows for levels that all round towards the envelope" {
  set_time_limit(120s)
  for length in 13..300 { expect leaves(square_wave(length, 1000), twitch(length), 2) }
}

test "a group's bound allows for a violent window's gain being rounded down" {
  set_time_limit(120s)
  (length, tries) = each((121, 200), (1201, 20), (6000, 4))
  for step in 0..tries {
    expect leaves(square_wave(length, max_reading - 37 * step), twitch(length), 2)
  }
}

// Two samples are within the envelope, and the others are all on one side of the mean.
test "a group's bound allows for a faint window's means being rounded" {
  set_time_limit(120s)
  (length, sign, extra) = (each(8..12), each(-1, 1), each(0, 1))
  for height in 54..66 {
    var window = List.filled(length, sample_of(_ => 0))
    window[1] = sample_of(_ => sign * height)
    window[2] = sample_of(_ => sign * (height + extra))
    expect leaves(window, twitch(length), 2)
  }
}

// A racket at rest, but for a few knocks. Each rebounds at once, so it hardly moves a mean.
fn knocks(edit rng: random.Rng, length: Size, count: Int, counts: Int) -> List<Sample> {
  var samples = List.filled(length, sample_of(_ => 0))
  for _ in 0..count {
    (at, knock) = (rng.between(0, length - 2), near(edit rng, [0; 6], counts))
    (samples[at], samples[at + 1]) = (knock, sample_of(channel => -Int(knock[channel])))
  }

  samples
}

// The copy costs nothing, so a bound that goes by any other window of its group would lose it.
test "a copy of the example is kept at any place in any group, whatever its neighbours are" {
  set_time_limit(120s)
  var rng = random.new(1)
  for _ in 0..1500 {
    length = rng.between(12, 130)
    wanted = knocks(edit rng, Size(length), rng.between(1, 4), 3000)
    size = length + 40 * width_for(length)
    var samples = knocks(edit rng, Size(size), [0, size / 20, size][rng.below(3)], max_reading)
    start = rng.between(0, size - length)
    samples[start..start + length].copy_from(wanted)
    expect leaves_at(samples, Size(start), wanted, rng.below(3), 100)
  }
}

// Without this, a screen that settled nothing would pass the tests above.
test "a group is settled once its bound is a few percent over the limit" {
  length = each(11, 49, 121)
  expect not leaves(square_wave(length, 1000), twitch(length), 2, percent: 97)
}
