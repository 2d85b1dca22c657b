// Each test makes a group's bound as tight as it can be, and one kind of rounding as bad. So it
// fails if that margin is too small.
import ./motion { Sample, max_reading }
import ./plain
import ./recordings { sample_of }

// Returns whether the screen leaves the window to the exact stages, at a limit of `percent` of its
// envelope bound. The rest of its group slides on over copies of its last sample.
fn leaves(window: [Sample], wanted: [Sample], band: Size, percent: Int = 100) -> Bool {
  example = Example.new(Planes.of(wanted), band) else panic("the example has to move")
  theirs = plain.levels(wanted) else panic("the example has to move")
  ours = plain.levels(window) else panic("the window has to move")
  last = window.size - 1
  ends = plain.gap(ours[0], theirs[0]) + plain.gap(ours[last], theirs[last])
  limit = max(ends, plain.outside_envelope(ours, theirs, band).sum() * percent / 100)

  screen = Screen.new(example)
  planes = Planes.of(window + List.filled(screen.width - 1, window[last]))
  screen.run(planes, example, i32(limit)).starts.has(0)
}

// With a band of 2, this example's envelope has zero everywhere, and soon nothing else.
fn twitch(length: Int) -> List<Sample> {
  List.filled_by(length, at => sample_of(_ => [0, 9000, -9000].get(at) else 0))
}

// A square wave that turns where the screen's blocks do, and is zero where there are none.
fn square_wave(length: Int, height: Int) -> List<Sample> {
  example = Example.new(Planes.of(twitch(length)), 2) else panic("a twitch moves")
  width = Screen.new(example).width
  first = 6.ceil_div(width) + 1
  half = ((length - 1) / width - first) / 2
  List.filled_by(length, at => {
    block = at / width - first
    sign = if 0 <= block < half { 1 } else if half <= block < 2 * half { -1 } else { 0 }
    sample_of(_ => sign * height)
  })
}

test "a group's bound allows for levels that all round towards the envelope" {
  set_time_limit(120s)
  for length in 13..300 { expect leaves(square_wave(length, 1000), twitch(length), 2) }
}

test "a group's bound allows for a violent window's gain being rounded down" {
  set_time_limit(120s)
  (length, tries) = each((121, 200), (1201, 20), (6000, 4))
  for step in 0..tries {
    expect leaves(square_wave(length, max_reading - 37 * step), twitch(length), 2)
  }
}

// Two samples are within the envelope, and the others are all on one side of the mean.
test "a group's bound allows for a faint window's means being rounded" {
  set_time_limit(120s)
  (length, sign, extra) = (each(8..12), each(-1, 1), each(0, 1))
  for height in 54..66 {
    var window = List.filled(length, sample_of(_ => 0))
    window[1] = sample_of(_ => sign * height)
    window[2] = sample_of(_ => sign * (height + extra))
    expect leaves(window, twitch(length), 2)
  }
}

// Without this, a screen that settled nothing would pass the tests above.
test "a group is settled once its bound is a few percent over the limit" {
  length = each(11, 49, 121)
  expect not leaves(square_wave(length, 1000), twitch(length), 2, percent: 97)
}
