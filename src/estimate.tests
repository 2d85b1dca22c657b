// Each test makes one kind of rounding as bad as it can, so it fails if that margin is too small.
import random
import ./lanes { pair_of }
import ./motion { Sample, max_reading }
import ./plain
import ./planes { Planes }
import ./recordings { sample_of, signs }
import ./sums { power_of }

fn in_every_lane(sample: Sample) -> Frame {
  spread([
    pair_of(sample[0], sample[1]),
    pair_of(sample[2], sample[3]),
    pair_of(sample[4], sample[5]),
  ])
}

// Every lane has the same window, or doubt about a neighbour could hide a wrong estimate.
fn verdict_on(window: [Sample], example: Example, limit: Int) -> Verdict {
  var sums = Sums.new()
  for channel in 0..channels {
    sums.totals[channel] = [i32(window.sum(sample => Int(sample[channel]))); lanes]
  }

  squares = window.sum(sample => sample.sum(reading => Int(reading) * reading))
  (sums.high, sums.low) = ([i32(squares / 65_536); lanes], [i32(squares % 65_536); lanes])
  (first, last) = (in_every_lane(window[0]), in_every_lane(window[window.size - 1]))
  ends = Ends { first, last, first_power: power_of(first), last_power: power_of(last) }

  // No test can hit on the floats' very worst rounding, so these have to pass with plenty to spare.
  Estimator { ..Estimator.new(example, i32(limit)), ends_error: ends_error / 32.0 }.judge(
    sums, ends,
  )
}

// The window has to be near at a limit of exactly its ends' cost, and not at one less.
fn expect_exact_verdicts(window: [Sample], wanted: [Sample]) {
  example = Example.new(Planes.of(wanted), 0) else panic("the example has to move")
  ours = plain.levels(window) else {
    expect verdict_on(window, example, 0).moving == no_costs
    return
  }

  theirs = plain.levels(wanted) else panic("the example has to move")
  cost = plain.gap(ours[0], theirs[0]) + plain.gap(ours[ours.size - 1], theirs[ours.size - 1])
  verdict = verdict_on(window, example, cost)
  expect verdict.near == [1; lanes]
  expect F64(verdict.most_energy[0]) >= F64(plain.energy(window))
  expect verdict_on(window, example, 0).moving == [1; lanes]
  if cost > 0 {
    expect verdict_on(window, example, cost - 1).near == no_costs
  }
}

// A window that rests at `rest`, but for ends that are about `height` to either side of it.
fn seesaw(
  edit rng: random.Rng,
  length: Int,
  rest: Int,
  directions: [Int],
  height: Int,
) -> List<Sample> {
  var window = List.filled(length, sample_of(_ => rest))
  jitter = rng.between(0, 1) * height.abs() / 8
  offsets = directions.map(sign => sign * (height + rng.between(-jitter, jitter)))
  window[0] = sample_of(channel => rest + offsets[channel])
  window[length - 1] = sample_of(channel => rest - offsets[channel])
  window
}

test "the floats misjudge no window on the edge of motion, however tilted the racket is" {
  set_time_limit(120s)
  var rng = random.new(1)
  for _ in 0..2000 {
    length = rng.between(2, 30)
    rests = signs(edit rng).map(sign => sign * rng.between(8000, 16_000))
    window =
      List.filled_by(length, _ => sample_of(channel => rests[channel] + rng.between(-37, 37)))
    expect_exact_verdicts(window, seesaw(edit rng, length, 0, [1; channels], 1000))
  }
}

// The example's ends point with the window's or against them, so every rounding counts in full.
fn expect_exact_seesaws(lengths: (Int, Int), rests: (Int, Int), heights: (Int, Int)) {
  var rng = random.new(2)
  for _ in 0..2000 {
    (length, rest) = (rng.between(lengths.0, lengths.1), rng.between(rests.0, rests.1))
    (directions, height) = (signs(edit rng), rng.between(heights.0, heights.1))
    other_height = [-1000, 1000][rng.below(2)]
    var example = seesaw(edit rng, length, 0, directions, other_height)
    if length > 2 { example[1] = sample_of(_ => rng.between(-3000, 3000)) }
    expect_exact_verdicts(seesaw(edit rng, length, rest, directions, height), example)
  }
}

test "rounding the ends' levels misjudges no window at the limit" {
  set_time_limit(120s)
  expect_exact_seesaws((2, 4), (0, 0), (500, 3000))
}

test "rounding a violent window's gain misjudges no window at the limit" {
  set_time_limit(120s)
  expect_exact_seesaws((2, 4), (0, 0), (12_000, max_reading))

  // These have the largest ends that there can be, and no tilt to widen the other margins.
  for height in max_reading - 1000..max_reading {
    expect_exact_verdicts(bowl(4, height), bowl(4, -1000))
  }
}

test "the digits that a tilt takes from the floats misjudge no window at the limit" {
  set_time_limit(120s)
  expect_exact_seesaws((2, 30), (8000, 16_000), (30, 200))
}

test "rounding a faint window's means misjudges no window at the limit" {
  set_time_limit(120s)
  expect_exact_seesaws((2, 8), (0, 0), (20, 50))

  // Half of the samples are a count higher, so each mean is rounded by up to a half.
  var rng = random.new(3)
  for _ in 0..1000 {
    length = 2 * rng.between(2, 40)
    height = (225 * length).isqrt() + rng.between(0, 20)
    (sign, other_sign) = ([-1, 1][rng.below(2)], [-1, 1][rng.below(2)])
    expect_exact_verdicts(bowl(length, sign * height), bowl(length, other_sign * 1000))
  }
}

// Both ends are at `height`, and the samples between them bring each mean to exactly a half.
fn bowl(length: Int, height: Int) -> List<Sample> {
  total = length / 2 - 2 * height
  between = List.filled_by(length - 2, at => sample_of(_ => (total + at).floor_div(length - 2)))
  [sample_of(_ => height)] + between + [sample_of(_ => height)]
}

// The longer a window is, the more energy rounding its means adds.
test "a long and faint window is judged exactly at the limit" {
  set_time_limit(120s)
  length = each(600, 6000)
  height = (215 * length).isqrt()
  expect_exact_verdicts(bowl(length, each(-height, height)), bowl(length, each(-8000, 8000)))
}
