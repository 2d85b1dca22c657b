// The first two stages, in floats, for a small share of what the exact ones cost.
//
// An estimate is only used where it's further from the limit than all of the rounding could have
// moved it. Anywhere else the exact stages decide, so the verdicts are always theirs.
part proofs/estimate

import ./bounds { ends_cost }
import ./example { Example }
import ./lanes {
  Costs, Frame, Lane, Mask, Point, first_of, has_lane, lane_of, lanes, no_costs, pairs, products,
  second_of, spread, sum_of, vector_of, within,
}
import ./model {
  Moments, Vector, centring, dot, each_is_small, energy_for, gain_for, gain_is_limited, mean_for,
  mean_is_limited, rounded,
}
import ./motion { channels }
import ./normalise { Scales, gain_bits, least_energy, unit }
import ./slider { Ends }
import ./sums { Length, Sums, Totals, add_frame, totals_in }

pub type Floats = [F32; lanes]

// What a window's verdict needs to know of the example. Levels are divided by `unit` here.
pub type Estimator {
  pub readonly example: read Example,
  limit: i32,
  first: Point,
  last: Point,
  ends_sum: [F32; channels],
  ends_power: F32,
  threshold: F32,
  mean_slack: F32,
  ends_error: F32 = ends_error,
}
  claim vector_of(@first) == @example.series[0],
    vector_of(@last) == @example.series[@example.length - 1]

pub fn Estimator.new(example: Example, limit: i32) -> Estimator {
  claim identical(result.example, example)

  (first, last) = (example.levels[0], example.levels[example.length - 1])
  var ends_sum = [F32(0); channels]
  for pair in 0..pairs {
    ends_sum[2 * pair] = F32(first_of(first[pair]) + first_of(last[pair])) / F32(unit)
    ends_sum[2 * pair + 1] = F32(second_of(first[pair]) + second_of(last[pair])) / F32(unit)
  }

  ends_power = example.columns[0].power + example.columns[example.length - 1].power
  Estimator {
    example,
    limit,
    first,
    last,
    ends_sum,
    ends_power: F32(ends_power) / F32(unit * unit),
    threshold: F32(limit).sqrt() / F32(unit),
    mean_slack: mean_slack(example.length),
  }
}

// Returns how far rounding a window's means can move its ends, in counts. That moves each of their
// twelve numbers by up to a half. It also leaves the energy unsure by 0.75 a sample, which changes
// the size of the faintest window the most.
fn mean_slack(length: Length) -> F32 {
  spec faintest = F64(least_energy(length)) - 0.75 * F64(length)
  claim F64(result) >= 0.5 * F64(12).sqrt() + 0.75 * F64(length) / (2.0 * faintest.sqrt())

  prove faintest.sqrt() >= 49.9 * F64(length).sqrt()
  twelve_halves + 0.008 * F32(length).sqrt()
}

// The two ends have twelve numbers. Rounding each of them moves a distance by less than this.
const twelve_halves: F32 = 1.75

claim F64(twelve_halves) >= 0.5 * F64(12).sqrt()

// Floats lose less than these shares of a window's squares, from its energy and from its ends'
// cost.
pub const energy_error: F32 = 1.0 / F32(1 << 19)
const ends_error: F32 = 1.0 / F32(1 << 16)

// Rounding a gain down moves a window's distance by less than this times the root of its energy.
pub const gain_error: F32 = 1.0 / F32(unit << gain_bits)

// `moving` and `near` are 1 in the lanes that pass the first stage and both stages, and
// otherwise 0. No window's energy is above `most_energy`.
pub data Verdict { moving: Costs, near: Costs, totals: [Floats; channels], most_energy: Floats }

pub inline fn Estimator.judge(self, sums: Sums, ends: Ends) -> Verdict {
  proved require every k in 0..lanes { sums.lane(k).suit(@example.length) }, sums.has_uncarried(64)
  proved require every k in 0..lanes { energy_for(sums.lane(k), @example.length) >= 0 },
    ends.are_readings()

  // Whether a window moves is judged exactly, however the floats round.
  claim every k in 0..lanes {
    is_right(result.moving[k], result.most_energy[k], sums.lane(k), @example.length)
  }

  length = @example.length
  Products { both, agreement, powers } = @products_of(ends)
  var totals = [[F32(0); lanes]; channels]
  var with_ends = [F32(0); lanes], with_example = [F32(0); lanes]
  for channel in 0..channels {
    for k in 0..lanes {
      total = F32(sums.totals[channel][k])
      totals[channel][k] = total
      with_ends[k] = total.mul_add(F32(both[channel][k]), with_ends[k])
      with_example[k] = total.mul_add(@ends_sum[channel], with_example[k])
    }
  }

  share = 1.0 / F32(length)
  var moving = no_costs, near = no_costs, most_energy = [F32(0); lanes], unsure: Mask = 0
  for k in 0..lanes {
    invariant every done in 0..k { is_above(most_energy[done], sums.lane(done), length) }
    invariant unsure != 0
      or every done in 0..k { moving[done] == motion_of(sums.lane(done), length) }

    Energy { squares, totals_squared, energy, most, is_moving, is_doubtful } =
      Energy.of(sums, k, length)
    most_energy[k] = most

    // This is the ends' cost less the limit, in counts, with the example stretched to the window.
    size = energy.abs().sqrt()
    centred = totals_squared.mul_add(share, -with_ends[k]).mul_add(2.0 * share, F32(powers[k]))
    shared = with_example[k].mul_add(2.0 * share, F32(agreement[k]) * (-2.0 / F32(unit)))
    excess = energy.mul_add(@ends_power - @threshold * @threshold, size.mul_add(shared, centred))

    slack = size.mul_add(gain_error, twelve_halves / F32(unit)).mul_add(size, @mean_slack)
    margin = size.mul_add(2.0 * @threshold, slack).mul_add(slack, squares * @ends_error)
    is_unsure = is_doubtful | (is_moving & (excess.abs() <= margin))
    unsure |= if is_unsure { u32(1) << k } else { 0 }
    moving[k] = if is_moving { 1 } else { 0 }
    near[k] = if is_moving & (excess <= 0.0) { 1 } else { 0 }
  }

  if unsure != 0 {
    (is_moving, is_near) = @judge_exactly(sums, ends.first, ends.last)
    (moving, near) = (ones_in(is_moving), ones_in(is_near))
  }

  Verdict { moving, near, totals, most_energy }
}

inline fn ones_in(mask: Mask) -> Costs {
  claim every k in 0..lanes {
    result[k] == if has_lane(mask, k) { 1 } else { 0 }
  }

  var ones = no_costs
  for k in 0..lanes { ones[k] = i32((mask >> k) & 1) }
  ones
}

// What a window's two ends add up to: in each channel, times the example's, and squared.
data Products { both: Totals, agreement: Costs, powers: [u32; lanes] }

inline fn Estimator.products_of(self, ends: Ends) -> Products {
  proved require ends.are_readings()
  claim every k in 0..lanes {
    (first, last) = (lane_of(ends.first, k), lane_of(ends.last, k))
    totals_in(result.both, k) == first.plus(last)
      and result.agreement[k] == dot(first, vector_of(@first)) + dot(last, vector_of(@last))
      and result.powers[k] == first.power() + last.power()
  } by {
    each_is_small(@example.series, 0)
    each_is_small(@example.series, @example.length - 1)
    dot_is_limited(lane_of(ends.first, k), vector_of(@first))
    dot_is_limited(lane_of(ends.last, k), vector_of(@last))
  }

  var powers = [u32(0); lanes]
  for k in 0..lanes {
    powers[k] = u32.wrap(ends.first_power[k]) +% u32.wrap(ends.last_power[k])
  }

  Products {
    both: add_frame(Sums.new().totals, sum_of(ends.first, ends.last)),
    agreement: products(products(no_costs, ends.first, spread(@first)), ends.last, spread(@last)),
    powers,
  }
}

// One window's energy, as floats work it out.
data Energy {
  squares: F32,
  totals_squared: F32,
  energy: F32,
  most: F32,
  is_moving: Bool,
  is_doubtful: Bool,
}

inline fn Energy.of(sums: Sums, k: Lane, length: Length) -> Energy {
  proved require sums.lane(k).suit(length),
    sums.has_uncarried(64),
    energy_for(sums.lane(k), length) >= 0
  claim is_above(result.most, sums.lane(k), length)
  claim result.is_doubtful or result.is_moving == (motion_of(sums.lane(k), length) == 1)

  squares = squares_of(sums.high[k], sums.low[k])
  totals = sums.totals
  totals_squared = sum_of_squares(
    totals[0][k],
    totals[1][k],
    totals[2][k],
    totals[3][k],
    totals[4][k],
    totals[5][k],
  )
  proof rounding_adds_little(sums.lane(k), length)
  Energy.from(squares, totals_squared, length, proof_only(truth_of(sums.lane(k), length)))
}

inline fn Energy.from(
  squares: F32,
  totals_squared: F32,
  length: Length,
  exact: ProofOnly<Truth>,
) -> Energy {
  proved require exact.is_near(squares, totals_squared, length)
  claim F64(result.most) >= exact.energy
  claim result.is_doubtful
    or if result.is_moving {
      exact.energy > F64(2500 * length)
    } else {
      exact.energy < F64(2500 * length)
    }

  // Rounding the means adds from 0 to 1.5 a sample to the energy.
  half_rounding = 0.75 * F32(length)
  unrounded = totals_squared.mul_add(-(1.0 / F32(length)), squares)
  energy = unrounded + half_rounding
  doubt = squares.mul_add(energy_error, half_rounding + 8.0)
  proof floats_lose_little(squares, totals_squared, length, exact)
  prove F64(doubt) >= 0.75 * F64(length) + 7.9 + exact.power * 1.5e-6, doubt <= 1e9

  least = F32(least_energy(length))
  proof doubt_is_enough(energy, doubt, least, length, exact)
  Energy {
    squares,
    totals_squared,
    energy,
    most: energy + doubt,
    is_moving: energy >= least,
    is_doubtful: (energy - least).abs() <= doubt,
  }
}

inline fn squares_of(high: i32, low: i32) -> F32 {
  spec exact = high * 65_536 + low
  proved require 0 <= low <= 1 << 22, 0 <= exact <= 10_000_000_000_000
  claim (F64(result) - F64(exact)).abs() <= F64(exact) * 1.3e-7 + 2.5

  proof halves_lose_little(F32(high), F32(low), F64(high), F64(low), F64(exact))
  F32(high).mul_add(65_536.0, F32(low))
}

inline fn sum_of_squares(a: i32, b: i32, c: i32, d: i32, e: i32, f: i32) -> F32 {
  spec exact = a * a + b * b + c * c + d * d + e * e + f * f
  proved require Vector { a, b, c, d, e, f }.is_within(100_000_000)
  claim result >= 0.0, (F64(result) - F64(exact)).abs() <= F64(exact) * 5.5e-7 + 1e-5

  first_half = F32(c).mul_add(F32(c), F32(b).mul_add(F32(b), F32(a) * F32(a)))
  F32(f).mul_add(F32(f), F32(e).mul_add(F32(e), F32(d).mul_add(F32(d), first_half)))
}

inline fn Estimator.judge_exactly(self, sums: Sums, first: Frame, last: Frame) -> (Mask, Mask) {
  proved require every k in 0..lanes { sums.lane(k).suit(@example.length) }
  claim every k in 0..lanes {
    has_lane(result.0, k) == (motion_of(sums.lane(k), @example.length) == 1)
  } by {
    gain_shows_motion(sums.lane(k), @example.length)
  }

  scales = Scales.of(sums, @example.length)
  ends = ends_cost(scales.levels(first), scales.levels(last), @example)
  (scales.moving(), scales.moving() & within(ends, @limit))
}
