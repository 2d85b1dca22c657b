// The first two stages, in floats, for a small share of what the exact ones cost.
//
// An estimate is only used where it's further from the limit than all of the rounding could have
// moved it. Anywhere else the exact stages decide, so the verdicts are always theirs.
import ./bounds { ends_cost }
import ./example { Example }
import ./lanes { Costs, Frame, Mask, Point, first_of, lanes, no_costs, pairs, products, second_of }
import ./lanes { spread, sum_of, within }
import ./motion { channels }
import ./normalise { Scales, gain_bits, least_energy, unit }
import ./slider { Ends }
import ./sums { Sums, add_frame }

pub type Floats = [F32; lanes]

// What a window's verdict needs to know of the example. Levels are divided by `unit` here.
pub type Estimator {
  pub readonly example: read Example,
  limit: i32,
  first: Point,
  last: Point,
  ends_sum: [F32; channels],
  ends_power: F32,
  length: F32,
  least_energy: F32,
  threshold: F32,
  mean_slack: F32,
  ends_error: F32 = ends_error,
}

pub fn Estimator.new(example: Example, limit: i32) -> Estimator {
  claim identical(result.example, example)

  (first, last) = (example.levels[0], example.levels[example.length - 1])
  var ends_sum = [F32(0); channels]
  for pair in 0..pairs {
    ends_sum[2 * pair] = F32(first_of(first[pair]) + first_of(last[pair])) / F32(unit)
    ends_sum[2 * pair + 1] = F32(second_of(first[pair]) + second_of(last[pair])) / F32(unit)
  }

  ends_power = example.columns[0].power + example.columns[example.length - 1].power
  Estimator {
    example,
    limit,
    first,
    last,
    ends_sum,
    ends_power: F32(ends_power) / F32(unit * unit),
    length: F32(example.length),
    least_energy: F32(least_energy(example.length)),
    threshold: F32(limit).sqrt() / F32(unit),
    mean_slack: twelve_halves + 0.008 * F32(example.length).sqrt(),
  }
}

// The two ends have twelve numbers. Rounding each of them moves a distance by less than this.
const twelve_halves: F32 = 1.75

// Floats lose less than these shares of a window's squares, from its energy and from its ends'
// cost.
pub const energy_error: F32 = 1.0 / F32(1 << 19)
const ends_error: F32 = 1.0 / F32(1 << 16)

// Rounding a gain down moves a window's distance by less than this times the root of its energy.
pub const gain_error: F32 = 1.0 / F32(unit << gain_bits)

// `moving` and `near` are 1 in the lanes that pass the first stage and both stages, and
// otherwise 0. No window's energy is above `most_energy`.
pub data Verdict { moving: Costs, near: Costs, totals: [Floats; channels], most_energy: Floats }

pub inline fn Estimator.judge(self, sums: Sums, ends: Ends) -> Verdict {
  proved require every k in 0..lanes { sums.lane(k).suit(@example.length) }

  Ends { first, last, first_power, last_power } = ends
  both = add_frame(Sums.new().totals, sum_of(first, last))
  agreement = products(products(no_costs, first, spread(@first)), last, spread(@last))

  var totals = [[F32(0); lanes]; channels]
  var totals_squared = [F32(0); lanes], with_ends = [F32(0); lanes], with_example = [F32(0); lanes]
  for channel in 0..channels {
    for k in 0..lanes {
      total = F32(sums.totals[channel][k])
      totals[channel][k] = total
      totals_squared[k] = total.mul_add(total, totals_squared[k])
      with_ends[k] = total.mul_add(F32(both[channel][k]), with_ends[k])
      with_example[k] = total.mul_add(@ends_sum[channel], with_example[k])
    }
  }

  // Rounding the means adds from 0 to 1.5 a sample to the energy.
  share = 1.0 / @length
  half_rounding = 0.75 * @length
  var moving = no_costs, near = no_costs, most_energy = [F32(0); lanes], unsure: Mask = 0
  for k in 0..lanes {
    squares = F32(sums.high[k]).mul_add(65_536.0, F32(sums.low[k]))
    energy = totals_squared[k].mul_add(-share, squares) + half_rounding
    doubt = squares.mul_add(energy_error, half_rounding + 1.0)
    most_energy[k] = energy + doubt
    is_moving = energy >= @least_energy

    // This is the ends' cost less the limit, in counts, with the example stretched to the window.
    size = energy.abs().sqrt()
    powers = F32(u32.wrap(first_power[k] +% last_power[k]))
    centred = totals_squared[k].mul_add(share, -with_ends[k]).mul_add(2.0 * share, powers)
    shared = with_example[k].mul_add(2.0 * share, F32(agreement[k]) * (-2.0 / F32(unit)))
    excess = energy.mul_add(@ends_power - @threshold * @threshold, size.mul_add(shared, centred))

    slack = size.mul_add(gain_error, twelve_halves / F32(unit)).mul_add(size, @mean_slack)
    margin = size.mul_add(2.0 * @threshold, slack).mul_add(slack, squares * @ends_error)
    is_unsure = ((energy - @least_energy).abs() <= doubt) | (is_moving & (excess.abs() <= margin))
    unsure |= if is_unsure { u32(1) << k } else { 0 }
    moving[k] = if is_moving { 1 } else { 0 }
    near[k] = if is_moving & (excess <= 0.0) { 1 } else { 0 }
  }

  if unsure != 0 {
    (is_moving, is_near) = @judge_exactly(sums, first, last)
    for k in 0..lanes {
      moving[k] = i32((is_moving >> k) & 1)
      near[k] = i32((is_near >> k) & 1)
    }
  }

  Verdict { moving, near, totals, most_energy }
}

inline fn Estimator.judge_exactly(self, sums: Sums, first: Frame, last: Frame) -> (Mask, Mask) {
  proved require every k in 0..lanes { sums.lane(k).suit(@example.length) }

  scales = Scales.of(sums, @example.length)
  ends = ends_cost(scales.levels(first), scales.levels(last), @example)
  (scales.moving(), scales.moving() & within(ends, @limit))
}
