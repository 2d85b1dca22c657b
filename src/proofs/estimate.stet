// How much the floats can lose from a window's energy, and rounding from its gain.
part of estimate

// This is 1 if the window moves, and otherwise 0.
spec fn motion_of(moments: Moments, length: Int) -> Int {
  if energy_for(moments, length) >= 2500 * length { 1 } else { 0 }
}

spec fn is_above(most: F32, moments: Moments, length: Int) -> Bool {
  F64(most) >= truth_of(moments, length).energy
}

spec fn is_right(moving: Int, most: F32, moments: Moments, length: Int) -> Bool {
  moving == motion_of(moments, length) and is_above(most, moments, length)
}

// The integers that the estimates stand for, as F64s, which lose next to nothing of them.
spec data Truth { power: F64, totals_squared: F64, energy: F64 }

spec fn to_f64(exact: Int) -> F64 { F64(exact.clamp(0, 1 << 60)) }

spec fn squared(x: Vector) -> Int {
  x.a * x.a + x.b * x.b + x.c * x.c + x.d * x.d + x.e * x.e + x.f * x.f
}

spec fn truth_of(moments: Moments, length: Int) -> Truth {
  Truth {
    power: to_f64(moments.power),
    totals_squared: to_f64(squared(moments.total)),
    energy: to_f64(energy_for(moments, length)),
  }
}

spec fn Truth.agrees(self, length: Length) -> Bool {
  half_rounding = 0.75 * F64(length)
  0.0 <= @power <= 1.1e13
    and 0.0 <= @totals_squared <= 1e17
    and 0.0 <= @energy <= 1e14
    and (@power - @totals_squared / F64(length) + half_rounding - @energy).abs()
      <= half_rounding + 0.1
}

spec fn Truth.is_near(self, squares: F32, totals_squared: F32, length: Length) -> Bool {
  @agrees(length)
    and (F64(squares) - @power).abs() <= @power * 1.3e-7 + 2.5
    and (F64(totals_squared) - @totals_squared).abs() <= @totals_squared * 5.5e-7 + 1e-5
    and totals_squared >= 0.0
}

proof fn one_mean_adds_little(total: Int, length: Length) {
  claim 0
    <= 4 * (total * total + centring(total, rounded(total, length), length) * length)
    <= length * length

  error = rounded(total, length) * length - total
  prove -length <= 2 * error <= length
  prove 0 <= 4 * error * error <= length * length
}

proof fn integers_agree(power: Int, totals_squared: Int, energy: Int, length: Length) {
  require 0 <= power <= 10_000_000_000_000, 0 <= totals_squared <= 1 << 56, 0 <= energy <= 1 << 46
  require 0 <= 2 * (totals_squared - (power - energy) * length) <= 3 * length * length
  claim Truth {
    power: F64(power),
    totals_squared: F64(totals_squared),
    energy: F64(energy),
  }.agrees(length)
}

proof fn gain_shows_motion(moments: Moments, length: Length) {
  require moments.suit(length)

  spec energy = energy_for(moments, length)
  claim energy <= 1 << 46, if energy >= 2500 * length { gain_for(energy) > 0 }

  mean_is_limited(moments.total.a, length)
  mean_is_limited(moments.total.b, length)
  mean_is_limited(moments.total.c, length)
  mean_is_limited(moments.total.d, length)
  mean_is_limited(moments.total.e, length)
  mean_is_limited(moments.total.f, length)
  if energy >= 2500 * length { gain_is_limited(energy) }
}

proof fn rounding_adds_little(moments: Moments, length: Length) {
  require moments.suit(length), energy_for(moments, length) >= 0
  claim truth_of(moments, length).agrees(length)
  claim 0 <= squared(moments.total) <= 1 << 56, energy_for(moments, length) <= 1 << 46

  prove 0 <= squared(moments.total) <= 1 << 56

  one_mean_adds_little(moments.total.a, length)
  one_mean_adds_little(moments.total.b, length)
  one_mean_adds_little(moments.total.c, length)
  one_mean_adds_little(moments.total.d, length)
  one_mean_adds_little(moments.total.e, length)
  one_mean_adds_little(moments.total.f, length)
  integers_agree(moments.power, squared(moments.total), energy_for(moments, length), length)
}

spec fn Truth.is_estimated_by(self, energy: F32, length: Length) -> Bool {
  0.0 <= @power <= 1.1e13
    and 0.0 <= @energy <= 2e13
    and @energy <= @power + 9001.0
    and -1e9 <= energy <= 2e13
    and (F64(energy) - @energy).abs() <= 0.75 * F64(length) + 3.0 + @power * 1.15e-6
}

proof fn joining_loses_little(high: F32, low: F32) {
  require -100.0 <= high <= 3e8, 0.0 <= low <= 5e6

  spec sum = F64(high) * 65_536.0 + F64(low)
  claim (F64(high.mul_add(65_536.0, low)) - sum).abs() <= sum * 6.1e-8 + 1.5

  cases high >= 0.0
}

proof fn halves_lose_little(high: F32, low: F32, exact_high: F64, exact_low: F64, exact: F64) {
  require -100.0 <= high <= 3e8, 0.0 <= low <= 5e6
  require -64.0 <= exact_high <= 3e8, 0.0 <= exact_low <= 4.2e6, 0.0 <= exact <= 1.1e13
  require (F64(high) - exact_high).abs() <= (exact_high + 130.0) * 6e-8
  require (F64(low) - exact_low).abs() <= 0.26
  require (exact_high * 65_536.0 + exact_low - exact).abs() <= 0.01
  claim (F64(high.mul_add(65_536.0, low)) - exact).abs() <= exact * 1.3e-7 + 2.5

  prove (F64(high) * 65_536.0 + F64(low) - exact).abs() <= exact * 6.1e-8 + 0.9

  joining_loses_little(high, low)
}

proof fn sharing_loses_little(estimate: F32, exact: F64, length: Length) {
  require 0.0 <= exact <= 1e17, 0.0 <= estimate <= 2e17
  require exact * 0.9999994 <= F64(estimate) + 1e-4, F64(estimate) <= exact * 1.0000006 + 1e-4

  spec share = exact / F64(length)
  spec found = F64(estimate) * F64(1.0 / F32(length))
  claim share * 0.99999924 <= found + 1e-3, found <= share * 1.00000076 + 1e-3
}

proof fn fusing_loses_little(a: F32, b: F32, c: F32) {
  require 0.0 <= a <= 2e17, 0.0 <= b <= 1.0, -5.0 <= c <= 2e13

  spec product = F64(a) * F64(b)
  claim (F64(a.mul_add(-b, c)) - (F64(c) - product)).abs() <= (F64(c) + product) * 6.1e-8 + 0.02
}

proof fn adding_loses_little(a: F32, length: Length) {
  require -2e13 <= a <= 2e13
  claim (F64(a + 0.75 * F32(length)) - F64(a) - 0.75 * F64(length)).abs()
    <= F64(a).abs() * 6.1e-8 + 0.03
}

proof fn losses_add_up(found: F64, squares: F64, product: F64, power: F64, share: F64) {
  require 0.0 <= power <= 1.1e13, 0.0 <= share <= 2e13, share <= power + 9001.0
  require -5.0 <= squares <= 2e13, 0.0 <= product <= 2e13, -3e13 <= found <= 3e13
  require (squares - power).abs() <= power * 1.3e-7 + 2.5
  require share * 0.99999924 <= product + 1e-3, product <= share * 1.00000076 + 1e-3
  require (found - (squares - product)).abs() <= (squares + product) * 6.1e-8 + 0.02
  claim (found - (power - share)).abs() <= power * 1.05e-6 + 2.7
  claim found.abs() <= 1.01 * power + 9100.0
}

proof fn last_loss_adds_up(energy: F64, found: F64, power: F64, share: F64, exact: F64, half: F64) {
  require 0.0 <= power <= 1.1e13, 0.0 <= share <= 2e13, 0.0 <= exact <= 1e14, 0.0 <= half <= 4500.1
  require -3e13 <= found <= 3e13, -3e13 <= energy <= 3e13, found.abs() <= 1.01 * power + 9100.0
  require (found - (power - share)).abs() <= power * 1.05e-6 + 2.7
  require (energy - found - half).abs() <= found.abs() * 6.1e-8 + 0.03
  require (power - share + half - exact).abs() <= half + 0.1
  claim (energy - exact).abs() <= half + 3.0 + power * 1.15e-6
  claim exact <= power + 9001.0, -1e8 <= energy <= 1.5e13
}

proof fn floats_lose_little(squares: F32, totals_squared: F32, length: Length, exact: Truth) {
  require exact.is_near(squares, totals_squared, length)

  spec unrounded = totals_squared.mul_add(-(1.0 / F32(length)), squares)
  claim exact.is_estimated_by(unrounded + 0.75 * F32(length), length), -5.0 <= squares <= 2e13

  (share, product) =
    (exact.totals_squared / F64(length), F64(totals_squared) * F64(1.0 / F32(length)))
  prove -5.0 <= squares <= 2e13, totals_squared <= 2e17
  prove 0.0 <= share <= exact.power + 9001.0, share <= 1.2e13
  sharing_loses_little(totals_squared, exact.totals_squared, length)
  prove 0.0 <= product <= 1.3e13
  fusing_loses_little(totals_squared, 1.0 / F32(length), squares)
  losses_add_up(F64(unrounded), F64(squares), product, exact.power, share)
  adding_loses_little(unrounded, length)
  energy = F64(unrounded + 0.75 * F32(length))
  last_loss_adds_up(energy, F64(unrounded), exact.power, share, exact.energy, 0.75 * F64(length))
}

proof fn doubt_gives_the_most(energy: F32, doubt: F32, exact: F64) {
  require 0.0 <= exact <= 2e13, -1e9 <= energy <= 2e13, 1.0 <= doubt <= 1e9
  require F64(energy) + F64(doubt) * 0.9999998 >= exact * 1.0000002 + 2.0
  claim F64(energy + doubt) >= exact

  cases energy + doubt >= 0.0
}

proof fn doubt_is_enough(energy: F32, doubt: F32, least: F32, length: Length, exact: Truth) {
  require exact.is_estimated_by(energy, length)
  require 0.0 <= least <= 2e7, (F64(least) - F64(2500 * length)).abs() <= 1.0
  require F64(doubt) >= 0.75 * F64(length) + 7.9 + exact.power * 1.5e-6, 1.0 <= doubt <= 1e9
  claim F64(energy + doubt) >= exact.energy
  claim (energy - least).abs() <= doubt
    or if energy >= least {
      exact.energy > F64(2500 * length)
    } else {
      exact.energy < F64(2500 * length)
    }

  doubt_gives_the_most(energy, doubt, exact.energy)
}

proof fn gain_loses_less_than_one(size: F64) {
  require 70.0 <= size <= 1e7

  spec gain = (262_144_000.0 / size).to_int_clamped(i32.min_value(), i32.max_value())
  claim 1.0 - F64(gain) * size / 262_144_000.0 <= 1.0000005 * size / 262_144_000.0
}

proof fn dot_is_limited(readings: Vector, levels: Vector) {
  require readings.is_within(16_383), levels.is_within(8124)
  claim dot(readings, levels).abs() <= 6 * 16_383 * 8124
}

pub proof fn root_loses_little(n: Int) {
  require 0 <= n <= 1 << 31
  claim F64(F32(n).sqrt()) >= F64(n).sqrt() - 0.02
}

pub proof fn gain_error_is_enough(energy: Int) {
  require 5000 <= energy <= 1 << 46

  spec size = F64(energy).sqrt()
  claim 1.0 - F64(gain_for(energy)) * size / 262_144_000.0 <= 1.000001 * F64(gain_error) * size

  unfold gain_for(energy)
  gain_loses_less_than_one(size)
}
