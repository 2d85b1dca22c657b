// Why a window's running sums give its scaling, and why its levels are then small.
part of model

pub proof fn power_is_limited(sample: Vector) {
  require sample.is_within(16_383)
  claim sample.moments().suit(1)
}

pub spec fn mean_for(moments: Moments, length: Int) -> Vector {
  moments.total.map(total => rounded(total, length))
}

// What a channel's squares gain when `mean` is taken from each of its readings.
pub spec fn centring(total: Int, mean: Int, length: Int) -> Int {
  opaque

  mean * (mean * length - 2 * total)
}

spec fn Moments.around(self, centre: Vector, length: Int) -> Int {
  changes = @total.zip(centre, (total, mean) => centring(total, mean, length))
  @power + changes.a + changes.b + changes.c + changes.d + changes.e + changes.f
}

pub spec fn energy_for(moments: Moments, length: Int) -> Int {
  moments.around(mean_for(moments, length), length)
}

pub spec fn scaling_for(moments: Moments, length: Int) -> Scaling {
  energy = energy_for(moments, length)
  Scaling {
    mean: mean_for(moments, length),
    gain: if energy >= 2500 * length { gain_for(energy) } else { 0 },
  }
}

proof fn one_more_gap(moments: Moments, sample: Vector, centre: Vector, length: Int) {
  claim moments.plus(sample.moments()).around(centre, length + 1)
    == moments.around(centre, length) + gap(sample, centre)
}

proof fn moments_give_energy(window: [Vector], centre: Vector) {
  claim energy_about(window, centre) == moments_of(window).around(centre, window.size)

  if window.last() is some(last) {
    moments_give_energy(window[..window.size - 1], centre)
    one_more_gap(moments_of(window[..window.size - 1]), last, centre, window.size - 1)
  }
}

pub proof fn mean_is_limited(total: Int, length: Int) {
  require 2 <= length <= 6000, total.abs() <= 16_383 * length
  claim rounded(total, length).abs() <= 16_383
  claim centring(total, rounded(total, length), length) <= 5_000_000_000_000
}

// Whether the sensor could have recorded this window.
pub spec fn is_window(window: [Vector]) -> Bool {
  2 <= window.size <= 6000 and moments_of(window).suit(window.size)
}

pub proof fn moments_give_scaling(window: [Vector]) {
  require is_window(window)
  claim energy_of(window) == energy_for(moments_of(window), window.size),
    energy_of(window) <= 1 << 46
  claim scaling_of(window) == scaling_for(moments_of(window), window.size)
  claim (scaling_of(window).gain > 0) == is_moving(window)
  claim scaling_of(window).mean.is_within(16_383)

  moments_give_energy(window, mean_of(window))
  total = moments_of(window).total
  mean_is_limited(total.a, window.size)
  mean_is_limited(total.b, window.size)
  mean_is_limited(total.c, window.size)
  mean_is_limited(total.d, window.size)
  mean_is_limited(total.e, window.size)
  mean_is_limited(total.f, window.size)
  if is_moving(window) { gain_is_limited(energy_of(window)) }
}

// This carries a bound on a product of floats over to the integers.
proof fn large_product(square: Int, energy: Int) {
  require 5000 <= energy <= 1 << 46, 1 <= square <= 16_000_000_000_000
  require square * energy > 69_000_000_000_000_000
  claim F64(square) * F64(energy) >= 6.88e16

  less = 69_000_000_000_000_000 / square + 1
  prove 1 <= less <= energy
}

proof fn float_gain_is_limited(energy: Int) {
  require 5000 <= energy <= 100_000_000_000_000

  spec gain = (262_144_000.0 / F64(energy).sqrt()).to_int_clamped(i32.min_value(), i32.max_value())
  claim 1 <= gain <= 4_000_000 and F64(gain) * F64(gain) * F64(energy) <= 6.873e16

  prove F64(gain) * F64(energy).sqrt() <= 262_144_001.0
}

pub proof fn gain_is_limited(energy: Int) {
  require 5000 <= energy <= 1 << 46

  spec gain = gain_for(energy)
  claim 1 <= gain <= 4_000_000, gain * gain * energy <= 69_000_000_000_000_000

  unfold gain_for(energy)
  float_gain_is_limited(energy)
  square = gain * gain
  prove 1 <= square <= 16_000_000_000_000
  prove F64(square) * F64(energy) <= 6.874e16
  if square * energy > 69_000_000_000_000_000 { large_product(square, energy) }
}

proof fn square_is_positive(x: Int) { claim x * x >= 0 }

// A level is at most a half from x, and (x + 1/2)^2 is at most 1.01 x^2 + 101/4.
proof fn level_is_limited(centred: Int, gain: Int) {
  spec square = level(centred, gain) * level(centred, gain)
  claim 100 * (1 << 30) * square <= 101 * gain * gain * centred * centred + 101 * 100 * (1 << 28)

  exact = centred * gain
  error = 32_768 * level(centred, gain) - exact
  prove -16_384 <= error <= 16_384
  square_is_positive(exact - 100 * error)
}

proof fn sample_is_limited(sample: Vector, scaling: Scaling) {
  claim 100 * (1 << 30) * (scaling.levels(sample).power() - 152)
    <= 101 * scaling.gain * scaling.gain * gap(sample, scaling.mean)

  centred = sample.minus(scaling.mean)
  level_is_limited(centred.b, scaling.gain)
  level_is_limited(centred.c, scaling.gain)
  level_is_limited(centred.d, scaling.gain)
  level_is_limited(centred.e, scaling.gain)
  level_is_limited(centred.f, scaling.gain)
  unfold scaling.levels(sample)
  unfold gap(sample, scaling.mean)
  unfold dot(centred, centred)
  unfold dot(scaling.levels(sample), scaling.levels(sample))
}

proof fn window_is_limited(window: [Vector], scaling: Scaling) {
  claim 100 * (1 << 30) * (moments_of(scaled(window, scaling)).power - 152 * window.size)
    <= 101 * scaling.gain * scaling.gain * energy_about(window, scaling.mean)

  if window.last() is some(last) {
    window_is_limited(window[..window.size - 1], scaling)
    sample_is_limited(last, scaling)
  }
}

pub proof fn levels_are_normal(window: [Vector]) {
  require is_window(window)
  claim is_normal(levels_of(window))

  moments_give_scaling(window)
  scaling = scaling_of(window)
  window_is_limited(window, scaling)
  if is_moving(window) { gain_is_limited(energy_of(window)) }
}

proof fn part_of_power(levels: [Vector], at: Int) {
  require 0 <= at < levels.size
  claim levels[at].power() <= moments_of(levels).power

  if at < levels.size - 1 { part_of_power(levels[..levels.size - 1], at) }
}

// Whether this could be one sample of some normal levels.
pub spec fn Vector.is_small(self) -> Bool { @power() <= 66_000_000 and @is_within(8124) }

pub proof fn each_is_small(levels: [Vector], at: Int) {
  require is_normal(levels), 0 <= at < levels.size
  claim levels[at].is_small()

  part_of_power(levels, at)
}

pub proof fn no_gain_is_normal(window: [Vector], scaling: Scaling) {
  require window.size <= 6000, scaling.gain == 0
  claim is_normal(scaled(window, scaling))

  window_is_limited(window, scaling)
}

proof fn mean_is_the_best_centre(total: Int, centre: Int, length: Int) {
  require length >= 1
  claim centring(total, rounded(total, length), length) <= centring(total, centre, length)

  mean = rounded(total, length)
  (away, error) = (centre - mean, 2 * (mean * length - total))
  prove -length <= error <= length
}

proof fn tremor_has_little_energy(window: [Vector], rest: Vector) {
  require every sample in window { sample.minus(rest).is_within(20) }
  claim energy_about(window, rest) <= 2400 * window.size

  if window.last() is some(last) { tremor_has_little_energy(window[..window.size - 1], rest) }
}

proof fn energy_is_least_about_the_mean(window: [Vector], centre: Vector) {
  require window.size > 0
  claim energy_of(window) <= energy_about(window, centre)

  moments_give_energy(window, centre)
  total = moments_of(window).total
  mean_is_the_best_centre(total.a, centre.a, window.size)
  mean_is_the_best_centre(total.b, centre.b, window.size)
  mean_is_the_best_centre(total.c, centre.c, window.size)
  mean_is_the_best_centre(total.d, centre.d, window.size)
  mean_is_the_best_centre(total.e, centre.e, window.size)
  mean_is_the_best_centre(total.f, centre.f, window.size)
}
