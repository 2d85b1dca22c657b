// What a search means, in exact arithmetic. Claims compare the code with this. None of it is built,
// and it shares nothing with the code, not even a constant.

part proofs/scaling, proofs/warping, proofs/rules/motionless

// One sample's readings, or its levels.
pub spec data Vector { a: Int, b: Int, c: Int, d: Int, e: Int, f: Int }

pub spec fn zero() -> Vector { Vector { a: 0, b: 0, c: 0, d: 0, e: 0, f: 0 } }

pub spec fn Vector.zip(self, other: Vector, op: fn(Int, Int) -> Int) -> Vector {
  Vector {
    a: op(@a, other.a),
    b: op(@b, other.b),
    c: op(@c, other.c),
    d: op(@d, other.d),
    e: op(@e, other.e),
    f: op(@f, other.f),
  }
}

pub spec fn Vector.map(self, op: fn(Int) -> Int) -> Vector { @zip(self, (x, _) => op(x)) }

pub spec fn Vector.plus(self, other: Vector) -> Vector { @zip(other, (x, y) => x + y) }

pub spec fn Vector.minus(self, other: Vector) -> Vector { @zip(other, (x, y) => x - y) }

pub spec fn Vector.is_within(self, most: Int) -> Bool {
  -most <= @a <= most
    and -most <= @b <= most
    and -most <= @c <= most
    and -most <= @d <= most
    and -most <= @e <= most
    and -most <= @f <= most
}

pub spec fn dot(x: Vector, y: Vector) -> Int {
  opaque
  x.a * y.a + x.b * y.b + x.c * y.c + x.d * y.d + x.e * y.e + x.f * y.f
}

pub spec fn Vector.power(self) -> Int {
  claim result >= 0

  dot(self, self)
}

// What some samples add up to, and what their squares do.
pub spec data Moments { total: Vector, power: Int }

pub spec fn no_moments() -> Moments { Moments { total: zero(), power: 0 } }

pub spec fn Vector.moments(self) -> Moments { Moments { total: self, power: @power() } }

pub spec fn Moments.plus(self, other: Moments) -> Moments {
  Moments { total: @total.plus(other.total), power: @power + other.power }
}

pub spec fn Moments.minus(self, other: Moments) -> Moments {
  Moments { total: @total.minus(other.total), power: @power - other.power }
}

// Whether this many samples in the sensor's range could add up to so much.
pub spec fn Moments.suit(self, samples: Int) -> Bool {
  @total.is_within(16_383 * samples) and 0 <= @power <= 6 * 16_383 * 16_383 * samples
}

pub spec fn moments_of(window: [Vector]) -> Moments {
  last = window.last() else return no_moments()
  moments_of(window[..window.size - 1]).plus(last.moments())
}

pub spec fn gap(x: Vector, y: Vector) -> Int {
  opaque

  claim result >= 0

  x.minus(y).power()
}

// Halves round up.
pub spec fn rounded(total: Int, count: Int) -> Int {
  (2 * total + count).floor_div(2 * max(count, 1))
}

pub spec fn mean_of(window: [Vector]) -> Vector {
  moments_of(window).total.map(total => rounded(total, window.size))
}

pub spec fn energy_about(window: [Vector], centre: Vector) -> Int {
  claim result >= 0

  last = window.last() else return 0
  energy_about(window[..window.size - 1], centre) + gap(last, centre)
}

pub spec fn energy_of(window: [Vector]) -> Int { energy_about(window, mean_of(window)) }

// A racket moves if it strays from its mean by 50 counts, as a root mean square.
pub spec fn is_moving(window: [Vector]) -> Bool {
  opaque

  energy_of(window) >= 50 * 50 * window.size
}

// The gain, in 32,768ths, that stretches a moving window to a size of 8,000.
pub spec fn gain_for(energy: Int) -> Int {
  opaque

  exact = energy.clamp(0, Int.max_value())
  (8000.0 * 32_768.0 / F64(exact).sqrt()).to_int_clamped(i32.min_value(), i32.max_value())
}

pub spec data Scaling { mean: Vector, gain: Int }

pub spec fn scaling_of(window: [Vector]) -> Scaling {
  opaque

  Scaling {
    mean: mean_of(window),
    gain: if is_moving(window) { gain_for(energy_of(window)) } else { 0 },
  }
}

pub spec fn level(centred: Int, gain: Int) -> Int { (centred * gain + 16_384).floor_div(32_768) }

pub spec fn Scaling.levels(self, sample: Vector) -> Vector {
  opaque

  sample.minus(@mean).map(centred => level(centred, @gain))
}

pub spec fn scaled(window: [Vector], scaling: Scaling) -> [Vector] {
  opaque

  claim result.size == window.size
  claim every at in 0..window.size { result[at] == scaling.levels(window[at]) }

  window.map(sample => scaling.levels(sample))
}

pub spec fn levels_of(window: [Vector]) -> [Vector] { scaled(window, scaling_of(window)) }

// Rounding leaves a window's power only a little above 8,000 squared. That's why nothing overflows.
pub spec fn is_normal(levels: [Vector]) -> Bool {
  opaque

  moments_of(levels).power <= 66_000_000
}

// The levels of a window and of the example. A path pairs their first samples, steps on in one or
// both, and ends by pairing their last. It never pairs samples that are more than `band` apart.
pub spec data Warping { window: List<Vector>, example: List<Vector>, band: Int }

pub spec fn Warping.allows(self, i: Int, j: Int) -> Bool {
  0 <= i < @window.size and 0 <= j < @example.size and -@band <= i - j <= @band
}

// This is far more than any path between normal levels costs.
pub const no_path = 1 << 60

// The least sum of gaps along a path that ends by pairing the window's sample i with the example's
// sample j.
pub spec fn Warping.best(self, i: Int, j: Int) -> Int {
  opaque

  decreases max(i + j + 2, 0)
  claim result >= 0

  if i == -1 and j == -1 { return 0 }
  if not @allows(i, j) { return no_path }
  gap(@window[i], @example[j]) + min(@best(i - 1, j - 1), min(@best(i - 1, j), @best(i, j - 1)))
}

pub spec fn Warping.cost(self) -> Int { @best(@window.size - 1, @example.size - 1) }

// A distance is the root of a cost, in thousandths of 8,000, rounded up.
pub spec fn is_distance(distance: Int, cost: Int) -> Bool {
  opaque

  cost <= 64 * distance * distance
    and (distance == 0 or cost > 64 * (distance - 1) * (distance - 1))
}
