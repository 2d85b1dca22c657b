// What a search means, in exact arithmetic. Claims compare the code with this. None of it is built,
// and it shares nothing with the code, not even a constant.

// One sample's readings, or its levels.
pub spec data Vector { a: Int, b: Int, c: Int, d: Int, e: Int, f: Int }

pub spec fn zero() -> Vector { Vector { a: 0, b: 0, c: 0, d: 0, e: 0, f: 0 } }

pub spec fn Vector.zip(self, other: Vector, op: fn(Int, Int) -> Int) -> Vector {
  Vector {
    a: op(@a, other.a),
    b: op(@b, other.b),
    c: op(@c, other.c),
    d: op(@d, other.d),
    e: op(@e, other.e),
    f: op(@f, other.f),
  }
}

pub spec fn Vector.plus(self, other: Vector) -> Vector { @zip(other, (x, y) => x + y) }

pub spec fn Vector.minus(self, other: Vector) -> Vector { @zip(other, (x, y) => x - y) }

pub spec fn Vector.is_within(self, most: Int) -> Bool {
  -most <= @a <= most
    and -most <= @b <= most
    and -most <= @c <= most
    and -most <= @d <= most
    and -most <= @e <= most
    and -most <= @f <= most
}

pub spec fn dot(x: Vector, y: Vector) -> Int {
  opaque
  x.a * y.a + x.b * y.b + x.c * y.c + x.d * y.d + x.e * y.e + x.f * y.f
}

pub spec fn Vector.power(self) -> Int {
  claim result >= 0

  dot(self, self)
}

// What some samples add up to, and what their squares do.
pub spec data Moments { total: Vector, power: Int }

pub spec fn no_moments() -> Moments { Moments { total: zero(), power: 0 } }

pub spec fn Vector.moments(self) -> Moments { Moments { total: self, power: @power() } }

pub spec fn Moments.plus(self, other: Moments) -> Moments {
  Moments { total: @total.plus(other.total), power: @power + other.power }
}

pub spec fn Moments.minus(self, other: Moments) -> Moments {
  Moments { total: @total.minus(other.total), power: @power - other.power }
}

// Whether this many samples in the sensor's range could add up to so much.
pub spec fn Moments.suit(self, samples: Int) -> Bool {
  @total.is_within(16_383 * samples) and 0 <= @power <= 6 * 16_383 * 16_383 * samples
}

pub spec fn moments_of(window: [Vector]) -> Moments {
  last = window.last() else return no_moments()
  moments_of(window[..window.size - 1]).plus(last.moments())
}

pub proof fn power_is_limited(sample: Vector) {
  require sample.is_within(16_383)
  claim sample.moments().suit(1)
}
