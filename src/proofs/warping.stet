// What every path has to pay, and the most that the best one can.
// Each induction lists all of its cases for the reader, though the prover needs only some.
part of model

pub spec fn Warping.is_square(self) -> Bool { @window.size == @example.size >= 2 and @band >= 0 }

pub spec fn Warping.is_sound(self) -> Bool {
  @is_square() and is_normal(@window) and is_normal(@example)
}

pub spec fn Warping.flipped(self) -> Warping {
  Warping { window: @example, example: @window, band: @band }
}

pub proof fn gap_expands(x: Vector, y: Vector) {
  claim gap(x, y) == x.power() + y.power() - 2 * dot(x, y), gap(x, y) == gap(y, x)
  claim dot(x, y.map(each => -2 * each)) == -2 * dot(x, y)
  claim gap(x, y) <= 2 * x.power() + 2 * y.power()

  prove gap(x, y) + x.plus(y).power() == 2 * x.power() + 2 * y.power()
}

proof fn flipping_keeps_costs(warping: Warping, i: Int, j: Int) {
  decreases max(i + j + 2, 0)
  claim warping.flipped().best(j, i) == warping.best(i, j)

  unfold warping.best(i, j)
  unfold warping.flipped().best(j, i)
  if warping.allows(i, j) {
    gap_expands(warping.window[i], warping.example[j])
    flipping_keeps_costs(warping, i - 1, j - 1)
    flipping_keeps_costs(warping, i - 1, j)
    flipping_keeps_costs(warping, i, j - 1)
  }
}

// The power of the first `count` samples.
pub spec fn power_to(levels: [Vector], count: Int) -> Int {
  opaque

  decreases count
  claim result >= 0

  if count <= 0 { return 0 }
  power_to(levels, count - 1) + if count <= levels.size { levels[count - 1].power() } else { 0 }
}

proof fn power_to_is_a_prefix(levels: [Vector], count: Int) {
  require 0 <= count <= levels.size
  claim power_to(levels, count) == moments_of(levels[..count]).power

  unfold power_to(levels, count)
  if count > 0 {
    power_to_is_a_prefix(levels, count - 1)
    prove levels[..count][..count - 1] == levels[..count - 1]
  }
}

pub proof fn power_to_is_limited(levels: [Vector], count: Int) {
  require is_normal(levels), 0 <= count <= levels.size
  decreases levels.size - count
  claim power_to(levels, count) <= 66_000_000

  if count < levels.size {
    unfold power_to(levels, count + 1)
    power_to_is_limited(levels, count + 1)
  } else {
    unfold is_normal(levels)
    power_to_is_a_prefix(levels, count)
  }
}

proof fn diagonal_is_limited(warping: Warping, i: Int) {
  require warping.is_square(), -1 <= i < warping.window.size
  decreases i + 1
  claim warping.best(i, i)
    <= 2 * power_to(warping.window, i + 1) + 2 * power_to(warping.example, i + 1)

  unfold warping.best(i, i)
  unfold power_to(warping.window, i + 1)
  unfold power_to(warping.example, i + 1)
  if i >= 0 {
    gap_expands(warping.window[i], warping.example[i])
    diagonal_is_limited(warping, i - 1)
  }
}

pub proof fn cost_is_limited(warping: Warping) {
  require warping.is_sound()
  claim warping.cost() <= 264_000_000

  diagonal_is_limited(warping, warping.window.size - 1)
  power_to_is_limited(warping.window, warping.window.size)
  power_to_is_limited(warping.example, warping.window.size)
}

proof fn paths_pay_for_the_start(warping: Warping, i: Int, j: Int) {
  require warping.is_square(), i != -1 or j != -1
  decreases max(i + j + 2, 0)
  claim warping.best(i, j) >= min(gap(warping.window[0], warping.example[0]), no_path)

  unfold warping.best(i, j)
  if warping.allows(i, j) and i + j > 0 {
    paths_pay_for_the_start(warping, i - 1, j - 1)
    paths_pay_for_the_start(warping, i - 1, j)
    paths_pay_for_the_start(warping, i, j - 1)
  }
}

pub proof fn paths_pay_for_the_ends(warping: Warping) {
  require warping.is_sound()

  spec last = warping.window.size - 1
  claim gap(warping.window[0], warping.example[0])
      + gap(warping.window[last], warping.example[last])
    <= warping.cost()
    <= 264_000_000

  cost_is_limited(warping)
  unfold warping.best(last, last)
  paths_pay_for_the_start(warping, last - 1, last - 1)
  paths_pay_for_the_start(warping, last - 1, last)
  paths_pay_for_the_start(warping, last, last - 1)
}

// The example's sample that's nearest to the window's sample i, of sample i and those below `count`
// that the band allows.
pub spec fn Warping.nearest(self, i: Int, count: Int) -> Int {
  opaque

  require @allows(i, i)
  decreases count
  claim @allows(i, result)

  if count <= 0 { return i }
  (earlier, j) = (@nearest(i, count - 1), count - 1)
  if @allows(i, j) and gap(@window[i], @example[j]) < gap(@window[i], @example[earlier]) {
    j
  } else {
    earlier
  }
}

proof fn none_is_nearer(warping: Warping, i: Int, j: Int, count: Int) {
  require warping.is_square(), warping.allows(i, j), j < count
  decreases count
  claim gap(warping.window[i], warping.example[warping.nearest(i, count)])
    <= gap(warping.window[i], warping.example[j])

  unfold warping.nearest(i, count)
  if j < count - 1 { none_is_nearer(warping, i, j, count - 1) }
}

// The least that a path can pay for the window's sample i.
pub spec fn Warping.floor(self, i: Int) -> Int {
  opaque

  claim result >= 0

  if @allows(i, i) { gap(@window[i], @example[@nearest(i, @example.size)]) } else { 0 }
}

pub proof fn floor_is_least(warping: Warping, i: Int, j: Int) {
  require warping.is_square(), warping.allows(i, j)
  claim warping.floor(i) <= gap(warping.window[i], warping.example[j])

  unfold warping.floor(i)
  none_is_nearer(warping, i, j, warping.example.size)
}

pub spec fn Warping.floors(self, count: Int) -> Int {
  decreases count
  claim result >= 0

  if count <= 0 { 0 } else { @floors(count - 1) + @floor(count - 1) }
}

proof fn paths_pay_the_floors(warping: Warping, i: Int, j: Int) {
  require warping.is_square()
  decreases max(i + j + 2, 0)
  claim warping.best(i, j) >= min(warping.floors(i + 1), no_path)

  unfold warping.best(i, j)
  if warping.allows(i, j) {
    floor_is_least(warping, i, j)
    paths_pay_the_floors(warping, i - 1, j - 1)
    paths_pay_the_floors(warping, i - 1, j)
    paths_pay_the_floors(warping, i, j - 1)
  }
}

// Both envelopes and the peaks are bounds because their terms are below the floors.
pub proof fn floors_are_a_bound(warping: Warping, count: Int) {
  require warping.is_sound(), 0 <= count <= warping.window.size
  decreases warping.window.size - count
  claim warping.floors(count) <= warping.cost() <= 264_000_000
  claim warping.flipped().floors(count) <= warping.cost()

  if count < warping.window.size {
    floors_are_a_bound(warping, count + 1)
  } else {
    cost_is_limited(warping)
    paths_pay_the_floors(warping, count - 1, count - 1)
    paths_pay_the_floors(warping.flipped(), count - 1, count - 1)
    flipping_keeps_costs(warping, count - 1, count - 1)
  }
}

pub spec fn Vector.is_between(self, low: Vector, high: Vector) -> Bool {
  @clamped(low, high) == self
}

pub spec fn Vector.clamped(self, low: Vector, high: Vector) -> Vector {
  @zip(low, (x, y) => max(x, y)).zip(high, (x, y) => min(x, y))
}

// How far x is from the nearest point of a span.
pub spec fn outside(x: Int, low: Int, high: Int) -> Int { x - min(max(x, low), high) }

pub proof fn outside_is_least(x: Int, low: Int, high: Int, inside: Int) {
  require outside(inside, low, high) == 0

  spec nearest = outside(x, low, high)
  claim nearest.abs() <= (x - inside).abs(), 0 <= nearest * nearest <= (x - inside) * (x - inside)

  prove 0 <= nearest <= x - inside or x - inside <= nearest <= 0
}

pub proof fn clamped_is_nearest(x: Vector, low: Vector, high: Vector, inside: Vector) {
  require inside.is_between(low, high), x.is_small(), inside.is_small()
  claim gap(x, x.clamped(low, high)) <= gap(x, inside),
    x.minus(x.clamped(low, high)).is_within(32_767)

  outside_is_least(x.a, low.a, high.a, inside.a)
  outside_is_least(x.b, low.b, high.b, inside.b)
  outside_is_least(x.c, low.c, high.c, inside.c)
  outside_is_least(x.d, low.d, high.d, inside.d)
  outside_is_least(x.e, low.e, high.e, inside.e)
  outside_is_least(x.f, low.f, high.f, inside.f)
  unfold gap(x, inside)
  unfold gap(x, x.clamped(low, high))
  unfold dot(x.minus(inside), x.minus(inside))
  unfold dot(x.minus(x.clamped(low, high)), x.minus(x.clamped(low, high)))
}
