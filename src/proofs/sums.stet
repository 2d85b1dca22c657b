// Why adding across the lanes gives each window's sums.
part of sums

// Sixteen numbers this small can be added up, twice over, in 32 bits.
spec fn is_small(parts: Costs) -> Bool {
  every k in 0..lanes { -(1 << 25) <= parts[k] <= 1 << 25 }
}

spec fn Sums.are_small(self) -> Bool {
  is_small(@high) and is_small(@low) and every channel in 0..channels { is_small(@totals[channel]) }
}

spec fn sum_to(parts: Costs, count: Int) -> Int {
  require count <= lanes

  if count <= 0 { 0 } else { sum_to(parts, count - 1) + parts[count - 1] }
}

spec fn Sums.first_lanes(self, count: Int) -> Moments {
  require count <= lanes

  if count <= 0 { no_moments() } else { @first_lanes(count - 1).plus(@lane(count - 1)) }
}

proof fn lanes_add_up(sums: Sums, count: Int) {
  require 0 <= count <= lanes
  claim sums.first_lanes(count) == Moments {
    total: Vector {
      a: sum_to(sums.totals[0], count),
      b: sum_to(sums.totals[1], count),
      c: sum_to(sums.totals[2], count),
      d: sum_to(sums.totals[3], count),
      e: sum_to(sums.totals[4], count),
      f: sum_to(sums.totals[5], count),
    },
    power: sum_to(sums.high, count) * 65_536 + sum_to(sums.low, count),
  }

  if count > 0 { lanes_add_up(sums, count - 1) }
}

proof fn samples_add_up(
  before: Sums,
  after: Sums,
  planes: Planes,
  at: Int,
  added: Int,
  count: Int,
) {
  require 0 <= count <= lanes, added >= 0
  require every k in 0..lanes {
    after.lane(k)
      == before.lane(k).plus(if k < added { planes.sample(at + k).moments() } else { no_moments() })
  }

  claim after.first_lanes(count)
    == before.first_lanes(count).plus(planes.moments(at, min(count, added)))

  if count > 0 { samples_add_up(before, after, planes, at, added, count - 1) }
}

// Whether lane k has what the window at `start + k` gains by sliding on.
spec fn are_slides(slides: Sums, planes: Planes, start: Int, length: Int) -> Bool {
  every k in 0..lanes {
    slides.lane(k)
      == planes.sample(start + length + k).moments().minus(planes.sample(start + k).moments())
  }
}

proof fn slides_add_up(slides: Sums, planes: Planes, start: Int, length: Length, count: Int) {
  require 0 <= count <= lanes, are_slides(slides, planes, start, length)
  claim planes.moments(start, length).plus(slides.first_lanes(count))
    == planes.moments(start + count, length)

  if count > 0 {
    slides_add_up(slides, planes, start, length, count - 1)
    moments_slide(planes, start + count - 1, length)
  }
}
