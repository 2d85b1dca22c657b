// The running sums of sliding windows. They're integers, so no error builds up as they slide.
part proofs/sums

import ./lanes { Costs, Frame, Lane, differences, fits, frame_of, lane_of, lanes, no_costs }
import ./lanes { Pairs, minus, pair_of, plus, products, row_of, row_products }
import ./model { Moments, Vector, no_moments, zero }
import ./motion { channels }
import ./planes { Planes, moments_join, moments_slide }

// The longest window is a minute, which is the shortest session. Its energy is then shared by
// 36,000 levels, and rounding more of them than that would blur the distances.
pub const max_length = 6000

pub type Length = Int where 2 <= it <= max_length

// A number for each channel of each lane. The longest window's totals need 28 bits.
pub type Totals = [Costs; channels]

pub inline fn totals_of(channel: fn(Int) -> Costs) -> Totals {
  [channel(0), channel(1), channel(2), channel(3), channel(4), channel(5)]
}

pub spec fn totals_in(totals: Totals, k: Lane) -> Vector {
  Vector {
    a: totals[0][k],
    b: totals[1][k],
    c: totals[2][k],
    d: totals[3][k],
    e: totals[4][k],
    f: totals[5][k],
  }
}

// Multiplying a pair by 1 and 0 picks out a channel and adds it, in one instruction.
pub inline fn add_frame(totals: Totals, frame: Frame) -> Totals {
  claim every k in 0..lanes {
    if totals_in(totals, k).is_within(1 << 30) {
      totals_in(result, k) == totals_in(totals, k).plus(lane_of(frame, k))
    }
  }

  totals_of(channel => {
    picker = if channel % 2 == 0 { pair_of(1, 0) } else { pair_of(0, 1) }
    row_products(totals[channel], frame[channel / 2], row_of([picker; lanes]))
  })
}

// A sample's power is the sum of its squares, which fits in 31 bits.
pub inline fn power_of(frame: Frame) -> Costs {
  claim every k in 0..lanes {
    if fits(lane_of(frame, k).power()) { result[k] == lane_of(frame, k).power() }
  }

  products(no_costs, frame, frame)
}

// The sums of each lane's window. Its squares add up to `high` * 2^16 + `low`.
pub data Sums { totals: Totals, high: Costs, low: Costs }

pub spec fn Sums.lane(self, k: Lane) -> Moments {
  Moments { total: totals_in(@totals, k), power: @high[k] * 65_536 + @low[k] }
}

// Whether `low` holds no more than this many additions can put there.
pub spec fn Sums.has_uncarried(self, additions: Int) -> Bool {
  every k in 0..lanes { 0 <= @low[k] <= 0xffff * additions }
}

pub inline fn Sums.new() -> Sums {
  claim every k in 0..lanes { result.lane(k) == no_moments() }
  claim result.has_uncarried(0)

  Sums { totals: totals_of(_ => no_costs), high: no_costs, low: no_costs }
}

// Adds readings, or the differences of readings. It can be called 2^14 times between carries.
pub inline fn Sums.add(edit self, readings: Frame, power: Costs) {
  proved require @has_uncarried(1 << 14), every k in 0..lanes { @lane(k).suit(max_length) }
  claim every k in 0..lanes {
    @lane(k) == (old self).lane(k).plus(Moments { total: lane_of(readings, k), power: power[k] })
  }

  claim every k in 0..lanes { 0 <= @low[k] - (old self).low[k] <= 0xffff }

  totals = add_frame(@totals, readings)
  for channel in 0..channels { @totals[channel] = totals[channel] }
  for k in 0..lanes {
    @high[k] = @high[k] +% (power[k] >> 16)
    @low[k] = @low[k] +% (power[k] & 0xffff)
  }
}

pub inline fn Sums.carry(edit self) {
  claim every k in 0..lanes { @lane(k) == (old self).lane(k) }
  claim @has_uncarried(1)

  for k in 0..lanes {
    @high[k] += @low[k] >> 16
    @low[k] &= 0xffff
  }
}

// Applies `f` to each of the sums and the same one of `other`.
pub inline fn Sums.zip(self, other: Sums, f: fn(Costs, Costs) -> Costs) -> Sums {
  Sums {
    totals: totals_of(channel => f(@totals[channel], other.totals[channel])),
    high: f(@high, other.high),
    low: f(@low, other.low),
  }
}

// Lane k gets the window that starts at sample `first + k`, wherever that fits in the planes.
pub simd fn Sums.of_windows(planes: Planes, first: Int, length: Length) -> Sums {
  require -lanes < first, first + length <= planes.size
  claim every k in 0..lanes { result.lane(k) == planes.moments(first + k, length) }

  // Each lane's window is the one before it, slid on by a sample.
  before = Sums.in_parts(planes, first - 1, length)
  (leaving, entering) = (planes.frame(first - 1), planes.frame(first - 1 + length))
  var slides = Sums.new()
  slides.add(differences(entering, leaving), minus(power_of(entering), power_of(leaving)))
  prove every k in 0..lanes {
    before.first_lanes(lanes).plus(slides.first_lanes(k + 1)) == planes.moments(first + k, length)
  } by {
    slides_add_up(slides, planes, first - 1, length, k + 1)
  }

  before.slid_by(slides)
}

// Adds up one window, sixteen samples at a time. Each lane is left with a part of its sums.
inline fn Sums.in_parts(planes: Planes, start: Int, length: Length) -> Sums {
  claim result.first_lanes(lanes) == planes.moments(start, length)
  claim result.are_small()

  var parts = Sums.new()
  for step in 0..length.ceil_div(lanes) {
    invariant parts.has_uncarried(step), every k in 0..lanes { parts.lane(k).suit(step) }
    invariant parts.first_lanes(lanes) == planes.moments(start, min(step * lanes, length))

    at = step * lanes
    count = min(length - at, lanes)
    frame = first_samples(planes, start + at, i32(count))
    spec earlier = parts
    parts.add(frame, power_of(frame))
    proof samples_add_up(earlier, parts, planes, start + at, count, lanes)
    proof moments_join(planes, start, at, count)
  }

  parts
}

// Lane k gets sample `at + k` if k is below `count`, and otherwise zeros.
inline fn first_samples(planes: Planes, at: Int, count: i32) -> Frame {
  claim every k in 0..lanes {
    lane_of(result, k) == if k < count { planes.sample(at + k) } else { zero() }
  }

  claim every k in 0..lanes { lane_of(result, k).moments().suit(1) }

  frame_of(pair => row_of(first_pairs(planes.column(pair, at), count)))
}

inline fn first_pairs(column: Pairs, count: i32) -> Pairs {
  claim every k in 0..lanes {
    result[k] == if k < count { column[k] } else { 0 }
  }

  var kept = column
  for k in 0..lanes {
    kept[k] = if i32(k) < count { column[k] } else { 0 }
  }

  kept
}

inline fn Sums.slid_by(self, slides: Sums) -> Sums {
  proved require @are_small(), slides.are_small()
  claim every k in 0..lanes {
    result.lane(k) == @first_lanes(lanes).plus(slides.first_lanes(k + 1))
  } by {
    lanes_add_up(self, lanes)
    lanes_add_up(slides, k + 1)
  }

  @zip(slides, (parts, changes) => plus(total_in_every_lane(parts), running_totals(changes)))
}

inline fn total_in_every_lane(parts: Costs) -> Costs {
  proved require is_small(parts)
  claim every k in 0..lanes {
    result[k] == sum_to(parts, lanes) and result[k].abs() < 1 << 30
  }

  var totals = parts
  for step in 0..4 {
    var partners = no_costs
    for k in 0..lanes { partners[k] = totals[k ^ (1 << step)] }
    totals = plus(totals, partners)
  }

  totals
}

inline fn running_totals(changes: Costs) -> Costs {
  proved require is_small(changes)
  claim every k in 0..lanes {
    result[k] == sum_to(changes, k + 1) and result[k].abs() < 1 << 30
  }

  var totals = changes
  for step in 0..4 {
    var earlier = no_costs
    for k in 0..lanes {
      earlier[k] = if k >= 1 << step { totals[max(k - (1 << step), 0)] } else { 0 }
    }

    totals = plus(totals, earlier)
  }

  totals
}
