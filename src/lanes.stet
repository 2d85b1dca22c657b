// Sixteen windows side by side, one in each lane of a vector. No lane's numbers depend on
// another's.
//
// The arithmetic here uses wrapping operators, which need no guards, but nothing wraps. A level is
// within `unit` of zero, and two windows' squared differences add up to about (2 * unit)^2 at most.
import ./model { Vector, dot, gap, is_normal }
import ./motion { channels }

pub const lanes = 16
pub const pairs = channels / 2

// Two channels of each lane. Processors square and add such a pair in one instruction.
pub type Row = [i16; 2 * lanes]

// Two channels of one sample, with the first in the low half.
pub type Pair = u32
pub type Pairs = [Pair; lanes]

pub inline fn pair_of(first: i16, second: i16) -> Pair {
  claim first_of(result) == first and second_of(result) == second

  u32(u16.wrap(first)) | u32(u16.wrap(second)) << 16
}

pub inline fn first_of(pair: Pair) -> i16 { i16.wrap(pair) }

pub inline fn second_of(pair: Pair) -> i16 { i16.wrap(pair >> 16) }

// A Row has the same bits as its Pairs, so this takes no instructions.
pub inline fn row_of(column: Pairs) -> Row {
  claim every k in 0..lanes {
    result[2 * k] == first_of(column[k]) and result[2 * k + 1] == second_of(column[k])
  }

  var row: Row = [0; 2 * lanes]
  for k in 0..lanes {
    row[2 * k] = first_of(column[k])
    row[2 * k + 1] = second_of(column[k])
  }

  row
}

pub inline fn pairs_of(row: Row) -> Pairs {
  claim every k in 0..lanes {
    first_of(result[k]) == row[2 * k] and second_of(result[k]) == row[2 * k + 1]
  }

  var column: Pairs = [0; lanes]
  for k in 0..lanes { column[k] = pair_of(row[2 * k], row[2 * k + 1]) }
  column
}

// One moment of each lane's window.
pub type Frame = [Row; pairs]

// A sum of squared differences for each lane.
pub type Costs = [i32; lanes]

// A bit for each lane.
pub type Mask = u32

pub const blank_frame: Frame = [[0; 2 * lanes]; pairs]
pub const no_costs: Costs = [0; lanes]

// One lane of a Frame.
pub type Point = [Pair; pairs]

pub type Lane = Int where 0 <= it < lanes

pub spec fn lane_of(frame: Frame, k: Lane) -> Vector {
  Vector {
    a: frame[0][2 * k],
    b: frame[0][2 * k + 1],
    c: frame[1][2 * k],
    d: frame[1][2 * k + 1],
    e: frame[2][2 * k],
    f: frame[2][2 * k + 1],
  }
}

pub spec fn series_of(window: [Frame], k: Lane) -> [Vector] {
  opaque

  claim result.size == window.size,
    every at in 0..window.size { result[at] == lane_of(window[at], k) }

  window.map(frame => lane_of(frame, k))
}

pub spec fn are_normal(window: [Frame]) -> Bool {
  every k in 0..lanes { is_normal(series_of(window, k)) }
}

pub spec fn unpacked(ab: Pair, cd: Pair, ef: Pair) -> Vector {
  Vector {
    a: first_of(ab),
    b: second_of(ab),
    c: first_of(cd),
    d: second_of(cd),
    e: first_of(ef),
    f: second_of(ef),
  }
}

pub spec fn vector_of(point: Point) -> Vector { unpacked(point[0], point[1], point[2]) }

pub spec fn has_lane(mask: Mask, k: Lane) -> Bool { (mask >> k) & 1 == 1 }

pub spec fn fits(cost: Int) -> Bool { i32.min_value() <= cost <= i32.max_value() }

pub fn channel_of(point: Point, channel: Int) -> i16 {
  if channel % 2 == 0 { first_of(point[channel / 2]) } else { second_of(point[channel / 2]) }
}

pub fn first_lane(frame: Frame) -> Point {
  claim vector_of(result) == lane_of(frame, 0)

  var point: Point = [0; pairs]
  for pair in 0..pairs { point[pair] = pair_of(frame[pair][0], frame[pair][1]) }
  point
}

// A frame that's built this way stays in registers.
pub inline fn frame_of(row: fn(Int) -> Row) -> Frame { [row(0), row(1), row(2)] }

// Assigning a whole frame would copy it by way of the stack.
pub inline fn store(edit place: Frame, frame: Frame) {
  claim place == frame

  for pair in 0..pairs { place[pair] = frame[pair] }
}

// Applies `f` to each level of `a` and the same level of `b`.
pub inline fn zip_rows(a: Row, b: Row, f: fn(i16, i16) -> i16) -> Row {
  var row: Row = [0; 2 * lanes]
  for k in 0..2 * lanes { row[k] = f(a[k], b[k]) }
  row
}

pub inline fn zip(a: Frame, b: Frame, f: fn(i16, i16) -> i16) -> Frame {
  frame_of(pair => zip_rows(a[pair], b[pair], f))
}

// Returns a frame that has the point in every lane.
pub inline fn spread(point: Point) -> Frame {
  claim every k in 0..lanes { lane_of(result, k) == vector_of(point) }

  frame_of(pair => row_of([point[pair]; lanes]))
}

spec fn wrapped(exact: Int) -> Int { (exact + (1 << 31)).floor_mod(1 << 32) - (1 << 31) }

pub spec fn row_dot(a: Row, b: Row, k: Lane) -> Int {
  opaque

  a[2 * k] * b[2 * k] + a[2 * k + 1] * b[2 * k + 1]
}

// Multiplies two rows channel by channel, and adds each lane's products to its sum.
pub inline fn row_products(sums: Costs, a: Row, b: Row) -> Costs {
  claim every k in 0..lanes { result[k] == wrapped(sums[k] + row_dot(a, b, k)) }

  var totals = no_costs
  for k in 0..lanes {
    first = i32(a[2 * k]) * i32(b[2 * k])
    second = i32(a[2 * k + 1]) * i32(b[2 * k + 1])
    totals[k] = sums[k] +% (first +% second)
  }

  totals
}

pub inline fn products(sums: Costs, a: Frame, b: Frame) -> Costs {
  claim every k in 0..lanes {
    exact = sums[k] + dot(lane_of(a, k), lane_of(b, k))
    if fits(exact) { result[k] == exact }
  }

  row_products(row_products(row_products(sums, a[0], b[0]), a[1], b[1]), a[2], b[2])
}

pub inline fn sum_of(a: Frame, b: Frame) -> Frame {
  claim every k in 0..lanes {
    exact = lane_of(a, k).plus(lane_of(b, k))
    if exact.is_within(i16.max_value()) { lane_of(result, k) == exact }
  }

  zip(a, b, (x, y) => x +% y)
}

pub inline fn differences(a: Frame, b: Frame) -> Frame {
  claim every k in 0..lanes {
    exact = lane_of(a, k).minus(lane_of(b, k))
    if exact.is_within(i16.max_value()) { lane_of(result, k) == exact }
  }

  zip(a, b, (x, y) => x -% y)
}

pub inline fn lower(a: Row, b: Row) -> Row {
  claim every k in 0..2 * lanes { result[k] == min(a[k], b[k]) }

  zip_rows(a, b, (x, y) => min(x, y))
}

pub inline fn higher(a: Row, b: Row) -> Row {
  claim every k in 0..2 * lanes { result[k] == max(a[k], b[k]) }

  zip_rows(a, b, (x, y) => max(x, y))
}

// Returns the squared distance between two frames, over all channels.
pub inline fn cost_between(a: Frame, b: Frame) -> Costs {
  claim every k in 0..lanes {
    (x, y) = (lane_of(a, k), lane_of(b, k))
    if x.minus(y).is_within(i16.max_value()) and fits(gap(x, y)) { result[k] == gap(x, y) }
  }

  gaps = differences(a, b)
  products(no_costs, gaps, gaps)
}

pub inline fn plus(a: Costs, b: Costs) -> Costs {
  claim every k in 0..lanes {
    if fits(a[k] + b[k]) { result[k] == a[k] + b[k] }
  }

  var sums = no_costs
  for k in 0..lanes { sums[k] = a[k] +% b[k] }
  sums
}

pub inline fn minus(a: Costs, b: Costs) -> Costs {
  claim every k in 0..lanes {
    if fits(a[k] - b[k]) { result[k] == a[k] - b[k] }
  }

  var gaps = no_costs
  for k in 0..lanes { gaps[k] = a[k] -% b[k] }
  gaps
}

pub inline fn greatest(a: Costs, b: Costs) -> Costs {
  var costs = no_costs
  for k in 0..lanes { costs[k] = max(a[k], b[k]) }
  costs
}

pub inline fn least(a: Costs, b: Costs) -> Costs {
  claim every k in 0..lanes { result[k] == min(a[k], b[k]) }

  var costs = no_costs
  for k in 0..lanes { costs[k] = min(a[k], b[k]) }
  costs
}

// Takes the first lane out of a mask.
pub inline fn take_lane(edit mask: Mask) -> Int {
  proved require 0 < mask < 1 << lanes
  claim 0 <= result < lanes and has_lane(old mask, result), mask < old mask
  claim every k in 0..lanes { has_lane(mask, k) == (has_lane(old mask, k) and k != result) }

  lane = mask.trailing_zeros()
  mask &= mask - 1
  lane
}

// Returns the lanes whose cost is no more than the limit.
pub inline fn within(costs: Costs, limit: i32) -> Mask {
  claim every k in 0..lanes { has_lane(result, k) == (costs[k] <= limit) }, result < 1 << lanes

  var mask: Mask = 0
  for k in 0..lanes {
    mask |= if costs[k] <= limit { u32(1) << k } else { 0 }
  }

  mask
}

pub inline fn common(a: Mask, b: Mask) -> Mask {
  claim every k in 0..lanes { has_lane(result, k) == (has_lane(a, k) and has_lane(b, k)) }
  claim result <= a, result <= b

  a & b
}

pub inline fn without(a: Mask, b: Mask) -> Mask {
  claim every k in 0..lanes {
    has_lane(result, k) == (has_lane(a, k) and not has_lane(b, k))
  }

  claim result <= a

  a & ~b
}
