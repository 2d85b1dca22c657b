// A stretch of a recording, in one list for each pair of channels, so that the same pair of
// sixteen neighbouring samples is a single load.
part proofs/planes

import ./layout { holds_readings }
import ./lanes { Frame, Pair, Pairs, first_of, frame_of, lanes, pair_of, pairs, row_of, second_of }
import ./lanes { lane_of, unpacked }
import ./model { Moments, Vector, moments_of, no_moments, power_is_limited }
import ./motion { Sample, block_readings, block_samples, max_reading }

// Each list has at least this many spare pairs before the first sample, and after the last.
const margin = lanes

// A Pair's type doesn't limit its readings, but the 16-bit arithmetic needs the sensor's range.
pub type Planes { pub readonly size: Size, first: Size, by_pair: [List<Pair>; pairs] }
  claim @by_pair.all(plane => plane.all(is_in_range))
  claim every pair in 0..pairs { ends_in_zeros(@by_pair[pair]) }

spec fn ends_in_zeros(plane: [Pair]) -> Bool {
  plane.size >= margin and every at in plane.size - margin..plane.size { plane[at] == 0 }
}

fn is_in_range(both: Pair) -> Bool {
  first_of(both).abs() <= max_reading and second_of(both).abs() <= max_reading
}

// Takes whole blocks, and then gives the planes of some of their samples.
pub type Loader { by_pair: [List<Pair>; pairs] }
  claim @by_pair.all(plane => plane.all(is_in_range))

pub fn Loader.new(samples: Size) -> Loader {
  var loader = Loader { by_pair: [[], [], []] }
  for edit plane in loader.by_pair {
    plane.reserve_exact(samples + 2 * margin)
    plane.grow_by(margin, 0)
  }

  loader
}

// `bytes` are a block's readings, as an archive stores them.
pub simd fn Loader.add_block(edit self, bytes: [u8]) {
  require bytes.size == 2 * block_readings
  proved require holds_readings(bytes)

  start = @by_pair[0].size
  for edit plane in @by_pair { plane.grow_by(block_samples, 0) }
  split(bytes, edit @by_pair[0][start..], edit @by_pair[1][start..], edit @by_pair[2][start..])
}

inline fn split(bytes: [u8], edit a: [Pair], edit b: [Pair], edit c: [Pair]) {
  require bytes.size == 2 * block_readings
  require a.size == block_samples, b.size == block_samples, c.size == block_samples

  // The last sixteen samples overlap those before them.
  for step in 0..block_samples.ceil_div(lanes) {
    at = min(step * lanes, block_samples - lanes)
    var stored: [Pair; pairs * lanes] = [0; pairs * lanes]
    for k in 0..pairs * lanes { stored[k] = bytes.load_le32(4 * (pairs * at + k)) }
    for k in 0..lanes { a[at + k] = stored[pairs * k] }
    for k in 0..lanes { b[at + k] = stored[pairs * k + 1] }
    for k in 0..lanes { c[at + k] = stored[pairs * k + 2] }
  }
}

pub fn Loader.into_planes(take self, from: Size, to: Size) -> Planes {
  require from <= to, margin + to <= @by_pair[0].size

  for edit plane in @by_pair { plane.grow_by(margin, 0) }
  Planes { size: to - from, first: margin + from, by_pair: take @by_pair }
}

pub fn Planes.of(samples: [Sample]) -> Planes {
  var loader = Loader.new(samples.size)
  for pair, edit plane in loader.by_pair {
    for sample in samples { plane.push(pair_of(sample[2 * pair], sample[2 * pair + 1])) }
  }

  loader.into_planes(0, samples.size)
}

// The margins count as samples too, and beyond them are zeros.
pub spec fn Planes.pair_at(self, pair: Int, at: Int) -> Pair {
  opaque

  require 0 <= pair < pairs
  claim is_in_range(result)

  @by_pair[pair].get(@first + at) else 0
}

pub spec fn Planes.sample(self, at: Int) -> Vector {
  opaque

  claim result.moments().suit(1) by { power_is_limited(result) }

  unpacked(@pair_at(0, at), @pair_at(1, at), @pair_at(2, at))
}

pub spec fn Planes.window(self, start: Int, length: Int) -> [Vector] {
  decreases length
  claim result.size == max(length, 0)
  claim every at in 0..length { result[at] == @sample(start + at) }

  if length <= 0 { [] } else { @window(start, length - 1) + [@sample(start + length - 1)] }
}

pub spec fn Planes.moments(self, start: Int, length: Int) -> Moments {
  decreases length
  claim result.suit(max(length, 0))

  if length <= 0 { return no_moments() }
  @moments(start, length - 1).plus(@sample(start + length - 1).moments())
}

// Returns one pair of channels of every sample.
pub inline fn Planes.plane(self, pair: Int) -> [Pair] { @by_pair[pair][@first..@first + @size] }

// Some samples, with sixteen in view at a time.
pub type Columns { a: [Pair], b: [Pair], c: [Pair] }

pub spec fn Columns.sample(self, at: Int) -> Vector {
  opaque

  unpacked(@a.get(at) else 0, @b.get(at) else 0, @c.get(at) else 0)
}

// The first of the `count` views has sample `from` in its first lane, the next sample in the
// second, and so on, and each view moves on by one. Lanes that are before the first sample or after
// the last hold readings that mean nothing.
pub inline fn Planes.columns(self, from: Int, count: Size) -> Columns {
  claim every at in 0..count + lanes - 1 { result.sample(at) == @sample(from + at) }

  start = @first + from
  Columns {
    a: @by_pair[0][start..][..count + lanes - 1],
    b: @by_pair[1][start..][..count + lanes - 1],
    c: @by_pair[2][start..][..count + lanes - 1],
  }
}

pub inline fn Columns.get(self, at: Size) -> Frame {
  claim every k in 0..lanes { lane_of(result, k) == @sample(at + k) }

  [row_of(column_at(@a, at)), row_of(column_at(@b, at)), row_of(column_at(@c, at))]
}

// Returns one pair of channels of sixteen samples. Any outside the planes mean nothing.
pub inline fn Planes.column(self, pair: Int, at: Int) -> Pairs {
  claim 0 <= pair < pairs and every k in 0..lanes { result[k] == @pair_at(pair, at + k) }

  column_at(@by_pair[pair], @first + at)
}

// The same, but `at` can be any distance past the last sample.
pub inline fn Planes.far_column(self, pair: Int, at: Size) -> Pairs {
  claim 0 <= pair < pairs and every k in 0..lanes { result[k] == @pair_at(pair, at + k) }

  column_at(@by_pair[pair], min(@first + at, Size(@by_pair[pair].size - margin)))
}

// Lane k gets sample `at + k`.
pub inline fn Planes.frame(self, at: Int) -> Frame {
  claim every k in 0..lanes { lane_of(result, k) == @sample(at + k) }

  frame_of(pair => row_of(@column(pair, at)))
}

inline fn column_at(plane: [Pair], at: Size) -> Pairs {
  require at + lanes <= plane.size
  claim every k in 0..lanes { result[k] == plane[at + k] }

  var column: Pairs = [0; lanes]
  for k in 0..lanes { column[k] = plane[at + k] }
  column
}
