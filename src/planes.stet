// A stretch of a recording, in one list for each pair of channels, so that the same pair of
// sixteen neighbouring samples is a single load.
import ./layout { holds_readings }
import ./lanes { Pair, Pairs, first_of, lanes, pair_of, pairs, second_of }
import ./motion { Sample, block_readings, block_samples, max_reading }

// Each list has at least this many spare pairs before the first sample, and after the last.
const margin = lanes

// A Pair's type doesn't limit its readings, but the 16-bit arithmetic needs the sensor's range.
pub type Planes { pub readonly size: Size, first: Size, by_pair: [List<Pair>; pairs] }
  claim @by_pair.all(plane => plane.all(is_in_range))

fn is_in_range(both: Pair) -> Bool {
  first_of(both).abs() <= max_reading and second_of(both).abs() <= max_reading
}

// Takes whole blocks, and then gives the planes of some of their samples.
pub type Loader { by_pair: [List<Pair>; pairs] }
  claim @by_pair.all(plane => plane.all(is_in_range))

pub fn Loader.new(samples: Size) -> Loader {
  var loader = Loader { by_pair: [[], [], []] }
  for edit plane in loader.by_pair {
    plane.reserve_exact(samples + 2 * margin)
    plane.grow_by(margin, 0)
  }

  loader
}

// `bytes` are a block's readings, as an archive stores them.
pub simd fn Loader.add_block(edit self, bytes: [u8]) {
  require bytes.size == 2 * block_readings
  proved require holds_readings(bytes)

  start = @by_pair[0].size
  for edit plane in @by_pair { plane.grow_by(block_samples, 0) }
  split(bytes, edit @by_pair[0][start..], edit @by_pair[1][start..], edit @by_pair[2][start..])
}

inline fn split(bytes: [u8], edit a: [Pair], edit b: [Pair], edit c: [Pair]) {
  require bytes.size == 2 * block_readings
  require a.size == block_samples, b.size == block_samples, c.size == block_samples

  // The last sixteen samples overlap those before them.
  for step in 0..block_samples.ceil_div(lanes) {
    at = min(step * lanes, block_samples - lanes)
    var stored: [Pair; pairs * lanes] = [0; pairs * lanes]
    for k in 0..pairs * lanes { stored[k] = bytes.load_le32(4 * (pairs * at + k)) }
    for k in 0..lanes { a[at + k] = stored[pairs * k] }
    for k in 0..lanes { b[at + k] = stored[pairs * k + 1] }
    for k in 0..lanes { c[at + k] = stored[pairs * k + 2] }
  }
}

pub fn Loader.into_planes(take self, from: Size, to: Size) -> Planes {
  require from <= to, margin + to <= @by_pair[0].size

  for edit plane in @by_pair { plane.grow_by(margin, 0) }
  Planes { size: to - from, first: margin + from, by_pair: take @by_pair }
}

pub fn Planes.of(samples: [Sample]) -> Planes {
  var loader = Loader.new(samples.size)
  for pair, edit plane in loader.by_pair {
    for sample in samples { plane.push(pair_of(sample[2 * pair], sample[2 * pair + 1])) }
  }

  loader.into_planes(0, samples.size)
}

// Returns one pair of channels of every sample.
pub inline fn Planes.plane(self, pair: Int) -> [Pair] { @by_pair[pair][@first..@first + @size] }

// Some samples, with sixteen in view at a time.
pub type Columns { a: [Pair], b: [Pair], c: [Pair] }

// The first of the `count` views has sample `from` in its first lane, the next sample in the
// second, and so on, and each view moves on by one. Lanes that are before the first sample or after
// the last hold readings that mean nothing.
pub inline fn Planes.columns(self, from: Int, count: Size) -> Columns {
  start = @first + from
  Columns {
    a: @by_pair[0][start..][..count + lanes - 1],
    b: @by_pair[1][start..][..count + lanes - 1],
    c: @by_pair[2][start..][..count + lanes - 1],
  }
}

pub inline fn Columns.get(self, at: Size) -> [Pairs; pairs] {
  [column_at(@a, at), column_at(@b, at), column_at(@c, at)]
}

// Returns one pair of channels of sixteen samples. Any outside the planes mean nothing.
pub inline fn Planes.column(self, pair: Int, at: Int) -> Pairs {
  column_at(@by_pair[pair], @first + at)
}

inline fn column_at(plane: [Pair], at: Size) -> Pairs {
  require at + lanes <= plane.size

  var column: Pairs = [0; lanes]
  for k in 0..lanes { column[k] = plane[at + k] }
  column
}
