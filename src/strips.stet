// Sixteen far-apart strips of a recording, one in each lane. A window's running sums then slide in
// all of them at once, with no work across lanes.
part proofs/strips

import ./lanes { Frame, Pairs, Row, blank_frame, first_of, frame_of, lane_of, lanes, pairs, row_of }
import ./lanes { second_of }
import ./planes { Planes }

// Lane k's strip begins at sample `k * stride`. `ring` has the latest of the `loaded` frames.
pub type Strips {
  pub readonly planes: read Planes,
  pub readonly stride: Size,
  pub readonly ring: List<Frame>,
  pub readonly loaded: Size = 0,
} where ring.size > 0 and ring.size % lanes == 0
  claim @loaded % lanes == 0
  claim every at in max(@loaded - @ring.size, 0)..@loaded {
    is_frame(@ring[slot_of(at, @ring.size)], @planes, @stride, at)
  }

// Whether each lane has sample `at` of its strip.
pub spec fn is_frame(frame: Frame, planes: Planes, stride: Int, at: Int) -> Bool {
  opaque
  every k in 0..lanes { lane_of(frame, k) == planes.sample(k * stride + at) }
}

spec fn is_row(row: Row, planes: Planes, pair: Int, stride: Int, at: Int) -> Bool {
  opaque

  require 0 <= pair < pairs

  every k in 0..lanes {
    both = planes.pair_at(pair, k * stride + at)
    row[2 * k] == first_of(both) and row[2 * k + 1] == second_of(both)
  }
}

pub spec fn slot_of(at: Int, size: Int) -> Int {
  opaque

  require size > 0
  claim 0 <= result < size

  at.floor_mod(size)
}

// Whether the frames from `from` up to `to` are loaded, and not yet overwritten.
pub spec fn Strips.hold(self, from: Int, to: Int) -> Bool {
  max(@loaded - @ring.size, 0) <= from and to <= @loaded
}

// At least `span` frames, up to the one that was last asked for, can be read at any time.
pub fn Strips.new(planes: Planes, stride: Size, span: Size) -> Strips {
  claim identical(result.planes, planes), result.stride == stride
  claim result.loaded == 0, result.ring.size >= span + lanes

  Strips { planes, stride, ring: List.filled((span + lanes).round_up(lanes), blank_frame) }
}

// Loads the frames before `end`. Past the last sample, they hold readings that mean nothing.
pub simd fn Strips.load(edit self, end: Size) {
  claim identical(@planes, old @planes), @stride == old @stride, @ring.size == old @ring.size
  claim end <= @loaded <= max(old @loaded, end + lanes - 1)

  while @loaded < end {
    slot = @loaded % @ring.size
    load_square(@planes, @stride, @loaded, edit @ring[slot..][..lanes])
    prove every at in max(@loaded + lanes - @ring.size, 0)..@loaded + lanes {
      is_frame(@ring[slot_of(at, @ring.size)], @planes, @stride, at)
    } by {
      slots_go_round(@loaded, at, @ring.size)
    }

    @loaded += lanes
  }
}

inline fn load_square(planes: Planes, stride: Size, first: Size, edit square: [Frame]) {
  require square.size == lanes
  claim every at in 0..lanes { is_frame(square[at], planes, stride, first + at) } by {
    rows_make_a_frame(square[at], planes, stride, first + at)
  }

  for pair in 0..pairs {
    invariant every at in 0..lanes {
      every done in 0..pair { is_row(square[at][done], planes, done, stride, first + at) }
    }

    var columns: [Pairs; lanes] = [[0; lanes]; lanes]
    for strip in 0..lanes {
      invariant every k in 0..strip {
        every at in 0..lanes {
          columns[k][at] == planes.pair_at(pair, k * stride + first + at)
        }
      }

      columns[strip] = planes.far_column(pair, strip * stride + first)
    }

    for at in 0..lanes {
      invariant every other in 0..lanes {
        every done in 0..pair {
          is_row(square[other][done], planes, done, stride, first + other)
        }
      }

      var across: Pairs = [0; lanes]
      for strip in 0..lanes { across[strip] = columns[strip][at] }
      square[at][pair] = row_of(across)
    }
  }
}

// Reads the strips' frames in order. `at` is the next one.
pub type Cursor { slot: Size, size: ProofOnly<Size>, at: ProofOnly<Size> }
  claim @size > 0 and @slot == slot_of(@at, @size)

pub spec fn Cursor.is_at(self, strips: Strips, at: Int) -> Bool {
  @size == strips.ring.size and @at == at
}

pub inline fn Strips.cursor(self, at: Size) -> Cursor {
  claim result.is_at(self, at)

  Cursor { slot: at % @ring.size, size: proof_only(@ring.size), at: proof_only(at) }
}

pub inline fn Strips.next(self, edit cursor: Cursor) -> Frame {
  proved require cursor.size == @ring.size, @hold(cursor.at, cursor.at + 1)
  claim is_frame(result, @planes, @stride, old cursor.at)
  claim cursor.is_at(self, old cursor.at + 1)

  slot = cursor.slot
  cursor.slot = if slot + 1 == @ring.size { 0 } else { slot + 1 }
  cursor.at = proof_only(cursor.at + 1)
  frame_of(pair => @ring[slot][pair])
}
