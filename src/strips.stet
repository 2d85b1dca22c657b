// Sixteen far-apart strips of a recording, one in each lane. A window's running sums then slide in
// all of them at once, with no work across lanes.
import ./lanes { Frame, Pairs, blank_frame, frame_of, lanes, pairs, row_of }
import ./planes { Planes }

// Lane k's strip begins at sample `k * stride`. `ring` has the latest of the `loaded` frames.
pub type Strips { planes: read Planes, stride: Size, ring: List<Frame>, loaded: Size = 0 }
  where ring.size > 0 and ring.size % lanes == 0

// At least `span` frames, up to the one that was last asked for, can be read at any time.
pub fn Strips.new(planes: Planes, stride: Size, span: Size) -> Strips {
  Strips { planes, stride, ring: List.filled((span + lanes).round_up(lanes), blank_frame) }
}

// Loads the frames before `end`. Past the last sample, they hold readings that mean nothing.
pub simd fn Strips.load(edit self, end: Size) {
  while @loaded < end {
    edit square = @ring[@loaded % @ring.size..][..lanes]
    for pair in 0..pairs {
      var columns: [Pairs; lanes] = [[0; lanes]; lanes]
      for strip in 0..lanes {
        columns[strip] = @planes.column(pair, min(strip * @stride + @loaded, @planes.size))
      }

      for at in 0..lanes {
        var across: Pairs = [0; lanes]
        for strip in 0..lanes { across[strip] = columns[strip][at] }
        square[at][pair] = row_of(across)
      }
    }

    @loaded += lanes
  }
}

// Reads the strips' frames in order.
pub type Cursor { slot: Size }

pub inline fn Strips.cursor(self, at: Size) -> Cursor { Cursor { slot: at % @ring.size } }

pub inline fn Strips.next(self, edit cursor: Cursor) -> Frame {
  slot = cursor.slot
  cursor.slot = if slot + 1 == @ring.size { 0 } else { slot + 1 }
  frame_of(pair => @ring[slot][pair])
}
