// Sixteen far-apart strips of a recording, one in each lane. A window's running sums then slide in
// all of them at once, with no work across lanes.
import ./lanes { Costs, Frame, Pairs, blank_frame, differences, first_of, lanes, no_costs, pairs }
import ./lanes { pairs_of, row_of, second_of }
import ./motion { channels }
import ./planes { Planes }

// Lane k's strip begins at sample `k * stride`. `ring` has the latest of the `loaded` frames.
pub type Strips { planes: read Planes, stride: Size, ring: List<Frame>, loaded: Size = 0 }
  where ring.size > 0 and ring.size % lanes == 0

// At least `span` frames, up to the one that was last asked for, can be read at any time.
pub fn Strips.new(planes: Planes, stride: Size, span: Size) -> Strips {
  Strips { planes, stride, ring: List.filled((span + lanes).round_up(lanes), blank_frame) }
}

// Loads the frames before `end`. Past the last sample, they hold readings that mean nothing.
pub simd fn Strips.load(edit self, end: Size) {
  while @loaded < end {
    edit square = @ring[@loaded % @ring.size..][..lanes]
    for pair in 0..pairs {
      var columns: [Pairs; lanes] = [[0; lanes]; lanes]
      for strip in 0..lanes {
        columns[strip] = @planes.column(pair, strip * @stride + @loaded)
      }

      for at in 0..lanes {
        var across: Pairs = [0; lanes]
        for strip in 0..lanes { across[strip] = columns[strip][at] }
        square[at][pair] = row_of(across)
      }
    }

    @loaded += lanes
  }
}

// Reads the strips' frames in order.
pub type Cursor { slot: Size }

pub inline fn Strips.cursor(self, at: Size) -> Cursor { Cursor { slot: at % @ring.size } }

pub inline fn Strips.next(self, edit cursor: Cursor) -> Frame {
  slot = cursor.slot
  cursor.slot = if slot + 1 == @ring.size { 0 } else { slot + 1 }
  @ring[slot]
}

// A number for each channel of each lane.
pub type Totals = [Costs; channels]

pub const no_totals: Totals = [no_costs; channels]

pub inline fn add_frame(totals: Totals, frame: Frame) -> Totals {
  var sums = totals
  for pair in 0..pairs {
    column = pairs_of(frame[pair])
    for k in 0..lanes {
      sums[2 * pair][k] = sums[2 * pair][k] +% first_of(column[k])
      sums[2 * pair + 1][k] = sums[2 * pair + 1][k] +% second_of(column[k])
    }
  }

  sums
}

// The exact running sums of each lane's window. Its squares add up to `high` * 2^16 + `low`.
pub data Running { totals: Totals = no_totals, high: Costs = no_costs, low: Costs = no_costs }

// A sample's power is the sum of its squares. `low` can take 2^15 slides between carries.
pub inline fn Running.slide(edit self, entering: Frame, leaving: Frame, power_gained: Costs) {
  @totals = add_frame(@totals, differences(entering, leaving))
  for k in 0..lanes {
    @high[k] = @high[k] +% (power_gained[k] >> 16)
    @low[k] = @low[k] +% (power_gained[k] & 0xffff)
  }
}

pub inline fn Running.carry(edit self) {
  for k in 0..lanes {
    @high[k] = @high[k] +% (@low[k] >> 16)
    @low[k] &= 0xffff
  }
}
