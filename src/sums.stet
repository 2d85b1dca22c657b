// The running sums of sliding windows. They're integers, so no error builds up as they slide.
import ./lanes { Costs, Frame, Pair, differences, first_of, frame_of, lanes, no_costs, pairs }
import ./lanes { minus, pair_of, plus, products, row_of, row_products, second_of }
import ./motion { channels }
import ./planes { Planes }

// The longest window is a minute, which is the shortest session. Its energy is then shared by
// 36,000 levels, and rounding more of them than that would blur the distances.
pub const max_length = 6000

pub type Length = Int where 2 <= it <= max_length

// A number for each channel of each lane. The longest window's totals need 28 bits.
pub type Totals = [Costs; channels]

pub inline fn totals_of(channel: fn(Int) -> Costs) -> Totals {
  [channel(0), channel(1), channel(2), channel(3), channel(4), channel(5)]
}

// Multiplying a pair by 1 and 0 picks out a channel and adds it, in one instruction.
pub inline fn add_frame(totals: Totals, frame: Frame) -> Totals {
  totals_of(channel => {
    picker = if channel % 2 == 0 { pair_of(1, 0) } else { pair_of(0, 1) }
    row_products(totals[channel], frame[channel / 2], row_of([picker; lanes]))
  })
}

// A sample's power is the sum of its squares, which fits in 31 bits.
pub inline fn power_of(frame: Frame) -> Costs { products(no_costs, frame, frame) }

// The sums of each lane's window. Its squares add up to `high` * 2^16 + `low`.
pub data Sums { totals: Totals, high: Costs, low: Costs }

pub inline fn Sums.new() -> Sums {
  Sums { totals: totals_of(_ => no_costs), high: no_costs, low: no_costs }
}

// Adds readings, or the differences of readings. It can be called 2^15 times between carries.
pub inline fn Sums.add(edit self, readings: Frame, power: Costs) {
  totals = add_frame(@totals, readings)
  for channel in 0..channels { @totals[channel] = totals[channel] }
  for k in 0..lanes {
    @high[k] = @high[k] +% (power[k] >> 16)
    @low[k] = @low[k] +% (power[k] & 0xffff)
  }
}

pub inline fn Sums.carry(edit self) {
  for k in 0..lanes {
    @high[k] += @low[k] >> 16
    @low[k] &= 0xffff
  }
}

// Applies `f` to each of the sums and the same one of `other`.
pub inline fn Sums.zip(self, other: Sums, f: fn(Costs, Costs) -> Costs) -> Sums {
  Sums {
    totals: totals_of(channel => f(@totals[channel], other.totals[channel])),
    high: f(@high, other.high),
    low: f(@low, other.low),
  }
}

// Lane k gets the window that starts at sample `first + k`, wherever that fits in the planes.
pub simd fn Sums.of_windows(planes: Planes, first: Int, length: Length) -> Sums {
  require -lanes < first, first + length <= planes.size
  tested claim every k in max(-first, 0)..min(planes.size - length - first + 1, lanes) {
    result.are_true_of(k, planes, first + k, length)
  }

  // The window before the first is added up sixteen samples at a time.
  var before = Sums.new()
  for at in 0..length by lanes {
    count = i32(min(length - at, lanes))
    frame = frame_of(pair => {
      var column = planes.column(pair, first - 1 + at)
      for k in 0..lanes {
        column[k] = if i32(k) < count { column[k] } else { 0 }
      }

      row_of(column)
    })

    before.add(frame, power_of(frame))
  }

  // Each lane's window is then the one before it, slid on by a sample.
  leaving = frame_of(pair => row_of(planes.column(pair, first - 1)))
  entering = frame_of(pair => row_of(planes.column(pair, first - 1 + length)))
  var slides = Sums.new()
  slides.add(differences(entering, leaving), minus(power_of(entering), power_of(leaving)))
  before.zip(slides, (parts, changes) => plus(total_in_every_lane(parts), running_totals(changes)))
}

inline fn total_in_every_lane(parts: Costs) -> Costs {
  var totals = parts
  for step in 0..4 {
    var partners = no_costs
    for k in 0..lanes { partners[k] = totals[k ^ (1 << step)] }
    totals = plus(totals, partners)
  }

  totals
}

inline fn running_totals(changes: Costs) -> Costs {
  var totals = changes
  for step in 0..4 {
    var earlier = no_costs
    for k in 0..lanes {
      earlier[k] = if k >= 1 << step { totals[max(k - (1 << step), 0)] } else { 0 }
    }

    totals = plus(totals, earlier)
  }

  totals
}

spec fn Sums.are_true_of(self, lane: Int, planes: Planes, start: Int, length: Int) -> Bool {
  (every pair in 0..pairs {
    @totals[2 * pair][lane]
        == planes.plane(pair)[start..start + length].sum(both => Int(first_of(both)))
      and @totals[2 * pair + 1][lane]
        == planes.plane(pair)[start..start + length].sum(both => Int(second_of(both)))
  })
    and Int(@high[lane]) * 65_536 + @low[lane]
      == [0, 1, 2].sum(pair => squares_of(planes.plane(pair)[start..start + length]))
}

spec fn squares_of(plane: [Pair]) -> Int {
  plane.sum(both => Int(first_of(both)).pow(2) + Int(second_of(both)).pow(2))
}
