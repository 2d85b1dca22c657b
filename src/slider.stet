// Slides a window along each of the strips, and keeps its running sums.
import ./lanes { Costs, Frame, blank_frame, differences, lane_of, lanes, minus, no_costs }
import ./model { energy_for, moments_give_scaling, no_moments }
import ./planes { Planes, moments_are_the_windows, moments_slide }
import ./strips { Cursor, Strips, is_frame }
import ./sums { Length, Sums, power_of }

// The first and last samples of each lane's window. Each power is a sample's squares.
pub data Ends { first: Frame, last: Frame, first_power: Costs, last_power: Costs }

pub spec fn Ends.are_readings(self) -> Bool {
  every k in 0..lanes {
    (first, last) = (lane_of(@first, k).moments(), lane_of(@last, k).moments())
    first.suit(1)
      and last.suit(1)
      and @first_power[k] == first.power
      and @last_power[k] == last.power
  }
}

// Each slide adds a window's last sample, and takes away the one before its first, which is
// `leaving`.
pub type Slider {
  pub readonly sums: Sums,
  firsts: Cursor,
  lasts: Cursor,
  leaving: Frame = blank_frame,
  leaving_power: Costs = no_costs,
  length: ProofOnly<Length>,
  start: ProofOnly<Size> = proof_only(0),
}

// Whether the next slide gives the windows that begin at sample `start` of the strips.
pub spec fn Slider.follows(self, strips: Strips, length: Int, start: Int) -> Bool {
  @length == length
    and @start == start
    and @firsts.is_at(strips, start)
    and @lasts.is_at(strips, start + length - 1)
    and every k in 0..lanes {
      leaving = lane_of(@leaving, k).moments()
      leaving.suit(1)
        and @leaving_power[k] == leaving.power
        and @sums.lane(k)
          == leaving.plus(strips.planes.moments(k * strips.stride + start, length - 1))
    }
}

pub inline fn Slider.new(strips: Strips, length: Length) -> Slider {
  proved require strips.hold(0, length)
  claim result.follows(strips, length, 0)

  var sums = Sums.new(), lasts = strips.cursor(0)
  for at in 0..length - 1 {
    invariant lasts.is_at(strips, at), sums.has_uncarried(at)
    invariant every k in 0..lanes { sums.lane(k) == strips.planes.moments(k * strips.stride, at) }

    frame = strips.next(edit lasts)
    sums.add(frame, power_of(frame))
  }

  prove every k in 0..lanes { lane_of(blank_frame, k).moments() == no_moments() }
  Slider { sums, firsts: strips.cursor(0), lasts, length: proof_only(length) }
}

pub inline fn Slider.slide(edit self, strips: Strips) -> Ends {
  spec start = old @start
  proved require @follows(strips, @length, @start), strips.hold(@start, @start + @length)
  proved require @sums.has_uncarried(1 << 14)

  // However far it has come, the sums are exactly those of the samples in the window.
  claim every k in 0..lanes {
    @sums.lane(k) == strips.planes.moments(k * strips.stride + start, @length)
  }

  claim is_frame(result.first, strips.planes, strips.stride, start)
  claim is_frame(result.last, strips.planes, strips.stride, start + @length - 1)
  claim result.are_readings()
  claim every k in 0..lanes { energy_for(@sums.lane(k), @length) >= 0 } by {
    moments_are_the_windows(strips.planes, k * strips.stride + start, @length)
    moments_give_scaling(strips.planes.window(k * strips.stride + start, @length))
  }

  claim @follows(strips, old @length, start + 1)
  claim every k in 0..lanes { 0 <= @sums.low[k] - (old @sums).low[k] <= 0xffff }

  (first, last) = (strips.next(edit @firsts), strips.next(edit @lasts))
  proof unfold is_frame(first, strips.planes, strips.stride, start)
  proof unfold is_frame(last, strips.planes, strips.stride, start + @length - 1)
  (first_power, last_power) = (power_of(first), power_of(last))
  @sums.add(differences(last, @leaving), minus(last_power, @leaving_power))
  prove every k in 0..lanes {
    @sums.lane(k) == strips.planes.moments(k * strips.stride + start, @length)
  }

  prove every k in 0..lanes {
    @sums.lane(k) == lane_of(first, k)
      .moments()
      .plus(strips.planes.moments(k * strips.stride + start + 1, @length - 1))
  } by {
    moments_slide(strips.planes, k * strips.stride + start, @length - 1)
  }

  (@leaving, @leaving_power) = (first, first_power)
  @start = proof_only(@start + 1)
  Ends { first, last, first_power, last_power }
}

// This has to be called once in every 2^14 slides.
pub inline fn Slider.carry(edit self) {
  claim identical(self, Slider { ..old self, sums: @sums }), @sums.has_uncarried(1)
  claim every k in 0..lanes { @sums.lane(k) == (old @sums).lane(k) }

  @sums.carry()
}
