// Dynamic time warping in seven instructions a cell, where src/warp.stet takes eleven.
//
// A hit gets exactly the same cost here. But this looks only now and then at whether a window can
// be abandoned, so it can't always tell which stage a miss is to be counted at.
import ./example { Example }
import ./lanes { Costs, Frame, Mask, lanes, least, no_costs, plus, products, spread, within }
import ./warp { Warped }

// Nothing here caps a cost, so this says for which windows none can overflow.
//
// Any cell can be reached by pairing one series's first sample with up to `band` of the other's,
// and then stepping on in both. A pairing costs at most twice the powers of its two samples, and a
// series's powers add up to about 2^26. So with this limit, a cell costs under 2^30 + 2^29.
pub inline fn can_warp_quickly(first: Frame, example: Example, alive: Mask) -> Bool {
  most_power = i32((1 << 29) / (example.band + 1))
  example.columns[0].power <= most_power
    and alive & ~within(products(no_costs, first, first), most_power) == 0
}

const outside_band: Costs = [i32.max_value(); lanes]

const samples_between_checks = 16

// A lane that isn't finished is one that `warp` abandons. It may also abandon a finished one whose
// cost is over the limit. `row` is scratch space.
pub simd fn quick_warp(
  window: [Frame],
  example: Example,
  alive: Mask,
  limit: i32,
  edit row: [Costs],
) -> Warped {
  require window.size == example.length, row.size == example.length + 1

  // Every path pays at least once for the power of each of the window's samples. So those are
  // added up in `powers`, and only a step that stays on the same sample pays for it in `row`.
  // row[j + 1] + powers is the cost of the best path to the example's sample j and the window's
  // latest one.
  var finished = alive, powers = no_costs
  last = example.length - 1
  row[0] = no_costs
  row[1..min(example.band, last) + 2].fill(outside_band)
  for i, frame in window {
    power = products(no_costs, frame, frame)
    powers = plus(powers, power)

    (first, end) = (max(i - example.band, 0), min(i + example.band, last) + 1)
    if i + example.band <= last { row[end] = outside_band }
    var diagonal = copy row[first], staying = outside_band
    row[0] = outside_band
    columns = example.columns[first..end]
    edit cells = row[first + 1..end + 1]
    for j, column in columns {
      above = copy cells[j]
      step = products([column.power; lanes], frame, spread(column.doubled))
      cell = plus(least(least(above, diagonal), staying), step)
      cells[j] = cell
      staying = plus(cell, power)
      diagonal = above
    }

    if i == last - 1 or (i % samples_between_checks == samples_between_checks - 1 and i < last) {
      var best = outside_band
      for cell in cells { best = least(best, cell) }
      if i == last - 1 {
        best = plus(best, example.envelope[last].span().cost_to(window[last]))
      }

      finished &= within(plus(best, powers), limit)
      if finished == 0 { break }
    }
  }

  Warped { finished, costs: plus(row[example.length], powers) }
}
