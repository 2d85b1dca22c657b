// Lower bounds on a window's warping cost, cheapest first. A window whose bound is over the limit
// can't be a hit, so it needn't be warped.
import ./envelope { Span, blank_span, each_span }
import ./lanes { Costs, Frame, Mask, cost_between, no_costs, plus, within }

// Every path pairs the two first samples, and the two last ones.
pub inline fn endpoint_bound(first: Frame, last: Frame, example: [Frame]) -> Costs {
  require example.size >= 2

  plus(cost_between(first, example[0]), cost_between(last, example[example.size - 1]))
}

// A place at which to compare a window with the example's envelope.
pub data Probe { at: Size, span: Span }

// Returns a probe for each sample. Those that are likeliest to remove a window come first, which
// are the ones where even the envelope is far from the mean.
pub fn probes_for(example: [Frame], band: Size) -> List<Probe> {
  var probes = List<Probe>(), suffixes = List.filled(2 * band + 1, blank_span)
  each_span(example, band, edit suffixes, (at, span) => probes.push(Probe { at: Size(at), span }))
  probes.sort_by(probe => -probe.span.cost_to(blank_span.low)[0])
  probes
}

const probes_between_checks = 8

// Every path pairs each of the window's samples with something in the example's envelope there.
//
// Returns the lanes of `alive` that are within the limit, and stops as soon as there are none. The
// window is normalised on the way, so most of it usually never is. If any lane is left, `window`
// has all of its levels, and `floors` all of the bound's terms.
pub inline fn within_example_envelope(
  probes: [Probe],
  alive: Mask,
  limit: i32,
  edit window: [Frame],
  edit floors: [Costs],
  levels: fn(Size) -> Frame,
) -> Mask {
  var bound = no_costs, left = alive
  for batch in probes.chunks(probes_between_checks) {
    for probe in batch {
      frame = levels(probe.at)
      window[probe.at] = frame
      floor = probe.span.cost_to(frame)
      floors[probe.at] = floor
      bound = plus(bound, floor)
    }

    left &= within(bound, limit)
    if left == 0 { break }
  }

  left
}

// Likewise, every path pairs each of the example's samples with something in the window's envelope.
pub simd fn window_envelope_bound(
  window: [Frame],
  example: [Frame],
  band: Size,
  edit suffixes: [Span],
  edit floors: [Costs],
) -> Costs {
  var bound = no_costs
  each_span(window, band, edit suffixes, (at, span) => {
    floor = span.cost_to(example[at])
    floors[at] = floor
    bound = plus(bound, floor)
  })

  bound
}
