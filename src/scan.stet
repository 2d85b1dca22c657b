// Slides the example along some samples, and finds every window that's within the threshold.
import ./bounds {
  Probe, endpoint_bound, probes_for, window_envelope_bound, within_example_envelope,
}
import ./distance { Distance, cost_limit, distance_of }
import ./envelope { Span, blank_span }
import ./lanes { Costs, Frame, Mask, blank_frame, lanes, no_costs, spread_first_lane, within }
import ./normalise { Scales, Sums }
import ./planes { Planes }
import ./sums { Length, Window }
import ./warp { Floors, warp }

// `band` is how many samples a window may run ahead of the example, or behind it.
pub data Tolerance { band: Size, threshold: Distance }

// An exhaustive search warps every moving window in full. It finds the same hits, more slowly.
pub type Method = pruned | exhaustive

// An example that's ready to be searched for.
pub type Query {
  pub readonly length: Length,
  pub readonly tolerance: Tolerance,
  method: Method,
  example: List<Frame>,
  probes: List<Probe>,
}

// Returns none if the example is motionless, since it then has no shape to look for.
pub fn Query.new(planes: Planes, tolerance: Tolerance, method: Method = :pruned) -> Query? {
  length = Length(planes.size)
  var sums = Sums.new()
  sums.set(0, Window.new(planes, 0, length))
  scales = sums.scales(length)
  if scales.moving == 0 { return none }

  example = List.filled_by(length, at => spread_first_lane(scales.levels(planes.frame(at))))
  Query { length, tolerance, method, probes: probes_for(example, tolerance.band), example }
}

pub data Hit { start: Size, distance: Distance }

// What became of a window, in the order of the stages.
pub type Fate =
  | motionless
  | endpoints
  | example_envelope
  | window_envelope
  | abandoned
  | too_far
  | hit

// How many windows met each fate.
pub type Tally { counts: [Int; Fate.all.size] }

pub fn Tally.new() -> Tally { Tally { counts: [0; Fate.all.size] } }

pub fn Tally.count(self, fate: Fate) -> Int { @counts[Int(fate)] }

pub fn Tally.windows(self) -> Int { @counts.sum() }

pub fn Tally.add(edit self, other: Tally) {
  for at, count in other.counts { @counts[at] += count }
}

// Counts the lanes that a stage has removed, and returns those that go on.
inline fn Tally.sift(edit self, fate: Fate, alive: Mask, passed: Mask) -> Mask {
  @counts[Int(fate)] += (alive & ~passed).count_ones()
  alive & passed
}

// The hits are in order of their starts.
pub data Findings { hits: List<Hit>, tally: Tally }

// Space that each group of windows uses in turn.
type Scratch { window: List<Frame>, suffixes: List<Span>, floors: Floors, row: List<Costs> }

// Sixteen windows, of which the first starts at sample `first` of the planes.
type Group { planes: read Planes, first: Size, scales: read Scales }

inline fn Group.levels(self, at: Size) -> Frame { @scales.levels(@planes.frame(@first + at)) }

// Returns the lanes that no bound rules out. If there are any, the scratch space has their levels
// and floors.
inline fn Query.prune(
  self,
  group: Group,
  moving: Mask,
  edit scratch: Scratch,
  edit tally: Tally,
) -> Mask {
  limit = cost_limit(@tolerance.threshold)

  ends = endpoint_bound(group.levels(0), group.levels(@length - 1), @example)
  var alive = tally.sift(:endpoints, moving, within(ends, limit))
  if alive == 0 { return 0 }

  passed = within_example_envelope(
    @probes,
    alive,
    limit,
    edit scratch.window,
    edit scratch.floors.window,
    at => group.levels(at),
  )
  alive = tally.sift(:example_envelope, alive, passed)
  if alive == 0 { return 0 }

  bound = window_envelope_bound(
    scratch.window,
    @example,
    @tolerance.band,
    edit scratch.suffixes,
    edit scratch.floors.example,
  )
  tally.sift(:window_envelope, alive, within(bound, limit))
}

// Judges every window that fits in `planes`, which begin at sample `origin` of their session.
pub simd fn Query.scan(self, planes: Planes, origin: Size) -> Findings {
  var findings = Findings { hits: [], tally: Tally.new() }
  if planes.size < @length { return findings }

  limit = cost_limit(@tolerance.threshold)
  abandon_above = if @method is :pruned { limit } else { i32.max_value() }
  window_count = planes.size - @length + 1
  var window = Window.new(planes, 0, @length)
  var scratch = Scratch {
    window: List.filled(@length, blank_frame),
    suffixes: List.filled(2 * @tolerance.band + 1, blank_span),
    floors: Floors.new(@length),
    row: List.filled(@length + 1, no_costs),
  }

  for first in 0..window_count by lanes {
    var sums = Sums.new()
    count = min(lanes, window_count - first)
    for lane in 0..count {
      if first + lane > 0 { window.slide() }
      sums.set(lane, window)
    }

    scales = sums.scales(@length)
    var alive = findings.tally.sift(:motionless, (u32(1) << count) - 1, scales.moving)
    if alive == 0 { continue }

    group = Group { planes, first, scales }
    match @method {
      :pruned => alive = @prune(group, alive, edit scratch, edit findings.tally)
      :exhaustive => for at, edit frame in scratch.window { frame = group.levels(at) }
    }

    if alive == 0 { continue }
    warped = warp(
      scratch.window,
      @example,
      @tolerance.band,
      scratch.floors,
      alive,
      abandon_above,
      edit scratch.row,
    )
    alive = findings.tally.sift(:abandoned, alive, warped.finished)
    alive = findings.tally.sift(:too_far, alive, within(warped.costs, limit))

    _ = findings.tally.sift(:hit, alive, 0)
    for lane in 0..lanes {
      if (alive >> lane) & 1 == 1 {
        findings.hits.push(Hit {
          start: origin + first + lane,
          distance: distance_of(warped.costs[lane]),
        })
      }
    }
  }

  findings
}
