// Slides the example along some samples, and finds every window that's within the threshold.
part proofs/scan

import ./batch { Batch, Candidate, are_true }
import ./bounds { endpoint_bound, warping_of, window_envelope_bound, within_example_envelope }
import ./distance { Distance, cost_limit, distance_of }
import ./envelope { RowSpan, blank_span }
import ./example { Example }
import ./lanes {
  Costs, Frame, Mask, are_normal, blank_frame, common, has_lane, lanes, no_costs, series_of,
  take_lane, within, without,
}
import ./model { is_distance, is_moving, levels_of, scaling_of }
import ./near_miss { run_to_the_end }
import ./peaks { Peak, are_separate, peaks_of, within_peaks }
import ./planes { Planes }
import ./quick_warp { quick_warp }
import ./screen { Screen }
import ./sums { Length }

// `band` is how many samples a window may run ahead of the example, or behind it.
pub data Tolerance { band: Size, threshold: Distance }

// An exhaustive search warps every moving window in full. It finds the same hits, more slowly.
pub type Method = pruned | exhaustive

// An example that's ready to be searched for.
pub type Query {
  pub readonly length: Length,
  example: Example,
  screen: Screen,
  peaks: List<Peak>,
  limit: i32,
  method: Method,
}
  claim @length == @example.length, are_separate(@peaks)

// Returns none if the example is motionless.
pub fn Query.new(planes: Planes, tolerance: Tolerance, method: Method = :pruned) -> Query? {
  claim (result is none) == not is_moving(planes.window(0, planes.size))
  claim if result is some(query) {
    query.length == planes.size
      and query.example.series == levels_of(planes.window(0, planes.size))
      and query.example.band == tolerance.band
      and query.limit == 64 * tolerance.threshold * tolerance.threshold
      and query.method == method
  }

  example = try Example.new(planes, tolerance.band)
  Query {
    length: example.length,
    limit: cost_limit(tolerance.threshold),
    method,
    screen: Screen.new(example),
    peaks: peaks_of(example),
    example,
  }
}

// A moving window that's within the threshold of one example.
pub data Hit { start: Size, distance: Distance }

spec fn Query.cost_at(self, planes: Planes, start: Int) -> Int {
  @example.warping(levels_of(planes.window(start, @length))).cost()
}

// What fully warping a window says of it. That depends on nothing but its own samples.
spec fn Query.is_hit(self, planes: Planes, start: Int) -> Bool {
  is_moving(planes.window(start, @length)) and @cost_at(planes, start) <= @limit
}

spec fn Query.are_hits(self, hits: [Hit], planes: Planes, origin: Int) -> Bool {
  every hit in hits {
    0 <= hit.start - origin <= planes.size - @length
      and @is_hit(planes, hit.start - origin)
      and is_distance(hit.distance, @cost_at(planes, hit.start - origin))
  }
}

spec fn has_hit(hits: [Hit], start: Int) -> Bool {
  any hit in hits { hit.start == start }
}

// What became of a window, in the order of the stages.
pub type Fate =
  | motionless
  | endpoints
  | example_envelope
  | window_envelope
  | abandoned
  | too_far
  | hit

// How many windows met each fate.
pub type Tally { counts: [Int; Fate.all.size] }

pub fn Tally.new() -> Tally { Tally { counts: [0; Fate.all.size] } }

pub fn Tally.count(self, fate: Fate) -> Int { @counts[Int(fate)] }

pub fn Tally.windows(self) -> Int { @counts.sum() }

pub fn Tally.add(edit self, other: Tally) {
  for at, count in other.counts { @counts[at] += count }
}

// Counts the lanes that a stage has removed, and returns those that go on.
inline fn Tally.sift(edit self, fate: Fate, alive: Mask, passed: Mask) -> Mask {
  claim result == common(alive, passed)

  @counts[Int(fate)] += without(alive, passed).count_ones()
  common(alive, passed)
}

// What a scan for one example found. The hits are in order of their starts.
pub data Findings { hits: List<Hit>, tally: Tally }

// The work on one stretch of samples. `window`, `spans` and `row` are space that each batch
// uses in turn.
//
// Every hit passes the bound from its own envelope, so that stage is put off until a window is
// known to be a miss. Until then it isn't counted. The warp would abandon the `far_misses`, and may
// not abandon the `near_misses`.
type Scan {
  query: read Query,
  planes: read Planes,
  tally: Tally = Tally.new(),
  far_misses: List<Candidate> = [],
  near_misses: List<Candidate> = [],
  window: List<Frame>,
  spans: List<RowSpan>,
  row: List<Costs>,
}
  claim are_true(@far_misses, @planes, @query.length),
    are_true(@near_misses, @planes, @query.length)
  claim @window.size == @query.length
  claim every method {
    identical(@query, old @query) and identical(@planes, old @planes)
  }

fn Scan.new(query: Query, planes: Planes) -> Scan {
  claim identical(result.query, query), identical(result.planes, planes)

  Scan {
    query,
    planes,
    window: List.filled(query.length, blank_frame),
    spans: List.filled(2 * query.example.band + 1, blank_span),
    row: List.filled(query.length + 1, no_costs),
  }
}

// Judges every window that fits in `planes`, which begin at sample `origin` of their session.
pub fn Query.scan(self, planes: Planes, origin: Size) -> Findings {
  // Every hit is a moving window within the threshold, at the distance that a full warp gives.
  claim @are_hits(result.hits, planes, origin)

  // No stage after the screen loses one.
  claim every start in 0..planes.size - @length + 1 {
    if @is_hit(planes, start)
        and (@method is :exhaustive or @screen.run(planes, @example, @limit).starts.has(start)) {
      has_hit(result.hits, origin + start)
    }
  }

  if planes.size < @length { return Findings { hits: [], tally: Tally.new() } }

  var scan = Scan.new(self, planes)
  starts = match @method {
    :pruned => scan.screen()
    :exhaustive => List.filled_by(planes.size - @length + 1, start => Size(start))
  }

  candidates = scan.bound(starts)
  hits = scan.warp(candidates, origin)
  scan.count_misses()
  Findings { hits, tally: scan.tally }
}

// Returns the starts of the windows that the screen doesn't settle.
fn Scan.screen(edit self) -> List<Size> {
  claim every start in result { start + @query.length <= @planes.size }
  claim result == @query.screen.run(@planes, @query.example, @query.limit).starts

  screened = @query.screen.run(@planes, @query.example, @query.limit)
  @tally.counts[Int(Fate.motionless)] += screened.settled - screened.moving
  @tally.counts[Int(Fate.endpoints)] += screened.moving - screened.near
  @tally.counts[Int(Fate.example_envelope)] += screened.near
  take screened.starts
}

// Returns the windows that no bound rules out, of those with these starts.
simd fn Scan.bound(edit self, starts: [Size]) -> List<Candidate> {
  proved require every start in starts { start + @query.length <= @planes.size }
  claim are_true(result, @planes, @query.length)
  claim @query.keeps(starts, starts.size, result, @planes)

  var candidates = List<Candidate>()
  candidates.reserve_exact(starts.size)
  for number in 0..starts.size.ceil_div(lanes) {
    invariant @query.keeps(starts, number * lanes, candidates, @planes)

    first = number * lanes
    @bound_batch(starts[first..min(first + lanes, starts.size)], edit candidates)
    if @has_enough_misses() { @count_misses() }
  }

  candidates
}

inline fn Scan.bound_batch(edit self, starts: [Size], edit candidates: List<Candidate>) {
  proved require are_true(candidates, @planes, @query.length)
  proved require every start in starts { start + @query.length <= @planes.size }
  claim are_true(candidates, @planes, @query.length)
  claim every candidate in old candidates { candidates.has(candidate) }
  claim @query.keeps(starts, starts.size, candidates, @planes)

  batch = Batch.starting_at(@planes, starts, @query.length)
  var alive = @tally.sift(:motionless, batch.occupied, batch.scales.moving())
  var missed: Mask = 0
  if alive != 0 and @query.method is :pruned { (alive, missed) = @prune(batch, alive) }

  add_candidates(edit candidates, batch, starts, alive)
  add_candidates(edit @far_misses, batch, starts, missed)
}

// Adds the batch's windows that are in the chosen lanes.
inline fn add_candidates(
  edit candidates: List<Candidate>,
  batch: Batch,
  starts: [Size],
  chosen: Mask,
) {
  proved require chosen < 1 << lanes
  claim every candidate in old candidates { candidates.has(candidate) }
  claim every k in 0..min(starts.size, lanes) {
    if has_lane(chosen, k) { has_candidate(candidates, starts[k]) }
  }

  claim every candidate in candidates {
    (old candidates).has(candidate) or any k in 0..min(starts.size, lanes) {
      has_lane(chosen, k)
        and candidate.start == starts[k]
        and candidate.scale.scaling() == batch.scales.lane(k)
    }
  }

  var left = chosen
  while left != 0 {
    invariant every k in 0..min(starts.size, lanes) {
      if has_lane(chosen, k) { has_lane(left, k) or has_candidate(candidates, starts[k]) }
    }

    invariant left <= chosen,
      every k in 0..lanes {
        if has_lane(left, k) { has_lane(chosen, k) }
      }

    lane = take_lane(edit left)
    candidates.push(Candidate { start: starts[lane], scale: batch.scales.get(lane) })
  }
}

// Returns the lanes that no bound rules out, and the far misses that are still to be counted.
inline fn Scan.prune(edit self, batch: Batch, moving: Mask) -> (Mask, Mask) {
  proved require batch.suits(@query.length)
  claim result.0 <= moving, result.1 <= moving
  claim every k in 0..lanes {
    if has_lane(moving, k) and warping_of(batch, @query.example, k).cost() <= @query.limit {
      has_lane(result.0, k)
    }
  }

  claim every k in 0..lanes {
    if has_lane(result.0, k) or has_lane(result.1, k) { has_lane(moving, k) }
  }

  example = @query.example
  limit = @query.limit

  ends = endpoint_bound(batch, example)
  var alive = @tally.sift(:endpoints, moving, within(ends, limit))
  if alive == 0 { return (0, 0) }

  passed = within_example_envelope(batch, example, alive, limit, edit @window)
  alive = @tally.sift(:example_envelope, alive, passed)
  if alive == 0 { return (0, 0) }

  likely = common(alive, within_peaks(@window, example, @query.peaks, alive, limit))
  missed = without(alive, likely)
  if missed.count_ones() < many_misses { return (likely, missed) }
  (@tally.sift(:abandoned, @sift_by_own_envelope(alive), likely), 0)
}

// With this many misses in a batch, it's quicker to count them while their levels are at hand.
const many_misses = 10

inline fn Scan.sift_by_own_envelope(edit self, alive: Mask) -> Mask {
  proved require are_normal(@window)
  claim every k in 0..lanes {
    if has_lane(alive, k)
        and @query.example.warping(series_of(old @window, k)).cost() <= @query.limit {
      has_lane(result, k)
    }
  }

  claim @window == old @window

  bound = window_envelope_bound(@window, @query.example, edit @spans)
  @tally.sift(:window_envelope, alive, within(bound, @query.limit))
}

// Returns the candidates that are hits.
simd fn Scan.warp(edit self, candidates: [Candidate], origin: Size) -> List<Hit> {
  proved require are_true(candidates, @planes, @query.length)
  claim @query.are_hits(result, @planes, origin)
  claim @query.finds(candidates, candidates.size, result, @planes, origin)

  var hits = List<Hit>()
  hits.reserve_exact(candidates.size)
  for number in 0..candidates.size.ceil_div(lanes) {
    invariant @query.finds(candidates, number * lanes, hits, @planes, origin)

    first = number * lanes
    @warp_batch(candidates[first..min(first + lanes, candidates.size)], origin, edit hits)
    if @has_enough_misses() { @count_misses() }
  }

  hits.shrink_to_fit()
  hits
}

inline fn Scan.warp_batch(edit self, group: [Candidate], origin: Size, edit hits: List<Hit>) {
  proved require are_true(group, @planes, @query.length), @query.are_hits(hits, @planes, origin)
  claim @query.are_hits(hits, @planes, origin), every hit in old hits { hits.has(hit) }
  claim @query.finds(group, group.size, hits, @planes, origin)

  is_pruned = @query.method is :pruned
  abandon_above = if is_pruned { @query.limit } else { i32.max_value() }
  batch = Batch.of(@planes, group, proof_only(@query.length))
  batch.write_window(edit @window)
  warped = quick_warp(@window, @query.example, batch.occupied, abandon_above, edit @row)
  close = common(warped.finished, within(warped.costs, @query.limit))
  prove every k in 0..group.size {
    has_lane(close, k) == @query.is_hit(@planes, group[k].start)
      and if has_lane(close, k) { warped.costs[k] == @query.cost_at(@planes, group[k].start) }
  }

  _ = @tally.sift(:hit, close, 0)
  add_hits(edit hits, group, close, warped.costs, origin)
  if is_pruned {
    add_misses(edit @far_misses, group, without(batch.occupied, warped.finished))
    add_misses(edit @near_misses, group, without(warped.finished, close))
  } else {
    _ = @tally.sift(:too_far, batch.occupied, close)
  }
}

inline fn add_misses(edit misses: List<Candidate>, group: [Candidate], chosen: Mask) {
  proved require chosen < 1 << lanes
  claim every miss in misses { (old misses).has(miss) or group.has(miss) }

  var left = chosen
  while left != 0 { misses.push(group[take_lane(edit left)]) }
}

inline fn add_hits(
  edit hits: List<Hit>,
  group: [Candidate],
  chosen: Mask,
  costs: Costs,
  origin: Size,
) {
  proved require chosen < 1 << lanes
  claim every hit in old hits { hits.has(hit) }
  claim every k in 0..min(group.size, lanes) {
    if has_lane(chosen, k) { has_hit(hits, origin + group[k].start) }
  }

  claim every hit in hits {
    (old hits).has(hit) or is_chosen(hit, group, chosen, costs, origin)
  }

  var left = chosen
  while left != 0 {
    invariant left <= chosen,
      every k in 0..lanes {
        if has_lane(left, k) { has_lane(chosen, k) }
      }

    invariant every k in 0..min(group.size, lanes) {
      if has_lane(chosen, k) { has_lane(left, k) or has_hit(hits, origin + group[k].start) }
    }

    lane = take_lane(edit left)
    hits.push(Hit { start: origin + group[lane].start, distance: distance_of(costs[lane]) })
  }
}

// Fewer would leave more lanes empty, and more would only take memory.
const most_waiting_misses = 32 * lanes

inline fn Scan.has_enough_misses(self) -> Bool {
  @far_misses.size + @near_misses.size >= most_waiting_misses
}

// Counts each miss at the first stage that rules it out.
simd fn Scan.count_misses(edit self) {
  (far_misses, near_misses) = (replace(edit @far_misses, []), replace(edit @near_misses, []))
  for group in far_misses.chunks(lanes) {
    batch = Batch.of(@planes, group, proof_only(@query.length))
    batch.write_window(edit @window)
    _ = @tally.sift(:abandoned, @sift_by_own_envelope(batch.occupied), 0)
  }

  // Only the slow warp can tell whether these are abandoned.
  for group in near_misses.chunks(lanes) {
    batch = Batch.of(@planes, group, proof_only(@query.length))
    batch.write_window(edit @window)
    alive = @sift_by_own_envelope(batch.occupied)
    finished = run_to_the_end(@window, @query.example, alive, @query.limit, edit @spans, edit @row)
    _ = @tally.sift(:too_far, @tally.sift(:abandoned, alive, finished), 0)
  }
}
