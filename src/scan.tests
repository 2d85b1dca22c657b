import random
import ./distance { max_distance }
import ./motion { Reading, Sample, max_reading }
import ./plain
import ./plain_simulator
import ./recordings { Stretch, near, recording }
import ./sums { max_length }

type ShortLength = Int where 2 <= it <= 12
type ShortBand = Int where 0 <= it <= 13

fn query_for(example: [Sample], band: Size, threshold: Distance) -> Query {
  Query.new(Planes.of(example), Tolerance { band, threshold }) else panic("the example has to move")
}

fn hits_of(
  samples: [Sample],
  example: [Sample],
  band: Size,
  threshold: Distance,
) -> List<(Int, Int)> {
  findings = query_for(example, band, threshold).scan(Planes.of(samples), 0)
  expect findings.tally.windows() == max(samples.size - example.size + 1, 0)
  expect findings.tally.count(:hit) == findings.hits.size
  exhaustive = Query.new(Planes.of(example), Tolerance { band, threshold }, :exhaustive)
  expect exhaustive.map(query => query.scan(Planes.of(samples), 0).hits) == findings.hits
  findings.hits.map(hit => (Int(hit.start), Int(hit.distance)))
}

// A rise and fall on one channel, with its top at `peak`.
fn bump(length: Int, peak: Int, height: Int) -> List<Sample> {
  List.filled_by(length, at => [Reading(height * max(4 - (at - peak).abs(), 0)), 0, 0, 0, 0, 0])
}

test "the hits are those from fully warping every window" (
  stretches: List<Stretch>,
  seed: u16,
  length: ShortLength,
  band: ShortBand,
  threshold: Distance,
) {
  samples = recording(stretches, seed)
  example = samples[..length]
  expect hits_of(samples, example, band, threshold) == plain.hits(samples, example, band, threshold)
}

// With no band, both envelope bounds equal the cost, so the slightest excess would lose a hit.
test "a window that's exactly at the threshold is kept" (
  stretches: List<Stretch>,
  seed: u16,
  length: ShortLength,
  band: ShortBand,
) {
  samples = recording(stretches.first_items(4), seed)
  example = samples[..length]
  all_hits = plain.hits(samples, example, band, max_distance)
  for (_, distance) in all_hits {
    expected = all_hits.filter(((_, other)) => other <= distance)
    expect hits_of(samples, example, band, Distance(distance)) == expected
  }
}

fn expect_plain_tally(samples: [Sample], example: [Sample], band: Size, threshold: Distance) {
  fates = List.filled_by(samples.size - example.size + 1, start => {
    plain.fate(samples[start..start + example.size], example, band, threshold)
  })

  tally = query_for(example, band, threshold).scan(Planes.of(samples), 0).tally
  for fate in Fate.all {
    expect tally.count(fate) == fates.count(name => name == fate.name)
  }
}

test "each stage removes the windows that its plain bound rules out" (
  stretches: List<Stretch>,
  seed: u16,
  length: ShortLength,
  band: ShortBand,
  tenths: u8,
) {
  samples = recording(stretches, seed)
  expect_plain_tally(samples, samples[..length], band, Int(tenths) % 12 * 100)
}

// The peaks rule out whole batches of noise, some of which is outside its own envelope as well.
test "a miss is counted at its plain stage, whether its batch has few misses or many" {
  set_time_limit(120s)
  samples = recording(List.filled(16, :jagged) + List.filled(8, :drifting), 1)
  var example = copy samples[20..52]
  for at in 0..example.size {
    if at % 8 > 1 { example[at] = [0; 6] }
  }

  expect_plain_tally(samples, example, 6, each(400, 500, 600, 700, 900))
}

test "misses that are counted partway through a long recording are counted once" {
  set_time_limit(120s)
  samples = recording(List.filled(500, :jagged), 2)
  tally = query_for(samples[..6], 5, 900).scan(Planes.of(samples), 0).tally
  expect tally.count(:abandoned) + tally.count(:too_far) > 2 * most_waiting_misses
  expect_plain_tally(samples, samples[..6], 5, 900)
}

// Each window that the screen settles has to be counted as the exact stages would count it.
// Returns how many it settled.
fn expect_exact_screen(samples: [Sample], query: Query) -> Int {
  planes = Planes.of(samples)
  var screened = Scan.new(query, planes), exact = Scan.new(query, planes)
  starts = screened.screen()
  settled = List
    .filled_by(samples.size - query.length + 1, start => Size(start))
    .filter(start => not starts.has(start))
  expect exact.bound(settled).is_empty()
  expect screened.tally == exact.tally
  settled.size
}

// A large offset leaves the floats few digits for the motion, and a faint recording is near the
// edge of being motionless.
type Distortion = plain | offset | faint | faint_and_offset

fn distorted(samples: [Sample], distortion: Distortion) -> List<Sample> {
  (divisor, offset) = match distortion {
    :plain => (1, 0)
    :offset => (2, 8000)
    :faint => (250, 0)
    :faint_and_offset => (250, -16_000)
  }

  samples.map(sample => {
    var changed = sample
    for edit reading in changed { reading = Reading(Int(reading) / divisor + offset) }
    changed
  })
}

test "the screen settles windows as the exact stages would" (
  stretches: List<Stretch>,
  seed: u16,
  extra: u8,
  band: ShortBand,
  threshold: Distance,
  distortion: Distortion,
) {
  samples = recording(stretches, seed)
  length = 2 + Int(extra) % min(samples.size - 1, 100)
  _ = expect_exact_screen(
    distorted(samples, distortion),
    query_for(samples[..length], band, threshold),
  )
}

test "the screen is exact on simulated practice, and settles most of it" {
  set_time_limit(120s)
  samples = plain_simulator.session(1, 1, 3).flat_map(block => block.samples())
  for (length, band, threshold) in [(120, 12, 400), (120, 12, 170), (61, 6, 400), (200, 40, 300)] {
    query = query_for(samples[2260 - length / 2..][..length], band, Distance(threshold))
    expect expect_exact_screen(samples, query) > samples.size * 2 / 3
  }
}

test "the screen keeps a window whose ends are exactly at the limit" (
  seed: u16,
  extra: u8,
  distortion: Distortion,
) {
  length = 2 + Int(extra) % 40
  samples = recording(List.filled(60, :jagged), seed).first_items(length + 8).list()
  example = plain.levels(samples[..length]) else panic("the opening moves")
  changed = distorted(samples, distortion)
  window = plain.levels(changed[5..5 + length]) else return
  cost = plain.gap(window[0], example[0]) + plain.gap(window[length - 1], example[length - 1])
  for limit in [cost - 1, cost] {
    _ = expect_exact_screen(changed, Query {
      ..query_for(samples[..length], length, 0),
      limit: i32(max(limit, 0)),
    })
  }
}

// With no band and blocks of one sample, the screen's bound is nearly the whole cost.
test "the screen keeps a window that's exactly at the envelope's limit" (
  seed: u16,
  length: ShortLength,
  distortion: Distortion,
) {
  samples = recording(List.filled(12, :jagged), seed)
  example = plain.levels(samples[..length]) else panic("the opening moves")
  changed = distorted(samples, distortion)
  for start in 0..8 {
    window = plain.levels(changed[start..start + length]) else continue
    limit = i32(min(plain.cost(window, example, 0), cost_limit(max_distance)))
    _ = expect_exact_screen(changed, Query { ..query_for(samples[..length], 0, 0), limit })
  }
}

// Here the peaks rule out the forehands, and several windows just miss.
test "simulated strokes of other kinds are counted at their plain stages" {
  set_time_limit(120s)

  // This has a backhand at sample 380, and a forehand at sample 40.
  samples = plain_simulator.session(1, 1, 3).flat_map(block => block.samples())[1880..2320].list()
  expect_plain_tally(samples, samples[360..400], 10, each(250, 600))
}

// Without this, the tests above could pass although some stage never had anything to do.
test "every stage removes some windows of a mixed recording" {
  samples = recording(List.filled_by(150, at => Stretch.all[at % Stretch.all.size]), 3)
  example = samples[..8]
  tally = query_for(example, 2, 600).scan(Planes.of(samples), 0).tally
  for fate in Fate.all { expect tally.count(fate) > 0 }
  expect hits_of(samples, example, 2, 600) == plain.hits(samples, example, 2, 600)
}

test "simulated strokes of full length get the plain version's hits" {
  set_time_limit(120s)

  // This block has backhands at samples 260 and 522.
  samples = plain_simulator.session(1, 1, 3)[2].samples()
  example = samples[200..320]
  all_hits = plain.hits(samples[400..620], example, 12, max_distance)
  closest = all_hits.map(hit => hit.1).min() else panic("the racket moves")
  expect 0 < closest < 200
  for threshold in [closest, 300, 700, max_distance] {
    expected = all_hits.filter(((_, distance)) => distance <= threshold)
    expect hits_of(samples[400..620], example, 12, Distance(threshold)) == expected
  }
}

test "a softer stroke on a tilted racket has the same shape" {
  softer: List<Sample> =
    bump(20, 10, 500).map(sample => [Reading(sample[0] + 300), -512, 0, 7, 0, 0])
  [(0, distance)] = hits_of(softer, bump(20, 10, 2000), 0, 100) else panic("expected one hit")
  expect distance <= 2
}

test "a late stroke only matches if the band reaches it" {
  expect hits_of(bump(20, 13, 1000), bump(20, 10, 1000), 3, 0) == [(0, 0)]
  expect hits_of(bump(20, 13, 1000), bump(20, 10, 1000), 2, 200) == []
}

test "a stroke is as far as can be from its mirror image" {
  expect hits_of(bump(16, 8, -1000), bump(16, 8, 1000), 0, max_distance - 1) == []
}

// The plain version rounds as the real one does, so this checks that rounding against real numbers.
test "a distance is within two thousandths of the textbook's" (seed: u16, band: ShortBand) {
  var rng = random.new(seed)
  example = List.filled_by(30, _ => near(edit rng, [0; 6], 8000))
  window = example.map(sample => near(edit rng, sample, 1 + Int(seed) % 8000))
  [(0, distance)] = hits_of(window, example, band, max_distance) else panic("expected one hit")
  expect (F64(distance) - 1000.0 * plain.real_distance(window, example, band)).abs() <= 2.0
}

test "a motionless racket matches nothing at any threshold" (rest: Sample, seed: u16) {
  var rng = random.new(seed)
  samples = List.filled_by(60, _ => near(edit rng, rest, 20))
  expect hits_of(samples, bump(20, 10, 1000), 20, max_distance) == []
  expect Query.new(Planes.of(samples), Tolerance { band: 2, threshold: 100 }) is none
}

test "samples that are shorter than the example have no windows" {
  expect hits_of(bump(each(0, 19), 10, 1000), bump(20, 10, 1000), 2, max_distance) == []
}

// Each of these puts a whole window's energy in one reading, which gives the largest levels.
test "lone spikes don't overflow the sums" {
  var samples: List<Sample> = List.filled(70, [-max_reading; 6])
  samples[20][0] = max_reading
  var example: List<Sample> = List.filled(20, [max_reading; 6])
  example[each(0, 9, 19)][0] = -max_reading
  band = each(0, 3, 20)
  expect hits_of(samples, example, band, max_distance)
    == plain.hits(samples, example, band, max_distance)
  for threshold in [1400, 1420, 1990] {
    expect_plain_tally(samples, example, band, Distance(threshold))
  }
}

// A path that stays on the spike would cost more than 32 bits can hold.
test "a spike at the start of a window doesn't overflow a wide band" {
  var samples: List<Sample> = List.filled(84, [0; 6])
  samples[2][0] = max_reading
  example = bump(80, each(0, 40), 1000)
  expect hits_of(samples, example, 80, max_distance)
    == plain.hits(samples, example, 80, max_distance)

  // Only a near miss is given to the slow warp.
  for (_, distance) in plain.hits(samples, example, 80, max_distance) {
    expect_plain_tally(samples, example, 80, Distance(distance - 1))
  }
}

test "the longest example finds itself" {
  var rng = random.new(2)
  samples = List.filled_by(max_length + 3, _ => near(edit rng, [0; 6], 1_000_000))
  expect hits_of(samples, samples[2..2 + max_length], 0, 100) == [(2, 0)]
}
