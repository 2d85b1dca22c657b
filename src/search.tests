import io
import system { FakeDisk }
import ./archive { BadArchive }
import ./made_up_archives { archive_of, damage_saved }
import ./distance { Distance }
import ./layout { block_bytes }
import ./motion { Sample }
import ./plain
import ./recordings { Stretch, recording }
import ./planes { Planes }
import ./scan { Method, Tolerance }

with Fs, Disk, FileInfo, FileControl = FakeDisk.new()

fn busy_minute(seed: Int) -> List<Sample> {
  copy recording(List.filled_by(1200, at => Stretch.all[at % Stretch.all.size]), seed)[..6000]
}

fn queries_for(examples: [List<Sample>], threshold: Distance, method: Method = :pruned) -> Queries {
  Queries(examples.map(example => {
    Query.new(Planes.of(example), Tolerance { band: 2, threshold }, method)
      else panic("the example has to move")
  }))
}

// Each stroke is a session, a start, a distance and an example.
fn outcome_of(
  stored: Archive,
  queries: Queries,
  piece_size: PieceSize,
  apart: Spacing? = none,
) -> Outcome<List<(Int, Int, Int, Int)>> {
  Search { queries, apart, piece_size }.run(
    stored,
    List<(Int, Int, Int, Int)>(),
    (edit found, event) => {
      :stroke(stroke) = event else return
      found.push((stroke.session, stroke.hit.start, stroke.hit.distance, stroke.hit.example))
    },
  )
}

test "the strokes are the plain search's, however the work is divided" {
  set_time_limit(120s)
  sessions = [busy_minute(1), busy_minute(2)]
  stored = archive_of(sessions)
  example = sessions[0][..8]
  threshold = each(900, 2000)
  queries = queries_for([example], threshold)

  var expected = List<(Int, Int, Int, Int)>()
  for session, samples in sessions {
    for (start, distance) in plain.strokes(plain.hits(samples, example, 2, threshold), 8) {
      expected.push((session, start, distance, 0))
    }
  }

  whole = outcome_of(stored, queries, 6000)
  expect whole.listing == expected
  expect whole.strokes == expected.size > 50
  expect whole.tally.windows() == 2 * 5993
  for piece_size in [37, 999, 1000, 5992, 5993] {
    expect outcome_of(stored, queries, PieceSize(piece_size)) == whole
  }
}

// These overlap, so they compete for strokes, and the last ties with the first at every window.
fn rivals(samples: [Sample]) -> List<List<Sample>> {
  [0, 1, 4, 0].map(start => copy samples[start..start + 8])
}

test "several examples' strokes are the plain version's, however the work is divided" {
  set_time_limit(120s)
  sessions = [busy_minute(1), busy_minute(2)]
  (stored, examples) = (archive_of(sessions), rivals(sessions[0]))
  threshold = each(900, 2000)
  queries = queries_for(examples, threshold)
  exhaustive = queries_for(examples, threshold, :exhaustive)

  var expected = List<(Int, Int, Int, Int)>()
  for session, samples in sessions {
    hits = examples.map(example => plain.hits(samples, example, 2, threshold))
    for (start, distance, example) in plain.classified(hits, 8) {
      expected.push((session, start, distance, example))
    }
  }

  whole = outcome_of(stored, queries, 6000)
  expect whole.listing == expected and whole.strokes == expected.size
  expect Set.of(expected.map(stroke => stroke.3)) == Set.of([0, 1, 2])
  expect outcome_of(stored, exhaustive, 6000).listing == expected
  for piece_size in [37, 1000, 5992] {
    expect outcome_of(stored, queries, PieceSize(piece_size)) == whole
  }

  var separate = Tally.new()
  for example in examples {
    separate.add(outcome_of(stored, queries_for([example], threshold), 6000).tally)
  }

  expect whole.tally == separate
}

// The examples have 8 samples, and a session has 6,000.
test "strokes that are kept apart are the plain version's, however the work is divided" {
  set_time_limit(120s)
  sessions = [busy_minute(1), busy_minute(2)]
  (stored, examples) = (archive_of(sessions), rivals(sessions[0]))
  threshold = each(900, 2000)
  queries = queries_for(examples, threshold)
  exhaustive = queries_for(examples, threshold, :exhaustive)
  hits =
    sessions.map(samples => examples.map(example => plain.hits(samples, example, 2, threshold)))
  usual = outcome_of(stored, queries, 6000)

  for apart in [2, 7, 8, 9, 45, 1001, 6000].map(samples => Spacing(samples)) {
    var expected = List<(Int, Int, Int, Int)>()
    for session, by_example in hits {
      for (start, distance, example) in plain.classified(by_example, 8, apart) {
        expected.push((session, start, distance, example))
      }
    }

    whole = outcome_of(stored, queries, 6000, apart)
    expect whole.listing == expected and whole.strokes == expected.size
    expect whole.tally == usual.tally and (whole == usual) == (apart <= 8)
    expect outcome_of(stored, exhaustive, 6000, apart).listing == expected
    for piece_size in [37, 1000] {
      expect outcome_of(stored, queries, PieceSize(piece_size), apart) == whole
    }
  }
}

// A session whose racket is still, but for a copy of the example at each start.
fn with_copies(example: [Sample], starts: [Int], minutes: Int) -> List<Sample> {
  var samples = List<Sample>.filled(minutes * 6000, [0; 6])
  for start in starts { samples[start..start + example.size].copy_from(example) }
  samples
}

test "a stroke rules out hits in its own session that are less than a minute away" {
  example = recording([], 1)
  starts: List<List<Int>> = [[0, 6000], [0, 5999, 11_988], [0]]
  stored = archive_of(starts.map(at => with_copies(example, at, 2)))
  expect outcome_of(stored, queries_for([example], 300), 1000, apart: 6000).listing
    == [(0, 0, 0, 0), (0, 6000, 0, 0), (1, 0, 0, 0), (1, 11_988, 0, 0), (2, 0, 0, 0)]
}

test "reordering the examples changes no stroke's time or distance" {
  samples = busy_minute(3)
  (stored, examples) = (archive_of([samples]), rivals(samples))
  order = each([3, 2, 1, 0], [1, 0, 3, 2], [2, 0, 1, 3])
  given = outcome_of(stored, queries_for(examples, 1200), 1000).listing
  reordered = outcome_of(stored, queries_for(order.map(at => examples[at]), 1200), 1000).listing
  expect given.size > 50
  expect reordered.map(stroke => (stroke.1, stroke.2)) == given.map(stroke => (stroke.1, stroke.2))
}

test "a stroke is found at either end of a session, but never across two" {
  example = recording([], 1)
  gap = List<Sample>.filled(6000 - 18, [0; 6])
  stored = archive_of([example + gap + example[..6], example[6..] + gap + example])
  expect outcome_of(stored, queries_for([example], 300), 1000).listing
    == [(0, 0, 0, 0), (1, 5988, 0, 0)]
}

test "sessions of different lengths are each searched to their own end" {
  example = recording([], 1)
  starts = [11_988, 5988, 17_988]
  stored = archive_of(starts.map(start => List<Sample>.filled(start, [0; 6]) + example))
  expect outcome_of(stored, queries_for([example], 300), 5000).listing
    == [(0, starts[0], 0, 0), (1, starts[1], 0, 0), (2, starts[2], 0, 0)]
}

// A search that fails returns no listing, so these events are kept outside it.
port Listed {
  add(event: Event)
}

shared type EventLog { events: List<Event> = [] }

EventLog is Listed {
  fn add(edit self, event: Event) { @events.push(event) }
}

fn list_events(stored: Archive, search: Search) {
  _ = search.run(stored, (), (edit _, event) => Listed.add(event))
}

// Returns each stroke's start and distance.
fn strokes_in(events: [Event]) -> List<(Int, Int)> {
  events.filter_map(event => {
    :stroke(stroke) = event else return none
    (Int(stroke.hit.start), Int(stroke.hit.distance))
  })
}

fn damage_in(events: [Event]) -> List<Event> { events.filter(event => event is :damage(_)) }

fn damage_at(session: Size, start: Size) -> Event { :damage(BadBlock { session, start }) }

// The stroke that an exact copy of the only example gives.
fn copy_at(session: Size, start: Size) -> Event {
  :stroke(Stroke { session, hit: TaggedHit { start, distance: 0, example: 0 } })
}

test "wherever the damage is, a search lists what it can't have changed" with Listed = EventLog {} {
  set_time_limit(120s)
  (samples, length, threshold) = (busy_minute(1), 8, each(500, 2000))
  hits = plain.hits(samples, samples[..length], 2, threshold)
  (apart, reach) = each((none, 8), (some(Spacing(3)), 8), (some(Spacing(45)), 45))
  strokes = plain.strokes(hits, length, apart)
  queries = queries_for([samples[..length]], threshold)

  // These beat every hit within their reach, so only the windows within it matter.
  unrivalled = strokes.filter(((start, distance)) => {
    hits.all(hit => (hit.0 - start).abs() >= reach or (distance, start) <= (hit.1, hit.0))
  })

  expect unrivalled.size > 20
  for place in 0..6 {
    _ = archive_of([samples])
    damage_saved(0, place)
    damage_saved(0, 5, at: block_bytes - 1)  // Later damage mustn't be reported in its place.
    (stored, damage_start) = (Archive.open("a"), place * block_samples)

    var listings = List<List<(Int, Int)>>()
    for piece_size in [37, 992, 993, 994, 1000, 2500, 6000] {
      Listed.events.clear()
      expect list_events(stored, Search {
        queries,
        apart,
        piece_size: PieceSize(piece_size),
      }) fails Incomplete {}

      expect damage_in(Listed.events) == [damage_at(0, damage_start)]
      listings.push(strokes_in(Listed.events))
    }

    expect listings.all(listing => listing == listings[0])
    expect listings[0] == strokes.first_items(listings[0].size)
    for (start, distance) in unrivalled {
      expect listings[0].has((start, distance)) == (start + reach + length - 1 <= damage_start)
    }
  }
}

// The last block is damaged. The example has 12 samples, so the window at 10,989 is the first to
// run into it.
test "a stroke at distance 0 waits on a damaged window that's too near" with Listed = EventLog {} {
  example = recording([], 1)
  queries = queries_for([example], 0)
  (apart, reach) =
    each((none, 12), (some(Spacing(2)), 12), (some(Spacing(13)), 13), (some(Spacing(6000)), 6000))
  (gap, piece_size) = (each(reach - 1, reach), each(37, 1000, 12_000))
  _ = archive_of([with_copies(example, [10_989 - gap], 2)])
  damage_saved(0, 11, at: block_bytes - 1)

  expect list_events(Archive.open("a"), Search {
    queries,
    apart,
    piece_size: PieceSize(piece_size),
  }) fails Incomplete {}

  settled: List<Event> = if gap == reach { [copy_at(0, 10_989 - gap)] } else { [] }
  expect Listed.events == settled + [damage_at(0, 11_000)]
}

// Saves sessions of a minute, with copies of the example at these starts. Then it damages some
// blocks, each given by its session and place.
fn damaged_copies(starts: [List<Int>], blocks: [(Int, Int)]) -> Archive {
  _ = archive_of(starts.map(at => with_copies(recording([], 1), at, 1)))
  for (session, place) in blocks { damage_saved(session, place) }
  Archive.open("a")
}

fn list_copies(stored: Archive, piece_size: Int) {
  queries = queries_for([recording([], 1)], 300)
  list_events(stored, Search { queries, piece_size: PieceSize(piece_size) })
}

test "a session ends after its last stroke, or at its damage" with Listed = EventLog {} {
  (place, piece_size) = (each(0, 3, 5), each(37, 1000, 5988, 6000))
  stored = damaged_copies([[], [5988], [5988], [5988]], [(2, place)])
  expect list_copies(stored, piece_size) fails Incomplete {}
  expect Listed.events == [
    Event.session_end(0),
    copy_at(1, 5988),
    :session_end(1),
    damage_at(2, place * block_samples),
    copy_at(3, 5988),
    :session_end(3),
  ]
}

// The copy at 1,985 is still waiting when block 2 turns out to be damaged.
test "whichever core is first, nothing of a damaged session is listed after its damage"
    with Listed = EventLog {} {
  set_time_limit(120s)
  piece_size = each(700, 2500)
  starts: List<Int> = [0, 1985, 3500, 5988]
  stored = damaged_copies(List.filled(4, starts), [(0, 2), (0, 4), (1, 0), (3, 5)])
  simulate(only: [], () => { expect list_copies(stored, piece_size) fails Incomplete {} })
  expect Listed.events[..3] == [copy_at(0, 0), damage_at(0, 2000), damage_at(1, 0)]
  expect Listed.events[3..8] == starts.map(start => copy_at(2, start)) + [Event.session_end(2)]
  expect Listed.events[8..]
    == [copy_at(3, 0), copy_at(3, 1985), copy_at(3, 3500), damage_at(3, 5000)]
}

test "a file that's cut short during a search stops it, unless that part is skipped"
    with Listed = EventLog {} {
  damaged_session = each(0, 1)
  stored = damaged_copies([[], []], [(damaged_session, 3)])
  file = io.open_to_write("a")
  file.resize(file.size() - 1)

  simulate(only: [], () => {
    if damaged_session == 1 {
      expect list_copies(stored, 1000) fails Incomplete {}
    } else {
      expect list_copies(stored, 1000) fails BadArchive.wrong_size
    }
  })

  expect damage_in(Listed.events) == [damage_at(damaged_session, 3000)]
}

test "a read that fails stops the search" with Listed = EventLog {} {
  stored = damaged_copies([[0], [0]], [])
  Disk.read_at_yielding.answer_next(:failed(:other))
  expect list_copies(stored, 6000) fails io.Error { reason: :other, .. }
}

// The session has 600 pieces.
test "the rest of a damaged session isn't read" with Listed = EventLog {} {
  stored = damaged_copies([[]], [(0, 0)])
  expect list_copies(stored, 10) fails Incomplete {}
  expect 0 < Disk.read_at_yielding.calls.size < 100
}

test "the pieces hold each window once" (counts: List<u8>, size: u8) {
  var pieces = Pieces {
    window_counts: counts.map(count => Size(Int(count) + 1)),
    size: Int(size) + 1,
  }

  for session, last in counts {
    var next = 0
    while next <= last {
      piece = pieces.next() else panic("some windows are left")
      expect piece.session == session and piece.from == next and piece.to > next
      next = piece.to
      expect piece.ends_session == (next > last)
    }

    expect next == Int(last) + 1
  }

  expect pieces.next() is none
}
