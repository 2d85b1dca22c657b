// Scans some samples for several examples, and keeps the closest example for each window.
//
// All the examples are one length, so a window's hits overlap each other and the same other hits.
// Only the closest of them can be a stroke. Dropping the rest here, on every core, leaves the
// collapse at most one hit for each window, however many examples there are.
import ./distance { Distance }
import ./planes { Planes }
import ./scan { Hit, Query, Tally }

// A hit, and the example that it's for. Examples are counted from 0, in the order given.
pub data Match { start: Size, distance: Distance, example: Size }

// The hits are in order of their starts. The tally counts a window once for each example.
pub data Matches { hits: List<Match> = [], tally: Tally = Tally.new() }

// Judges every window that fits in `planes`, which begin at sample `origin` of their session.
pub fn scan_for_all(queries: [Query], planes: Planes, origin: Size) -> Matches {
  var found = Matches {}
  for example, query in queries {
    findings = query.scan(planes, origin)
    found.hits = merged(found.hits, findings.hits, example)
    found.tally.add(findings.tally)
  }

  found
}

// Adds one more example's hits. It only takes a window from an earlier example by being closer.
fn merged(earlier: [Match], hits: [Hit], example: Size) -> List<Match> {
  var kept = List<Match>(), next: Size = 0
  kept.reserve_exact(max(earlier.size, hits.size))
  for hit in hits {
    while next < earlier.size and earlier[next].start < hit.start {
      kept.push(earlier[next])
      next += 1
    }

    var closest = Match { start: hit.start, distance: hit.distance, example }
    if next < earlier.size and earlier[next].start == hit.start {
      if earlier[next].distance <= hit.distance { closest = earlier[next] }
      next += 1
    }

    kept.push(closest)
  }

  kept.extend(earlier[next..])
  kept
}
