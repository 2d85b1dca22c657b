// Scans some samples for several examples, and keeps the closest example for each window.
//
// All the examples are one length, so a window's hits are near each other and the same other hits.
// Only the closest of them can be a stroke. Dropping the rest here, on every core, leaves the
// collapse at most one hit for each window, however many examples there are.
import ./distance { Distance }
import ./planes { Planes }
import ./scan { Hit, Query, Tally }

// A hit, tagged with the example that it's for. Examples are counted from 0, in the order given.
pub data TaggedHit { start: Size, distance: Distance, example: Size }

// Several examples' findings together. The hits are in order of their starts, and the tally counts
// a window once for each example.
pub data TaggedFindings { hits: List<TaggedHit> = [], tally: Tally = Tally.new() }

spec fn tagged(hit: Hit, example: Size) -> TaggedHit {
  TaggedHit { start: hit.start, distance: hit.distance, example }
}

spec fn TaggedHit.untagged(self) -> Hit { Hit { start: @start, distance: @distance } }

// Whether a kept hit is for this hit's window, and is closer, or as close to an example no later.
pub spec fn is_covered(hit: TaggedHit, kept: [TaggedHit]) -> Bool {
  any best in kept {
    best.start == hit.start and (best.distance, best.example) <= (hit.distance, hit.example)
  }
}

// Judges every window that fits in `planes`, which begin at sample `origin` of their session.
pub fn scan_for_all(queries: [Query], planes: Planes, origin: Size) -> TaggedFindings {
  // Each hit is one that a scan for its example alone finds, and none of those is closer.
  claim every hit in result.hits {
    hit.example < queries.size
      and queries[hit.example].scan(planes, origin).hits.has(hit.untagged())
  }

  claim every example, query in queries {
    every hit in query.scan(planes, origin).hits { is_covered(tagged(hit, example), result.hits) }
  }

  var found = TaggedFindings {}
  for example, query in queries {
    findings = query.scan(planes, origin)
    found.hits = merged(found.hits, findings.hits, example)
    found.tally.add(findings.tally)
  }

  found
}

// Adds one more example's hits. It only takes a window from an earlier example by being closer.
fn merged(earlier: [TaggedHit], hits: [Hit], example: Size) -> List<TaggedHit> {
  proved require every hit in earlier { hit.example < example }
  claim every hit in result {
    earlier.has(hit) or (hit.example == example and hits.has(hit.untagged()))
  }

  claim every hit in earlier { is_covered(hit, result) }
  claim every hit in hits { is_covered(tagged(hit, example), result) }

  var kept = List<TaggedHit>(), next: Size = 0
  kept.reserve_exact(earlier.size + hits.size)
  for hit in hits {
    invariant every done in 0..next { is_covered(earlier[done], kept) }

    while next < earlier.size and earlier[next].start < hit.start {
      kept.push(earlier[next])
      next += 1
    }

    var closest = TaggedHit { start: hit.start, distance: hit.distance, example }
    if next < earlier.size and earlier[next].start == hit.start {
      if earlier[next].distance <= hit.distance { closest = earlier[next] }
      next += 1
    }

    kept.push(closest)
  }

  kept.extend(earlier[next..])
  kept
}
