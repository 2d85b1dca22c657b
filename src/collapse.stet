// Collapses the hits of one session into strokes.
//
// The closest hit is a stroke, or the earliest of the closest. It rules out the hits that are near
// it, which start less than `spacing` samples from it, and the same is done with those that are
// left. That rule looks at a whole session, but it's followed here as the hits arrive, in bounded
// memory.
part proofs/rules/collapse

import ./closest { TaggedHit, is_covered }
import ./distance { max_distance }
import ./motion { samples_per_minute }

// The fewest samples from one stroke to the next.
pub type Spacing = Int where 2 <= it <= samples_per_minute

// `pending` has the hits that may yet turn out to be strokes. Each is near the one before it and
// is closer, so which of them are strokes depends on where that chain ends. A hit that's no closer
// than the chain's last, and is near it, can be dropped at once: either that last hit becomes a
// stroke, or a later stroke rules out both.
pub type Collapser {
  pub readonly spacing: Spacing,
  pub readonly pending: List<TaggedHit> = [],
  pub readonly next_start: Int = 0,  // No hit may start before this.
  pub readonly hits: ProofOnly<List<TaggedHit>> = proof_only([]),
  pub readonly strokes: ProofOnly<List<TaggedHit>> = proof_only([]),
}
  claim is_chain(@pending)
  claim @pending.size <= max_distance + 1
  claim every at, hit in @pending {
    hit.distance <= max_distance - at and hit.start < @next_start
  }

  // The strokes are real hits, in order, and no two of them are near each other.
  claim every stroke in @strokes { @hits.has(stroke) }
  claim are_apart(@strokes, @spacing)
  claim every hit in @pending { @hits.has(hit) }
  claim every stroke in @strokes {
    stroke.start + @spacing <= @next_start
      and @pending.all(hit => stroke.start + @spacing <= hit.start)
  }

  // No hit is lost.
  claim every hit in @hits {
    (any stroke in @strokes { stands_for(stroke, hit, @spacing) })
      or (any held in @pending { held.start <= hit.start and stands_for(held, hit, @spacing) })
  }

// Whether the stroke is near the hit, and comes no later by distance, then start, then example.
spec fn stands_for(stroke: TaggedHit, hit: TaggedHit, spacing: Int) -> Bool {
  (stroke.start - hit.start).abs() < spacing
    and (stroke.distance, stroke.start, stroke.example) <= (hit.distance, hit.start, hit.example)
}

// The whole rule, for one session's hits.
pub spec fn are_strokes_of(strokes: [TaggedHit], hits: [TaggedHit], spacing: Int) -> Bool {
  (every stroke in strokes { hits.has(stroke) })
    and are_apart(strokes, spacing)
    and every hit in hits {
      any stroke in strokes { stands_for(stroke, hit, spacing) }
    }
}

spec fn are_apart(strokes: [TaggedHit], spacing: Int) -> Bool {
  every i in 0..strokes.size {
    every j in i + 1..strokes.size { strokes[i].start + spacing <= strokes[j].start }
  }
}

spec fn is_chain(hits: [TaggedHit]) -> Bool {
  every i in 0..hits.size {
    every j in i + 1..hits.size {
      hits[i].start < hits[j].start and hits[i].distance > hits[j].distance
    }
  }
}

pub fn Collapser.new(spacing: Spacing) -> Collapser { Collapser { spacing } }

// Notes that no more hits start before `start`, and returns the strokes that this settles.
pub fn Collapser.advance(edit self, start: Int) -> List<TaggedHit> {
  require start >= @next_start
  claim @hits == old @hits, @next_start == start
  claim @strokes == old @strokes + result

  // Hits are only held back while one that's still to come could be near the closest of them.
  claim if @pending.last() is some(closest) { start < closest.start + @spacing }

  var settled = List<TaggedHit>()
  if @pending.last() is some(closest) and start >= closest.start + @spacing {
    settled = settle(@pending, @spacing)
    @pending.clear()
  }

  @next_start = start
  @strokes = proof_only(@strokes + settled)
  settled
}

// Takes the next hit, and returns the strokes that no later hit can change.
pub fn Collapser.add(edit self, hit: TaggedHit) -> List<TaggedHit> {
  require hit.start >= @next_start
  claim @hits == old @hits + [hit]
  claim @strokes == old @strokes + result

  settled = @advance(hit.start)
  is_closer = @pending.last().map(closest => hit.distance < closest.distance) else true
  if is_closer { @pending.push(hit) }
  @next_start = hit.start + 1
  @hits = proof_only(@hits + [hit])
  settled
}

// Returns the session's last strokes.
pub fn Collapser.finish(self) -> List<TaggedHit> {
  claim are_strokes_of(@strokes + result, @hits, @spacing)

  settle(@pending, @spacing)
}

// The chain's last hit is its closest, so working backward takes them from the closest down.
fn settle(chain: [TaggedHit], spacing: Spacing) -> List<TaggedHit> {
  proved require is_chain(chain)
  claim every stroke in result { chain.has(stroke) }
  claim are_apart(result, spacing)
  claim every hit in chain {
    any stroke in result {
      hit.start <= stroke.start and stands_for(stroke, hit, spacing)
    }
  }

  var strokes = List<TaggedHit>()
  for at, hit in reverse chain {
    invariant every stroke in strokes { chain[at..].has(stroke) }

    if strokes.first() is some(next) and hit.start + spacing > next.start { continue }
    strokes.insert(0, hit)
  }

  strokes
}
