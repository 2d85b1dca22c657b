// Sums up each name's strokes, for a session and for the whole archive.
part proofs/summary

import ./closest { TaggedHit }
import ./distance { Distance, max_distance }

// One name's strokes in one session. It counts those at each distance, and doesn't keep them, so a
// longer session needs no more memory.
pub type Summary {
  pub readonly count: Int = 0,
  pub readonly closest: TaggedHit? = none,
  by_distance: List<Int> = List.filled(max_distance + 1, 0),
  pub readonly strokes: ProofOnly<List<TaggedHit>> = proof_only([]),
} where by_distance.size == max_distance + 1
  claim @count == @strokes.size
  claim every distance, count in @by_distance {
    count == @strokes.count(stroke => stroke.distance == distance)
  }

  // The closest is one of the strokes, and the earliest if they tie.
  claim match @closest {
    some(best) => @strokes.has(best) and every stroke in @strokes {
      (best.distance, best.start) <= (stroke.distance, stroke.start)
    }
    none => @strokes == []
  }

fn Summary.add(edit self, stroke: TaggedHit) {
  claim @strokes == old @strokes + [stroke]

  @strokes = proof_only(@strokes + [stroke])
  @count += 1
  @by_distance[stroke.distance] += 1
  if @closest is some(best) and (best.distance, best.start) <= (stroke.distance, stroke.start) {
    return
  }

  @closest = stroke
}

spec fn closer_than(strokes: [TaggedHit], distance: Int) -> Int {
  strokes.count(stroke => stroke.distance < distance)
}

// Of two middle distances, this is the lower. It's none if there are no strokes.
pub fn Summary.median(self) -> Distance? {
  claim (result is none) == (@strokes == [])

  // Fewer than half of the strokes are closer, and at least half are no further.
  claim if result is some(median) {
    2 * closer_than(@strokes, median) < @strokes.size <= 2 * closer_than(@strokes, median + 1)
  }

  if @count == 0 { return none }

  var within = 0
  for distance, count in @by_distance {
    invariant within == closer_than(@strokes, distance), 2 * within < @count

    proof one_further(@strokes, distance)
    within += count
    if within >= @count - within { return distance }
  }

  panic("every stroke has a distance")
}

// Both lists have an item for each name. The totals are those of the sessions that have ended.
pub type Scorecard { pub readonly totals: List<Int>, session: List<Summary> }
  where totals.size == session.size

pub fn Scorecard.new(names: Size) -> Scorecard {
  claim every total in result.totals { total == 0 }
  claim every summary in result.session { summary.strokes == [] }

  Scorecard { totals: List.filled(names, 0), session: List.filled(names, Summary {}) }
}

pub fn Scorecard.add(edit self, name: Size, stroke: TaggedHit) {
  claim @totals == old @totals
  claim every at, summary in @session {
    summary.strokes == (old @session)[at].strokes + if at == name { [stroke] } else { [] }
  }

  @session[name].add(stroke)
}

// Returns each name's summary, and starts the next session.
pub fn Scorecard.end_session(edit self) -> List<Summary> {
  claim result == old @session, every summary in @session { summary.strokes == [] }
  claim every name, total in @totals { total == (old @totals)[name] + result[name].strokes.size }

  var ended = List<Summary>()
  for name, edit summary in @session {
    @totals[name] += summary.count
    ended.push(replace(edit summary, Summary {}))
  }

  ended
}
