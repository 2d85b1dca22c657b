// Sums up each name's strokes, for a session and for the whole archive.
import ./closest { Match }
import ./distance { Distance, max_distance }

// One name's strokes in one session. It counts those at each distance, and doesn't keep them, so a
// longer session needs no more memory.
pub type Summary {
  pub readonly count: Int = 0,
  pub readonly closest: Match? = none,
  by_distance: List<Int> = List.filled(max_distance + 1, 0),
} where by_distance.size == max_distance + 1

fn Summary.add(edit self, stroke: Match) {
  @count += 1
  @by_distance[stroke.distance] += 1
  if @closest is some(best) and (best.distance, best.start) <= (stroke.distance, stroke.start) {
    return
  }

  @closest = stroke
}

// Of two middle distances, this is the lower. It's none if there are no strokes.
pub fn Summary.median(self) -> Distance? {
  if @count == 0 { return none }

  var within = 0
  for distance, count in @by_distance {
    within += count
    if within >= @count - within { return distance }
  }

  panic("every stroke has a distance")
}

// Both lists have an item for each name. The totals are those of the sessions that have ended.
pub type Scorecard { pub readonly totals: List<Int>, session: List<Summary> }
  where totals.size == session.size

pub fn Scorecard.new(names: Size) -> Scorecard {
  Scorecard { totals: List.filled(names, 0), session: List.filled(names, Summary {}) }
}

pub fn Scorecard.add(edit self, name: Size, stroke: Match) { @session[name].add(stroke) }

// Returns each name's summary, and starts the next session.
pub fn Scorecard.end_session(edit self) -> List<Summary> {
  var ended = List<Summary>()
  for name, edit summary in @session {
    @totals[name] += summary.count
    ended.push(replace(edit summary, Summary {}))
  }

  ended
}
