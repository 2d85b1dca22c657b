// Makes hits for the tests, and collapses them.
import ./closest { TaggedHit }
import ./collapse { Collapser, Spacing }

// Each step is the gap since the last hit, and a distance. Each hit is a start and a distance.
pub fn hits_from(steps: [(Int, Int)]) -> List<(Int, Int)> {
  var hits = List<(Int, Int)>(), start = -1
  for (gap, distance) in steps {
    start += gap
    hits.push((start, distance))
  }

  hits
}

// Collapses a whole session's hits.
pub fn strokes_of(hits: [TaggedHit], spacing: Spacing) -> List<TaggedHit> {
  var collapser = Collapser.new(spacing), strokes = List<TaggedHit>()
  for hit in hits { strokes.append(collapser.add(hit)) }
  strokes + collapser.finish()
}
