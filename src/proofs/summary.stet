// Why adding up the counts by distance gives how many strokes are closer.
part of summary

proof fn one_further(strokes: [TaggedHit], distance: Int) {
  claim closer_than(strokes, distance + 1)
    == closer_than(strokes, distance) + strokes.count(stroke => stroke.distance == distance)
}
