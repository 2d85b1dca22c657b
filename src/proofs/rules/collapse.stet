// A session has only one list of strokes, however its hits were gathered and whatever the order of
// the examples.
part of collapse

// The rule leaves no choice: a stroke in one answer is in any other.
pub proof fn strokes_are_fixed(
  hits: [TaggedHit],
  spacing: Int,
  ours: [TaggedHit],
  theirs: [TaggedHit],
  stroke: TaggedHit,
) {
  require are_strokes_of(ours, hits, spacing), are_strokes_of(theirs, hits, spacing)
  require ours.has(stroke)
  decreases (stroke.distance, stroke.start, stroke.example)
  claim theirs.has(stroke)

  if theirs.find_where(other => stands_for(other, stroke, spacing)) is some(at) {
    if theirs[at] != stroke { strokes_are_fixed(hits, spacing, theirs, ours, theirs[at]) }
  }
}

// Collapsing only each window's closest hit gives the strokes of all the examples' hits.
pub proof fn closest_are_enough(
  hits: [TaggedHit],
  kept: [TaggedHit],
  strokes: [TaggedHit],
  spacing: Int,
) {
  require every hit in kept { hits.has(hit) }, every hit in hits { is_covered(hit, kept) }
  require are_strokes_of(strokes, kept, spacing)
  claim are_strokes_of(strokes, hits, spacing)
}

// Whether one of the hits has this one's start and distance, for any example.
spec fn has_like(hits: [TaggedHit], hit: TaggedHit) -> Bool {
  any other in hits { other.start == hit.start and other.distance == hit.distance }
}

// Reordering the examples renumbers the hits, and that changes no stroke's start or distance.
pub proof fn order_is_ignored(
  hits: [TaggedHit],
  renumbered: [TaggedHit],
  spacing: Int,
  ours: [TaggedHit],
  theirs: [TaggedHit],
  stroke: TaggedHit,
) {
  require every hit in hits { has_like(renumbered, hit) }
  require every hit in renumbered { has_like(hits, hit) }
  require are_strokes_of(ours, hits, spacing), are_strokes_of(theirs, renumbered, spacing)
  require ours.has(stroke)
  decreases (stroke.distance, stroke.start)
  claim has_like(theirs, stroke)

  if renumbered.find_where(hit => hit.start == stroke.start and hit.distance == stroke.distance)
      is some(like) {
    if theirs.find_where(other => stands_for(other, renumbered[like], spacing)) is some(at) {
      if (theirs[at].distance, theirs[at].start) < (stroke.distance, stroke.start) {
        order_is_ignored(renumbered, hits, spacing, theirs, ours, theirs[at])
      }
    }
  }
}
