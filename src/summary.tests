// Few distances, so that they often tie, and both ends of the range.
table Gap | distance: Distance {
  same    | 0
  near    | 1
  middle  | 700
  mirror  | 2000
}

fn strokes_at(distances: [Distance]) -> List<TaggedHit> {
  List.filled_by(distances.size, at => TaggedHit { start: at, distance: distances[at], example: 0 })
}

fn summary_of(distances: [Distance]) -> Summary {
  var summary = Summary {}
  for stroke in strokes_at(distances) { summary.add(stroke) }
  summary
}

test "a summary is what sorting the strokes would give" (gaps: List<Gap>) {
  distances = gaps.map(gap => gap.distance)
  sorted = strokes_at(distances).sorted_by(stroke => stroke.distance)
  summary = summary_of(distances)
  expect summary.count == sorted.size and summary.closest == sorted.first()
  expect summary.median() == sorted.get((sorted.size - 1) / 2)?.distance
}

test "of two middle distances, the median is the lower" {
  expect summary_of([]).median() is none
  expect summary_of([2000]).median() == 2000
  expect summary_of([9, 3]).median() == 3
  expect summary_of([9, 3, 5]).median() == 5
  expect summary_of([9, 3, 7, 5]).median() == 5
}

test "the earliest of the closest strokes is the closest" {
  expect summary_of([9, 3, 5, 3]).closest?.start == 1
}

fn figures(summaries: [Summary]) -> List<(Int, TaggedHit?, List<Int>)> {
  summaries.map(summary => (summary.count, summary.closest, summary.by_distance))
}

test "each session starts afresh, and the totals carry on" {
  var card = Scorecard.new(2)
  for stroke in strokes_at([1, 2, 3]) { card.add(1, stroke) }
  expect figures(card.end_session()) == figures([Summary {}, summary_of([1, 2, 3])])
  for name in 0..2 { card.add(name, strokes_at([8])[0]) }
  expect figures(card.end_session()) == figures([summary_of([8]), summary_of([8])])
  expect card.totals == [1, 4]
}
