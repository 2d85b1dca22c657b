import ./distance { Distance }
import ./made_up_hits { hits_from, strokes_of }
import ./plain

// Small numbers, so that hits often overlap and tie.
type Small = Int where 1 <= it <= 6

fn collapsed(hits: [(Int, Int)], spacing: Spacing) -> List<(Int, Int)> {
  tagged = hits.map(((start, distance)) => {
    TaggedHit { start: Size(start), distance: Distance(distance), example: 0 }
  })

  strokes_of(tagged, spacing).map(stroke => (Int(stroke.start), Int(stroke.distance)))
}

test "the strokes are those from taking the closest hit first" (
  steps: List<(Small, Small)>,
  extra: Small,
) {
  hits = hits_from(steps.map(step => (Int(step.0), Int(step.1))))
  expect collapsed(hits, extra + 1) == plain.strokes(hits, extra + 1)
}

test "every pattern of seven windows follows the rule" {
  spacing = each(2, 3, 4)
  for pattern in 0..4.pow(7) {
    // A window whose digit is 0 isn't a hit.
    hits =
      List.filled_by(7, start => (Int(start), pattern / 4.pow(start) % 4)).filter(hit => hit.1 > 0)
    expect collapsed(hits, spacing) == plain.strokes(hits, spacing)
  }
}

test "the earliest of equally close hits is the stroke" {
  expect collapsed([(4, 9), (5, 7), (6, 7), (7, 8)], 10) == [(5, 7)]
}

test "hits that only touch are separate strokes" {
  expect collapsed([(0, 5), (10, 4)], 10) == [(0, 5), (10, 4)]
  expect collapsed([(0, 5), (9, 4)], 10) == [(9, 4)]
}

test "a hit that's ruled out doesn't rule out another" {
  expect collapsed([(0, 30), (8, 20), (16, 10)], 10) == [(0, 30), (16, 10)]
}

test "the longest chain of ever closer hits is settled from its end" {
  hits = List.filled_by(max_distance + 1, at => (Int(at), max_distance - at))
  expect collapsed(hits, 3) == plain.strokes(hits, 3)
}
