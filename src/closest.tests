import ./collapse { Spacing }
import ./made_up_hits { hits_from, strokes_of }
import ./plain

// Small numbers, so that hits often share a window, overlap and tie.
type Small = Int where 1 <= it <= 4

fn classified(by_example: [List<(Int, Int)>], spacing: Spacing) -> List<(Int, Int, Int)> {
  var kept = List<TaggedHit>()
  for example, found in by_example {
    hits = found.map(hit => Hit { start: Size(hit.0), distance: Distance(hit.1) })
    kept = merged(kept, hits, example)
  }

  strokes_of(kept, spacing).map(hit => (Int(hit.start), Int(hit.distance), Int(hit.example)))
}

test "keeping each window's closest example gives the strokes of all the hits" (
  examples: List<List<(Small, Small)>>,
  extra: Small,
) {
  by_example = examples.map(steps => hits_from(steps.map(step => (Int(step.0), Int(step.1)))))
  expect classified(by_example, extra + 1) == plain.classified(by_example, extra + 1)
}

test "the closest hit wins, then the earliest, then the example given first" {
  expect classified([[(4, 8)], [(5, 7)]], 10) == [(5, 7, 1)]
  expect classified([[(5, 7)], [(4, 7)]], 10) == [(4, 7, 1)]
  expect classified([[(5, 8)], [(5, 7)], [(5, 7)]], 10) == [(5, 7, 1)]
}

// A search for the first example alone would list only its hit at 8.
test "a hit that another example's stroke rules out doesn't rule out its own example's" {
  expect classified([[(0, 30), (8, 20)], [(16, 10)]], 10) == [(0, 30, 0), (16, 10, 1)]
}
