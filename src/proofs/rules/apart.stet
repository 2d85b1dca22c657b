// Strokes never overlap, and they keep `--apart` apart.
part of search

// Whether two hits share no sample, and the times that they're listed at are far enough apart.
spec fn are_clear(first: TaggedHit, second: TaggedHit, length: Length, apart: Spacing?) -> Bool {
  (first.start + length <= second.start or second.start + length <= first.start)
    and if apart is some(least) {
      (middle_of(first.start, length).sample - middle_of(second.start, length).sample).abs()
        >= least
    }
}

// A session's strokes are clear of each other, and a hit is only lost to one that's too near it and
// at least as close.
pub proof fn strokes_keep_apart(
  strokes: [TaggedHit],
  hits: [TaggedHit],
  length: Length,
  apart: Spacing?,
) {
  require are_strokes_of(strokes, hits, spacing(length, apart))
  claim every i in 0..strokes.size {
    every j in i + 1..strokes.size { are_clear(strokes[i], strokes[j], length, apart) }
  }

  claim every hit in hits {
    any stroke in strokes {
      not are_clear(stroke, hit, length, apart) and stroke.distance <= hit.distance
    }
  }
}
