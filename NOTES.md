# Notes

## Open questions
The spec leaves these open. Each says what the program does today.

- **Which of several overlapping hits is the stroke?** The closest one, at the three decimal places
  that the report shows, and the earliest if they tie. It rules out the hits that overlap it, and
  the same is done with those that are left. A hit that was ruled out rules out nothing itself, so
  two strokes in quick succession are both listed.
- **Are channels normalised together or separately?** Each channel has its own mean taken away, but
  all six share one scale. Scaling each separately would blow up the noise on a quiet axis until it
  counted as much as the swing.
- **When is a racket motionless?** When its window strays from its mean by less than 50 counts, as a
  root mean square with the six channels added together. That's about 0.1 g, or 12 degrees a second.

## Rules that must always hold
1. The shortcuts never cost me a match. I get the same strokes, at the same distances, as if every
   window had been warped in full.
2. Each stroke is listed once. No two listed strokes overlap, and a hit is only left out because it
   overlaps a listed stroke that's at least as close.
3. I get the same report however many threads run, and however the recording is cut into pieces.
4. A stroke at the end of the longest recording is judged exactly as it would be at the start.
5. A racket that's lying still never matches anything, at any threshold.
6. A damaged archive is reported, and is never searched as if it were sound.
7. A longer recording doesn't need more memory.
