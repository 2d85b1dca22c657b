# Notes

## Open questions
- Is it enough that rule 9 has one gap? If the archive's folder can be written in but not listed, and
  is itself moved during a run, `generate` can't see a file that then appears in it under that name.

## Rules that must always hold
1. The shortcuts never cost me a match. I get the same strokes, at the same distances, as if every
   window had been warped in full against every example.
2. Each stroke is listed once. No two listed strokes overlap, and no two of a session are less than
   `--apart` apart. A hit is only left out because it's that near a listed stroke that's closer, or
   as close and earlier, or the same window and as close to an example that was given earlier.
3. I get the same report, and the same messages about damage, however many threads run, and however
   the recording is cut into pieces.
4. A stroke at the end of the longest recording is judged exactly as it would be at the start.
5. A racket that's lying still never matches anything, at any threshold.
6. A damaged archive is reported, and is never searched as if it were sound. The one exception is a
   sound block from another archive, in the same place, which needn't be noticed.
7. A longer recording doesn't need more memory, even with `--by-session`.
8. The same seed gives the same archive, however many threads run. It's the one that earlier releases
   gave, byte for byte, and it comes as quickly.
9. `generate` never changes a file that holds something other than an archive, either when it starts
   or when its last block has been written.
10. `classify` lists each stroke under its closest example. Reordering the examples never changes a
    stroke's time or distance.
11. The session lines and the totals of `classify` always agree with its list of strokes, and one
    example finds just what `search` finds.
12. Damage in one session never changes or hides another session's strokes, so long as the examples
    are sound. Every damaged session is reported.

## Other rules
- Two hits of a session are too near if they overlap, or their times are less than `--apart` apart.
  The closest hit is a stroke, at the three decimal places that the report shows, and the earliest if
  they tie. It rules out the hits that are too near it, and the same is done with those that are
  left. A hit that was ruled out rules out nothing itself, so two strokes in quick succession are
  both listed.
- In `classify` a hit is a window and an example. All the examples' hits collapse together, whatever
  their names, and a tie in both distance and time goes to the example given first.
- Each channel has its own mean taken away, but all six share one scale. Scaling each separately
  would blow up the noise on a quiet axis until it counted as much as the swing.
- A racket is motionless when its window strays from its mean by less than 50 counts, as a root mean
  square with the six channels added together. That's about 0.1 g, or 12 degrees a second.
- An example lasts up to a minute, a session up to 1,000 hours, and an archive has up to 65,535
  sessions.
- A window is as long as the example, and never spans two sessions. Two windows overlap if they share
  a sample.
- A distance is the root of the least sum of squared differences along a path, with both windows
  scaled to size 1. It's rounded up to three places, and a window at the threshold is a hit.
- Levels are rounded to 1/8,000 of that size, with or without `--exhaustive`. That moves a distance
  by about 0.001 for a stroke, and by up to about 0.02 for a minute-long window. Means are rounded to
  whole counts, which can put two barely moving windows of the same shape about 0.05 apart.
- The band is rounded down to whole samples.
- An example that's motionless, or runs past either end of its session, is refused.
- In a sound session, the example is listed among the matches, at distance 0, unless an earlier
  stroke at distance 0 is too near it.
- A window is counted at the first stage that rules it out. "Abandoned early" means before its last
  sample.
- Strokes are printed as they're found, and a damaged session's message comes where its list ends.
  `swings` stops at a damaged block, and `sessions` checks only the header and the file's size.
- An example may come from any sound block of a damaged session, even one in the part that's skipped.
- A stroke waits on every later window that's too near it, even if the stroke is at distance 0. It
  also waits while a chain of ever closer hits, each too near the last, leads to one that's waiting.
- `classify` checks the form and the number of its examples before it opens the archive, and quotes
  the first malformed one, even if there are also too many. An argument after the file that begins
  with a dash, and isn't an option, is a malformed example.
- It then checks the examples in order, and the first that can't be used decides the refusal: exit
  code 2 with its text as given and the reason that `search` gives, or 1 if it's in a damaged block.
  A refusal prints nothing on standard output.
- `generate` replaces an ordinary file only if it's empty or begins with `RACKET01`. It refuses any
  other, and any that it can't read, with exit code 1, before it simulates or writes anything. No
  option forces it. A link is judged by the file that it leads to.
- Its second look is by the same rule, with the same messages, so a pipe, a device or a folder that
  appears is refused too. The archive goes where the name led at the start. If a link or a folder has
  been moved since, the file in that place has to pass as well as the one that now has the name.
- A request that makes no sense gets exit code 2, whatever the file holds.
- `generate` reads only from an ordinary file, so it never waits to read a pipe or a terminal.
- Sessions start on 2021-01-04, 4 to 10 days apart, or further if they last longer than that.
- Ctrl-C, SIGTERM or SIGHUP stops `generate`, which removes its unfinished file and leaves the old
  one. Once every block has been written, it finishes instead.
