# Notes

## Rules that must always hold
1. The shortcuts never cost me a match. I get the same strokes, at the same distances, as if every
   window had been warped in full against every example.
2. Each stroke is listed once, by a fixed rule. Two hits of a session are too near if they share a
   sample, or their times are less than `--apart` apart, whatever examples they're for. The closest
   hit is a stroke, at the three decimal places that the report shows. A tie goes to the earliest,
   and then to the example given first. That stroke rules out the hits that are too near it, and the
   same is done with those that are left. Nothing else rules out a hit.
3. I get the same report, and the same messages about damage, however many threads run, and however
   the recording is cut into pieces.
4. A stroke at the end of the longest recording is judged exactly as it would be at the start.
5. A racket that's lying still never matches anything, at any threshold.
6. A damaged archive is reported, and is never searched as if it were sound. The one exception is a
   sound block from another archive, in the same place, which needn't be noticed.
7. Damage in one session never changes or hides another session's strokes, so long as the examples
   are sound. Every damaged session is reported.
8. A longer recording doesn't need more memory, even with `--by-session`.
9. The same seed gives the same archive, byte for byte, on any number of threads and in any release.
10. `generate` never changes a file that holds something other than an archive, and no option forces
    it to. It looks before it simulates or writes anything, and again once its last block is written,
    by the same rule and with the same messages. It refuses a folder, a pipe or a device too, without
    waiting to read it, though /dev/null is accepted at the start. The archive goes where the name led
    at the start, so if a link or a folder has moved since, the file there has to pass as well as the
    one that now has the name. README.md gives the limits of this rule.
11. `classify` lists each stroke under its closest example. Reordering the examples never changes a
    stroke's time or distance.
12. The session lines and the totals of `classify` always agree with its list of strokes, and one
    example finds just what `search` finds.

## Other rules
Distances and windows:
- A window never spans two sessions.
- Each channel has its own mean taken away, but all six share one scale. Scaling each separately
  would blow up the noise on a quiet axis until it counted as much as the swing.
- A racket is motionless when its window strays from its mean by less than 50 counts, as a root mean
  square with the six channels added together. That's about 0.1 g, or 12 degrees a second.
- A distance is the root of the least sum of squared differences along a path, with both windows
  scaled to size 1. It's rounded up to three places, and a window at the threshold is a hit.
- Levels are rounded to 1/8,000 of that size, with or without `--exhaustive`. That moves a distance
  by about 0.001 for a stroke, and by up to about 0.02 for a minute-long window. Means are rounded to
  whole counts, which can put two barely moving windows of the same shape about 0.05 apart.
- The band is rounded down to whole samples.
- In a sound session, the example is listed among the matches, at distance 0, unless an earlier
  stroke at distance 0 is too near it.
- In the table of stages, "abandoned early" means before a window's last sample.

Refusals:
- A request that makes no sense gets exit code 2 whatever the file holds, and a refusal prints nothing
  on standard output.
- An example that runs past either end of its session is refused.
- `classify` checks the form and the number of its examples before it opens the archive, and quotes
  the first malformed one, even if there are also too many. An argument after the file that begins
  with a dash, and isn't an option, is a malformed example.
- It then checks the examples in order, and the first that can't be used decides the refusal: exit
  code 2 with its text as given and the reason that `search` gives, or 1 if it's in a damaged block.

Damage:
- Strokes are printed as they're found, and a damaged session's message comes where its list ends.
- `swings` stops at a damaged block, and `sessions` checks only the header and the file's size.
- An example may come from any sound block of a damaged session, even one in the part that's skipped.
- A stroke also waits on a damaged window if a chain of ever closer hits, each too near the last,
  leads from it to one that's waiting.

Generating:
- Sessions start on 2021-01-04, 4 to 10 days apart, or further if they last longer than that.
- Ctrl-C, SIGTERM or SIGHUP stops `generate`, which removes its unfinished file and leaves the old
  one. Once every block has been written, it finishes instead.
