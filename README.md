# strokes
Finds every tennis stroke that resembles a coach's example, in years of simulated racket motion. It
slides the example along each session with dynamic time warping, so quicker, slower and softer
strokes match too.

    stet build
    tmp/main generate practice.rkt               # 167 sessions: ten million samples, 120 MB
    tmp/main sessions practice.rkt
    tmp/main swings practice.rkt --session 1     # what was played, to pick an example from
    tmp/main search practice.rkt --session 1 --at 0:22.60
    tmp/main classify practice.rkt backhand=1@0:22.60 slice=1@0:04.08

The search's example is a backhand, and it lists all of the archive's backhands and nothing else:

    session  date               time  distance
          1  2021-01-04      0:22.60     0.000
          1  2021-01-04      0:25.12     0.142
          1  2021-01-04      0:28.39     0.211
    ...
        167  2024-03-21      9:34.84     0.185

    stage                    removed   share        left
    every window                              10,000,127
    motionless racket      1,839,958  18.40%   8,160,169
    endpoint bound                 0   0.00%   8,160,169
    example's envelope     7,698,239  76.98%     461,930
    window's envelope         18,118   0.18%     443,812
    warp, abandoned early    225,883   2.26%     217,929
    warp, run to the end         525   0.01%     217,404
    overlap with a stroke    211,249   2.11%       6,155

    6,155 strokes in 167 sessions, 10,020,000 samples

| Option of `search` | Default | Meaning |
|-|-|-|
| `--session`, `--at` | | Where the middle of the example is. Matches are listed by their middles too. |
| `--length` | 1.2 | The example's length in seconds, up to 60. |
| `--band` | 10 | How far a stroke may run ahead or behind, as a percentage of the length. |
| `--threshold` | 0.6 | The greatest distance to list. The same shape is 0, and its mirror image about 2. |
| `--apart` | | The least time between a session's strokes, from 0.02 to 60 seconds. |
| `--exhaustive` | | Warps every moving window in full. It lists the same strokes, more slowly. |

`generate` takes `--sessions` (up to 65,535), `--minutes` (up to 60,000) and `--seed`. The exit code
is 1 if a file can't be used, 2 for a request that makes no sense, and 101 if the report can't be
written. To limit the threads, set `STET_CORES`.

`generate` replaces a file only if it's empty or begins with `RACKET01`, as an archive does, even a
damaged one. It refuses any other, and any that it can't read, with exit code 1. A link is judged by
the file that it leads to. It looks when it starts, and again once every block has been written and
synced, so it also keeps a file that appears while it runs. A refusal leaves no unfinished file.

**One moment remains unprotected:** a file that's saved between that last look and the rename that
follows it is replaced. That's usually about a millisecond, but longer if the disk is busy or
`generate` is paused just then. It also can't look in a folder that was moved during the run, if it
may not list that folder, and it misses a folder that's swapped for another just as the save begins.

On four cores with AVX-512 the search above takes about 0.17 s, or 1 s with `--exhaustive`. Ten
years of practice (520 sessions of 90 minutes, 3.4 GB) take 3 to 5 s and 8 MB to generate, and 2.5 to
4.5 s and up to 16 MB to search. A two-second example with a band of 20 takes about 22 s and 16 MB on
the ten years. At threshold 0.4 those searches take half as long, and the loosest threshold takes 35 s
and 35 MB. With only AVX2 a search takes about twice as long. Warping costs the length times the band,
so a minute-long example can take eleven minutes and 20 MB on ten million samples, and far longer with
a wide band.

## Choosing a threshold
No threshold suits every example, and the report can't tell you what it missed.

- **A soft volley can miss other volleys at the default of 0.6, and 0.7 finds more.** The default
  archive has 2,286. `--session 1 --at 5:26.90` lists them all. The soft one at `--session 62 --at
  6:54.60` lists 1,904, or 2,260 with `--threshold 0.7`.
- **For other strokes, 0.7 usually lists swings of another kind, as 0.6 occasionally does.** The
  backhand above lists 6,188 strokes at 0.7, though only 6,155 backhands were played.

These are the results for 100 random examples of each kind, on the default archive:

| Example | Threshold | Share of its kind that it found | Examples that listed another kind |
|-|-|-|-|
| A volley | 0.6 | 77% at worst, and under 99% for a third of them | None |
| A volley | 0.7 | 98% at worst | None |
| Any other stroke | 0.6 | All | 2%, with up to 15 swings each |
| Any other stroke | 0.7 | All | 97%, some with thousands of swings |

## Sorting strokes by example
`classify` takes 1 to 20 examples, each `NAME=SESSION@TIME`, and lists each stroke once, under its
closest example. A name is 1 to 20 ASCII letters, digits and hyphens, beginning with a letter, and
case matters. Examples may share a name, and their strokes then count together. `--length`, `--band`,
`--threshold`, `--apart` and `--exhaustive` work as in `search`, for every example.

    tmp/main classify practice.rkt backhand=1@0:22.60 slice=1@0:04.08 --threshold 0.8

    session  date               time  distance  name
          1  2021-01-04      0:04.08     0.000  slice
          1  2021-01-04      0:11.23     0.259  slice
    ...

    backhand: 6,161 strokes
    slice: 4,699 strokes

The table of stages and the last line follow, as in a search. The table counts a window once for each
example. Of hits that overlap, the stroke is the closest, then the earliest, then the one whose
example was given first.

`--by-session` replaces the list with a line for each session and name. It has the number of strokes,
their median distance (the lower of two middle ones), and the distance and time of the closest:

    session  date        strokes  median  closest         time  name
          1  2021-01-04       31   0.176    0.000      0:22.60  backhand
          1  2021-01-04       25   0.259    0.000      0:04.08  slice
          2  2021-01-12       34   0.179    0.108      0:18.46  backhand

The archive is read once, but each example still goes through every stage. On the ten years, five
examples take about 17 s, or 48 s at threshold 0.8, which is about as long as their five searches.
Memory rises over the first seconds of a run, and levels off at about 20 MB, or 25 MB at 0.8.

## Keeping strokes apart
A short example can match one swing twice. With `--apart SECONDS`, a stroke also rules out the hits in
its session that are less than SECONDS from it, whatever their names. Exactly SECONDS is far enough.
The table counts them under "overlap with a stroke". Strokes never overlap, so a value that's no more
than `--length` changes nothing.

    tmp/main classify practice.rkt backhand=1@0:22.60 slice=1@0:04.08 --length 0.3 --apart 1.5

On the default archive, five examples at `--length 0.3 --threshold 0.8` give 2,499 of the 23,221
swings more than one line within a second of contact. With `--apart 1.5`, each has just one.

## Damaged archives
`search` and `classify` list a damaged session's strokes as far as its first damaged block. They name
that block on standard error, skip the rest of the session, and go on with the next. The exit code is
then 1, and there are no totals, table of stages or last line. `--by-session` prints every sound
session, and nothing of a damaged one. An example in a damaged block, a damaged header, a file of the
wrong size or a read that fails stops the command.

A stroke is left out if it's still waiting on a damaged window that's near enough to rule it out, even
at distance 0. So a greater `--apart` can end a damaged session's list sooner.

Checksums catch damage, with one limit: a sound block from another archive, in the same place, isn't
noticed. So a copy over an older archive of the same size, stopped just between two blocks, is
searched as if it were sound.

## How it works
The racket has six channels, sampled 100 times a second (src/motion.stet), and stored in blocks with
checksums (src/layout.stet). Each core takes four minutes of a session at a time (src/search.stet).
Running sums normalise each window to integer levels (src/sums.stet, src/normalise.stet), so costs
and bounds are exact. Windows go through the stages sixteen at a time, in the lanes of a vector
(src/scan.stet):

1. A screen settles nearly all of them, by estimates in floats and a bound on a group of neighbours
   (src/screen.stet). It leaves to the exact stages whatever rounding could change.
2. The rest face the endpoint bound and the example's envelope (src/bounds.stet), and then a bound
   from the example's strongest samples, which counts as abandoning the warp (src/peaks.stet).
3. Survivors are warped (src/quick_warp.stet).
4. A miss is counted at the first stage in the table that rules it out. So it faces the window's
   envelope, which every hit would pass, and a near miss is warped again, more slowly
   (src/warp.stet).

With several examples, a piece is scanned for each, and a window keeps only its closest
(src/closest.stet). Of hits that are too near each other, the closest is the stroke
(src/collapse.stet). A session's medians come from a count of its strokes at each distance
(src/summary.stet).

`generate` simulates stretches of a session on several cores at once (src/practice.stet). It makes
the same random draws as one generator would (src/draws.stet), so a seed always gives the same file.

## What's proved
A *window* is any stretch of a session that's as long as the example. A *hit* is a moving window
within the threshold. A *stroke* is a hit that's listed, once those too near each other have been
collapsed. The claims compare the code with src/model.stet, which defines motion and distance,
rounding included. The longer reasons are in src/proofs/.

Two gaps apply to all of the rules about searching:
- **The steps are proved one by one, and joining them up is only tested.** That includes reading the
  options and the samples, counting a session's windows, passing each step's results to the next,
  ending a session at a damaged block, starting the next afresh, and printing.
- **That the screen, the first quick filter, loses no hit is only tested.** If it lost one, a stroke
  could be missed, or listed at another time or under another example. `--exhaustive` doesn't use it.

Finding hits:
- **Every hit is real,** and has the distance that a full warp gives (`Query.scan`).
- **No stage after the screen loses a hit,** and `--exhaustive` finds them all.
- **The running sums are exact,** however far a window slides (`Slider.slide`, `Sums.of_windows`). No
  overflow can change a hit's distance.
- **A motionless window is never a hit,** at any threshold, and a motionless example is refused. A
  racket whose readings stay within 20 counts of rest is motionless.
- The screen never misjudges whether a window moves. Its other margins for rounding are only partly
  proved.
- Dividing a session's windows into pieces for the threads skips none and repeats none. Skipping the
  rest of a damaged session takes no window from any other (`Pieces.skip`).

Choosing strokes, in a session that's searched to its end:
- **Strokes are real hits, in order of time. They never overlap, and are at least `--apart` apart**
  (`strokes_keep_apart`).
- **A hit is only left out for a stroke that's too near it,** and is closer to its example, or as close
  and no later. Too near means overlapping, or less than `--apart` away.
- Only one list of strokes meets those two rules, so it doesn't matter where the pieces were cut. At
  most 2,001 hits wait to be collapsed at a time.
- **A stroke goes under the closest example that it's a hit for,** or the first of those that tie
  (`scan_for_all`, `closest_are_enough`). Reordering the examples changes no stroke's time or distance
  (`order_is_ignored`).
- A session's count, median and closest stroke are right for the strokes that it's given, and a
  name's total is the sum of its sessions' counts. Examples that share a name count together.

Files:
- No bytes can crash the checks of a header or a block, and a block only passes if its checksum
  matches. That the checksum covers the whole block, and that a search checks every block, is only
  tested. So is the header's checksum.
- Every reading that a search is given is in the sensor's range, whatever the file holds.
- `generate` checks the file that you name before it writes anything, and the check changes no file.
  That the check refuses the right files, that it's made again after the last block, and that the
  archive then goes to that name, is only tested.

## What's only tested
- **The screen loses no match.** It's compared with the exact stages, and the built program with
  `--exhaustive`. Each margin is tried on windows that are made to round badly, at a limit that they
  only just meet (src/estimate.tests, src/screen.tests). Most margins are proved to cover their own
  rounding, but not to add up rightly. `ends_error` has no proof, so the estimate's tests have to
  pass with a 32nd of it. Copies of the example are tried at every place in a group.
- The options choose the right example, band and threshold, and the report shows the strokes that
  were found.
- With the default options, examples of every kind find most of the swings of their kind, and little
  else (test/defaults.sh).
- The hits, and each stage's count, are a plain version's (src/plain.tests). Nothing is proved of the
  counts, or of the slow warp and its wrapping arithmetic, which only decide counts.
- The results are the same for any number of threads and any size of piece. No proof covers reading
  a piece's samples from the file, or bringing the pieces' hits together. That hits reach the
  collapse in order, and once each, is checked at run time.
- Distances are close to unrounded ones. NOTES.md says how close.
- A generated archive is that of a plain simulator (src/plain_simulator.tests), however the work is
  divided.
- An archive reads back as it was written, damage is reported, and a failed `generate` leaves the
  old file or the new one. An interrupted one removes its unfinished file.
- `generate` refuses a file that isn't an archive or can't be read, and writes nothing. Links, pipes,
  devices and a 100 GB file are tried on the built program (test/replace.sh).
- It also refuses one that appears while it runs, at any file operation before the last block is
  written. Pipes, links and moved folders are tried on the built program (test/appear.sh).
- A damaged session lists the strokes before its first damaged block, however the work is divided.
  It leaves out those that wait on a damaged window, with or without `--apart`.
- Damage in one session changes no other session's lines, and each damaged session is reported once,
  in order, on any number of threads (src/main.tests, test/damage.sh).
- `--apart` refuses bad values, gives the plain version's strokes on any number of threads and with
  `--exhaustive`, and changes only the table's last line.
- `classify` reads and refuses examples as it should, gives the plain version's strokes, and with one
  example gives those of `search`. Its session lines and totals agree with its list, and its stages
  with the separate searches'. The built program is compared with what was played (test/classify.sh).

Time and memory were measured by hand. The scripts in slow/ repeat the checks on ten million samples
and on the longest session.
