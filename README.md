# strokes
A coach picks one good tennis stroke, and this program finds every stroke like it in years of
simulated racket motion. It slides the example along each practice session with dynamic time warping,
so quicker, slower and softer strokes match too.

## Finding strokes
These commands build the program, simulate an archive of 167 sessions (ten million samples, 120 MB),
show what was played, and search for the backhand at 0:22.60 in session 1.

    stet build
    tmp/main generate practice.rkt
    tmp/main sessions practice.rkt
    tmp/main swings practice.rkt --session 1
    tmp/main search practice.rkt --session 1 --at 0:22.60

The search lists all of the archive's backhands and nothing else. A *window* is any stretch of a
session that's as long as the example, and the table counts each at the first stage that rules it out.

    session  date               time  distance
          1  2021-01-04      0:22.60     0.000
          1  2021-01-04      0:25.12     0.142
    ...

    stage                    removed   share        left
    every window                              10,000,127
    motionless racket      1,839,958  18.40%   8,160,169
    endpoint bound                 0   0.00%   8,160,169
    example's envelope     7,698,239  76.98%     461,930
    window's envelope         18,118   0.18%     443,812
    warp, abandoned early    225,883   2.26%     217,929
    warp, run to the end         525   0.01%     217,404
    overlap with a stroke    211,249   2.11%       6,155

    6,155 strokes in 167 sessions, 10,020,000 samples

| Option | Default | Meaning |
|-|-|-|
| `--session`, `--at` | | These give the example's middle. Strokes are listed by their middles too. |
| `--length` | 1.2 | The example lasts this many seconds, from 0.02 to 60. |
| `--band` | 10 | A stroke may run ahead or behind by this percentage of the length. |
| `--threshold` | 0.6 | No greater distance is listed. The same shape is 0, and its mirror image about 2. |
| `--apart` | | A session's strokes are at least this many seconds apart, from 0.02 to 60. |
| `--exhaustive` | | Every moving window is warped in full, which lists the same strokes more slowly. |

If a short example matches one swing twice, try `--apart 1.5`. The hits that it rules out count as
overlaps. Strokes never overlap, so a value that's no more than `--length` changes nothing.

The exit code is 1 if a file can't be used, 2 for a request that makes no sense, and 101 if the report
can't be written. To limit the threads, set `STET_CORES`.

## Sorting strokes by example
`classify` takes 1 to 20 examples, each `NAME=SESSION@TIME`, and lists each stroke once, under its
closest example. It takes the other options of `search`, and ends with the same table, which counts a
window once for each example.

    tmp/main classify practice.rkt backhand=1@0:22.60 slice=1@0:04.08 --threshold 0.8

    session  date               time  distance  name
          1  2021-01-04      0:04.08     0.000  slice
          1  2021-01-04      0:11.23     0.259  slice
    ...

    backhand: 6,161 strokes
    slice: 4,699 strokes

A name is 1 to 20 ASCII letters, digits and hyphens, beginning with a letter, and case matters.
Examples may share a name, and their strokes then count together. `--by-session` replaces the list
with a line for each session and name. It has the number of strokes, their median distance (the lower
of two middle ones), and the distance and time of the closest.

## Choosing a threshold
No threshold suits every example, and the report can't tell you what it missed.

- **A soft volley can miss other volleys at the default of 0.6, and 0.7 finds more.** The default
  archive has 2,286. `--session 1 --at 5:26.90` lists them all. The soft one at `--session 62 --at
  6:54.60` lists 1,904, or 2,260 with `--threshold 0.7`.
- **For other strokes, 0.7 usually lists swings of another kind, as 0.6 occasionally does.** The
  backhand above lists 6,188 strokes at 0.7, though only 6,155 backhands were played.

These are the results for 100 random examples of each kind, on the default archive:

| Example | Threshold | Share of its kind that it found | Examples that listed another kind |
|-|-|-|-|
| A volley | 0.6 | 77% at worst, and under 99% for a third of them | None |
| A volley | 0.7 | 98% at worst | None |
| Any other stroke | 0.6 | All | 2%, with up to 15 swings each |
| Any other stroke | 0.7 | All | 97%, some with thousands of swings |

## Archives
`generate` takes `--sessions` (up to 65,535), `--minutes` (up to 60,000) and `--seed`. It replaces a
file only if it's empty or begins with `RACKET01`, as even a damaged archive does. It refuses any
other, and any that it can't read, even one that appears while it runs, and leaves no unfinished file.
A link is judged by the file that it leads to.

`search` and `classify` list a damaged session's strokes as far as its first damaged block. They name
that block on standard error, and go on with the next session. The exit code is then 1, and the report
has no totals, table or last line. `--by-session` prints nothing of a damaged session. A stroke is
left out, even at distance 0, if it waits on a damaged window that's near enough to rule it out, so a
greater `--apart` can end the list sooner. An example in a damaged block, a damaged header, a file of
the wrong size or a read that fails stops the command.

## Limits
- `generate` replaces a file that's saved between its last look and the rename that follows. That's
  usually about a millisecond, but longer if the disk is busy or `generate` is paused just then.
- It can't see a file that appears in a folder that was moved during the run, if it may not list that
  folder. It also misses a folder that's swapped for another just as the save begins.
- The checksums don't notice a sound block from another archive, in the same place. So a copy over an
  older archive of the same size, stopped just between two blocks, is searched as if it were sound.
- Warping costs the length times the band. A minute-long example can take eleven minutes and 20 MB on
  ten million samples, and far longer with a wide band.

On four cores with AVX-512, the first search above takes about 0.17 s, or 1 s with `--exhaustive`.
With only AVX2 a search takes about twice as long. These figures were measured by hand, on ten years
of practice (520 sessions of 90 minutes, 3.4 GB):

| Job | Time | Memory |
|-|-|-|
| Generating | 3 to 5 s | 8 MB |
| Searching | 2.5 to 4.5 s, or half that at threshold 0.4 | 16 MB |
| Searching with `--length 2 --band 20` | 22 s, or half that at threshold 0.4 | 16 MB |
| Searching at the loosest threshold | 35 s | 35 MB |
| Classifying with five examples | 17 s, or 48 s at threshold 0.8 | 20 MB, or 25 MB |

## What's proved, and what's only tested
A *hit* is a moving window within the threshold, and a *stroke* is a hit that's listed. The claims
compare the code with src/model.stet, which defines motion and distance, rounding included. A name in
parentheses is where a proof is stated. The tests compare the code with a plain search and a plain
simulator, and the scripts in test/ and slow/ try the built program, up to the longest session.

**The steps are proved one by one, and joining them up is only tested.** That includes reading the
options and the samples, counting a session's windows, passing each step's results to the next, and
printing.

### Hits
- *Proved:* Every hit is real, and has the distance that a full warp gives. No stage after the
  screen, which is the first quick filter, loses a hit, and `--exhaustive` finds them all
  (`Query.scan`).
- *Only tested:* **The screen loses no hit.** If it did, a stroke could be missed, or listed at
  another time or under another example. Its margins for rounding are only partly proved, and
  `ends_error` has no proof. `--exhaustive` doesn't use it.

### Numbers
- *Proved:* The running sums are exact however far a window slides (`Slider.slide`,
  `Sums.of_windows`), and no overflow can change a hit's distance.
- *Only tested:* Distances are close to unrounded ones, as NOTES.md says. The counts in the table of
  stages are right.

### A still racket
- *Proved:* A motionless window is never a hit, and a motionless example is refused. The screen
  never misjudges whether a window moves. A racket that stays within 20 counts of rest is motionless
  (`lying_still_is_motionless`).
- *Only tested:* A racket on the simulator's bench is motionless, and one in a swing never is.

### Strokes
- *Proved:* In a session that's searched to its end, strokes are real hits, in order of time, that
  never overlap and are at least `--apart` apart. A hit is only left out for a stroke that overlaps
  it or is less than `--apart` away, and is closer to its example, or as close and no later
  (`settled_by`, `strokes_keep_apart`). Only one list meets those rules (`strokes_are_fixed`). At most
  2,001 hits wait to be settled.
- *Only tested:* With the default options, an example of any kind finds most swings of its kind, and
  little else. That hits arrive in order, once each, is checked at run time.

### Sorting by example
- *Proved:* A stroke goes under the closest example that it's a hit for, or the first of those that
  tie (`scan_for_all`, `closest_are_enough`). Reordering the examples changes no time or distance
  (`order_is_ignored`). A session's count, median and closest stroke are right for the strokes that
  it's given, and a name's total is the sum of its sessions' counts (`Summary`, `Scorecard`).
- *Only tested:* One example finds what `search` finds, and the session lines and totals agree with
  the list. Bad examples and options are refused.

### Threads
- *Proved:* Dividing a session's windows into pieces skips none and repeats none (`Pieces.next`).
- *Only tested:* Reports and archives are the same on any number of threads, however the work is
  divided.

### Damage
- *Proved:* No bytes can crash the checks of a header or a block. A block only passes if its
  checksum matches and its readings are in the sensor's range (`sound_readings`). Skipping the rest
  of a session takes no window from another (`Pieces.skip`).
- *Only tested:* The checksums cover the header and the whole of each block, and a search checks
  every block. A damaged session ends where it should, is reported once, and changes no other.

### Generating
- *Proved:* `generate` checks the file that you name before it writes anything, and that check
  changes no file (`generate`).
- *Only tested:* The check refuses the right files, and is made again after the last block. The
  archive goes to that name and reads back. A failed or interrupted run leaves the old file or the
  new one.

## Finding your way in the code
src/simulator.stet makes the motion, and src/layout.stet stores it. src/search.stet gives each core
four minutes of a session at a time. src/scan.stet takes the windows through the screen, the bounds and
the warp, sixteen at a time, and src/collapse.stet turns the hits into strokes. AGENTS.md says where
the proofs and the tests are.
