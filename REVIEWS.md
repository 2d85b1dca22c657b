# Reviews

## 2027-01-07, at 57a4cb4: no bug found

### What was tried
- **About 2,900 random `search` and `classify` requests,** against a separate program that warps every
  window in full. Half of the archives were simulated, and half were made by hand, with saturated,
  constant, periodic, barely moving and repeated motion. Lengths ran from 0.02 to 60, bands from 0 to
  100, thresholds from 0 to 2, `--apart` from 0.02 to 60, and threads from 1 to 9. The strokes, the
  stage counts, `--by-session` and `--exhaustive` all agreed.
- **About 2,500 of those again, with one bit of a block flipped.** Each ended with exit code 1, listed
  no stroke that the damage could change, and left out only those that were waiting on it.
- **Arguments:** odd and extreme values of `--apart`, times, sessions, seeds, names and paths, and
  examples at each end of a session.
- **Files:** links of several kinds, pipes, devices, a size limit, a full output, two `generate`s at
  once, signals, `nohup`, and an archive that's replaced or cut short during a search.
- **The largest inputs:** 65,535 sessions, one session of 1,000 hours, and 20 examples at threshold 2.
  None took more than 31 MB. README.md's counts of backhands and of repeated swings are right.

### For the owner to decide
The documents name each of these gaps, and each was seen.

1. **`generate` can destroy a file that appears while it runs.** Start `generate r.rkt --sessions 200
   --minutes 90`, and then write some notes to r.rkt. They're replaced, with no warning. Should it
   look again just before it replaces the file?
2. **A copy that stops between two blocks gives a wrong answer, with no warning.** Generate two
   archives with `--sessions 3 --minutes 2`, at seeds 1 and 2, and copy the first 216,572 bytes of the
   first over the second. `search --session 1 --at 0:22.60` then lists 26 strokes from both, with exit
   code 0, where the first has 27. Is noticing that worth a new format?
3. **A very long example takes minutes.** On the default archive and four cores, `search --session 1
   --at 30` took 0.4 s at `--length 10`, 7 s at 20, 29 s at 30 and 243 s at 60, with no sign of
   progress. README.md said that the last could take a minute. Do you need examples that long?
4. **One damaged byte stops every search at that block.** With a byte changed in session 2 of 167, the
   165 sound sessions after it can't be searched, and `sessions` shows nothing wrong. The search does
   report the damage. Should there be a way to go on past it?
5. **An `--apart` below `--length` is accepted and does nothing.** `--apart 0.1` gives the same report
   as no `--apart`. This is the open question in NOTES.md.

## 2027-01-07, at ca9f289, a second review: no bug found

### What was tried
- **The screen, where it has the least room.** About 14,600 searches of 667 hand-made archives, each
  with the threshold set to exactly a stroke's distance. They had stepped shapes, faint motion on a
  large offset, and bands from 0 to 10. Each had the same strokes and number of hits as `--exhaustive`.
- **Every kind of stroke as the example,** 40 of each, against what was played. No search listed a
  swing of another kind, or one swing twice. Each found at least 99% of its kind, apart from volleys
  (see below). 1,000 listed distances were within 0.0012 of unrounded ones.
- **Other builds and processors.** The untuned program (4314aff) gave the same six archives, and the
  same five reports, as did the one before `--apart`. One archive and five reports were also the same
  under valgrind, which has no AVX-512. One of each was the same on 1, 64 and 256 threads.
- **Failing system calls:** a full disk, and failed reads, writes, syncs, renames and thread starts.
  Each gave an error or the right result, and left a whole archive. After SIGKILL or SIGQUIT,
  `generate` leaves a hidden unfinished file, which the next `generate` to that name removes.
- **Files and output:** blocks that are blanked, repeated or swapped, swapped sessions, two archives
  joined, headers with no sessions or extreme dates, a partly cached archive, output sent into the
  archive itself, closed streams, and a reader that stalls for 40 s, which took no more memory.

### For the owner to decide
The five questions above still stand. This one is new, and no document mentions it.

6. **With the default options, a volley misses many of the other volleys.** The default archive has
   2,286. `search --session 1 --at 5:26.90`, a volley at the usual tempo and power, lists 1,876.
   `search --session 62 --at 6:54.60`, a soft one, lists 8. Of 200 volleys tried as the example, the
   median found 1,281, and `classify` undercounts them too. It isn't counted as a bug, since the rest
   are over the threshold, and `--exhaustive` agrees. But a coach who has seen the defaults find every
   backhand would trust these totals. With `--threshold 0.7`, each of the 200 found at least 2,210,
   and nothing else. Should the default change, or README.md say what a volley needs?

## 2027-01-07: the owner's answers
Questions 1, 4 and 6 were faults, and have been fixed. For 2, 3 and 5, the program stays as it is.
