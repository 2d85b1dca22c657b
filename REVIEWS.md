# Reviews

## 2027-01-07, at 57a4cb4: no bug found

### What was tried
- **About 2,900 random `search` and `classify` requests,** against a separate program that warps every
  window in full. Half of the archives were simulated, and half were made by hand, with saturated,
  constant, periodic, barely moving and repeated motion. Lengths ran from 0.02 to 60, bands from 0 to
  100, thresholds from 0 to 2, `--apart` from 0.02 to 60, and threads from 1 to 9. The strokes, the
  stage counts, `--by-session` and `--exhaustive` all agreed.
- **About 2,500 of those again, with one bit of a block flipped.** Each ended with exit code 1, listed
  no stroke that the damage could change, and left out only those that were waiting on it.
- **Arguments:** odd and extreme values of `--apart`, times, sessions, seeds, names and paths, and
  examples at each end of a session.
- **Files:** links of several kinds, pipes, devices, a size limit, a full output, two `generate`s at
  once, signals, `nohup`, and an archive that's replaced or cut short during a search.
- **The largest inputs:** 65,535 sessions, one session of 1,000 hours, and 20 examples at threshold 2.
  None took more than 31 MB. README.md's counts of backhands and of repeated swings are right.

### For the owner to decide
The documents name each of these gaps, and each was seen.

1. **`generate` can destroy a file that appears while it runs.** Start `generate r.rkt --sessions 200
   --minutes 90`, and then write some notes to r.rkt. They're replaced, with no warning. Should it
   look again just before it replaces the file?
2. **A copy that stops between two blocks gives a wrong answer, with no warning.** Generate two
   archives with `--sessions 3 --minutes 2`, at seeds 1 and 2, and copy the first 216,572 bytes of the
   first over the second. `search --session 1 --at 0:22.60` then lists 26 strokes from both, with exit
   code 0, where the first has 27. Is noticing that worth a new format?
3. **A very long example takes minutes.** On the default archive and four cores, `search --session 1
   --at 30` took 0.4 s at `--length 10`, 7 s at 20, 29 s at 30 and 243 s at 60, with no sign of
   progress. README.md said that the last could take a minute. Do you need examples that long?
4. **One damaged byte stops every search at that block.** With a byte changed in session 2 of 167, the
   165 sound sessions after it can't be searched, and `sessions` shows nothing wrong. The search does
   report the damage. Should there be a way to go on past it?
5. **An `--apart` below `--length` is accepted and does nothing.** `--apart 0.1` gives the same report
   as no `--apart`. This is the open question in NOTES.md.
