import system { FakeDisk }
import ./archive { Archive }
import ./plain_simulator

with Fs, Disk, FileInfo, FileControl = FakeDisk.new()

// With no warm-up every guess at the footwork is wrong, and with one block about half of them are.
test "an archive is the plain simulator's, however the work is divided" {
  set_time_limit(120s)
  expected = [plain_simulator.session(4, 1, 6), plain_simulator.session(4, 2, 6)]
  for (stint_blocks, warm_up_blocks) in [(24, 2), (4, 2), (1, 1), (2, 0)] {
    generate("a", 4, dated_sessions(4, 2, 1), () => false, Division {
      stint_blocks,
      warm_up_blocks,
    })

    stored = Archive.open("a")
    for session, blocks in expected {
      for place, block in blocks { expect stored.block(session, place) == block }
    }
  }
}

test "the usual warm-up guesses the footwork, so a stint isn't performed twice" {
  var stints = Stints { seed: 1, block_counts: [6], division: Division { stint_blocks: 5 } }
  (some(first), some(second)) = (stints.next(), stints.next()) else panic("there are two stints")
  var earlier = Slot { stint: first }, later = Slot { stint: second }
  earlier.perform(none)
  later.perform(none)
  expect later.first_footwork == earlier.last_footwork
}
