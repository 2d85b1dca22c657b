// Made-up archives for the tests.
import ./archive { Archive }
import ./layout { Minutes, block_bytes, encode_block }
import ./motion { Block, Sample, block_samples, samples_per_minute }
import ./practice

// Saves sessions of whole minutes as the file "a".
pub fn archive_of(sessions: [List<Sample>]) -> Archive {
  var schedule = practice.schedule(1, practice.SessionCount(sessions.size), 1)
  for at, samples in sessions {
    schedule[at].minutes = Minutes(samples.size / samples_per_minute)
  }

  archive.save("a", schedule, (edit draft) => {
    var bytes = List<u8>.filled(block_bytes, 0)
    for number, samples in sessions.flatten().chunks(block_samples).list() {
      encode_block(Block.of(samples), number, edit bytes)
      draft.add(bytes)
    }
  })

  Archive.open("a")
}
