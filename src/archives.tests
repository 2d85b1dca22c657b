// Made-up archives for the tests.
import ./archive { Archive }
import ./layout { block_bytes, encode_block }
import ./motion { Block, Sample, block_samples }
import ./practice

// Saves sessions of one minute as the file "a".
pub fn archive_of(sessions: [List<Sample>]) -> Archive {
  schedule = practice.schedule(1, practice.SessionCount(sessions.size), 1)
  archive.save("a", schedule, (edit draft) => {
    var bytes = List<u8>.filled(block_bytes, 0)
    for number, samples in sessions.flatten().chunks(block_samples).list() {
      encode_block(Block.of(samples), number, edit bytes)
      draft.add(bytes)
    }
  })

  Archive.open("a")
}
