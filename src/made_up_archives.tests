// Makes archives for the tests, and damages them.
import io
import ./archive { Archive, blocks_in }
import ./layout { Minutes, block_bytes, decode_header, encode_block, header_bytes }
import ./motion { Block, Sample, block_samples, samples_per_minute }
import ./practice

// Saves sessions of whole minutes as the file "a".
pub fn archive_of(sessions: [List<Sample>]) -> Archive {
  var dated = practice.dated_sessions(1, practice.SessionCount(sessions.size), 1)
  for at, samples in sessions {
    dated[at].minutes = Minutes(samples.size / samples_per_minute)
  }

  archive.save("a", dated, (edit draft) => {
    var bytes = List<u8>.filled(block_bytes, 0)
    for number, samples in sessions.flatten().chunks(block_samples).list() {
      encode_block(Block.of(samples), number, edit bytes)
      draft.add(bytes)
    }
  })

  Archive.open("a")
}

// Flips a bit of one block of an archive, in the byte that's `at` from the block's start. Sessions
// and their blocks are counted from 0.
pub fn damage_block(edit bytes: [u8], session: Int, place: Int, at: Int = 0) {
  require 0 <= at < block_bytes

  header_size = header_bytes(bytes) else panic("the bytes are an archive's")
  sessions = decode_header(bytes[..header_size]) else panic("the header is sound")
  expect 0 <= place < blocks_in(sessions[session])
  number = sessions[..session].sum(earlier => blocks_in(earlier)) + place
  bytes[header_size + number * block_bytes + at] ^= 1
}

// Damages a block of the file "a" in that way.
pub fn damage_saved(session: Int, place: Int, at: Int = 0) {
  var bytes = io.read("a")
  damage_block(edit bytes, session, place, at)
  io.save("a", bytes)
}
