// An archive of practice sessions, in one file. This reads one, and src/saving.stet writes one.
part saving

import file_changes { Writer }
import file_details
import io
import ./layout { Session, block_bytes, decode_block, decode_header, encode_header }
import ./layout { header_bytes, magic, preamble_bytes, sound_readings }
import ./motion { Block, block_samples, blocks_per_minute }
import ./planes { Loader, Planes }

// Damage that leaves none of the archive fit to use.
pub type BadArchive = not_an_archive | bad_header | wrong_size

// Damage to one block, which spoils no other session. `start` is the block's first sample. Sessions
// are counted from 0 here, though reports count them from 1.
pub data BadBlock { session: Size, start: Size }

pub fn blocks_in(session: Session) -> Size { session.minutes * blocks_per_minute }

pub fn samples_in(session: Session) -> Size { session.minutes * blocks_per_minute * block_samples }

pub type Archive {
  pub readonly sessions: List<Session>,
  file: io.File,
  header_size: Size,
  first_blocks: List<Size>,  // The number of each session's first block.
}

// Checks the header and the file's size. Each block is checked when it's read.
pub fn Archive.open(path: Path) -> Archive {
  file = io.open(path)
  preamble = file.read_exact(0, preamble_bytes) else fail BadArchive.not_an_archive
  header_size = header_bytes(preamble) else fail BadArchive.not_an_archive
  header = file.read_exact(0, header_size) else fail BadArchive.bad_header
  sessions = decode_header(header) else fail BadArchive.bad_header

  var first_blocks = List<Size>(), block_count: Size = 0
  for session in sessions {
    first_blocks.push(block_count)
    block_count += blocks_in(session)
  }

  if file.size() != header_size + block_count * block_bytes { fail BadArchive.wrong_size }
  Archive { sessions, file, header_size, first_blocks }
}

pub fn Archive.block(self, session: Size, place: Size) -> Block {
  require session < @sessions.size, place < blocks_in(@sessions[session])

  number = @first_blocks[session] + place
  start = place * block_samples
  bytes = @file.read_exact(@header_size + number * block_bytes, block_bytes)
    else fail BadArchive.wrong_size
  decode_block(bytes, number, u32(start)) else fail BadBlock { session, start }
}

// Fewer would mean more calls to the system, and more would push the planes out of a core's cache.
const blocks_per_read = 5

// Returns a session's samples from `from` up to `to`.
pub fn Archive.planes(self, session: Size, from: Size, to: Size) -> Planes {
  require session < @sessions.size, from <= to <= samples_in(@sessions[session])

  (first, end) = (from / block_samples, to.ceil_div(block_samples))
  var loader = Loader.new((end - first) * block_samples)
  var buffer = List<u8>.filled(min(end - first, blocks_per_read) * block_bytes, 0)
  for place in first..end by blocks_per_read {
    number = @first_blocks[session] + place
    count = min(end - place, blocks_per_read)
    size = @file.read_at(@header_size + number * block_bytes, edit buffer[..count * block_bytes])
    for k in 0..count {
      if size < (k + 1) * block_bytes { fail BadArchive.wrong_size }
      readings = sound_readings(buffer.chunk(k, block_bytes), number + k)
        else fail BadBlock { session, start: (place + k) * block_samples }
      loader.add_block(readings)
    }
  }

  loader.into_planes(from - first * block_samples, to - first * block_samples)
}
