// An archive of practice sessions, in one file.
import file_changes { Writer }
import file_details
import io
import ./layout { Session, block_bytes, decode_block, decode_header, encode_header }
import ./layout { header_bytes, magic, preamble_bytes, sound_readings }
import ./motion { Block, block_samples, blocks_per_minute }
import ./planes { Loader, Planes }

// Damage that leaves none of the archive fit to use.
pub type BadArchive = not_an_archive | bad_header | wrong_size

// Damage to one block, which spoils no other session. `start` is the block's first sample. Sessions
// are counted from 0 here, though reports count them from 1.
pub data BadBlock { session: Size, start: Size }

pub fn blocks_in(session: Session) -> Size { session.minutes * blocks_per_minute }

pub fn samples_in(session: Session) -> Size { session.minutes * blocks_per_minute * block_samples }

// A file that holds something other than an archive.
pub data ForeignFile { name: Text }

// Fails for an ordinary file, or a link to one, unless it's empty or begins as an archive does.
// Anything else is left for `save` to judge, since reading a pipe or a terminal could wait forever.
pub fn check_replaceable(path: Path) {
  claim never uses files except [files.read]

  if io.stat(path)?.kind == :file { check_contents(io.open(path)) }
}

fn check_contents(file: io.File) {
  var start = [u8(0); magic.size]
  size = file.read_at(0, edit start)
  if size > 0 and start[..size] != magic.bytes { fail ForeignFile { name: file.name } }
}

// Judges a name as it was judged before its save began.
fn check_again(path: Path) {
  check_replaceable(path)

  // A save only refuses a folder, a pipe or a device as it begins, so begin one that can't succeed.
  if io.stat(path) is some(found) and found.kind != :file {
    file_changes.save_by_writer(path, _ => fail io.error(path, :changed))
  }
}

// Runs `write`, and then checks the file at `target`, in the folder that it was in beforehand. A
// save that has begun replaces that one, even if the folder is moved.
fn check_target_after<E>(target: Path, write: fn() fails E) {
  // A folder that can't be listed can be saved in, but can't be held open.
  can_hold_folder = file_details.with_parent(
    target,
    (_, _) => true,
  ) catch io.Error { reason: :denied, .. } {
    false
  }

  if not can_hold_folder {
    write()
    return check_replaceable(target)
  }

  file_details.with_parent(target, (folder, name) => {
    write()
    if folder.stat(name)?.kind == :file { check_contents(folder.open(name)) }
  })
}

// An archive whose header has been written.
pub type Draft { writer: Writer }

pub fn Draft.add(edit self, blocks: [u8]) { @writer.add(blocks) }

// Replaces the file, all at once, unless by then it holds something other than an archive.
// `add_blocks` has to add every block's bytes, in order.
pub fn save(path: Path, sessions: [Session], add_blocks: fn(edit Draft) fails io.Error) {
  // A Writer refuses every device, but /dev/null has to be accepted. It keeps nothing.
  if io.stat(path)?.kind == :char_device {
    return io.save_with(path, _ => {})
  }

  // A link is followed just once, so the file that's replaced is checked even if the link changes.
  // A save says why it can't follow one.
  target = file_details.resolve_link(path) catch error {
    return file_changes.save_by_writer(path, _ => fail error)
  }

  file_changes.save_by_writer(target, (edit writer) => {
    check_target_after(target, () => {
      writer.add(encode_header(sessions))
      var draft = Draft { writer: writer.take() }
      add_blocks(edit draft)
      writer = take draft.writer

      // A sync can take seconds, which mustn't pass between the checks and the rename.
      writer.sync()
      check_again(path)
    })
  })
}

pub type Archive {
  pub readonly sessions: List<Session>,
  file: io.File,
  header_size: Size,
  first_blocks: List<Size>,  // The number of each session's first block.
}

// Checks the header and the file's size. Each block is checked when it's read.
pub fn Archive.open(path: Path) -> Archive {
  file = io.open(path)
  preamble = file.read_exact(0, preamble_bytes) else fail BadArchive.not_an_archive
  header_size = header_bytes(preamble) else fail BadArchive.not_an_archive
  header = file.read_exact(0, header_size) else fail BadArchive.bad_header
  sessions = decode_header(header) else fail BadArchive.bad_header

  var first_blocks = List<Size>(), block_count: Size = 0
  for session in sessions {
    first_blocks.push(block_count)
    block_count += blocks_in(session)
  }

  if file.size() != header_size + block_count * block_bytes { fail BadArchive.wrong_size }
  Archive { sessions, file, header_size, first_blocks }
}

pub fn Archive.block(self, session: Size, place: Size) -> Block {
  require session < @sessions.size, place < blocks_in(@sessions[session])

  number = @first_blocks[session] + place
  start = place * block_samples
  bytes = @file.read_exact(@header_size + number * block_bytes, block_bytes)
    else fail BadArchive.wrong_size
  decode_block(bytes, number, u32(start)) else fail BadBlock { session, start }
}

// Fewer would mean more calls to the system, and more would push the planes out of a core's cache.
const blocks_per_read = 5

// Returns a session's samples from `from` up to `to`.
pub fn Archive.planes(self, session: Size, from: Size, to: Size) -> Planes {
  require session < @sessions.size, from <= to <= samples_in(@sessions[session])

  (first, end) = (from / block_samples, to.ceil_div(block_samples))
  var loader = Loader.new((end - first) * block_samples)
  var buffer = List<u8>.filled(min(end - first, blocks_per_read) * block_bytes, 0)
  for place in first..end by blocks_per_read {
    number = @first_blocks[session] + place
    count = min(end - place, blocks_per_read)
    size = @file.read_at(@header_size + number * block_bytes, edit buffer[..count * block_bytes])
    for k in 0..count {
      if size < (k + 1) * block_bytes { fail BadArchive.wrong_size }
      readings = sound_readings(buffer.chunk(k, block_bytes), number + k)
        else fail BadBlock { session, start: (place + k) * block_samples }
      loader.add_block(readings)
    }
  }

  loader.into_planes(from - first * block_samples, to - first * block_samples)
}
