// Saves an archive, without ever replacing a file that holds something else.
//
// Two files are checked. The *name* is the path as it was given, wherever that leads at the time.
// The *target* is where it led as the save began, which is the file that the save replaces. They
// only differ if a link or a folder is moved. The order is:
//
// 1. `check_name_before_writing`, which is for the caller to do before it starts any work.
// 2. The archive is written to a hidden file beside the target, and synced.
// 3. `check_name_after_writing` and `check_target_after_writing`.
// 4. The hidden file is renamed over the target.
//
// The checks here only judge what an ordinary file holds, since reading a pipe or a terminal could
// wait forever. Std's saves refuse every other kind of file, as they begin.
part of archive

// A file that holds something other than an archive.
pub data ForeignFile { name: Text }

// An archive whose header has been written.
pub type Draft { writer: Writer }

pub fn Draft.add(edit self, blocks: [u8]) { @writer.add(blocks) }

// Replaces the file, all at once, unless by then it holds something other than an archive.
// `add_blocks` has to add every block's bytes, in order.
pub fn save(path: Path, sessions: [Session], add_blocks: fn(edit Draft) fails io.Error) {
  // /dev/null has to be accepted, but a Writer can't save to it. `io.save_with` accepts that one
  // device, which keeps nothing, and it fails for all the others.
  if io.stat(path)?.kind == :char_device {
    return io.save_with(path, _ => {})
  }

  // A link is followed just once, so the file that's replaced is checked even if the link changes.
  target = file_details.resolve_link(path) catch error { return fail_as_a_save_would(path, error) }
  file_changes.save_by_writer(target, (edit writer) => with_held_folder(target, held => {
    writer.add(encode_header(sessions))
    var draft = Draft { writer: writer.take() }
    add_blocks(edit draft)
    writer = take draft.writer

    // A sync can take seconds, which mustn't pass between the checks and the rename.
    writer.sync()
    check_name_after_writing(path)
    check_target_after_writing(target, held)
  }))
}

// The rule itself: a file may be replaced if it's empty, or begins as an archive does.
fn refuse_if_foreign(file: io.File) {
  var start = [u8(0); magic.size]
  size = file.read_at(0, edit start)
  if size > 0 and start[..size] != magic.bytes { fail ForeignFile { name: file.name } }
}

// Applies the rule if the path is an ordinary file, or a link to one.
fn refuse_if_foreign_at(path: Path) {
  if io.stat(path)?.kind == :file { refuse_if_foreign(io.open(path)) }
}

pub fn check_name_before_writing(path: Path) {
  claim never uses files except [files.read]

  refuse_if_foreign_at(path)
}

// The save has begun by now, so it wouldn't notice a folder, a pipe or a device that has appeared.
fn check_name_after_writing(path: Path) {
  refuse_if_foreign_at(path)
  if io.stat(path) is some(found) and found.kind != :file {
    fail_as_a_save_would(path, io.error(path, :changed))
  }
}

fn check_target_after_writing(target: Path, held: HeldFolder?) {
  HeldFolder { folder, name } = held else return refuse_if_foreign_at(target)
  if folder.stat(name)?.kind == :file { refuse_if_foreign(folder.open(name)) }
}

// The target's open folder, and its name there. These still find it if the folder is moved.
data HeldFolder { folder: read io.Folder, name: Str }

// `work` gets none for a folder that can't be listed, which can be saved in but can't be held open.
fn with_held_folder<E>(target: Path, work: fn(HeldFolder?) fails E) {
  can_hold = file_details.with_parent(
    target,
    (_, _) => true,
  ) catch io.Error { reason: :denied, .. } {
    false
  }

  if not can_hold { return work(none) }
  file_details.with_parent(target, (folder, name) => work(HeldFolder { folder, name }))
}

// Fails with std's own reason for not saving to this path, so that a refusal reads the same
// whenever it comes. Std only gives that to a save that's beginning. If it has no objection, the
// save is dropped with `otherwise`, and nothing is replaced.
fn fail_as_a_save_would(path: Path, otherwise: io.Error) {
  file_changes.save_by_writer(path, _ => fail otherwise)
}
