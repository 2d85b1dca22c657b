// What `generate` saves, and which files it will replace.
import file_details
import io
import sim
import server/scenarios { CommandResult, check_all_or_nothing, check_concurrent, main_host }
import server/scenarios { read_file_bytes, remove_file, run_command, write_file }
import ../main { notes, refusal, saved, with_archive, with_club, with_machine }

test "the seed decides the archive" with scenarios {
  with_archive(() => {
    _ = run_command("generate same --sessions 2 --minutes 1 --seed 1")
    _ = run_command("generate other --sessions 2 --minutes 1 --seed -1")
    expect saved("same") == saved("a")
    expect saved("other") != saved("a")
  })
}

test "sizes that an archive can't hold are refused" with scenarios {
  with_archive(() => {
    for option in ["--sessions 0", "--sessions 65536", "--minutes 0", "--minutes 60001"] {
      expect run_command("generate b {option}").exit_code == 2
    }

    expect read_file_bytes("b") is none
  })
}

test "whatever fails, the archive is the old one or the new one" with scenarios {
  with_archive(() => check_all_or_nothing("generate a --sessions 1 --minutes 1"))
}

table Concurrent | arguments: Str {
  replace        | "generate a --sessions 1 --minutes 1 --seed 2"
  list           | "sessions a"
}

test "two commands at once act as if one ran after the other" with scenarios {
  with_archive(() => check_concurrent(Concurrent.replace.arguments, each(Concurrent.all).arguments))
}

fn generate_over(name: Str) -> CommandResult {
  run_command("generate {name} --sessions 1 --minutes 1")
}

fn not_replaced(name: Str) -> CommandResult {
  refusal(1, "\"{name}\": it isn't an archive of strokes, so it won't be replaced")
}

fn file_names() -> List<Text> { main_host().edit_disk(disk => disk.files.keys().sorted()) }

fn disk_changes() -> Int { main_host().edit_disk(disk => disk.changes_tried) }

test "generate refuses a file that isn't an archive, and writes nothing" with scenarios {
  with_archive(() => {
    for (name, contents) in [
      ("notes.txt", copy notes.bytes),
      ("short.rkt", copy "RACKET0".bytes),
      ("other.rkt", copy "RACKET02 is newer than RACKET01\n".bytes),
      ("lower.rkt", copy "racket01".bytes),
      ("blank.txt", copy "\n".bytes),
      ("zeros", List<u8>.filled(8, 0)),
      ("shifted.rkt", concat([" ", saved("a")])),
    ] {
      write_file(name, contents)
      changes = disk_changes()
      expect generate_over(name) == not_replaced(name)
      expect saved(name) == contents and disk_changes() == changes
      expect run_command("sessions {name}")
        == refusal(1, "can't use the archive: it isn't an archive of strokes")
    }
  })
}

test "generate refuses an archive with any of its first eight bytes changed" with scenarios {
  with_archive(() => {
    for at in 0..8 {
      var bytes = saved("a")
      bytes[at] ^= 1
      write_file("b", bytes)
      expect generate_over("b") == not_replaced("b")
      expect saved("b") == bytes
    }
  })
}

test "generate refuses a folder, and leaves the file in it" with scenarios {
  with_machine(() => {
    write_file("archives/notes.txt", "Work on the serve.\n")
    expect generate_over("archives") == refusal(1, "\"archives\": it's a folder")
    expect file_names() == ["archives/notes.txt"]
    expect saved("archives/notes.txt") == "Work on the serve.\n".bytes
  })
}

test "generate replaces a sound archive" with scenarios {
  with_club(() => {
    expect run_command("generate club.rkt --sessions 2 --minutes 1")
      == CommandResult { stdout: "Saved 2 sessions, 12,000 samples.\n" }
  })
}

test "generate replaces an empty file" with scenarios {
  with_archive(() => {
    write_file("empty.rkt", "")
    expect generate_over("empty.rkt")
      == CommandResult { stdout: "Saved 1 session, 6,000 samples.\n" }
    expect run_command("sessions empty.rkt").exit_code == 0
  })
}

test "generate replaces an archive that's damaged after its first eight bytes" with scenarios {
  contents = each("RACKET01", "RACKET01 and then anything")
  with_archive(() => {
    write_file("damaged.rkt", contents)
    expect run_command("generate damaged.rkt --sessions 2 --minutes 1")
      == CommandResult { stdout: "Saved 2 sessions, 12,000 samples.\n" }
    expect saved("damaged.rkt") == saved("a")
    expect run_command("sessions damaged.rkt") == run_command("sessions a")
  })
}

test "generate refuses a file that it may write but can't read" with scenarios {
  with_archive(() => {
    for contents in [notes, "", "RACKET01"] {
      write_file("b", contents)
      file_details.chmod("b", 0o200)
      changes = disk_changes()
      expect generate_over("b") == refusal(1, "\"b\": access is denied")
      expect disk_changes() == changes
    }
  })
}

test "generate saves in a folder that it may write in but can't list" with scenarios {
  with_archive(() => {
    write_file("inbox/b", "")
    file_details.chmod("inbox", 0o300)
    expect generate_over("inbox/b") == generate_over("b")
    expect saved("inbox/b") == saved("b")
  })
}

test "a request that makes no sense is refused as such, whatever the file holds" with scenarios {
  with_archive(() => {
    write_file("notes.txt", notes)
    ended = run_command("generate notes.txt --sessions 0")
    expect ended.exit_code == 2 and ended.stdout == "" and ended.stderr.contains("--sessions")
    expect saved("notes.txt") == notes.bytes
  })
}

test "whichever disk call fails, a file that isn't an archive keeps its bytes" with scenarios {
  failing_call = each(0..8)
  with_machine([("notes.txt", notes)], () => {
    main_host().edit_disk(disk => { disk.failing_calls = [failing_call] })
    ended = generate_over("notes.txt")
    expect ended.exit_code == 1 and ended.stdout == ""
    expect saved("notes.txt") == notes.bytes
  })
}

// Pauses a run of generate before this file operation, and calls `meddle`. Returns how the run
// ended, and what `meddle` returned, or none if the run ended first.
fn generate_with<T>(
  name: Str,
  operation: Int,
  meddle: concurrent fn() -> T,
) -> (CommandResult, T?) {
  sim.pause_at_file_operation(operation, 1m, () => generate_over(name), _ => meddle())
}

// Returns the first file operation of a run that comes after its unfinished file was made.
fn first_while_writing() -> Int {
  for operation in 1..100 {
    (_, names) = generate_with("trial", operation, file_names)
    remove_file("trial")
    if (names else panic("the run made an unfinished file")) != file_names() { return operation }
  }

  panic("the run made an unfinished file")
}

test "notes that are saved while generate runs are kept" with scenarios {
  with_archive(() => {
    (ended, _) = generate_with("r.rkt", first_while_writing(), () => write_file("r.rkt", notes))
    expect ended == not_replaced("r.rkt")
    expect saved("r.rkt") == notes.bytes and file_names() == ["a", "r.rkt"]
  })
}

// The unfinished file's size, or 0 if there's none. Its name is the only one that's hidden.
fn bytes_written() -> Int {
  file_names().filter(name => name.starts_with(".")).sum(name => saved(name).size)
}

test "whenever a file appears before the last block is written, it's judged as at the start"
    with scenarios {
  set_time_limit(120s)
  (contents, is_replaceable) =
    each((notes, false), ("RACKET0", false), ("", true), ("RACKET01", true))
  had_archive = each(false, true)
  with_archive(() => {
    success = generate_over("new")
    archive_bytes = saved("new")
    for operation in 1..100 {
      if had_archive { write_file("b", saved("a")) } else { remove_file("b") }
      (ended, is_late) = generate_with("b", operation, () => {
        is_written = bytes_written() == archive_bytes.size or read_file_bytes("b") == archive_bytes
        write_file("b", contents)
        is_written
      })

      expect file_names() == ["a", "b", "new"]
      match is_late {
        none => return
        some(false) if is_replaceable => expect ended == success and saved("b") == archive_bytes
        some(false) => expect ended == not_replaced("b") and saved("b") == contents.bytes

        // It may come before the last look, between that and the rename, or after both.
        some(true) if ended == success =>
          expect saved("b") == archive_bytes or saved("b") == contents.bytes
        some(true) =>
          expect not is_replaceable and ended == not_replaced("b") and saved("b") == contents.bytes
      }
    }

    panic("a run has fewer than 100 file operations")
  })
}

test "whenever a link is removed before the last block is written, notes where it led are kept"
    with scenarios {
  set_time_limit(120s)
  with_archive(() => {
    _ = generate_over("new")
    archive_bytes = saved("new")
    for operation in 1..100 {
      for name in ["b", "link"] { io.remove("./{name}") }
      file_details.make_symlink("b", "link")
      (_, is_late) = generate_with("link", operation, () => {
        is_written = bytes_written() == archive_bytes.size
        io.remove("link")
        write_file("b", notes)
        is_written
      })

      if is_late != false { return }
      expect saved("b") == notes.bytes
    }

    panic("a run has fewer than 100 file operations")
  })
}
