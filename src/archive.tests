import system { FakeDisk }
import ./made_up_archives { archive_of, damage_saved }
import ./motion { Reading, Sample }
import ./recordings { samples_of }

with Fs, Disk, FileInfo, FileControl = FakeDisk.new()

// Each sample says where it belongs.
fn marked(session: Int, at: Int) -> Sample {
  [Reading(session), Reading(at), 0, 0, 0, Reading(-at)]
}

fn marked_archive() -> Archive {
  archive_of(List.filled_by(3, session => List.filled_by(6000, at => marked(session, at))))
}

test "any stretch of any session reads back" {
  stored = marked_archive()
  for session in 0..3 {
    for (from, to) in [
      (0, 0),
      (0, 1),
      (0, 6000),
      (999, 1001),
      (1000, 2000),
      (1500, 4001),
      (5999, 6000),
    ] {
      expect samples_of(stored.planes(session, from, to))
        == List.filled_by(to - from, at => marked(session, from + at))
    }
  }
}

test "a damaged block is reported by any read that touches it" {
  _ = marked_archive()
  damage_saved(2, 2)

  stored = Archive.open("a")
  expect stored.planes(2, 0, 2000).size == 2000
  expect stored.planes(2, 0, 2001) fails BadBlock { session: 2, start: 2000 }
  expect stored.planes(2, 2999, 6000) fails BadBlock { session: 2, start: 2000 }
}

test "a file that's cut short after it's opened is reported" {
  stored = marked_archive()
  file = io.open_to_write("a")
  file.resize(file.size() - 1)

  expect stored.planes(2, 0, 5000).size == 5000
  expect stored.planes(2, 0, 6000) fails BadArchive.wrong_size
  expect stored.block(2, 5) fails BadArchive.wrong_size
}
