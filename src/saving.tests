// What the commands can't show of a save. The rest is in src/commands/generate.tests.
import system { FakeDisk }

with Fs, Disk, FileInfo, FileControl = FakeDisk.new()

test "the blocks are synced before the last look, which leaves little to do after it" {
  expect save("a", [], (edit _) => { Fs.files["a"] = copy "notes".bytes }) fails ForeignFile { .. }
  expect Disk.sync_yielding called
}

test "a file that a link led to is kept, whether or not its folder can be listed" {
  io.make_folders("inbox")
  file_details.chmod("inbox", each(0o700, 0o300))
  file_details.make_symlink("inbox/a", "link")
  expect save("link", [], (edit _) => {
    io.remove("link")
    io.save("inbox/a", "notes")
  }) fails ForeignFile { .. }

  expect io.read("inbox/a") == "notes".bytes
}
