// These tests run the real main on a simulated machine.
import server/scenarios { CommandResult, check_all_or_nothing, check_concurrent }
import server/scenarios { read_file_bytes, run_command, write_file }

// Runs a test's commands on a machine whose file "a" is a small archive.
fn with_archive(scene: fn()) {
  scenarios.run(main, autostart: false, () => {
    expect run_command("generate a --sessions 2 --minutes 1")
      == CommandResult { stdout: "Saved 2 sessions, 12,000 samples.\n" }
    scene()
  })
}

fn saved(path: Str) -> List<u8> { read_file_bytes(path) else panic("the file was saved") }

fn refusal(exit_code: u8, message: Str) -> CommandResult {
  CommandResult { exit_code, stderr: "strokes: {message}\n" }
}

test "an archive lists its sessions" with scenarios {
  with_archive(() => {
    expect run_command("sessions a").stdout == """
      session  date        minutes
            1  2021-01-04        1
            2  2021-01-12        1

      2 sessions, 12,000 samples

      """
  })
}

test "the seed decides the archive" with scenarios {
  with_archive(() => {
    _ = run_command("generate same --sessions 2 --minutes 1 --seed 1")
    _ = run_command("generate other --sessions 2 --minutes 1 --seed -1")
    expect saved("same") == saved("a")
    expect saved("other") != saved("a")
  })
}

test "a file that's missing, foreign or damaged is refused" with scenarios {
  with_archive(() => {
    expect run_command("sessions x") == refusal(1, "\"x\": no such file or folder")

    bytes = saved("a")
    for (contents, reason) in [
      (List<u8>(), "it isn't an archive of strokes"),
      (copy "a shopping list".bytes, "it isn't an archive of strokes"),
      (copy bytes[..15], "its list of sessions is damaged"),
      (concat([bytes[..12], [0xff], bytes[13..]]), "its list of sessions is damaged"),
      (copy bytes[..bytes.size - 1], "it's been cut short or added to"),
      (concat([bytes, [0]]), "it's been cut short or added to"),
    ] {
      write_file("b", contents)
      expect run_command("sessions b") == refusal(1, "can't use the archive: {reason}")
    }
  })
}

test "sizes that an archive can't hold are refused" with scenarios {
  with_archive(() => {
    for option in ["--sessions 0", "--sessions 65536", "--minutes 0", "--minutes 60001"] {
      expect run_command("generate b {option}").exit_code == 2
    }

    expect read_file_bytes("b") is none
  })
}

test "whatever fails, the archive is the old one or the new one" with scenarios {
  with_archive(() => check_all_or_nothing("generate a --sessions 1 --minutes 1"))
}

table Concurrent | arguments: Str {
  replace        | "generate a --sessions 1 --minutes 1 --seed 2"
  list           | "sessions a"
}

test "two commands at once act as if one ran after the other" with scenarios {
  with_archive(() => check_concurrent(Concurrent.replace.arguments, each(Concurrent.all).arguments))
}
