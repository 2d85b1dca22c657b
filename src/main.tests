// Runs the real main on a simulated machine. The tests of each subject are in src/commands/, and
// this has what they share.
import server/scenarios { CommandResult, read_file_bytes, run_command }

// Runs a test's commands on a machine that starts with these files.
pub fn with_machine(files: [(Str, [u8])] = [], scene: fn()) {
  scenarios.run(main, autostart: false, files: files, scene)
}

// Runs a test's commands on a machine whose file "a" is a small archive.
pub fn with_archive(scene: fn()) {
  with_machine(() => {
    expect run_command("generate a --sessions 2 --minutes 1")
      == CommandResult { stdout: "Saved 2 sessions, 12,000 samples.\n" }
    scene()
  })
}

// Runs a test's commands on a machine whose file "club.rkt" has three sessions of a minute.
pub fn with_club(scene: fn()) {
  with_machine(() => {
    expect run_command("generate club.rkt --sessions 3 --minutes 1 --seed 7")
      == CommandResult { stdout: "Saved 3 sessions, 18,000 samples.\n" }
    scene()
  })
}

// The same for "court.rkt", which has two sessions of a minute, from a negative seed.
pub fn with_court(scene: fn()) {
  with_machine(() => {
    expect run_command("generate court.rkt --sessions 2 --minutes 1 --seed -3")
      == CommandResult { stdout: "Saved 2 sessions, 12,000 samples.\n" }
    scene()
  })
}

pub fn saved(path: Str) -> List<u8> { read_file_bytes(path) else panic("the file was saved") }

pub fn refusal(exit_code: u8, message: Str) -> CommandResult {
  CommandResult { exit_code, stderr: "strokes: {message}\n" }
}

pub const notes = "Work on the backhand.\n"

// Session 1 of "a" has a backhand at 0:22.60, and the racket lies on the bench at 0:58.
pub const backhands = "search a --session 1 --at 0:22.60"

// Examples from "club.rkt".
pub const two_kinds = "backhand=1@0:17.74 slice=1@0:24.05 --threshold 0.8"

pub fn classify_club(arguments: Str) -> CommandResult {
  run_command("classify club.rkt {arguments}")
}

// Returns a report's heading and list, without the totals and the table that follow.
pub fn listing(report: Str) -> Str { report.cut_text("\n\n").0 }

test "the help shows --apart, and the default threshold" with scenarios {
  with_machine(() => {
    for command in ["search", "classify"] {
      help = run_command("{command} --help").stdout
      expect help.contains("--apart SECONDS") and help.contains("from 0 to 2 (0.600 by default)")
    }
  })
}
