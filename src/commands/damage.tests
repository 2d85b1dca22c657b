// What each command does with a damaged archive.
import server/scenarios { CommandResult, run_command, write_file }
import ../layout
import ../made_up_archives { damage_block }
import ../main {
  backhands, classify_club, listing, refusal, saved, two_kinds, with_archive, with_club,
}

// Damages a block of a session of a minute, and returns how a command that meets it ends. Sessions
// are counted from 1, as in a report, and their six blocks from 0.
fn damage(file: Str, session: Int, place: Int, at: Int = 0) -> CommandResult {
  var bytes = saved(file)
  damage_block(edit bytes, session - 1, place, at)
  write_file(file, bytes)
  reason = "session {session} is damaged in the ten seconds from 0:{place}0.00"
  refusal(1, "can't use the archive: {reason}")
}

fn damage_last_block() { _ = damage("a", 2, 5, at: layout.block_bytes - 100) }

fn session_lines(report: Str, session: Int) -> Text {
  own = listing(report).lines().filter(line => line.words().first() == "{session}")
  own.map(line => "{line}\n").join("")
}

test "a file that's missing, foreign or damaged is refused" with scenarios {
  with_archive(() => {
    expect run_command("sessions x") == refusal(1, "\"x\": no such file or folder")

    bytes = saved("a")
    for (contents, reason) in [
      (List<u8>(), "it isn't an archive of strokes"),
      (copy "a shopping list".bytes, "it isn't an archive of strokes"),
      (copy bytes[..15], "its list of sessions is damaged"),
      (concat([bytes[..12], [0xff], bytes[13..]]), "its list of sessions is damaged"),
      (copy bytes[..bytes.size - 1], "it's been cut short or added to"),
      (concat([bytes, [0]]), "it's been cut short or added to"),
    ] {
      write_file("b", contents)
      expect run_command("sessions b") == refusal(1, "can't use the archive: {reason}")
    }
  })
}

test "a session's swings stop at a damaged block" with scenarios {
  with_archive(() => {
    damage_last_block()
    ended = run_command("swings a --session 2")
    expect ended.exit_code == 1
    expect ended.stderr
      == "strokes: can't use the archive: session 2 is damaged in the ten seconds from 0:50.00\n"
  })
}

test "a search reports a damaged block, and gives no summary" with scenarios {
  with_archive(() => {
    damage_last_block()
    ended = run_command(backhands)
    expect ended.exit_code == 1 and not ended.stdout.contains("stage")
    expect ended.stderr
      == "strokes: can't use the archive: session 2 is damaged in the ten seconds from 0:50.00\n"
  })
}

// The last block is damaged. The backhand at 0:49.32 runs into it, and the others are clear of it.
test "a search lists the strokes that come before a damaged block" with scenarios {
  with_archive(() => {
    sound = run_command(backhands).stdout
    damage_last_block()
    expect run_command(backhands).stdout == sound.cut_text("      2  2021-01-12      0:49.32").0
  })
}

test "a search goes on to the session after a damaged one" with scenarios {
  with_archive(() => {
    sound = listing(run_command(backhands).stdout).lines().map(line => "{line}\n")
    damaged = damage("a", 1, 4)

    // Three of the first session's six backhands come before 0:40.
    expect run_command(backhands)
      == CommandResult { ..damaged, stdout: (sound[..4] + sound[7..]).join("") }
  })
}

test "an example in a damaged block is refused in its turn" with scenarios {
  with_club(() => {
    damaged = damage("club.rkt", 2, 1)
    expect classify_club("serve=1@5.90 forehand=2@11.74 lob=4@10") == damaged
    expect classify_club("serve=1@5.90 lob=4@10 forehand=2@11.74").exit_code == 2
  })
}

// The backhand at 0:40.10 runs into the damaged block.
test "classify lists the strokes before a damaged block, then the next session's, and no totals"
    with scenarios {
  with_club(() => {
    sound = classify_club(two_kinds).stdout
    before = sound.cut_text("      2  2021-01-12      0:40.10").0
    damaged = damage("club.rkt", 2, 4)
    expect before.ends_with("0:38.06     0.238  backhand\n")
    expect classify_club(two_kinds)
      == CommandResult { ..damaged, stdout: before + session_lines(sound, 3) }
  })
}

test "--by-session prints every sound session, and nothing of a damaged one" with scenarios {
  (session, place) = each((1, 5), (2, 0), (2, 4), (3, 0), (3, 5))
  with_club(() => {
    sound = classify_club("{two_kinds} --by-session").stdout
    damaged = damage("club.rkt", session, place)
    kept = listing(sound).lines().filter(line => not line.starts_with("      {session}  2021"))
    expect classify_club("{two_kinds} --by-session")
      == CommandResult { ..damaged, stdout: "{kept.join("\n")}\n" }
  })
}

// The first window to run into the damaged block has its middle at 0:39.41.
test "--apart leaves out a stroke that a damaged window could rule out" with scenarios {
  command = each("search club.rkt --session 1 --at 17.74", "classify club.rkt {two_kinds}")
  (apart, first_lost) = each(("1.35", "0:40.10"), ("1.36", "0:38.06"))
  with_club(() => {
    sound = run_command("{command} --apart {apart}").stdout
    (before, some(_)) = sound.cut_text("      2  2021-01-12      {first_lost}")
      else panic("the sound archive has that stroke")
    damaged = damage("club.rkt", 2, 4)
    expect run_command("{command} --apart {apart}")
      == CommandResult { ..damaged, stdout: before + session_lines(sound, 3) }
  })
}

type ClubSession = Int where 1 <= it <= 3
type ClubPlace = Int where 0 <= it <= 5
type ClubBlocks = List<(ClubSession, ClubPlace)> where 1 <= it.size <= 6

// All of their examples are in block 1 of session 1.
table Listing | arguments: Str {
  search      | "search club.rkt --session 1 --at 17.74 --threshold 0.8"
  far_apart   | "search club.rkt --session 1 --at 17.74 --length 0.3 --threshold 1 --apart 15"
  classify    | "classify club.rkt b=1@17.74 f=1@14.43"
  by_session  | "classify club.rkt b=1@17.74 f=1@14.43 --by-session"
}

// Expects each session to get the lines and the message that it would if the others were sound, and
// only its first damaged block were damaged.
fn expect_sessions_stand_alone(command: Listing, blocks: [(Int, Int)]) {
  (sound_bytes, sound) = (saved("club.rkt"), run_command(command.arguments).stdout)
  var expected = CommandResult { exit_code: 1, stdout: "{sound.lines()[0]}\n" }
  for session in 1..=3 {
    first = blocks.filter(block => block.0 == session).min() else {
      expected.stdout.add(session_lines(sound, session))
      continue
    }

    expected.stderr.add(damage("club.rkt", session, first.1).stderr)
    lines = session_lines(run_command(command.arguments).stdout, session)
    expect session_lines(sound, session).starts_with(lines)
    if command != :by_session { expected.stdout.add(lines) }
    write_file("club.rkt", sound_bytes)
  }

  for (session, place) in Set.of(blocks) {
    refused = damage("club.rkt", session, place)
    if (session, place) == (1, 1) { expected = refused }
  }

  expect run_command(command.arguments) == expected
}

test "damage in one session changes no other, and each is reported" with scenarios {
  set_time_limit(120s)
  command = each(Listing.all)
  blocks: List<(Int, Int)> = each(
    [(1, 0)],
    [(1, 5), (3, 0)],
    [(1, 5), (2, 0)],
    [(2, 4), (3, 5)],
    [(2, 2), (2, 5)],
    [(1, 3), (2, 4), (3, 2)],
    [(1, 0), (1, 1), (3, 2)],
  )
  with_club(() => expect_sessions_stand_alone(command, blocks))
}

test "whichever blocks are damaged, no session changes another" (
  command: Listing,
  blocks: ClubBlocks,
) with scenarios {
  set_time_limit(120s)
  with_club(() => {
    expect_sessions_stand_alone(command, blocks.map(block => (Int(block.0), Int(block.1))))
  })
}
