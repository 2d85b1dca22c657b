// The text that the commands print.
import unicode
import ./archive { BadArchive, BadBlock, ForeignFile, samples_in }
import ./distance { Distance }
import ./layout { Session }
import ./motion { Swing }
import ./named { BadExamples, max_examples, max_name_size }
import ./request { Refusal, Thousandths, Time, middle_of }
import ./scan { Fate, Tally }
import ./search { Stroke }
import ./summary { Summary }
import ./sums { Length }

fn column(value: Int, width: Size) -> Text { "{value}".pad_start(width) }

// Lines are printed as they're found, so this has room for the end of the longest session.
const time_width = "59999:59.99".size

fn time_column(time: Time) -> Text { "{time}".pad_start(time_width) }

fn distance_text(distance: Distance) -> Text { "{Thousandths.units(distance)}" }

pub const sessions_heading = "session  date        minutes"

pub fn session_line(index: Size, session: Session) -> Text {
  "{column(index + 1, 7)}  {session.date}  {column(session.minutes, 7)}"
}

pub fn contents(sessions: [Session]) -> Text {
  samples = sessions.sum(session => samples_in(session))
  "{sessions.size.with_noun("session", "sessions")}, {samples.with_commas()} samples"
}

pub const swings_heading = "       time  stroke    tempo  power"

pub fn swing_line(swing: Swing) -> Text {
  time = time_column(Time { sample: swing.contact })
  "{time}  {swing.kind.name.pad_end(8)}  {column(swing.tempo, 4)}%  {column(swing.power, 4)}%"
}

pub const strokes_heading = "session  date               time  distance"

pub fn stroke_line(stroke: Stroke, sessions: [Session], length: Length) -> Text {
  time = time_column(middle_of(stroke.hit.start, length))
  distance = distance_text(stroke.hit.distance).pad_start(8)
  "{column(stroke.session + 1, 7)}  {sessions[stroke.session].date}  {time}  {distance}"
}

pub const summaries_heading = "session  date        strokes  median  closest         time"

pub fn summary_line(session: Size, summary: Summary, sessions: [Session], length: Length) -> Text {
  median = summary.median().map(distance_text) else "-"
  closest = summary.closest.map(stroke => distance_text(stroke.distance)) else "-"
  time = summary.closest.map(stroke => "{middle_of(stroke.start, length)}") else "-"
  "{column(session + 1, 7)}  {sessions[session].date}  {column(summary.count, 7)}  "
    + "{median.pad_start(6)}  {closest.pad_start(7)}  {time.pad_start(time_width)}"
}

// Adds to the line in place, since a loose search can print millions.
pub fn with_name(take line: Text, name: Str) -> Text {
  line.add("  ")
  line.add(name)
  line
}

pub fn total_line(name: Str, strokes: Int) -> Text {
  "{name}: {strokes.with_noun("stroke", "strokes")}"
}

// Names the stage that removes the windows with this fate. Nothing removes a hit.
table stage_name(fate: Fate) -> Str? {
  :motionless       => "motionless racket"
  :endpoints        => "endpoint bound"
  :example_envelope => "example's envelope"
  :window_envelope  => "window's envelope"
  :abandoned        => "warp, abandoned early"
  :too_far          => "warp, run to the end"
  :hit              => none
}

// Shows how many candidates each stage removed, and how many that left.
fn stages(tally: Tally, strokes: Int) -> Text {
  var removals =
    Fate.all.filter_map(fate => stage_name(fate).map(name => (name, tally.count(fate))))
  removals.push(("overlap with a stroke", tally.count(:hit) - strokes))

  var left = tally.windows()
  var rows: List<List<Text>> = [
    ["stage", "removed", "share", "left"],
    ["every window", "", "", left.with_commas()],
  ]
  for (name, removed) in removals {
    left -= removed
    share = 100.0 * F64(removed) / F64(tally.windows())
    rows.push([name, removed.with_commas(), "{share.to_fixed(2)}%", left.with_commas()])
  }

  unicode.format_table(rows, [:left, :right, :right, :right])
}

pub fn ending(tally: Tally, strokes: Int, sessions: [Session]) -> Text {
  "{stages(tally, strokes)}\n{strokes.with_noun("stroke", "strokes")} in {contents(sessions)}"
}

pub fn bad_examples(problem: BadExamples) -> Text {
  match problem {
    :wrong_count => "classify takes 1 to {max_examples} examples, such as backhand=1@0:22.60"
    :malformed(text) =>
      "\"{text}\": an example must be NAME=SESSION@TIME, such as backhand=1@0:22.60, with a name "
        + "of 1 to {max_name_size} ASCII letters, digits and hyphens that begins with a letter"
  }
}

pub fn refusal(reason: Refusal) -> Text {
  match reason {
    :no_such_session(count) =>
      "there's no such session, as the archive has {count.with_noun("session", "sessions")}"
    :outside_session(end) =>
      "the example doesn't fit in its session, which runs from 0:00.00 to {end}"
    :motionless_example =>
      "the racket is motionless in the example, so there's no stroke to look for"
  }
}

pub fn foreign_file(file: ForeignFile) -> Text {
  "\"{file.name}\": it isn't an archive of strokes, so it won't be replaced"
}

fn unusable(reason: Str) -> Text { "can't use the archive: {reason}" }

pub fn bad_archive(problem: BadArchive) -> Text {
  unusable(match problem {
    :not_an_archive => "it isn't an archive of strokes"
    :bad_header => "its list of sessions is damaged"
    :wrong_size => "it's been cut short or added to"
  })
}

pub fn bad_block(block: BadBlock) -> Text {
  start = Time { sample: block.start }
  unusable("session {block.session + 1} is damaged in the ten seconds from {start}")
}
