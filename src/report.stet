// The text that the commands print.
import ./archive { Damage, samples_in }
import ./layout { Session }
import ./motion { samples_per_minute, samples_per_second }

// Returns a sample's time in its session, as minutes and seconds, such as 2:07.35.
pub fn clock(sample: Size) -> Text {
  seconds = sample % samples_per_minute / samples_per_second
  "{sample / samples_per_minute}:{seconds.zero_pad(2)}.{(sample % samples_per_second).zero_pad(2)}"
}

expect clock(0) == "0:00.00"
expect clock(12_735) == "2:07.35"

fn column(value: Int, width: Size) -> Text { "{value}".pad_start(width) }

pub const sessions_heading = "session  date        minutes"

pub fn session_line(index: Size, session: Session) -> Text {
  "{column(index + 1, 7)}  {session.date}  {column(session.minutes, 7)}"
}

pub fn contents(sessions: [Session]) -> Text {
  samples = sessions.sum(session => samples_in(session))
  "{sessions.size.with_noun("session", "sessions")}, {samples.with_commas()} samples"
}

pub fn damage(problem: Damage) -> Text {
  match problem {
    :not_an_archive => "it isn't an archive of strokes"
    :bad_header => "its list of sessions is damaged"
    :wrong_size => "it's been cut short or added to"
    :bad_block(session, start) =>
      "session {session + 1} is damaged in the ten seconds from {clock(start)}"
  }
}
