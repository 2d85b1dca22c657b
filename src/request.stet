// What a coach asks for, in the coach's units, and the query that it comes to.
import cli
import ./archive { Archive, samples_in }
import ./collapse { Spacing }
import ./distance { Distance }
import ./motion { samples_per_minute, samples_per_second }
import ./scan { Method, Query, Tolerance }
import ./sums { Length }

// A hundredth of a second is one sample.
pub type Seconds = Decimal(2)
pub type Thousandths = Decimal(3)

type UpToAMinute = Seconds where 0.02 <= it <= 60, "must be from 0.02 to 60 seconds"
type Threshold = Thousandths where 0 <= it <= 2, "must be from 0 to 2"
type Percent = Int where 0 <= it <= 100

// A time within a session. It's written as minutes and seconds, such as 2:07.35, or just as
// seconds.
pub data Time { sample: Size }

pub Time is Shown {
  fn text(self) -> Text {
    seconds = @sample % samples_per_minute / samples_per_second
    hundredths = @sample % samples_per_second
    "{@sample / samples_per_minute}:{seconds.zero_pad(2)}.{hundredths.zero_pad(2)}"
  }
}

pub Time is FromText {
  misfit = "must be a time such as 2:07.35"

  fn read(text: Str) -> Time? {
    (first, rest) = text.cut(':')
    seconds_text = rest else first
    if not (try seconds_text.get(0)).is_digit() { return none }
    seconds = try Seconds.read(seconds_text)
    if rest is none { return Time { sample: try Size.of(seconds.units) } }

    if seconds >= 60 { return none }
    minutes = try Size.of(try first.parse_digits(10))
    Time { sample: try Size.of(i128(minutes) * samples_per_minute + seconds.units) }
  }
}

// Coaches and reports place a window by its middle, which for a stroke is about when it meets the
// ball. So the time of a swing or a match can be given back as an example.
pub fn middle_of(start: Size, length: Length) -> Time { Time { sample: start + length / 2 } }

pub data Matching {
  length: UpToAMinute = 1.2,   // how long the example lasts
  band: Percent = 10,          // how far a stroke may run ahead or behind, as a share of the length
  threshold: Threshold = 0.6,  // the greatest distance to list, from 0 to 2
  apart: UpToAMinute?,         // the least time between strokes, 0.02 to 60; they never overlap
  exhaustive: Bool,            // warp every window in full, which only takes longer
}

pub Matching is cli.Cli {
  length as "--length SECONDS",
  band as "--band PERCENT",
  threshold as "--threshold DISTANCE",
  apart as "--apart SECONDS"
}

pub fn Matching.samples_apart(self) -> Spacing? { @apart.map(seconds => Spacing(seconds.units)) }

pub type Refusal = no_such_session(sessions: Size) | outside_session(end: Time) | motionless_example

// Returns the index of the session that has this number.
pub fn session_index(stored: Archive, number: Int) -> Size {
  if not 1 <= number <= stored.sessions.size { fail Refusal.no_such_session(stored.sessions.size) }
  number - 1
}

// The example has its middle at `at`, in the session with this number.
pub fn Matching.query(self, stored: Archive, number: Int, at: Time) -> Query {
  session = session_index(stored, number)
  length = Length(@length.units)
  start = at.sample - length / 2
  end = samples_in(stored.sessions[session])
  if start < 0 or start + length > end { fail Refusal.outside_session(Time { sample: end }) }

  tolerance = Tolerance { band: length * @band / 100, threshold: Distance(@threshold.units) }
  method: Method = if @exhaustive { :exhaustive } else { :pruned }
  Query.new(stored.planes(session, start, start + length), tolerance, method)
    else fail Refusal.motionless_example
}

test "a time reads back" (time: Time) { expect Time.read("{time}") == time }

test "a time is minutes and seconds, or just seconds" {
  expect "{Time { sample: 12_735 }}" == "2:07.35"
  expect Time.read(each("2:07.35", "2:7.35", "127.35")) == Time { sample: 12_735 }
  expect Time.read(each("1:00", "60", "60.0")) == Time { sample: 6000 }
}

test "anything else isn't a time" {
  expect Time.read(each("", ":", "1:", ":5", "-1", "1:-5", "-1:05", "1:60", "1.005", "1:2:3"))
    is none
  expect Time.read(each("99999999999999999:00", "9999999999999999", "x")) is none
}
