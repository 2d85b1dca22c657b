// Fills an archive with simulated practice.
import random
import time { Date }
import ./archive { blocks_in }
import ./layout { Minutes, Session, max_sessions }
import ./simulator { Simulator }

pub type SessionCount = Int where 1 <= it <= max_sessions

const minutes_per_day = 24 * 60

// The player practises about once a week, and finishes one session before starting the next.
pub fn schedule(seed: Int, count: SessionCount, minutes: Minutes) -> List<Session> {
  var rng = random.stream(seed, 0), sessions = List<Session>()
  var date = Date.of(2021, 1, 4) else panic("that's a real date")
  for _ in 0..count {
    sessions.push(Session { date, minutes })
    days = max(rng.between(4, 10), minutes.ceil_div(minutes_per_day))
    date = date.plus_days(days) else panic("the fullest schedule ends before the year 9999")
  }

  sessions
}

pub fn generate(path: Path, seed: Int, sessions: [Session]) {
  var simulator = Simulator.new(seed, 0, 0)
  archive.save(path, sessions, (session, place) => {
    if place == 0 {
      simulator = Simulator.new(seed, session + 1, blocks_in(sessions[session]))
    }

    simulator.next_block()
  })
}

test "the fullest schedule fits the calendar" {
  expect schedule(1, max_sessions, layout.max_minutes).size == max_sessions
}
