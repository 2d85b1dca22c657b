import ./closest { TaggedHit }
import ./practice
import ./summary { Scorecard }

test "a count has no commas, and one that's too wide pushes the rest along" {
  set_time_limit(120s)
  (count, line) = each(
    (1234, "      1  2021-01-04     1234   0.250    0.250      0:00.01"),
    (10_000_000, "      1  2021-01-04  10000000   0.250    0.250      0:00.01"),
  )
  var card = Scorecard.new(1)
  for at in 0..count {
    card.add(0, TaggedHit { start: 2 * at, distance: 250, example: 0 })
  }

  expect summary_line(0, card.end_session()[0], practice.dated_sessions(1, 1, 60_000), 2) == line
}
