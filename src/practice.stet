// Fills an archive with simulated practice.
import cores
import random
import time { Date }
import ./archive { blocks_in }
import ./layout { Minutes, Session, block_bytes, encode_block, max_sessions }
import ./motion { Block }
import ./simulator { Footwork, Plan, Planner, Stage }

pub type SessionCount = Int where 1 <= it <= max_sessions

const minutes_per_day = 24 * 60

// The player practises about once a week, and finishes one session before starting the next.
pub fn schedule(seed: Int, count: SessionCount, minutes: Minutes) -> List<Session> {
  var rng = random.stream(seed, 0), sessions = List<Session>()
  var date = Date.of(2021, 1, 4) else panic("that's a real date")
  for _ in 0..count {
    sessions.push(Session { date, minutes })
    days = max(rng.between(4, 10), minutes.ceil_div(minutes_per_day))
    date = date.plus_days(days) else panic("the fullest schedule ends before the year 9999")
  }

  sessions
}

// Each core simulates this many blocks at a time.
const usual_stint_blocks = 45

// After this many blocks, footwork has nearly always forgotten how it began, down to its last bit.
const usual_warm_up_blocks = 2

// Some consecutive blocks of one session, which a core can simulate by itself.
//
// The footwork at their start depends on all that went before, so it's guessed, by rehearsing the
// blocks in `warm_up` from a standstill. The guess is checked before the bytes are written.
type Stint { first_number: Size, begins_session: Bool, warm_up: List<Plan>, plans: List<Plan> }

type Performance {
  stint: Stint,
  first_footwork: Footwork,
  last_footwork: Footwork,
  bytes: List<u8>,
}

fn Stint.perform(take self, known_footwork: Footwork?) -> Performance {
  var stage = Stage.new(), block = Block.blank(), footwork = known_footwork else Footwork {}
  if known_footwork is none {
    for plan in @warm_up { stage.rehearse(plan, edit footwork) }
  }

  first_footwork = footwork
  var bytes = List<u8>.filled(@plans.size * block_bytes, 0)
  for place, plan in @plans {
    stage.perform(plan, edit footwork, edit block)
    encode_block(block, @first_number + place, edit bytes.chunk(place, block_bytes))
  }

  Performance { stint: self, first_footwork, last_footwork: footwork, bytes }
}

// Performs the stint again if it didn't begin with the footwork that the one before it ended with.
fn Performance.following(take self, footwork: Footwork) -> Performance {
  if @stint.begins_session or @first_footwork == footwork { self } else { @stint.perform(footwork) }
}

pub data Division {
  stint_blocks: Size = usual_stint_blocks,
  warm_up_blocks: Size = usual_warm_up_blocks,
} where stint_blocks > 0

// Cuts the sessions into stints, in order.
type Stints {
  seed: Int,
  block_counts: List<Size>,
  division: Division,
  sessions_begun: Size = 0,
  planner: Planner = Planner.new(0, 0, 0),
  blocks_left: Size = 0,
  next_number: Size = 0,
  latest_plans: List<Plan> = [],
}

fn Stints.next(edit self) -> Stint? {
  begins_session = @blocks_left == 0
  if begins_session {
    @blocks_left = try @block_counts.get(@sessions_begun)
    @sessions_begun += 1
    @planner = Planner.new(@seed, @sessions_begun, @blocks_left)
    @latest_plans.clear()
  }

  first_number = @next_number
  plans = List.filled_by(min(@blocks_left, @division.stint_blocks), _ => @planner.next_plan())
  warm_up = replace(edit @latest_plans, copy plans.last_items(@division.warm_up_blocks))
  @blocks_left -= plans.size
  @next_number += plans.size
  Stint { first_number, begins_session, warm_up, plans }
}

// The archive is the same however the work is divided.
pub fn generate(path: Path, seed: Int, sessions: [Session], division: Division = Division {}) {
  archive.save(path, sessions, (take draft) => {
    ((full_draft, _), _) = cores.fold_stream(
      Stints { seed, block_counts: sessions.map(blocks_in), division },
      Stints.next,
      :in_order,
      (draft, Footwork {}),
      (take stint) => stint.perform(none),
      (edit state, take guessed) => {
        performance = guessed.following(state.1)
        state.0.add(performance.bytes)
        state.1 = performance.last_footwork
      },
    )

    full_draft
  })
}

test "the fullest schedule fits the calendar" {
  expect schedule(1, max_sessions, layout.max_minutes).size == max_sessions
}
