// Fills an archive with simulated practice.
import cores
import io
import parallel
import random
import time { Date }
import ./archive { blocks_in }
import ./layout { Minutes, Session, block_bytes, encode_block, max_sessions }
import ./motion { Block }
import ./simulator { Footwork, Plan, Planner, Workspace }

pub type SessionCount = Int where 1 <= it <= max_sessions

const minutes_per_day = 24 * 60

// The player practises about once a week, and finishes one session before starting the next.
pub fn dated_sessions(seed: Int, count: SessionCount, minutes: Minutes) -> List<Session> {
  var rng = random.stream(seed, 0), sessions = List<Session>()
  var date = Date.of(2021, 1, 4) else panic("that's a real date")
  for _ in 0..count {
    sessions.push(Session { date, minutes })
    days = max(rng.between(4, 10), minutes.ceil_div(minutes_per_day))
    date = date.plus_days(days) else panic("the largest archive ends before the year 9999")
  }

  sessions
}

// Each core simulates this many blocks at a time.
const usual_stint_blocks = 45

// After this many blocks, footwork has nearly always forgotten how it began, down to its last bit.
const usual_warm_up_blocks = 2

// The core that writes and plans can't keep up with more than this many.
const most_performers = 6

// Some consecutive blocks of one session, which a core can simulate by itself.
//
// The footwork at their start depends on all that went before, so it's guessed, by rehearsing the
// blocks in `warm_up` from a standstill. The guess is checked before the bytes are written.
type Stint {
  first_number: Size = 0,
  begins_session: Bool = true,
  warm_up: List<Plan> = [],
  plans: List<Plan> = [],
}

// A stint, with the space to perform it in and what came of it. Each is used for one after another.
type Slot {
  stint: Stint = Stint {},
  first_footwork: Footwork = Footwork {},
  last_footwork: Footwork = Footwork {},
  bytes: List<u8> = [],
}

fn Slot.perform(edit self, known_footwork: Footwork?) {
  @bytes.grow_to(@stint.plans.size * block_bytes, 0)
  @bytes.truncate(@stint.plans.size * block_bytes)
  if @stint.plans.is_empty() { return }

  var workspace = Workspace.new(), block = Block.blank(), footwork = known_footwork else Footwork {}
  if known_footwork is none {
    for plan in @stint.warm_up { workspace.rehearse(plan, edit footwork) }
  }

  @first_footwork = footwork
  for place, plan in @stint.plans {
    workspace.perform(plan, edit footwork, edit block)
    encode_block(block, @stint.first_number + place, edit @bytes.chunk(place, block_bytes))
  }

  @last_footwork = footwork
}

pub data Division {
  stint_blocks: Size = usual_stint_blocks,
  warm_up_blocks: Size = usual_warm_up_blocks,
} where stint_blocks > 0

// Cuts the sessions into stints, in order.
type Stints {
  seed: Int,
  block_counts: List<Size>,
  division: Division,
  sessions_begun: Size = 0,
  planner: Planner = Planner.new(0, 0, 0),
  blocks_left: Size = 0,
  next_number: Size = 0,
  latest_plans: List<Plan> = [],
}

fn Stints.next(edit self) -> Stint? {
  begins_session = @blocks_left == 0
  if begins_session {
    @blocks_left = try @block_counts.get(@sessions_begun)
    @sessions_begun += 1
    @planner = Planner.new(@seed, @sessions_begun, @blocks_left)
    @latest_plans.clear()
  }

  first_number = @next_number
  plans = List.filled_by(min(@blocks_left, @division.stint_blocks), _ => @planner.next_plan())
  warm_up = replace(edit @latest_plans, copy plans.last_items(@division.warm_up_blocks))
  @blocks_left -= plans.size
  @next_number += plans.size
  Stint { first_number, begins_session, warm_up, plans }
}

// The archive is the same however the work is divided. One core writes a set of stints and plans
// their successors, while the others perform a second set. `should_stop` is asked between sets, and
// stopping leaves the old file as it was.
pub fn generate(
  path: Path,
  seed: Int,
  sessions: [Session],
  should_stop: fn() -> Bool,
  division: Division = Division {},
) {
  var stints = Stints { seed, block_counts: sessions.map(blocks_in), division }
  performers = (cores.count() - 1).clamp(3, most_performers)
  var planned = List.filled_by(performers, _ => Slot { stint: stints.next() else Stint {} })
  var performed = List.filled(performers, Slot {}), footwork = Footwork {}
  archive.save(path, sessions, (edit draft) => {
    while not (planned[0].stint.plans.is_empty() and performed[0].stint.plans.is_empty()) {
      if should_stop() { fail io.error(path, :canceled) }

      _ = parallel.both_complete(
        () => for edit slot in performed {
          if not slot.stint.begins_session and slot.first_footwork != footwork {
            slot.perform(footwork)
          }

          footwork = slot.last_footwork
          draft.add(slot.bytes)
          slot.stint = stints.next() else Stint {}
        },
        () => planned.parallel_each((_, edit slot) => slot.perform(none)),
      )

      swap(edit planned, edit performed)
    }
  })
}

test "the largest archive fits the calendar" {
  expect dated_sessions(1, max_sessions, layout.max_minutes).size == max_sessions
}
