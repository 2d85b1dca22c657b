// Simulates what the racket's sensor reads during a session.
//
// Each block is first planned, which is quick and has to be done in order. Performing the plan is
// nearly all of the work.
import random
import ./draws { Draws, block_draws, normal_pair, padded_draws, row_draws }
import ./motion { Block, Reading, block_samples, channels, max_reading }
import ./motion { samples_per_second, vector_readings }
import ./schedule { Events, Played, Schedule, swing_reach }

// A vector has room for eight floats. The two after the channels are never used.
const width = 8

type Counts = [F64; width]

// What the sensor reads at rest, in counts: gravity, with the racket in the hand and on the bench.
const held: Counts = [-330.0, 380.0, 90.0, 0.0, 0.0, 0.0, 0.0, 0.0]
const lying: Counts = [0.0, 0.0, 512.0, 0.0, 0.0, 0.0, 0.0, 0.0]

const sensor_noise = 6.0  // The standard deviation, in counts.
const footwork_push = 2.8

// All that decides a block's motion, apart from the footwork so far. `grip` is as the block begins.
pub type Plan { events: Events, draws: Draws, grip: F64 }

pub type Planner { rng: random.Rng, schedule: Schedule, grip: F64 = 1.0 }

// The same seed and session number always give the same motion.
pub fn Planner.new(seed: Int, session: Int, blocks: Size) -> Planner {
  Planner { rng: random.stream(seed, session), schedule: Schedule.new(blocks) }
}

pub fn Planner.next_plan(edit self) -> Plan {
  events = @schedule.next_block(edit @rng)
  grip = @grip
  for at in events.start..events.start + block_samples {
    next = eased(@grip, if events.is_resting(at) { 0.0 } else { 1.0 })
    if next == @grip and events.rests.is_empty() { break }
    @grip = next
  }

  Plan { events, draws: Draws.reserve(edit @rng), grip }
}

// The grip eases toward its hold, which is 1 in the hand and 0 on the bench.
inline fn eased(grip: F64, hold: F64) -> F64 { grip + 0.04 * (hold - grip) }

// Footwork is a damped spring that's pushed at random, and sways about once a second.
pub data Footwork {
  sway: [F64; channels] = [0.0; channels],
  speed: [F64; channels] = [0.0; channels],
}

// Space that each block uses in turn. Each list has a number for each reading.
pub type Workspace { words: List<u64>, pushes: List<F32>, noises: List<F32>, counts: List<F64> }

pub fn Workspace.new() -> Workspace {
  Workspace {
    words: List.filled(padded_draws, 0),
    pushes: List.filled(padded_draws, 0.0),
    noises: List.filled(padded_draws, 0.0),
    counts: List.filled(padded_draws, 0.0),
  }
}

// Moves the footwork on to the block's end.
pub simd fn Workspace.rehearse(edit self, plan: Plan, edit footwork: Footwork) {
  plan.draws.write_words(edit @words)

  // In most blocks the grip has settled in the hand, and needn't be worked out for each sample.
  if plan.events.rests.is_empty() and eased(plan.grip, 1.0) == plan.grip {
    return @background(plan.grip, edit footwork, (grip, _) => grip)
  }

  start = plan.events.start
  var holds = [1.0; block_samples]
  for rest in plan.events.rests {
    holds[max(rest.from - start, 0)..min(rest.to - start, block_samples)].fill(0.0)
  }

  @background(plan.grip, edit footwork, (grip, at) => eased(grip, holds[at]))
}

// Also replaces the block's contents.
pub fn Workspace.perform(edit self, plan: Plan, edit footwork: Footwork, edit block: Block) {
  @rehearse(plan, edit footwork)
  for played in plan.events.swings { add_swing(edit @counts, plan.events.start, played) }
  sense(@counts, edit block.readings)
  block.swings = plan.events.contacts()
}

// The samples of a batch are unrolled, and their numbers are made this far ahead of them.
const batch_samples = 8
const draws_ahead = 3 * batch_samples * channels

// Writes the counts that come from gravity, footwork and the sensor's noise.
inline fn Workspace.background(
  edit self,
  first_grip: F64,
  edit footwork: Footwork,
  next_grip: fn(F64, Int) -> F64,
) {
  words = @words[..padded_draws]
  edit pushes = @pushes[..padded_draws]
  edit noises = @noises[..padded_draws]
  edit counts = @counts[..padded_draws]

  var sway: Counts = [0.0; width], speed: Counts = [0.0; width], grip: Counts = [first_grip; width]
  for k in 0..channels { (sway[k], speed[k]) = (footwork.sway[k], footwork.speed[k]) }

  var drawn: Size = 0
  for batch in 0..block_samples / batch_samples {
    // Each sample waits for the one before, which leaves the processor time for this.
    while drawn < min(batch * batch_samples * channels + draws_ahead, block_draws) {
      var push = [F32(0); row_draws], noise = [F32(0); row_draws]
      for k in 0..row_draws { (push[k], noise[k]) = normal_pair(words[drawn + k]) }
      for k in 0..row_draws { pushes[drawn + k] = push[k] }
      for k in 0..row_draws { noises[drawn + k] = noise[k] }
      drawn += row_draws
    }

    for step in 0..batch_samples {
      at = batch * batch_samples + step
      var sample: Counts = [0.0; width]
      for k in 0..width {
        grip[k] = next_grip(grip[k], at)
        spring = 0.004 * sway[k] + 0.08 * speed[k]
        speed[k] += footwork_push * F64(pushes[at * channels + k]) - spring
        sway[k] += speed[k]
        gravity = grip[k] * (held[k] + sway[k]) + (1.0 - grip[k]) * lying[k]
        sample[k] = gravity + sensor_noise * F64(noises[at * channels + k])
      }

      // The next sample overwrites the unused floats.
      for k in 0..width { counts[at * channels + k] = sample[k] }
    }
  }

  for k in 0..channels { (footwork.sway[k], footwork.speed[k]) = (sway[k], speed[k]) }
}

// The time of each sample that a swing reaches, in seconds from contact, and a few more.
const swing_times: List<F64> =
  List.filled_by(2 * swing_reach + width, at => F64(at - swing_reach) / F64(samples_per_second))

// `counts` begin at sample `origin` of the session.
simd fn add_swing(edit counts: [F64], origin: Int, played: Played) {
  first = played.swing.contact - swing_reach - origin
  for pulse in played.pulses {
    from = max(swing_sample(pulse.peak - pulse.reach), -first)
    to = min(swing_sample(pulse.peak + pulse.reach) + 1, block_samples - first)
    var at = from
    while at < to {
      times = swing_times[at..at + width]
      var heights: Counts = [0.0; width]
      for k in 0..width {
        shape = (1.0 - ((times[k] - pulse.peak) / pulse.reach).powi(2)).powi(3)
        height = shape * pulse.height * pulse.channel.counts_per_unit
        heights[k] = if (times[k] - pulse.peak).abs() >= pulse.reach { 0.0 } else { height }
      }

      for k in 0..min(width, to - at) {
        counts[(first + at + k) * channels + Int(pulse.channel)] += heights[k]
      }

      at += width
    }
  }
}

// Returns the place in `swing_times` that's nearest to a time.
inline fn swing_sample(seconds: F64) -> Int {
  (seconds * F64(samples_per_second) + F64(swing_reach) + 0.5).to_int()
    else panic("a pulse is within its swing's reach")
}

// A real sensor saturates too.
simd fn sense(counts: [F64], edit readings: [Reading]) {
  require counts.size >= block_draws, readings.size == block_draws

  // A row fills a vector. The readings aren't a whole number of rows, so the last overlaps the one
  // before it.
  for step in 0..block_draws.ceil_div(vector_readings) {
    at = min(vector_readings * step, block_draws - vector_readings)
    var row: [Reading; vector_readings] = [0; vector_readings]
    for k in 0..vector_readings {
      row[k] = Reading(counts[at + k].round().to_int_clamped(-max_reading, max_reading))
    }

    for k in 0..vector_readings { readings[at + k] = row[k] }
  }
}
