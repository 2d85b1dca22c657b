// Simulates a practice session: rallies, walks between them, and rests with the racket on a bench.
import random
import ./motion { Block, Kind, Reading, Sample, Swing, block_samples, channels, max_reading }
import ./motion { samples_per_second }
import ./technique { Channel, Pulse, pulses }

const second = samples_per_second

// No swing moves the racket for longer than this before contact, or after it.
const swing_reach = second

// What the sensor reads at rest, in counts: gravity, with the racket in the hand and on the bench.
const held: [F64; channels] = [-330.0, 380.0, 90.0, 0.0, 0.0, 0.0]
const lying: [F64; channels] = [0.0, 0.0, 512.0, 0.0, 0.0, 0.0]

const sensor_noise = 6.0  // The standard deviation, in counts.
const footwork_push = 2.8

// A swing with its own small departures from the player's technique.
data Played { swing: Swing, pulses: List<Pulse> }

data Rest { from: Int, to: Int }

pub type Simulator {
  rng: random.Rng,
  end: Int,
  now: Int = 0,
  planned_until: Int = 0,
  swings: List<Played> = [],
  rests: List<Rest> = [],
  grip: F64 = 1.0,  // This eases from 1 in the hand to 0 on the bench.
  sway: [F64; channels] = [0.0; channels],
  sway_speed: [F64; channels] = [0.0; channels],
}

// The same seed and session number always give the same motion.
pub fn Simulator.new(seed: Int, session: Int, blocks: Size) -> Simulator {
  Simulator { rng: random.stream(seed, session), end: blocks * block_samples }
}

pub fn Simulator.next_block(edit self) -> Block {
  block_end = @now + block_samples
  while @planned_until < block_end + swing_reach { @plan_rally() }

  var motion = List.filled_by(block_samples, offset => @background(@now + offset))
  var swings = List<Swing>()
  for played in @swings {
    add_swing(edit motion, @now, played)
    if @now <= played.swing.contact < block_end { swings.push(played.swing) }
  }

  @now = block_end
  @swings.retain(played => played.swing.contact + swing_reach > block_end)
  @rests.retain(rest => rest.to > block_end)
  Block { samples: motion.map(sensed), swings }
}

// Plans a walk to the baseline, a rally, and sometimes a rest.
fn Simulator.plan_rally(edit self) {
  var contact = @planned_until + @rng.between(3 * second, 7 * second)
  for shot in 0..@rng.between(2, 12) {
    kind: Kind = match @rng.below(10) {
      0..=5 if shot == 0 => :serve
      0..=3 => :forehand
      4..=6 => :backhand
      7..=8 => :slice
      else => :volley
    }

    if contact + swing_reach <= @end { @swings.push(play(edit @rng, kind, Size(contact))) }
    contact += @rng.between(2 * second, 7 * second / 2)
  }

  @planned_until = contact
  if @rng.below(5) == 0 {
    @planned_until += @rng.between(10 * second, 50 * second)
    @rests.push(Rest { from: contact, to: @planned_until })
  }
}

fn play(edit rng: random.Rng, kind: Kind, contact: Size) -> Played {
  swing = Swing { kind, contact, tempo: u8(rng.between(85, 115)), power: u8(rng.between(55, 120)) }

  // The backswing has a tempo of its own, so no even stretch lines two swings up.
  stretch = 100.0 / F64(swing.tempo)
  backswing_stretch = stretch * about(edit rng, 0.1)
  shaped = pulses(kind).map(pulse => {
    slowness = if pulse.peak < -0.1 { backswing_stretch } else { stretch }
    Pulse {
      channel: pulse.channel,
      peak: pulse.peak * slowness + 0.016 * (rng.float() - 0.5),
      reach: pulse.reach * slowness,
      height: pulse.height * F64(swing.power) / 100.0 * about(edit rng, 0.15),
    }
  })

  // The ball knocks the strings back, and the frame rebounds.
  knock = 2.0 * F64(swing.power) / 100.0 * about(edit rng, 0.5)
  impact = [
    Pulse { channel: :through, peak: 0.0, reach: 0.02, height: -knock },
    Pulse { channel: :through, peak: 0.02, reach: 0.02, height: knock / 2.0 },
  ]

  Played { swing, pulses: shaped + impact }
}

// Returns a factor that's within `spread` of 1.
fn about(edit rng: random.Rng, spread: F64) -> F64 { 1.0 + spread * (2.0 * rng.float() - 1.0) }

// Returns gravity, footwork and the sensor's noise at the next sample, in counts.
fn Simulator.background(edit self, at: Int) -> [F64; channels] {
  is_resting = @rests.any(rest => rest.from <= at < rest.to)
  @grip += 0.04 * ((if is_resting { 0.0 } else { 1.0 }) - @grip)

  // Footwork is a damped spring that's pushed at random, and sways about once a second.
  var counts = [0.0; channels]
  for channel in 0..channels {
    (push, noise) = @rng.normal32_pair()
    spring = 0.004 * @sway[channel] + 0.08 * @sway_speed[channel]
    @sway_speed[channel] += footwork_push * F64(push) - spring
    @sway[channel] += @sway_speed[channel]
    in_hand = held[channel] + @sway[channel]
    counts[channel] = @grip * in_hand + (1.0 - @grip) * lying[channel] + sensor_noise * F64(noise)
  }

  counts
}

// `motion` begins at sample `origin` of the session.
fn add_swing(edit motion: [[F64; channels]], origin: Int, played: Played) {
  contact = played.swing.contact - origin
  for at in max(contact - swing_reach, 0)..min(contact + swing_reach, motion.size) {
    seconds = F64(at - contact) / F64(second)
    for pulse in played.pulses {
      if (seconds - pulse.peak).abs() >= pulse.reach { continue }
      shape = (1.0 - ((seconds - pulse.peak) / pulse.reach).powi(2)).powi(3)
      motion[at][Int(pulse.channel)] += shape * pulse.height * pulse.channel.counts_per_unit
    }
  }
}

// A real sensor saturates too.
fn sensed(counts: [F64; channels]) -> Sample {
  var sample: Sample = [0; channels]
  for channel in 0..channels {
    sample[channel] = Reading(counts[channel].round().to_int_clamped(-max_reading, max_reading))
  }

  sample
}
