// What happens in a practice session: rallies, walks between them, and rests with the racket on a
// bench.
import random
import ./motion { Kind, Swing, block_samples, samples_per_second }
import ./technique { Pulse, pulses }

const second = samples_per_second

// No swing moves the racket for longer than this before contact, or after it.
pub const swing_reach = second

// A swing with its own small departures from the player's technique.
pub data Played { swing: Swing, pulses: List<Pulse> }

pub data Rest { from: Int, to: Int }

// The swings and rests that may touch the block that begins at sample `start` of its session.
pub data Events { start: Int, swings: List<Frozen<Played>>, rests: List<Rest> }

pub inline fn Events.is_resting(self, at: Int) -> Bool {
  @rests.any(rest => rest.from <= at < rest.to)
}

// Returns the swings that meet the ball during the block.
pub fn Events.contacts(self) -> List<Swing> {
  @swings.filter_map(played => {
    if @start <= played.swing.contact < @start + block_samples { played.swing } else { none }
  })
}

pub type Schedule {
  end: Int,
  now: Int = 0,
  planned_until: Int = 0,
  swings: List<Frozen<Played>> = [],
  rests: List<Rest> = [],
}

pub fn Schedule.new(blocks: Size) -> Schedule { Schedule { end: blocks * block_samples } }

pub fn Schedule.next_block(edit self, edit rng: random.Rng) -> Events {
  block_end = @now + block_samples
  while @planned_until < block_end + swing_reach { @plan_rally(edit rng) }

  events = Events {
    start: @now,
    swings: @swings.filter(played => played.swing.contact - swing_reach < block_end),
    rests: @rests.filter(rest => rest.from < block_end),
  }

  @now = block_end
  @swings.retain(played => played.swing.contact + swing_reach > block_end)
  @rests.retain(rest => rest.to > block_end)
  events
}

// Plans a walk to the baseline, a rally, and sometimes a rest.
fn Schedule.plan_rally(edit self, edit rng: random.Rng) {
  var contact = @planned_until + rng.between(3 * second, 7 * second)
  for shot in 0..rng.between(2, 12) {
    kind: Kind = match rng.below(10) {
      0..=5 if shot == 0 => :serve
      0..=3 => :forehand
      4..=6 => :backhand
      7..=8 => :slice
      else => :volley
    }

    if contact + swing_reach <= @end {
      @swings.push(Frozen.of(play(edit rng, kind, Size(contact))))
    }

    contact += rng.between(2 * second, 7 * second / 2)
  }

  @planned_until = contact
  if rng.below(5) == 0 {
    @planned_until += rng.between(10 * second, 50 * second)
    @rests.push(Rest { from: contact, to: @planned_until })
  }
}

fn play(edit rng: random.Rng, kind: Kind, contact: Size) -> Played {
  swing = Swing { kind, contact, tempo: u8(rng.between(85, 115)), power: u8(rng.between(55, 120)) }

  // The backswing has a tempo of its own, so no even stretch lines two swings up.
  stretch = 100.0 / F64(swing.tempo)
  backswing_stretch = stretch * about(edit rng, 0.1)
  shaped = pulses(kind).map(pulse => {
    slowness = if pulse.peak < -0.1 { backswing_stretch } else { stretch }
    Pulse {
      channel: pulse.channel,
      peak: pulse.peak * slowness + 0.016 * (rng.float() - 0.5),
      reach: pulse.reach * slowness,
      height: pulse.height * F64(swing.power) / 100.0 * about(edit rng, 0.15),
    }
  })

  // The ball knocks the strings back, and the frame rebounds.
  knock = 2.0 * F64(swing.power) / 100.0 * about(edit rng, 0.5)
  impact = [
    Pulse { channel: :through, peak: 0.0, reach: 0.02, height: -knock },
    Pulse { channel: :through, peak: 0.02, reach: 0.02, height: knock / 2.0 },
  ]

  Played { swing, pulses: shaped + impact }
}

// Returns a factor that's within `spread` of 1.
fn about(edit rng: random.Rng, spread: F64) -> F64 { 1.0 + spread * (2.0 * rng.float() - 1.0) }

test "a swing's pulses end within its reach" (seed: u16, kind: Kind) {
  var rng = random.new(seed)
  for pulse in play(edit rng, kind, 500).pulses {
    expect (pulse.peak.abs() + pulse.reach) * F64(second) < F64(swing_reach)
  }
}
