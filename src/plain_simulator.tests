// Simulates a session one sample and one draw at a time. The tests compare the real simulator with
// this, and the two share only the schedule.
import random
import ./motion { Block, Reading, Sample }
import ./schedule { Played, Schedule }

const held = [-330.0, 380.0, 90.0, 0.0, 0.0, 0.0]
const lying = [0.0, 0.0, 512.0, 0.0, 0.0, 0.0]

type Player { grip: F64 = 1.0, sway: [F64; 6] = [0.0; 6], speed: [F64; 6] = [0.0; 6] }

pub fn session(seed: Int, number: Int, blocks: Size) -> List<Block> {
  var rng = random.stream(seed, number), schedule = Schedule.new(blocks), player = Player {}
  List.filled_by(blocks, _ => {
    events = schedule.next_block(edit rng)
    samples = List.filled_by(1000, offset => {
      at = events.start + offset
      var counts = player.background(edit rng, events.rests.any(rest => rest.from <= at < rest.to))
      for played in events.swings { add_swing(edit counts, at, played) }
      sensed(counts)
    })

    Block.of(samples, events.contacts())
  })
}

fn Player.background(edit self, edit rng: random.Rng, is_resting: Bool) -> [F64; 6] {
  @grip += 0.04 * ((if is_resting { 0.0 } else { 1.0 }) - @grip)

  var counts = [0.0; 6]
  for channel in 0..6 {
    (push, noise) = rng.normal32_pair()
    @speed[channel] += 2.8 * F64(push) - (0.004 * @sway[channel] + 0.08 * @speed[channel])
    @sway[channel] += @speed[channel]
    in_hand = held[channel] + @sway[channel]
    counts[channel] = @grip * in_hand + (1.0 - @grip) * lying[channel] + 6.0 * F64(noise)
  }

  counts
}

fn add_swing(edit counts: [F64; 6], at: Int, played: Played) {
  seconds = F64(at - played.swing.contact) / 100.0
  for pulse in played.pulses {
    if (seconds - pulse.peak).abs() >= pulse.reach { continue }
    shape = (1.0 - ((seconds - pulse.peak) / pulse.reach).powi(2)).powi(3)
    counts[Int(pulse.channel)] += shape * pulse.height * pulse.channel.counts_per_unit
  }
}

fn sensed(counts: [F64; 6]) -> Sample {
  var sample: Sample = [0; 6]
  for channel in 0..6 {
    sample[channel] = Reading(counts[channel].round().to_int_clamped(-16_383, 16_383))
  }

  sample
}
