// Small made-up recordings for the tests.
import random
import ./lanes { first_of, second_of }
import ./motion { Reading, Sample, max_reading }
import ./planes { Planes }

// Ways for a stretch of a recording to go.
pub type Stretch = still | faint | drifting | jagged | extreme | spike | echo

// Each stretch has up to 12 samples. An echo repeats the opening at another strength, with some
// samples doubled or dropped, so that windows come close to each other.
pub fn recording(stretches: [Stretch], seed: Int) -> List<Sample> {
  var rng = random.new(seed)
  var samples = List.filled_by(12, _ => near(edit rng, [0; 6], 3000))
  for stretch in stretches {
    strength = rng.between(1, 5)
    for at in 0..rng.between(1, 12) {
      last = samples[samples.size - 1]
      match stretch {
        :still => samples.push(last)
        :faint => samples.push(near(edit rng, last, 30))
        :drifting => samples.push(near(edit rng, last, 600))
        :jagged => samples.push(near(edit rng, [0; 6], max_reading))
        :extreme => samples.push(near(edit rng, [0; 6], 1_000_000))
        :spike => samples.push(if at == 3 { near(edit rng, [0; 6], max_reading) } else { [0; 6] })
        :echo => {
          var echo = copy samples[at]
          for edit reading in echo { reading = Reading(Int(reading) * strength / 2) }
          samples.grow_by([0, 1, 1, 1, 1, 1, 2][rng.below(7)], echo)
        }
      }
    }
  }

  samples
}

pub fn samples_of(planes: Planes) -> List<Sample> {
  List.filled_by(planes.size, at => {
    var sample: Sample = [0; 6]
    for pair in 0..3 {
      sample[2 * pair] = Reading(first_of(planes.plane(pair)[at]))
      sample[2 * pair + 1] = Reading(second_of(planes.plane(pair)[at]))
    }

    sample
  })
}

// Like the sensor, this saturates.
pub fn near(edit rng: random.Rng, centre: Sample, counts: Int) -> Sample {
  var sample = centre
  for edit reading in sample {
    reading = Reading((reading + rng.between(-counts, counts)).clamp(-max_reading, max_reading))
  }

  sample
}

// This saturates too.
pub fn sample_of(counts: fn(Int) -> Int) -> Sample {
  var sample: Sample = [0; 6]
  for channel, edit reading in sample {
    reading = Reading(counts(channel).clamp(-max_reading, max_reading))
  }

  sample
}

// Returns 1 or -1 for each channel.
pub fn signs(edit rng: random.Rng) -> List<Int> {
  List.filled_by(6, _ => 2 * rng.between(0, 1) - 1)
}
