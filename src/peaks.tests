import ./batch { Batch }
import ./lanes { blank_frame }
import ./motion
import ./plain
import ./planes { Planes }
import ./recordings { Stretch, recording }

// Returns whether the peaks leave the window that starts at `start`, if it moves.
fn leaves(planes: Planes, start: Size, example: Example, limit: Int) -> Bool {
  var window = List.filled(example.length, blank_frame)
  Batch.starting_at(planes, [start], example.length).write_levels(0, edit window)

  // With no share to be on course for, it tries every peak.
  peaks = peaks_of(example).map(peak => Peak { ..peak, share: 0.0 })
  within_peaks(window, example, peaks, 1, i32(limit)) == 1
}

test "the peaks never rule out a window at the cost that the warp has before its last sample" (
  stretches: List<Stretch>,
  seed: u16,
  extra: u8,
  band: u8,
) {
  samples = recording(stretches, seed) + recording(List.filled(40, :drifting), seed)
  length = 16 + Int(extra) % 20
  start = samples.size / 8
  example =
    Example.new(Planes.of(samples[..length]), Int(band) % 20) else panic("the opening moves")
  wanted = plain.levels(samples[..length]) else panic("the opening moves")
  window = plain.levels(samples[start..start + length]) else return
  expect leaves(
    Planes.of(samples),
    start,
    example,
    plain.cost_before_last(window, wanted, example.band),
  )
}

test "the peaks rule out two channels that rise apart, if they rise together in the example" {
  var samples = List.filled(64, [motion.Reading(0); 6])
  for at in 0..4 {
    samples[12 + at] = [3000, 3000, 0, 0, 0, 0]
    samples[32 + 8 + at][0] = 3000
    samples[32 + 16 + at][1] = 3000
  }

  example = Example.new(Planes.of(samples[..32]), 8) else panic("it moves")
  expect leaves(Planes.of(samples), 0, example, 0)
  expect not leaves(Planes.of(samples), 32, example, unit * unit / 4)
}
