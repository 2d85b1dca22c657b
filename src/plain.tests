// A slow and obvious search, which the tests compare the real one with. It shares no code with it.
import ./motion { Sample }

pub type Levels = List<[Int; 6]>

pub fn means(window: [Sample]) -> List<Int> {
  List.filled_by(6, channel => {
    total = window.sum(sample => Int(sample[channel]))
    (2 * total + window.size).floor_div(2 * window.size)
  })
}

// Returns none for a motionless window.
pub fn gain(window: [Sample]) -> Int? {
  centre = means(window)
  var energy = 0
  for sample in window {
    for channel in 0..6 { energy += (sample[channel] - centre[channel]).pow(2) }
  }

  if energy < 2500 * window.size { return none }
  (8000.0 * 32_768.0 / F64(energy).sqrt()).to_int()
}
