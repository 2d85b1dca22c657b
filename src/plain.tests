// A slow and obvious search, which the tests compare the real one with. It shares no code with it.
import ./motion { Sample }

pub type Levels = List<[Int; 6]>

pub fn means(window: [Sample]) -> List<Int> {
  List.filled_by(6, channel => {
    total = window.sum(sample => Int(sample[channel]))
    (2 * total + window.size).floor_div(2 * window.size)
  })
}

pub fn energy(window: [Sample]) -> Int {
  centre = means(window)
  var sum = 0
  for sample in window {
    for channel in 0..6 { sum += (sample[channel] - centre[channel]).pow(2) }
  }

  sum
}

// Returns none for a motionless window.
pub fn gain(window: [Sample]) -> Int? {
  squares = energy(window)
  if squares < 2500 * window.size { return none }
  (8000.0 * 32_768.0 / F64(squares).sqrt()).to_int()
}

pub fn levels(window: [Sample]) -> Levels? {
  centre = means(window)
  factor = try gain(window)
  window.map(sample => {
    var level = [0; 6]
    for channel in 0..6 {
      level[channel] = ((sample[channel] - centre[channel]) * factor + 16_384).floor_div(32_768)
    }

    level
  })
}

pub fn gap(a: [Int; 6], b: [Int; 6]) -> Int {
  var sum = 0
  for channel in 0..6 { sum += (a[channel] - b[channel]) * (a[channel] - b[channel]) }
  sum
}

// Fills in the whole table. A cell outside the band stays none.
fn path_costs(window: Levels, example: Levels, band: Int) -> List<List<Int?>> {
  size = window.size
  var best = List.filled(size + 1, List<Int?>.filled(size + 1, none))
  best[0][0] = 0
  for i in 0..size {
    for j in 0..size {
      if (i - j).abs() > band { continue }
      ways = [best[i][j], best[i][j + 1], best[i + 1][j]].filter_map(way => way)
      best[i + 1][j + 1] = ways.min().map(way => way + gap(window[i], example[j]))
    }
  }

  best
}

pub fn cost(window: Levels, example: Levels, band: Int) -> Int {
  path_costs(window, example, band)[window.size][window.size] else panic("there's a diagonal")
}

// Returns the cost of the best path to the window's last sample but one.
pub fn cost_before_last(window: Levels, example: Levels, band: Int) -> Int {
  best = path_costs(window, example, band)[window.size - 1]
  best.filter_map(each => each).min() else panic("there's a diagonal")
}

// Returns the start and distance of every window that's within the threshold.
pub fn hits(samples: [Sample], example: [Sample], band: Int, threshold: Int) -> List<(Int, Int)> {
  wanted = levels(example) else panic("the example has to move")
  var found = List<(Int, Int)>()
  for start in 0..samples.size - example.size + 1 {
    window = levels(samples[start..start + example.size]) else continue
    distance = (F64(cost(window, wanted, band)).sqrt() / 8.0).ceil().to_int() else panic("finite")
    if distance <= threshold { found.push((start, distance)) }
  }

  found
}

// Returns how far each of the series's samples is outside the other's envelope, squared.
pub fn outside_envelope(series: Levels, other: Levels, band: Int) -> List<Int> {
  List.filled_by(series.size, at => {
    reach = other[max(at - band, 0)..min(at + band + 1, other.size)]
    var sum = 0
    for channel in 0..6 {
      gaps = reach.map(level => level[channel] - series[at][channel])
      if gaps.all(each => each > 0) or gaps.all(each => each < 0) {
        sum += gaps.map(each => each * each).min() else panic("a reach isn't empty")
      }
    }

    sum
  })
}

// Names the first stage that removes a window.
pub fn fate(samples: [Sample], example: [Sample], band: Int, threshold: Int) -> Text {
  wanted = levels(example) else panic("the example has to move")
  window = levels(samples) else return "motionless"
  limit = 64 * threshold * threshold
  last = window.size - 1
  if gap(window[0], wanted[0]) + gap(window[last], wanted[last]) > limit { return "endpoints" }
  by_window = outside_envelope(window, wanted, band)
  if by_window.sum() > limit { return "example_envelope" }
  by_example = outside_envelope(wanted, window, band)
  if by_example.sum() > limit { return "window_envelope" }

  best = path_costs(window, wanted, band)
  for done in 1..window.size {
    so_far = best[done].filter_map(each => each).min() else panic("there's a diagonal")
    to_come = max(by_window[done..].sum(), by_example[min(done + band, window.size)..].sum())
    if so_far + to_come > limit { return "abandoned" }
  }

  if cost(window, wanted, band) > limit { "too_far" } else { "hit" }
}

fn real_levels(window: [Sample]) -> List<List<F64>> {
  centre = List.filled_by(6, c => F64(window.sum(sample => Int(sample[c]))) / F64(window.size))
  centred = window.map(sample => List.filled_by(6, c => F64(sample[c]) - centre[c]))
  size = centred.sum(row => row.sum(x => x * x)).sqrt()
  centred.map(row => row.map(x => x / size))
}

// The same distance with nothing rounded, where the mirror image is at 2.
pub fn real_distance(window: [Sample], example: [Sample], band: Int) -> F64 {
  (a, b) = (real_levels(window), real_levels(example))
  var best = List.filled(a.size + 1, List.filled(a.size + 1, F64.infinity()))
  best[0][0] = 0.0
  for i in 0..a.size {
    for j in max(i - band, 0)..min(i + band + 1, a.size) {
      step = List.filled_by(6, c => (a[i][c] - b[j][c]).powi(2)).sum()
      best[i + 1][j + 1] = step + min(best[i][j], min(best[i][j + 1], best[i + 1][j]))
    }
  }

  best[a.size][a.size].sqrt()
}

// Whether the windows at two starts share no sample, and their middles are far enough apart.
fn are_clear(first: Int, second: Int, length: Int, apart: Int?) -> Bool {
  if max(first, second) < min(first, second) + length { return false }
  least = apart else return true
  ((first + length / 2) - (second + length / 2)).abs() >= least
}

// Takes the closest hit that's left, again and again. Each is a start and a distance.
pub fn strokes(all_hits: [(Int, Int)], length: Int, apart: Int? = none) -> List<(Int, Int)> {
  var chosen = List<(Int, Int)>()
  for (start, distance) in all_hits.sorted_by(hit => (hit.1, hit.0)) {
    if chosen.all(stroke => are_clear(stroke.0, start, length, apart)) {
      chosen.push((start, distance))
    }
  }

  chosen.sorted()
}

// The same for each example's hits, all together. A stroke also has its example's position.
pub fn classified(
  by_example: [List<(Int, Int)>],
  length: Int,
  apart: Int? = none,
) -> List<(Int, Int, Int)> {
  var ranked = List<(Int, Int, Int)>(), chosen = List<(Int, Int, Int)>()
  for example, found in by_example {
    for (start, distance) in found { ranked.push((distance, start, example)) }
  }

  for (distance, start, example) in ranked.sorted() {
    if chosen.all(stroke => are_clear(stroke.0, start, length, apart)) {
      chosen.push((start, distance, example))
    }
  }

  chosen.sorted()
}
