// How unlike two windows are, as the coach sees it.
import ./model { is_distance }
import ./normalise { unit }

pub const max_distance = 2000

// The root of a warping cost, in thousandths of a normalised window's size. Windows of the same
// shape are 0 apart, and a window is about 2,000 from its mirror image, which is the furthest.
pub type Distance = Int where 0 <= it <= max_distance

const step = unit / 1000

// Returns the greatest cost of a window that's within the threshold.
pub fn cost_limit(threshold: Distance) -> i32 { i32(step * threshold * step * threshold) }

// Rounds up, so a window is a hit exactly when the distance that it shows meets the threshold.
pub fn distance_of(cost: i32) -> Distance {
  require 0 <= cost <= cost_limit(max_distance)
  claim is_distance(result, cost)
  claim every threshold: Distance { (result <= threshold) == (cost <= cost_limit(threshold)) }

  if cost == 0 { 0 } else { (Int(cost) - 1).isqrt() / step + 1 }
}

expect distance_of(0) == 0
expect distance_of(1) == 1
expect distance_of(cost_limit(250)) == 250
expect distance_of(cost_limit(250) + 1) == 251
