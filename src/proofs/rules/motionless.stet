// A racket that's lying still is motionless, and so it's never a hit.
part of model

// However it's tilted, a racket whose readings stay within 20 counts of rest is motionless.
pub proof fn lying_still_is_motionless(window: [Vector], rest: Vector) {
  require window.size > 0, every sample in window { sample.minus(rest).is_within(20) }
  claim not is_moving(window)

  tremor_has_little_energy(window, rest)
  energy_is_least_about_the_mean(window, rest)
}
