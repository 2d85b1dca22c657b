// Why levels that are right in each channel are right as a whole.
part of normalise

spec fn is_level(centred: Int, gain: Int, found: Int) -> Bool {
  opaque

  found == level(centred, gain) or level(centred, gain).abs() > i16.max_value()
}

proof fn channels_give(scaling: Scaling, sample: Vector, centred: Vector, levels: Vector) {
  require if sample.minus(scaling.mean).is_within(32_767) { centred == sample.minus(scaling.mean) }
  require is_level(centred.a, scaling.gain, levels.a), is_level(centred.b, scaling.gain, levels.b)
  require is_level(centred.c, scaling.gain, levels.c), is_level(centred.d, scaling.gain, levels.d)
  require is_level(centred.e, scaling.gain, levels.e), is_level(centred.f, scaling.gain, levels.f)
  claim gives(scaling, sample, levels)
}
