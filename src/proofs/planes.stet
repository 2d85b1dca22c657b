// Why the moments of a stretch of the planes are its window's, and how they join and slide.
part of planes

pub proof fn moments_are_the_windows(planes: Planes, start: Int, length: Int) {
  decreases length
  claim planes.moments(start, length) == moments_of(planes.window(start, length))

  if length > 0 { moments_are_the_windows(planes, start, length - 1) }
}

pub proof fn moments_join(planes: Planes, start: Int, length: Int, more: Int) {
  require length >= 0, more >= 0
  decreases more
  claim planes.moments(start, length + more)
    == planes.moments(start, length).plus(planes.moments(start + length, more))

  if more > 0 { moments_join(planes, start, length, more - 1) }
}

pub proof fn moments_slide(planes: Planes, start: Int, length: Int) {
  require length >= 0
  claim planes.moments(start, length + 1)
    == planes.sample(start).moments().plus(planes.moments(start + 1, length))

  moments_join(planes, start, 1, length)
}
