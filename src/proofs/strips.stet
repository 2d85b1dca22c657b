// Why a ring holds the latest frames of the strips.
part of strips

proof fn slots_go_round(at: Int, other: Int, size: Int) {
  require size > 0, -size <= other - at <= size

  spec moved = slot_of(at, size) + other - at
  claim slot_of(other, size)
    == if moved < 0 { moved + size } else if moved < size { moved } else { moved - size }
}

proof fn rows_make_a_frame(frame: Frame, planes: Planes, stride: Int, at: Int) {
  require every pair in 0..pairs { is_row(frame[pair], planes, pair, stride, at) }
  claim is_frame(frame, planes, stride, at)

  prove every k in 0..lanes { lane_of(frame, k) == planes.sample(k * stride + at) }
}
