// Why `mean_error` covers the rounding of a mean.
part of screen

pub proof fn mean_error_is_enough(total: i32, length: Length) {
  require -max_reading * length <= total <= max_reading * length

  spec stretched = rounded(total, length) * length
  claim F64(F32(total) - mean_error * F32(length)) <= F64(stretched) - 0.05 * F64(length)
  claim F64(F32(total) + mean_error * F32(length)) >= F64(stretched) + 0.05 * F64(length)

  prove -100_000_000 <= total <= 100_000_000, -length <= 2 * (stretched - total) <= length
  prove (F64(stretched) - F64(total)).abs() <= 0.501 * F64(length)
}
