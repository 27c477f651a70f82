test "a time is read exactly or refused, in any unit" (micros: i32, extra_nanos: u8) {
  (unit, nanos_per_unit, places) =
    each(("us", 1000, 3), ("ms", 1_000_000, 6), ("s", 1_000_000_000, 9))
  for extra in [0, Int(extra_nanos)] {
    nanos = Int(micros) * 1000 + extra
    sign = if nanos < 0 { "-" } else { each("", "+") }
    size = nanos.abs()
    word = "{sign}{size / nanos_per_unit}.{(size % nanos_per_unit).zero_pad(places)}{unit}"
    if extra == 0 {
      expect signed_time(word) == micros
    } else {
      expect signed_time(word) fails Mistake { .. }
    }
  }
}
