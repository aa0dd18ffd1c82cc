// A u8 reaches every position of four words.
const row_size = 256

test "a row of bits agrees with a list of Bools" (steps: List<(u8, Bool)>, from: u8) {
  var bits = Bits(), plain = List.filled(row_size, false)
  bits.reset(row_size)
  for (at, is_set) in steps {
    bits.put(at, is_set)
    plain[at] = is_set
  }

  positions = List.filled_by(row_size, at => at)
  expect positions.map(at => bits.has(at)) == plain
  expect bits.next_set(from) == positions.find_where(at => at >= from and plain[at])
  expect bits.previous_set(from) == positions.find_last_where(at => at <= from and plain[at])
}

test "a reset clears the row" {
  var bits = Bits()
  bits.reset(130)
  for at in 0..130 by 2 { bits.put(at, true) }
  bits.reset(70)
  expect bits.next_set(0) is none
}
