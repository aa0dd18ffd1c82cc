// A u8 reaches every position of four words.
const row_size = 256

test "a row of bits agrees with a list of Bools" (steps: List<(u8, Bool)>, from: u8) {
  var bits = Bits(row_size), plain = List.filled(row_size, false)
  for (at, is_set) in steps {
    bits.put(at, is_set)
    plain[at] = is_set
  }

  positions = List.filled_by(row_size, at => at)
  expect positions.map(at => bits.has(at)) == plain
  expect bits.next_set(from) == positions.find_where(at => at >= from and plain[at])
  expect bits.previous_set(from) == positions.find_last_where(at => at <= from and plain[at])
}

test "a new row is clear" { expect Bits(each(0, 70, 130)).next_set(0) is none }
