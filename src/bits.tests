// A u8 reaches every position of four words.
const row_size = 256

type Step = put(u8, Bool) | set_alternate(u8, u8)

test "a row of bits agrees with a list of Bools" (steps: List<Step>, from: u8) {
  var bits = Bits(), plain = List.filled(row_size, false)
  bits.reset(row_size)
  for step in steps {
    match step {
      :put(at, is_set) => {
        bits.put(at, is_set)
        plain[at] = is_set
      }
      :set_alternate(a, b) => {
        (start, end) = (Int(min(a, b)), Int(max(a, b)) + 1)
        bits.set_alternate(start, end)
        for at in start..end by 2 { plain[at] = true }
      }
    }
  }

  positions = List.filled_by(row_size, at => at)
  expect positions.map(at => bits.has(at)) == plain
  expect bits.next_set(from) == positions.find_where(at => at >= from and plain[at])
  expect bits.previous_set(from) == positions.find_last_where(at => at <= from and plain[at])

  even = Int(from) / 2 * 2
  gap = positions.find_where(at => at >= even and at % 2 == 0 and not plain[at]) else row_size
  expect bits.next_clear_even(even) == gap
}

test "a reset clears the row" {
  var bits = Bits()
  bits.reset(130)
  bits.set_alternate(0, 130)
  bits.reset(70)
  expect bits.next_set(0) is none
}
