// A row of bits, packed 64 to a word. It holds the pin memory. Searches go a word at a time.

const all_bits = ~u64(0)

pub type Bits { words: List<u64> }

pub fn Bits.new(size: Size) -> Bits {
  claim result.fits(size)
  claim every at: Int { not result.has(at) }

  Bits { words: List.filled(size.ceil_div(64), 0) }
}

// A position that's outside the row is clear.
pub fn Bits.has(self, at: Int) -> Bool {
  0 <= at and at / 64 < @words.size and (@words[at / 64] >> (at % 64)) & 1 == 1
}

// Whether there's room to set every position below `size`.
pub spec fn Bits.fits(self, size: Int) -> Bool { size <= 64 * @words.size }

pub fn Bits.put(edit self, at: Size, is_set: Bool) {
  proved require @fits(at + 1)
  claim @words.size == old @words.size
  claim if (old self).has(at) == is_set { self == old self }
  claim every i: Int {
    @has(i) == if i == at { is_set } else { (old self).has(i) }
  }

  @words[at / 64] = with_bit(@words[at / 64], at % 64, is_set)
}

// Returns the first set bit at or after `from`.
pub inline fn Bits.next_set(self, from: Size) -> Size? {
  claim if result is some(at) { from <= at and @has(at) }
  claim every i: Int {
    if from <= i and @has(i) { result is some(at) and at <= i }
  }

  if from / 64 >= @words.size { return none }
  near = lowest_from(@words[from / 64], from % 64)
  if near < 64 { return from / 64 * 64 + near }
  for index in from / 64 + 1..@words.size {
    bit = lowest_from(@words[index], 0)
    if bit < 64 { return 64 * index + bit }
  }

  none
}

// Returns the last set bit at or before `from`.
pub inline fn Bits.previous_set(self, from: Size) -> Size? {
  proved require @fits(from + 1)
  claim if result is some(at) { at <= from and @has(at) }
  claim every i: Int {
    if i <= from and @has(i) { result is some(at) and i <= at }
  }

  near = highest_up_to(@words[from / 64], from % 64)
  if near >= 0 { return from / 64 * 64 + near }
  for index in reverse 0..from / 64 {
    bit = highest_up_to(@words[index], 63)
    if bit >= 0 { return 64 * index + bit }
  }

  none
}

type Bit = Int where 0 <= it < 64

spec fn is_one(word: u64, bit: Int) -> Bool { 0 <= bit < 64 and (word >> bit) & 1 == 1 }

fn with_bit(word: u64, bit: Bit, is_set: Bool) -> u64 {
  claim if is_one(word, bit) == is_set { result == word } by bits
  claim every i in 0..64 {
    is_one(result, i) == if i == bit { is_set } else { is_one(word, i) }
  } by bits

  if is_set { word | (u64(1) << bit) } else { word & ~(u64(1) << bit) }
}

// Returns 64 if no bit is set at or above `low`.
fn lowest_from(word: u64, low: Bit) -> Int {
  claim low <= result <= 64 and (result == 64 or is_one(word, result)) by bits
  claim every i in 0..64 {
    if low <= i < result { not is_one(word, i) }
  } by bits

  (word & (all_bits <<% low)).trailing_zeros()
}

// Returns -1 if no bit is set at or below `high`.
fn highest_up_to(word: u64, high: Bit) -> Int {
  claim -1 <= result <= high and (result == -1 or is_one(word, result)) by bits
  claim every i in 0..64 {
    if result < i <= high { not is_one(word, i) }
  } by bits

  63 - (word & (all_bits >> (63 - high))).leading_zeros()
}
