// What a time of day is, and how the words that `load_time` loads stand for its bytes.
part of clock

// Whether the text is HH:MM:SS on a 24-hour clock, perhaps with a point and up to three digits.
spec fn is_time(text: [u8]) -> Bool {
  text.size >= 8
    and has_two_digits(text, 0, 24)
    and text[2] == ':'
    and has_two_digits(text, 3, 60)
    and text[5] == ':'
    and has_two_digits(text, 6, 60)
    and is_fraction(text[8..])
}

spec fn has_two_digits(text: [u8], at: Int, below: Int) -> Bool {
  0 <= digit(text, at) <= 9 and 0 <= digit(text, at + 1) <= 9 and pair(text, at) < below
}

spec fn is_fraction(text: [u8]) -> Bool {
  text.is_empty()
    or (2 <= text.size <= 4
      and text[0] == '.'
      and 0 <= digit(text, 1) <= 9
      and 0 <= digit(text, 2) <= 9
      and 0 <= digit(text, 3) <= 9)
}

spec fn ms_in_time(text: [u8]) -> Int {
  ((pair(text, 0) * 60 + pair(text, 3)) * 60 + pair(text, 6)) * 1000
    + pair(text, 9) * 10
    + digit(text, 11)
}

spec fn pair(text: [u8], at: Int) -> Int { digit(text, at) * 10 + digit(text, at + 1) }

// The digits that a text leaves off its end are zeros.
spec fn digit(text: [u8], at: Int) -> Int {
  if 0 <= at < text.size { Int(text[at]) - 48 } else { 0 }
}

proof fn bytes_of_whole(text: [u8], whole: u64) {
  require text.size >= 12, whole == text.load_le64(0) ^ "00:00:00".bytes.load_le64(0)
  claim holds_digit(whole, 0, text[0]) and holds_digit(whole, 1, text[1])
  claim holds_digit(whole, 3, text[3]) and holds_digit(whole, 4, text[4])
  claim holds_digit(whole, 6, text[6]) and holds_digit(whole, 7, text[7])
  claim (lane(whole, 2) == 0) == (text[2] == ':') and (lane(whole, 5) == 0) == (text[5] == ':')

  loaded_word_has_bytes(text, 0)
}

proof fn bytes_of_fraction(text: [u8], size: Int, fraction: u64) {
  require text.size >= 12, 8 <= size <= 12, size != 9
  require fraction
    == u64((text.load_le32(8) ^ ".000".bytes.load_le32(0)) & fraction_masks[size - 8])
  claim fraction < 1 << 32
  claim (lane(fraction, 0) == 0) == (size == 8 or text[8] == '.')
  claim holds_digit(fraction, 1, if size > 9 { text[9] } else { '0' })
  claim holds_digit(fraction, 2, if size > 10 { text[10] } else { '0' })
  claim holds_digit(fraction, 3, if size > 11 { text[11] } else { '0' })
}

// Whether a lane has the value of this byte if it's a digit, and otherwise is too large for one.
spec fn holds_digit(word: u64, at: Int, byte: u8) -> Bool {
  if '0' <= byte <= '9' { lane(word, at) == Int(byte) - 48 } else { lane(word, at) > 9 }
}

spec fn lane(word: u64, at: Int) -> Int {
  if 0 <= at < 8 { Int(word >> (8 * at) & 0xff) } else { 0 }
}

spec fn lanes(word: u64, at: Int) -> Int { lane(word, at) * 10 + lane(word, at + 1) }

spec fn is_in_range(whole: u64, fraction: u64) -> Bool {
  lane(whole, 0) <= 2
    and lane(whole, 1) <= 9
    and lane(whole, 2) == 0
    and lane(whole, 3) <= 5
    and lane(whole, 4) <= 9
    and lane(whole, 5) == 0
    and lane(whole, 6) <= 5
    and lane(whole, 7) <= 9
    and lane(fraction, 0) == 0
    and lane(fraction, 1) <= 9
    and lane(fraction, 2) <= 9
    and lane(fraction, 3) <= 9
    and fraction < 1 << 32
}
