// The one clock that the wall boxes, the decoder and the carriage share.

// A moment, counted from the midnight that begins day 1, or a length of time. A tick is 20 ms.
pub type Ticks = Int

pub const ticks_per_second = 50
pub const ticks_per_day = 24 * 60 * 60 * ticks_per_second
pub const ms_per_tick = 1000 / ticks_per_second

// A day's number and a song's minutes have up to six digits, which keeps the clock far from
// overflowing.
const max_count = 999_999

// Reads a day such as "3" and a time such as "19:05:00.25", as milliseconds since day 1 began.
pub fn parse_moment(day: [u8], time: [u8]) -> Size? {
  claim never panics

  days = try day.parse_digits(10)
  if not (1 <= days <= max_count) { return none }
  if time.size < 8 or time[2] != ':' or time[5] != ':' { return none }

  hours = (days - 1) * 24 + try two_digits(time[..2], below: 24)
  minutes = hours * 60 + try two_digits(time[3..5], below: 60)
  seconds = minutes * 60 + try two_digits(time[6..8], below: 60)
  seconds * 1000 + try parse_fraction(time[8..])
}

// Reads a playing time such as "2:31".
pub fn parse_length(text: [u8]) -> Ticks? {
  claim never panics

  (digits, rest) = text.cut(':')
  minutes = try digits.parse_digits(10)
  seconds = try two_digits(try rest, below: 60)
  if minutes > max_count or (minutes == 0 and seconds == 0) { return none }
  (minutes * 60 + seconds) * ticks_per_second
}

fn two_digits(text: [u8], below: u8) -> u8? {
  [tens, units] = text else return none
  if not (tens.is_digit() and units.is_digit()) { return none }
  number = (tens - '0') * 10 + (units - '0')
  if number < below { number } else { none }
}

type Milliseconds = Int where 0 <= it < 1000

// Reads nothing, or a point and up to three digits.
fn parse_fraction(text: [u8]) -> Milliseconds? {
  if text.is_empty() { return 0 }
  digits = try text.strip_prefix(".")
  number = try Milliseconds.of(try digits.parse_digits(10))
  match digits.size {
    1 => Milliseconds.of(number * 100)
    2 => Milliseconds.of(number * 10)
    3 => number
    else => none
  }
}

// Writes a length of time to the nearest second, such as "2:31".
pub fn write_length(edit out: Text, length: Ticks) {
  seconds = (length + ticks_per_second / 2) / ticks_per_second
  out.add("{seconds / 60}:{(seconds % 60).zero_pad(2)}")
}
