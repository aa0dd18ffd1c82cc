// The one clock that the wall boxes, the decoder and the carriage share.
part proofs/clock

// A moment, counted from the midnight that begins day 1, or a length of time. A tick is 20 ms.
pub type Ticks = Int

pub const ticks_per_second = 50
pub const ticks_per_day = 24 * 60 * 60 * ticks_per_second
pub const ms_per_tick = 1000 / ticks_per_second
const ms_per_day = ticks_per_day * ms_per_tick

// A day's number and a song's minutes have up to six digits, which keeps the clock far from
// overflowing.
const max_count = 999_999

// Reads a day such as "3" and a time such as "19:05:00.25", as milliseconds since day 1 began.
pub fn parse_moment(day: [u8], time: [u8]) -> Size? {
  claim never panics

  try parse_day(day) + try parse_time(time)
}

// The milliseconds from the start of day 1 to the start of some day.
pub type Midnight = Int where 0 <= it < max_count * ms_per_day

pub fn parse_day(day: [u8]) -> Midnight? {
  days = try day.parse_digits(10)
  if 1 <= days <= max_count { (days - 1) * ms_per_day } else { none }
}

type TimeOfDay = Int where 0 <= it < ms_per_day

fn parse_time(time: [u8]) -> TimeOfDay? {
  claim (result is not none) == is_time(time)
  claim if result is some(ms) { ms == ms_in_time(time) }

  if time.size < 8 or time[2] != ':' or time[5] != ':' { return none }

  hours = Int(try two_digits(time[..2], below: 24))
  minutes = hours * 60 + try two_digits(time[3..5], below: 60)
  seconds = minutes * 60 + try two_digits(time[6..8], below: 60)
  seconds * 1000 + try parse_fraction(time[8..])
}

// The bytes of ".250" that a time of each size has.
const fraction_masks: [u32; 5] = [0, 0, 0xffff, 0xff_ffff, 0xffff_ffff]

// Reads the time in the first `size` bytes of `text`, with all of its digits side by side.
pub inline fn load_time(text: [u8], size: Int) -> TimeOfDay? {
  require text.size >= 12
  claim result == if 0 <= size <= 12 { parse_time(text[..size]) } else { none }

  if size < 8 or size == 9 or size > 12 { return none }

  // This leaves each digit's value in its byte, and 0 for the right punctuation.
  whole = text.load_le64(0) ^ "00:00:00".bytes.load_le64(0)
  fraction = u64((text.load_le32(8) ^ ".000".bytes.load_le32(0)) & fraction_masks[size - 8])
  proof bytes_of_whole(text, whole)
  proof bytes_of_fraction(text, size, fraction)
  if not are_digits(whole, fraction) { return none }
  TimeOfDay.of(add_digits(whole, fraction))
}

// Whether the punctuation is right, and no digit is too large for its place.
inline fn are_digits(whole: u64, fraction: u64) -> Bool {
  claim result == is_in_range(whole, fraction) by bits

  excess = raised(whole, 0x09_05_00_09_05_00_09_02) | raised(fraction, 0x09_09_09_00)
  excess & 0x8080_8080_8080_8080 == 0
}

// A product adds each number to a multiple of the one before it.
inline fn add_digits(whole: u64, fraction: u64) -> u64 {
  proved require is_in_range(whole, fraction)
  claim result
    == ((lanes(whole, 0) * 60 + lanes(whole, 3)) * 60 + lanes(whole, 6)) * 1000
      + lanes(fraction, 1) * 10
      + lane(fraction, 3)

  pairs = (whole *% (10 << 8 | 1)) >> 8 & 0x00ff_0000_ff00_00ff
  minutes = (pairs *% (60 << 24 | 1)) >> 24 & 0xffff
  digits = (fraction *% (10 << 8 | 1)) >> 8 & 0x00ff_00ff
  ms = (digits *% (100 << 16 | 1)) >> 16 & 0xffff
  prove minutes == lanes(whole, 0) * 60 + lanes(whole, 3) by bits
  prove pairs >> 48 == lanes(whole, 6) by bits
  prove ms == lanes(fraction, 1) * 10 + lane(fraction, 3) by bits
  minutes * 60_000 + (pairs >> 48) * 1000 + ms
}

// Sets the top bit of some byte if any is above its own limit. The limits are below 128.
inline fn raised(bytes: u64, limits: u64) -> u64 {
  sums = bytes +% (0x7f7f_7f7f_7f7f_7f7f - limits)
  sums | bytes
}

// Reads a playing time such as "2:31".
pub fn parse_length(text: [u8]) -> Ticks? {
  claim never panics

  (digits, rest) = text.cut(':')
  minutes = try digits.parse_digits(10)
  seconds = try two_digits(try rest, below: 60)
  if minutes > max_count or (minutes == 0 and seconds == 0) { return none }
  (minutes * 60 + seconds) * ticks_per_second
}

fn two_digits(text: [u8], below: u8) -> u8? {
  [tens, units] = text else return none
  if not (tens.is_digit() and units.is_digit()) { return none }
  number = (tens - '0') * 10 + (units - '0')
  if number < below { number } else { none }
}

type Milliseconds = Int where 0 <= it < 1000

// Reads nothing, or a point and up to three digits.
fn parse_fraction(text: [u8]) -> Milliseconds? {
  claim (result is not none) == is_fraction(text)
  claim if result is some(ms) { ms == pair(text, 1) * 10 + digit(text, 3) }

  if text.is_empty() { return 0 }
  digits = try text.strip_prefix(".")
  number = try Milliseconds.of(try digits.parse_digits(10))
  match digits.size {
    1 => Milliseconds.of(number * 100)
    2 => Milliseconds.of(number * 10)
    3 => number
    else => none
  }
}

// Writes a length of time to the nearest second, such as "2:31".
pub fn write_length(edit out: Text, length: Ticks) {
  seconds = (length + ticks_per_second / 2) / ticks_per_second
  out.add("{seconds / 60}:{(seconds % 60).zero_pad(2)}")
}
