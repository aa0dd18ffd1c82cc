// Reads the file that describes a diner: its booths, and the records in its rack.
//
//     booths window corner
//     record The Starlighters | Blue Neon 2:31 | Last Call 2:12
import ./clock { Ticks }
import ./pulses { Rotor }

// A booth, an artist or a title, which the report prints.
pub type Name = Text where not it.chars.any(c => c.is_unsafe_to_print()) and not has_lone_hash(it)

fn has_lone_hash(text: [u8]) -> Bool { text.has('#') and text.words().any(word => word == "#") }

pub data Song { artist: Name, title: Name, length: Ticks }

pub type Diner {
  pub readonly booths: List<Name>,
  pub readonly songs: List<Song>,  // one for each side: 1A, 1B, 2A and so on
  numbers: Map<List<u8>, Size>,    // of the booths, by name
}
  claim every _, booth in @numbers { booth < @booths.size }
  claim @songs.size % 2 == 0

pub table Problem | message: LogLine {
  not_text        | "the line isn't printable UTF-8"
  unknown_line    | "a line has to begin with booths or record"
  inline_comment  | "a comment needs a line of its own"
  repeated_booth  | "two booths have the same name"
  bad_record      | "expected record ARTIST | TITLE M:SS | TITLE M:SS"
  bad_name        | "a name or a title can't contain a tab or another control character"
  bad_length      | "expected a playing time from 0:01 to 999999:59 after each title"
  no_booths       | "the diner has no booths"
  no_records      | "the rack has no records"
}

pub fn Diner.new() -> Diner { Diner { booths: [], songs: [], numbers: Map() } }

pub fn Diner.add_line(edit self, line: [u8]) {
  kind = line.words().first() else return
  if kind.starts_with("#") { return }

  rest = line.trim()[kind.size..]
  match kind {
    "booths" => @add_booths(rest)
    "record" => @add_record(rest)
    else => fail if printable(line.trim()) is none {
      Problem.not_text
    } else {
      Problem.unknown_line
    }
  }
}

fn Diner.add_booths(edit self, names: [u8]) {
  if has_lone_hash(names) { fail Problem.inline_comment }
  text = printable(names) else fail Problem.not_text
  for word in text.words() {
    name = parse_name(word)
    if @numbers.has(name.bytes) { fail Problem.repeated_booth }
    @numbers[copy name.bytes] = @booths.size
    @booths.push(name)
  }
}

fn Diner.add_record(edit self, record: [u8]) {
  // A bar ends a word too, so a # beside one may stand alone.
  fields = record.split('|').list()
  if fields.any(has_lone_hash) { fail Problem.inline_comment }
  texts = fields.map(field => (printable(field) else fail Problem.not_text).trim())
  [artist, a, b] = texts else fail Problem.bad_record
  @songs.append([parse_song(artist, a), parse_song(artist, b)])
}

// Call this after the last line.
pub fn Diner.check_complete(self) {
  if @booths.is_empty() { fail Problem.no_booths }
  if @songs.is_empty() { fail Problem.no_records }
}

pub fn Diner.rotor(self) -> Rotor { Rotor { booths: @booths.size, slots: @songs.size / 2 } }

pub fn Diner.find_booth(self, name: [u8]) -> Size? { @numbers.get(name) }

// The keys that select a side, such as "12B".
pub fn keys_of(side: Size) -> Text { "{side / 2 + 1}{if side % 2 == 0 { "A" } else { "B" }}" }

// Finds a side by its keys, in either case.
pub fn Diner.find_side(self, keys: [u8]) -> Size? {
  claim if result is some(side) { side < @songs.size }

  face = match try keys.last() {
    'A' | 'a' => 0
    'B' | 'b' => 1
    else => return none
  }

  slot = try keys[..keys.size - 1].parse_digits(10)
  if 1 <= slot <= @songs.size / 2 { 2 * (slot - 1) + face } else { none }
}

fn printable(bytes: [u8]) -> Str? {
  text = try bytes.utf8()
  if text.chars.any(c => c != '\t' and c.is_unsafe_to_print()) { none } else { text }
}

fn parse_song(artist: Str, text: Str) -> Song {
  time = text.words().last() else fail Problem.bad_record
  length = clock.parse_length(time) else fail Problem.bad_length
  title = text.trim_suffix(time).trim()
  if artist.is_empty() or title.is_empty() { fail Problem.bad_record }
  Song { artist: parse_name(artist), title: parse_name(title), length }
}

fn parse_name(text: Str) -> Name { Name.of(text) else fail Problem.bad_name }
