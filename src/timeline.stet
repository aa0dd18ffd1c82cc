// Reads the timed coins, selections and clears, one on each line.
//
//     1 19:00:02 window coin 25
//     1 19:00:05.5 window select 12B
//     1 19:40:00 window clear
//
// A line in that usual form, with single spaces, is read several bytes at a time. Any other line,
// and so any mistake, is left to `read_line`, which goes word by word.
import masks
import ./clock
import ./diner { Diner, keys_of }
import ./entry { Action }
import ./lexicon { Lexicon, WordSize }
import ./tape { Code, Layout, Tape }
import ./wall_boxes { Coin }

const line_forms: LogLine =
  "DAY TIME BOOTH coin CENTS, DAY TIME BOOTH select KEYS, or DAY TIME BOOTH clear"

pub table Problem | message: LogLine {
  bad_line        | "expected {line_forms}"
  bad_time        | "expected a day from 1 to 999999, and a time such as 19:05:00 or 19:05:00.25"
  out_of_order    | "this is earlier than the line before it"
  unknown_booth   | "the diner has no such booth"
  unknown_coin    | "a coin has to be 5, 10 or 25 cents"
  unknown_side    | "the rack has no such side. Expected a slot and A or B, such as 1A"
}

pub data Mistake { line: Size, problem: Problem }

// The words of a diner's usual lines, such as "window " and "select 12B\n".
pub type Vocabulary {
  diner: Diner,
  pub readonly layout: Layout,
  booths: Lexicon<Size>,
  actions: Lexicon<Code>,
}
  claim @layout.rotor == @diner.rotor()
  claim every word in @booths.words { word.1 < @layout.rotor.booths }
  claim every word in @actions.words { @layout.has_code(word.1) }

// A vocabulary leaves out the sides beyond these, so that it stays small for a huge rack.
const listed_sides = 4000

pub fn Vocabulary.new(take diner: Diner) -> Vocabulary {
  layout = Layout(diner.rotor())
  var booths = List<(Text, Size)>(), actions = List<(Text, Code)>()
  for booth, name in diner.booths { booths.push(("{name} ", booth)) }
  for ending in ["\n", "\r\n"] {
    invariant every item in actions { layout.has_code(item.1) }

    for coin in Coin.all {
      actions.push(("coin {coin.cents}{ending}", layout.code(:insert(coin))))
    }

    for is_lower in [false, true] {
      for side in 0..min(diner.songs.size, listed_sides) {
        keys = if is_lower { keys_of(side).lower_ascii() } else { keys_of(side) }
        actions.push(("select {keys}{ending}", layout.code(:select(side))))
      }
    }
  }

  // These come last, so that they don't make a commoner word slower to find.
  actions.push(("clear\n", layout.code(:clear)))
  actions.push(("clear\r\n", layout.code(:clear)))

  Vocabulary { diner, layout, booths: Lexicon.of(booths), actions: Lexicon.of(actions) }
}

pub type Timeline {
  pub readonly tape: Tape,
  lines: Int,
  first: Stamp?,  // the first time that was read
  latest_ms: Size,
}
  claim @tape.latest <= @latest_ms / clock.ms_per_tick
  claim if @first is some(stamp) {
    stamp.ms <= @latest_ms
      and every entry in @tape.entries { stamp.ms / clock.ms_per_tick <= entry.at }
  } else {
    @tape.entries.is_empty()
  }

  claim every method { @tape.layout == old @tape.layout }

type Stamp { line: Size, ms: Size }

pub fn Timeline.new(vocabulary: Vocabulary) -> Timeline {
  Timeline { tape: Tape(vocabulary.layout), lines: 0, first: none, latest_ms: 0 }
}

// Reads the lines that have ended in `text`, and returns how many bytes they take.
pub fn Timeline.add_lines(edit self, vocabulary: Vocabulary, text: [u8]) -> Size {
  proved require vocabulary.layout == @tape.layout

  var at: Size = 0
  loop {
    if @first is not none { at = @add_usual_lines(vocabulary, text, at) }
    size = text[at..].find('\n') else return at
    @add_line(vocabulary, text[at..at + size])
    at += size + 1
  }
}

pub fn Timeline.add_line(edit self, vocabulary: Vocabulary, line: [u8]) {
  proved require vocabulary.layout == @tape.layout

  @lines += 1
  @read_line(vocabulary.diner, line) catch problem { fail Mistake { line: @lines, problem } }
}

// Adds lines that were read by themselves, and fails as reading them here would have. `mistake` is
// what stopped `later`, if anything did.
pub fn Timeline.append(edit self, later: Timeline, mistake: Mistake?) {
  claim if succeeds { @tape.entries == old @tape.entries + later.tape.entries }

  if later.first is some(stamp) {
    line = @lines + stamp.line
    if stamp.ms < @latest_ms { fail Mistake { line, problem: :out_of_order } }
    if @first is none { @first = Stamp { line, ms: stamp.ms } }
    @latest_ms = later.latest_ms
  }

  if mistake is some(found) { fail Mistake { ..found, line: @lines + found.line } }
  @tape.append(later.tape)
  @lines += later.lines
}

fn Timeline.read_line(edit self, diner: Diner, line: [u8]) {
  proved require diner.rotor() == @tape.layout.rotor

  var words = line.words()
  day = words.next() else return
  if day.starts_with("#") { return }

  time = words.next() else fail Problem.bad_line
  name = words.next() else fail Problem.bad_line
  verb = words.next() else fail Problem.bad_line
  operand = words.next()
  if (operand is none) != (verb == "clear") or words.next() is not none { fail Problem.bad_line }

  ms = clock.parse_moment(day, time) else fail Problem.bad_time
  if @first is none { @first = Stamp { line: @lines, ms } }
  if ms < @latest_ms { fail Problem.out_of_order }
  @latest_ms = ms
  booth = diner.find_booth(name) else fail Problem.unknown_booth
  action = if operand is some(word) { parse_action(diner, verb, word) } else { Action.clear }
  @tape.push(ms / clock.ms_per_tick, booth, @tape.layout.code(action))
}

fn parse_action(diner: Diner, verb: [u8], operand: [u8]) -> Action {
  claim if succeeds { result.suits(diner.rotor()) }

  if verb == "select" {
    return :select(diner.find_side(operand) else fail Problem.unknown_side)
  }

  if verb != "coin" { fail Problem.bad_line }
  cents = operand.parse_digits(10)
  :insert(Coin.all.first_where(coin => coin.cents == cents) else fail Problem.unknown_coin)
}

// A usual line ends within 64 bytes, and reading its words looks some way past that.
const line_window = 128

// Reads usual lines from `from` on, and returns where it stopped.
simd fn Timeline.add_usual_lines(
  edit self,
  vocabulary: Vocabulary,
  text: [u8],
  from: Size,
) -> Size {
  proved require vocabulary.layout == @tape.layout and @first is not none

  // Each line that it counts puts one entry on the tape.
  claim @tape.entries.size - old @tape.entries.size == @lines - old @lines

  var at = from, lines = @lines, latest_ms = @latest_ms, today = no_day
  while at + line_window <= text.size {
    invariant @tape.latest <= latest_ms / clock.ms_per_tick and @latest_ms <= latest_ms
    invariant @first is some(stamp)
      and every entry in @tape.entries { stamp.ms / clock.ms_per_tick <= entry.at }

    line = text[at..at + line_window]
    spaces = masks.bitmask_x64(k => line[k] == ' ')
    end = masks.bitmask_x64(k => line[k] == '\n').trailing_zeros()
    if line.load_le64(0) & today.mask != today.text { today = read_day(line) else break }

    // Most times have all three decimals, and that case gets its own copy of the code.
    after_day = masks.clear_first_set_bit(spaces)
    time_end = after_day.trailing_zeros()
    name_end = masks.clear_first_set_bit(after_day).trailing_zeros()
    time = if time_end == today.size + 12 {
      clock.load_time(line[today.size..], 12) else break
    } else {
      clock.load_time(line[today.size..], time_end - today.size) else break
    }

    ms = today.ms + time
    if ms < latest_ms { break }

    action_size = WordSize.of(end - name_end) else break
    code = vocabulary.actions.get(line[name_end + 1..], action_size) else break
    booth = vocabulary.find_booth(line[time_end + 1..], name_end - time_end - 1) else break

    @tape.push(ms / clock.ms_per_tick, booth, code)
    latest_ms = ms
    lines += 1
    at += end + 1
  }

  (@lines, @latest_ms) = (lines, latest_ms)
  at
}

// `text` begins with a name of that size, and a space.
inline fn Vocabulary.find_booth(self, text: [u8], size: Int) -> Size? {
  claim if result is some(booth) { booth < @layout.rotor.booths }

  with_space = WordSize.of(size + 1) else return @diner.find_booth(text[..size])
  @booths.get(text, with_space)
}

// How the lines of a day begin: the `size` bytes of its number and a space, as a masked u64.
type Day { text: u64, mask: u64, size: DaySize, ms: clock.Midnight }
type DaySize = Int where 1 <= it <= 8

// No line begins like this.
const no_day = Day { text: 1, mask: 0, size: 1, ms: 0 }

fn read_day(line: [u8]) -> Day? {
  require line.size >= 8

  size = 1 + try line[..8].find(' ')
  mask = ~u64(0) >> (64 - 8 * size)
  Day { text: line.load_le64(0) & mask, mask, size, ms: try clock.parse_day(line[..size - 1]) }
}
