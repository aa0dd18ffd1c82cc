// Holds a timeline's entries in a few bytes each, since none may be played until all have been
// read.
//
// An entry is a little-endian number, with just the bits that the diner's size calls for:
//
//     pause     side  booth  1     a selection
//     pause     coin  booth  0     a coin
//     pause  1     3  booth  0     a clear
//
// The pause is the ticks since the entry before. If it doesn't fit, a mark comes first. That has a
// 3 in place of a coin and nothing above it, and is followed by the time in eight bytes.
part proofs/tape

import ./clock { Ticks }
import ./entry { Action, Entry, is_timeline }
import ./pulses { Rotor }
import ./wall_boxes { Coin }

// A selection seldom comes more than 20 s after the entry before it.
const least_pause_bits = 10
const coin_bits = 2
const coin_mask = (1 << coin_bits) - 1
const mark = 3
const clear_operand = 0b111

// Booth and side can't need 63 bits between them, as no machine could hold such a diner.
type Shift = Int where 0 < it < 64

// Where the fields begin, their masks once they're shifted down, and the bytes in an entry.
pub type Layout {
  pub readonly rotor: Rotor,
  operand_at: Shift,
  coin_pause_at: Shift,
  clear_pause_at: Shift,
  side_pause_at: Shift,
  booth_mask: Mask,
  side_mask: Mask,
  entry_mask: u64,
  width: Width,
}
  claim @entry_mask == mask_of(@width)
  claim @booth_mask == (u64(1) <<% (@operand_at - 1)) - 1 and @rotor.booths - 1 <= @booth_mask
  claim @coin_pause_at == @operand_at + coin_bits and @coin_pause_at <= 8 * @width
  claim @clear_pause_at == @coin_pause_at + 1 and @clear_pause_at <= 8 * @width
  claim @operand_at < @side_pause_at <= 8 * @width
  claim @side_mask == (u64(1) <<% (@side_pause_at - @operand_at)) - 1
  claim 2 * @rotor.slots - 1 <= @side_mask

type Mask = u64 where it < 1 << 56
type Width = Int where 1 <= it <= 8

pub fn Layout.new(rotor: Rotor) -> Layout {
  claim result.rotor == rotor

  booth_bits = u64(rotor.booths - 1).bit_width()
  side_bits = u64(2 * rotor.slots - 1).bit_width()
  width = min((1 + booth_bits + side_bits + least_pause_bits).ceil_div(8), 8)
  Layout {
    rotor,
    operand_at: 1 + booth_bits,
    coin_pause_at: 1 + booth_bits + coin_bits,
    clear_pause_at: 1 + booth_bits + coin_bits + 1,
    side_pause_at: 1 + booth_bits + side_bits,
    booth_mask: (u64(1) << booth_bits) - 1,
    side_mask: (u64(1) << side_bits) - 1,
    entry_mask: ~u64(0) >> (64 - 8 * width),
    width,
  }
}

// An action's part of an entry, and the room that it leaves for the pause.
pub type Code { bits: u64, pause_at: Shift, longest_pause: u64 }

pub fn Layout.code(self, action: Action) -> Code {
  claim if action.suits(@rotor) { @has_code(result) and @action_of(result) == action }

  proof if action.suits(@rotor) {
    if action is :insert(coin) {
      operand_stays_put(u64(Int(coin)), @operand_at, @coin_pause_at)
    }

    if action is :select(side) { operand_stays_put(u64(side), @operand_at, @side_pause_at) }
    if action is :clear {
      operand_stays_put(clear_operand, @operand_at, @clear_pause_at)
    }
  }

  (bits, pause_at) = match action {
    :insert(coin) => (u64(Int(coin)) << @operand_at, @coin_pause_at)
    :select(side) => (u64(side) << @operand_at | 1, @side_pause_at)
    :clear => (u64(clear_operand) << @operand_at, @clear_pause_at)
  }

  Code { bits, pause_at, longest_pause: @entry_mask >> pause_at }
}

pub spec fn Layout.action_of(self, code: Code) -> Action { @action_in(code.bits) else :select(0) }

// Whether this is the code of a coin, a clear, or a side that's in the rack.
pub spec fn Layout.has_code(self, code: Code) -> Bool {
  code.longest_pause == @entry_mask >> code.pause_at
    and @action_of(code).suits(@rotor)
    and @action_in(code.bits) is not none
    and code.pause_at == @pause_at(code.bits)
    and code.bits >> code.pause_at == 0
    and code.bits >> 1 & @booth_mask == 0
}

pub type Tape {
  pub readonly layout: Layout,
  reel: Reel,
  pub readonly latest: Size,
  pub readonly entries: ProofOnly<List<Entry>>,  // that were put on it
}
  claim @layout.spells(@reel.written(), 0, @entries, @latest)
  claim @entries.is_empty() == (@reel.end == 0)

  // They're in order of time, and name only the diner's booths and sides.
  claim is_timeline(@entries, @layout.rotor, 0)
  claim every entry in @entries { entry.at <= @latest }

pub fn Tape.new(layout: Layout) -> Tape {
  claim result.layout == layout and result.entries.is_empty() and result.latest == 0

  Tape {
    layout,
    reel: Reel { bytes: List.filled(8, 0), end: 0 },
    latest: 0,
    entries: proof_only([]),
  }
}

// About how many entries it holds.
pub fn Tape.size(self) -> Size { @reel.end / @layout.width }

pub inline fn Tape.push(edit self, at: Size, booth: Size, code: Code) {
  proved require at >= @latest and booth < @layout.rotor.booths and @layout.has_code(code)
  claim @entries == old @entries + [Entry { at, booth, action: @layout.action_of(code) }]
  claim @latest == at and @layout == old @layout

  var pause = u64.wrap(at - @latest)
  if pause > code.longest_pause {
    @reel.set_clock(@layout, at)
    proof joined(
      @layout,
      (old @reel).written(),
      0,
      @entries,
      @latest,
      @reel.since(old @reel),
      [],
      at,
    )
    pause = 0
  }

  spec before = @reel
  spec entry = Entry { at, booth, action: @layout.action_of(code) }
  @reel.put(pause <<% code.pause_at | code.bits | u64(booth) << 1, @layout.width)
  proof fields_read_back(@layout, code, booth, pause)
  proof joined(@layout, before.written(), 0, @entries, at - pause, @reel.since(before), [entry], at)
  @latest = at
  @entries = proof_only(@entries + [entry])
}

// Adds the entries of a tape with the same layout.
pub fn Tape.append(edit self, later: Tape) {
  require later.layout == @layout
  proved require every entry in later.entries { entry.at >= @latest }
  claim @entries == old @entries + later.entries and @layout == old @layout
  claim @latest == if later.entries.is_empty() { old @latest } else { later.latest }

  if later.reel.end == 0 { return }
  @reel.set_clock(@layout, 0)  // That's where every tape starts.
  proof joined(@layout, (old @reel).written(), 0, @entries, @latest, @reel.since(old @reel), [], 0)
  proof joined(
    @layout,
    @reel.written(),
    0,
    @entries,
    0,
    later.reel.written(),
    later.entries,
    later.latest,
  )
  @reel.append(later.reel)
  @latest = later.latest
  @entries = proof_only(@entries + later.entries)
}

type Reel { bytes: List<u8>, end: Size }
  // Any entry can be stored or loaded as a u64.
  claim @end + 8 <= @bytes.size

spec fn Reel.written(self) -> [u8] { @bytes[..@end] }

spec fn Reel.since(self, before: Reel) -> [u8] { @bytes[min(before.end, @end)..@end] }

fn Reel.set_clock(edit self, layout: Layout, at: Size) {
  claim @end > old @end and @written() == (old self).written() + @since(old self)
  claim every now: Int { layout.spells(@since(old self), now, [], at) }

  @put(u64(mark) << layout.operand_at, layout.width)
  spec marked = self
  @put(u64(at), 8)
  prove @since(old self)[..layout.width] == marked.since(old self)
  prove @since(old self)[layout.width..] == @since(marked)
  prove every now: Int { layout.spells(@since(old self), now, [], at) } by {
    one_mark(layout, @since(old self), now, at)
  }
}

inline fn Reel.put(edit self, bits: u64, width: Width) {
  claim @end == old @end + width and @written() == (old self).written() + @since(old self)
  claim word_of(@since(old self)) == bits & mask_of(width)

  end = @end
  if end + 16 > @bytes.size { @grow() }
  @bytes.store_le64(end, bits)
  @end = end + width
  proof load_has_word(@bytes, end, width)
}

fn Reel.grow(edit self) { @bytes.grow_by(1024, 0) }

fn Reel.append(edit self, later: Reel) {
  claim @written() == (old self).written() + later.written()

  @bytes.truncate(@end)
  @bytes.extend(later.bytes[..later.end + 8])
  @end += later.end
}

// Reads a tape from its start.
pub type Playback {
  pub readonly tape: Tape,
  pub readonly position: Size,
  now: Ticks,
  pub readonly rest: ProofOnly<List<Entry>>,  // the entries that it has yet to give back
}
  claim @position <= @tape.reel.end
  claim @tape.layout.spells(@tape.reel.written()[@position..], @now, @rest, @tape.latest)

pub fn Playback.new(take tape: Tape) -> Playback {
  claim result.rest == (old tape).entries

  Playback { rest: proof_only(tape.entries), tape, position: 0, now: 0 }
}

pub fn Playback.is_over(self) -> Bool {
  claim if result { @rest.is_empty() }

  @position >= @tape.reel.end
}

pub spec fn Playback.bytes_left(self) -> Int { @tape.reel.end - @position }

// Where it will be after reading about that many more entries.
pub fn Playback.position_after(self, count: Size) -> Size {
  min(@tape.reel.end, @position + count * @tape.layout.width)
}

// Returns none for a mark.
pub inline fn Playback.read(edit self) -> Entry? {
  proved require not @is_over()
  claim @position > old @position and @tape == old @tape

  // A tape gives back just what was put on it, in the same order.
  claim old @rest == if result is some(entry) { [entry] + @rest } else { @rest }

  (layout, bytes, at) = (@tape.layout, @tape.reel.bytes[..], @position)
  word = bytes.load_le64(at) & layout.entry_mask
  @position = at + layout.width

  spec left = @tape.reel.written()[at..]
  proof load_has_word(bytes, at, layout.width)
  prove left.size >= layout.width and left[..layout.width] == bytes[at..@position]
  prove word == word_of(left[..layout.width])

  booth = Int(word >> 1 & layout.booth_mask)
  if word & 1 == 1 {
    @now += Ticks(word >> layout.side_pause_at)
    @rest = proof_only(@rest[1..])
    side = Int(word >> layout.operand_at & layout.side_mask)
    return Entry { at: @now, booth, action: :select(side) }
  }

  if Coin.all.get(Int(word >> layout.operand_at & coin_mask)) is some(coin) {
    @now += Ticks(word >> layout.coin_pause_at)
    @rest = proof_only(@rest[1..])
    return Entry { at: @now, booth, action: :insert(coin) }
  }

  if word >> layout.operand_at & clear_operand == clear_operand {
    @now += Ticks(word >> layout.clear_pause_at)
    @rest = proof_only(@rest[1..])
    return Entry { at: @now, booth, action: :clear }
  }

  // What's left is a mark, so the time follows.
  prove layout.action_in(word) is none
  proof load_has_word(bytes, @position, 8)
  @now = Ticks(bytes.load_le64(@position))
  @position += 8
  none
}
