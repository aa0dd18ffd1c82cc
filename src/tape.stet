// Holds a timeline's entries in a few bytes each, since none may be played until all have been
// read.
//
// An entry is a little-endian number, with just the bits that the diner's size calls for:
//
//     pause  side  booth  1     a selection
//     pause  coin  booth  0     a coin
//
// The pause is the ticks since the entry before. If it doesn't fit, a mark comes first. That has a
// 3 in place of a coin, and is followed by the time in eight bytes.
import ./clock { Ticks }
import ./jukebox { Action, Entry }
import ./pulses { Rotor }
import ./wall_boxes { Coin }

// A selection seldom comes more than 20 s after the entry before it.
const least_pause_bits = 10
const coin_bits = 2
const mark = 3

// Booth and side can't need 63 bits between them, as no machine could hold such a diner.
type Shift = Int where 0 < it < 64

// Where the fields begin, their masks once they're shifted down, and the bytes in an entry.
pub type Layout {
  operand_at: Shift,
  coin_pause_at: Shift,
  side_pause_at: Shift,
  booth_mask: Mask,
  side_mask: Mask,
  entry_mask: u64,
  width: Width,
}

type Mask = u64 where it < 1 << 56
type Width = Int where 1 <= it <= 8

pub fn Layout.new(rotor: Rotor) -> Layout {
  booth_bits = u64(rotor.booths - 1).bit_width()
  side_bits = u64(2 * rotor.slots - 1).bit_width()
  width = min((1 + booth_bits + side_bits + least_pause_bits).ceil_div(8), 8)
  Layout {
    operand_at: 1 + booth_bits,
    coin_pause_at: 1 + booth_bits + coin_bits,
    side_pause_at: 1 + booth_bits + side_bits,
    booth_mask: (u64(1) << booth_bits) - 1,
    side_mask: (u64(1) << side_bits) - 1,
    entry_mask: ~u64(0) >> (64 - 8 * width),
    width,
  }
}

// An action's part of an entry, and the room that it leaves for the pause.
pub type Code { bits: u64, pause_at: Shift, longest_pause: u64 }

pub fn Layout.code(self, action: Action) -> Code {
  (bits, pause_at) = match action {
    :insert(coin) => (u64(Int(coin)) << @operand_at, @coin_pause_at)
    :select(side) => (u64(side) << @operand_at | 1, @side_pause_at)
  }

  Code { bits, pause_at, longest_pause: @entry_mask >> pause_at }
}

// Any entry can be stored or loaded as a u64, because `bytes` goes on for at least 8 past `end`.
pub type Tape { pub readonly layout: Layout, bytes: List<u8>, end: Size, latest: Size }

pub fn Tape.new(layout: Layout) -> Tape {
  Tape { layout, bytes: List.filled(8, 0), end: 0, latest: 0 }
}

// About how many entries it holds.
pub fn Tape.size(self) -> Size { @end / @layout.width }

pub inline fn Tape.push(edit self, at: Size, booth: Size, code: Code) {
  var pause = u64.wrap(at - @latest)  // An earlier time gives a pause that can't fit.
  if pause > code.longest_pause {
    @set_clock(at)
    pause = 0
  }

  @put(pause <<% code.pause_at | code.bits | u64(booth) << 1, @layout.width)
  @latest = at
}

// Adds the entries of a tape with the same layout.
pub fn Tape.append(edit self, later: Tape) {
  require later.layout == @layout

  if later.end == 0 { return }
  @set_clock(0)  // That's where every tape starts.
  @bytes.truncate(@end)
  @bytes.extend(later.bytes[..later.end + 8])
  @end += later.end
  @latest = later.latest
}

fn Tape.set_clock(edit self, at: Size) {
  @put(u64(mark) << @layout.operand_at, @layout.width)
  @put(u64(at), 8)
}

inline fn Tape.put(edit self, bits: u64, width: Width) {
  end = @end
  if end + 16 > @bytes.size { @grow() }
  @bytes.store_le64(end, bits)
  @end = end + width
}

fn Tape.grow(edit self) { @bytes.grow_by(1024, 0) }

// Reads a tape from its start.
pub type Playback { tape: Tape, position: Size, now: Ticks }

pub fn Playback.new(take tape: Tape) -> Playback { Playback { tape, position: 0, now: 0 } }

pub fn Playback.is_over(self) -> Bool { @position >= @tape.end }

// Passes on the next entries, up to `count` of them.
pub inline fn Playback.advance(edit self, count: Size, handle: fn(Entry)) {
  layout = copy @tape.layout
  var position = @position, now = @now
  stop = min(@tape.end, position + count * layout.width)
  while position < stop {
    entry = @tape.bytes.load_le64(position) & layout.entry_mask
    position += layout.width
    booth = Int(entry >> 1 & layout.booth_mask)
    if entry & 1 == 1 {
      now += Ticks(entry >> layout.side_pause_at)
      side = Int(entry >> layout.operand_at & layout.side_mask)
      handle(Entry { at: now, booth, action: :select(side) })
    } else if Coin.all.get(Int(entry >> layout.operand_at & mark)) is some(coin) {
      now += Ticks(entry >> layout.coin_pause_at)
      handle(Entry { at: now, booth, action: :insert(coin) })
    } else {
      now = Ticks(@tape.bytes.load_le64(position))
      position += 8
    }
  }

  (@position, @now) = (position, now)
}
