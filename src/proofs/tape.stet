// What a tape's bytes mean, which the writer and the reader are both proved against.
part of tape

// Whether the bytes spell these entries, if the clock reads `now` before them and `last` after.
spec fn Layout.spells(self, bytes: [u8], now: Int, entries: [Entry], last: Int) -> Bool {
  decreases bytes.size

  if bytes.size < @width {
    return bytes.is_empty() and entries.is_empty() and now == last
  }

  (word, rest) = (word_of(bytes[..@width]), bytes[@width..])
  if @action_in(word) is none {
    rest.size >= 8 and @spells(rest[8..], word_of(rest[..8]), entries, last)
  } else {
    entries.size > 0
      and @holds(word, now, entries[0])
      and @spells(rest, entries[0].at, entries[1..], last)
  }
}

spec fn Layout.holds(self, word: u64, now: Int, entry: Entry) -> Bool {
  entry.at == now + @pause_in(word)
    and entry.booth == word >> 1 & @booth_mask
    and entry.action == @action_in(word)
}

// A mark has none.
spec fn Layout.action_in(self, word: u64) -> Action? {
  if word & 1 == 1 { return :select(Int(word >> @operand_at & @side_mask)) }
  match word >> @operand_at & 3 {
    0 => :insert(:nickel)
    1 => :insert(:dime)
    2 => :insert(:quarter)
    else => if word >> @operand_at & 7 == 7 { :clear } else { none }
  }
}

spec fn Layout.pause_at(self, word: u64) -> Shift {
  if word & 1 == 1 { return @side_pause_at }
  if word >> @operand_at & 7 == 7 { @clear_pause_at } else { @coin_pause_at }
}

spec fn Layout.pause_in(self, word: u64) -> u64 { word >> @pause_at(word) }

// The little-endian number in up to eight bytes.
spec fn word_of(bytes: [u8]) -> u64 {
  opaque

  placed(bytes, 0)
    | placed(bytes, 1)
    | placed(bytes, 2)
    | placed(bytes, 3)
    | placed(bytes, 4)
    | placed(bytes, 5)
    | placed(bytes, 6)
    | placed(bytes, 7)
}

spec fn placed(bytes: [u8], at: Int) -> u64 {
  require 0 <= at < 8

  if at < bytes.size { u64(bytes[at]) <<% (8 * at) } else { 0 }
}

spec fn mask_of(width: Width) -> u64 { ~u64(0) >> (64 - 8 * width) }

proof fn load_has_word(bytes: [u8], at: Int, width: Width) {
  require 0 <= at, at + 8 <= bytes.size <= 1 << 48
  claim word_of(bytes[at..at + width]) == bytes.load_le64(at) & mask_of(width)
}

proof fn joined(
  layout: Layout,
  a: [u8],
  now: Int,
  these: [Entry],
  between: Int,
  b: [u8],
  those: [Entry],
  last: Int,
) {
  require layout.spells(a, now, these, between), layout.spells(b, between, those, last)
  claim layout.spells(a + b, now, these + those, last)
  decreases a.size

  if a.size >= layout.width {
    rest = a[layout.width..]
    if layout.action_in(word_of(a[..layout.width])) is none {
      joined(layout, rest[8..], word_of(rest[..8]), these, between, b, those, last)
    } else {
      joined(layout, rest, these[0].at, these[1..], between, b, those, last)
    }
  }
}

// An entry's fields don't run into each other, or past its last byte.
proof fn fields_read_back(layout: Layout, code: Code, booth: Size, pause: u64) {
  require layout.has_code(code), booth < layout.rotor.booths, pause <= code.longest_pause

  spec word = (pause <<% code.pause_at | code.bits | u64(booth) << 1) & layout.entry_mask
  claim layout.pause_in(word) == pause
  claim word >> 1 & layout.booth_mask == booth
  claim layout.action_in(word) == layout.action_of(code)

  (o, p, all) = (layout.operand_at, code.pause_at, layout.entry_mask)
  (a, b, c) = (pause <<% p, code.bits, u64(booth) << 1)
  operand_mask = if b & 1 == 1 { layout.side_mask } else if b >> o & 7 == 7 { 7 } else { 3 }
  prove o < p <= 8 * layout.width and operand_mask == (u64(1) <<% (p - o)) - 1
  pause_stays_put(pause, o, p, layout.width)
  booth_stays_put(u64(booth), o, p)
  low_bits_fit(b, p, layout.width)
  low_bits_fit(c, p, layout.width)
  field_of_union(a, b, c, 0, all)
  prove word == a | b | c
  field_of_union(a, b, c, 0, 1)
  field_of_union(a, b, c, p, ~u64(0))
  field_of_union(a, b, c, 1, layout.booth_mask)
  field_of_union(a, b, c, o, operand_mask)
  prove word >> o & operand_mask == b >> o & operand_mask
  prove if word >> o & 7 == 7 { word >> o & 3 == 3 } by bits
  prove layout.pause_at(word) == p
}

proof fn field_of_union(a: u64, b: u64, c: u64, at: Int, mask: u64) {
  require 0 <= at < 64
  claim (a | b | c) >> at & mask == (a >> at & mask) | (b >> at & mask) | (c >> at & mask)
}

proof fn pause_stays_put(pause: u64, operand_at: Shift, at: Shift, width: Width) {
  require operand_at < at <= 8 * width, pause <= mask_of(width) >> at

  spec field = pause <<% at
  claim field & mask_of(width) == field
  claim field >> at == pause
  claim field & 1 == 0
  claim field >> 1 & ((u64(1) <<% (operand_at - 1)) - 1) == 0
  claim field >> operand_at & ((u64(1) <<% (at - operand_at)) - 1) == 0
}

proof fn booth_stays_put(booth: u64, operand_at: Shift, pause_at: Shift) {
  spec mask = (u64(1) <<% (operand_at - 1)) - 1

  require operand_at < pause_at, booth <= mask

  spec field = booth <<% 1
  claim field & 1 == 0 and field >> 1 & mask == booth
  claim field >> operand_at == 0 and field >> pause_at == 0
}

proof fn low_bits_fit(bits: u64, size: Shift, width: Width) {
  require bits >> size == 0, size <= 8 * width
  claim bits & mask_of(width) == bits
}

proof fn operand_stays_put(operand: u64, at: Shift, pause_at: Shift) {
  require at < pause_at

  spec mask = (u64(1) <<% (pause_at - at)) - 1

  require operand <= mask

  spec field = operand <<% at
  claim field & 1 == 0 and (field | 1) & 1 == 1
  claim field >> at & mask == operand and (field | 1) >> at & mask == operand
  claim field >> pause_at == 0 and (field | 1) >> pause_at == 0
  claim field >> 1 & ((u64(1) <<% (at - 1)) - 1) == 0
  claim (field | 1) >> 1 & ((u64(1) <<% (at - 1)) - 1) == 0
}

proof fn one_mark(layout: Layout, bytes: [u8], now: Int, at: Size) {
  require bytes.size == layout.width + 8, word_of(bytes[layout.width..]) == at
  require word_of(bytes[..layout.width]) == (u64(mark) <<% layout.operand_at) & layout.entry_mask
  claim layout.spells(bytes, now, [], at)

  prove layout.action_in(word_of(bytes[..layout.width])) is none
}
