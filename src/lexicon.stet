// A hash table for words of up to 16 bytes, which compares a word as two numbers and its size.

pub const longest_word = 16
pub type WordSize = Int where 1 <= it <= longest_word

// A word's bytes, padded with zeros. Only an empty slot's key has a size of 0.
type Key { low: u64, high: u64, size: Size }

spec fn Key.spells(self, word: [u8]) -> Bool {
  word.size == @size and every i in 0..word.size { word[i] == @byte(i) }
}

spec fn Key.byte(self, at: Int) -> Int {
  if at < 8 { byte_in(@low, at) } else { byte_in(@high, at - 8) }
}

spec fn byte_in(number: u64, at: Int) -> Int {
  if 0 <= at < 8 { Int(number >> (8 * at) & 0xff) } else { 0 }
}

type Slot<V> { key: Key, value: V }
type Shift = Int where 0 <= it < 64

pub type Lexicon<V> {
  slots: List<Slot<V>>,
  shift: Shift,
  pub readonly words: ProofOnly<List<(Text, V)>>,  // that it was made of
}
  claim every slot in @slots {
    slot.key == no_key or any word in @words {
      slot.key.spells(word.0.bytes) and identical(slot.value, word.1)
    }
  }

const no_key = Key { low: 0, high: 0, size: 0 }

// For each size, the bits of the two numbers that a word covers.
const key_masks = List.filled_by(longest_word + 1, size => {
  bytes = List.filled_by(longest_word, i => if i < size { u8(255) } else { u8(0) })
  (bytes.load_le64(0), bytes.load_le64(8))
})

// Leaves out any word that's too long. The words that come first are the quickest to find.
pub fn Lexicon.of<V: Plain>(words: [(Text, V)]) -> Lexicon<V> {
  require words.size > 0
  claim identical(result.words, words)

  // It's mostly empty, so that a search seldom needs a second try.
  bits = u64(words.size).bit_width() + 2
  var lexicon = Lexicon {
    slots: List.filled(1 << bits, Slot { key: no_key, value: words[0].1 }),
    shift: 64 - bits,
    words: proof_only(words),
  }

  for (word, value) in words {
    size = WordSize.of(word.size) else continue
    key = key_of(word.bytes + [u8(0); longest_word], size)
    lexicon.slots[lexicon.place_of(key)] = Slot { key, value }
  }

  lexicon
}

// Looks up the first `size` bytes of `text`.
pub inline fn Lexicon.get<V: Plain>(self, text: [u8], size: WordSize) -> V? {
  require text.size >= longest_word

  // Whatever the bytes, it never takes them for a word that they don't spell.
  claim if result is some(value) {
    any word in @words { word.0.bytes == text[..size] and identical(word.1, value) }
  }

  key = key_of(text, size)
  home = @slots[@home_of(key)]
  if home.key == key { home.value } else { @search(key) }
}

fn Lexicon.search<V: Plain>(self, key: Key) -> V? {
  slot = @slots[@place_of(key)]
  if slot.key == key { slot.value } else { none }
}

// Returns the key's slot, or else the empty one where it belongs.
fn Lexicon.place_of<V: Plain>(self, key: Key) -> Int {
  var place = @home_of(key)
  while @slots[place].key != key and @slots[place].key != no_key {
    place = (place + 1) & (@slots.size - 1)
  }

  place
}

inline fn Lexicon.home_of<V: Plain>(self, key: Key) -> Int {
  Int.wrap(((key.low *% 0x9e37_79b9_7f4a_7c15) +% (key.high *% 0xc2b2_ae3d_27d4_eb4f)) >> @shift)
}

inline fn key_of(text: [u8], size: WordSize) -> Key {
  require text.size >= longest_word
  claim result.spells(text[..size])

  (low_mask, high_mask) = key_masks[size]
  proof loaded_word_has_bytes(text, 0)
  proof loaded_word_has_bytes(text, 8)
  Key { low: text.load_le64(0) & low_mask, high: text.load_le64(8) & high_mask, size }
}
