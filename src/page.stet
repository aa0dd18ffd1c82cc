// Text that's written in blocks of fixed sizes, each of which takes just a store or two. A block
// may run past the end of the text, and the next one overwrites what was too much.

pub const window_size = 128
pub type Offset = Int where 0 <= it <= window_size

// The text is the first `size` bytes.
pub type Page { bytes: List<u8>, size: Size }
  claim @size <= @bytes.size

pub fn Page.new() -> Page { Page { bytes: [], size: 0 } }

pub fn Page.text(self) -> [u8] { @bytes[..@size] }

pub fn Page.clear(edit self) { @size = 0 }

// `fill` gets the bytes that follow the text, and returns how many of them now belong to it.
pub inline fn Page.write(edit self, fill: fn(edit [u8]) -> Offset) {
  start = @size
  if start + window_size > @bytes.size { @make_room(window_size) }
  @size = start + fill(edit @bytes[start..start + window_size])
}

pub fn Page.add(edit self, text: [u8]) {
  @make_room(text.size)
  @bytes[@size..@size + text.size].copy_from(text)
  @size += text.size
}

fn Page.make_room(edit self, room: Size) {
  if @size + room > @bytes.size { @bytes.grow_to(@size + room + 4096, 0) }
}

// Some bytes, with the first `n` of them in a block.
pub type Phrase<n> { block: [u8; n], block_size: u8, pub readonly rest: List<u8> }
  where block_size <= n

pub fn Phrase.of<n>(bytes: [u8]) -> Phrase<n> {
  var block = [u8(0); n]
  size = min(bytes.size, n)
  block[..size].copy_from(bytes[..size])
  Phrase { block, block_size: u8(size), rest: copy bytes[size..] }
}

// Stores the block at `at`, and returns where the phrase's part of it ends.
pub inline fn Phrase.store<n>(self, edit window: [u8], at: Offset) -> Int {
  window[at..at + n].copy_from(@block)
  at + @block_size
}

pub inline fn Page.put<n>(edit self, phrase: Phrase<n>) {
  @write((edit window) => phrase.store(edit window, 0))
  @finish(phrase)
}

// Adds what didn't fit in a phrase's block.
pub inline fn Page.finish<n>(edit self, phrase: Phrase<n>) {
  if not phrase.rest.is_empty() { @add(phrase.rest) }
}
