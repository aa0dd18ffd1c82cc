type Piece = phrase(List<u8>) | bytes(List<u8>) | clear

test "a page holds what was put on it, and no more" (pieces: List<Piece>) {
  var page = Page(), expected = List<u8>()
  for piece in pieces {
    match piece {
      :phrase(bytes) => {
        page.put(Phrase.of<4>(bytes))
        expected += bytes
      }
      :bytes(bytes) => {
        page.add(bytes.repeat(100))
        expected += bytes.repeat(100)
      }
      :clear => {
        page.clear()
        expected.clear()
      }
    }

    expect page.text() == expected
  }
}
