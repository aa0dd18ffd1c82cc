// Reads a timeline from a file or a stream.
import io
import ./timeline { Timeline, Vocabulary }

const byte_order_mark = "\u{feff}"

// Reads standard input if there's no path.
pub fn read_timeline(path: Path?, vocabulary: Vocabulary) -> Timeline {
  var reader = io.reader_or_stdin(path)
  _ = reader.fill(byte_order_mark.size)
  if reader.buffered().starts_with(byte_order_mark) { reader.skip(byte_order_mark.size) }

  var result = Timeline(vocabulary)
  loop {
    reader.skip(result.add_lines(vocabulary, reader.buffered()))

    // Asking for twice as much keeps a very long line from being searched over and over.
    unfinished = reader.buffered().size
    if reader.fill(2 * unfinished + 1) == unfinished { break }
  }

  if not reader.buffered().is_empty() { result.add_line(vocabulary, reader.buffered()) }
  result
}
