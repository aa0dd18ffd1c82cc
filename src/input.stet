// Reads the diner and the timeline, each from one whole version of its file (src/one_version.stet).
// A large timeline is cut into parts at the ends of lines, and all cores read those.
import cores
import io
import ./diner { Diner, Problem }
import ./one_version
import ./timeline { Mistake, Timeline, Vocabulary }

const byte_order_mark = "\u{feff}"

// It has no line if something is missing from the diner as a whole.
pub data DinerMistake { line: Size?, problem: Problem }

pub fn read_diner(path: Path) -> Diner {
  file = io.open(path)
  one_version.read_file(file, () => read_diner_lines(file.reader()))
}

fn read_diner_lines(take reader: io.Reader) -> Diner {
  var diner = Diner(), line: Size = 0
  reader.each_line(text => {
    line += 1
    diner.add_line(text) catch problem { fail DinerMistake { line, problem } }
  })

  diner.check_complete() catch problem { fail DinerMistake { line: none, problem } }
  diner
}

// Reads standard input if there's no path.
pub fn read_timeline(path: Path?, vocabulary: Vocabulary, part_size: Size = 1 << 20) -> Timeline {
  require part_size > 0

  // It's opened just once, since its name may lead to another file a moment later.
  file = open(path) else return one_version.read_stdin(() => read_in_order(io.stdin(), vocabulary))
  one_version.read_file(file, () => {
    reader = file.reader()
    if reader.size() is some(size) and size > part_size {
      read_in_parts(file, size, vocabulary, part_size)
    } else {
      read_in_order(reader, vocabulary)
    }
  })
}

fn open(path: Path?) -> io.File? {
  if path is some(named) { io.open(named) } else { io.open_stdin() }
}

fn read_in_order(take reader: io.Reader, vocabulary: Vocabulary) -> Timeline {
  var whole = Timeline(vocabulary)
  read_lines(reader, vocabulary, edit whole)
  whole
}

fn read_in_parts(file: io.File, size: Size, vocabulary: Vocabulary, part_size: Size) -> Timeline {
  (whole, _) = cores.fold_stream(
    Size(0),
    (edit position) => {
      if position >= size { return none }
      start = position
      position = end_of_line(file, min(start + part_size, size) - 1, size)
      (start, position)
    },
    :in_order,
    Timeline(vocabulary),
    ((start, end)) => read_part(file, start, end, vocabulary),
    (edit whole, take part) => whole.append(part.0, part.1),
  )

  whole
}

// Returns the offset after the line that has the byte at `from`.
fn end_of_line(file: io.File, from: Size, size: Size) -> Size {
  var block = [u8(0); 256]
  for at in from..size by block.size {
    count = file.read_at(at, edit block[..min(block.size, size - at)])
    if block[..count].find('\n') is some(end) { return at + end + 1 }
  }

  size
}

// Reads as far as the first mistake.
fn read_part(
  file: io.File,
  start: Size,
  end: Size,
  vocabulary: Vocabulary,
) -> (Timeline, Mistake?) {
  var part = Timeline(vocabulary)
  reader = file.reader(at: start, max_bytes: end - start)

  // A reader would take an early end for the right one, if the file had shrunk before it was made.
  // This failure is just to stop the reading. `one_version.read_file` looks at the file after any
  // failure, sees that it has changed, and fails with `Changed` instead.
  if (reader.size() else 0) < end { fail file.error(:busy) }
  read_lines(reader, vocabulary, edit part) catch Mistake(mistake) { return (part, mistake) }
  (part, none)
}

fn read_lines(take reader: io.Reader, vocabulary: Vocabulary, edit into: Timeline) {
  proved require vocabulary.layout == into.tape.layout

  _ = reader.fill(byte_order_mark.size)
  if reader.position() == 0 and reader.buffered().starts_with(byte_order_mark) {
    reader.skip(byte_order_mark.size)
  }

  loop {
    reader.skip(into.add_lines(vocabulary, reader.buffered()))

    // Asking for twice as much keeps a very long line from being searched over and over.
    unfinished = reader.buffered().size
    if reader.fill(2 * unfinished + 1) == unfinished { break }
  }

  if not reader.buffered().is_empty() { into.add_line(vocabulary, reader.buffered()) }
}
