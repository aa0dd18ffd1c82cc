import random
import ./entry { Entry }
import ./plain { Outcome }
import ./samples { small_diner }

fn outcome(diner: Diner, text: [u8]) -> Outcome {
  vocabulary = Vocabulary(diner)
  var timeline = Timeline(vocabulary)
  {
    used = timeline.add_lines(vocabulary, text)
    timeline.add_line(vocabulary, text[used..])
  } catch mistake {
    return :mistake(mistake)
  }

  :entries(samples.entries_on(timeline.tape))
}

// With this after them, lines are far enough from the end to be read as usual ones.
const padding = "\n#".pad_end(line_window)

fn entries_of(text: Str) -> List<Entry> {
  expect outcome(small_diner(), text + padding) == outcome(small_diner(), text)
  match outcome(small_diner(), text) {
    :entries(entries) => entries
    :mistake(mistake) => fail mistake.problem
  }
}

test "an entry happens in the tick that its time falls in" {
  text = "# Monday\n\n1 00:00:01 corner coin 10\n  1\t00:00:01.039  window select 1B "
  expect entries_of(text) == [
    Entry { at: 50, booth: 1, action: :insert(:dime) },
    Entry { at: 51, booth: 0, action: :select(1) },
  ]
}

test "times may tie, but not go back, even within a tick" {
  expect entries_of("1 19:00:00 window coin 5\n".repeat(2)).size == 2
  expect entries_of(
    "1 19:00:00.002 window coin 5\n1 19:00:00.001 corner coin 5"
  ) fails :out_of_order
  expect entries_of("1 23:59:59 window coin 5\n1 00:00:00 corner coin 5") fails :out_of_order
}

test "a bad line is refused" {
  expect entries_of("1 19:00:00 window coin") fails :bad_line
  expect entries_of("1 19:00:00 window coin 5 5") fails :bad_line
  expect entries_of("1 19:00:00 window kick 5") fails :bad_line
  expect entries_of("0 19:00:00 window coin 5") fails :bad_time
  expect entries_of("1 19:00:00 kitchen coin 5") fails :unknown_booth
  expect entries_of("1 19:00:00 window coin 1") fails :unknown_coin
  expect entries_of("1 19:00:00 window select 2A") fails :unknown_side
}

test "a clear is checked as any line is, and has nothing after it" {
  before = "1 00:00:01 window coin 5\n"
  expect entries_of(before + "1 00:00:01.02 corner clear")[1]
    == Entry { at: 51, booth: 1, action: :clear }
  expect entries_of(before + "0 19:00:00 window clear") fails :bad_time
  expect entries_of(before + "1 24:00:00 window clear") fails :bad_time
  expect entries_of(before + "1 00:00:00 window clear") fails :out_of_order
  expect entries_of(before + "1 19:00:00 kitchen clear") fails :unknown_booth
  for rest in ["clear", "window clear 2", "window clear # wiped", "window clears", "window Clear"] {
    expect entries_of("{before}1 19:00:00 {rest}") fails :bad_line
  }
}

test "usual lines don't need the slow reader" {
  diner = samples.diner_of("booths a the-booth-by-the-window\nrecord A | X 1:00 | Y 1:00")
  text = "1 19:00:00 a coin 5\n999999 19:00:00.250 the-booth-by-the-window select 1b\r\n"
    + "999999 20:00:00 a clear\n999999 20:00:00 a clear\r\n"
  var timeline = Timeline(Vocabulary(diner))
  expect timeline.add_usual_lines(Vocabulary(diner), text + padding, 0) == text.size
}

test "a line is read as the plain version does, whichever byte is changed" {
  diner = small_diner()
  before = "12 19:00:00.100 window coin 5\n"
  line = each(
    "12 19:00:00.100 corner select 1B\n",
    "13 00:00:00 window coin 25\r\n",
    "12 19:00:00.100 corner clear\n",
  )
  for at in 0..line.size {
    for byte in "\0\t\n\r #.0123:Ab".bytes + [128, 255] {
      var text = concat([before, line, before, padding])
      text[before.size + at] = byte
      expect outcome(diner, text) == plain.outcome(diner, text)
    }
  }
}

test "made-up timelines are read as the plain version does" (seed: u32, damages: [Bool; 2]) {
  var rng = random.new(seed)
  diner = samples.diner_of(samples.any_diner(edit rng))
  var text = copy samples.any_timeline(edit rng, diner, 40).trim_prefix("\u{feff}").bytes
  for _ in 0..damages.count(is_damaged => is_damaged) { samples.damage(edit rng, edit text) }
  expect outcome(diner, text) == plain.outcome(diner, text)
}

test "a side that the vocabulary leaves out is read too" {
  diner = samples.diner_of("booths a" + "\nrecord A | X 1:00 | Y 1:00".repeat(2001))
  expect outcome(diner, "1 00:00:00 a select 2001B" + padding)
    == :entries([Entry { at: 0, booth: 0, action: :select(4001) }])
}

test "zero bytes after a long name aren't a coin" {
  name = "the-big-round-booth-by-the-kitchen-door"
  diner = samples.diner_of("booths {name}\nrecord A | X 1:00 | Y 1:00")
  zeroed = "1 19:00:01 {name} ".pad_end(65, '\0')
  expect outcome(diner, "1 19:00:00 {name} coin 25\n{zeroed}{padding}")
    == :mistake(Mistake { line: 2, problem: :bad_line })
}
