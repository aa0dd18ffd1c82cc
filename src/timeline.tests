import ./jukebox { Entry }
import ./samples

fn entries_of(text: Str) -> List<Entry> {
  diner = samples.diner_of("booths window corner\nrecord A | X 1:00 | Y 1:00")
  var timeline = Timeline(diner)
  for line in text.lines() { timeline.add_line(diner, line) }
  samples.entries_on(timeline.tape)
}

test "an entry happens in the tick that its time falls in" {
  text = "# Monday\n\n1 00:00:01 corner coin 10\n  1\t00:00:01.039  window select 1B "
  expect entries_of(text) == [
    Entry { at: 50, booth: 1, action: :insert(:dime) },
    Entry { at: 51, booth: 0, action: :select(1) },
  ]
}

test "times may tie, but not go back, even within a tick" {
  expect entries_of("1 19:00:00 window coin 5\n".repeat(2)).size == 2
  expect entries_of(
    "1 19:00:00.002 window coin 5\n1 19:00:00.001 corner coin 5"
  ) fails :out_of_order
  expect entries_of("1 23:59:59 window coin 5\n1 00:00:00 corner coin 5") fails :out_of_order
}

test "a bad line is refused" {
  expect entries_of("1 19:00:00 window coin") fails :bad_line
  expect entries_of("1 19:00:00 window coin 5 5") fails :bad_line
  expect entries_of("1 19:00:00 window kick 5") fails :bad_line
  expect entries_of("0 19:00:00 window coin 5") fails :bad_time
  expect entries_of("1 19:00:00 kitchen coin 5") fails :unknown_booth
  expect entries_of("1 19:00:00 window coin 1") fails :unknown_coin
  expect entries_of("1 19:00:00 window select 2A") fails :unknown_side
}
