import ./carriage { Play }
import ./plain
import ./samples { early, first_try, small_diner, small_log }

fn text_of(diner: Diner, log: Log) -> Text {
  var out = Page()
  expect Listing(diner).write(edit out, log) == Totals.of(log)
  out.text().utf8_lossy()
}

test "happenings are listed under their days" {
  expect text_of(small_diner(), small_log()) == """
    Day 1
      00:01:00.00  playing  1B Last Call, by The Comets (window waited 1:00, corner waited 0:20)
      23:59:59.98  garbled  1B from window, 1B from corner
    Day 2
      00:00:00.00  refused  1B from window: no credit
      00:00:01.00  cleared  3 credits from corner

    """
}

test "a train that's sent again is numbered, and its wait runs from the press" {
  again = Train { start: 500, order: early.order, pressed_at: 100, attempt: 1000 }
  log = Log {
    notices: [(600, :garbled([again, early]))],
    plays: [(Play { side: 1, at: 3000 }, 0)],
    orders: [again],
    earlier: [no_order],
  }

  expect text_of(small_diner(), log) == """
    Day 1
      00:00:12.00  garbled  1B from window (try 1000), 1B from window
      00:01:00.00  playing  1B Last Call, by The Comets (window waited 0:58)

    """
}

test "a clear is listed with the credit that it cancelled" {
  log = Log { notices: [(1, :cleared(1, 1)), (ticks_per_day, :cleared(0, 1200))] }
  expect text_of(small_diner(), log) == """
    Day 1
      00:00:00.02  cleared  1 credit from corner
    Day 2
      00:00:00.00  cleared  1200 credits from window

    """
}

test "a day that an earlier log began gets no second heading" {
  (previous, heading) = each((ticks_per_day - 1, "Day 2\n"), (ticks_per_day, ""))
  log = Log { previous, notices: [(ticks_per_day + 1, :refused(early.order, :no_credit))] }

  expect text_of(small_diner(), log)
    == "{heading}  00:00:00.02  refused  1B from window: no credit\n"
}

fn expect_play_as_plain(diner: Diner, at: Ticks, length: Ticks) {
  train = first_try(at - length, early.order)
  log = Log { plays: [(Play { side: 1, at }, 0)], orders: [train], earlier: [no_order] }

  expect text_of(diner, log) == plain.listing(diner, [(at, :played(1, [train]))])
}

test "any time and any wait are written as the plain version does" (at: u32, length: u32) {
  expect_play_as_plain(small_diner(), at, length)
}

test "a wait is written in full on either side of each new digit" {
  expect_play_as_plain(small_diner(), 0, each(1, 10, 100, 1000, 10_000) * 3000 - each(25, 26))
}

test "names and titles of any length are written in full" {
  word = "x".repeat(each(1..80))
  expect_play_as_plain(samples.diner_of("booths {word}\nrecord A | B 1:00 | {word} 1:00"), 0, 0)
}

test "a time that's written reads back as the same tick" (tick: TickOfDay) {
  var out = Page()
  _ = begin_line(edit out, 0, tick, playing, newline)
  expect clock.parse_moment("1", out.text()[..15].trim()) == tick * clock.ms_per_tick
}
