// These tests run the whole command. Those in src/command/ each take one part of its job.
import random
import server/scenarios { CommandResult, run_command, start_command }
import ./command/setup { evening, expect_report, failure, two_booths, with_files }
import ./plain
import ./samples

const evening_totals = """
  Totals
    orders   7: 3 accepted, 2 garbled, 2 refused
    plays    2, with 1 order merged
    waits    1:10 on average, 1:48 at most
    takings  $0.35
    credit   window 4, corner 1

  """

// Worked out by hand. A revolution takes 0.58 s, so 1A is lifted at 10.68 and back in its slot
// 2:04 later. Three pins on, 2B takes 3 s to lift and flip.
test "an evening with every kind of line" with scenarios {
  listing = """
    Day 1
      23:58:01.00  refused  1A from corner: no credit
      23:58:10.20  refused  1B from window: still sending its last order
      23:58:12.68  playing  1A Blue Neon, by The Comets (window waited 0:03)
      23:58:20.88  garbled  2B from window, 2A from corner
    Day 2
      00:00:17.98  playing  2B Rain, by Rita Vale (window waited 1:48, corner waited 1:38)

    """

  with_files(two_booths, evening, () => {
    expect run_command("diner evening") == CommandResult { stdout: listing + evening_totals }
    expect run_command("diner", input: evening)
      == CommandResult { stdout: listing + evening_totals }
    expect run_command("--totals diner evening") == CommandResult { stdout: evening_totals }
  })
}

test "an empty timeline has only totals" with scenarios {
  with_files(two_booths, "", () => {
    expect run_command("diner evening").stdout == """
      Totals
        orders   0: 0 accepted, 0 garbled, 0 refused
        plays    0, with 0 orders merged
        takings  $0.00
        credit   none left

      """
  })
}

test "orders for a waiting side merge, and one for the playing side gets its own play"
    with scenarios {
  lines = """
    1 19:00:00 window coin 25
    1 19:00:00 corner coin 10
    1 19:00:01 window select 2A
    1 19:00:05 window select 1A
    1 19:00:06 corner select 2A
    1 19:00:07 window select 2B
    1 19:00:08 corner select 1A
    """

  expect_report("", lines, """
    Day 1
      19:00:03.92  playing  2A Saturday, by The Del-Rays (window waited 0:03)
      19:00:19.02  playing  2B The Phone, by The Del-Rays (window waited 0:12)
      19:00:44.22  playing  2A Saturday, by The Del-Rays (corner waited 0:38)
      19:00:58.42  playing  1A Cherry Pie, by Rita Vale (window waited 0:53, corner waited 0:50)
    Totals
      orders   5: 5 accepted, 0 garbled, 0 refused
      plays    4, with 1 order merged
      waits    0:31 on average, 0:53 at most
      takings  $0.35
      credit   window 3
    """)
}

test "a train may start in the tick when the last one ends, but no sooner" with scenarios {
  lines = """
    1 19:00:00 window coin 10
    1 19:00:00 corner coin 10
    1 19:00:00 counter coin 5
    1 19:00:01 window select 1A
    1 19:00:01.62 corner select 1B
    1 19:01:00 window select 2A
    1 19:01:00.619 corner select 2B
    1 19:01:01.2 counter select 1A
    """

  expect_report("", lines, """
    Day 1
      19:00:03.72  playing  1A Cherry Pie, by Rita Vale (window waited 0:03)
      19:00:18.82  playing  1B Route 9, by Rita Vale (corner waited 0:17)
      19:01:01.82  garbled  2A from window, 2B from corner, 1A from counter
    Totals
      orders   5: 2 accepted, 3 garbled, 0 refused
      plays    2, with 0 orders merged
      waits    0:10 on average, 0:17 at most
      takings  $0.25
      credit   window 1, corner 1, counter 1
    """)
}

test "the jukebox plays on past the last day that a line can name" with scenarios {
  lines = """
    999999 23:58:00 window coin 10
    999999 23:58:01 window select 1A
    999999 23:59:59.999 window select 1A
    """

  expect_report("", lines, """
    Day 999999
      23:58:03.72  playing  1A Cherry Pie, by Rita Vale (window waited 0:03)
    Day 1000000
      00:00:03.30  playing  1A Cherry Pie, by Rita Vale (window waited 0:03)
    Totals
      orders   2: 2 accepted, 0 garbled, 0 refused
      plays    2, with 0 orders merged
      waits    0:03 on average, 0:03 at most
      takings  $0.10
      credit   none left
    """)
}

test "garbled orders are sent again, and cost one credit each" with scenarios {
  lines = """
    1 19:00:00 window coin 5
    1 19:00:00 corner coin 10
    1 19:00:05 corner select 2A
    1 19:00:05.3 window select 1B
    """

  expect_report("--resend", lines, """
    Day 1
      19:00:05.92  garbled  2A from corner, 1B from window
      19:00:08.84  playing  2A Saturday, by The Del-Rays (corner waited 0:04)
      19:00:24.24  playing  1B Route 9, by Rita Vale (window waited 0:19)
    Totals
      orders   2: 2 accepted, 0 refused
      trains   4 sent, 2 garbled
      held     0:02 on average, 0:02 at most
      plays    2, with 0 orders merged
      waits    0:11 on average, 0:19 at most
      takings  $0.15
      credit   corner 1
    """)
}

test "a box that holds orders refuses a double press, and any beyond its credit" with scenarios {
  lines = """
    1 19:00:00 corner select 1A
    1 19:00:00 window coin 10
    1 19:00:01 window select 2B
    1 19:00:01.1 window select 2B
    1 19:00:01.2 window select 1A
    1 19:00:01.3 window select 1a
    1 19:00:01.4 window select 2A
    1 19:00:01.5 window coin 5
    1 19:00:01.5 window select 2A
    1 19:00:05 window select 1B
    """

  expect_report("--resend", lines, """
    Day 1
      19:00:00.00  refused  1A from corner: no credit
      19:00:01.10  refused  2B from window: already holding it
      19:00:01.30  refused  1A from window: already holding it
      19:00:01.40  refused  2A from window: no credit to spare
      19:00:05.00  refused  1B from window: no credit
      19:00:05.02  playing  2B The Phone, by The Del-Rays (window waited 0:04)
      19:00:30.22  playing  2A Saturday, by The Del-Rays (window waited 0:29)
      19:00:44.42  playing  1A Cherry Pie, by Rita Vale (window waited 0:43)
    Totals
      orders   8: 3 accepted, 5 refused
      trains   3 sent, 0 garbled
      held     0:01 on average, 0:01 at most
      plays    3, with 0 orders merged
      waits    0:25 on average, 0:43 at most
      takings  $0.15
      credit   none left
    """)
}

test "a new press can garble a called train, which keeps its age" with scenarios {
  lines = """
    1 19:00:00 window coin 10
    1 19:00:00 corner coin 5
    1 19:00:00 counter coin 5
    1 19:00:01 window select 1A
    1 19:00:01 corner select 1B
    1 19:00:01.2 window select 2B
    1 19:00:01.62 counter select 2A
    1 19:00:03.6 corner coin 5
    1 19:00:03.6 corner select 2A
    """

  expect_report("--resend", lines, """
    Day 1
      19:00:01.62  garbled  1A from window, 1B from corner
      19:00:02.24  garbled  1A from window (try 2), 2A from counter
      19:00:04.22  garbled  2B from window, 2A from corner
      19:00:04.96  playing  1A Cherry Pie, by Rita Vale (window waited 0:04)
      19:00:20.06  playing  1B Route 9, by Rita Vale (corner waited 0:19)
      19:00:45.16  playing  2A Saturday, by The Del-Rays (counter waited 0:44, corner waited 0:42)
      19:01:00.26  playing  2B The Phone, by The Del-Rays (window waited 0:59)
    Totals
      orders   5: 5 accepted, 0 refused
      trains   11 sent, 6 garbled
      held     0:03 on average, 0:04 at most
      plays    4, with 1 order merged
      waits    0:33 on average, 0:59 at most
      takings  $0.25
      credit   none left
    """)
}

test "a side can be ordered again from the tick when it's accepted" with scenarios {
  lines = """
    1 23:59:50 counter coin 5
    1 23:59:50 counter select 1A
    1 23:59:58 window coin 25
    1 23:59:59 window select 2A
    1 23:59:59.6 window select 2A
    1 23:59:59.62 window select 2A
    1 23:59:59.7 window select 1B
    """

  expect_report("--resend", lines, """
    Day 1
      23:59:52.72  playing  1A Cherry Pie, by Rita Vale (counter waited 0:03)
      23:59:59.60  refused  2A from window: already holding it
    Day 2
      00:00:07.82  playing  1B Route 9, by Rita Vale (window waited 0:08)
      00:00:32.92  playing  2A Saturday, by The Del-Rays (window waited 0:34, window waited 0:33)
    Totals
      orders   5: 4 accepted, 1 refused
      trains   4 sent, 0 garbled
      held     0:01 on average, 0:01 at most
      plays    3, with 1 order merged
      waits    0:20 on average, 0:34 at most
      takings  $0.30
      credit   window 3
    """)
}

test "the totals count every try of orders that are pressed in one tick" with scenarios {
  lines = """
    1 19:00:00 window coin 25
    1 19:00:00 corner coin 25
    1 19:00:00 counter coin 25
    1 19:00:01 counter select 2B
    1 19:00:01 corner select 2B
    1 19:00:01 window select 2B
    1 19:00:01 counter select 2A
    1 19:00:01 corner select 2A
    1 19:00:01 window select 2A
    1 19:00:01 counter select 1B
    1 19:00:01 corner select 1B
    1 19:00:01 window select 1B
    1 19:00:01 counter select 1A
    1 19:00:01 corner select 1A
    1 19:00:01 window select 1A
    """

  expect_report("--totals --resend", lines, """
    Totals
      orders   12: 12 accepted, 0 refused
      trains   15 sent, 3 garbled
      held     0:05 on average, 0:08 at most
      plays    5, with 7 orders merged
      waits    1:01 on average, 1:36 at most
      takings  $0.75
      credit   window 2, corner 2, counter 2
    """)
}

test "no time held is given if no order was accepted" with scenarios {
  lines = """
    1 19:00:00 corner select 1A
    1 19:00:01 corner coin 5
    """

  expect_report("--resend", lines, """
    Day 1
      19:00:00.00  refused  1A from corner: no credit
    Totals
      orders   1: 0 accepted, 1 refused
      trains   0 sent, 0 garbled
      plays    0, with 0 orders merged
      takings  $0.05
      credit   corner 1
    """)
}

test "without --resend, a garbled order is lost" with scenarios {
  lines = """
    1 19:00:00 window coin 5
    1 19:00:00 corner coin 10
    1 19:00:05 corner select 2A
    1 19:00:05.3 window select 1B
    1 19:00:05.4 corner select 2B
    """

  expect_report("", lines, """
    Day 1
      19:00:05.40  refused  2B from corner: still sending its last order
      19:00:05.92  garbled  2A from corner, 1B from window
    Totals
      orders   3: 0 accepted, 2 garbled, 1 refused
      plays    0, with 0 orders merged
      takings  $0.15
      credit   window 1, corner 2
    """)
}

test "a clear cancels unused credit, and leaves the songs alone" with scenarios {
  lines = """
    1 19:00:00 window coin 25
    1 19:00:00 corner coin 10
    1 19:00:05 window select 1A
    1 19:00:10 window select 2A
    1 19:00:15 window clear
    1 19:10:00 window select 1B
    1 19:10:05 window coin 10
    1 19:10:10 window select 2B
    """

  expect_report("", lines, """
    Day 1
      19:00:07.72  playing  1A Cherry Pie, by Rita Vale (window waited 0:03)
      19:00:15.00  cleared  4 credits from window
      19:00:21.92  playing  2A Saturday, by The Del-Rays (window waited 0:12)
      19:10:00.00  refused  1B from window: no credit
      19:10:13.72  playing  2B The Phone, by The Del-Rays (window waited 0:04)
    Totals
      orders   4: 3 accepted, 0 garbled, 1 refused
      plays    3, with 0 orders merged
      waits    0:06 on average, 0:12 at most
      takings  $0.45
      cleared  4 credits
      credit   window 1, corner 2
    """)
}

test "a clear takes the credit of an order that was lost, but not of one that was resent"
    with scenarios {
  lines = """
    1 19:00:00 window coin 5
    1 19:00:00 corner coin 10
    1 19:00:05 corner select 2A
    1 19:00:05.3 window select 1B
    1 19:30:00 window clear
    1 19:31:00 corner clear
    """

  expect_report("", lines, """
    Day 1
      19:00:05.92  garbled  2A from corner, 1B from window
      19:30:00.00  cleared  1 credit from window
      19:31:00.00  cleared  2 credits from corner
    Totals
      orders   2: 0 accepted, 2 garbled, 0 refused
      plays    0, with 0 orders merged
      takings  $0.15
      cleared  3 credits
      credit   none left
    """)

  expect_report("--resend", lines, """
    Day 1
      19:00:05.92  garbled  2A from corner, 1B from window
      19:00:08.84  playing  2A Saturday, by The Del-Rays (corner waited 0:04)
      19:00:24.24  playing  1B Route 9, by Rita Vale (window waited 0:19)
      19:31:00.00  cleared  1 credit from corner
    Totals
      orders   2: 2 accepted, 0 refused
      trains   4 sent, 2 garbled
      held     0:02 on average, 0:02 at most
      plays    2, with 0 orders merged
      waits    0:11 on average, 0:19 at most
      takings  $0.15
      cleared  1 credit
      credit   none left
    """)
}

test "a clear takes its turn in a tick, and says nothing if there's no credit" with scenarios {
  lines = """
    1 19:00:00 counter clear
    2 19:00:00 window coin 10
    2 19:00:00 window clear
    2 19:00:00 window clear
    2 19:00:00 window select 1A
    2 19:00:00 window coin 5
    2 19:00:01 corner coin 5
    3  08:00:00.519\twindow  clear \r
    """

  expect_report("", lines, """
    Day 2
      19:00:00.00  cleared  2 credits from window
      19:00:00.00  refused  1A from window: no credit
    Day 3
      08:00:00.50  cleared  1 credit from window
    Totals
      orders   1: 0 accepted, 0 garbled, 1 refused
      plays    0, with 0 orders merged
      takings  $0.20
      cleared  3 credits
      credit   corner 1
    """)
}

test "a clear doesn't garble another booth's train" with scenarios {
  lines = """
    1 19:00:00 window coin 5
    1 19:00:00 corner coin 25
    1 19:00:05 window select 1A
    1 19:00:05.2 corner clear
    """

  expect_report("", lines, """
    Day 1
      19:00:05.20  cleared  6 credits from corner
      19:00:07.72  playing  1A Cherry Pie, by Rita Vale (window waited 0:03)
    Totals
      orders   1: 1 accepted, 0 garbled, 0 refused
      plays    1, with 0 orders merged
      waits    0:03 on average, 0:03 at most
      takings  $0.30
      cleared  6 credits
      credit   none left
    """)
}

test "the totals add up every booth's clears" with scenarios {
  lines = """
    1 19:00:00 window coin 25
    1 19:00:01 window coin 25
    1 19:00:02 counter coin 10
    1 23:00:00 window clear
    2 19:00:00 corner coin 5
    2 23:00:00 corner clear
    """

  expect_report("--totals", lines, """
    Totals
      orders   0: 0 accepted, 0 garbled, 0 refused
      plays    0, with 0 orders merged
      takings  $0.65
      cleared  13 credits
      credit   counter 2
    """)
}

// Worked out by hand. The first clear comes while window has the wire to itself.
test "a clear leaves the credit of an order that's on its way" with scenarios {
  lines = """
    1 19:00:00 window coin 25
    1 19:00:00 corner coin 10
    1 19:00:05 window select 2A
    1 19:00:05.1 window clear
    1 19:00:05.3 corner select 1B
    1 19:00:05.4 corner clear
    """

  expect_report("", lines, """
    Day 1
      19:00:05.10  cleared  5 credits from window
      19:00:05.40  cleared  1 credit from corner
      19:00:05.92  garbled  2A from window, 1B from corner
    Totals
      orders   2: 0 accepted, 2 garbled, 0 refused
      plays    0, with 0 orders merged
      takings  $0.35
      cleared  6 credits
      credit   window 1, corner 1
    """)

  expect_report("--resend", lines, """
    Day 1
      19:00:05.10  cleared  5 credits from window
      19:00:05.40  cleared  1 credit from corner
      19:00:05.92  garbled  2A from window, 1B from corner
      19:00:08.84  playing  2A Saturday, by The Del-Rays (window waited 0:04)
      19:00:24.24  playing  1B Route 9, by Rita Vale (corner waited 0:19)
    Totals
      orders   2: 2 accepted, 0 refused
      trains   4 sent, 2 garbled
      held     0:02 on average, 0:02 at most
      plays    2, with 0 orders merged
      waits    0:11 on average, 0:19 at most
      takings  $0.35
      cleared  6 credits
      credit   none left
    """)
}

test "a clear leaves a credit for each held order, and none to spare" with scenarios {
  lines = """
    1 19:00:00 window coin 25
    1 19:00:01 window select 1A
    1 19:00:01.1 window select 1B
    1 19:00:01.2 window select 2A
    1 19:00:01.3 window clear
    1 19:00:01.4 window select 2B
    """

  expect_report("--resend", lines, """
    Day 1
      19:00:01.30  cleared  3 credits from window
      19:00:01.40  refused  2B from window: no credit to spare
      19:00:03.72  playing  1A Cherry Pie, by Rita Vale (window waited 0:03)
      19:00:18.82  playing  1B Route 9, by Rita Vale (window waited 0:18)
      19:00:43.92  playing  2A Saturday, by The Del-Rays (window waited 0:43)
    Totals
      orders   4: 3 accepted, 1 refused
      trains   3 sent, 0 garbled
      held     0:01 on average, 0:02 at most
      plays    3, with 0 orders merged
      waits    0:21 on average, 0:43 at most
      takings  $0.25
      cleared  3 credits
      credit   none left
    """)
}

test "a clear doesn't cancel the credit of a train that turns out to be garbled" with scenarios {
  lines = """
    1 19:00:00 window coin 25
    1 19:00:00 corner coin 5
    1 19:00:01 corner select 1A
    1 19:00:01 window select 2A
    1 19:00:01.3 window clear
    1 20:00:00 window select 1A
    """

  expect_report("", lines, """
    Day 1
      19:00:01.30  cleared  5 credits from window
      19:00:01.62  garbled  1A from corner, 2A from window
      20:00:02.72  playing  1A Cherry Pie, by Rita Vale (window waited 0:03)
    Totals
      orders   3: 1 accepted, 2 garbled, 0 refused
      plays    1, with 0 orders merged
      waits    0:03 on average, 0:03 at most
      takings  $0.30
      cleared  5 credits
      credit   corner 1
    """)

  expect_report("--resend", lines, """
    Day 1
      19:00:01.30  cleared  5 credits from window
      19:00:01.62  garbled  1A from corner, 2A from window
      19:00:04.34  playing  1A Cherry Pie, by Rita Vale (corner waited 0:03)
      19:00:18.54  playing  2A Saturday, by The Del-Rays (window waited 0:18)
      20:00:00.00  refused  1A from window: no credit
    Totals
      orders   3: 2 accepted, 1 refused
      trains   4 sent, 2 garbled
      held     0:02 on average, 0:02 at most
      plays    2, with 0 orders merged
      waits    0:10 on average, 0:18 at most
      takings  $0.30
      cleared  5 credits
      credit   none left
    """)
}

test "a reader that goes away ends the tool with 141" with scenarios {
  with_files(two_booths, evening, () => {
    process = start_command("diner evening")
    process.close_output()
    expect process.wait_for_exit(1m) == 141
  })
}

fn expect_same_as_plain(diner_file: Str, timeline_file: [u8]) {
  with_files(diner_file, timeline_file, () => {
    described = samples.diner_of(diner_file)
    entries = plain.read_entries(described, timeline_file) catch mistake {
      expect run_command("diner evening")
        == failure(1, "evening, line {mistake.line}: {mistake.problem.message}")
      return
    }

    for (option, resends) in [("", false), ("--resend ", true)] {
      (listing, totals) = plain.report(described, entries, resends)
      expect run_command("{option}diner evening") == CommandResult { stdout: listing + totals }
      expect run_command("{option}-t diner", input: timeline_file)
        == CommandResult { stdout: totals }
    }
  })
}

const example_diner: [u8] = embed "../examples/diner.txt"
const example_evening: [u8] = embed "../examples/evening.txt"

test "the example agrees with the plain version" with scenarios {
  expect_same_as_plain(example_diner.utf8_lossy(), example_evening)
}

test "made-up evenings agree with the plain version" (seed: u32, is_damaged: Bool) with scenarios {
  set_time_limit(120s)
  var rng = random.new(seed)
  diner_file = samples.any_diner(edit rng)
  var text = samples.any_timeline(edit rng, samples.diner_of(diner_file), 40).into_bytes()
  if is_damaged { samples.damage(edit rng, edit text) }
  expect_same_as_plain(diner_file, text)
}
