// These tests run the real main on a simulated machine.
import file_details
import random
import sim
import tasks
import server/scenarios { CommandResult, run_command, start_command }
import ./plain
import ./samples

const two_booths = """
  booths window corner
  record The Comets | Blue Neon 2:00 | Last Call 1:00
  record Rita Vale | Cherry Pie 0:30 | Rain 0:45
  """

const evening = """
  1 23:58:00 window coin 25
  1 23:58:01 corner select 1A
  1 23:58:02 corner coin 10
  1 23:58:10 window select 1A
  1 23:58:10.2 window select 1B
  1 23:58:20 window select 2B
  1 23:58:20.3 corner select 2A
  1 23:58:30 window select 2B
  1 23:58:40 corner select 2B
  """

const evening_totals = """
  Totals
    orders   7: 3 accepted, 2 garbled, 2 refused
    plays    2, with 1 order merged
    waits    1:10 on average, 1:48 at most
    takings  $0.35
    credit   window 4, corner 1

  """

// Runs a scene on a machine that has the command, and the two files "diner" and "evening".
fn with_files(diner: [u8], timeline: [u8], scene: fn()) {
  scenarios.run(main, autostart: false, files: [("diner", diner), ("evening", timeline)], scene)
}

// Worked out by hand. A revolution takes 0.58 s, so 1A is lifted at 10.68 and back in its slot
// 2:04 later. Three pins on, 2B takes 3 s to lift and flip.
test "an evening with every kind of line" with scenarios {
  listing = """
    Day 1
      23:58:01.00  refused  1A from corner: no credit
      23:58:10.20  refused  1B from window: still sending its last order
      23:58:12.68  playing  1A Blue Neon, by The Comets (window waited 0:03)
      23:58:20.88  garbled  2B from window, 2A from corner
    Day 2
      00:00:17.98  playing  2B Rain, by Rita Vale (window waited 1:48, corner waited 1:38)

    """

  with_files(two_booths, evening, () => {
    expect run_command("diner evening") == CommandResult { stdout: listing + evening_totals }
    expect run_command("diner", input: evening)
      == CommandResult { stdout: listing + evening_totals }
    expect run_command("--totals diner evening") == CommandResult { stdout: evening_totals }
  })
}

test "an empty timeline has only totals" with scenarios {
  with_files(two_booths, "", () => {
    expect run_command("diner evening").stdout == """
      Totals
        orders   0: 0 accepted, 0 garbled, 0 refused
        plays    0, with 0 orders merged
        takings  $0.00
        credit   none left

      """
  })
}

// Its rotors take 0.62 s to go round.
const three_booths = """
  booths window corner counter
  record Rita Vale | Cherry Pie 0:10 | Route 9 0:20
  record The Del-Rays | Saturday 0:10 | The Phone 0:20
  """

fn expect_report(options: Str, lines: Str, report: Str) {
  with_files(three_booths, "", () => {
    expect run_command("{options} diner".trim(), input: "{lines}\n")
      == CommandResult { stdout: "{report}\n" }
  })
}

test "orders for a waiting side merge, and one for the playing side gets its own play"
    with scenarios {
  lines = """
    1 19:00:00 window coin 25
    1 19:00:00 corner coin 10
    1 19:00:01 window select 2A
    1 19:00:05 window select 1A
    1 19:00:06 corner select 2A
    1 19:00:07 window select 2B
    1 19:00:08 corner select 1A
    """

  expect_report("", lines, """
    Day 1
      19:00:03.92  playing  2A Saturday, by The Del-Rays (window waited 0:03)
      19:00:19.02  playing  2B The Phone, by The Del-Rays (window waited 0:12)
      19:00:44.22  playing  2A Saturday, by The Del-Rays (corner waited 0:38)
      19:00:58.42  playing  1A Cherry Pie, by Rita Vale (window waited 0:53, corner waited 0:50)
    Totals
      orders   5: 5 accepted, 0 garbled, 0 refused
      plays    4, with 1 order merged
      waits    0:31 on average, 0:53 at most
      takings  $0.35
      credit   window 3
    """)
}

test "a train may start in the tick when the last one ends, but no sooner" with scenarios {
  lines = """
    1 19:00:00 window coin 10
    1 19:00:00 corner coin 10
    1 19:00:00 counter coin 5
    1 19:00:01 window select 1A
    1 19:00:01.62 corner select 1B
    1 19:01:00 window select 2A
    1 19:01:00.619 corner select 2B
    1 19:01:01.2 counter select 1A
    """

  expect_report("", lines, """
    Day 1
      19:00:03.72  playing  1A Cherry Pie, by Rita Vale (window waited 0:03)
      19:00:18.82  playing  1B Route 9, by Rita Vale (corner waited 0:17)
      19:01:01.82  garbled  2A from window, 2B from corner, 1A from counter
    Totals
      orders   5: 2 accepted, 3 garbled, 0 refused
      plays    2, with 0 orders merged
      waits    0:10 on average, 0:17 at most
      takings  $0.25
      credit   window 1, corner 1, counter 1
    """)
}

test "the jukebox plays on past the last day that a line can name" with scenarios {
  lines = """
    999999 23:58:00 window coin 10
    999999 23:58:01 window select 1A
    999999 23:59:59.999 window select 1A
    """

  expect_report("", lines, """
    Day 999999
      23:58:03.72  playing  1A Cherry Pie, by Rita Vale (window waited 0:03)
    Day 1000000
      00:00:03.30  playing  1A Cherry Pie, by Rita Vale (window waited 0:03)
    Totals
      orders   2: 2 accepted, 0 garbled, 0 refused
      plays    2, with 0 orders merged
      waits    0:03 on average, 0:03 at most
      takings  $0.10
      credit   none left
    """)
}

test "garbled orders are sent again, and cost one credit each" with scenarios {
  lines = """
    1 19:00:00 window coin 5
    1 19:00:00 corner coin 10
    1 19:00:05 corner select 2A
    1 19:00:05.3 window select 1B
    """

  expect_report("--resend", lines, """
    Day 1
      19:00:05.92  garbled  2A from corner, 1B from window
      19:00:08.84  playing  2A Saturday, by The Del-Rays (corner waited 0:04)
      19:00:24.24  playing  1B Route 9, by Rita Vale (window waited 0:19)
    Totals
      orders   2: 2 accepted, 0 refused
      trains   4 sent, 2 garbled
      held     0:02 on average, 0:02 at most
      plays    2, with 0 orders merged
      waits    0:11 on average, 0:19 at most
      takings  $0.15
      credit   corner 1
    """)
}

test "a box that holds orders refuses a double press, and any beyond its credit" with scenarios {
  lines = """
    1 19:00:00 corner select 1A
    1 19:00:00 window coin 10
    1 19:00:01 window select 2B
    1 19:00:01.1 window select 2B
    1 19:00:01.2 window select 1A
    1 19:00:01.3 window select 1a
    1 19:00:01.4 window select 2A
    1 19:00:01.5 window coin 5
    1 19:00:01.5 window select 2A
    1 19:00:05 window select 1B
    """

  expect_report("--resend", lines, """
    Day 1
      19:00:00.00  refused  1A from corner: no credit
      19:00:01.10  refused  2B from window: already holding it
      19:00:01.30  refused  1A from window: already holding it
      19:00:01.40  refused  2A from window: no credit to spare
      19:00:05.00  refused  1B from window: no credit
      19:00:05.02  playing  2B The Phone, by The Del-Rays (window waited 0:04)
      19:00:30.22  playing  2A Saturday, by The Del-Rays (window waited 0:29)
      19:00:44.42  playing  1A Cherry Pie, by Rita Vale (window waited 0:43)
    Totals
      orders   8: 3 accepted, 5 refused
      trains   3 sent, 0 garbled
      held     0:01 on average, 0:01 at most
      plays    3, with 0 orders merged
      waits    0:25 on average, 0:43 at most
      takings  $0.15
      credit   none left
    """)
}

test "a new press can garble a called train, which keeps its age" with scenarios {
  lines = """
    1 19:00:00 window coin 10
    1 19:00:00 corner coin 5
    1 19:00:00 counter coin 5
    1 19:00:01 window select 1A
    1 19:00:01 corner select 1B
    1 19:00:01.2 window select 2B
    1 19:00:01.62 counter select 2A
    1 19:00:03.6 corner coin 5
    1 19:00:03.6 corner select 2A
    """

  expect_report("--resend", lines, """
    Day 1
      19:00:01.62  garbled  1A from window, 1B from corner
      19:00:02.24  garbled  1A from window (try 2), 2A from counter
      19:00:04.22  garbled  2B from window, 2A from corner
      19:00:04.96  playing  1A Cherry Pie, by Rita Vale (window waited 0:04)
      19:00:20.06  playing  1B Route 9, by Rita Vale (corner waited 0:19)
      19:00:45.16  playing  2A Saturday, by The Del-Rays (counter waited 0:44, corner waited 0:42)
      19:01:00.26  playing  2B The Phone, by The Del-Rays (window waited 0:59)
    Totals
      orders   5: 5 accepted, 0 refused
      trains   11 sent, 6 garbled
      held     0:03 on average, 0:04 at most
      plays    4, with 1 order merged
      waits    0:33 on average, 0:59 at most
      takings  $0.25
      credit   none left
    """)
}

test "a side can be ordered again from the tick when it's accepted" with scenarios {
  lines = """
    1 23:59:50 counter coin 5
    1 23:59:50 counter select 1A
    1 23:59:58 window coin 25
    1 23:59:59 window select 2A
    1 23:59:59.6 window select 2A
    1 23:59:59.62 window select 2A
    1 23:59:59.7 window select 1B
    """

  expect_report("--resend", lines, """
    Day 1
      23:59:52.72  playing  1A Cherry Pie, by Rita Vale (counter waited 0:03)
      23:59:59.60  refused  2A from window: already holding it
    Day 2
      00:00:07.82  playing  1B Route 9, by Rita Vale (window waited 0:08)
      00:00:32.92  playing  2A Saturday, by The Del-Rays (window waited 0:34, window waited 0:33)
    Totals
      orders   5: 4 accepted, 1 refused
      trains   4 sent, 0 garbled
      held     0:01 on average, 0:01 at most
      plays    3, with 1 order merged
      waits    0:20 on average, 0:34 at most
      takings  $0.30
      credit   window 3
    """)
}

test "the totals count every try of orders that are pressed in one tick" with scenarios {
  lines = """
    1 19:00:00 window coin 25
    1 19:00:00 corner coin 25
    1 19:00:00 counter coin 25
    1 19:00:01 counter select 2B
    1 19:00:01 corner select 2B
    1 19:00:01 window select 2B
    1 19:00:01 counter select 2A
    1 19:00:01 corner select 2A
    1 19:00:01 window select 2A
    1 19:00:01 counter select 1B
    1 19:00:01 corner select 1B
    1 19:00:01 window select 1B
    1 19:00:01 counter select 1A
    1 19:00:01 corner select 1A
    1 19:00:01 window select 1A
    """

  expect_report("--totals --resend", lines, """
    Totals
      orders   12: 12 accepted, 0 refused
      trains   15 sent, 3 garbled
      held     0:05 on average, 0:08 at most
      plays    5, with 7 orders merged
      waits    1:01 on average, 1:36 at most
      takings  $0.75
      credit   window 2, corner 2, counter 2
    """)
}

test "no time held is given if no order was accepted" with scenarios {
  lines = """
    1 19:00:00 corner select 1A
    1 19:00:01 corner coin 5
    """

  expect_report("--resend", lines, """
    Day 1
      19:00:00.00  refused  1A from corner: no credit
    Totals
      orders   1: 0 accepted, 1 refused
      trains   0 sent, 0 garbled
      plays    0, with 0 orders merged
      takings  $0.05
      credit   corner 1
    """)
}

test "without --resend, a garbled order is lost" with scenarios {
  lines = """
    1 19:00:00 window coin 5
    1 19:00:00 corner coin 10
    1 19:00:05 corner select 2A
    1 19:00:05.3 window select 1B
    1 19:00:05.4 corner select 2B
    """

  expect_report("", lines, """
    Day 1
      19:00:05.40  refused  2B from corner: still sending its last order
      19:00:05.92  garbled  2A from corner, 1B from window
    Totals
      orders   3: 0 accepted, 2 garbled, 1 refused
      plays    0, with 0 orders merged
      takings  $0.15
      credit   window 1, corner 2
    """)
}

test "a clear cancels unused credit, and leaves the songs alone" with scenarios {
  lines = """
    1 19:00:00 window coin 25
    1 19:00:00 corner coin 10
    1 19:00:05 window select 1A
    1 19:00:10 window select 2A
    1 19:00:15 window clear
    1 19:10:00 window select 1B
    1 19:10:05 window coin 10
    1 19:10:10 window select 2B
    """

  expect_report("", lines, """
    Day 1
      19:00:07.72  playing  1A Cherry Pie, by Rita Vale (window waited 0:03)
      19:00:15.00  cleared  4 credits from window
      19:00:21.92  playing  2A Saturday, by The Del-Rays (window waited 0:12)
      19:10:00.00  refused  1B from window: no credit
      19:10:13.72  playing  2B The Phone, by The Del-Rays (window waited 0:04)
    Totals
      orders   4: 3 accepted, 0 garbled, 1 refused
      plays    3, with 0 orders merged
      waits    0:06 on average, 0:12 at most
      takings  $0.45
      cleared  4 credits
      credit   window 1, corner 2
    """)
}

test "a clear takes the credit of an order that was lost, but not of one that was resent"
    with scenarios {
  lines = """
    1 19:00:00 window coin 5
    1 19:00:00 corner coin 10
    1 19:00:05 corner select 2A
    1 19:00:05.3 window select 1B
    1 19:30:00 window clear
    1 19:31:00 corner clear
    """

  expect_report("", lines, """
    Day 1
      19:00:05.92  garbled  2A from corner, 1B from window
      19:30:00.00  cleared  1 credit from window
      19:31:00.00  cleared  2 credits from corner
    Totals
      orders   2: 0 accepted, 2 garbled, 0 refused
      plays    0, with 0 orders merged
      takings  $0.15
      cleared  3 credits
      credit   none left
    """)

  expect_report("--resend", lines, """
    Day 1
      19:00:05.92  garbled  2A from corner, 1B from window
      19:00:08.84  playing  2A Saturday, by The Del-Rays (corner waited 0:04)
      19:00:24.24  playing  1B Route 9, by Rita Vale (window waited 0:19)
      19:31:00.00  cleared  1 credit from corner
    Totals
      orders   2: 2 accepted, 0 refused
      trains   4 sent, 2 garbled
      held     0:02 on average, 0:02 at most
      plays    2, with 0 orders merged
      waits    0:11 on average, 0:19 at most
      takings  $0.15
      cleared  1 credit
      credit   none left
    """)
}

test "a clear takes its turn in a tick, and says nothing if there's no credit" with scenarios {
  lines = """
    1 19:00:00 counter clear
    2 19:00:00 window coin 10
    2 19:00:00 window clear
    2 19:00:00 window clear
    2 19:00:00 window select 1A
    2 19:00:00 window coin 5
    2 19:00:01 corner coin 5
    3  08:00:00.519\twindow  clear \r
    """

  expect_report("", lines, """
    Day 2
      19:00:00.00  cleared  2 credits from window
      19:00:00.00  refused  1A from window: no credit
    Day 3
      08:00:00.50  cleared  1 credit from window
    Totals
      orders   1: 0 accepted, 0 garbled, 1 refused
      plays    0, with 0 orders merged
      takings  $0.20
      cleared  3 credits
      credit   corner 1
    """)
}

test "a clear doesn't garble another booth's train" with scenarios {
  lines = """
    1 19:00:00 window coin 5
    1 19:00:00 corner coin 25
    1 19:00:05 window select 1A
    1 19:00:05.2 corner clear
    """

  expect_report("", lines, """
    Day 1
      19:00:05.20  cleared  6 credits from corner
      19:00:07.72  playing  1A Cherry Pie, by Rita Vale (window waited 0:03)
    Totals
      orders   1: 1 accepted, 0 garbled, 0 refused
      plays    1, with 0 orders merged
      waits    0:03 on average, 0:03 at most
      takings  $0.30
      cleared  6 credits
      credit   none left
    """)
}

test "the totals add up every booth's clears" with scenarios {
  lines = """
    1 19:00:00 window coin 25
    1 19:00:01 window coin 25
    1 19:00:02 counter coin 10
    1 23:00:00 window clear
    2 19:00:00 corner coin 5
    2 23:00:00 corner clear
    """

  expect_report("--totals", lines, """
    Totals
      orders   0: 0 accepted, 0 garbled, 0 refused
      plays    0, with 0 orders merged
      takings  $0.65
      cleared  13 credits
      credit   counter 2
    """)
}

// Worked out by hand. The first clear comes while window has the wire to itself.
test "a clear leaves the credit of an order that's on its way" with scenarios {
  lines = """
    1 19:00:00 window coin 25
    1 19:00:00 corner coin 10
    1 19:00:05 window select 2A
    1 19:00:05.1 window clear
    1 19:00:05.3 corner select 1B
    1 19:00:05.4 corner clear
    """

  expect_report("", lines, """
    Day 1
      19:00:05.10  cleared  5 credits from window
      19:00:05.40  cleared  1 credit from corner
      19:00:05.92  garbled  2A from window, 1B from corner
    Totals
      orders   2: 0 accepted, 2 garbled, 0 refused
      plays    0, with 0 orders merged
      takings  $0.35
      cleared  6 credits
      credit   window 1, corner 1
    """)

  expect_report("--resend", lines, """
    Day 1
      19:00:05.10  cleared  5 credits from window
      19:00:05.40  cleared  1 credit from corner
      19:00:05.92  garbled  2A from window, 1B from corner
      19:00:08.84  playing  2A Saturday, by The Del-Rays (window waited 0:04)
      19:00:24.24  playing  1B Route 9, by Rita Vale (corner waited 0:19)
    Totals
      orders   2: 2 accepted, 0 refused
      trains   4 sent, 2 garbled
      held     0:02 on average, 0:02 at most
      plays    2, with 0 orders merged
      waits    0:11 on average, 0:19 at most
      takings  $0.35
      cleared  6 credits
      credit   none left
    """)
}

test "a clear leaves a credit for each held order, and none to spare" with scenarios {
  lines = """
    1 19:00:00 window coin 25
    1 19:00:01 window select 1A
    1 19:00:01.1 window select 1B
    1 19:00:01.2 window select 2A
    1 19:00:01.3 window clear
    1 19:00:01.4 window select 2B
    """

  expect_report("--resend", lines, """
    Day 1
      19:00:01.30  cleared  3 credits from window
      19:00:01.40  refused  2B from window: no credit to spare
      19:00:03.72  playing  1A Cherry Pie, by Rita Vale (window waited 0:03)
      19:00:18.82  playing  1B Route 9, by Rita Vale (window waited 0:18)
      19:00:43.92  playing  2A Saturday, by The Del-Rays (window waited 0:43)
    Totals
      orders   4: 3 accepted, 1 refused
      trains   3 sent, 0 garbled
      held     0:01 on average, 0:02 at most
      plays    3, with 0 orders merged
      waits    0:21 on average, 0:43 at most
      takings  $0.25
      cleared  3 credits
      credit   none left
    """)
}

test "a clear doesn't cancel the credit of a train that turns out to be garbled" with scenarios {
  lines = """
    1 19:00:00 window coin 25
    1 19:00:00 corner coin 5
    1 19:00:01 corner select 1A
    1 19:00:01 window select 2A
    1 19:00:01.3 window clear
    1 20:00:00 window select 1A
    """

  expect_report("", lines, """
    Day 1
      19:00:01.30  cleared  5 credits from window
      19:00:01.62  garbled  1A from corner, 2A from window
      20:00:02.72  playing  1A Cherry Pie, by Rita Vale (window waited 0:03)
    Totals
      orders   3: 1 accepted, 2 garbled, 0 refused
      plays    1, with 0 orders merged
      waits    0:03 on average, 0:03 at most
      takings  $0.30
      cleared  5 credits
      credit   corner 1
    """)

  expect_report("--resend", lines, """
    Day 1
      19:00:01.30  cleared  5 credits from window
      19:00:01.62  garbled  1A from corner, 2A from window
      19:00:04.34  playing  1A Cherry Pie, by Rita Vale (corner waited 0:03)
      19:00:18.54  playing  2A Saturday, by The Del-Rays (window waited 0:18)
      20:00:00.00  refused  1A from window: no credit
    Totals
      orders   3: 2 accepted, 1 refused
      trains   4 sent, 2 garbled
      held     0:02 on average, 0:02 at most
      plays    2, with 0 orders merged
      waits    0:10 on average, 0:18 at most
      takings  $0.30
      cleared  5 credits
      credit   none left
    """)
}

fn failure(exit_code: u8, message: Str) -> CommandResult {
  CommandResult { exit_code, stderr: "jukebox: {message}\n" }
}

test "a mistake is reported with its place, and nothing is played" with scenarios {
  with_files(two_booths, evening, () => {
    scenarios.write_file("bad", "\nbooths a a")
    scenarios.write_file("empty", "")
    expect run_command("bad evening") == failure(1, "bad, line 2: two booths have the same name")
    expect run_command("empty evening") == failure(1, "empty: the diner has no booths")
    expect run_command("diner", input: evening + "\n2 01:00:00 kitchen coin 5")
      == failure(1, "standard input, line 10: the diner has no such booth")
    expect run_command("diner x") == failure(2, `"x": no such file or folder`)
    expect run_command("").exit_code == 2
  })
}

test "a mistake in a named timeline gives its name, and counts its comments" with scenarios {
  lines = """
    # Monday
    1 19:00:00 window coin 5
    1 19:00:01 window select 1A
    1 19:05:00.002 corner coin 5
    1 19:05:00.001 counter coin 5
    """

  with_files(three_booths, "{lines}\n", () => {
    expect run_command("diner evening")
      == failure(1, "evening, line 5: this is earlier than the line before it")
  })
}

test "a side that isn't in the rack is a mistake" with scenarios {
  lines = """
    1 19:00:00 window coin 10
    1 19:00:01 window select 2B
    1 19:05:00 window select 3A
    """

  message = "the rack has no such side. Expected a slot and A or B, such as 1A"
  with_files(three_booths, "", () => {
    expect run_command("diner", input: "{lines}\n")
      == failure(1, "standard input, line 3: {message}")
  })
}

test "a timeline that's missing is named" with scenarios {
  with_files(three_booths, "", () => {
    expect run_command("diner missing.txt") == failure(2, `"missing.txt": no such file or folder`)
  })
}

test "byte-order marks, CR LF and loosely spelled keys are read" with scenarios {
  diner = "\u{feff}{three_booths}\n".replace("\n", "\r\n")
  lines = "\u{feff}# Monday\r\n\r\n1 19:00:00 counter coin 25\r\n1 19:00:01 counter select 02b"
  totals = """
    Totals
      orders   1: 1 accepted, 0 garbled, 0 refused
      plays    1, with 0 orders merged
      waits    0:04 on average, 0:04 at most
      takings  $0.25
      credit   counter 5
    """

  with_files(diner, lines, () => {
    expect run_command("-t diner evening") == CommandResult { stdout: "{totals}\n" }
  })
}

test "a line of the wrong form is told all three forms" with scenarios {
  forms = "DAY TIME BOOTH coin CENTS, DAY TIME BOOTH select KEYS, or DAY TIME BOOTH clear"
  with_files(two_booths, evening, () => {
    expect run_command("diner", input: "1 19:00:00 window coin 25\n1 19:30:00 window clear 2\n")
      == failure(1, "standard input, line 2: expected {forms}")
  })
}

test "a note at the end of a line of the diner is refused" with scenarios {
  booths = "booths window corner counter"
  first = "record Rita Vale | Cherry Pie 0:10 | Route 9 0:20"
  second = "record The Del-Rays | Saturday 0:10 | The Phone 0:20"
  worn = "record Rita Vale # worn | Cherry Pie 0:10 | Route 9 0:20"
  (options, text, line) = each(
    ("", "{booths}  # from front to back\n{first}\n{second}\n", 1),
    ("", "{booths}\n{first}\n{second} # the label says 3:05\n", 3),
    ("--totals --resend ", "booths window corner\r\nbooths counter\t#\r\n{first}\n{second}\n", 2),
    ("", "{booths}\n{worn}\n{second}\n", 2),
  )

  with_files(text, "", () => {
    lines = "1 19:00:00 window coin 5\n1 19:00:01 window select 2B\n"
    expect run_command("{options}diner", input: lines)
      == failure(1, "diner, line {line}: a comment needs a line of its own")
  })
}

test "a # in a longer word is ordinary text" with scenarios {
  text = """
    # The back room
    booths #1 #2
      # from front to back
    record The C# Trio | Love Potion #9 0:10 | Route 9 0:20

    """

  report = """
    Day 1
      19:00:03.64  playing  1A Love Potion #9, by The C# Trio (#2 waited 0:03)
    Totals
      orders   1: 1 accepted, 0 garbled, 0 refused
      plays    1, with 0 orders merged
      waits    0:03 on average, 0:03 at most
      takings  $0.10
      credit   #2 1

    """

  with_files(text, "", () => {
    expect run_command("diner", input: "1 19:00:00 #2 coin 10\n1 19:00:01 #2 select 1A\n")
      == CommandResult { stdout: report }
  })
}

test "a reader that goes away ends the tool with 141" with scenarios {
  with_files(two_booths, evening, () => {
    process = start_command("diner evening")
    process.close_output()
    expect process.wait_for_exit(1m) == 141
  })
}

// Changes one byte of the two inputs, or cuts them short there.
test "damaged input is either played or refused" (position: u16, new_byte: u8?) with scenarios {
  var both = concat([two_booths, evening])
  index = Int(position) % both.size
  if new_byte is some(byte) { both[index] = byte } else { both.truncate(index) }
  split = min(two_booths.size, both.size)
  with_files(both[..split], both[split..], () => {
    outcome = run_command("diner evening")
    expect (outcome.exit_code, outcome.stdout.is_empty(), outcome.stderr.is_empty()) is (
      0,
      false,
      true,
    ) | (1, true, false)
  })
}

fn expect_same_as_plain(diner_file: Str, timeline_file: [u8]) {
  with_files(diner_file, timeline_file, () => {
    described = samples.diner_of(diner_file)
    entries = plain.read_entries(described, timeline_file) catch mistake {
      expect run_command("diner evening")
        == failure(1, "evening, line {mistake.line}: {mistake.problem.message}")
      return
    }

    for (option, resends) in [("", false), ("--resend ", true)] {
      (listing, totals) = plain.report(described, entries, resends)
      expect run_command("{option}diner evening") == CommandResult { stdout: listing + totals }
      expect run_command("{option}-t diner", input: timeline_file)
        == CommandResult { stdout: totals }
    }
  })
}

const example_diner: [u8] = embed "../examples/diner.txt"
const example_evening: [u8] = embed "../examples/evening.txt"

test "the example agrees with the plain version" with scenarios {
  expect_same_as_plain(example_diner.utf8_lossy(), example_evening)
}

test "made-up evenings agree with the plain version" (seed: u32, is_damaged: Bool) with scenarios {
  set_time_limit(120s)
  var rng = random.new(seed)
  diner_file = samples.any_diner(edit rng)
  var text = samples.any_timeline(edit rng, samples.diner_of(diner_file), 40).into_bytes()
  if is_damaged { samples.damage(edit rng, edit text) }
  expect_same_as_plain(diner_file, text)
}

type Save =
  | rename_over
  | keep_backup
  | empty_and_write
  | write_in_place
  | write_and_keep_time
  | add_lines

fn save(way: Save, name: Str, contents: [u8]) {
  path: Path = "./{name}"
  if way is :add_lines { return io.append_lines(path, contents) }
  if way is :keep_backup { io.rename(path, "{path}.bak") }
  if way is :rename_over | :keep_backup { return io.save(path, contents) }

  file = io.open_to_write(path)
  modified = file.stat().modified
  if way is :empty_and_write { file.resize(0) }
  file.write_at(0, contents)
  file.resize(contents.size)
  if way is :write_and_keep_time { file_details.set_metadata(file, modified: modified) }
}

// Comments out some of the lines, and may damage one. Long comments between them make the file take
// several reads, and two versions often have the same size.
fn any_version(edit rng: random.Rng, text: Str) -> List<u8> {
  var kept = List<u8>(), version = List<u8>()
  for line in text.lines() {
    kept.extend("{if rng.below(5) == 0 { "#" } else { " " }}{line}\n")
  }

  if rng.below(4) == 0 { samples.damage(edit rng, edit kept) }
  comment = "#".repeat(if rng.below(4) == 0 { 1 + rng.below(3000) } else { 2000 })
  for line in kept.split('\n') { version.extend(concat([line, "\n", comment, "\n"])) }
  version
}

// Runs the command over and over, with `second` saved before each file operation in turn.
fn expect_one_version(name: Str, first: [u8], second: [u8], way: Save) {
  var answers = List<CommandResult>()
  saved_whole = concat([if way is :add_lines { first } else { "" }, second])
  for version in [first, saved_whole[..]] {
    scenarios.write_file(name, version)
    answers.push(run_command("diner evening"))
  }

  if way is not :rename_over | :keep_backup {
    answers.push(failure(2, "{name} changed while it was being read"))
  }

  var operation = 1
  loop {
    scenarios.write_file(name, first)
    _ = tasks.sleep(1s)  // so that the two versions have different times
    (answer, saved) = sim.pause_at_file_operation(
      operation,
      1m,
      () => run_command("diner evening"),
      _ => save(way, name, second),
    )

    expect answers.has(answer)
    if saved is none { break }
    operation += 1
  }

  expect operation > 1
}

test "an answer comes from one whole version of each file" (seed: u32, way: Save, is_diner: Bool)
    with scenarios {
  set_time_limit(120s)
  var rng = random.new(seed)
  name = if is_diner { "diner" } else { "evening" }
  text = if is_diner { "booths a\n{two_booths}\nbooths b c" } else { "{evening}" }
  (first, second) = (any_version(edit rng, text), any_version(edit rng, text))
  with_files(two_booths, evening, () => expect_one_version(name, first, second, way))
}

// A command that reads the evening in small parts, and prints its entries or its mistake.
fn list_entries(part_size: Size) -> u8 {
  vocabulary = Vocabulary(samples.diner_of(two_booths)) catch _ { panic("the diner is right") }
  whole = input.read_timeline("evening", vocabulary, part_size) catch e {
    return match e {
      Mistake(mistake) => io.report(1, "{mistake.line}: {mistake.problem.message}")
      Changed(_) => io.report(2, "jukebox: evening changed while it was being read")
      io.Error(reason) => io.report(2, "{reason}")
    }
  }

  Console.print("{samples.entries_on(whole.tape)}")
  0
}

test "the parts of a timeline come from one whole version" (seed: u32, way: Save) with scenarios {
  set_time_limit(120s)
  var rng = random.new(seed)
  (first, second) = (any_version(edit rng, evening), any_version(edit rng, evening))
  scenarios.run(() => list_entries(5000), autostart: false, () => {
    expect_one_version("evening", first, second, way)
  })
}

fn coins(count: Size, cents: Int) -> Text { "1 19:00:00 window coin {cents}\n".repeat(count) }

// Reads two dimes, each in a part of its own, while other coins are saved.
fn expect_dimes_or(others: Str, way: Save) {
  scenarios.run(() => list_entries(1), autostart: false, () => {
    for text in [coins(2, 10), "{others}", coins(2, 10) + others] {
      scenarios.write_file("evening", text)
      entries = plain.read_entries(samples.diner_of(two_booths), text)
      expect run_command("") == CommandResult { stdout: "{entries}\n" }
    }

    expect_one_version("evening", coins(2, 10), others, way)
  })
}

test "a timeline that's replaced by a shorter or a longer one is read whole" with scenarios {
  expect_dimes_or(coins(each(0..4), each(5, 25)), :rename_over)
}

test "lines that are added to a timeline are read all or not at all, or it's refused"
    with scenarios {
  expect_dimes_or(coins(2, 25), :add_lines)
}
