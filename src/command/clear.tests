// Whole reports of timelines that have a `clear`, with and without `--resend`.
import server/scenarios
import ./setup { expect_report }

test "a clear cancels unused credit, and leaves the songs alone" with scenarios {
  lines = """
    1 19:00:00 window coin 25
    1 19:00:00 corner coin 10
    1 19:00:05 window select 1A
    1 19:00:10 window select 2A
    1 19:00:15 window clear
    1 19:10:00 window select 1B
    1 19:10:05 window coin 10
    1 19:10:10 window select 2B
    """

  expect_report("", lines, """
    Day 1
      19:00:07.72  playing  1A Cherry Pie, by Rita Vale (window waited 0:03)
      19:00:15.00  cleared  4 credits from window
      19:00:21.92  playing  2A Saturday, by The Del-Rays (window waited 0:12)
      19:10:00.00  refused  1B from window: no credit
      19:10:13.72  playing  2B The Phone, by The Del-Rays (window waited 0:04)
    Totals
      orders   4: 3 accepted, 0 garbled, 1 refused
      plays    3, with 0 orders merged
      waits    0:06 on average, 0:12 at most
      takings  $0.45
      cleared  4 credits
      credit   window 1, corner 2
    """)
}

test "a clear takes the credit of an order that was lost, but not of one that was resent"
    with scenarios {
  lines = """
    1 19:00:00 window coin 5
    1 19:00:00 corner coin 10
    1 19:00:05 corner select 2A
    1 19:00:05.3 window select 1B
    1 19:30:00 window clear
    1 19:31:00 corner clear
    """

  expect_report("", lines, """
    Day 1
      19:00:05.92  garbled  2A from corner, 1B from window
      19:30:00.00  cleared  1 credit from window
      19:31:00.00  cleared  2 credits from corner
    Totals
      orders   2: 0 accepted, 2 garbled, 0 refused
      plays    0, with 0 orders merged
      takings  $0.15
      cleared  3 credits
      credit   none left
    """)

  expect_report("--resend", lines, """
    Day 1
      19:00:05.92  garbled  2A from corner, 1B from window
      19:00:08.84  playing  2A Saturday, by The Del-Rays (corner waited 0:04)
      19:00:24.24  playing  1B Route 9, by Rita Vale (window waited 0:19)
      19:31:00.00  cleared  1 credit from corner
    Totals
      orders   2: 2 accepted, 0 refused
      trains   4 sent, 2 garbled
      held     0:02 on average, 0:02 at most
      plays    2, with 0 orders merged
      waits    0:11 on average, 0:19 at most
      takings  $0.15
      cleared  1 credit
      credit   none left
    """)
}

test "a clear takes its turn in a tick, and says nothing if there's no credit" with scenarios {
  lines = """
    1 19:00:00 counter clear
    2 19:00:00 window coin 10
    2 19:00:00 window clear
    2 19:00:00 window clear
    2 19:00:00 window select 1A
    2 19:00:00 window coin 5
    2 19:00:01 corner coin 5
    3  08:00:00.519\twindow  clear \r
    """

  expect_report("", lines, """
    Day 2
      19:00:00.00  cleared  2 credits from window
      19:00:00.00  refused  1A from window: no credit
    Day 3
      08:00:00.50  cleared  1 credit from window
    Totals
      orders   1: 0 accepted, 0 garbled, 1 refused
      plays    0, with 0 orders merged
      takings  $0.20
      cleared  3 credits
      credit   corner 1
    """)
}

test "a clear doesn't garble another booth's train" with scenarios {
  lines = """
    1 19:00:00 window coin 5
    1 19:00:00 corner coin 25
    1 19:00:05 window select 1A
    1 19:00:05.2 corner clear
    """

  expect_report("", lines, """
    Day 1
      19:00:05.20  cleared  6 credits from corner
      19:00:07.72  playing  1A Cherry Pie, by Rita Vale (window waited 0:03)
    Totals
      orders   1: 1 accepted, 0 garbled, 0 refused
      plays    1, with 0 orders merged
      waits    0:03 on average, 0:03 at most
      takings  $0.30
      cleared  6 credits
      credit   none left
    """)
}

test "the totals add up every booth's clears" with scenarios {
  lines = """
    1 19:00:00 window coin 25
    1 19:00:01 window coin 25
    1 19:00:02 counter coin 10
    1 23:00:00 window clear
    2 19:00:00 corner coin 5
    2 23:00:00 corner clear
    """

  expect_report("--totals", lines, """
    Totals
      orders   0: 0 accepted, 0 garbled, 0 refused
      plays    0, with 0 orders merged
      takings  $0.65
      cleared  13 credits
      credit   counter 2
    """)
}

// Worked out by hand. The first clear comes while window has the wire to itself.
test "a clear leaves the credit of an order that's on its way" with scenarios {
  lines = """
    1 19:00:00 window coin 25
    1 19:00:00 corner coin 10
    1 19:00:05 window select 2A
    1 19:00:05.1 window clear
    1 19:00:05.3 corner select 1B
    1 19:00:05.4 corner clear
    """

  expect_report("", lines, """
    Day 1
      19:00:05.10  cleared  5 credits from window
      19:00:05.40  cleared  1 credit from corner
      19:00:05.92  garbled  2A from window, 1B from corner
    Totals
      orders   2: 0 accepted, 2 garbled, 0 refused
      plays    0, with 0 orders merged
      takings  $0.35
      cleared  6 credits
      credit   window 1, corner 1
    """)

  expect_report("--resend", lines, """
    Day 1
      19:00:05.10  cleared  5 credits from window
      19:00:05.40  cleared  1 credit from corner
      19:00:05.92  garbled  2A from window, 1B from corner
      19:00:08.84  playing  2A Saturday, by The Del-Rays (window waited 0:04)
      19:00:24.24  playing  1B Route 9, by Rita Vale (corner waited 0:19)
    Totals
      orders   2: 2 accepted, 0 refused
      trains   4 sent, 2 garbled
      held     0:02 on average, 0:02 at most
      plays    2, with 0 orders merged
      waits    0:11 on average, 0:19 at most
      takings  $0.35
      cleared  6 credits
      credit   none left
    """)
}

test "a clear leaves a credit for each held order, and none to spare" with scenarios {
  lines = """
    1 19:00:00 window coin 25
    1 19:00:01 window select 1A
    1 19:00:01.1 window select 1B
    1 19:00:01.2 window select 2A
    1 19:00:01.3 window clear
    1 19:00:01.4 window select 2B
    """

  expect_report("--resend", lines, """
    Day 1
      19:00:01.30  cleared  3 credits from window
      19:00:01.40  refused  2B from window: no credit to spare
      19:00:03.72  playing  1A Cherry Pie, by Rita Vale (window waited 0:03)
      19:00:18.82  playing  1B Route 9, by Rita Vale (window waited 0:18)
      19:00:43.92  playing  2A Saturday, by The Del-Rays (window waited 0:43)
    Totals
      orders   4: 3 accepted, 1 refused
      trains   3 sent, 0 garbled
      held     0:01 on average, 0:02 at most
      plays    3, with 0 orders merged
      waits    0:21 on average, 0:43 at most
      takings  $0.25
      cleared  3 credits
      credit   none left
    """)
}

test "a clear doesn't cancel the credit of a train that turns out to be garbled" with scenarios {
  lines = """
    1 19:00:00 window coin 25
    1 19:00:00 corner coin 5
    1 19:00:01 corner select 1A
    1 19:00:01 window select 2A
    1 19:00:01.3 window clear
    1 20:00:00 window select 1A
    """

  expect_report("", lines, """
    Day 1
      19:00:01.30  cleared  5 credits from window
      19:00:01.62  garbled  1A from corner, 2A from window
      20:00:02.72  playing  1A Cherry Pie, by Rita Vale (window waited 0:03)
    Totals
      orders   3: 1 accepted, 2 garbled, 0 refused
      plays    1, with 0 orders merged
      waits    0:03 on average, 0:03 at most
      takings  $0.30
      cleared  5 credits
      credit   corner 1
    """)

  expect_report("--resend", lines, """
    Day 1
      19:00:01.30  cleared  5 credits from window
      19:00:01.62  garbled  1A from corner, 2A from window
      19:00:04.34  playing  1A Cherry Pie, by Rita Vale (corner waited 0:03)
      19:00:18.54  playing  2A Saturday, by The Del-Rays (window waited 0:18)
      20:00:00.00  refused  1A from window: no credit
    Totals
      orders   3: 2 accepted, 1 refused
      trains   4 sent, 2 garbled
      held     0:02 on average, 0:02 at most
      plays    2, with 0 orders merged
      waits    0:10 on average, 0:18 at most
      takings  $0.30
      cleared  5 credits
      credit   none left
    """)
}
