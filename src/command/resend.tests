// Whole reports with `--resend`.
import server/scenarios
import ./setup { expect_report }

test "garbled orders are sent again, and cost one credit each" with scenarios {
  lines = """
    1 19:00:00 window coin 5
    1 19:00:00 corner coin 10
    1 19:00:05 corner select 2A
    1 19:00:05.3 window select 1B
    """

  expect_report("--resend", lines, """
    Day 1
      19:00:05.92  garbled  2A from corner, 1B from window
      19:00:08.84  playing  2A Saturday, by The Del-Rays (corner waited 0:04)
      19:00:24.24  playing  1B Route 9, by Rita Vale (window waited 0:19)
    Totals
      orders   2: 2 accepted, 0 refused
      trains   4 sent, 2 garbled
      held     0:02 on average, 0:02 at most
      plays    2, with 0 orders merged
      waits    0:11 on average, 0:19 at most
      takings  $0.15
      credit   corner 1
    """)
}

test "a box that holds orders refuses a double press, and any beyond its credit" with scenarios {
  lines = """
    1 19:00:00 corner select 1A
    1 19:00:00 window coin 10
    1 19:00:01 window select 2B
    1 19:00:01.1 window select 2B
    1 19:00:01.2 window select 1A
    1 19:00:01.3 window select 1a
    1 19:00:01.4 window select 2A
    1 19:00:01.5 window coin 5
    1 19:00:01.5 window select 2A
    1 19:00:05 window select 1B
    """

  expect_report("--resend", lines, """
    Day 1
      19:00:00.00  refused  1A from corner: no credit
      19:00:01.10  refused  2B from window: already holding it
      19:00:01.30  refused  1A from window: already holding it
      19:00:01.40  refused  2A from window: no credit to spare
      19:00:05.00  refused  1B from window: no credit
      19:00:05.02  playing  2B The Phone, by The Del-Rays (window waited 0:04)
      19:00:30.22  playing  2A Saturday, by The Del-Rays (window waited 0:29)
      19:00:44.42  playing  1A Cherry Pie, by Rita Vale (window waited 0:43)
    Totals
      orders   8: 3 accepted, 5 refused
      trains   3 sent, 0 garbled
      held     0:01 on average, 0:01 at most
      plays    3, with 0 orders merged
      waits    0:25 on average, 0:43 at most
      takings  $0.15
      credit   none left
    """)
}

test "a new press can garble a called train, which keeps its age" with scenarios {
  lines = """
    1 19:00:00 window coin 10
    1 19:00:00 corner coin 5
    1 19:00:00 counter coin 5
    1 19:00:01 window select 1A
    1 19:00:01 corner select 1B
    1 19:00:01.2 window select 2B
    1 19:00:01.62 counter select 2A
    1 19:00:03.6 corner coin 5
    1 19:00:03.6 corner select 2A
    """

  expect_report("--resend", lines, """
    Day 1
      19:00:01.62  garbled  1A from window, 1B from corner
      19:00:02.24  garbled  1A from window (try 2), 2A from counter
      19:00:04.22  garbled  2B from window, 2A from corner
      19:00:04.96  playing  1A Cherry Pie, by Rita Vale (window waited 0:04)
      19:00:20.06  playing  1B Route 9, by Rita Vale (corner waited 0:19)
      19:00:45.16  playing  2A Saturday, by The Del-Rays (counter waited 0:44, corner waited 0:42)
      19:01:00.26  playing  2B The Phone, by The Del-Rays (window waited 0:59)
    Totals
      orders   5: 5 accepted, 0 refused
      trains   11 sent, 6 garbled
      held     0:03 on average, 0:04 at most
      plays    4, with 1 order merged
      waits    0:33 on average, 0:59 at most
      takings  $0.25
      credit   none left
    """)
}

test "a side can be ordered again from the tick when it's accepted" with scenarios {
  lines = """
    1 23:59:50 counter coin 5
    1 23:59:50 counter select 1A
    1 23:59:58 window coin 25
    1 23:59:59 window select 2A
    1 23:59:59.6 window select 2A
    1 23:59:59.62 window select 2A
    1 23:59:59.7 window select 1B
    """

  expect_report("--resend", lines, """
    Day 1
      23:59:52.72  playing  1A Cherry Pie, by Rita Vale (counter waited 0:03)
      23:59:59.60  refused  2A from window: already holding it
    Day 2
      00:00:07.82  playing  1B Route 9, by Rita Vale (window waited 0:08)
      00:00:32.92  playing  2A Saturday, by The Del-Rays (window waited 0:34, window waited 0:33)
    Totals
      orders   5: 4 accepted, 1 refused
      trains   4 sent, 0 garbled
      held     0:01 on average, 0:01 at most
      plays    3, with 1 order merged
      waits    0:20 on average, 0:34 at most
      takings  $0.30
      credit   window 3
    """)
}

test "the totals count every try of orders that are pressed in one tick" with scenarios {
  lines = """
    1 19:00:00 window coin 25
    1 19:00:00 corner coin 25
    1 19:00:00 counter coin 25
    1 19:00:01 counter select 2B
    1 19:00:01 corner select 2B
    1 19:00:01 window select 2B
    1 19:00:01 counter select 2A
    1 19:00:01 corner select 2A
    1 19:00:01 window select 2A
    1 19:00:01 counter select 1B
    1 19:00:01 corner select 1B
    1 19:00:01 window select 1B
    1 19:00:01 counter select 1A
    1 19:00:01 corner select 1A
    1 19:00:01 window select 1A
    """

  expect_report("--totals --resend", lines, """
    Totals
      orders   12: 12 accepted, 0 refused
      trains   15 sent, 3 garbled
      held     0:05 on average, 0:08 at most
      plays    5, with 7 orders merged
      waits    1:01 on average, 1:36 at most
      takings  $0.75
      credit   window 2, corner 2, counter 2
    """)
}

test "no time held is given if no order was accepted" with scenarios {
  lines = """
    1 19:00:00 corner select 1A
    1 19:00:01 corner coin 5
    """

  expect_report("--resend", lines, """
    Day 1
      19:00:00.00  refused  1A from corner: no credit
    Totals
      orders   1: 0 accepted, 1 refused
      trains   0 sent, 0 garbled
      plays    0, with 0 orders merged
      takings  $0.05
      credit   corner 1
    """)
}
