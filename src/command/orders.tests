// Whole reports of orders from wall boxes that don't resend.
import server/scenarios
import ./setup { expect_report }

test "orders for a waiting side merge, and one for the playing side gets its own play"
    with scenarios {
  lines = """
    1 19:00:00 window coin 25
    1 19:00:00 corner coin 10
    1 19:00:01 window select 2A
    1 19:00:05 window select 1A
    1 19:00:06 corner select 2A
    1 19:00:07 window select 2B
    1 19:00:08 corner select 1A
    """

  expect_report("", lines, """
    Day 1
      19:00:03.92  playing  2A Saturday, by The Del-Rays (window waited 0:03)
      19:00:19.02  playing  2B The Phone, by The Del-Rays (window waited 0:12)
      19:00:44.22  playing  2A Saturday, by The Del-Rays (corner waited 0:38)
      19:00:58.42  playing  1A Cherry Pie, by Rita Vale (window waited 0:53, corner waited 0:50)
    Totals
      orders   5: 5 accepted, 0 garbled, 0 refused
      plays    4, with 1 order merged
      waits    0:31 on average, 0:53 at most
      takings  $0.35
      credit   window 3
    """)
}

test "a train may start in the tick when the last one ends, but no sooner" with scenarios {
  lines = """
    1 19:00:00 window coin 10
    1 19:00:00 corner coin 10
    1 19:00:00 counter coin 5
    1 19:00:01 window select 1A
    1 19:00:01.62 corner select 1B
    1 19:01:00 window select 2A
    1 19:01:00.619 corner select 2B
    1 19:01:01.2 counter select 1A
    """

  expect_report("", lines, """
    Day 1
      19:00:03.72  playing  1A Cherry Pie, by Rita Vale (window waited 0:03)
      19:00:18.82  playing  1B Route 9, by Rita Vale (corner waited 0:17)
      19:01:01.82  garbled  2A from window, 2B from corner, 1A from counter
    Totals
      orders   5: 2 accepted, 3 garbled, 0 refused
      plays    2, with 0 orders merged
      waits    0:10 on average, 0:17 at most
      takings  $0.25
      credit   window 1, corner 1, counter 1
    """)
}

test "the jukebox plays on past the last day that a line can name" with scenarios {
  lines = """
    999999 23:58:00 window coin 10
    999999 23:58:01 window select 1A
    999999 23:59:59.999 window select 1A
    """

  expect_report("", lines, """
    Day 999999
      23:58:03.72  playing  1A Cherry Pie, by Rita Vale (window waited 0:03)
    Day 1000000
      00:00:03.30  playing  1A Cherry Pie, by Rita Vale (window waited 0:03)
    Totals
      orders   2: 2 accepted, 0 garbled, 0 refused
      plays    2, with 0 orders merged
      waits    0:03 on average, 0:03 at most
      takings  $0.10
      credit   none left
    """)
}

test "without --resend, a garbled order is lost" with scenarios {
  lines = """
    1 19:00:00 window coin 5
    1 19:00:00 corner coin 10
    1 19:00:05 corner select 2A
    1 19:00:05.3 window select 1B
    1 19:00:05.4 corner select 2B
    """

  expect_report("", lines, """
    Day 1
      19:00:05.40  refused  2B from corner: still sending its last order
      19:00:05.92  garbled  2A from corner, 1B from window
    Totals
      orders   3: 0 accepted, 2 garbled, 1 refused
      plays    0, with 0 orders merged
      takings  $0.15
      credit   window 1, corner 2
    """)
}
