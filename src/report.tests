import ./samples { small_diner, small_log }

test "the totals count every order, and each one's wait" {
  var totals = Totals {}, out = ""
  totals.add(Totals.of(small_log()))
  totals.write(edit out, small_diner(), [0, 19], resends: false)
  expect out == """
    Totals
      orders   5: 2 accepted, 2 garbled, 1 refused
      plays    1, with 1 order merged
      waits    0:40 on average, 1:00 at most
      takings  $1.05
      cleared  3 credits
      credit   corner 19

    """
}

test "large counts are all written without commas" {
  var out = ""
  Totals { accepted: 5000, plays: 2000 }.write(edit out, small_diner(), [0, 0], resends: false)
  expect out.contains("5000 accepted") and out.contains("2000, with 3000 orders merged")
}

test "cleared credit comes after the takings, if there is any" {
  (cleared, line) = each((0, ""), (1, "  cleared  1 credit\n"), (1200, "  cleared  1200 credits\n"))
  var totals = Totals {}, out = ""
  totals.add(Totals { cleared })
  totals.write(edit out, small_diner(), [0, 0], resends: each(false, true))
  expect out.ends_with("  takings  $0.00\n{line}  credit   none left\n")
}
