import ./samples { small_log }

fn small_diner() -> Diner {
  var diner = Diner()
  diner.add_line("booths window corner")
  diner.add_line("record The Comets | Blue Neon 2:00 | Last Call 1:00")
  diner
}

test "the totals count every order, and each one's wait" {
  var totals = Totals {}, out = ""
  totals.add(Totals.of(small_log()))
  totals.write(edit out, small_diner(), [0, 19], resends: false)
  expect out == """
    Totals
      orders   5: 2 accepted, 2 garbled, 1 refused
      plays    1, with 1 order merged
      waits    0:40 on average, 1:00 at most
      takings  $1.05
      credit   corner 19

    """
}

test "large counts are all written without commas" {
  var out = ""
  Totals { accepted: 5000, plays: 2000 }.write(edit out, small_diner(), [0, 0], resends: false)
  expect out.contains("5000 accepted") and out.contains("2000, with 3000 orders merged")
}
