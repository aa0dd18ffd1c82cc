// The totals that end the report.
import ./clock { Ticks }
import ./diner { Diner }
import ./jukebox { Log }

pub data Totals {
  accepted: Int = 0,
  garbled: Int = 0,
  refused: Int = 0,
  plays: Int = 0,
  total_wait: i128 = 0,
  longest_wait: Ticks = 0,
  cents: Int = 0,
}

pub fn Totals.of(log: Log) -> Totals {
  var totals = Totals.without_waits(log)
  for (play, last) in log.plays {
    log.each_order(last, train => totals.add_wait(play.at - train.pressed_at()))
  }

  totals
}

pub fn Totals.without_waits(log: Log) -> Totals {
  var totals = Totals { plays: log.plays.size, cents: log.cents }
  for (_, mishap) in log.mishaps {
    match mishap {
      :garbled(trains) => totals.garbled += trains.size
      :refused(_, _) => totals.refused += 1
    }
  }

  totals
}

// Counts an accepted order. Its wait runs from pressing the keys until the needle comes down.
pub inline fn Totals.add_wait(edit self, wait: Ticks) {
  @accepted += 1
  @total_wait += wait
  @longest_wait = max(@longest_wait, wait)
}

pub fn Totals.add(edit self, more: Totals) {
  @accepted += more.accepted
  @garbled += more.garbled
  @refused += more.refused
  @plays += more.plays
  @total_wait += more.total_wait
  @longest_wait = max(@longest_wait, more.longest_wait)
  @cents += more.cents
}

// `credits` is what each booth has left. By now every accepted order has been played.
pub fn Totals.write(self, edit out: Text, diner: Diner, credits: [Size]) {
  out.add("Totals\n  orders   {@accepted + @garbled + @refused}: ")
  out.add("{@accepted} accepted, {@garbled} garbled, {@refused} refused\n")
  merged = @accepted - @plays
  out.add(
    "  plays    {@plays}, with {merged} {if merged == 1 { "order" } else { "orders" }} merged\n"
  )
  if @accepted > 0 {
    out.add("  waits    ")
    clock.write_length(edit out, Ticks(@total_wait / @accepted))
    out.add(" on average, ")
    clock.write_length(edit out, @longest_wait)
    out.add(" at most\n")
  }

  out.add("  takings  ${@cents / 100}.{(@cents % 100).zero_pad(2)}\n")

  var unspent = List<Text>()
  for booth, credit in credits {
    if credit > 0 { unspent.push("{diner.booths[booth]} {credit}") }
  }

  out.add("  credit   {if unspent.is_empty() { "none left" } else { unspent.join(", ") }}\n")
}
