// The totals that end the report.
import ./clock { Ticks }
import ./diner { Diner }
import ./jukebox { Log }

pub data Totals {
  accepted: Size = 0,
  garbled: Size = 0,
  refused: Size = 0,
  plays: Size = 0,
  total_wait: i128 = 0,
  longest_wait: Ticks = 0,
}

pub fn Totals.count(edit self, log: Log) {
  @plays += log.plays.size
  @accepted += log.waits.size
  for wait in log.waits {
    @total_wait += wait.length
    @longest_wait = max(@longest_wait, wait.length)
  }

  for (_, mishap) in log.mishaps {
    match mishap {
      :garbled(trains) => @garbled += trains.size
      :refused(_, _) => @refused += 1
    }
  }
}

// `credits` is what each booth has left. By now every accepted order has been played.
pub fn Totals.write(self, edit out: Text, diner: Diner, cents: Size, credits: [Size]) {
  out.add("Totals\n  orders   {@accepted + @garbled + @refused}: ")
  out.add("{@accepted} accepted, {@garbled} garbled, {@refused} refused\n")
  merged = @accepted - @plays
  out.add(
    "  plays    {@plays}, with {merged} {if merged == 1 { "order" } else { "orders" }} merged\n"
  )
  if @accepted > 0 {
    out.add("  waits    ")
    clock.write_length(edit out, Ticks(@total_wait / @accepted))
    out.add(" on average, ")
    clock.write_length(edit out, @longest_wait)
    out.add(" at most\n")
  }

  out.add("  takings  ${cents / 100}.{(cents % 100).zero_pad(2)}\n")

  var unspent = List<Text>()
  for booth, credit in credits {
    if credit > 0 { unspent.push("{diner.booths[booth]} {credit}") }
  }

  out.add("  credit   {if unspent.is_empty() { "none left" } else { unspent.join(", ") }}\n")
}
