// The totals that end the report.
import ./clock { Ticks }
import ./diner { Diner }
import ./log { Log }

pub data Totals {
  accepted: Int = 0,
  garbled: Int = 0,
  refused: Int = 0,
  plays: Int = 0,
  total_wait: i128 = 0,
  longest_wait: Ticks = 0,
  total_hold: i128 = 0,
  longest_hold: Ticks = 0,
  cents: Int = 0,
  cleared: Int = 0,
}

pub fn Totals.of(log: Log) -> Totals {
  var totals = Totals.without_waits(log)
  for (play, last) in log.plays {
    for train in log.walk_back(last) { totals.add_wait(play.at - train.pressed_at) }
  }

  totals
}

pub fn Totals.without_waits(log: Log) -> Totals {
  var totals = Totals {
    plays: log.plays.size,
    total_hold: log.total_hold,
    longest_hold: log.longest_hold,
    cents: log.cents,
  }

  for (_, notice) in log.notices {
    match notice {
      :garbled(trains) => totals.garbled += trains.size
      :refused(_, _) => totals.refused += 1
      :cleared(_, credits) => totals.cleared += credits
    }
  }

  totals
}

// Counts an accepted order. Its wait runs from pressing the keys until the needle comes down.
pub inline fn Totals.add_wait(edit self, wait: Ticks) {
  @accepted += 1
  @total_wait += wait
  @longest_wait = max(@longest_wait, wait)
}

pub fn Totals.add(edit self, more: Totals) {
  @accepted += more.accepted
  @garbled += more.garbled
  @refused += more.refused
  @plays += more.plays
  @total_wait += more.total_wait
  @longest_wait = max(@longest_wait, more.longest_wait)
  @total_hold += more.total_hold
  @longest_hold = max(@longest_hold, more.longest_hold)
  @cents += more.cents
  @cleared += more.cleared
}

// `credits` is what each booth has left. By now every accepted order has been played.
pub fn Totals.write(self, edit out: Text, diner: Diner, credits: [Size], resends: Bool) {
  out.add("Totals\n")
  if resends {
    out.add("  orders   {@accepted + @refused}: {@accepted} accepted, {@refused} refused\n")
    out.add("  trains   {@accepted + @garbled} sent, {@garbled} garbled\n")
  } else {
    out.add("  orders   {@accepted + @garbled + @refused}: ")
    out.add("{@accepted} accepted, {@garbled} garbled, {@refused} refused\n")
  }

  if resends and @accepted > 0 {
    write_times(edit out, "held", Ticks(@total_hold / @accepted), @longest_hold)
  }

  merged = @accepted - @plays
  out.add(
    "  plays    {@plays}, with {merged} {if merged == 1 { "order" } else { "orders" }} merged\n"
  )
  if @accepted > 0 {
    write_times(edit out, "waits", Ticks(@total_wait / @accepted), @longest_wait)
  }

  out.add("  takings  ${@cents / 100}.{(@cents % 100).zero_pad(2)}\n")
  if @cleared > 0 { out.add("  cleared  {credits_text(@cleared)}\n") }

  var unspent = List<Text>()
  for booth, credit in credits {
    if credit > 0 { unspent.push("{diner.booths[booth]} {credit}") }
  }

  out.add("  credit   {if unspent.is_empty() { "none left" } else { unspent.join(", ") }}\n")
}

pub fn credits_text(count: Int) -> Text {
  "{count} {if count == 1 { "credit" } else { "credits" }}"
}

fn write_times(edit out: Text, label: Str, average: Ticks, longest: Ticks) {
  out.add("  {label.pad_end(9)}")
  clock.write_length(edit out, average)
  out.add(" on average, ")
  clock.write_length(edit out, longest)
  out.add(" at most\n")
}
