// The totals that end the report.
import ./clock { Ticks }
import ./diner { Diner }
import ./jukebox { Log }
import ./pulses { Train }

pub data Totals {
  accepted: Int = 0,
  garbled: Int = 0,
  refused: Int = 0,
  plays: Int = 0,
  total_wait: i128 = 0,
  longest_wait: Ticks = 0,
  total_lag: i128 = 0,  // of the accepted trains
  longest_lag: Ticks = 0,
  cents: Int = 0,
}

pub fn Totals.of(log: Log) -> Totals {
  var totals = Totals.without_waits(log)
  for (play, last) in log.plays {
    log.each_order(last, train => totals.add_order(train, play.at))
  }

  totals
}

pub fn Totals.without_waits(log: Log) -> Totals {
  var totals = Totals { plays: log.plays.size, cents: log.cents }
  for (_, mishap) in log.mishaps {
    match mishap {
      :garbled(trains) => totals.garbled += trains.size
      :refused(_, _) => totals.refused += 1
    }
  }

  totals
}

// Counts an accepted order. Its wait runs from pressing the keys until the needle comes down.
pub inline fn Totals.add_order(edit self, train: Train, played_at: Ticks) {
  wait = played_at - train.pressed_at()
  @accepted += 1
  @total_wait += wait
  @longest_wait = max(@longest_wait, wait)
  if train.lag > 0 {
    @total_lag += train.lag
    @longest_lag = max(@longest_lag, train.lag)
  }
}

pub fn Totals.add(edit self, more: Totals) {
  @accepted += more.accepted
  @garbled += more.garbled
  @refused += more.refused
  @plays += more.plays
  @total_wait += more.total_wait
  @longest_wait = max(@longest_wait, more.longest_wait)
  @total_lag += more.total_lag
  @longest_lag = max(@longest_lag, more.longest_lag)
  @cents += more.cents
}

// `credits` is what each booth has left. By now every accepted order has been played.
pub fn Totals.write(self, edit out: Text, diner: Diner, credits: [Size], resends: Bool) {
  out.add("Totals\n")
  if resends {
    out.add("  orders   {@accepted + @refused}: {@accepted} accepted, {@refused} refused\n")
    out.add("  trains   {@accepted + @garbled} sent, {@garbled} garbled\n")
  } else {
    out.add("  orders   {@accepted + @garbled + @refused}: ")
    out.add("{@accepted} accepted, {@garbled} garbled, {@refused} refused\n")
  }

  if resends and @accepted > 0 {
    // An order is held until its last train starts, and for that train's revolution.
    revolution = diner.rotor().revolution()
    average = Ticks(@total_lag / @accepted) + revolution
    write_times(edit out, "held", average, @longest_lag + revolution)
  }

  merged = @accepted - @plays
  out.add(
    "  plays    {@plays}, with {merged} {if merged == 1 { "order" } else { "orders" }} merged\n"
  )
  if @accepted > 0 {
    write_times(edit out, "waits", Ticks(@total_wait / @accepted), @longest_wait)
  }

  out.add("  takings  ${@cents / 100}.{(@cents % 100).zero_pad(2)}\n")

  var unspent = List<Text>()
  for booth, credit in credits {
    if credit > 0 { unspent.push("{diner.booths[booth]} {credit}") }
  }

  out.add("  credit   {if unspent.is_empty() { "none left" } else { unspent.join(", ") }}\n")
}

fn write_times(edit out: Text, label: Str, average: Ticks, longest: Ticks) {
  out.add("  {label.pad_end(9)}")
  clock.write_length(edit out, average)
  out.add(" on average, ")
  clock.write_length(edit out, longest)
  out.add(" at most\n")
}
