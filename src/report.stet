// The text that's printed: a line for each play, garbled burst and refusal, and then the totals.
import ./clock { Ticks }
import ./diner { Diner }
import ./jukebox { Log, Mishap }
import ./pulses { Order, Train }
import ./wall_boxes { Refusal }

// Writes each play and mishap, under a heading for its day.
pub fn write_listing(edit out: Text, diner: Diner, log: Log) {
  var day = if log.previous is some(at) { day_of(at) } else { 0 }
  var orders = log.orders[..], mishaps = log.mishaps[..]
  for (play, count) in log.plays {
    while mishaps.first() is some((at, mishap)) and at < play.at {
      write_mishap(edit out, edit day, diner, at, mishap)
      mishaps = mishaps[1..]
    }

    begin_line(edit out, edit day, play.at, "playing")
    write_play(edit out, diner, play.at, play.side, orders[..count])
    orders = orders[count..]
  }

  for (at, mishap) in mishaps { write_mishap(edit out, edit day, diner, at, mishap) }
}

fn write_mishap(edit out: Text, edit day: Int, diner: Diner, at: Ticks, mishap: Mishap) {
  match mishap {
    :garbled(trains) => {
      begin_line(edit out, edit day, at, "garbled")
      for i, train in trains {
        if i > 0 { out.add(", ") }
        write_order(edit out, diner, train.order)
      }
    }
    :refused(order, refusal) => {
      begin_line(edit out, edit day, at, "refused")
      write_order(edit out, diner, order)
      out.add(": {reason(refusal)}")
    }
  }

  out.push('\n')
}

fn day_of(at: Ticks) -> Int { at / clock.ticks_per_day + 1 }

fn begin_line(edit out: Text, edit day: Int, at: Ticks, label: Str) {
  if day_of(at) != day { out.add("Day {day_of(at)}\n") }
  day = day_of(at)

  out.add("  ")
  clock.write_time(edit out, at)
  out.add("  {label}  ")
}

table reason(refusal: Refusal) -> Str {
  :rotor_turning => "still sending its last order"
  :no_credit     => "no credit"
}

fn write_keys(edit out: Text, side: Size) {
  out.add_int(side / 2 + 1)
  out.push(if side % 2 == 0 { 'A' } else { 'B' })
}

fn write_order(edit out: Text, diner: Diner, order: Order) {
  write_keys(edit out, order.side)
  out.add(" from {diner.booths[order.booth]}")
}

// A wait runs from pressing the keys until the needle comes down.
fn write_play(edit out: Text, diner: Diner, at: Ticks, side: Size, orders: [Train]) {
  song = diner.songs[side]
  write_keys(edit out, side)
  out.add(" {song.title}, by {song.artist} (")
  for i, train in orders {
    if i > 0 { out.add(", ") }
    out.add("{diner.booths[train.order.booth]} waited ")
    clock.write_length(edit out, at - train.start)
  }

  out.add(")\n")
}

pub data Totals {
  accepted: Size = 0,
  garbled: Size = 0,
  refused: Size = 0,
  plays: Size = 0,
  total_wait: i128 = 0,
  longest_wait: Ticks = 0,
}

pub fn Totals.count(edit self, log: Log) {
  @plays += log.plays.size
  @accepted += log.orders.size
  var orders = log.orders[..]
  for (play, count) in log.plays {
    for train in orders[..count] {
      @total_wait += play.at - train.start
      @longest_wait = max(@longest_wait, play.at - train.start)
    }

    orders = orders[count..]
  }

  for (_, mishap) in log.mishaps {
    match mishap {
      :garbled(trains) => @garbled += trains.size
      :refused(_, _) => @refused += 1
    }
  }
}

// `credits` is what each booth has left. By now every accepted order has been played.
pub fn Totals.write(self, edit out: Text, diner: Diner, cents: Size, credits: [Size]) {
  out.add("Totals\n  orders   {@accepted + @garbled + @refused}: ")
  out.add("{@accepted} accepted, {@garbled} garbled, {@refused} refused\n")
  merged = @accepted - @plays
  out.add(
    "  plays    {@plays}, with {merged} {if merged == 1 { "order" } else { "orders" }} merged\n"
  )
  if @accepted > 0 {
    out.add("  waits    ")
    clock.write_length(edit out, Ticks(@total_wait / @accepted))
    out.add(" on average, ")
    clock.write_length(edit out, @longest_wait)
    out.add(" at most\n")
  }

  out.add("  takings  ${cents / 100}.{(cents % 100).zero_pad(2)}\n")

  var unspent = List<Text>()
  for booth, credit in credits {
    if credit > 0 { unspent.push("{diner.booths[booth]} {credit}") }
  }

  out.add("  credit   {if unspent.is_empty() { "none left" } else { unspent.join(", ") }}\n")
}
