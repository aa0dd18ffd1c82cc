// The text that's printed: a line for each play, garbled burst and refusal, and then the totals.
import ./clock { Ticks }
import ./diner { Diner }
import ./jukebox { Entry, Happening }
import ./pulses { Order, Train }
import ./wall_boxes { Refusal }

// Writes each happening, under a heading for its day.
pub type Listing { day: Int }

pub fn Listing.new() -> Listing { Listing { day: 0 } }

pub fn Listing.write(edit self, edit out: Text, diner: Diner, at: Ticks, happening: Happening) {
  match happening {
    :decoded(:accepted(_)) => return  // It's listed with its play.
    :decoded(:garbled(trains)) => {
      @begin_line(edit out, at, "garbled")
      for i, train in trains {
        if i > 0 { out.add(", ") }
        write_order(edit out, diner, train.order)
      }
    }
    :refused(order, refusal) => {
      @begin_line(edit out, at, "refused")
      write_order(edit out, diner, order)
      out.add(": {reason(refusal)}")
    }
    :played(side, orders) => {
      @begin_line(edit out, at, "playing")
      write_play(edit out, diner, at, side, orders)
    }
  }

  out.push('\n')
}

fn Listing.begin_line(edit self, edit out: Text, at: Ticks, label: Str) {
  day = at / clock.ticks_per_day + 1
  if day != @day { out.add("Day {day}\n") }
  @day = day

  out.add("  ")
  clock.write_time(edit out, at)
  out.add("  {label}  ")
}

table reason(refusal: Refusal) -> Str {
  :rotor_turning => "still sending its last order"
  :no_credit     => "no credit"
}

fn write_keys(edit out: Text, side: Size) {
  out.add_int(side / 2 + 1)
  out.push(if side % 2 == 0 { 'A' } else { 'B' })
}

fn write_order(edit out: Text, diner: Diner, order: Order) {
  write_keys(edit out, order.side)
  out.add(" from {diner.booths[order.booth]}")
}

// A wait runs from pressing the keys until the needle comes down.
fn write_play(edit out: Text, diner: Diner, at: Ticks, side: Size, orders: [Train]) {
  song = diner.songs[side]
  write_keys(edit out, side)
  out.add(" {song.title}, by {song.artist} (")
  for i, train in orders {
    if i > 0 { out.add(", ") }
    out.add("{diner.booths[train.order.booth]} waited ")
    clock.write_length(edit out, at - train.start)
  }

  out.push(')')
}

pub data Totals {
  accepted: Size = 0,
  garbled: Size = 0,
  refused: Size = 0,
  plays: Size = 0,
  total_wait: i128 = 0,
  longest_wait: Ticks = 0,
}

pub fn Totals.count(edit self, at: Ticks, happening: Happening) {
  match happening {
    :decoded(:accepted(_)) => @accepted += 1
    :decoded(:garbled(trains)) => @garbled += trains.size
    :refused(_, _) => @refused += 1
    :played(_, orders) => {
      @plays += 1
      for train in orders {
        @total_wait += at - train.start
        @longest_wait = max(@longest_wait, at - train.start)
      }
    }
  }
}

// `credits` is what each booth has left. By now every accepted order has been played.
pub fn Totals.write(self, edit out: Text, diner: Diner, entries: [Entry], credits: [Size]) {
  out.add("Totals\n  orders   {@accepted + @garbled + @refused}: ")
  out.add("{@accepted} accepted, {@garbled} garbled, {@refused} refused\n")
  merged = @accepted - @plays
  out.add(
    "  plays    {@plays}, with {merged} {if merged == 1 { "order" } else { "orders" }} merged\n"
  )
  if @accepted > 0 {
    out.add("  waits    ")
    clock.write_length(edit out, Ticks(@total_wait / @accepted))
    out.add(" on average, ")
    clock.write_length(edit out, @longest_wait)
    out.add(" at most\n")
  }

  cents = entries.sum(entry => if entry.action is :insert(coin) { coin.cents } else { 0 })
  out.add("  takings  ${cents / 100}.{(cents % 100).zero_pad(2)}\n")

  var unspent = List<Text>()
  for booth, credit in credits {
    if credit > 0 { unspent.push("{diner.booths[booth]} {credit}") }
  }

  out.add("  credit   {if unspent.is_empty() { "none left" } else { unspent.join(", ") }}\n")
}
