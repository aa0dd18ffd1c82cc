// The code on the wire: how a wall box's rotor spells an order, and how the decoder reads it.
//
// The rotor's wiper takes two ticks to pass each contact, and closes the wire for the first of
// them. Three contacts are dead, and those gaps split the train into four groups of pulses:
//
//     booth   slot        side  filler
//     |.|.|...|.|.|.|.|...|.|...|.|.|.|     is booth 3 ordering 5B
//
// The filler gives every train the same length, and that's what exposes an overlap. The wire is
// closed while any rotor closes it. So two trains that start at different ticks are too long
// together, and two that start at the same tick fill in at least one of each other's gaps, because
// their booths differ.
import ./bits { Bits }
import ./clock { Ticks }

// The decoder takes a train to be over after this much silence. A gap is shorter, at three ticks.
const release_ticks = 10

// Booths and sides count from 0. Side 2n is the A side of the record in slot n, and 2n + 1 its B.
pub data Order { booth: Size, side: Size }

pub data Train { start: Ticks, order: Order }

// All of a diner's rotors are alike, with enough contacts for its booths and its rack.
pub data Rotor { booths: Size, slots: Size }

pub fn Rotor.can_send(self, order: Order) -> Bool {
  order.booth < @booths and order.side / 2 < @slots
}

// The time from a train's first pulse until the rotor is home, and the decoder has read it.
pub fn Rotor.revolution(self) -> Ticks { @last_pulse() + 1 + release_ticks }

// There's room for the most booth, slot and side pulses, three gaps, and one pulse of filler.
fn Rotor.last_pulse(self) -> Ticks { 2 * (@booths + @slots + 5) }

// The ticks of the three gaps in an order's train.
fn gaps(order: Order) -> (Ticks, Ticks, Ticks) {
  first = 2 * (order.booth + 1)
  second = first + 2 * (order.side / 2 + 2)
  (first, second, second + 2 * (order.side % 2 + 2))
}

// Whether a rotor closes the wire at this tick of its revolution.
spec fn Rotor.is_pulse(self, order: Order, tick: Int) -> Bool {
  first = 2 * (order.booth + 1)
  second = first + 2 * (order.side / 2 + 2)
  third = second + 2 * (order.side % 2 + 2)
  0 <= tick <= 2 * (@booths + @slots + 5)
    and tick % 2 == 0
    and tick != first
    and tick != second
    and tick != third
}

// Adds an order's pulses to whatever is on the wire.
fn Rotor.send(self, order: Order, start: Size, edit wire: Bits) {
  proved require @can_send(order) and wire.fits(start + @last_pulse() + 1)
  claim every size: Int { wire.fits(size) == (old wire).fits(size) }
  claim every tick: Int {
    wire.has(tick) == ((old wire).has(tick) or @is_pulse(order, tick - start))
  }

  (first, second, third) = gaps(order)
  wire.set_alternate(start, start + first)
  wire.set_alternate(start + first + 2, start + second)
  wire.set_alternate(start + second + 2, start + third)
  wire.set_alternate(start + third + 2, start + @last_pulse() + 1)
}

// Counts the pulses between the gaps. It sees only the wire, and not who sent what.
fn Rotor.decode(self, wire: Bits) -> Order? {
  // One clean train is read as its order.
  claim every order: Order {
    if @can_send(order) and (every tick: Int { wire.has(tick) == @is_pulse(order, tick) }) {
      result == order
    }
  } by {
    @gaps_are_found(order, wire)
  }

  // An order is read only if no pulse came in one of its gaps, or after its end.
  claim if result is some(order) {
    every tick: Int {
      if wire.has(tick) {
        tick <= @last_pulse() and (tick % 2 == 1 or @is_pulse(order, tick))
      }
    }
  }

  if wire.next_set(@last_pulse() + 1) is not none { return none }

  first = wire.next_clear_even(0)
  second = wire.next_clear_even(first + 2)
  third = wire.next_clear_even(second + 2)
  booth = first / 2 - 1
  slot = (second - first) / 2 - 2
  face = (third - second) / 2 - 2
  if not (0 <= booth < @booths and 0 <= slot < @slots and 0 <= face < 2) { return none }
  Order { booth, side: 2 * slot + face }
}

// On a wire with one clean train, the decoder's three searches stop at that train's gaps.
proof fn Rotor.gaps_are_found(self, order: Order, wire: Bits) {
  require @can_send(order), every tick: Int { wire.has(tick) == @is_pulse(order, tick) }
  claim wire.next_clear_even(0) == gaps(order).0
  claim wire.next_clear_even(gaps(order).0 + 2) == gaps(order).1
  claim wire.next_clear_even(gaps(order).1 + 2) == gaps(order).2

  (first, second, third) = gaps(order)
  @finds_gap(order, wire, 0, first)
  @finds_gap(order, wire, first + 2, second)
  @finds_gap(order, wire, second + 2, third)
}

proof fn Rotor.finds_gap(self, order: Order, wire: Bits, from: Size, gap: Int) {
  require every tick: Int { wire.has(tick) == @is_pulse(order, tick) }
  require from <= gap and from % 2 == 0 and gap % 2 == 0 and not @is_pulse(order, gap)
  require every tick in from..gap { tick % 2 == 1 or @is_pulse(order, tick) }
  claim wire.next_clear_even(from) == gap
}

// The trains are in order of time, and no booth starts two in the same tick.
pub spec fn Rotor.is_burst(self, trains: [Train]) -> Bool {
  (every train in trains {
    train.order.booth < @booths and train.order.side / 2 < @slots
  })
    and every j in 0..trains.size {
      every i in 0..j {
        trains[i].start <= trains[j].start
          and (trains[i].start < trains[j].start or trains[i].order.booth != trains[j].order.booth)
      }
    }
}

// Sends a burst of trains, and returns what the decoder makes of them. `wire` is left with their
// pulses, from the tick of the first.
pub fn Rotor.transmit(self, trains: [Train], edit wire: Bits) -> Order? {
  proved require trains.size > 0 and @is_burst(trains)

  // A train that's alone is read as it was sent, and trains that overlap are read as nothing.
  claim if trains.size == 1 { result == trains[0].order } else { result is none }

  origin = trains[0].start
  wire.reset(trains[trains.size - 1].start - origin + @revolution())
  for at, train in trains {
    invariant every tick: Int {
      wire.has(tick) == any i in 0..at {
        @is_pulse(trains[i].order, tick - (trains[i].start - origin))
      }
    }

    @send(train.order, train.start - origin, edit wire)
  }

  // A train that starts later makes the burst too long.
  spec last = trains[trains.size - 1]
  prove wire.has(last.start - origin + @last_pulse())

  // Otherwise the last train starts with the first, and the wire has the pulses of both.
  prove every tick: Int {
    if @is_pulse(trains[0].order, tick) { wire.has(tick) }
  }

  prove every tick: Int {
    if last.start == origin and @is_pulse(last.order, tick) { wire.has(tick) }
  }

  @decode(wire)
}
