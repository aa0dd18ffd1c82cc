// The code on the wire: how a wall box's rotor spells an order, and how the decoder reads it.
//
// The rotor's wiper takes two ticks to pass each contact, and closes the wire for the first of
// them. Three contacts are dead, and those gaps split the train into four groups of pulses:
//
//     booth   slot        side  filler
//     |.|.|...|.|.|.|.|...|.|...|.|.|.|     is booth 3 ordering 5B
//
// The filler gives every train the same length, and that's what exposes an overlap. The wire is
// closed while any rotor closes it. So two trains that start at different ticks are too long
// together, and two that start at the same tick fill in at least one of each other's gaps, because
// their booths differ.
import ./clock { Ticks }

// The decoder takes a train to be over after this much silence. A gap is shorter, at three ticks.
const release_ticks = 10

// Booths and sides count from 0. Side 2n is the A side of the record in slot n, and 2n + 1 its B.
pub data Order { booth: Size, side: Size }

// A press of the keys. However many trains carry its order, they all have this in common.
pub data Press { at: Ticks, order: Order }

// One sending of an order. Only the order goes down the wire, and the rest is for the report.
pub data Train {
  start: Ticks,
  order: Order,
  pressed_at: Ticks,
  attempt: Int = 1,  // how often the order has been on the wire, with this time
}

pub spec fn Train.press(self) -> Press { Press { at: @pressed_at, order: @order } }

// All of a diner's rotors are alike, with enough contacts for its booths and its rack.
pub data Rotor { booths: Size, slots: Size }

pub fn Rotor.can_send(self, order: Order) -> Bool {
  order.booth < @booths and order.side / 2 < @slots
}

// The time from a train's first pulse until the rotor is home, and the decoder has read it.
pub fn Rotor.revolution(self) -> Ticks {
  // It takes 40 ms for each booth and each record, and 0.42 s more.
  claim result * clock.ms_per_tick == 40 * (@booths + @slots) + 420

  @last_pulse() + 1 + release_ticks
}

// There's room for the most booth, slot and side pulses, three gaps, and one pulse of filler.
fn Rotor.last_pulse(self) -> Ticks { 2 * (@booths + @slots + 5) }

// The three dead contacts in an order's train. The wiper comes to contact n at tick 2n.
fn gaps(order: Order) -> (Int, Int, Int) {
  first = order.booth + 1
  second = first + order.side / 2 + 2
  (first, second, second + order.side % 2 + 2)
}

// Whether a rotor closes the wire at this tick of its revolution.
spec fn Rotor.is_pulse(self, order: Order, tick: Int) -> Bool {
  first = 2 * (order.booth + 1)
  second = first + 2 * (order.side / 2 + 2)
  third = second + 2 * (order.side % 2 + 2)
  0 <= tick <= 2 * (@booths + @slots + 5)
    and tick % 2 == 0
    and tick != first
    and tick != second
    and tick != third
}

// What's on the wire, from the first pulse of a burst. Nearly every contact of the first revolution
// gives a pulse, so it keeps just the three that may not have.
type Wire { last_pulse: Ticks, first_gap: Int?, second_gap: Int?, third_gap: Int? }

spec fn Wire.has_gap(self, contact: Int) -> Bool {
  @first_gap == contact or @second_gap == contact or @third_gap == contact
}

// Sends an order's pulses down a silent wire.
inline fn Rotor.send(self, order: Order) -> Wire {
  proved require @can_send(order)
  claim result.last_pulse == @last_pulse()
  claim every contact in 0..=@last_pulse() / 2 {
    result.has_gap(contact) == not @is_pulse(order, 2 * contact)
  }

  (first, second, third) = gaps(order)
  Wire { last_pulse: @last_pulse(), first_gap: first, second_gap: second, third_gap: third }
}

// Adds the pulses of another train, which starts `delay` ticks into the burst.
fn Rotor.send_over(self, order: Order, delay: Size, wire: Wire) -> Wire {
  claim result.last_pulse == max(wire.last_pulse, delay + @last_pulse())
  claim every contact in 0..=@last_pulse() / 2 {
    result.has_gap(contact) == (wire.has_gap(contact) and not @is_pulse(order, 2 * contact - delay))
  }

  Wire {
    last_pulse: max(wire.last_pulse, delay + @last_pulse()),
    first_gap: @unless_filled(wire.first_gap, order, delay),
    second_gap: @unless_filled(wire.second_gap, order, delay),
    third_gap: @unless_filled(wire.third_gap, order, delay),
  }
}

fn Rotor.unless_filled(self, gap: Int?, order: Order, delay: Size) -> Int? {
  tick = 2 * try gap - delay
  (first, second, third) = gaps(order)
  is_live = tick / 2 != first and tick / 2 != second and tick / 2 != third
  if 0 <= tick <= @last_pulse() and tick % 2 == 0 and is_live { none } else { gap }
}

// Counts the pulses between the gaps. It sees only the wire, and not who sent what.
inline fn Rotor.decode(self, wire: Wire) -> Order? {
  // One clean train is read as its order.
  claim every order: Order {
    if @can_send(order) and wire == @send(order) { result == order }
  }

  // An order is read only if no pulse came in one of its gaps, or after its end.
  claim if result is some(order) { @can_send(order) and wire == @send(order) }

  if wire.last_pulse != @last_pulse() { return none }

  (first, second, third) = (try wire.first_gap, try wire.second_gap, try wire.third_gap)
  booth = first - 1
  slot = second - first - 2
  face = third - second - 2
  if not (0 <= booth < @booths and 0 <= slot < @slots and 0 <= face < 2) { return none }
  Order { booth, side: 2 * slot + face }
}

// The trains are in order of time, and no booth starts two in the same tick.
pub spec fn Rotor.is_burst(self, trains: [Train]) -> Bool {
  (every train in trains {
    train.order.booth < @booths and train.order.side / 2 < @slots
  })
    and every j in 0..trains.size {
      every i in 0..j {
        trains[i].start <= trains[j].start
          and (trains[i].start < trains[j].start or trains[i].order.booth != trains[j].order.booth)
      }
    }
}

// Sends a burst of trains, and returns what the decoder makes of them.
pub inline fn Rotor.transmit(self, first: Train, later: [Train]) -> Order? {
  proved require @is_burst([first] + later)

  // A train that's alone is read as it was sent, and trains that overlap are read as nothing.
  claim if later.is_empty() { result == first.order } else { result is none }

  if later.is_empty() { @decode(@send(first.order)) } else { @transmit_together(first, later) }
}

fn Rotor.transmit_together(self, first: Train, later: [Train]) -> Order? {
  proved require later.size > 0 and @is_burst([first] + later)
  claim result is none

  var wire = @send(first.order)
  for at, train in later {
    // The wire has a gap only where no train so far gave a pulse, and ends with the last of them.
    invariant every contact in 0..=@last_pulse() / 2 {
      wire.has_gap(contact)
        == (not @is_pulse(first.order, 2 * contact) and every i in 0..at {
          not @is_pulse(later[i].order, 2 * contact - (later[i].start - first.start))
        })
    }

    invariant wire.last_pulse
      == @last_pulse() + if at == 0 { 0 } else { later[at - 1].start - first.start }

    wire = @send_over(train.order, train.start - first.start, wire)
  }

  // A train that starts later makes the burst too long. Otherwise the last train starts with the
  // first, and three gaps can only be left if they're the gaps of both, and so of one booth.
  spec last = later[later.size - 1]

  prove if last.start == first.start and @decode(wire) is some(order) {
    order.booth == first.order.booth and order.booth == last.order.booth
  } by {
    if @decode(wire) is some(order) {
      (a, b, c) = gaps(order)
      prove wire.has_gap(a) and wire.has_gap(b) and wire.has_gap(c)
    }
  }

  @decode(wire)
}
