// The code on the wire: how a wall box's rotor spells an order, and how the decoder reads it.
//
// The rotor's wiper takes two ticks to pass each contact, and closes the wire for the first of
// them. Three contacts are dead, and those gaps split the train into four groups of pulses:
//
//     booth   slot        side  filler
//     |.|.|...|.|.|.|.|...|.|...|.|.|.|     is booth 3 ordering 5B
//
// The filler gives every train the same length, and that's what exposes an overlap. The wire is
// closed while any rotor closes it. So two trains that start at different ticks are too long
// together, and two that start at the same tick fill in at least one of each other's gaps, because
// their booths differ.
import ./clock { Ticks }

// The decoder takes a train to be over after this much silence. A gap is shorter, at three ticks.
const release_ticks = 10

// Booths and sides count from 0. Side 2n is the A side of the record in slot n, and 2n + 1 its B.
pub data Order { booth: Size, side: Size }

pub data Train { start: Ticks, order: Order }

// All of a diner's rotors are alike, with enough contacts for its booths and its rack.
pub data Rotor { booths: Size, slots: Size }

pub fn Rotor.can_send(self, order: Order) -> Bool {
  order.booth < @booths and order.side / 2 < @slots
}

// The time from a train's first pulse until the rotor is home, and the decoder has read it.
pub fn Rotor.revolution(self) -> Ticks { @last_pulse() + 1 + release_ticks }

// There's room for the most booth, slot and side pulses, three gaps, and one pulse of filler.
fn Rotor.last_pulse(self) -> Ticks { 2 * (@booths + @slots + 5) }

// The ticks of the three gaps in an order's train.
fn gaps(order: Order) -> (Ticks, Ticks, Ticks) {
  first = 2 * (order.booth + 1)
  second = first + 2 * (order.side / 2 + 2)
  (first, second, second + 2 * (order.side % 2 + 2))
}

// Whether a rotor closes the wire at this tick of its revolution.
spec fn Rotor.is_pulse(self, order: Order, tick: Int) -> Bool {
  first = 2 * (order.booth + 1)
  second = first + 2 * (order.side / 2 + 2)
  third = second + 2 * (order.side % 2 + 2)
  0 <= tick <= 2 * (@booths + @slots + 5)
    and tick % 2 == 0
    and tick != first
    and tick != second
    and tick != third
}

// The tick at which the wiper comes to a contact.
type Contact = Size where it % 2 == 0

// What's on the wire, in ticks from the first pulse of a burst. Nearly every contact of the first
// revolution gives a pulse, so it keeps just those that haven't.
type Wire { last_pulse: Ticks, gaps: [Contact?; 3] }

spec fn Wire.has_gap(self, tick: Int) -> Bool {
  @gaps[0] == tick or @gaps[1] == tick or @gaps[2] == tick
}

// Sends an order's pulses down a silent wire.
fn Rotor.send(self, order: Order) -> Wire {
  proved require @can_send(order)
  tested claim result.last_pulse == @last_pulse()
  tested claim every tick in 0..=@last_pulse() {
    result.has_gap(tick) == (tick % 2 == 0 and not @is_pulse(order, tick))
  }

  (first, second, third) = gaps(order)
  Wire { last_pulse: @last_pulse(), gaps: [first, second, third] }
}

// Adds the pulses of another train, which starts `delay` ticks into the burst.
fn Rotor.send_over(self, order: Order, delay: Size, edit wire: Wire) {
  tested claim wire.last_pulse == max(old wire.last_pulse, delay + @last_pulse())
  tested claim every tick in 0..=@last_pulse() {
    wire.has_gap(tick) == ((old wire).has_gap(tick) and not @is_pulse(order, tick - delay))
  }

  wire.last_pulse = max(wire.last_pulse, delay + @last_pulse())
  for k in 0..3 {
    if wire.gaps[k] is some(gap) and @closes_wire(order, gap - delay) { wire.gaps[k] = none }
  }
}

fn Rotor.closes_wire(self, order: Order, tick: Ticks) -> Bool {
  (first, second, third) = gaps(order)
  0 <= tick <= @last_pulse()
    and tick % 2 == 0
    and tick != first
    and tick != second
    and tick != third
}

// Counts the pulses between the gaps. It sees only the wire, and not who sent what.
fn Rotor.decode(self, wire: Wire) -> Order? {
  // One clean train is read as its order.
  tested claim every order: Order {
    if @can_send(order) and wire == @send(order) { result == order }
  }

  // An order is read only if no pulse came in one of its gaps, or after its end.
  tested claim if result is some(order) { @can_send(order) and wire == @send(order) }

  if wire.last_pulse != @last_pulse() { return none }

  (first, second, third) = (try wire.gaps[0], try wire.gaps[1], try wire.gaps[2])
  booth = first / 2 - 1
  slot = (second - first) / 2 - 2
  face = (third - second) / 2 - 2
  if not (0 <= booth < @booths and 0 <= slot < @slots and 0 <= face < 2) { return none }
  Order { booth, side: 2 * slot + face }
}

// The trains are in order of time, and no booth starts two in the same tick.
pub spec fn Rotor.is_burst(self, trains: [Train]) -> Bool {
  (every train in trains {
    train.order.booth < @booths and train.order.side / 2 < @slots
  })
    and every j in 0..trains.size {
      every i in 0..j {
        trains[i].start <= trains[j].start
          and (trains[i].start < trains[j].start or trains[i].order.booth != trains[j].order.booth)
      }
    }
}

// Sends a burst of trains, and returns what the decoder makes of them.
pub inline fn Rotor.transmit(self, trains: [Train]) -> Order? {
  proved require trains.size > 0 and @is_burst(trains)

  // A train that's alone is read as it was sent, and trains that overlap are read as nothing.
  tested claim if trains.size == 1 { result == trains[0].order } else { result is none }

  var wire = @send(trains[0].order)
  for train in trains[1..] {
    @send_over(train.order, train.start - trains[0].start, edit wire)
  }

  @decode(wire)
}
