const small = Rotor { booths: 3, slots: 3 }

fn every_order(rotor: Rotor) -> List<Order> {
  sides = 2 * rotor.slots
  List.filled_by(rotor.booths * sides, i => Order { booth: i / sides, side: i % sides })
}

fn drawing(wire: Bits, ticks: Size) -> Text {
  List.filled_by(ticks, tick => if wire.has(tick) { "|" } else { "." }).join("")
}

test "a train counts out the booth, the slot and the side" {
  var wire = Bits()
  order = Order { booth: 2, side: 9 }
  expect Rotor { booths: 4, slots: 7 }.transmit([Train { start: 77, order }], edit wire) == order
  expect drawing(wire, 36) == "|.|.|...|.|.|.|.|...|.|...|.|.|.|..."
}

test "every order of a large diner is read as it was sent" {
  rotor = Rotor { booths: 20, slots: 100 }
  var wire = Bits()
  for order in every_order(rotor) {
    expect rotor.transmit([Train { start: 0, order }], edit wire) == order
  }
}

test "any two trains that overlap are read as nothing" {
  var wire = Bits()
  for a in every_order(small) {
    for b in every_order(small).filter(order => order.booth != a.booth) {
      for delay in 0..small.revolution() {
        trains = [Train { start: 0, order: a }, Train { start: delay, order: b }]
        expect small.transmit(trains, edit wire) is none
      }
    }
  }
}

test "three booths that order the same side in step are read as nothing" {
  var wire = Bits()
  trains = List.filled_by(3, booth => Train { start: 5, order: Order { booth, side: 1 } })
  expect small.transmit(trains, edit wire) is none
}
