import ./samples { first_try }

const small = Rotor { booths: 3, slots: 3 }

fn every_order(rotor: Rotor) -> List<Order> {
  sides = 2 * rotor.slots
  List.filled_by(rotor.booths * sides, i => Order { booth: i / sides, side: i % sides })
}

fn drawing(wire: Wire, ticks: Size) -> Text {
  List
    .filled_by(ticks, tick => {
      is_gap = [wire.first_gap, wire.second_gap, wire.third_gap].has(tick / 2)
      is_closed = tick <= wire.last_pulse and tick % 2 == 0 and not is_gap
      if is_closed { "|" } else { "." }
    })
    .join("")
}

test "a train counts out the booth, the slot and the side" {
  order = Order { booth: 2, side: 9 }
  rotor = Rotor { booths: 4, slots: 7 }
  expect rotor.transmit(first_try(77, order), []) == order
  expect drawing(rotor.send(order), 36) == "|.|.|...|.|.|.|.|...|.|...|.|.|.|..."
}

test "every order of a large diner is read as it was sent" {
  rotor = Rotor { booths: 20, slots: 100 }
  for order in every_order(rotor) { expect rotor.transmit(first_try(0, order), []) == order }
}

test "any two trains that overlap are read as nothing" {
  for a in every_order(small) {
    for b in every_order(small).filter(order => order.booth != a.booth) {
      for delay in 0..small.revolution() {
        trains = [first_try(0, a), first_try(delay, b)]
        expect small.transmit(trains[0], trains[1..]) is none
      }
    }
  }
}

test "three booths that order the same side in step are read as nothing" {
  trains = List.filled_by(3, booth => first_try(5, Order { booth, side: 1 }))
  expect small.transmit(trains[0], trains[1..]) is none
}
