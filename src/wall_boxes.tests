import ./samples { first_try }

// These rotors take 31 ticks to go round.
fn two_booths(resends: Bool = false) -> WallBoxes {
  var boxes = WallBoxes(Rotor { booths: 2, slots: 3 }, resends)
  boxes.insert(0, :nickel)
  boxes.insert(1, :quarter)
  boxes
}

const first = Order { booth: 0, side: 5 }
const second = Order { booth: 1, side: 2 }

test "a credit is spent when the rotor is home" {
  var boxes = two_booths()
  expect boxes.press(first) is none
  expect boxes.run_until(30) is none and boxes.credits == [1, 6]
  expect boxes.press(first) == :rotor_turning
  expect boxes.run_until(31) == Verdict { at: 31, reading: :accepted(first_try(0, first)) }
  expect boxes.credits == [0, 6]
  expect boxes.press(first) == :no_credit
}

test "an overlap of even one tick garbles both orders, and is free" {
  var boxes = two_booths()
  delay = each(0, 1, 2, 30)
  expect boxes.press(first) is none
  expect boxes.run_until(delay) is none
  expect boxes.press(second) is none
  trains: List<Train> = [first_try(0, first), first_try(delay, second)]
  expect boxes.run_until(100) == Verdict { at: delay + 31, reading: :garbled(trains) }
  expect boxes.credits == [1, 6]
}

test "an order may start as the one before it ends" {
  var boxes = two_booths()
  expect boxes.press(first) is none
  expect boxes.run_until(31)?.reading is :accepted(_)
  expect boxes.press(second) is none
  expect boxes.run_until(62)?.reading is :accepted(_)
  expect boxes.credits == [0, 5]
}

test "a booth can use its credit again while the garbled burst goes on" {
  var boxes = two_booths()
  for (at, order) in [(0, first), (20, second), (31, first)] {
    expect boxes.run_until(at) is none
    expect boxes.press(order) is none
  }

  expect boxes.run_until(62)?.reading is :garbled([_, _, _])
  expect boxes.credits == [1, 6]
}

test "a box that resends gives the first reason that applies" {
  var boxes = two_booths(resends: true)
  other = Order { booth: 0, side: 0 }
  expect boxes.press(first) is none
  expect boxes.press(first) == :already_held and boxes.press(other) == :no_spare_credit
  expect boxes.run_until(31)?.reading is :accepted(_)
  expect boxes.press(first) == :no_credit
  boxes.insert(0, :dime)
  expect boxes.press(first) is none and boxes.press(other) is none
}

test "garbled orders are called oldest first, and cost one credit each" {
  var boxes = two_booths(resends: true)
  expect boxes.press(second) is none and boxes.press(first) is none
  expect boxes.run_until(1000)?.reading is :garbled([_, _]) and boxes.credits == [1, 6]
  for (start, order) in [(31, second), (62, first)] {
    train = Train { start, order, pressed_at: 0, attempt: 2 }
    expect boxes.run_until(1000) == Verdict { at: start + 31, reading: :accepted(train) }
  }

  expect boxes.run_until(1000) is none and boxes.credits == [0, 5]
}

test "a clear cancels its own booth's credit, and later coins count as usual" {
  resends = each(false, true)
  var boxes = two_booths(resends)
  expect boxes.clear(1) == 6 and boxes.credits == [1, 0]
  expect boxes.clear(1) == 0 and boxes.press(second) == :no_credit
  boxes.insert(1, :dime)
  expect boxes.credits == [1, 2]
}

test "a clear leaves the credit for a train that's on the wire" {
  resends = each(false, true)
  var boxes = two_booths(resends)
  expect boxes.press(second) is none and boxes.run_until(each(0, 30)) is none
  expect boxes.clear(1) == 5 and boxes.clear(1) == 0 and boxes.clear(0) == 1
  expect boxes.run_until(31)?.reading == :accepted(first_try(0, second))
  expect boxes.credits == [0, 0]
}

test "a garbled train's credit can be cleared once its own rotor is home" {
  var boxes = two_booths()
  expect boxes.press(second) is none and boxes.run_until(20) is none and boxes.press(first) is none
  expect boxes.run_until(30) is none and boxes.clear(1) == 5
  expect boxes.run_until(31) is none and boxes.clear(1) == 1 and boxes.clear(0) == 0
  expect boxes.run_until(51)?.reading is :garbled([_, _]) and boxes.credits == [1, 0]
}

test "a clear leaves a credit for each order that's held" {
  var boxes = two_booths(resends: true)
  for order in [first, second, Order { booth: 1, side: 0 }] { expect boxes.press(order) is none }

  expect boxes.run_until(1000)?.reading is :garbled([_, _])
  expect boxes.clear(1) == 4 and boxes.credits == [1, 2]
  expect boxes.press(Order { booth: 1, side: 1 }) == :no_spare_credit
  for _ in 0..3 { expect boxes.run_until(1000)?.reading is :accepted(_) }
  expect boxes.credits == [0, 0]
}
