const song = 1000

fn rack_of(records: Size) -> Carriage { Carriage(List.filled(2 * records, song)) }

// Returns each side that's lifted by then, with the tick at which it starts to play.
fn Carriage.plays_until(edit self, until: Ticks = Int.max_value()) -> List<(Int, Ticks)> {
  var plays = List<(Int, Ticks)>()
  while @is_due(until) {
    if @step(until) is some(play) { plays.push((play.side, play.at)) }
  }

  plays
}

fn sides(plays: [(Int, Ticks)]) -> List<Int> { plays.map(play => play.0) }

test "it travels, lifts, and takes a second more to flip for a B side" {
  var carriage = rack_of(5)
  carriage.select(3, 0)
  carriage.select(4, 0)
  first = 4 * 5 + 100 + 50
  expect carriage.plays_until() == [(3, first), (4, first + song + 50 + 100 + 5 + 100)]
  expect carriage.is_parked and carriage.rack.slots == rack_of(5).rack.slots
}

test "sides play in the order of the rack, out and then back" {
  var carriage = rack_of(100)
  for side in [150, 70] { carriage.select(side, 0) }
  expect sides(carriage.plays_until(500)) == [70]
  for side in [3, 199, 69, 71] { carriage.select(side, 500) }
  expect sides(carriage.plays_until()) == [71, 150, 199, 69, 3]
}

test "it stops for a pin that goes up ahead of it, but not for one that it has just read" {
  var carriage = rack_of(10)
  carriage.select(19, 0)
  expect carriage.plays_until(25).is_empty()  // It reads pin 4 at this tick.
  for side in [4, 5] { carriage.select(side, 25) }
  expect sides(carriage.plays_until()) == [5, 19, 4]
}

test "orders for a waiting side merge, and one for the playing side doesn't" {
  var carriage = rack_of(2)
  for _ in 0..3 { carriage.select(2, 0) }
  expect sides(carriage.plays_until(500)) == [2]
  for _ in 0..3 { carriage.select(2, 500) }
  expect sides(carriage.plays_until()) == [2]
}

test "a favorite that's ordered again at every play can't hold up the far end" {
  var carriage = rack_of(10), heard = List<Int>(), now = 0
  carriage.select(19, 0)
  favorite = each(0..19)
  while not heard.has(19) {
    carriage.select(favorite, now)
    now += 50
    heard += sides(carriage.plays_until(now))
  }

  expect heard == [favorite, 19]
}
