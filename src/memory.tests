const first = Order { booth: 1, side: 5 }
const second = Order { booth: 1, side: 2 }
const third = Order { booth: 0, side: 5 }

fn three_orders() -> Memory {
  var memory = Memory(2)
  expect memory.hold(first, 10) and not memory.hold(second, 20) and memory.hold(third, 20)
  memory
}

test "an order is held until it's released" {
  var memory = three_orders()
  expect memory.counts == [1, 2]
    and memory.has(first)
    and not memory.has(Order { booth: 0, side: 2 })
  memory.release_oldest()
  expect memory.counts == [1, 1] and not memory.has(first) and memory.has(third)
}

test "the oldest order is called, and each of its trains is counted" {
  var memory = three_orders()
  expect memory.call(100) == Train { start: 100, order: first, pressed_at: 10, attempt: 2 }
  expect memory.call(200) == Train { start: 200, order: first, pressed_at: 10, attempt: 3 }
  memory.release_oldest()
  expect memory.call(300) == Train { start: 300, order: second, pressed_at: 20, attempt: 1 }
  memory.release_oldest()
  expect memory.call(400) == Train { start: 400, order: third, pressed_at: 20, attempt: 2 }
  memory.release_oldest()
  expect memory.call(500) is none
}
