// The orders that the wall boxes hold, each from its press until the decoder accepts it. Only the
// diner's oldest is ever called or accepted, so one queue serves for all of the boxes. Nothing here
// searches it, as it may be as long as the timeline.
import ./clock { Ticks }
import ./pulses { Order, Press, Train }

pub type Memory {
  pub readonly counts: List<Size>,  // of the orders that each booth's box holds
  orders: Set<Order>,
  queue: Deque<Held>,
}
  claim every press in @presses() { press.order.booth < @counts.size }
  claim every booth, count in @counts {
    count == @presses().count(press => press.order.booth == booth)
  }

  // No box holds two orders for one side.
  claim every order: Order {
    @presses().count(press => press.order == order) == Int(@orders.has(order))
  }

type Held { press: Press, attempts: Int }

// What's held, from the oldest on.
pub spec fn Memory.presses(self) -> [Press] { @queue.items().map(held => held.press) }

pub fn Memory.new(booths: Size) -> Memory {
  claim result.presses().is_empty() and result.counts.size == booths

  Memory { counts: List.filled(booths, 0), orders: Set(), queue: Deque() }
}

pub fn Memory.has(self, order: Order) -> Bool {
  claim result == any press in @presses() { press.order == order }

  // A box seldom holds anything when its keys are pressed, so this saves most lookups.
  @counts.get(order.booth) != 0 and @orders.has(order)
}

// Returns whether the order is to be sent at once, which it is if its box holds nothing else.
pub fn Memory.hold(edit self, order: Order, now: Ticks) -> Bool {
  proved require order.booth < @counts.size and not @has(order)
  claim @presses() == (old self).presses() + [Press { at: now, order }]
  claim @counts == (old @counts).with_item_at(order.booth, (old @counts)[order.booth] + 1)
  claim result == every press in (old self).presses() { press.order.booth != order.booth }

  is_sent = @counts[order.booth] == 0
  @counts[order.booth] += 1
  @orders.add(order)
  @queue.push_back(Held { press: Press { at: now, order }, attempts: Int(is_sent) })
  is_sent
}

// Returns the oldest order's next train. The order stays held, and keeps its place.
pub fn Memory.call(edit self, now: Ticks) -> Train? {
  claim @presses() == (old self).presses() and @counts == old @counts
  claim if result is some(train) {
    train.start == now and @presses().first() == train.press()
  } else {
    @presses().is_empty()
  }

  edit oldest = @queue.first() else return none
  oldest.attempts += 1
  Train {
    start: now,
    order: oldest.press.order,
    pressed_at: oldest.press.at,
    attempt: oldest.attempts,
  }
}

pub fn Memory.release_oldest(edit self) {
  proved require not @presses().is_empty()
  claim @presses() == (old self).presses()[1..] and @counts.size == old @counts.size

  order = @queue.remove(0).press.order
  @counts[order.booth] -= 1
  @orders.swap_remove(order)
}
