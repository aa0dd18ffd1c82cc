// The booths' wall boxes and the wire that they share. A box holds its booth's credit, and only
// spends it when the decoder reads that booth's number. Clearing a box cancels what no order needs.
//
// Boxes that resend also hold each order until it's accepted. Every verdict calls the oldest, so
// the wire is never silent while one is held, and only the oldest can have it to itself.
import ./clock { Ticks }
import ./memory { Memory }
import ./pulses { Order, Press, Rotor, Train }

pub table Coin | cents: Size | credits: Size {
  nickel       | 5           | 1
  dime         | 10          | 2
  quarter      | 25          | 6
}

// Why a box ignores its keys.
pub type Refusal = rotor_turning | already_held | no_credit | no_spare_credit

pub type Reading = accepted(Train) | garbled(List<Train>)

// What the decoder made of a burst of trains, when the wire fell silent.
pub data Verdict { at: Ticks, reading: Reading }

// What the rotors are sending.
type Traffic {
  home_at: List<Ticks>,  // when each booth's rotor ends its latest revolution
  revolution: Ticks,
  silent_at: Ticks?,   // when the burst on the wire will be over, if there is one
  first: Train,        // of that burst
  later: List<Train>,  // the rest of it
}

// A train joins any burst that's on the wire, and keeps its own box busy for one revolution.
inline fn Traffic.start(edit self, train: Train) {
  if @silent_at is none { @first = train } else { @later.push(train) }
  end = train.start + @revolution
  @home_at[train.order.booth] = end
  @silent_at = end
}

pub type WallBoxes {
  pub readonly rotor: Rotor,
  pub readonly resends: Bool,
  pub readonly now: Ticks,
  pub readonly credits: List<Size>,
  pub readonly memory: Memory,
  traffic: Traffic,
}
  claim @traffic.revolution == @rotor.revolution()
  claim if @traffic.silent_at is some(at) {
    at == (@traffic.later.last() else @traffic.first).start + @traffic.revolution
  } else {
    @traffic.later.is_empty()
  }
  claim @credits.size == @rotor.booths and @traffic.home_at.size == @rotor.booths
  claim @rotor.is_burst(@burst())

  // Nobody orders without credit, and it stays for as long as the order is being sent or is held.
  claim every train in @burst() {
    if @resends or @now < @traffic.home_at[train.order.booth] { @credits[train.order.booth] > 0 }
  }
  claim every train in @burst() {
    train.start <= @now and train.start + @traffic.revolution <= @traffic.home_at[train.order.booth]
  }

  // Each train in the burst began before the one ahead of it was over, and the last isn't over yet.
  claim every i in 1..@burst().size {
    @burst()[i].start < @burst()[i - 1].start + @rotor.revolution()
  }
  claim if @burst().last() is some(last) { @now < last.start + @rotor.revolution() }

  // No rotor turns while the wire is silent, or goes on turning after the burst's last one is home.
  claim every home in @traffic.home_at { home <= (@traffic.silent_at else @now) }
  claim every booth, home in @traffic.home_at {
    home <= @now or any train in @burst() {
      train.order.booth == booth and home == train.start + @traffic.revolution
    }
  }
  claim if @burst().last() is some(last) {
    @traffic.home_at[last.order.booth] == last.start + @rotor.revolution()
  }

  claim @memory.counts.size == @rotor.booths
  claim every press in @memory.presses() { @rotor.can_send(press.order) and press.at <= @now }

  // A box never holds more orders than its booth has credits.
  claim every booth, count in @memory.counts { count <= @credits[booth] }

  // The wire is busy just while an order is held, and each burst begins with the oldest.
  claim if @resends and @burst().first() is some(first) {
    @memory.presses().first() == first.press()
  } else {
    @memory.presses().is_empty()
  }

  // An order is still held while it's on the wire.
  claim if @resends {
    every train in @burst() { @memory.presses().has(train.press()) }
  }

// The trains since the wire was last silent.
pub spec fn WallBoxes.burst(self) -> [Train] {
  if @traffic.silent_at is none { [] } else { [@traffic.first] + @traffic.later }
}

pub fn WallBoxes.new(rotor: Rotor, resends: Bool = false) -> WallBoxes {
  WallBoxes {
    rotor,
    resends,
    now: 0,
    credits: List.filled(rotor.booths, 0),
    memory: Memory(rotor.booths),
    traffic: Traffic {
      home_at: List.filled(rotor.booths, 0),
      revolution: rotor.revolution(),
      silent_at: none,
      first: Train { start: 0, order: Order { booth: 0, side: 0 }, pressed_at: 0 },
      later: [],
    },
  }
}

pub fn WallBoxes.insert(edit self, booth: Size, coin: Coin) {
  proved require booth < @credits.size
  claim @burst() == (old self).burst()
    and @now == old @now
    and @traffic.home_at == old @traffic.home_at
  claim every i in 0..@credits.size {
    @credits[i] == (old @credits)[i] + if i == booth { coin.credits } else { 0 }
  }

  @credits[booth] += coin.credits
}

// Cancels a booth's unused credit, and returns how much that was.
pub fn WallBoxes.clear(edit self, booth: Size) -> Size {
  proved require booth < @credits.size
  claim @burst() == (old self).burst()
    and @now == old @now
    and @traffic.home_at == old @traffic.home_at
  claim @memory.presses() == (old @memory).presses()

  // It takes just what it returns, and from that booth alone.
  claim every i in 0..@credits.size {
    @credits[i] == (old @credits)[i] - if i == booth { result } else { 0 }
  }

  // All that's left is a credit for each order that the box holds, or for the one that it's
  // sending.
  claim @credits[booth]
    == if @resends {
      @memory.presses().count(press => press.order.booth == booth)
    } else {
      Int(@now < @traffic.home_at[booth])
    }

  in_use = if @resends { @memory.counts[booth] } else { Int(@now < @traffic.home_at[booth]) }
  unused = @credits[booth] - in_use
  @credits[booth] = in_use
  unused
}

inline fn WallBoxes.refusal(self, order: Order) -> Refusal? {
  proved require @rotor.can_send(order)

  if not @resends and @now < @traffic.home_at[order.booth] { return :rotor_turning }
  if @resends and @memory.has(order) { return :already_held }
  if @credits[order.booth] == 0 { return :no_credit }
  if @resends and @memory.counts[order.booth] == @credits[order.booth] { return :no_spare_credit }
  none
}

// Takes an order, unless the box refuses. Its rotor starts at once, unless it holds an older one.
pub inline fn WallBoxes.press(edit self, order: Order) -> Refusal? {
  proved require @rotor.can_send(order)
  claim @credits == old @credits and @now == old @now
  spec held = (old @memory).presses()
  spec is_turning = old @now < (old @traffic.home_at)[order.booth]
  spec is_repeat = any other in held { other.order == order }
  spec holding = held.count(other => other.order.booth == order.booth)
  spec credit = (old @credits)[order.booth]

  // It refuses for the first reason that applies. A box that doesn't resend holds nothing.
  claim (result is none) == ((@resends or not is_turning) and not is_repeat and credit > holding)
  claim (result == :rotor_turning) == (not @resends and is_turning)
  claim (result == :already_held) == is_repeat
  claim (result == :no_spare_credit) == (not is_repeat and 0 < credit and credit == holding)

  // A press that's refused changes nothing. A train keeps its own box busy for one revolution.
  claim if result is not none { identical(self, old self) }
  claim @memory.presses()
    == held + if @resends and result is none { [Press { at: @now, order }] } else { [] }
  claim if result is none and holding == 0 {
    not is_turning
      and @burst() == (old self).burst() + [Train { start: @now, order, pressed_at: @now }]
      and @traffic.home_at
        == (old @traffic.home_at).with_item_at(order.booth, @now + @rotor.revolution())
  } else {
    @burst() == (old self).burst() and @traffic.home_at == old @traffic.home_at
  }

  prove if @resends and holding == 0 { not is_turning } by {
    prove every train in @burst() { train.order.booth != order.booth } by {
      prove held.has(train.press())
    }
  }

  if @refusal(order) is some(reason) { return reason }
  if @resends and not @memory.hold(order, @now) { return none }
  @traffic.start(Train { start: @now, order, pressed_at: @now })
  none
}

// Turns the rotors up to and including a tick, and returns the first verdict. If that calls another
// train, they stop there, and have to be run again.
pub inline fn WallBoxes.run_until(edit self, until: Ticks) -> Verdict? {
  proved require until >= @now
  claim @now == if result is some(verdict) and not @burst().is_empty() { verdict.at } else { until }

  // A burst is judged when its last rotor is home, and no sooner.
  claim (result is not none)
    == ((old self).burst().last() is some(last) and last.start + @rotor.revolution() <= until)
  claim if result is some(verdict) { verdict.at == (old @traffic.home_at).max() }
  claim if result is some(verdict) {
    (old self).burst().last() is some(last) and verdict.at == last.start + @rotor.revolution()
  }

  claim if result is none {
    @burst() == (old self).burst()
      and @credits == old @credits
      and @traffic.home_at == old @traffic.home_at
  }

  // An order is let go only when it's accepted. Each verdict calls the oldest that's left, at once.
  claim @memory.presses()
    == (old @memory).presses()[Int(@resends and result?.reading is :accepted(_))..]
  claim if result is some(verdict) {
    if @memory.presses().first() is some(oldest) {
      @burst() is [called]
        and called.press() == oldest
        and called.start == verdict.at
        and @traffic.home_at
          == (old @traffic.home_at).with_item_at(oldest.order.booth, @now + @rotor.revolution())
    } else {
      @burst().is_empty() and @traffic.home_at == old @traffic.home_at
    }
  }

  // Trains that overlap select nothing, and spend nothing.
  claim if result is some(verdict) and (old self).burst().size > 1 {
    verdict.reading is :garbled(trains)
      and trains == (old self).burst()
      and @credits == old @credits
  }

  // A lone train selects what was pressed, and costs that booth alone one credit.
  claim if result is some(verdict) and (old self).burst() is [train] {
    verdict.reading == :accepted(train) and every i in 0..@credits.size {
      @credits[i] == (old @credits)[i] - if i == train.order.booth { 1 } else { 0 }
    }
  }

  @now = until
  at = try @traffic.silent_at
  if until < at { return none }

  @traffic.silent_at = none
  reading: Reading = if @rotor.transmit(@traffic.first, @traffic.later) is some(order) {
    @credits[order.booth] -= 1
    if @resends { @memory.release_oldest() }
    :accepted(Train { ..@traffic.first, order })
  } else {
    trains = [@traffic.first] + @traffic.later
    @traffic.later.clear()
    :garbled(trains)
  }

  if @resends and @memory.call(at) is some(train) {
    @now = at
    @traffic.start(train)
  }

  Verdict { at, reading }
}
