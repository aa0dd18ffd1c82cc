// What became of every coin and every press of the keys since the diner opened, and the rules that
// this has to obey. It's only for proofs: a build keeps none of it.
import ./clock { Ticks }
import ./entry { Entry }
import ./log { Clearing }
import ./pulses { Press, Train }

pub type History {
  pub readonly revolution: ProofOnly<Ticks>,
  pub readonly resends: ProofOnly<Bool>,
  pub readonly now: ProofOnly<Ticks>,
  pub readonly entries: ProofOnly<List<Entry>>,
  pub readonly refused: ProofOnly<List<Press>>,
  pub readonly taken: ProofOnly<List<Press>>,
  pub readonly on_wire: ProofOnly<List<Train>>,
  pub readonly accepted: ProofOnly<List<Train>>,
  pub readonly garbled: ProofOnly<List<Train>>,
  pub readonly cleared: ProofOnly<List<Clearing>>,
}
  // Every press is refused or taken just once, in its turn. Nothing else is.
  claim every press: Press {
    @entries.count(entry => is_press(entry, press))
      == @refused.count_of(press) + @taken.count_of(press)
  }
  claim are_in_order(@taken, @entries)

  // Boxes that don't resend start one train for each order, as they take it.
  claim if not @resends {
    every press: Press {
      @taken.count_of(press)
        == times_in(@accepted, press) + times_in(@garbled, press) + times_in(@on_wire, press)
    }
  }
  claim if not @resends {
    are_first_tries(@accepted) and are_first_tries(@garbled) and are_first_tries(@on_wire)
  }

  // Boxes that do resend have their orders accepted as they were taken, and send no others.
  claim if @resends { @accepted.map(train => train.press()).is_prefix_of(@taken) }
  claim every train in @garbled { @taken.has(train.press()) }
  claim every train in @on_wire { @taken.has(train.press()) }

  claim have_the_wire(@accepted, @garbled, @revolution)

  // An order is garbled only if it overlaps another.
  claim every i in 0..@garbled.size { overlaps_a_neighbor(@garbled, i, @revolution) }

  claim were_asked_for(@cleared, @entries)

  // Keys are refused only while the booth's own rotor turns, or when its earlier coins are spent or
  // cleared.
  claim if not @resends {
    every press in @refused {
      is_turning(@accepted + @garbled + @on_wire, press, @revolution)
        or is_spent(@entries, @accepted, @cleared, press, @revolution)
    }
  }

  // A box that resends refuses only an order that it holds, or one beyond what it has been paid
  // for.
  claim if @resends {
    every press in @refused {
      is_held(@taken, @accepted, press, @revolution)
        or is_spoken_for(@entries, @taken, @cleared, press)
    }
  }

  // What has been judged is in the past.
  claim every press in @refused { press.at <= @now }
  claim every press in @taken { press.at <= @now }
  claim every clearing in @cleared { clearing.at <= @now }
  claim every train in @accepted { is_past(train, @on_wire, @now, @revolution) }
  claim every train in @garbled { is_past(train, @on_wire, @now, @revolution) }
  claim @revolution > 0

pub spec fn is_press(entry: Entry, press: Press) -> Bool {
  entry.at == press.at
    and entry.booth == press.order.booth
    and entry.action == :select(press.order.side)
}

pub spec fn times_in(trains: [Train], press: Press) -> Int {
  trains.count(train => train.press() == press)
}

pub spec fn are_first_tries(trains: [Train]) -> Bool {
  every train in trains { train.start == train.pressed_at and train.attempt == 1 }
}

// Whether each press has an entry of its own, which comes after that of the press before.
pub spec fn are_in_order(presses: [Press], entries: [Entry]) -> Bool {
  press = presses.last() else return true
  entry = entries.last() else return false
  earlier = entries[..entries.size - 1]
  are_in_order(presses, earlier)
    or (is_press(entry, press) and are_in_order(presses[..presses.size - 1], earlier))
}

// An accepted order overlaps no other that was sent.
pub spec fn have_the_wire(accepted: [Train], garbled: [Train], revolution: Int) -> Bool {
  every j, train in accepted {
    (every i in 0..j { accepted[i].start + revolution <= train.start })
      and every other in garbled { not overlap(train, other, revolution) }
  }
}

spec fn overlap(a: Train, b: Train, revolution: Int) -> Bool {
  a.start < b.start + revolution and b.start < a.start + revolution
}

pub spec fn overlaps_a_neighbor(trains: [Train], i: Int, revolution: Int) -> Bool {
  (0 < i < trains.size and overlap(trains[i - 1], trains[i], revolution))
    or (0 <= i < trains.size - 1 and overlap(trains[i], trains[i + 1], revolution))
}

pub spec fn is_turning(sent: [Train], press: Press, revolution: Int) -> Bool {
  any train in sent {
    train.order.booth == press.order.booth and train.start <= press.at < train.start + revolution
  }
}

// Whether each clearing cancelled something, and came of a clear at that booth in that tick.
pub spec fn were_asked_for(cleared: [Clearing], entries: [Entry]) -> Bool {
  every clearing in cleared {
    clearing.credits > 0
      and entries.has(Entry { at: clearing.at, booth: clearing.booth, action: :clear })
  }
}

pub spec fn credits_cleared(clearing: Clearing, booth: Int) -> Int {
  if clearing.booth == booth { clearing.credits } else { 0 }
}

spec fn cleared_by(cleared: [Clearing], booth: Int, tick: Int) -> Int {
  cleared.sum(clearing => if clearing.at <= tick { credits_cleared(clearing, booth) } else { 0 })
}

// Whether each play that the booth bought before that tick has gone on an accepted order, or has
// been cleared.
pub spec fn is_spent(
  entries: [Entry],
  accepted: [Train],
  cleared: [Clearing],
  press: Press,
  revolution: Int,
) -> Bool {
  booth = press.order.booth
  entries.sum(entry => if entry.at < press.at { plays_bought(entry, booth) } else { 0 })
    <= cleared_by(cleared, booth, press.at)
      + accepted.count(train => train.order.booth == booth and train.start + revolution <= press.at)
}

// Whether the same order had been taken by that tick, and not yet accepted.
pub spec fn is_held(taken: [Press], accepted: [Train], press: Press, revolution: Int) -> Bool {
  any i in 0..taken.size {
    taken[i].order == press.order
      and taken[i].at <= press.at
      and (i >= accepted.size or press.at < accepted[i].start + revolution)
  }
}

// Whether the box has taken an order for each play that its booth bought before that tick, apart
// from those that have been cleared.
pub spec fn is_spoken_for(
  entries: [Entry],
  taken: [Press],
  cleared: [Clearing],
  press: Press,
) -> Bool {
  booth = press.order.booth
  entries.sum(entry => if entry.at < press.at { plays_bought(entry, booth) } else { 0 })
    <= cleared_by(cleared, booth, press.at)
      + taken.count(other => other.order.booth == booth and other.at <= press.at)
}

spec fn is_past(train: Train, on_wire: [Train], now: Int, revolution: Int) -> Bool {
  train.start + revolution <= now
    and every later in on_wire { train.start + revolution <= later.start }
}

// A coin of 5, 10 or 25 cents buys 1, 2 or 6 plays.
pub spec fn plays_bought(entry: Entry, booth: Int) -> Int {
  if entry.booth != booth { return 0 }
  match entry.action {
    :insert(:nickel) => 1
    :insert(:dime) => 2
    :insert(:quarter) => 6
    :select(_) | :clear => 0
  }
}

// A booth pays for its own accepted orders, and loses nothing else but what it has had cleared.
pub spec fn History.credit(self, booth: Int) -> Int {
  @entries.sum(entry => plays_bought(entry, booth))
    - @accepted.count(train => train.order.booth == booth)
    - @cleared.sum(clearing => credits_cleared(clearing, booth))
}

// The orders that have been taken and not yet accepted, from the oldest on.
pub spec fn History.held(self) -> [Press] {
  if @resends { @taken[min(@accepted.size, @taken.size)..] } else { [] }
}

pub spec fn History.takings(self) -> Int { @entries.sum(entry => cents_paid(entry)) }

pub spec fn cents_paid(entry: Entry) -> Int {
  match entry.action {
    :insert(:nickel) => 5
    :insert(:dime) => 10
    :insert(:quarter) => 25
    :select(_) | :clear => 0
  }
}

pub fn History.new(revolution: Ticks, resends: Bool) -> History {
  proved require revolution > 0

  History {
    revolution: proof_only(revolution),
    resends: proof_only(resends),
    now: proof_only(0),
    entries: proof_only([]),
    refused: proof_only([]),
    taken: proof_only([]),
    on_wire: proof_only([]),
    accepted: proof_only([]),
    garbled: proof_only([]),
    cleared: proof_only([]),
  }
}

pub inline fn History.wait_until(edit self, until: Ticks) {
  proved require until >= @now

  @now = proof_only(until)
}

pub inline fn History.insert(edit self, entry: Entry) {
  proved require entry.at == @now and entry.action is :insert(_)

  @entries = proof_only(@entries + [entry])
}

pub inline fn History.clear(edit self, entry: Entry, credits: Size) {
  proved require entry.at == @now and entry.action is :clear

  spec clearing = Clearing { at: entry.at, booth: entry.booth, credits }
  @entries = proof_only(@entries + [entry])
  @cleared = proof_only(@cleared + if credits > 0 { [clearing] } else { [] })
}

// The order's first train starts now if `is_sent`. Otherwise it waits to be called.
pub inline fn History.take_order(edit self, entry: Entry, press: Press, is_sent: ProofOnly<Bool>) {
  proved require entry.at == @now and is_press(entry, press)
  proved require is_sent or @resends

  spec train = Train { start: press.at, order: press.order, pressed_at: press.at }
  @entries = proof_only(@entries + [entry])
  @taken = proof_only(@taken + [press])
  @on_wire = proof_only(@on_wire + if is_sent { [train] } else { [] })
}

// `trains` has the one that a verdict called, if it called any.
pub inline fn History.call(edit self, trains: ProofOnly<List<Train>>) {
  proved require @on_wire.is_empty()
  proved require every train in trains { train.start == @now and @held().has(train.press()) }

  @on_wire = trains
}

pub inline fn History.refuse(edit self, entry: Entry, press: Press) {
  proved require entry.at == @now and is_press(entry, press)
  proved require if @resends {
    (any other in @held() { other.order == press.order })
      or @credit(entry.booth) <= @held().count(other => other.order.booth == entry.booth)
  } else {
    is_turning(@on_wire, press, @revolution) or @credit(entry.booth) <= 0
  }

  // Each order that the box has taken has either been paid for, or is still held.
  spec booth = entry.booth
  prove if @resends { @taken == @accepted.map(train => train.press()) + @held() }
  prove if @resends {
    @taken.count(other => other.order.booth == booth)
      == @accepted.count(train => train.order.booth == booth)
        + @held().count(other => other.order.booth == booth)
  }

  prove @taken.count(other => other.order.booth == booth and other.at <= press.at)
    == @taken.count(other => other.order.booth == booth)
  prove @entries.sum(coin => if coin.at < press.at { plays_bought(coin, booth) } else { 0 })
    <= @entries.sum(coin => plays_bought(coin, booth))
  prove cleared_by(@cleared, booth, press.at)
    == @cleared.sum(clearing => credits_cleared(clearing, booth))
  prove if @resends {
    is_held(@taken, @accepted, press, @revolution)
      or is_spoken_for(@entries, @taken, @cleared, press)
  }

  @entries = proof_only(@entries + [entry])
  @refused = proof_only(@refused + [press])
}

pub inline fn History.accept(edit self) {
  proved require @on_wire is [train] and train.start + @revolution <= @now
  proved require if @resends { @held().first() == @on_wire[0].press() }
  proved require every press in @refused { press.at < @on_wire[0].start + @revolution }

  @accepted = proof_only(@accepted + @on_wire)
  @on_wire = proof_only([])
}

pub inline fn History.garble(edit self) {
  proved require every i in 0..@on_wire.size {
    overlaps_a_neighbor(@on_wire, i, @revolution) and @on_wire[i].start + @revolution <= @now
  }

  @garbled = proof_only(@garbled + @on_wire)
  @on_wire = proof_only([])
}
