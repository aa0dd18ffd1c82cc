// What became of every coin and every press of the keys since the diner opened, and the rules that
// this has to obey. It's only for proofs: a build keeps none of it.
import ./clock { Ticks }
import ./jukebox { Entry }
import ./pulses { Train }

pub type History {
  pub readonly revolution: ProofOnly<Ticks>,
  pub readonly now: ProofOnly<Ticks>,
  pub readonly entries: ProofOnly<List<Entry>>,
  pub readonly refused: ProofOnly<List<Train>>,
  pub readonly on_wire: ProofOnly<List<Train>>,
  pub readonly accepted: ProofOnly<List<Train>>,
  pub readonly garbled: ProofOnly<List<Train>>,
}
  // Every press is refused, accepted or garbled just once, or is still on the wire. Nothing else
  // is.
  claim every train: Train {
    @entries.count(entry => is_press(entry, train))
      == @refused.count_of(train)
        + @accepted.count_of(train)
        + @garbled.count_of(train)
        + @on_wire.count_of(train)
  }

  claim have_the_wire(@accepted, @garbled, @revolution)

  // An order is garbled only if it overlaps another.
  claim every i in 0..@garbled.size { overlaps_a_neighbor(@garbled, i, @revolution) }

  // Keys are refused only while the booth's own rotor turns, or when its earlier coins are spent.
  claim every press in @refused {
    is_turning(@accepted + @garbled + @on_wire, press, @revolution)
      or is_spent(@entries, @accepted, press, @revolution)
  }

  // What has been judged is in the past.
  claim every press in @refused { press.start <= @now }
  claim every train in @accepted { is_past(train, @on_wire, @now, @revolution) }
  claim every train in @garbled { is_past(train, @on_wire, @now, @revolution) }
  claim @revolution > 0

pub spec fn is_press(entry: Entry, train: Train) -> Bool {
  entry.at == train.start
    and entry.booth == train.order.booth
    and entry.action == :select(train.order.side)
}

// An accepted order overlaps no other that was sent.
pub spec fn have_the_wire(accepted: [Train], garbled: [Train], revolution: Int) -> Bool {
  every j, train in accepted {
    (every i in 0..j { accepted[i].start + revolution <= train.start })
      and every other in garbled { not overlap(train, other, revolution) }
  }
}

spec fn overlap(a: Train, b: Train, revolution: Int) -> Bool {
  a.start < b.start + revolution and b.start < a.start + revolution
}

pub spec fn overlaps_a_neighbor(trains: [Train], i: Int, revolution: Int) -> Bool {
  (0 < i < trains.size and overlap(trains[i - 1], trains[i], revolution))
    or (0 <= i < trains.size - 1 and overlap(trains[i], trains[i + 1], revolution))
}

pub spec fn is_turning(sent: [Train], press: Train, revolution: Int) -> Bool {
  any train in sent {
    train.order.booth == press.order.booth and train.start <= press.start < train.start + revolution
  }
}

// Whether the booth has had an order accepted for each play that it bought before that tick.
pub spec fn is_spent(entries: [Entry], accepted: [Train], press: Train, revolution: Int) -> Bool {
  booth = press.order.booth
  entries.sum(entry => if entry.at < press.start { plays_bought(entry, booth) } else { 0 })
    <= accepted.count(
      train => train.order.booth == booth and train.start + revolution <= press.start
    )
}

spec fn is_past(train: Train, on_wire: [Train], now: Int, revolution: Int) -> Bool {
  train.start + revolution <= now
    and every later in on_wire { train.start + revolution <= later.start }
}

// A coin of 5, 10 or 25 cents buys 1, 2 or 6 plays.
pub spec fn plays_bought(entry: Entry, booth: Int) -> Int {
  if entry.booth != booth { return 0 }
  match entry.action {
    :insert(:nickel) => 1
    :insert(:dime) => 2
    :insert(:quarter) => 6
    :select(_) => 0
  }
}

// A booth pays for its own accepted orders, and for nothing else.
pub spec fn History.credit(self, booth: Int) -> Int {
  @entries.sum(entry => plays_bought(entry, booth))
    - @accepted.count(train => train.order.booth == booth)
}

pub spec fn History.takings(self) -> Int { @entries.sum(entry => cents_paid(entry)) }

pub spec fn cents_paid(entry: Entry) -> Int {
  match entry.action {
    :insert(:nickel) => 5
    :insert(:dime) => 10
    :insert(:quarter) => 25
    :select(_) => 0
  }
}

pub fn History.new(revolution: Ticks) -> History {
  proved require revolution > 0

  History {
    revolution: proof_only(revolution),
    now: proof_only(0),
    entries: proof_only([]),
    refused: proof_only([]),
    on_wire: proof_only([]),
    accepted: proof_only([]),
    garbled: proof_only([]),
  }
}

pub inline fn History.wait_until(edit self, until: Ticks) {
  proved require until >= @now

  @now = proof_only(until)
}

pub inline fn History.insert(edit self, entry: Entry) {
  proved require entry.at == @now and entry.action is :insert(_)

  @entries = proof_only(@entries + [entry])
}

pub inline fn History.send(edit self, entry: Entry, train: Train) {
  proved require entry.at == @now and is_press(entry, train)

  @entries = proof_only(@entries + [entry])
  @on_wire = proof_only(@on_wire + [train])
}

pub inline fn History.refuse(edit self, entry: Entry, press: Train) {
  proved require entry.at == @now and is_press(entry, press)
  proved require is_turning(@on_wire, press, @revolution) or @credit(entry.booth) <= 0

  @entries = proof_only(@entries + [entry])
  @refused = proof_only(@refused + [press])
}

pub inline fn History.accept(edit self) {
  proved require @on_wire is [train] and train.start + @revolution <= @now

  @accepted = proof_only(@accepted + @on_wire)
  @on_wire = proof_only([])
}

pub inline fn History.garble(edit self) {
  proved require every i in 0..@on_wire.size {
    overlaps_a_neighbor(@on_wire, i, @revolution) and @on_wire[i].start + @revolution <= @now
  }

  @garbled = proof_only(@garbled + @on_wire)
  @on_wire = proof_only([])
}
