// Plays the tape's entries on the wall boxes, a batch at a time, and logs what comes of them.
// Within a tick the decoder acts first, and then the customers.
import ./clock { Ticks }
import ./entry { Entry, is_timeline }
import ./history { History }
import ./log { Batch, Log }
import ./pulses { Order, Press }
import ./tape { Playback, Tape }
import ./wall_boxes { WallBoxes }

pub type Customers { pub readonly playback: Playback, pub readonly booths: Booths }
  claim is_timeline(@playback.rest, @booths.boxes.rotor, @booths.boxes.now)
  claim if @have_left() {
    @playback.rest.is_empty() and @booths.history.on_wire.is_empty()
  }

pub fn Customers.new(take tape: Tape, resends: Bool = false) -> Customers {
  claim result.booths.history == History(result.booths.boxes.rotor.revolution(), resends)
  claim result.playback.rest == (old tape).entries
    and result.booths.boxes.rotor == (old tape).layout.rotor

  boxes = WallBoxes(tape.layout.rotor, resends)
  history = History(boxes.rotor.revolution(), resends)
  Customers { playback: Playback(tape), booths: Booths { boxes, history } }
}

// The last batch runs on to the end of time.
pub fn Customers.have_left(self) -> Bool { @booths.boxes.now == Ticks.max_value() }

// Serves about `count` entries. It empties `log` first, and only takes it for its memory.
pub simd fn Customers.serve(edit self, count: Size, take log: Log) -> Batch {
  // Each entry is served once, in its turn, and the log has just what came of them.
  claim @booths.history.entries + @playback.rest == old @booths.history.entries + old @playback.rest
  claim is_logged(old @booths, @booths, result.log)
  claim result.since == old @booths.boxes.now and result.log.until == @booths.boxes.now
  claim result.revolution == @booths.boxes.rotor.revolution()

  // Every batch gets further along the tape, or is the last.
  claim terminates
  claim if count > 0 {
    @have_left() or @playback.bytes_left() < (old @playback).bytes_left()
  }

  since = @booths.boxes.now
  log.clear()
  if @booths.boxes.resends { @play(count, true, edit log) } else { @play(count, false, edit log) }
  log.until = @booths.boxes.now
  Batch(log, since, @booths.boxes.rotor.revolution())
}

// `resends` repeats what the boxes know, for speed, here and in `Booths.run_until` and `step`. It's
// passed as a literal, so each kind of box gets its own copy of this loop, and boxes that don't
// resend have no second loop inside it. One copy for both kinds makes `--totals` about 3% slower.
inline fn Customers.play(edit self, count: Size, resends: Bool, edit log: Log) {
  proved require resends == @booths.boxes.resends and is_logged(@booths, @booths, log)
  claim @booths.history.entries + @playback.rest == old @booths.history.entries + old @playback.rest
  claim is_logged(old @booths, @booths, log)
  claim if count > 0 {
    @have_left() or @playback.bytes_left() < (old @playback).bytes_left()
  }

  stop = @playback.position_after(count)
  while @playback.position < stop {
    decreases @playback.bytes_left()

    entry = @playback.read() else continue
    @booths.run_until(entry.at, resends, edit log, proof_only(old @booths))
    @booths.serve(entry, edit log, proof_only(old @booths))
  }

  if @playback.is_over() {
    @booths.run_until(Ticks.max_value(), resends, edit log, proof_only(old @booths))
  }
}

// Whether the log has what has been added to the history between two states.
pub spec fn is_logged(before: Booths, after: Booths, log: Log) -> Bool {
  after.history.accepted == before.history.accepted + log.orders
    and after.history.garbled == before.history.garbled + log.garbled()
    and after.history.refused == before.history.refused + log.refused()
    and after.history.cleared == before.history.cleared + log.cleared()
    and after.history.takings() == before.history.takings() + log.cents
    and after.boxes.rotor == before.boxes.rotor
    and after.boxes.resends == before.boxes.resends
    and before.boxes.now <= after.boxes.now
    and log.plays.is_empty()
    and log.earlier.is_empty()
    and every train in log.orders { before.boxes.now < train.start + after.history.revolution }
}

// The wall boxes, and the history that they're proved to follow.
pub type Booths { pub readonly boxes: WallBoxes, pub readonly history: History }
  claim @history.revolution == @boxes.rotor.revolution() and @history.now == @boxes.now
  claim @history.on_wire == @boxes.burst()
  claim @history.resends == @boxes.resends and @history.held() == @boxes.memory.presses()
  claim every booth, credit in @boxes.credits { credit == @history.credit(booth) }

// `start` is how things stood when the log was empty.
inline fn Booths.run_until(
  edit self,
  until: Ticks,
  resends: Bool,
  edit log: Log,
  start: ProofOnly<Booths>,
) {
  proved require until >= @boxes.now and resends == @boxes.resends and is_logged(start, self, log)
  claim is_logged(start, self, log)
  claim @boxes.now == until and @history.entries == old @history.entries
  claim if until == Ticks.max_value() { @history.on_wire.is_empty() }

  loop {
    decreases until - @boxes.now

    @step(until, resends, edit log, start)
    if not resends or @boxes.now == until { return }
  }
}

// Goes as far as `until`, or as a verdict that calls another train.
inline fn Booths.step(
  edit self,
  until: Ticks,
  resends: Bool,
  edit log: Log,
  start: ProofOnly<Booths>,
) {
  proved require until >= @boxes.now and resends == @boxes.resends and is_logged(start, self, log)
  claim is_logged(start, self, log) and @history.entries == old @history.entries
  claim @boxes.now == until or (resends and old @boxes.now < @boxes.now < until)

  verdict = @boxes.run_until(until) else return @history.wait_until(until)
  @history.wait_until(@boxes.now)
  match take verdict.reading {
    :accepted(train) => {
      log.orders.push(train)
      if resends { log.add_hold(verdict.at - train.pressed_at) }
      @history.accept()
    }
    :garbled(trains) => {
      log.notices.push((verdict.at, :garbled(trains)))
      @history.garble()
    }
  }

  @history.call(proof_only(copy @boxes.burst()))
}

inline fn Booths.serve(edit self, entry: Entry, edit log: Log, start: ProofOnly<Booths>) {
  proved require entry.booth < @boxes.rotor.booths and entry.action.suits(@boxes.rotor)
  proved require entry.at == @boxes.now and is_logged(start, self, log)
  claim is_logged(start, self, log)
  claim @boxes.now == old @boxes.now and @history.entries == old @history.entries + [entry]

  // A refusal gives the true reason, and a clear says how much credit its booth lost.
  claim every item in log.notices[old log.notices.size..] {
    if item.1 is :cleared(booth, credits) {
      entry == Entry { at: item.0, booth, action: :clear }
        and credits == (old @boxes).credits[booth] - @boxes.credits[booth]
    } else {
      item.1 is :refused(order, reason) and match reason {
        :rotor_turning =>
          history.is_turning(@history.on_wire, Press { at: item.0, order }, @history.revolution)
        :already_held => any press in @boxes.memory.presses() { press.order == order }
        :no_credit => @history.credit(order.booth) == 0
        :no_spare_credit => @history.credit(order.booth) == @boxes.memory.counts[order.booth]
      }
    }
  }

  // A clear leaves only the credit that the booth's orders need, and neither starts nor stops one.
  claim if entry.action is :clear {
    @history.credit(entry.booth)
      == if @boxes.resends {
        @history.held().count(press => press.order.booth == entry.booth)
      } else {
        Int(any train in @history.on_wire {
          train.order.booth == entry.booth and entry.at < train.start + @history.revolution
        })
      }
  }

  claim if entry.action is :clear {
    @history.on_wire == old @history.on_wire and @history.held() == (old @history).held()
  }

  match entry.action {
    :insert(coin) => {
      @boxes.insert(entry.booth, coin)
      log.cents += coin.cents
      @history.insert(entry)
    }
    :select(side) => {
      press = Press { at: entry.at, order: Order { booth: entry.booth, side } }
      if @boxes.press(press.order) is some(refusal) {
        log.notices.push((entry.at, :refused(press.order, refusal)))
        @history.refuse(entry, press)
      } else {
        @history.take_order(entry, press, proof_only(@boxes.burst() != @history.on_wire))
      }
    }
    :clear => {
      credits = @boxes.clear(entry.booth)
      if credits > 0 { log.notices.push((entry.at, :cleared(entry.booth, credits))) }
      @history.clear(entry, credits)
    }
  }
}
