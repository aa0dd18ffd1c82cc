// The rules from end to end: from the entries that were put on a tape to what the logs say.
//
// The command doesn't call this. It runs the same two stages on several cores, and src/agenda.stet
// is proved to give them the batches in the order that they get here.
import ./carriage { Play }
import ./clock { Ticks }
import ./customers { Customers }
import ./history { times_in }
import ./jukebox { Jukebox }
import ./ledger { Answer }
import ./log { Clearing, Log }
import ./pulses { Press, Train }
import ./tape { Tape }

pub data Outcome {
  accepted: List<Train> = [],
  garbled: List<Train> = [],
  refused: List<Press> = [],
  cleared: List<Clearing> = [],
  plays: List<(Play, List<Train>)> = [],  // each with the orders that it answers
  credits: List<Size> = [],
  cents: Int = 0,
}

spec fn Outcome.answers(self) -> [Answer] {
  @plays.map(item => Answer { play: item.0, orders: item.1 })
}

spec fn Outcome.presses(self) -> [Press] { @accepted.map(train => train.press()) }

// The batches have the given sizes, and one entry each after those.
pub fn play_tape(
  tape: Tape,
  lengths: [Ticks],
  batch_sizes: [Size],
  resends: Bool = false,
) -> Outcome {
  spec entries = tape.entries
  spec revolution = tape.layout.rotor.revolution()

  // Every press is refused, garbled or accepted, just once and as it was keyed. Nothing else is. If
  // the boxes resend, being garbled is never the end of it.
  claim every press: Press {
    entries.count(entry => history.is_press(entry, press))
      == result.refused.count_of(press)
        + (if resends { 0 } else { times_in(result.garbled, press) })
        + times_in(result.accepted, press)
  }

  claim resends or history.are_first_tries(result.accepted + result.garbled)

  // If the boxes resend, orders are accepted in the order of their lines, and so is each that was
  // ever garbled.
  claim if resends { history.are_in_order(result.presses(), entries) }
  claim if resends {
    every train in result.garbled { result.presses().has(train.press()) }
  }

  // Keys are refused only while the booth's own rotor turns, or when its earlier coins are spent or
  // cleared. A box that resends refuses only an order that it holds, or one beyond that credit.
  claim every press in result.refused {
    if resends {
      history.is_held(result.presses(), result.accepted, press, revolution)
        or history.is_spoken_for(entries, result.presses(), result.cleared, press)
    } else {
      history.is_turning(result.accepted + result.garbled, press, revolution)
        or history.is_spent(entries, result.accepted, result.cleared, press, revolution)
    }
  }

  // A train is accepted if it has the wire to itself, and is garbled if it doesn't.
  claim history.have_the_wire(result.accepted, result.garbled, revolution)
  claim every i in 0..result.garbled.size {
    history.overlaps_a_neighbor(result.garbled, i, revolution)
  }

  // Each play that a booth bought is counted once: it's left, spent on an accepted order, or
  // cleared.
  claim result.credits.size == tape.layout.rotor.booths
  claim every booth, left in result.credits {
    left
        + result.accepted.count(train => train.order.booth == booth)
        + result.cleared.sum(clearing => history.credits_cleared(clearing, booth))
      == entries.sum(entry => history.plays_bought(entry, booth))
  }

  // Only a booth's own clear takes its credit, and one that takes nothing isn't logged.
  claim history.were_asked_for(result.cleared, entries)

  // The logs have every cent that was paid, and no more.
  claim result.cents == entries.sum(entry => history.cents_paid(entry))

  // Each accepted order is answered by exactly one play, of its own side.
  claim every side: Int {
    ledger.answered(result.answers(), side) == ledger.for_side(result.accepted, side)
  }

  // Nothing plays unless it was ordered first, orders merge, and none is kept waiting.
  claim every answer in result.answers() { answer.was_ordered(revolution) }
  claim ledger.are_merged(result.answers(), revolution)
  claim ledger.nobody_starves(result.answers(), revolution)

  claim terminates

  var customers = Customers(tape, resends), machine = Jukebox(tape.layout.rotor, copy lengths)
  var outcome = Outcome {}, spare = Log {}, number = 0
  while not customers.have_left() {
    decreases (Int(not customers.have_left()), customers.playback.bytes_left())
    invariant customers.booths.history.entries + customers.playback.rest == entries
    invariant customers.booths.boxes.rotor == tape.layout.rotor and machine.revolution == revolution
    invariant machine.now == customers.booths.boxes.now
      and customers.booths.boxes.resends == resends
    invariant outcome.accepted == customers.booths.history.accepted
      and outcome.accepted == machine.ledger.heard
    invariant outcome.garbled == customers.booths.history.garbled
    invariant outcome.refused == customers.booths.history.refused
    invariant outcome.cleared == customers.booths.history.cleared
    invariant outcome.cents == customers.booths.history.takings()
    invariant outcome.answers() == machine.logged()

    batch = customers.serve(max(batch_sizes.get(number) else 1, 1), spare)
    outcome.accepted.extend(batch.log.orders)
    spare = machine.catch_up(batch)
    outcome.add(spare)
    number += 1
  }

  Outcome { ..outcome, credits: customers.booths.boxes.credits }
}

fn Outcome.add(edit self, log: Log) {
  proved require log.is_linked()
  claim @garbled == old @garbled + log.garbled() and @refused == old @refused + log.refused()
  claim @answers() == (old self).answers() + log.answers() and @accepted == old @accepted
  claim @cents == old @cents + log.cents and @cleared == old @cleared + log.cleared()

  @cents += log.cents
  for (play, last) in log.plays { @plays.push((play, log.chain(last))) }
  for (at, notice) in log.notices {
    match notice {
      :garbled(trains) => @garbled.extend(trains)
      :refused(order, _) => @refused.push(Press { at, order })
      :cleared(booth, credits) => @cleared.push(Clearing { at, booth, credits })
    }
  }
}
