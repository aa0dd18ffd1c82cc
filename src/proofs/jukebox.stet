// How a log's links, and what's carried between logs, stand for the ledger's lists of orders.
part of jukebox

// Whether the chains that end at `latest` have the orders that wait at each pin.
spec fn has_waiting(log: Log, latest: [Link], ledger: Ledger, from: Int, to: Int) -> Bool {
  latest.size == ledger.behind.size and every side, link in latest {
    log.is_link(link, from, to) and log.trains_at(link) == ledger.behind[side]
  }
}

// Whether the log's plays are the ledger's last ones, with the same orders.
spec fn has_answers(log: Log, ledger: Ledger) -> Bool {
  first = ledger.answers.size - log.plays.size
  first >= 0 and every i, item in log.plays {
    ledger.answers[first + i].play == item.0
      and ledger.answers[first + i].orders == log.trains_at(item.1)
  }
}

// This holds while a log is being made.
spec fn is_making(log: Log, latest: [Link], ledger: Ledger, from: Int, to: Int) -> Bool {
  log.is_linked_except(from, to)
    and has_waiting(log, latest, ledger, from, to)
    and has_answers(log, ledger)
}

// Whether the log and the ledger have gained as many plays, and have lost nothing.
spec fn adds_plays(log: Log, before: Log, ledger: Ledger, was: Ledger) -> Bool {
  follows(log, before)
    and log.orders == before.orders
    and ledger.revolution == was.revolution
    and was.answers.is_prefix_of(ledger.answers)
    and ledger.answers.size - log.plays.size == was.answers.size - before.plays.size
}

// The carriage's half leaves the wall boxes' half of a log alone.
spec fn follows(log: Log, before: Log) -> Bool {
  before.orders.is_prefix_of(log.orders)
    and log.notices == before.notices
    and log.until == before.until
    and log.cents == before.cents
}

// This holds between logs.
spec fn Owed.agrees_with(self, ledger: Ledger) -> Bool {
  @latest.size == ledger.behind.size
    and (every link in @latest { link == no_order })
    and (every side: Int { for_side(@waiting, side) == ledger.waiting_for(side) })
    and if @lifted is some((play, trains)) {
      ledger.answers.last() is some(answer) and answer.play == play and answer.orders == trains
    } else {
      true
    }
}

spec fn Owed.logged(self, ledger: Ledger) -> Int {
  ledger.answers.size - if @lifted is none { 0 } else { 1 }
}

// Each play that an order has waited through took a read of that play's pin.
spec fn counts_reads(carriage: Carriage, ledger: Ledger) -> Bool {
  every side, trains in ledger.behind {
    every train in trains {
      every pin in 0..ledger.behind.size {
        plays_after(ledger.answers, pin, train.start + ledger.revolution)
          <= carriage.reads_since(side, pin)
      }
    }
  }
}

proof fn reversed_for_side(trains: [Train], side: Int) {
  claim for_side(trains.reversed(), side) == for_side(trains, side).reversed()
}
