// How a log's links, and what's carried between logs, stand for the ledger's lists of orders.
part of jukebox

// Whether a link is `no_order`, or leads to an order. Those in `from..to` aren't in a chain yet.
spec fn Log.is_link(self, link: Int, from: Int, to: Int) -> Bool {
  no_order <= link < @orders.size and not (from <= link < to)
}

spec fn Log.is_linked_except(self, from: Int, to: Int) -> Bool {
  @earlier.size == @orders.size
    and @chains.size == @orders.size
    and 0 <= from <= to <= @orders.size
    and (every link in 0..@orders.size {
      from <= link < to
        or (@is_link(@earlier[link], from, to)
          and @chains[link] == @trains_at(@earlier[link]) + [@orders[link]])
    })
    and every item in @plays { @is_link(item.1, from, to) }
}

// Whether the chains that end at `latest` have the orders that wait at each pin.
spec fn Log.has_waiting(self, latest: [Link], ledger: Ledger, from: Int, to: Int) -> Bool {
  latest.size == ledger.behind.size and every side, link in latest {
    @is_link(link, from, to) and @trains_at(link) == ledger.behind[side]
  }
}

// Whether the log's plays are the ledger's last ones, with the same orders.
spec fn Log.has_answers(self, ledger: Ledger) -> Bool {
  first = ledger.answers.size - @plays.size
  first >= 0 and every i, item in @plays {
    ledger.answers[first + i].play == item.0
      and ledger.answers[first + i].orders == @trains_at(item.1)
  }
}

// This holds while a log is being made.
spec fn Log.is_making(self, latest: [Link], ledger: Ledger, from: Int, to: Int) -> Bool {
  @is_linked_except(from, to) and @has_waiting(latest, ledger, from, to) and @has_answers(ledger)
}

// Whether the log and the ledger have gained as many plays, and have lost nothing.
spec fn Log.adds_plays(self, before: Log, ledger: Ledger, was: Ledger) -> Bool {
  @follows(before)
    and @orders == before.orders
    and ledger.delay == was.delay
    and was.answers.is_prefix_of(ledger.answers)
    and ledger.answers.size - @plays.size == was.answers.size - before.plays.size
}

// The carriage's half leaves the wall boxes' half of a log alone.
spec fn Log.follows(self, before: Log) -> Bool {
  before.orders.is_prefix_of(@orders)
    and @mishaps == before.mishaps
    and @until == before.until
    and @cents == before.cents
}

// This holds between logs.
spec fn Owed.agrees_with(self, ledger: Ledger) -> Bool {
  @latest.size == ledger.behind.size
    and (every link in @latest { link == no_order })
    and (every side: Int { for_side(@waiting, side) == ledger.waiting_for(side) })
    and if @lifted is some((play, trains)) {
      ledger.answers.last() is some(answer) and answer.play == play and answer.orders == trains
    } else {
      true
    }
}

spec fn Owed.logged(self, ledger: Ledger) -> Int {
  ledger.answers.size - if @lifted is none { 0 } else { 1 }
}

// Each play that an order has waited through took a read of that play's pin.
spec fn counts_reads(carriage: Carriage, ledger: Ledger) -> Bool {
  every side, trains in ledger.behind {
    every train in trains {
      every pin in 0..ledger.behind.size {
        plays_after(ledger.answers, pin, train.start + ledger.delay)
          <= carriage.reads_since(side, pin)
      }
    }
  }
}

proof fn reversed_for_side(trains: [Train], side: Int) {
  claim for_side(trains.reversed(), side) == for_side(trains, side).reversed()
}
