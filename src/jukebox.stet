// Raises a pin for each accepted order, runs the carriage, and logs the orders that each play
// answers.
//
// The wall boxes can't see the carriage, so src/customers.stet runs them ahead of it for a batch of
// entries. It catches up here, and gets each order at the tick when the decoder read it. Within a
// tick the carriage acts first.
part proofs/jukebox

import ./carriage { Carriage, Play }
import ./clock { Ticks }
import ./ledger { Answer, Ledger, for_side, plays_after }
import ./log { Batch, Link, Log, no_order }
import ./pulses { Rotor, Train }

// The machine itself remembers just the pins. The rest is for the report.
pub type Jukebox {
  pub readonly carriage: Carriage,
  pub readonly ledger: Ledger,
  pub readonly revolution: Ticks,
  pub readonly now: Ticks,
  owed: Owed,
  last_logged: Ticks?,
}
  claim @ledger.revolution == @revolution and is_caught_up(@carriage, @ledger, @now)
  claim @owed.agrees_with(@ledger)

  // At the end of time, no order is waiting and every play has been logged.
  claim if @now == Ticks.max_value() {
    @logged() == @ledger.answers and every side: Int { @ledger.waiting_for(side).is_empty() }
  }

// The plays that are in the logs so far.
pub spec fn Jukebox.logged(self) -> [Answer] { @ledger.answers[..max(@owed.logged(@ledger), 0)] }

// A pin is raised just while an order waits for its side.
spec fn has_pins_for(carriage: Carriage, ledger: Ledger) -> Bool {
  ledger.behind.size == carriage.lengths.size
    and counts_reads(carriage, ledger)
    and (carriage.is_parked or ledger.now < carriage.due)
    and every side: Int {
      carriage.pins.has(side) == not ledger.waiting_for(side).is_empty()
    }
}

spec fn is_caught_up(carriage: Carriage, ledger: Ledger, now: Ticks) -> Bool {
  has_pins_for(carriage, ledger) and ledger.now <= now and not carriage.is_due(now)
}

// The orders whose plays haven't been logged.
type Owed {
  latest: List<Link>,            // the last order behind each pin, while a log is being made
  waiting: List<Train>,          // the orders behind the pins, between logs
  lifted: (Play, List<Train>)?,  // a play whose needle isn't down yet, and its orders
}

// `lengths` has each side's playing time.
pub fn Jukebox.new(rotor: Rotor, take lengths: List<Ticks>) -> Jukebox {
  require lengths.size == 2 * rotor.slots
  claim result.ledger.heard.is_empty() and result.logged().is_empty()
  claim result.revolution == rotor.revolution() and result.now == 0

  Jukebox {
    ledger: Ledger(lengths.size, rotor.revolution()),
    revolution: rotor.revolution(),
    now: 0,
    owed: Owed { latest: List.filled(lengths.size, no_order), waiting: [], lifted: none },
    carriage: Carriage(lengths),
    last_logged: none,
  }
}

// How many orders `catch_up` will have to carry over into its log.
pub fn Jukebox.backlog(self) -> Size { @owed.size() }

fn Owed.size(self) -> Size {
  @waiting.size + if @lifted is some((_, trains)) { trains.size } else { 0 }
}

// Runs the carriage for as long as the wall boxes ran in this batch, and completes its log.
pub fn Jukebox.catch_up(edit self, take batch: Batch) -> Log {
  require batch.since == @now and batch.revolution == @revolution
  claim @now == (old batch).log.until and @revolution == old @revolution
  claim result.notices == (old batch).log.notices and result.cents == (old batch).log.cents

  // The carriage hears each of the batch's orders once, and each play goes into one log.
  claim @ledger.heard == old @ledger.heard + (old batch).log.orders
  claim result.is_linked() and @logged() == (old self).logged() + result.answers()

  // It copies no more orders than the backlog says, so batches of that size keep the work linear.
  claim result.orders.size == (old batch).log.orders.size + (old self).backlog()

  var log = batch.into_log()
  new_orders = log.orders.size
  log.previous = @last_logged
  log.earlier.grow_to(new_orders, no_order)
  log.chains = proof_only(log.orders.map(_ => List<Train>()))
  @owed.carry_in(edit log, @ledger)
  run_carriage(edit @carriage, edit @ledger, new_orders, @revolution, edit @owed.latest, edit log)
  @owed.carry_out(edit log, @carriage, @ledger)

  @now = log.until
  if log.plays.last() is some((play, _)) { @last_logged = play.at }
  if log.notices.last() is some((at, _)) { @last_logged = max(at, @last_logged else at) }
  log
}

// Each of the log's first `count` orders raises its pin a revolution after its start, when the
// decoder has read it.
simd fn run_carriage(
  edit carriage: Carriage,
  edit ledger: Ledger,
  count: Size,
  revolution: Ticks,
  edit latest: [Link],
  edit log: Log,
) {
  require count <= log.orders.size and log.earlier.size == log.orders.size
  proved require ledger.revolution == revolution
    and has_pins_for(carriage, ledger)
    and ledger.now <= log.until
  proved require is_making(log, latest, ledger, 0, count)
  proved require every j in 0..count {
    ledger.now <= log.orders[j].start + revolution <= log.until
      and every i in 0..j { log.orders[i].start < log.orders[j].start }
  }

  claim ledger.heard == old ledger.heard + log.orders[..count]
  claim is_caught_up(carriage, ledger, log.until)
  claim is_making(log, latest, ledger, count, count)
    and adds_plays(log, old log, ledger, old ledger)

  for link in 0..count {
    invariant ledger.heard == old ledger.heard + log.orders[..link]
    invariant has_pins_for(carriage, ledger) and ledger.now <= log.until
    invariant every i in link..count { ledger.now <= (old log).orders[i].start + revolution }
    invariant is_making(log, latest, ledger, link, count)
      and adds_plays(log, old log, ledger, old ledger)

    log.orders.prefetch(link + 32)  // They were probably written by another core.
    train = log.orders[link]
    (side, read_at) = (train.order.side, train.start + revolution)
    run_until(edit carriage, edit ledger, read_at, edit latest, edit log, proof_only((link, count)))
    carriage.select(side, read_at)
    ledger.hear(train, read_at)
    log.chains = proof_only(log.chains.with_item_at(link, log.trains_at(latest[side]) + [train]))
    log.earlier[link] = replace(edit latest[side], link)
  }

  run_until(
    edit carriage,
    edit ledger,
    log.until,
    edit latest,
    edit log,
    proof_only((count, count)),
  )
}

// `unread` is the range of the log's orders that the decoder has yet to read.
inline fn run_until(
  edit carriage: Carriage,
  edit ledger: Ledger,
  until: Ticks,
  edit latest: [Link],
  edit log: Log,
  unread: ProofOnly<(Int, Int)>,
) {
  proved require has_pins_for(carriage, ledger) and ledger.now <= until
  proved require is_making(log, latest, ledger, unread.0, unread.1)
  claim is_caught_up(carriage, ledger, until) and ledger.heard == old ledger.heard
  claim is_making(log, latest, ledger, unread.0, unread.1)
    and adds_plays(log, old log, ledger, old ledger)

  while carriage.is_due(until) {
    decreases if carriage.is_due(until) { until - carriage.due + 1 } else { 0 }
    invariant has_pins_for(carriage, ledger)
      and ledger.now <= until
      and ledger.heard == old ledger.heard
    invariant is_making(log, latest, ledger, unread.0, unread.1)
      and adds_plays(log, old log, ledger, old ledger)

    play = carriage.step(until) else continue
    ledger.answer(play, proof_only(play.lifted_at()))
    log.plays.push((play, replace(edit latest[play.side], no_order)))
  }
}

// Puts what the last log left over into this one.
fn Owed.carry_in(edit self, edit log: Log, ledger: Ledger) {
  proved require @agrees_with(ledger)
    and log.plays.is_empty()
    and log.is_linked_except(0, log.orders.size)
  claim is_making(log, @latest, ledger, 0, old log.orders.size) and follows(log, old log)
  claim log.plays.size == ledger.answers.size - (old self).logged(ledger)
  claim @waiting.is_empty() and @lifted is none
  claim log.orders.size == old log.orders.size + (old self).size()

  spec count = log.orders.size
  if @lifted.take() is some((play, trains)) {
    var last = no_order
    for at, train in trains {
      invariant log.is_linked_except(0, count) and follows(log, old log) and log.plays.is_empty()
      invariant log.is_link(last, 0, count) and log.trains_at(last) == trains[..at]

      last = log.extend_chain(last, train)
    }

    log.plays.push((play, last))
  }

  for at, train in @waiting {
    invariant log.is_linked_except(0, count) and follows(log, old log) and has_answers(log, ledger)
    invariant @latest.size == ledger.behind.size and every side, link in @latest {
      log.is_link(link, 0, count) and log.trains_at(link) == for_side(@waiting[..at], side)
    }

    @latest[train.order.side] = log.extend_chain(@latest[train.order.side], train)
  }

  @waiting.clear()
}

// Keeps the orders that are still waiting. It also takes back the last play if its needle isn't
// down by the log's end, as a notice may yet come before it.
fn Owed.carry_out(edit self, edit log: Log, carriage: Carriage, ledger: Ledger) {
  proved require @waiting.is_empty() and @lifted is none and has_pins_for(carriage, ledger)
  proved require is_making(log, @latest, ledger, 0, 0)
  claim @agrees_with(ledger) and log.is_linked() and follows(log, old log)
  claim log.answers() == ledger.answers[ledger.answers.size - old log.plays.size..@logged(ledger)]
  claim if log.until == Ticks.max_value() { @lifted is none }

  var from = 0
  while carriage.pins.next_set(from) is some(side) {
    decreases carriage.lengths.size - from
    invariant @latest.size == ledger.behind.size and from >= 0 and every pin, link in @latest {
      link == if pin < from { no_order } else { (old @latest)[pin] }
    }

    invariant every pin: Int {
      for_side(@waiting, pin) == if pin < from { ledger.waiting_for(pin).reversed() } else { [] }
    }

    log.push_backward(replace(edit @latest[side], no_order), edit @waiting)
    from = side + 1
  }

  prove every side: Int {
    for_side(@waiting.reversed(), side) == ledger.waiting_for(side)
  } by {
    reversed_for_side(@waiting, side)
  }

  @waiting.reverse()
  if log.plays.last() is some((play, last)) and play.at > log.until {
    @lifted = (play, log.chain(last))
    log.plays.pop()
  }
}
