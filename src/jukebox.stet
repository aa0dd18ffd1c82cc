// Runs the wall boxes and the carriage on one clock, which jumps to the next tick at which anything
// happens. Within a tick the carriage acts first, then the decoder, and then the customers.
//
// The wall boxes can't see the carriage, so they run ahead of it for a batch of entries. It then
// catches up, and gets each accepted order at the tick when the decoder read it.
import ./carriage { Carriage, Play }
import ./clock { Ticks }
import ./pulses { Order, Rotor, Train }
import ./wall_boxes { Coin, Refusal }

pub type Action = insert(Coin) | select(side: Size)

// Something that a customer does.
pub data Entry { at: Ticks, booth: Size, action: Action }

pub spec fn Action.suits(self, rotor: Rotor) -> Bool {
  if self is :select(side) { side < 2 * rotor.slots } else { true }
}

// Whether the entries are in order of time from `start` on, and name only booths and sides that
// exist.
pub spec fn is_timeline(entries: [Entry], rotor: Rotor, start: Int) -> Bool {
  (every entry in entries {
    start <= entry.at < Ticks.max_value()
      and entry.booth < rotor.booths
      and entry.action.suits(rotor)
  })
    and every j in 0..entries.size {
      every i in 0..j { entries[i].at <= entries[j].at }
    }
}

pub type Mishap = refused(Order, Refusal) | garbled(List<Train>)

// An order's place in a log, or `no_order`.
pub type Link = Int
pub const no_order: Link = -1

// What happened in a stretch of time. In a tick that has both, a play comes before a mishap. The
// orders that a play answers form a chain, from the last of them back to the first.
pub data Log {
  // The wall boxes fill these in.
  orders: List<Train> = [],  // that were accepted
  mishaps: List<(Ticks, Mishap)> = [],
  cents: Int = 0,
  until: Ticks = 0,

  // Then the carriage fills these in, and adds the orders that earlier logs left waiting.
  previous: Ticks? = none,         // when the last play or mishap before this log was
  plays: List<(Play, Link)> = [],  // each with its last order
  earlier: List<Link> = [],        // for each order, the one before it in its chain
}

// Empties a log, and keeps its memory for the next batch.
pub fn Log.clear(edit self) {
  @orders.clear()
  @mishaps.clear()
  @plays.clear()
  @earlier.clear()
  (@cents, @until, @previous) = (0, 0, none)
}

pub spec fn Log.garbled(self) -> [Train] { @mishaps.flat_map(item => garbled_in(item.1)) }

pub spec fn Log.refused(self) -> [Train] { @mishaps.flat_map(item => refused_in(item.0, item.1)) }

spec fn garbled_in(mishap: Mishap) -> [Train] {
  if mishap is :garbled(trains) { trains } else { [] }
}

spec fn refused_in(at: Ticks, mishap: Mishap) -> [Train] {
  if mishap is :refused(order, _) { [Train { start: at, order }] } else { [] }
}

// Passes on the orders of a chain, from the last to the first.
pub inline fn Log.each_order(self, last: Link, handle: fn(Train)) {
  var link = last
  while link != no_order {
    handle(@orders[link])
    link = @earlier[link]
  }
}

// Returns the orders of a chain, from the first to the last.
pub fn Log.chain(self, last: Link) -> List<Train> {
  var trains = List<Train>()
  @each_order(last, train => trains.push(train))
  trains.reverse()
  trains
}

// Adds an order to the end of a chain, and returns the new end.
fn Log.extend_chain(edit self, last: Link, train: Train) -> Link {
  @orders.push(train)
  @earlier.push(last)
  @orders.size - 1
}

// The machine itself remembers just the pins. The rest is for the report.
pub type Jukebox {
  carriage: Carriage,
  revolution: Ticks,
  latest: List<Link>,            // the last order behind each pin, while a log is being made
  waiting: List<Train>,          // the orders behind the pins, between logs
  lifted: (Play, List<Train>)?,  // a play whose needle isn't down yet, and its orders
  last_logged: Ticks?,
}

// `lengths` has each side's playing time.
pub fn Jukebox.new(rotor: Rotor, take lengths: List<Ticks>) -> Jukebox {
  require lengths.size == 2 * rotor.slots

  Jukebox {
    revolution: rotor.revolution(),
    latest: List.filled(lengths.size, no_order),
    carriage: Carriage(lengths),
    waiting: [],
    lifted: none,
    last_logged: none,
  }
}

// How many orders `catch_up` will have to carry over into its log.
pub fn Jukebox.backlog(self) -> Size { @waiting.size }

// Runs the carriage for as long as the wall boxes ran in this log, and completes it.
pub fn Jukebox.catch_up(edit self, edit log: Log) {
  new_orders = log.orders.size
  log.previous = @last_logged
  log.earlier.grow_to(new_orders, no_order)
  @carry_in(edit log)
  run_carriage(
    edit @carriage,
    log.orders[..new_orders],
    @revolution,
    log.until,
    edit @latest,
    edit log.earlier[..new_orders],
    edit log.plays,
  )

  @carry_out(edit log)
}

// Each order raises its pin `delay` after its start, when the decoder has read it.
simd fn run_carriage(
  edit carriage: Carriage,
  orders: [Train],
  delay: Ticks,
  now: Ticks,
  edit latest: [Link],
  edit earlier: [Link],
  edit plays: List<(Play, Link)>,
) {
  require earlier.size == orders.size

  // A side is waiting, or has been played, exactly if it already was or is one of these orders'.
  claim every side: Int {
    is_heard(carriage, plays, side)
      == (is_heard(old carriage, old plays, side)
        or any train in orders { train.order.side == side })
  }

  for link, train in orders {
    orders.prefetch(link + 32)  // They were probably written by another core.
    (side, read_at) = (train.order.side, train.start + delay)
    run_until(edit carriage, read_at, edit latest, edit plays)
    carriage.select(side, read_at)
    earlier[link] = replace(edit latest[side], link)
  }

  run_until(edit carriage, now, edit latest, edit plays)
}

spec fn is_heard(carriage: Carriage, plays: [(Play, Link)], side: Int) -> Bool {
  carriage.pins.has(side) or any item in plays { item.0.side == side }
}

inline fn run_until(
  edit carriage: Carriage,
  until: Ticks,
  edit latest: [Link],
  edit plays: List<(Play, Link)>,
) {
  claim not carriage.is_due(until)
  claim every side: Int {
    is_heard(carriage, plays, side) == is_heard(old carriage, old plays, side)
  }

  while carriage.is_due(until) {
    play = carriage.step(until) else continue
    plays.push((play, replace(edit latest[play.side], no_order)))
  }
}

// Puts what the last log left over into this one.
fn Jukebox.carry_in(edit self, edit log: Log) {
  if @lifted.take() is some((play, trains)) {
    var last = no_order
    for train in trains { last = log.extend_chain(last, train) }
    log.plays.push((play, last))
  }

  for train in @waiting {
    @latest[train.order.side] = log.extend_chain(@latest[train.order.side], train)
  }

  @waiting.clear()
}

// Keeps the orders that are still waiting. It also takes back the last play if its needle isn't
// down by the log's end, as a mishap may yet come before it.
fn Jukebox.carry_out(edit self, edit log: Log) {
  var from = 0
  while @carriage.pins.next_set(from) is some(side) {
    log.each_order(replace(edit @latest[side], no_order), train => @waiting.push(train))
    from = side + 1
  }

  @waiting.reverse()
  if log.plays.last() is some((play, last)) and play.at > log.until {
    @lifted = (play, log.chain(last))
    log.plays.pop()
  }

  if log.plays.last() is some((play, _)) { @last_logged = play.at }
  if log.mishaps.last() is some((at, _)) { @last_logged = max(at, @last_logged else at) }
}
