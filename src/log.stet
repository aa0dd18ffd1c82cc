// What happened during one batch of entries. The wall boxes begin a log (src/customers.stet), the
// carriage completes it (src/jukebox.stet), and the report is written from it.
import ./carriage { Play }
import ./clock { Ticks }
import ./ledger { Answer }
import ./pulses { Order, Press, Train }
import ./wall_boxes { Refusal }

// What the wall boxes have to report. Each notice is a line of the listing, as each play is.
pub type Notice =
  | refused(Order, Refusal)
  | garbled(List<Train>)
  | cleared(booth: Size, credits: Size)

// The credit that one clear cancelled.
pub data Clearing { at: Ticks, booth: Size, credits: Size }

// An order's place in a log, or `no_order`.
pub type Link = Int
pub const no_order: Link = -1

// What happened in a stretch of time. In a tick that has both, a play comes before a notice. The
// orders that a play answers form a chain, from the last of them back to the first.
pub data Log {
  // The wall boxes fill these in.
  orders: List<Train> = [],  // that were accepted
  notices: List<(Ticks, Notice)> = [],
  total_hold: i128 = 0,  // from each order's press to its acceptance, if the boxes resend
  longest_hold: Ticks = 0,
  cents: Int = 0,
  until: Ticks = 0,

  // Then the carriage fills these in, and adds the orders that earlier logs left waiting.
  previous: Ticks? = none,  // when the last play or notice before this log was
  plays: List<(Play, Link)> = [],  // each with its last order
  earlier: List<Link> = [],  // for each order, the one before it in its chain
  chains: ProofOnly<List<List<Train>>> = proof_only([]),  // and the whole chain that it ends
}

// Empties a log, and keeps its memory for the next batch.
pub fn Log.clear(edit self) {
  @orders.clear()
  @notices.clear()
  @plays.clear()
  @earlier.clear()
  (@total_hold, @longest_hold) = (0, 0)
  (@cents, @until, @previous) = (0, 0, none)
}

pub fn Log.add_hold(edit self, hold: Ticks) {
  @total_hold += hold
  @longest_hold = max(@longest_hold, hold)
}

pub spec fn Log.garbled(self) -> [Train] { @notices.flat_map(item => garbled_in(item.1)) }

pub spec fn Log.refused(self) -> [Press] { @notices.flat_map(item => refused_in(item.0, item.1)) }

pub spec fn Log.cleared(self) -> [Clearing] {
  @notices.flat_map(item => cleared_in(item.0, item.1))
}

spec fn garbled_in(notice: Notice) -> [Train] {
  if notice is :garbled(trains) { trains } else { [] }
}

spec fn refused_in(at: Ticks, notice: Notice) -> [Press] {
  if notice is :refused(order, _) { [Press { at, order }] } else { [] }
}

spec fn cleared_in(at: Ticks, notice: Notice) -> [Clearing] {
  if notice is :cleared(booth, credits) { [Clearing { at, booth, credits }] } else { [] }
}

// The orders of a chain, from the last to the first.
pub type Walk { log: read Log, link: Link }

pub Walk is Iterator {
  inline fn next(edit self) -> Train? {
    if @link == no_order { return none }
    train = @log.orders[@link]
    @link = @log.earlier[@link]
    train
  }
}

pub inline fn Log.walk_back(self, last: Link) -> Walk { Walk { log: self, link: last } }

// Whether `chains` is what following the links gives.
pub spec fn Log.is_linked(self) -> Bool { @is_linked_except(0, 0) }

// Whether a link is `no_order`, or leads to an order. Those in `from..to` aren't in a chain yet.
pub spec fn Log.is_link(self, link: Int, from: Int, to: Int) -> Bool {
  no_order <= link < @orders.size and not (from <= link < to)
}

pub spec fn Log.is_linked_except(self, from: Int, to: Int) -> Bool {
  @earlier.size == @orders.size
    and @chains.size == @orders.size
    and 0 <= from <= to <= @orders.size
    and (every link in 0..@orders.size {
      from <= link < to
        or (@is_link(@earlier[link], from, to)
          and @chains[link] == @trains_at(@earlier[link]) + [@orders[link]])
    })
    and every item in @plays { @is_link(item.1, from, to) }
}

pub spec fn Log.trains_at(self, last: Int) -> [Train] {
  if 0 <= last < @chains.size { @chains[last] } else { [] }
}

pub spec fn Log.answers(self) -> [Answer] {
  @plays.map(item => Answer { play: item.0, orders: @trains_at(item.1) })
}

// Returns the orders of a chain, from the first to the last.
pub fn Log.chain(self, last: Link) -> List<Train> {
  proved require @is_linked() and no_order <= last < @orders.size
  claim result == @trains_at(last)

  var trains = List<Train>()
  @push_backward(last, edit trains)
  trains.reverse()
  trains
}

pub inline fn Log.push_backward(self, last: Link, edit trains: List<Train>) {
  proved require @is_linked() and no_order <= last < @orders.size
  claim trains == old trains + @trains_at(last).reversed()

  for train in @walk_back(last) {
    decreases @trains_at(_rest.link).size
    invariant trains + @trains_at(_rest.link).reversed() == old trains + @trains_at(last).reversed()

    trains.push(train)
  }
}

// Adds an order to the end of a chain, and returns the new end.
pub fn Log.extend_chain(edit self, last: Link, train: Train) -> Link {
  @chains = proof_only(@chains + [@trains_at(last) + [train]])
  @orders.push(train)
  @earlier.push(last)
  @orders.size - 1
}

// A log that the wall boxes have filled in, from the tick after `since` on.
pub type Batch { pub readonly log: Log, pub readonly since: Ticks, pub readonly revolution: Ticks }
  claim is_batch(@log, @since, @revolution)

pub spec fn is_batch(log: Log, since: Int, revolution: Int) -> Bool {
  log.plays.is_empty()
    and log.earlier.is_empty()
    and since <= log.until
    and (every train in log.orders { since < train.start + revolution <= log.until })
    and every j in 0..log.orders.size {
      every i in 0..j { log.orders[i].start < log.orders[j].start }
    }
}

pub fn Batch.new(take log: Log, since: Ticks, revolution: Ticks) -> Batch {
  proved require is_batch(log, since, revolution)

  Batch { log, since, revolution }
}

pub fn Batch.into_log(take self) -> Log { take @log }
