// Runs the wall boxes and the carriage on one clock, which jumps to the next tick at which anything
// happens. Within a tick the carriage acts first, then the decoder, and then the customers.
//
// The wall boxes can't see the carriage, so they run ahead of it for a batch of entries. It then
// catches up, and gets each accepted order at the tick when the decoder read it.
import ./carriage { Carriage, Play }
import ./clock { Ticks }
import ./pulses { Order, Rotor, Train }
import ./wall_boxes { Coin, Refusal, WallBoxes }

pub type Action = insert(Coin) | select(side: Size)

// Something that a customer does.
pub data Entry { at: Ticks, booth: Size, action: Action }

pub type Mishap = refused(Order, Refusal) | garbled(List<Train>)

// A wait runs from pressing the keys until the needle comes down.
pub data Wait { booth: Size, length: Ticks }

// What happened in a stretch of time. In a tick that has both, a play comes before a mishap.
pub data Log {
  previous: Ticks? = none,         // when the last play or mishap before this log was
  plays: List<(Play, Size)> = [],  // each with the number of orders that it answers
  waits: List<Wait> = [],          // for the first play, then for the second, and so on
  mishaps: List<(Ticks, Mishap)> = [],
}

// `waiting` and `log` are only for the report. The machine itself remembers just the pins.
pub type Jukebox {
  pub readonly boxes: WallBoxes,
  pub readonly cents: Size,  // in the coin boxes
  carriage: Carriage,
  accepted: List<(Ticks, Train)>,  // the orders that the carriage has yet to catch up with
  waiting: List<List<Train>>,      // the orders behind each pin
  log: Log,
}

// `lengths` has each side's playing time.
pub fn Jukebox.new(rotor: Rotor, take lengths: List<Ticks>) -> Jukebox {
  require lengths.size == 2 * rotor.slots

  Jukebox {
    boxes: WallBoxes(rotor),
    cents: 0,
    waiting: List.filled(lengths.size, List<Train>()),
    carriage: Carriage(lengths),
    accepted: [],
    log: Log {},
  }
}

// Entries have to come in order of time.
pub inline fn Jukebox.serve(edit self, entry: Entry) {
  @run_boxes(entry.at)
  match entry.action {
    :insert(coin) => {
      @boxes.insert(entry.booth, coin)
      @cents += coin.cents
    }
    :select(side) => {
      order = Order { booth: entry.booth, side }
      if @boxes.press(order) is some(refusal) {
        @log.mishaps.push((entry.at, :refused(order, refusal)))
      }
    }
  }
}

// Runs on after the last entry, until the music stops.
pub fn Jukebox.finish(edit self) { @run_boxes(Ticks.max_value()) }

// Returns what has happened since the last call.
pub fn Jukebox.take_log(edit self) -> Log {
  for (at, train) in copy @accepted {
    @run_carriage(at)
    @obey(train, at)
  }

  @accepted.clear()
  @run_carriage(@boxes.now)
  @log.take_until(@boxes.now)
}

inline fn Jukebox.run_boxes(edit self, until: Ticks) {
  verdict = @boxes.run_until(until) else return
  match take verdict.reading {
    :accepted(train) => @accepted.push((verdict.at, train))
    :garbled(trains) => @log.mishaps.push((verdict.at, :garbled(trains)))
  }
}

inline fn Jukebox.obey(edit self, train: Train, now: Ticks) {
  // The pin that goes up is that of the order's side.
  tested claim every pin: Int {
    @carriage.pins.has(pin) == ((old @carriage).pins.has(pin) or pin == train.order.side)
  }

  @carriage.select(train.order.side, now)
  @waiting[train.order.side].push(train)
}

inline fn Jukebox.run_carriage(edit self, until: Ticks) {
  while @carriage.is_due(until) {
    play = @carriage.step(until) else continue
    edit answered = @waiting[play.side]
    @log.plays.push((play, answered.size))
    for train in answered {
      @log.waits.push(Wait { booth: train.order.booth, length: play.at - train.start })
    }

    answered.clear()
  }
}

// The last play stays behind if its needle isn't down by `now`, as a mishap may yet come before it.
fn Log.take_until(edit self, now: Ticks) -> Log {
  var rest = Log { previous: @previous }
  rest.plays.reserve(@plays.size)
  rest.waits.reserve(@waits.size)
  if @plays.last() is some((play, orders)) and play.at > now {
    rest.plays.push((play, orders))
    rest.waits.append(@waits.split_off(@waits.size - orders))
    @plays.pop()
  }

  if @plays.last() is some((play, _)) { rest.previous = play.at }
  if @mishaps.last() is some((at, _)) { rest.previous = max(at, rest.previous else at) }
  replace(edit self, rest)
}
