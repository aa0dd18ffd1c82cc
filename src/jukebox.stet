// Runs the wall boxes and the carriage on one clock, which jumps to the next tick at which anything
// happens. Within a tick the carriage acts first, then the decoder, and then the customers.
import ./carriage { Carriage, Play }
import ./clock { Ticks }
import ./pulses { Order, Rotor, Train }
import ./wall_boxes { Coin, Reading, Refusal, WallBoxes }

pub type Action = insert(Coin) | select(side: Size)

// Something that a customer does.
pub data Entry { at: Ticks, booth: Size, action: Action }

pub type Happening =
  | refused(Order, Refusal)
  | decoded(Reading)
  | played(side: Size, orders: List<Train>)

// `waiting` and `answering` are only for the report. The machine itself remembers just the pins.
type Jukebox {
  boxes: WallBoxes,
  carriage: Carriage,
  waiting: List<List<Train>>,  // the orders behind each pin
  lifted: Play?,               // a play whose needle hasn't come down yet
  answering: List<Train>,      // the orders for that play
}

// Acts on entries that are in order of time, and runs on until the music stops. `lengths` has each
// side's playing time. Returns the credit that's left in each booth.
pub fn run<E>(
  rotor: Rotor,
  take lengths: List<Ticks>,
  entries: [Entry],
  notice: fn(Ticks, Happening) fails E,
) -> List<Size> {
  require lengths.size == 2 * rotor.slots

  var jukebox = Jukebox {
    boxes: WallBoxes(rotor),
    waiting: List.filled(lengths.size, List<Train>()),
    carriage: Carriage(lengths),
    lifted: none,
    answering: [],
  }

  for entry in entries {
    jukebox.run_until(entry.at, notice)
    match entry.action {
      :insert(coin) => jukebox.boxes.insert(entry.booth, coin)
      :select(side) => {
        order = Order { booth: entry.booth, side }
        if jukebox.boxes.press(order) is some(refusal) {
          notice(entry.at, :refused(order, refusal))
        }
      }
    }
  }

  jukebox.run_until(Ticks.max_value(), notice)
  jukebox.boxes.credits
}

fn Jukebox.run_until<E>(edit self, until: Ticks, notice: fn(Ticks, Happening) fails E) {
  if take @boxes.run_until(until) is some(verdict) {
    @run_carriage(verdict.at, notice)
    @obey(verdict.reading, verdict.at)
    notice(verdict.at, :decoded(verdict.reading))
  }

  @run_carriage(until, notice)
}

fn Jukebox.obey(edit self, reading: Reading, now: Ticks) {
  // A pin goes up only for an accepted order, and it's the pin of that order's side.
  tested claim every pin: Int {
    @carriage.pins.has(pin)
      == ((old @carriage).pins.has(pin)
        or (reading is :accepted(train) and pin == train.order.side))
  }

  if reading is :accepted(train) {
    @carriage.select(train.order.side, now)
    @waiting[train.order.side].push(train)
  }
}

fn Jukebox.run_carriage<E>(edit self, until: Ticks, notice: fn(Ticks, Happening) fails E) {
  loop {
    if @lifted is some(play) and play.at <= until {
      notice(play.at, :played(play.side, replace(edit @answering, [])))
      @lifted = none
    }

    if not @carriage.is_due(until) { return }
    @lifted = @carriage.step(until)
    if @lifted is some(play) { @answering = replace(edit @waiting[play.side], []) }
  }
}
