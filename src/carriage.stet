// The pin memory, the rack, and the carriage that travels along them.
//
// There's one pin for each side, in a row: 1A, 1B, 2A and so on. The carriage's brush reads each
// pin once in a sweep, and turns round at the ends. At a raised pin the carriage lifts the record,
// flips it for a B side, plays it and puts it back. Then it always moves on, so a favorite can't
// keep it from the rest. When no pin is raised, it parks where it is.
import ./bits { Bits }
import ./clock { Ticks, ticks_per_second }

const pin_ticks = ticks_per_second / 10      // to travel from one pin to the next
const transfer_ticks = 2 * ticks_per_second  // between a slot and the turntable
const flip_ticks = ticks_per_second

// A record's number is that of the slot where it belongs.
pub data Record { number: Size, is_flipped: Bool }

pub type Phase =
  | parked
  | scanning
  | lifting(Record)
  | flipping(Record)
  | playing(Record)
  | flipping_back(Record)
  | returning(Record)

pub type Event = pin_dropped(side: Size) | needle_down(side: Size, at: Ticks)

pub type Carriage {
  pub readonly lengths: List<Ticks>,  // of each side
  pub readonly pins: Bits,
  pub readonly slots: List<Record?>,
  pub readonly brush: Size,  // the pin that it reads next, or whose record it has out
  pub readonly sweep: Size,  // how often it has turned round. Even sweeps go up the rack
  pub readonly phase: Phase,
  pub readonly due: Ticks,           // when the phase ends, unless it's parked
  raised_in: ProofOnly<List<Size>>,  // the sweep during which each pin last went up
}
  claim @lengths.size == 2 * @slots.size and @raised_in.size == @lengths.size
  claim @brush < @lengths.size and @pins.fits(@lengths.size)
  claim every side: Int {
    if @pins.has(side) { 0 <= side < @lengths.size }
  }

  // Every record is in its own slot with its A side up, apart from one that the carriage holds.
  claim every slot, content in @slots {
    if @holds_a_record() and slot == @brush / 2 {
      content is none
    } else {
      content == Record { number: slot, is_flipped: false }
    }
  }

  // The carriage stays at that record's slot, and has it flipped only to play the B side.
  claim match @phase {
    :parked | :scanning => true
    :lifting(record) | :flipping_back(record) | :returning(record) =>
      record.number == @brush / 2 and not record.is_flipped
    :flipping(record) | :playing(record) =>
      record.number == @brush / 2 and record.is_flipped == (@brush % 2 == 1)
  }

  // A side waits no longer than the sweep in which its pin went up, and the next.
  claim every side, sweep in @raised_in {
    if @pins.has(side) {
      @sweep == sweep or (@sweep == sweep + 1 and @is_yet_to_read(side))
    }
  }

  // The carriage never rests while a side waits.
  claim if @phase is :parked {
    every side: Int { not @pins.has(side) }
  }

spec fn Carriage.holds_a_record(self) -> Bool { @phase is not (:parked | :scanning) }

spec fn Carriage.is_yet_to_read(self, side: Int) -> Bool {
  if side == @brush { not @holds_a_record() } else { (side > @brush) == (@sweep % 2 == 0) }
}

// The carriage starts parked at 1A.
pub fn Carriage.new(take lengths: List<Ticks>) -> Carriage {
  require lengths.size > 0 and lengths.size % 2 == 0

  var pins = Bits()
  pins.reset(lengths.size)
  Carriage {
    slots: List.filled_by(lengths.size / 2, number => some(Record { number, is_flipped: false })),
    raised_in: proof_only(List.filled(lengths.size, 0)),
    lengths,
    pins,
    brush: 0,
    sweep: 0,
    phase: :parked,
    due: 0,
  }
}

// Raises a side's pin. The carriage has to have taken every step that was due by `now`.
pub fn Carriage.select(edit self, side: Size, now: Ticks) {
  require side < @lengths.size and not @is_due(now)
  claim every pin: Int { @pins.has(pin) == (pin == side or (old @pins).has(pin)) }

  // An order for a side that's already waiting changes nothing, so it adds no play.
  claim if (old @pins).has(side) { self == old self } else { @raised_in[side] == @sweep }

  // No order disturbs the carriage, other than to wake it, or restarts another side's wait.
  claim @brush == old @brush and @sweep == old @sweep
  claim if old @phase is not :parked { @phase == old @phase and @due == old @due }
  claim every pin, sweep in old @raised_in { pin == side or @raised_in[pin] == sweep }

  if @pins.has(side) { return }
  @pins.put(side, true)
  @raised_in = proof_only(@raised_in[..side] + [@sweep] + @raised_in[side + 1..])
  if @phase is :parked {
    @phase = :scanning
    @due = now + pin_ticks
  }
}

pub fn Carriage.is_due(self, now: Ticks) -> Bool { @phase is not :parked and @due <= now }

// Ends the current phase, or scans as far as it can by `until`.
pub fn Carriage.step(edit self, until: Ticks) -> Event? {
  require @is_due(until)

  // A record is lifted only for a raised pin, and a pin drops only as its record is lifted.
  claim (result is some(:pin_dropped(_))) == (@phase is :lifting(_))
  claim if result is some(:pin_dropped(side)) { side == @brush and (old @pins).has(side) }
  claim every pin: Int {
    @pins.has(pin) == ((old @pins).has(pin) and not (@phase is :lifting(_) and pin == @brush))
  }

  // The needle comes down once between lifting a record and returning it, on that pin's side.
  claim (result is some(:needle_down(_, _))) == (@phase is :playing(_))
  claim if result is some(:needle_down(side, _)) { side == @brush }
  claim may_follow(old @phase, @phase)
  claim if @holds_a_record() { @brush == old @brush and @sweep == old @sweep }

  // With no record in hand it has moved on, and it can only go back by beginning a new sweep.
  claim @holds_a_record()
    or @sweep == old @sweep + 1
    or (@sweep == old @sweep
      and if @sweep % 2 == 0 { @brush > old @brush } else { @brush < old @brush })
  claim @raised_in == old @raised_in

  match @phase {
    :parked => panic("a parked carriage is never due")
    :scanning if @pins.has(@brush) => {
      record = @slots[@brush / 2].take() else panic("only the carriage empties a slot")
      @pins.put(@brush, false)
      (@phase, @due) = (:lifting(record), @due + transfer_ticks)
      return :pin_dropped(@brush)
    }
    :scanning => {
      distance = min(@distance_to_stop(), (until - @due) / pin_ticks + 1)
      (@brush, @sweep) = travel(@brush, @sweep, distance, @lengths.size)
      @due += distance * pin_ticks
    }
    :lifting(record) if @brush % 2 == 1 =>
      (@phase, @due) = (:flipping(flipped(record)), @due + flip_ticks)
    :lifting(record) | :flipping(record) => {
      // The needle plays whichever side of whichever record is under it.
      side = 2 * record.number + Int(record.is_flipped)
      start = @due
      (@phase, @due) = (:playing(record), start + @lengths[side])
      return :needle_down(side, start)
    }
    :playing(record) if record.is_flipped =>
      (@phase, @due) = (:flipping_back(flipped(record)), @due + flip_ticks)
    :playing(record) | :flipping_back(record) =>
      (@phase, @due) = (:returning(record), @due + transfer_ticks)
    :returning(record) => {
      @slots[@brush / 2] = record
      (@brush, @sweep) = travel(@brush, @sweep, 1, @lengths.size)
      @phase = if @pins.next_set(0) is none { :parked } else { :scanning }
      @due += pin_ticks
    }
  }

  none
}

spec fn may_follow(before: Phase, after: Phase) -> Bool {
  match before {
    :parked => false
    :scanning => after is :scanning | :lifting(_)
    :lifting(_) => after is :flipping(_) | :playing(_)
    :flipping(_) => after is :playing(_)
    :playing(_) => after is :flipping_back(_) | :returning(_)
    :flipping_back(_) => after is :returning(_)
    :returning(_) => after is :scanning | :parked
  }
}

fn flipped(record: Record) -> Record { Record { ..record, is_flipped: not record.is_flipped } }

// How many pins the brush passes before it comes to a raised one, or has turned round.
fn Carriage.distance_to_stop(self) -> Int {
  if @sweep % 2 == 0 {
    (@pins.next_set(@brush) else @lengths.size) - @brush
  } else if @pins.previous_set(@brush) is some(pin) {
    @brush - pin
  } else {
    @brush + 1
  }
}

// Returns the brush and the sweep after passing some pins. Passing the last begins the next sweep,
// with that pin as its first.
fn travel(brush: Size, sweep: Size, distance: Size, pins: Size) -> (Size, Size) {
  if sweep % 2 == 0 {
    if brush + distance == pins { (pins - 1, sweep + 1) } else { (brush + distance, sweep) }
  } else {
    if distance == brush + 1 { (0, sweep + 1) } else { (brush - distance, sweep) }
  }
}
