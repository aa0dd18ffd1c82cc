// The pin memory, and the carriage that travels along it and the rack.
//
// There's one pin for each side, in a row: 1A, 1B, 2A and so on. The carriage's brush reads each
// pin once in a sweep, and turns round at the ends. At a raised pin the carriage lifts the record,
// flips it for a B side, plays it and puts it back. Then it always moves on, so a favorite can't
// keep it from the rest. When no pin is raised, it parks where it is.
import ./bits { Bits }
import ./clock { Ticks, ticks_per_second }
import ./rack { Rack }

const pin_ticks = ticks_per_second / 10      // to travel from one pin to the next
const transfer_ticks = 2 * ticks_per_second  // between a slot and the turntable
const flip_ticks = ticks_per_second

// A side, and when the needle comes down on it.
pub data Play { side: Int, at: Ticks }

// When its pin dropped, and its record left the slot.
pub spec fn Play.lifted_at(self) -> Int { @at - handling(@side) }

// It takes 2 s to lift a record or return it, and 1 s to flip it for a B side.
spec fn handling(side: Int) -> Int {
  if side % 2 == 0 { 100 } else { 150 }
}

// Nothing can disturb the carriage while it has a record out, so it takes a whole play in one step,
// and `due` then lies beyond that play's end.
pub type Carriage {
  pub readonly lengths: List<Ticks>,  // of each side
  pub readonly pins: Bits,
  pub readonly rack: Rack,
  pub readonly sweep: Size,  // how often it has turned round. Even sweeps go up the rack
  pub readonly is_parked: Bool,
  pub readonly due: Ticks,           // when it reads the pin at `rack.brush`, unless it's parked
  raised_in: ProofOnly<List<Size>>,  // the sweep during which each pin last went up
}
  claim @lengths.size == 2 * @rack.slots.size and @raised_in.size == @lengths.size
  claim @pins.fits(@lengths.size)
  claim every length in @lengths { length > 0 }
  claim every side: Int {
    if @pins.has(side) { 0 <= side < @lengths.size }
  }

  // After every play the record has been put back, so all are in their own slots with A sides up.
  claim @rack.in_hand is none

  // A side waits no longer than the sweep in which its pin went up, and the next.
  claim every side, sweep in @raised_in {
    if @pins.has(side) {
      @sweep == sweep or (@sweep == sweep + 1 and @is_yet_to_read(side))
    }
  }

  // The carriage never rests while a side waits.
  claim if @is_parked {
    every side: Int { not @pins.has(side) }
  }

spec fn Carriage.is_yet_to_read(self, side: Int) -> Bool {
  side == @rack.brush or (side > @rack.brush) == (@sweep % 2 == 0)
}

// How often the brush has read a pin, since the sweep began in which a side's pin went up.
pub spec fn Carriage.reads_since(self, side: Int, pin: Int) -> Int {
  claim if @pins.has(side) { 0 <= result <= 2 }

  @sweep + Int(not @is_yet_to_read(pin)) - (@raised_in.get(side) else 0)
}

// The carriage starts parked at 1A.
pub fn Carriage.new(take lengths: List<Ticks>) -> Carriage {
  require lengths.size > 0 and lengths.size % 2 == 0 and lengths.all(length => length > 0)

  Carriage {
    rack: Rack(lengths.size / 2),
    raised_in: proof_only(List.filled(lengths.size, 0)),
    pins: Bits(lengths.size),
    lengths,
    sweep: 0,
    is_parked: true,
    due: 0,
  }
}

// Raises a side's pin. The carriage has to have taken every step that was due by `now`.
pub inline fn Carriage.select(edit self, side: Size, now: Ticks) {
  require side < @lengths.size
  proved require not @is_due(now)
  claim every pin: Int { @pins.has(pin) == (pin == side or (old @pins).has(pin)) }

  // An order for a side that's already waiting changes nothing, so it adds no play.
  claim if (old @pins).has(side) { self == old self } else { @raised_in[side] == @sweep }

  // No order disturbs the carriage, other than to wake it, or restarts another side's wait.
  claim not @is_parked and @due > now and @lengths == old @lengths
  claim @rack == old @rack and @sweep == old @sweep
  claim @due == old @due or (@due == now + pin_ticks and (old @pins).next_set(0) is none)
  claim if old @due >= now + pin_ticks and not old @is_parked { @due == old @due }
  claim every pin, sweep in old @raised_in { pin == side or @raised_in[pin] == sweep }

  // The carriage parks as soon as it has put the last record back, though `step` finds that later.
  if @is_parked or (@due < now + pin_ticks and @pins.next_set(0) is none) {
    (@is_parked, @due) = (false, now + pin_ticks)
  }

  spec is_new = not @pins.has(side)
  @pins.put(side, true)
  @raised_in = proof_only(
    if is_new { @raised_in[..side] + [@sweep] + @raised_in[side + 1..] } else { @raised_in[..] }
  )
}

pub fn Carriage.is_due(self, now: Ticks) -> Bool { @due <= now and not @is_parked }

// Scans as far as it can by `until`, and plays the side if that brings it to a raised pin. The
// needle may come down after `until`.
pub inline fn Carriage.step(edit self, until: Ticks) -> Play? {
  require @is_due(until)

  // A side is played only for a raised pin, and a pin drops only as its own side is played.
  claim if result is some(play) { (old @pins).has(play.side) }
  claim every pin: Int {
    @pins.has(pin) == ((old @pins).has(pin) and not (result is some(play) and pin == play.side))
  }

  // It reads no other pin until the song is over and the record is back.
  claim if result is some(play) {
    old @due <= play.lifted_at() <= until
      and @due == play.at + @lengths[play.side] + handling(play.side) + pin_ticks
  }

  // It has parked or moved on, and it can only go back by beginning a new sweep.
  claim @is_parked
    or @sweep > old @sweep
    or (@sweep == old @sweep
      and if @sweep % 2 == 0 {
        @rack.brush > old @rack.brush
      } else {
        @rack.brush < old @rack.brush
      })

  claim @raised_in == old @raised_in and @lengths == old @lengths
  claim @is_parked or @due > old @due

  // Each play takes a read of its own pin.
  claim every pin in 0..@lengths.size {
    every side: Int {
      @reads_since(side, pin) >= (old self).reads_since(side, pin) + Int(result?.side == pin)
    }
  }

  // Each direction has its own copy of the code, so that nothing else needs to ask which it is.
  if @sweep % 2 == 0 {
    pin = @pins.next_set(@rack.brush) else {
      @run_out(@lengths.size - @rack.brush, until)
      return none
    }

    arrival = @due + (pin - @rack.brush) * pin_ticks
    if arrival > until {
      @pass(pin - @rack.brush, until)
      return none
    }

    play = @play(pin, arrival)
    if pin == @lengths.size - 1 { @sweep += 1 } else { @rack.move_to(pin + 1) }
    play
  } else {
    pin = @pins.previous_set(@rack.brush) else {
      @run_out(@rack.brush + 1, until)
      return none
    }

    arrival = @due + (@rack.brush - pin) * pin_ticks
    if arrival > until {
      @pass(@rack.brush - pin, until)
      return none
    }

    play = @play(pin, arrival)
    if pin == 0 { @sweep += 1 } else { @rack.move_to(pin - 1) }
    play
  }
}

// Passes the `pins` that are left in this sweep, which are all down, or parks if every pin is.
inline fn Carriage.run_out(edit self, pins: Size, until: Ticks) {
  proved require @is_due(until) and @is_clear_for(pins)

  if @pins.next_set(0) is none { @is_parked = true } else { @pass(pins, until) }
}

// Whether this sweep has that many pins left, and they're all down.
spec fn Carriage.is_clear_for(self, pins: Int) -> Bool {
  (from, to) = if @sweep % 2 == 0 {
    (@rack.brush, @rack.brush + pins)
  } else {
    (@rack.brush + 1 - pins, @rack.brush + 1)
  }

  0 <= from < to <= @lengths.size and every pin in from..to { not @pins.has(pin) }
}

// Passes up to `pins` that are down.
inline fn Carriage.pass(edit self, pins: Size, until: Ticks) {
  proved require @is_due(until) and @is_clear_for(pins)

  passed = min(pins, (until - @due) / pin_ticks + 1)
  (brush, sweep) = travel(@rack.brush, @sweep, passed, @lengths.size)
  @rack.move_to(brush)
  @sweep = sweep
  @due += passed * pin_ticks
}

// Goes to the next raised pin, lifts its record at `start`, plays that side and puts it back.
inline fn Carriage.play(edit self, pin: Size, start: Ticks) -> Play {
  proved require @pins.has(pin) and @is_next(pin)
  claim result.side == pin and result.lifted_at() == start and @rack.brush == pin

  @pins.put(pin, false)
  @rack.move_to(pin)
  @rack.lift()
  @rack.flip_for_b_side()
  side = @rack.side_up()
  @rack.flip_for_b_side()
  @rack.put_back()

  moving = transfer_ticks + pin % 2 * flip_ticks
  play = Play { side, at: start + moving }
  @due = play.at + (@lengths[side] + (moving + pin_ticks))
  play
}

// Whether the brush comes to this pin in this sweep, and passes no raised one on the way.
spec fn Carriage.is_next(self, pin: Int) -> Bool {
  pin == @rack.brush or (@is_yet_to_read(pin) and @is_clear_for((pin - @rack.brush).abs()))
}

// Returns the brush and the sweep after passing some pins. Passing the last begins the next sweep,
// with that pin as its first.
fn travel(brush: Size, sweep: Size, distance: Size, pins: Size) -> (Size, Size) {
  if sweep % 2 == 0 {
    if brush + distance == pins { (pins - 1, sweep + 1) } else { (brush + distance, sweep) }
  } else {
    if distance == brush + 1 { (0, sweep + 1) } else { (brush - distance, sweep) }
  }
}
