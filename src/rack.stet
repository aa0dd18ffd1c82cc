// The records in their slots, and the carriage's gripper, which holds one at a time.

// A record, known by the side that faces up.
pub data Record { side_up: Int }

// The slot where it belongs.
spec fn Record.home(self) -> Int { @side_up.floor_div(2) }

spec fn Record.is_flipped(self) -> Bool { @side_up % 2 != 0 }

// Pins 2n and 2n + 1 are at slot n.
pub type Rack {
  pub readonly slots: List<Record?>,
  pub readonly brush: Size,  // the pin that the carriage reads next, or whose record it has out
  pub readonly in_hand: Record?,
}
  claim @brush < 2 * @slots.size

  // Every record is in its own slot with its A side up, apart from one that the carriage holds.
  claim every slot, content in @slots {
    if @in_hand is not none and slot == @brush / 2 {
      content is none
    } else {
      content == Record { side_up: 2 * slot }
    }
  }

  // The carriage stays at that record's slot, and has it flipped only for the B side.
  claim if @in_hand is some(record) {
    record.home() == @brush / 2 and (@brush % 2 == 1 or not record.is_flipped())
  }

  // No move adds a slot, and none takes the carriage anywhere with a record in its hand.
  claim every method {
    @slots.size == old @slots.size
      and (@brush == old @brush or (@in_hand is none and old @in_hand is none))
  }

pub fn Rack.new(records: Size) -> Rack {
  require records > 0
  claim result.slots.size == records and result.brush == 0 and result.in_hand is none

  Rack {
    slots: List.filled_by(records, slot => some(Record { side_up: 2 * slot })),
    brush: 0,
    in_hand: none,
  }
}

pub inline fn Rack.move_to(edit self, pin: Size) {
  proved require @in_hand is none and pin < 2 * @slots.size
  claim @brush == pin and @in_hand is none

  @brush = pin
}

// Takes the record out of the slot that the carriage is at.
pub inline fn Rack.lift(edit self) {
  proved require @in_hand is none
  claim @in_hand == Record { side_up: @brush / 2 * 2 }

  @in_hand = @slots[@brush / 2].take()
}

// Turns the record over if the brush is on a B side's pin. That's done before and after playing it.
pub inline fn Rack.flip_for_b_side(edit self) {
  proved require @in_hand is not none
  claim old @in_hand is some(before)
    and @in_hand is some(after)
    and (after.is_flipped() != before.is_flipped()) == (@brush % 2 == 1)

  edit record = @in_hand else panic("a record is in hand")
  record.side_up ^= @brush % 2
}

// The needle plays whichever side of whichever record is under it.
pub inline fn Rack.side_up(self) -> Int {
  proved require @in_hand is not none

  record = @in_hand else panic("a record is in hand")
  record.side_up
}

// Puts the record into the slot that the carriage is at.
pub inline fn Rack.put_back(edit self) {
  proved require @in_hand is some(record) and not record.is_flipped()
  claim @in_hand is none

  @slots[@brush / 2] = @in_hand.take()
}
