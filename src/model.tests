// The plain version of the jukebox. It takes every tick in turn, moves each wiper one contact at a
// time, and counts pulses as a stepping relay would. It shares only data types with the real one.
import ./entry { Entry }
import ./pulses { Order, Train }
import ./wall_boxes { Reading, Refusal }

pub type Happening =
  | refused(Order, Refusal)
  | cleared(booth: Size, credits: Size)
  | decoded(Reading)
  | played(side: Size, orders: List<Train>)

type Sender { credit: Size = 0, signal: Deque<Bool> = Deque(), held: List<Held> = [] }

// `line` is the press's place in the timeline.
type Held { order: Order, line: Int, pressed_at: Int, tries: Int = 0 }

type Model {
  lengths: List<Int>,
  resends: Bool,
  now: Int = 0,
  log: List<(Int, Happening)> = [],
  senders: List<Sender>,

  // The decoder
  groups: List<Int> = [],
  silence: Int = 0,
  elapsed: Int = 0,
  sent: List<Train> = [],

  // The carriage
  waiting: List<List<Train>>,
  position: Int = 0,  // counts up the rack and then down it again
  next_read: Int? = none,
  needle: (Int, Happening)? = none,
  returned_at: Int? = none,
}

// Returns all that happened, and the credit that's left.
pub fn run(
  booths: Size,
  lengths: [Int],
  entries: [Entry],
  resends: Bool,
) -> (List<(Int, Happening)>, List<Size>) {
  var model = Model {
    lengths: copy lengths,
    resends,
    senders: List.filled(booths, Sender {}),
    waiting: List.filled(lengths.size, List<Train>()),
  }

  var next = 0
  while next < entries.size or model.groups.size > 0 or model.next_read is not none {
    // Nothing moves between a silent wire with a parked carriage and the next customer.
    if model.groups.is_empty() and model.next_read is none { model.now = entries[next].at }
    model.move_carriage()
    model.release_decoder()
    while entries.get(next) is some(entry) and entry.at == model.now {
      model.serve(entry, next)
      next += 1
    }

    model.turn_rotors()
    model.now += 1
  }

  (model.log, model.senders.map(sender => sender.credit))
}

fn Model.pulses_in_a_train(self) -> Int { @senders.size + @lengths.size / 2 + 3 }

fn Model.serve(edit self, entry: Entry, line: Int) {
  edit sender = @senders[entry.booth]
  match entry.action {
    :insert(:nickel) => sender.credit += 1
    :insert(:dime) => sender.credit += 2
    :insert(:quarter) => sender.credit += 6
    :select(side) if @resends => @hold(Order { booth: entry.booth, side }, line)
    :select(side) => @press(Order { booth: entry.booth, side })
    :clear => @clear(entry.booth)
  }
}

// A credit is in use if an order that the box holds, or is still sending, may yet need it.
fn Model.clear(edit self, booth: Size) {
  edit sender = @senders[booth]
  var cancelled = 0
  while sender.credit > sender.held.size and (sender.credit > 1 or sender.signal.is_empty()) {
    sender.credit -= 1
    cancelled += 1
  }

  if cancelled > 0 { @log.push((@now, :cleared(booth, cancelled))) }
}

fn Model.press(edit self, order: Order) {
  if @senders[order.booth].signal.size > 0 {
    @log.push((@now, :refused(order, :rotor_turning)))
  } else if @senders[order.booth].credit == 0 {
    @log.push((@now, :refused(order, :no_credit)))
  } else {
    @send(Train { start: @now, order, pressed_at: @now })
  }
}

fn Model.hold(edit self, order: Order, line: Int) {
  sender = @senders[order.booth]
  if sender.held.any(held => held.order == order) {
    @log.push((@now, :refused(order, :already_held)))
  } else if sender.credit == 0 {
    @log.push((@now, :refused(order, :no_credit)))
  } else if sender.held.size >= sender.credit {
    @log.push((@now, :refused(order, :no_spare_credit)))
  } else {
    @senders[order.booth].held.push(Held { order, line, pressed_at: @now })
    if sender.held.is_empty() { @send_held(order) }
  }
}

fn Model.send_held(edit self, order: Order) {
  edit held = @senders[order.booth].held.first_where(item => item.order == order)
    else panic("the box holds it")
  held.tries += 1
  train = Train { start: @now, order, pressed_at: held.pressed_at, attempt: held.tries }
  @send(train)
}

fn Model.send(edit self, train: Train) {
  order = train.order
  var counts: List<Int> = [order.booth + 1, order.side / 2 + 1, order.side % 2 + 1]
  counts.push(@pulses_in_a_train() - counts.sum())
  signal = counts.map(count => "|.".repeat(count)).join("..") + ".".repeat(9)
  for byte in signal.bytes { @senders[order.booth].signal.push_back(byte == '|') }
  @sent.push(train)
}

fn Model.turn_rotors(edit self) {
  var is_closed = false
  for edit sender in @senders {
    if sender.signal.pop_front() == true { is_closed = true }
  }

  if is_closed {
    if @groups.is_empty() or @silence > 1 { @groups.push(0) }
    @groups[@groups.size - 1] += 1
  }

  @silence = if is_closed { 0 } else { @silence + 1 }
  if @groups.size > 0 { @elapsed += 1 }
}

fn Model.release_decoder(edit self) {
  if @groups.is_empty() or @silence < 10 { return }

  pulses = @pulses_in_a_train()
  if @groups is [booth, slot, face, _] and @groups.sum() == pulses and @elapsed == 2 * pulses + 15 {
    order = Order { booth: booth - 1, side: 2 * (slot - 1) + face - 1 }
    train = Train { ..@sent[0], start: @now - @elapsed, order }
    @senders[order.booth].credit -= 1
    @senders[order.booth].held.retain(held => held.order != order)
    @waiting[order.side].push(train)
    if @next_read is none { @next_read = @now + 5 }
    @log.push((@now, :decoded(:accepted(train))))
  } else {
    @log.push((@now, :decoded(:garbled(@sent))))
  }

  @groups.clear()
  @sent.clear()
  @elapsed = 0

  all_held = @senders.flat_map(sender => sender.held)
  if all_held.min_by(held => held.line) is some(oldest) { @send_held(oldest.order) }
}

fn Model.move_carriage(edit self) {
  if @needle is some((at, play)) and at == @now { @log.push((at, play)) }
  if @returned_at == @now and @waiting.all(orders => orders.is_empty()) { @next_read = none }
  if @next_read != @now { return }

  sides = @lengths.size
  side = if @position < sides { @position } else { 2 * sides - 1 - @position }
  @position = (@position + 1) % (2 * sides)
  var busy = 0
  if @waiting[side].size > 0 {
    handling = if side % 2 == 0 { 100 } else { 150 }
    @needle = (@now + handling, :played(side, replace(edit @waiting[side], [])))
    busy = 2 * handling + @lengths[side]
    @returned_at = @now + busy
  }

  @next_read = @now + busy + 5
}
