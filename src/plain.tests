// The plain version of the command. It reads the timeline word by word, plays it on the
// tick-by-tick model, and spells out each line of the report.
import ./clock
import ./diner { Diner }
import ./entry { Action, Entry }
import ./model { Happening }
import ./pulses { Order, Train }
import ./timeline { Mistake, Problem }

pub fn read_entries(diner: Diner, text: [u8]) -> List<Entry> {
  var entries = List<Entry>(), latest_ms = 0
  for index, line in (text.strip_prefix("\u{feff}") else text).lines() {
    words = line.words().list()
    if words.is_empty() or words[0].starts_with("#") { continue }
    entry = read_entry(diner, words, edit latest_ms) catch problem {
      fail Mistake { line: index + 1, problem }
    }

    entries.push(entry)
  }

  entries
}

fn read_entry(diner: Diner, words: [[u8]], edit latest_ms: Int) -> Entry {
  [day, time, name, verb, ..] = words else fail Problem.bad_line
  if words.size != (if verb == "clear" { 4 } else { 5 }) { fail Problem.bad_line }
  ms = clock.parse_moment(day, time) else fail Problem.bad_time
  if ms < latest_ms { fail Problem.out_of_order }
  latest_ms = ms
  booth = diner.find_booth(name) else fail Problem.unknown_booth
  if verb == "clear" { return Entry { at: ms / 20, booth, action: :clear } }
  Entry { at: ms / 20, booth, action: read_action(diner, verb, words[4]) }
}

fn read_action(diner: Diner, verb: [u8], operand: [u8]) -> Action {
  if verb == "select" {
    return :select(diner.find_side(operand) else fail Problem.unknown_side)
  }

  if verb != "coin" { fail Problem.bad_line }
  match operand.parse_digits(10) {
    some(5) => :insert(:nickel)
    some(10) => :insert(:dime)
    some(25) => :insert(:quarter)
    else => fail Problem.unknown_coin
  }
}

// Returns the listing and the totals.
pub fn report(diner: Diner, entries: [Entry], resends: Bool) -> (Text, Text) {
  (log, credits) =
    model.run(diner.booths.size, diner.songs.map(song => song.length), entries, resends)
  (listing(diner, log), totals(diner, entries, log, credits, resends))
}

pub fn listing(diner: Diner, log: [(Int, Happening)]) -> Text {
  var out = "", day = 0
  for (at, happening) in log {
    line = describe(diner, at, happening) else continue
    if at / 4_320_000 + 1 != day {
      day = at / 4_320_000 + 1
      out.add("Day {day}\n")
    }

    clock_face = [at / 180_000 % 24, at / 3000 % 60, at / 50 % 60].map(n => n.zero_pad(2)).join(":")
    out.add("  {clock_face}.{(at % 50 * 2).zero_pad(2)}  {line}\n")
  }

  out
}

fn describe(diner: Diner, at: Int, happening: Happening) -> Text? {
  match happening {
    :decoded(:accepted(_)) => none
    :decoded(:garbled(trains)) =>
      "garbled  {trains.map(train => numbered(diner, train)).join(", ")}"
    :refused(order, :no_credit) => "refused  {from(diner, order)}: no credit"
    :refused(order, :rotor_turning) => "refused  {from(diner, order)}: still sending its last order"
    :refused(order, :already_held) => "refused  {from(diner, order)}: already holding it"
    :refused(order, :no_spare_credit) => "refused  {from(diner, order)}: no credit to spare"
    :cleared(booth, 1) => "cleared  1 credit from {diner.booths[booth]}"
    :cleared(booth, credits) => "cleared  {credits} credits from {diner.booths[booth]}"
    :played(side, orders) => {
      song = diner.songs[side]
      waits = orders.map(
        train => "{diner.booths[train.order.booth]} waited {length(since_press(train, at))}"
      )

      "playing  {keys(side)} {song.title}, by {song.artist} ({waits.join(", ")})"
    }
  }
}

fn keys(side: Size) -> Text { "{side / 2 + 1}{if side % 2 == 0 { "A" } else { "B" }}" }

fn from(diner: Diner, order: Order) -> Text {
  "{keys(order.side)} from {diner.booths[order.booth]}"
}

fn numbered(diner: Diner, train: Train) -> Text {
  from(diner, train.order) + if train.attempt == 1 { "" } else { " (try {train.attempt})" }
}

fn since_press(train: Train, at: Int) -> Int { at - train.pressed_at }

fn length(ticks: Int) -> Text {
  seconds = (ticks + 25) / 50
  "{seconds / 60}:{(seconds % 60).zero_pad(2)}"
}

fn totals(
  diner: Diner,
  entries: [Entry],
  log: [(Int, Happening)],
  credits: [Size],
  resends: Bool,
) -> Text {
  var accepted = 0, garbled = 0, refused = 0, plays = 0, waits = List<Int>(), held = List<Int>()
  var cleared = 0
  for (at, happening) in log {
    match happening {
      :decoded(:accepted(train)) => {
        accepted += 1
        held.push(since_press(train, at))
      }
      :decoded(:garbled(trains)) => garbled += trains.size
      :refused(_, _) => refused += 1
      :cleared(_, count) => cleared += count
      :played(_, orders) => {
        plays += 1
        waits += orders.map(train => since_press(train, at))
      }
    }
  }

  merged = accepted - plays
  var out = "Totals\n  orders   {entries.count(entry => entry.action is :select(_))}: "
  if resends {
    out.add("{accepted} accepted, {refused} refused\n")
    out.add("  trains   {accepted + garbled} sent, {garbled} garbled\n")
    if held.max() is some(longest) {
      out.add("  held     {length(held.sum() / accepted)} on average, {length(longest)} at most\n")
    }
  } else {
    out.add("{accepted} accepted, {garbled} garbled, {refused} refused\n")
  }

  out.add("  plays    {plays}, with {merged} order{if merged == 1 { "" } else { "s" }} merged\n")
  if waits.max() is some(longest) {
    out.add("  waits    {length(waits.sum() / accepted)} on average, {length(longest)} at most\n")
  }

  cents = entries.sum(entry => if entry.action is :insert(coin) { coin.cents } else { 0 })
  out.add("  takings  ${cents / 100}.{(cents % 100).zero_pad(2)}\n")
  if cleared == 1 { out.add("  cleared  1 credit\n") }
  if cleared > 1 { out.add("  cleared  {cleared} credits\n") }

  var unspent = List<Text>()
  for booth, credit in credits {
    if credit > 0 { unspent.push("{diner.booths[booth]} {credit}") }
  }

  out + "  credit   {if unspent.is_empty() { "none left" } else { unspent.join(", ") }}\n"
}

pub type Outcome = entries(List<Entry>) | mistake(Mistake)

pub fn outcome(diner: Diner, text: [u8]) -> Outcome {
  :entries(read_entries(diner, text) catch mistake { return :mistake(mistake) })
}
