// Reads the timed coins and selections, one on each line.
//
//     1 19:00:02 window coin 25
//     1 19:00:05.5 window select 12B
import ./clock
import ./diner { Diner }
import ./jukebox { Action }
import ./tape { Layout, Tape }
import ./wall_boxes { Coin }

pub type Timeline { pub readonly tape: Tape, latest_ms: Size }

pub table Problem | message: LogLine {
  bad_line        | "expected DAY TIME BOOTH coin CENTS, or DAY TIME BOOTH select KEYS"
  bad_time        | "expected a day from 1 to 999999, and a time such as 19:05:00 or 19:05:00.25"
  out_of_order    | "this is earlier than the line before it"
  unknown_booth   | "the diner has no such booth"
  unknown_coin    | "a coin has to be 5, 10 or 25 cents"
  unknown_side    | "the rack has no such side. Expected a slot and A or B, such as 1A"
}

pub fn Timeline.new(diner: Diner) -> Timeline {
  Timeline { tape: Tape(Layout(diner.rotor())), latest_ms: 0 }
}

pub fn Timeline.add_line(edit self, diner: Diner, line: [u8]) {
  var words = line.words()
  day = words.next() else return
  if day.starts_with("#") { return }

  time = words.next() else fail Problem.bad_line
  name = words.next() else fail Problem.bad_line
  verb = words.next() else fail Problem.bad_line
  operand = words.next() else fail Problem.bad_line
  if words.next() is not none { fail Problem.bad_line }

  ms = clock.parse_moment(day, time) else fail Problem.bad_time
  if ms < @latest_ms { fail Problem.out_of_order }
  booth = diner.find_booth(name) else fail Problem.unknown_booth
  action = parse_action(diner, verb, operand)
  @tape.push(ms / clock.ms_per_tick, booth, @tape.layout.code(action))
  @latest_ms = ms
}

fn parse_action(diner: Diner, verb: [u8], operand: [u8]) -> Action {
  if verb == "select" {
    return :select(diner.find_side(operand) else fail Problem.unknown_side)
  }

  if verb != "coin" { fail Problem.bad_line }
  cents = operand.parse_digits(10)
  :insert(Coin.all.first_where(coin => coin.cents == cents) else fail Problem.unknown_coin)
}
