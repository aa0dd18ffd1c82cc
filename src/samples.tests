// Made-up diners and timelines, which favor what real ones lack: odd spellings, long names, ties
// and mistakes.
import random { Rng }
import ./carriage { Play }
import ./clock { Ticks, ticks_per_day }
import ./diner { Diner }
import ./entry { Entry }
import ./log { Log, no_order }
import ./pulses { Order, Train }
import ./tape { Layout, Playback, Tape }

pub fn diner_of(text: Str) -> Diner {
  var diner = Diner()
  for line in text.lines() { diner.add_line(line) }
  diner.check_complete()
  diner
}

pub fn small_diner() -> Diner {
  diner_of("booths window corner\nrecord The Comets | Blue Neon 2:00 | Last Call 1:00")
}

fn pick<T: Copy>(edit rng: Rng, items: [T]) -> T { items[rng.below(items.size)] }

// The names have many lengths, and long beginnings in common. Each side lasts a few seconds.
pub fn any_diner(edit rng: Rng) -> Text {
  var text = "booths"
  for booth in 0..pick(edit rng, [1, 2, 5, 40]) {
    text.add(" {pick(edit rng, ["b", "é"]).repeat(pick(edit rng, [0, 3, 7, 14, 15, 40]))}{booth}")
  }

  for _ in 0..pick(edit rng, [1, 3, 33, 120]) {
    title = "x".repeat(1 + rng.below(pick(edit rng, [20, 150])))
    text.add("\nrecord Zoë | {title} 0:0{1 + rng.below(9)} | y 0:0{1 + rng.below(9)}")
  }

  text
}

// It starts shortly before a midnight, and has no mistakes.
pub fn any_timeline(edit rng: Rng, diner: Diner, lines: Size) -> Text {
  var text = pick(edit rng, ["", "", "\u{feff}"]).repeat(1)
  var ms = pick(edit rng, [1, 9, 99_999, 999_990]) * 86_400_000 - rng.below(100_000)
  ending = pick(edit rng, ["\n", "\n", "\r\n"])
  for _ in 0..lines {
    ms += rng.below(pick(edit rng, [1, 30, 3000, 3000, 20_000, 20_000, 50_000]))
    if rng.below(30) == 0 { ms += rng.below(pick(edit rng, [3_000_000, 20_000_000])) }
    places = pick(edit rng, [3, 3, 3, 2, 1, 0])
    ms = ms.round_up(10.pow(3 - places))

    words: List<Text> = [
      "{zeros(edit rng)}{ms / 86_400_000 + 1}",
      time_of_day(ms, places),
      pick(edit rng, diner.booths),
      any_action(edit rng, diner),
    ]

    text.add(match rng.below(20) {
      0 => " {words.join("\t")} "
      1 => "{words.join("  ")}{ending}"
      2 => "# {words.join(" ")}{ending}{words.join(" ")}"
      else => words.join(" ")
    })

    text.add(ending)
  }

  if rng.below(2) == 0 { text } else { text.trim_suffix(ending) }
}

fn zeros(edit rng: Rng) -> Str {
  if rng.below(20) == 0 { "000" } else { "" }
}

fn time_of_day(ms: Int, places: Int) -> Text {
  clock_face = [ms / 3_600_000 % 24, ms / 60_000 % 60, ms / 1000 % 60].map(n => n.zero_pad(2))
  fraction = if places == 0 { "" } else { ".{(ms % 1000).zero_pad(3).first_bytes(places)}" }
  "{clock_face.join(":")}{fraction}"
}

fn any_action(edit rng: Rng, diner: Diner) -> Text {
  if rng.below(8) == 0 { return "clear" }
  if rng.below(3) == 0 { return "coin {zeros(edit rng)}{pick(edit rng, [5, 10, 25])}" }
  slot = 1 + rng.below(1 + rng.below(diner.songs.size / 2))
  "select {zeros(edit rng)}{slot}{pick(edit rng, ["A", "A", "B", "B", "a", "b"])}"
}

// Changes, adds or removes one byte, or overwrites a run of them.
pub fn damage(edit rng: Rng, edit text: List<u8>) {
  if text.is_empty() { return }
  at = rng.below(text.size)
  byte = if rng.below(4) == 0 { u8(rng.below(256)) } else { pick(edit rng, " \n\0/0269:.#".bytes) }
  match rng.below(5) {
    0 => text.insert(at, byte)
    1 => text.remove(at)
    2 => text[at..min(at + 2 + rng.below(80), text.size)].fill(byte)
    else => text[at] = byte
  }
}

pub fn tape_of(layout: Layout, entries: [Entry]) -> Tape {
  var tape = Tape(layout)
  for entry in entries { tape.push(entry.at, entry.booth, layout.code(entry.action)) }
  tape
}

pub fn entries_on(take tape: Tape) -> List<Entry> {
  var playback = Playback(tape), entries = List<Entry>()
  while not playback.is_over() { entries.push(playback.read() else continue) }
  entries
}

// A train that starts as its keys are pressed.
pub fn first_try(start: Ticks, order: Order) -> Train { Train { start, order, pressed_at: start } }

pub const early = first_try(0, Order { booth: 0, side: 1 })
const late = first_try(2000, Order { booth: 1, side: 1 })

// It has a play that answers two orders, and a notice of each kind.
pub fn small_log() -> Log {
  Log {
    plays: [(Play { side: 1, at: 3000 }, 1)],
    orders: [early, late],
    earlier: [no_order, 0],
    notices: [
      (ticks_per_day - 1, :garbled([early, late])),
      (ticks_per_day, :refused(early.order, :no_credit)),
      (ticks_per_day + 50, :cleared(1, 3)),
    ],
    cents: 105,
  }
}
