// Writes a line for each play, garbled burst, refusal and clear, under a heading for its day.
// Nearly every piece of a line is spelled out beforehand.
import ./clock { Ticks, ticks_per_day, ticks_per_second }
import ./diner { Diner, keys_of }
import ./log { Link, Log, Notice, no_order }
import ./page { Page, Phrase }
import ./pulses { Train }
import ./report { Totals }

pub type Listing {
  songs: List<Phrase<64>>,    // "4A Sha-La Saturday, by The Del-Rays ("
  waiters: List<Phrase<32>>,  // "window waited "
  keys: List<Phrase<16>>,     // "4A from "
  booths: List<Phrase<16>>,
}

pub fn Listing.new(diner: Diner) -> Listing {
  var listing = Listing {
    songs: [],
    waiters: diner.booths.map(name => Phrase.of<32>("{name} waited ")),
    keys: [],
    booths: diner.booths.map(name => Phrase.of<16>(name)),
  }

  for side, song in diner.songs {
    keys = keys_of(side)
    listing.songs.push(Phrase.of<64>("{keys} {song.title}, by {song.artist} ("))
    listing.keys.push(Phrase.of<16>("{keys} from "))
  }

  listing
}

// A generous size for the line of a play with one order.
pub fn Listing.longest_play(self) -> Size {
  128
    + (@songs.map(song => song.rest.size).max() else 0)
    + (@waiters.map(waiter => waiter.rest.size).max() else 0)
}

// Adds a log's lines to a page, and returns its totals.
pub simd fn Listing.write(self, edit out: Page, log: Log) -> Totals {
  var midnight = if log.previous is some(at) { at - at % ticks_per_day } else { -ticks_per_day }
  var totals = Totals.without_waits(log), merged = List<Link>()
  var notices = log.notices[..], next_notice = time_of_first(notices)
  for (play, last) in log.plays {
    while next_notice < play.at {
      midnight = @write_notice(edit out, midnight, next_notice, notices[0].1)
      notices = notices[1..]
      next_notice = time_of_first(notices)
    }

    midnight = begin_line(edit out, midnight, play.at, playing, @songs[play.side])

    // The chain runs backward, so the orders that merged wait their turn on a stack.
    var link = last
    while log.earlier[link] != no_order {
      merged.push(link)
      link = log.earlier[link]
    }

    loop {
      train = log.orders[link]
      wait = play.at - train.pressed_at
      totals.add_wait(wait)
      ending = if merged.is_empty() { end_of_list } else { comma }
      write_wait(edit out, @waiters[train.order.booth], wait, ending)
      link = merged.pop() else break
    }
  }

  for (at, notice) in notices { midnight = @write_notice(edit out, midnight, at, notice) }
  totals
}

fn time_of_first(notices: [(Ticks, Notice)]) -> Ticks { notices.first()?.0 else Ticks.max_value() }

// Takes and returns a midnight, as `begin_line` does.
simd fn Listing.write_notice(
  self,
  edit out: Page,
  midnight: Ticks,
  at: Ticks,
  notice: Notice,
) -> Ticks {
  match notice {
    :garbled(trains) => {
      today = begin_line(edit out, midnight, at, garbled, @keys[trains[0].order.side])
      @write_sender(edit out, trains[0])
      for train in trains[1..] {
        out.put(separator)
        out.put(@keys[train.order.side])
        @write_sender(edit out, train)
      }

      out.put(newline)
      today
    }
    :refused(order, refusal) => {
      today = begin_line(edit out, midnight, at, refused, @keys[order.side])
      out.put(@booths[order.booth])
      match refusal {
        :rotor_turning => out.put(still_sending)
        :already_held => out.put(already_holding)
        :no_credit => out.put(no_credit)
        :no_spare_credit => out.put(no_spare_credit)
      }

      today
    }
    :cleared(booth, credits) => {
      amount = Phrase.of<32>("{report.credits_text(credits)} from ")
      today = begin_line(edit out, midnight, at, cleared, amount)
      out.put(@booths[booth])
      out.put(newline)
      today
    }
  }
}

inline fn Listing.write_sender(self, edit out: Page, train: Train) {
  out.put(@booths[train.order.booth])
  if train.attempt > 1 { out.add(" (try {train.attempt})") }
}

const separator = Phrase.of<2>(", ")
const newline = Phrase.of<1>("\n")
const still_sending = Phrase.of<32>(": still sending its last order\n")
const already_holding = Phrase.of<32>(": already holding it\n")
const no_credit = Phrase.of<16>(": no credit\n")
const no_spare_credit = Phrase.of<32>(": no credit to spare\n")

// From here on, text is held in little-endian numbers.
fn packed(text: Str) -> u64 { text.bytes.load_le64_padded() }

const playing = packed("playing ")
const garbled = packed("garbled ")
const refused = packed("refused ")
const cleared = packed("cleared ")
const comma = u16(packed(", "))
const end_of_list = u16(packed(")\n"))

const ticks_per_minute = 60 * ticks_per_second

// The three parts of a time of day, such as "  19:05:", "00" and ".24  ".
const minutes_of_day = List.filled_by(24 * 60, minute => {
  packed("  {(minute / 60).zero_pad(2)}:{(minute % 60).zero_pad(2)}:")
})

const seconds_of_minute = List.filled_by(60, seconds => u16(packed(seconds.zero_pad(2))))

const ticks_of_second = List.filled_by(ticks_per_second, tick => {
  packed(".{(tick * 100 / ticks_per_second).zero_pad(2)}  ")
})

// Writes the time, the label and the first phrase. `midnight` is when the day of the latest heading
// began, and so is the result. Each piece is stored at its own column:
//
//     0       8 10   15      23
//     |       | |    |       |24
//     v       v v    v       vv
//       19:05:00.24  playing  4A Sha-La Saturday, by The Del-Rays (
//
// The store at 10 has five bytes of text and three of padding, so the label has to be stored after
// it. The label has room for just one of its two spaces.
inline fn begin_line<n>(
  edit out: Page,
  midnight: Ticks,
  at: Ticks,
  label: u64,
  phrase: Phrase<n>,
) -> Ticks {
  today = if at - midnight < ticks_per_day { midnight } else { write_heading(edit out, at) }
  tick = TickOfDay(at - today)
  out.write((edit window) => {
    end = phrase.store(edit window, 24)
    window.store_le64(0, minutes_of_day[tick / ticks_per_minute])
    window.store_le16(8, seconds_of_minute[tick % ticks_per_minute / ticks_per_second])
    window.store_le64(10, ticks_of_second[tick % ticks_per_second])
    window.store_le64(15, label)
    window[23] = ' '
    end
  })

  out.finish(phrase)
  today
}

type TickOfDay = Int where 0 <= it < ticks_per_day

fn write_heading(edit out: Page, at: Ticks) -> Ticks {
  out.add("Day {at / ticks_per_day + 1}\n")
  at - at % ticks_per_day
}

// How a wait that's under 1000 minutes begins, such as "2:".
type Minutes { text: u32, size: MinutesSize }
type MinutesSize = u8 where it <= 4

const wait_minutes = List.filled_by(1000, minutes => {
  Minutes { text: u32(packed("{minutes}:")), size: u8("{minutes}:".size) }
})

type ShortWait = Int where 0 <= it < 1000 * ticks_per_minute

inline fn write_wait(edit out: Page, waiter: Phrase<32>, wait: Ticks, ending: u16) {
  rounded = ShortWait.of(wait + ticks_per_second / 2)
    else return write_any_wait(edit out, waiter, wait, ending)
  if not waiter.rest.is_empty() { return write_any_wait(edit out, waiter, wait, ending) }

  minutes = wait_minutes[rounded / ticks_per_minute]
  out.write((edit window) => {
    at = waiter.store(edit window, 0)
    window.store_le32(at, minutes.text)
    window.store_le16(
      at + minutes.size,
      seconds_of_minute[rounded % ticks_per_minute / ticks_per_second],
    )
    window.store_le16(at + minutes.size + 2, ending)
    at + minutes.size + 4
  })
}

fn write_any_wait(edit out: Page, waiter: Phrase<32>, wait: Ticks, ending: u16) {
  var length = ""
  clock.write_length(edit length, wait)
  out.put(waiter)
  out.add(length)
  out.add(ending.le_bytes())
}
