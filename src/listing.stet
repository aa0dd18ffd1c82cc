// Writes a line for each play, garbled burst and refusal, under a heading for its day.
//
// Every piece of a line is spelled out beforehand. It's added to the text as a block of a fixed
// size, which takes a store or two, and what's too much is then cut off.
import ./clock { Ticks, ticks_per_day, ticks_per_second }
import ./diner { Diner }
import ./jukebox { Link, Log, Mishap, no_order }
import ./pulses { Order }
import ./report { Totals }
import ./wall_boxes { Refusal }

// Some bytes, with the first `n` of them in a block.
type Phrase<n> { block: [u8; n], block_size: Size, rest: List<u8> }

fn phrase<n>(bytes: [u8]) -> Phrase<n> {
  var block = [u8(0); n]
  block_size = min(bytes.size, n)
  block[..block_size].copy_from(bytes[..block_size])
  Phrase { block, block_size, rest: copy bytes[block_size..] }
}

inline fn put<n>(edit out: List<u8>, phrase: Phrase<n>) {
  end = out.size + phrase.block_size
  out.extend(phrase.block)
  out.truncate(end)
  if not phrase.rest.is_empty() { out.extend(phrase.rest) }
}

pub type Listing {
  songs: List<Phrase<64>>,    // "4A Sha-La Saturday, by The Del-Rays ("
  waiters: List<Phrase<32>>,  // "window waited "
  keys: List<Phrase<16>>,     // "4A from "
  booths: List<Phrase<16>>,
}

pub fn Listing.new(diner: Diner) -> Listing {
  var listing = Listing {
    songs: [],
    waiters: diner.booths.map(name => phrase<32>("{name} waited ")),
    keys: [],
    booths: diner.booths.map(name => phrase<16>(name)),
  }

  for side, song in diner.songs {
    keys = "{side / 2 + 1}{if side % 2 == 0 { "A" } else { "B" }}"
    listing.songs.push(phrase<64>("{keys} {song.title}, by {song.artist} ("))
    listing.keys.push(phrase<16>("{keys} from "))
  }

  listing
}

// A generous size for the line of a play with one order.
pub fn Listing.longest_play(self) -> Size {
  128
    + (@songs.map(song => song.rest.size).max() else 0)
    + (@waiters.map(waiter => waiter.rest.size).max() else 0)
}

// Adds a log's lines to `out`, and returns its totals.
pub simd fn Listing.write(self, edit out: List<u8>, log: Log) -> Totals {
  var midnight = if log.previous is some(at) { at - at % ticks_per_day } else { -ticks_per_day }
  var totals = Totals.without_waits(log), merged = List<Link>(), mishaps = log.mishaps[..]
  for (play, last) in log.plays {
    while mishaps.first() is some((at, mishap)) and at < play.at {
      @write_mishap(edit out, edit midnight, at, mishap)
      mishaps = mishaps[1..]
    }

    begin_line(edit out, edit midnight, play.at, "playing")
    put(edit out, @songs[play.side])

    // The chain runs backward, so the orders that merged wait their turn on a stack.
    var link = last
    while log.earlier[link] != no_order {
      merged.push(link)
      link = log.earlier[link]
    }

    loop {
      train = log.orders[link]
      totals.add_wait(play.at - train.start)
      put(edit out, @waiters[train.order.booth])
      put_length(edit out, play.at - train.start)
      link = merged.pop() else break
      out.extend(", ")
    }

    out.extend(")\n")
  }

  for (at, mishap) in mishaps { @write_mishap(edit out, edit midnight, at, mishap) }
  totals
}

inline fn Listing.write_mishap(
  self,
  edit out: List<u8>,
  edit midnight: Ticks,
  at: Ticks,
  mishap: Mishap,
) {
  match mishap {
    :garbled(trains) => {
      begin_line(edit out, edit midnight, at, "garbled")
      for i, train in trains {
        if i > 0 { out.extend(", ") }
        @put_order(edit out, train.order)
      }

      out.push('\n')
    }
    :refused(order, refusal) => {
      begin_line(edit out, edit midnight, at, "refused")
      @put_order(edit out, order)
      put_reason(edit out, refusal)
    }
  }
}

inline fn Listing.put_order(self, edit out: List<u8>, order: Order) {
  put(edit out, @keys[order.side])
  put(edit out, @booths[order.booth])
}

inline fn put_reason(edit out: List<u8>, refusal: Refusal) {
  match refusal {
    :rotor_turning => out.extend(": still sending its last order\n")
    :no_credit => out.extend(": no credit\n")
  }
}

// `midnight` is when the day of the latest heading began.
inline fn begin_line(edit out: List<u8>, edit midnight: Ticks, at: Ticks, label: [u8]) {
  if at - midnight >= ticks_per_day {
    midnight = at - at % ticks_per_day
    out.extend("Day ")
    out.extend_number(at / ticks_per_day + 1, 10)
    out.push('\n')
  }

  put_time(edit out, u32(at - midnight))
  out.put_le64(label.load_le64_padded() | u64(' ') << 56)
  out.push(' ')
}

// These tables hold text as little-endian numbers: "07", "  19:05:" and "7:".
const pairs = List.filled_by(100, n => n.zero_pad(2).bytes.load_le16(0))

const times = List.filled_by(24 * 60, minute => {
  "  {(minute / 60).zero_pad(2)}:{(minute % 60).zero_pad(2)}:".bytes.load_le64(0)
})

const short_lengths = List.filled_by(1000, minutes => "{minutes}:  ".bytes.load_le32(0))

// Adds a time of day, such as "  19:05:00.24  ".
inline fn put_time(edit out: List<u8>, tick: u32) {
  seconds = tick / ticks_per_second
  hundredths = tick % ticks_per_second * (100 / ticks_per_second)
  end = out.size + 15
  out.put_le64(times[seconds / 60])
  out.put_le64(
    u64(pairs[seconds % 60]) | u64(pairs[hundredths]) << 24 | "\0\0.\0\0  \0".bytes.load_le64(0)
  )
  out.truncate(end)
}

// Adds a length of time to the nearest second, such as "2:31".
inline fn put_length(edit out: List<u8>, length: Ticks) {
  seconds = (u64(length) + ticks_per_second / 2) / ticks_per_second
  minutes = Int(seconds / 60)
  if minutes < short_lengths.size {
    end = out.size + 2 + Int(minutes >= 10) + Int(minutes >= 100)
    out.put_le32(short_lengths[minutes])
    out.truncate(end)
  } else {
    out.extend_number(minutes, 10)
    out.push(':')
  }

  out.put_le16(pairs[Int(seconds % 60)])
}
