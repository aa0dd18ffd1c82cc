// What a line of the timeline says, once it has been read.
import ./clock { Ticks }
import ./pulses { Rotor }
import ./wall_boxes { Coin }

pub type Action = insert(Coin) | select(side: Size) | clear

// Something that happens at a booth.
pub data Entry { at: Ticks, booth: Size, action: Action }

pub spec fn Action.suits(self, rotor: Rotor) -> Bool {
  if self is :select(side) { side < 2 * rotor.slots } else { true }
}

// Whether the entries are in order of time from `start` on, and name only booths and sides that
// exist.
pub spec fn is_timeline(entries: [Entry], rotor: Rotor, start: Int) -> Bool {
  (every entry in entries {
    start <= entry.at < Ticks.max_value()
      and entry.booth < rotor.booths
      and entry.action.suits(rotor)
  })
    and every j in 0..entries.size {
      every i in 0..j { entries[i].at <= entries[j].at }
    }
}
