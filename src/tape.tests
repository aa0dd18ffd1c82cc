import random
import ./samples { entries_on, tape_of }

// The pauses are next to powers of two, and half of the booths and sides are the last ones.
test "a tape gives back its entries, wherever it was spliced" (seed: u32) {
  var rng = random.new(seed)
  sizes = [1, 2, 3, 24, 32, 33, 100, 128, 129, 70_000, 1 << 30]
  rotor = Rotor { booths: sizes[rng.below(sizes.size)], slots: sizes[rng.below(sizes.size)] }
  var entries = List<Entry>(), at = 0
  for _ in 0..rng.below(60) {
    at += (1 << rng.below(if rng.below(8) == 0 { 36 } else { 20 })) - rng.below(2)
    action: Action = match rng.below(3) {
      0 => :insert(Coin.all[rng.below(3)])
      1 => :clear
      else => :select(min(rng.below(4 * rotor.slots), 2 * rotor.slots - 1))
    }

    entries.push(Entry { at, booth: min(rng.below(2 * rotor.booths), rotor.booths - 1), action })
  }

  splice = rng.below(entries.size + 1)
  var tape = tape_of(Layout(rotor), entries[..splice])
  tape.append(tape_of(Layout(rotor), entries[splice..]))
  expect entries_on(tape) == entries
}

test "an entry takes three bytes in a diner with 24 booths and 100 records" {
  entries: List<Entry> = [
    Entry { at: 60_000, booth: 23, action: :insert(:quarter) },
    Entry { at: 61_000, booth: 23, action: :select(199) },
    Entry { at: 91_000, booth: 23, action: :clear },
  ]

  expect tape_of(Layout(Rotor { booths: 24, slots: 100 }), entries).reel.end == 9
}
