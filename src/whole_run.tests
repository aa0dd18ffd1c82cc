import ./entry { Entry }
import ./pulses { Order, Rotor }
import ./samples { first_try }
import ./tape { Layout }

fn train(start: Ticks, booth: Size, side: Size) -> Train { first_try(start, Order { booth, side }) }

fn press(at: Ticks, booth: Size, side: Size) -> Press { Press { at, order: Order { booth, side } } }

fn selection(at: Ticks, order: Order) -> Entry {
  Entry { at, booth: order.booth, action: :select(order.side) }
}

// The claims are about runs that return, and this shows that one with every kind of ending does.
test "a whole run has the same outcome however it's cut into batches" {
  refused: List<Press> = [press(10, 0, 1), press(110, 0, 2)]
  garbled: List<Train> = [train(100, 0, 3), train(120, 1, 1)]
  accepted: List<Train> = [train(200, 0, 0), train(300, 1, 3), train(400, 0, 3)]
  var entries = refused.map(keyed => selection(keyed.at, keyed.order))
    + (garbled + accepted).map(sent => selection(sent.start, sent.order))
  for booth in 0..2 {
    entries.push(Entry { at: 50, booth, action: :insert(:dime) })
  }

  tape =
    samples.tape_of(Layout(Rotor { booths: 2, slots: 2 }), entries.sorted_by(entry => entry.at))

  expect play_tape(tape, [500, 500, 500, 500], [each(1..10), each(1, 2, 9)]) == Outcome {
    accepted,
    garbled,
    refused,
    plays: [
      (Play { side: 0, at: 334 }, copy accepted[..1]),
      (Play { side: 3, at: 1099 }, copy accepted[1..]),
    ],
    credits: [0, 1],
    cents: 20,
  }
}

test "held orders outlast their batches, and the last line" {
  presses: List<Press> = [press(100, 0, 3), press(110, 0, 3), press(110, 0, 0), press(120, 1, 3)]
  entries = List.filled_by(2, booth => Entry { at: 50, booth, action: :insert(:dime) })
    + presses.map(keyed => selection(keyed.at, keyed.order))

  tape = samples.tape_of(Layout(Rotor { booths: 2, slots: 2 }), entries)
  accepted: List<Train> = [
    Train { ..train(149, 0, 3), pressed_at: 100, attempt: 2 },
    Train { ..train(178, 0, 0), pressed_at: 110 },
    Train { ..train(207, 1, 3), pressed_at: 120, attempt: 2 },
  ]

  outcome = play_tape(tape, [500, 500, 500, 500], [each(1..7), each(1, 9)], resends: true)
  expect outcome.accepted == accepted and outcome.credits == [0, 1]
  expect outcome.garbled == [train(100, 0, 3), train(120, 1, 3)] and outcome.refused == [presses[1]]
  expect outcome.plays.map(item => item.0.side) == [3, 3, 0]
}

test "a clear takes what no order needs, however the run is cut into batches" {
  entries = [
    Entry { at: 0, booth: 0, action: :insert(:quarter) },
    Entry { at: 0, booth: 1, action: :insert(:dime) },
    Entry { at: 10, booth: 0, action: :select(1) },
    Entry { at: 20, booth: 0, action: :clear },
    Entry { at: 50, booth: 0, action: :clear },
    Entry { at: 60, booth: 0, action: :select(2) },
  ]

  tape = samples.tape_of(Layout(Rotor { booths: 2, slots: 2 }), entries)
  outcome = play_tape(tape, [500, 500, 500, 500], [each(1..7)], resends: each(false, true))
  expect outcome.cleared == [Clearing { at: 20, booth: 0, credits: 5 }] and outcome.cents == 35
  expect outcome.accepted == [train(10, 0, 1)] and outcome.refused == [press(60, 0, 2)]
  expect outcome.credits == [0, 2]
}
