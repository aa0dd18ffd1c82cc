import random
import ./customers { Customers }
import ./entry { Action, Entry }
import ./model { Happening }
import ./samples
import ./tape { Layout }
import ./wall_boxes { Coin }

type Story = List<(Ticks, Happening)>

// Takes a log after every `batch_size` entries. Also returns each order that the decoder accepted.
fn record(
  booths: Size,
  lengths: [Ticks],
  entries: [Entry],
  batch_size: Size,
  resends: Bool,
) -> (Story, Story, List<Size>) {
  rotor = Rotor { booths, slots: lengths.size / 2 }
  var customers = Customers(samples.tape_of(Layout(rotor), entries), resends)
  var jukebox = Jukebox(rotor, copy lengths)
  var listed = Story(), accepted = Story(), log = Log {}
  while not customers.have_left() {
    batch = customers.serve(batch_size, log)
    for train in batch.log.orders {
      accepted.push((train.start + rotor.revolution(), :decoded(:accepted(train))))
    }

    log = jukebox.catch_up(batch)
    expect log.previous == listed.last()?.0
    listed += story_of(log)
  }

  (listed, accepted, customers.booths.boxes.credits)
}

fn story_of(log: Log) -> Story {
  var story = Story()
  for (play, last) in log.plays { story.push((play.at, :played(play.side, log.chain(last)))) }

  expect log.plays.is_sorted_by(item => item.0.at) and log.notices.is_sorted_by(item => item.0)
  for (at, notice) in log.notices {
    match notice {
      :refused(order, refusal) => story.push((at, :refused(order, refusal)))
      :garbled(trains) => story.push((at, :decoded(:garbled(trains))))
      :cleared(booth, credits) => story.push((at, :cleared(booth, credits)))
    }
  }

  story.sorted_by(item => item.0)
}

// Checks from the log alone that nobody was cheated.
fn expect_fair(log: Story, entries: [Entry], credits: [Size], resends: Bool) {
  var owed = List<Train>(), spent = List.filled(credits.size, 0), answered = 0
  var cleared = List.filled(credits.size, 0)
  for (_, happening) in log {
    match happening {
      :refused(_, _) => answered += 1
      :cleared(booth, count) => cleared[booth] += count
      :decoded(:garbled(trains)) => if not resends { answered += trains.size }
      :decoded(:accepted(train)) => {
        expect entries.has(Entry {
          at: train.pressed_at,
          booth: train.order.booth,
          action: :select(train.order.side),
        })

        answered += 1
        spent[train.order.booth] += 1
        owed.push(train)
      }
      :played(side, orders) => {
        expect orders.size > 0 and orders.all(train => train.order.side == side and owed.has(train))
        owed.retain(train => not orders.has(train))
      }
    }
  }

  expect owed.is_empty() and log.map(item => item.0).is_sorted()
  expect answered == entries.count(entry => entry.action is :select(_))
  for booth, left in credits {
    bought = entries.sum(entry => if entry.booth == booth and entry.action is :insert(coin) {
      coin.credits
    } else {
      0
    })

    expect bought == spent[booth] + cleared[booth] + left
  }
}

fn expect_right(booths: Size, lengths: [Ticks], entries: [Entry]) {
  for resends in [false, true] { expect_as_model(booths, lengths, entries, resends) }
}

fn expect_as_model(booths: Size, lengths: [Ticks], entries: [Entry], resends: Bool) {
  (log, model_credits) = model.run(booths, lengths, entries, resends)
  for batch_size in [1, 7, 1000] {
    (listed, accepted, credits) = record(booths, lengths, entries, batch_size, resends)
    expect listed == log.filter(item => item.1 is not :decoded(:accepted(_)))
    expect accepted == log.filter(item => item.1 is :decoded(:accepted(_)))
    expect credits == model_credits
    expect_fair((listed + accepted).sorted_by(item => item.0), entries, credits, resends)
  }
}

type Booth = Int where 0 <= it < 3
type Side = Int where 0 <= it < 6
type Pause = Int where 0 <= it < 300
type Deed = insert(Coin) | select(Side) | clear

test "a small diner agrees with the model" (steps: List<(Pause, Booth, Deed)>) {
  var entries = List<Entry>(), at = 0
  for (pause, booth, deed) in steps {
    at += pause
    entries.push(Entry {
      at,
      booth,
      action: match deed {
        :insert(coin) => :insert(coin)
        :select(side) => :select(side)
        :clear => :clear
      },
    })
  }

  expect_right(3, [50, 51, 100, 7, 1, 300], entries)
}

// The pauses favor ties, near misses and lulls. The racks go from one record to several words of
// pins.
test "a long evening in a diner of any size agrees with the model" {
  set_time_limit(120s)
  var rng = random.new(each(0..4))
  (booths, slots) = each((1, 1), (2, 32), (5, 3), (12, 70))
  has_clears = each(false, true)
  revolution = Rotor { booths, slots }.revolution()
  lengths = List.filled_by(2 * slots, _ => rng.between(1, 400))

  var entries = List<Entry>(), at = 0
  for _ in 0..150 {
    at += match rng.below(6) {
      0 => rng.below(3)
      1 => revolution - 2 + rng.below(4)
      2 => rng.below(1500)
      else => rng.below(2 * revolution)
    }

    action: Action = if rng.below(4) == 0 {
      :insert(Coin.all[rng.below(3)])
    } else {
      :select(rng.below(2 * slots))
    }

    entries.push(Entry { at, booth: rng.below(booths), action })
    if has_clears and rng.below(6) == 0 {
      at += rng.below(revolution + 2)
      entries.push(Entry { at, booth: rng.below(booths), action: :clear })
    }
  }

  expect_right(booths, lengths, entries)
}

test "three booths that order at any moments close together agree with the model" {
  for second in 0..36 {
    for third in second..second + 36 by 5 {
      var entries = List.filled_by(3, booth => Entry { at: 0, booth, action: :insert(:nickel) })
      for booth, at in [0, second, third] {
        entries.push(Entry { at, booth, action: :select(3 - booth) })
      }

      expect_right(3, [1, 1, 1, 1], entries)
    }
  }
}

test "a clear at any moment of two booths' orders agrees with the model" {
  second = each(1, 16, 29, 30)  // The first train is on the wire from 1 until 30.
  for at in 0..120 {
    entries = [
      Entry { at: 0, booth: 0, action: :insert(:quarter) },
      Entry { at: 0, booth: 1, action: :insert(:dime) },
      Entry { at: 1, booth: 0, action: :select(0) },
      Entry { at: 5, booth: 0, action: :select(1) },
      Entry { at: second, booth: 1, action: :select(2) },
      Entry { at, booth: 0, action: :clear },
      Entry { at: at + 1, booth: 0, action: :select(3) },
    ]

    expect_right(2, [1, 1, 1, 1], entries.sorted_by(entry => entry.at))
  }
}

test "nothing happens in an empty diner" {
  expect record(2, [1, 1], [], 1, each(false, true)) == ([], [], [0, 0])
}
