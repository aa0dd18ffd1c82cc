// What became of every order that the decoder accepted, and the rules that this has to obey. It's
// only for proofs: a build keeps none of it.
import ./carriage { Play }
import ./clock { Ticks }
import ./pulses { Train }

// A play, and the orders that it answers.
pub spec data Answer { play: Play, orders: List<Train> }

pub type Ledger {
  pub readonly revolution: ProofOnly<Ticks>,  // from an order's start until the decoder has read it
  pub readonly now: ProofOnly<Int>,           // when the last order was read or record was lifted
  pub readonly heard: ProofOnly<List<Train>>,
  pub readonly answers: ProofOnly<List<Answer>>,
  pub readonly behind: ProofOnly<List<List<Train>>>,  // the orders that wait at each pin
}
  // Each order for a side is answered by just one play of that side, or is still waiting.
  claim every side: Int {
    for_side(@heard, side) == answered(@answers, side) + @waiting_for(side)
  }

  claim every answer in @answers { answer.was_ordered(@revolution) }
  claim are_merged(@answers, @revolution)
  claim nobody_starves(@answers, @revolution)

  // What's waiting came too late for the plays so far, and in time for the next.
  claim every answer in @answers {
    answer.play.lifted_at() <= @now and 0 <= answer.play.side < @behind.size
  }
  claim every answer in @answers {
    every train in @waiting_for(answer.play.side) {
      answer.play.lifted_at() <= train.start + @revolution
    }
  }
  claim every side in 0..@behind.size {
    every train in @behind[side] {
      train.order.side == side and train.start + @revolution <= @now
    }
  }

pub spec fn Ledger.waiting_for(self, side: Int) -> [Train] {
  if 0 <= side < @behind.size { @behind[side] } else { [] }
}

pub spec fn for_side(trains: [Train], side: Int) -> [Train] {
  trains.filter(train => train.order.side == side)
}

// The orders that the plays of one side have answered.
pub spec fn answered(answers: [Answer], side: Int) -> [Train] {
  answers.flat_map(answer => if answer.play.side == side { answer.orders[..] } else { [] })
}

// Nothing plays unless that side was ordered, and the order was read before the record was lifted.
pub spec fn Answer.was_ordered(self, revolution: Int) -> Bool {
  @orders.size > 0 and every train in @orders {
    train.order.side == @play.side and train.start + revolution < @play.lifted_at()
  }
}

// The plays are in order of time, and no order waits through a play of its side for a later one.
pub spec fn are_merged(answers: [Answer], revolution: Int) -> Bool {
  every j in 0..answers.size {
    every i in 0..j {
      answers[i].play.lifted_at() < answers[j].play.lifted_at()
        and every train in answers[j].orders {
          train.order.side != answers[i].play.side
            or answers[i].play.lifted_at() <= train.start + revolution
        }
    }
  }
}

// No side plays more than twice between an order's being read and its own record's being lifted.
pub spec fn nobody_starves(answers: [Answer], revolution: Int) -> Bool {
  every j, answer in answers {
    every train in answer.orders {
      every side: Int {
        plays_after(answers[..j], side, train.start + revolution) <= 2
      }
    }
  }
}

pub spec fn plays_after(answers: [Answer], side: Int, at: Int) -> Int {
  answers.count(answer => answer.play.side == side and answer.play.lifted_at() > at)
}

pub fn Ledger.new(sides: Size, revolution: Ticks) -> Ledger {
  Ledger {
    revolution: proof_only(revolution),
    now: proof_only(0),
    heard: proof_only([]),
    answers: proof_only([]),
    behind: proof_only(range_list(0, sides).map(_ => List<Train>())),
  }
}

pub inline fn Ledger.hear(edit self, train: Train, read_at: Ticks) {
  proved require train.order.side < @behind.size
    and @now <= read_at
    and read_at == train.start + @revolution

  @now = proof_only(read_at)
  @heard = proof_only(@heard + [train])
  @behind = proof_only(@behind.with_item_at(train.order.side, @behind[train.order.side] + [train]))
}

pub inline fn Ledger.answer(edit self, play: Play, lifted_at: ProofOnly<Ticks>) {
  proved require not @waiting_for(play.side).is_empty()
    and @now < lifted_at
    and lifted_at == play.lifted_at()
  proved require every train in @waiting_for(play.side) {
    every side: Int { plays_after(@answers, side, train.start + @revolution) <= 2 }
  }

  @now = lifted_at
  @answers = proof_only(@answers + [Answer { play, orders: @behind[play.side] }])
  @behind = proof_only(@behind.with_item_at(play.side, []))
}
