// Plays a tape and prints the report, on several cores.
//
// Each core takes a batch of entries through four stages: the wall boxes, the carriage, the listing
// and the printing. All but the listing go on from where the batch before left off, so there the
// cores take turns, one behind another. A batch stays in its own core's cache throughout.
import cores
import io
import ./baton { Baton }
import ./clock { Ticks }
import ./diner { Diner }
import ./jukebox { Batch, Jukebox }
import ./listing { Listing }
import ./page { Page }
import ./report { Totals }
import ./tape { Playback, Tape }
import ./wall_boxes { WallBoxes }

// More cores than stages would only wait for their turns.
const stages = 4

type Customers { playback: Playback, boxes: WallBoxes }

locked port BoxesTurn = Baton<Customers>
locked port CarriageTurn = Baton<Jukebox>
locked port PrintingTurn = Baton<Totals>

// How the work is shared out. None of this changes what's printed.
pub data Tuning {
  cores: Int,
  batch_bytes: Size = 1 << 19,  // a batch's listing should fit in a core's cache

  // About a millisecond. A core that sleeps wakes late, and the ones behind it would then sleep
  // too.
  patience: Size = 50_000,
}

// Prints the totals, after the listing if `is_listed`.
pub fn print_report(diner: Diner, take tape: Tape, is_listed: Bool, tuning: Tuning) {
  listing = Listing(diner)
  batch_size = max(tuning.batch_bytes / listing.longest_play(), 1)

  // A core is worth starting for a few batches.
  workers = min(min(tuning.cores, stages), tape.size() / (4 * batch_size) + 1)
  customers = Customers { playback: Playback(tape), boxes: WallBoxes(diner.rotor()) }
  machine = Jukebox(diner.rotor(), diner.songs.map(song => song.length))
  with BoxesTurn = baton.new(customers, tuning.patience),
      CarriageTurn = baton.new(machine, tuning.patience),
      PrintingTurn = baton.new(Totals {}, tuning.patience) {
    cores.each(workers, worker => {
      work(listing, is_listed, batch_size, worker, workers) catch baton.Canceled(_) {}
    })

    var text = ""
    PrintingTurn.pick_up().write(edit text, diner, BoxesTurn.pick_up().boxes.credits)
    print(text)
  }
}

// Takes the batch numbered `first`, and every `step`th one after it.
fn work(listing: Listing, is_listed: Bool, batch_size: Size, first: Int, step: Int) {
  var turn = first, page = Page(), backlog: Size = 0
  loop {
    // The backlog is copied for each batch, so a long one calls for long batches.
    (batch, now) = baton.in_turn(BoxesTurn, turn, (edit customers) => {
      customers.serve(max(batch_size, backlog))
    }) else return

    log = baton.in_turn(CarriageTurn, turn, (edit machine) => {
      backlog = machine.backlog()
      machine.catch_up(batch, now)
    })

    page.clear()
    more = if is_listed { listing.write(edit page, log) } else { Totals.of(log) }
    baton.in_turn(PrintingTurn, turn, (edit totals) => {
      totals.add(more)
      print(page.text())
    })

    turn += step
  }
}

// Returns the next batch, and the time that it reaches. The last one runs on to the end of time.
simd fn Customers.serve(edit self, entries: Size) -> (Batch, Ticks)? {
  if @boxes.now == Ticks.max_value() { return none }

  var batch = Batch {}
  batch.accepted.reserve(entries)
  @playback.advance(entries, entry => batch.serve(edit @boxes, entry))
  if @playback.is_over() { batch.run_until(edit @boxes, Ticks.max_value()) }
  (batch, @boxes.now)
}

// Each core has its own buffer, and this leaves nothing in it.
fn print(text: [u8]) { io.with_stdout(add => add(text)) }
