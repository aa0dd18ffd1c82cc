// Plays a tape and prints the report, on several cores that take their jobs from one agenda.
import cores
import io
import tasks
import ./agenda { Agenda, Done, Job }
import ./customers { Customers }
import ./diner { Diner }
import ./jukebox { Jukebox }
import ./listing { Listing }
import ./report { Totals }
import ./tape { Tape }

// How the work is shared out. None of this changes what's printed.
pub data Tuning {
  cores: Int,
  batch_bytes: Size = 1 << 19,  // a batch's listing should fit in a core's cache

  // How often an idle core asks for a job before it sleeps, since waking takes longer than a job.
  patience: Size = 50_000,
}

// The stages take about equally long, so more cores than this would be idle.
const stages = 4

const agenda_changed = tasks.Notify.new()

type Office { agenda: Agenda }

locked port Jobs = Office { trade, has_news, results }

// Hands in a job that's done, and takes the next one if any is ready.
fn Office.trade(edit self, take done: Done?) -> (Job?, Bool) {
  if take done is some(result) { @agenda.finish(result) }
  job = @agenda.start()
  if @has_news() { agenda_changed.wake_all() }
  (job, @agenda.is_over())
}

fn Office.has_news(self) -> Bool { @agenda.has_job() or @agenda.is_over() }

fn Office.results(self) -> (Totals, List<Size>) {
  customers = @agenda.customers else panic("every job has been handed in")
  (@agenda.totals, customers.booths.boxes.credits)
}

// Prints the totals, after the listing if `is_listed`.
pub fn print_report(diner: Diner, take tape: Tape, is_listed: Bool, resends: Bool, tuning: Tuning) {
  listing = Listing(diner)
  batch_size = max(tuning.batch_bytes / listing.longest_play(), 1)

  // A core is worth starting for a few batches.
  workers = min(min(tuning.cores, stages), tape.size() / (4 * batch_size) + 1)
  customers = Customers(tape, resends)
  machine = Jukebox(diner.rotor(), diner.songs.map(song => song.length))
  with Jobs = Office { agenda: Agenda(customers, machine) } {
    cores.each(workers, _ => work(tuning.patience, job => run(job, listing, is_listed, batch_size)))

    (totals, credits) = Jobs.results()
    var text = ""
    totals.write(edit text, diner, credits, resends)
    print(text)
  }
}

// Does jobs until they're all done, or another core has failed.
fn work<E>(patience: Size, do: fn(take Job) -> Done fails E) {
  var done: Done? = none
  loop {
    (job, is_over) = Jobs.trade(done.take())
    if is_over or tasks.is_canceled() { return }
    if take job is some(next) {
      done = do(next)
      continue
    }

    var tries = 0
    while tries < patience and not Jobs.has_news() { tries += 1 }
    if not agenda_changed.wait_until(() => Jobs.has_news()) { return }
  }
}

fn run(take job: Job, listing: Listing, is_listed: Bool, batch_size: Size) -> Done {
  claim if succeeds { result.is_end_of(old job) }

  // Only a job to print prints anything, and it prints its own page once.
  claim before print(text) { old job is :print(page) and text == page.text() }
  claim print.calls.size == Int(old job is :print(_))
  claim never uses Stdout except [print]

  match take job {
    :serve(waiting, spare, backlog) => {
      var customers = waiting

      // The backlog is copied for each batch, so a long one calls for long batches.
      batch = customers.serve(max(batch_size, backlog), spare)
      :served(customers, batch)
    }
    :catch_up(behind, batch) => {
      var machine = behind
      log = machine.catch_up(batch)
      :caught_up(machine, log)
    }
    :list(number, log, spare) => {
      var page = spare
      page.clear()
      totals = if is_listed { listing.write(edit page, log) } else { Totals.of(log) }
      :listed(number, log, page, totals)
    }
    :print(page) => {
      print(page.text())
      :printed(page)
    }
  }
}

// Each core has its own buffer, and this leaves nothing in it.
fn print(text: [u8]) { io.with_stdout(add => add(text)) }
