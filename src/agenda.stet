// Decides what each core does next.
//
// A batch of entries goes through four stages: the wall boxes, the carriage, the listing and the
// printing. All but the listing go on from where the batch before left off, so each of those takes
// one batch at a time, in order. Any core may run any stage, so one that's held up by the system
// delays only the job that it has in hand.
import ./customers { Customers }
import ./jukebox { Jukebox }
import ./log { Batch, Log }
import ./page { Page }
import ./report { Totals }

// A job carries the state of its stage, and hands it back when it's done.
pub type Job =
  | serve(Customers, Log, backlog: Size)
  | catch_up(Jukebox, Batch)
  | list(number: Int, Log, Page)
  | print(Page)

pub type Done =
  | served(Customers, Batch)
  | caught_up(Jukebox, Log)
  | listed(number: Int, Log, Page, Totals)
  | printed(Page)

pub spec fn Done.is_end_of(self, job: Job) -> Bool {
  match job {
    :serve(_, _, _) => self is :served(_, _)
    :catch_up(_, _) => self is :caught_up(_, _)
    :list(given, _, _) => self is :listed(number, _, _, _) and number == given
    :print(_) => self is :printed(_)
  }
}

// This many batches may be under way.
const window = 6

pub type Agenda {
  pub readonly customers: Customers?,
  pub readonly totals: Totals,
  machine: Jukebox?,
  backlog: Size,  // the machine's, when it was last here
  to_play: Deque<Batch>,
  to_list: Deque<Log>,
  pages: Deque<Page?>,  // a place for each batch whose listing has begun and isn't yet printed
  spare_logs: List<Log>,
  spare_pages: List<Page>,
  served: Int,
  printed: Int,
  is_printing: Bool,

  // All that the first three stages have handed in, by batch, and the pages given out to print.
  batches: ProofOnly<List<Batch>>,
  logs: ProofOnly<List<Log>>,
  listings: ProofOnly<List<Page?>>,
  output: ProofOnly<List<Page>>,
}
  claim 0 <= @printed <= @output.size <= @listings.size <= @logs.size <= @played() <= @batches.size
  claim @served == @batches.size and @served - @printed <= window - Int(@customers is none)
  claim @output.size == @printed + Int(@is_printing) and @listings.size == @printed + @pages.size

  // The page that's printed nth is the listing of the nth batch.
  claim every number, page in @output { @listings[number] == page }

  // Each queue has just what the next stage hasn't yet been given.
  claim @to_play.items() == @batches[@played()..]
  claim @to_list.items() == @logs[@listings.size..]
  claim every i, page in @pages.items() {
    page == if i == 0 and @is_printing { none } else { @listings[@printed + i] }
  }

// How many batches the carriage has been given.
spec fn Agenda.played(self) -> Int { @logs.size + Int(@machine is none) }

spec fn Agenda.has_job_out(self) -> Bool {
  @customers is none or @machine is none or @is_printing or any page in @listings { page is none }
}

pub fn Agenda.new(take customers: Customers, take machine: Jukebox) -> Agenda {
  Agenda {
    customers,
    totals: Totals {},
    machine,
    backlog: 0,
    to_play: Deque(),
    to_list: Deque(),
    pages: Deque(),
    spare_logs: [],
    spare_pages: [],
    served: 0,
    printed: 0,
    is_printing: false,
    batches: proof_only([]),
    logs: proof_only([]),
    listings: proof_only([]),
    output: proof_only([]),
  }
}

type Stage = serve | catch_up | list | print

fn Agenda.next_stage(self) -> Stage? {
  if @pages.first() is some(some(_)) { return :print }
  if @machine is not none and not @to_play.is_empty() { return :catch_up }
  if not @to_list.is_empty() { return :list }
  if @can_serve() { return :serve }
  none
}

fn Agenda.can_serve(self) -> Bool {
  @customers is some(customers) and not customers.have_left() and @served - @printed < window
}

pub fn Agenda.has_job(self) -> Bool {
  // The work never stalls: until it's over, a job is ready or is being done.
  claim result or @has_job_out() or @is_over()

  @next_stage() is not none
}

pub fn Agenda.is_over(self) -> Bool {
  // It isn't over until the tape has been played to its end, and every batch has been printed.
  claim if result {
    @customers is some(customers)
      and customers.playback.rest.is_empty()
      and @output.size == @batches.size
      and not @has_job_out()
  }

  @customers is some(customers) and customers.have_left() and @printed == @served
}

pub fn Agenda.start(edit self) -> Job? {
  claim (result is not none) == (old self).has_job()
  claim @batches == old @batches and @logs == old @logs

  // Each stage gets each batch once and in order. Only listings are under way side by side.
  claim if result is some(:serve(customers, _, _)) {
    identical(old @customers, some(customers)) and @customers is none
  } else {
    identical(@customers, old @customers)
  }

  claim if result is some(:catch_up(machine, batch)) {
    identical(old @machine, some(machine)) and @machine is none and batch == @batches[@logs.size]
  } else {
    identical(@machine, old @machine)
  }

  claim if result is some(:list(number, log, _)) {
    number == old @listings.size and log == @logs[number] and @listings == old @listings + [none]
  } else {
    @listings == old @listings
  }

  claim if result is some(:print(page)) {
    not old @is_printing and @output == old @output + [page]
  } else {
    @output == old @output
  }

  match try @next_stage() {
    :serve => :serve(try @customers.take(), @spare_logs.pop() else Log {}, @backlog)
    :catch_up => :catch_up(try @machine.take(), try @to_play.pop_front())
    :list => {
      @pages.push_back(none)
      @listings = proof_only(@listings + [none])
      :list(@printed + @pages.size - 1, try @to_list.pop_front(), @spare_pages.pop() else Page())
    }
    :print => {
      page = try @pages[0].take()
      @is_printing = true
      @output = proof_only(@output + [page])
      :print(page)
    }
  }
}

// Whether this job has been given out, and not yet handed in.
fn Agenda.awaits(self, done: Done) -> Bool {
  match done {
    :served(_, _) => @customers is none
    :caught_up(_, _) => @machine is none
    :listed(number, _, _, _) =>
      number >= @printed + Int(@is_printing) and @pages.get(number - @printed) is some(none)
    :printed(_) => @is_printing
  }
}

pub fn Agenda.finish(edit self, take done: Done) {
  require @awaits(done)
  claim @output == old @output
  claim @batches == old @batches + if old done is :served(_, batch) { [batch] } else { [] }
  claim @logs == old @logs + if old done is :caught_up(_, log) { [log] } else { [] }
  claim @listings
    == if old done is :listed(number, _, page, _) {
      (old @listings).with_item_at(number, page)
    } else {
      old @listings
    }

  match take done {
    :served(customers, batch) => {
      @batches = proof_only(@batches + [batch])
      @to_play.push_back(batch)
      @customers = customers
      @served += 1
    }
    :caught_up(machine, log) => {
      @logs = proof_only(@logs + [log])
      @backlog = machine.backlog()
      @machine = machine
      @to_list.push_back(log)
    }
    :listed(number, log, page, totals) => {
      @listings = proof_only(@listings.with_item_at(number, page))
      @spare_logs.push(log)
      @pages[number - @printed] = page
      @totals.add(totals)
    }
    :printed(page) => {
      _ = @pages.pop_front()
      @spare_pages.push(page)
      @printed += 1
      @is_printing = false
    }
  }
}
