// Decides what each core does next.
//
// A batch of entries goes through four stages: the wall boxes, the carriage, the listing and the
// printing. All but the listing go on from where the batch before left off, so each of those takes
// one batch at a time, in order. Any core may run any stage, so one that's held up by the system
// delays only the job that it has in hand.
import ./customers { Customers }
import ./jukebox { Batch, Jukebox, Log }
import ./page { Page }
import ./report { Totals }

// A job carries the state of its stage, and hands it back when it's done.
pub type Job =
  | serve(Customers, Log, backlog: Size)
  | catch_up(Jukebox, Batch)
  | list(number: Int, Log, Page)
  | print(Page)

pub type Done =
  | served(Customers, Batch)
  | caught_up(Jukebox, Log)
  | listed(number: Int, Log, Page, Totals)
  | printed(Page)

// This many batches may be under way.
const window = 6

pub type Agenda {
  pub readonly customers: Customers?,
  pub readonly totals: Totals,
  machine: Jukebox?,
  backlog: Size,  // the machine's, when it was last here
  to_play: Deque<Batch>,
  to_list: Deque<Log>,
  pages: Deque<Page?>,  // a place for each batch whose listing has begun and isn't yet printed
  spare_logs: List<Log>,
  spare_pages: List<Page>,
  served: Int,
  printed: Int,
}

pub fn Agenda.new(take customers: Customers, take machine: Jukebox) -> Agenda {
  Agenda {
    customers,
    totals: Totals {},
    machine,
    backlog: 0,
    to_play: Deque(),
    to_list: Deque(),
    pages: Deque(),
    spare_logs: [],
    spare_pages: [],
    served: 0,
    printed: 0,
  }
}

type Stage = serve | catch_up | list | print

fn Agenda.next_stage(self) -> Stage? {
  if @pages.first() is some(some(_)) { return :print }
  if @machine is not none and not @to_play.is_empty() { return :catch_up }
  if not @to_list.is_empty() { return :list }
  if @can_serve() { return :serve }
  none
}

fn Agenda.can_serve(self) -> Bool {
  @customers is some(customers) and not customers.have_left() and @served - @printed < window
}

pub fn Agenda.has_job(self) -> Bool { @next_stage() is not none }

pub fn Agenda.is_over(self) -> Bool {
  @customers is some(customers) and customers.have_left() and @printed == @served
}

pub fn Agenda.start(edit self) -> Job? {
  match try @next_stage() {
    :serve => :serve(try @customers.take(), @spare_logs.pop() else Log {}, @backlog)
    :catch_up => :catch_up(try @machine.take(), try @to_play.pop_front())
    :list => {
      @pages.push_back(none)
      :list(@printed + @pages.size - 1, try @to_list.pop_front(), @spare_pages.pop() else Page())
    }
    :print => :print(try @pages[0].take())
  }
}

pub fn Agenda.finish(edit self, take done: Done) {
  match take done {
    :served(customers, batch) => {
      @to_play.push_back(batch)
      @customers = customers
      @served += 1
    }
    :caught_up(machine, log) => {
      @backlog = machine.backlog()
      @machine = machine
      @to_list.push_back(log)
    }
    :listed(number, log, page, totals) => {
      @spare_logs.push(log)
      @pages[number - @printed] = page
      @totals.add(totals)
    }
    :printed(page) => {
      _ = @pages.pop_front()
      @spare_pages.push(page)
      @printed += 1
    }
  }
}
