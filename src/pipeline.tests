import random
import ./entry { Entry }
import ./plain
import ./samples

locked type Printer { out: List<u8> = [], room: Size = 1 << 30 }

Printer is Stdout {
  fn write(edit self, data: [u8]) { @out.extend(data) }

  fn flush(self) -> Stdout.flush {
    if @out.size > @room { :failed(:full) } else { :done }
  }

  fn write_unbuffered(edit self, _data: [u8], _more_ms: Int) -> Stdout.write_unbuffered {
    panic("the report is buffered")
  }
}

fn any_evening(seed: Int, lines: Size) -> (Diner, List<Entry>, Tape) {
  var rng = random.new(seed)
  diner = samples.diner_of(samples.any_diner(edit rng))
  entries = plain.read_entries(diner, samples.any_timeline(edit rng, diner, lines))
  (diner, entries, samples.tape_of(tape.Layout(diner.rotor()), entries))
}

test "any number of cores and any batches print what the plain version does" (
  seed: u32,
  batch_bytes: u16,
  is_listed: Bool,
  resends: Bool,
) with Stdout = Printer {} {
  set_time_limit(120s)
  (diner, entries, recorded) = any_evening(seed, 60)
  tuning = Tuning { cores: 1 + Int(seed % 5), batch_bytes: batch_bytes % 2000, patience: 2 }
  print_report(diner, recorded, is_listed, resends, tuning)

  (lines, totals) = plain.report(diner, entries, resends)
  expect Stdout.out.utf8_lossy() == if is_listed { lines + totals } else { totals }
}

test "the cores print in order, however they're scheduled" with Stdout = Printer {} {
  set_time_limit(120s)
  (diner, entries, recorded) = any_evening(1, 16)
  tuning = Tuning { cores: 4, batch_bytes: 1, patience: 1 }
  resends = each(false, true)
  simulate(only: [], () => print_report(diner, recorded, true, resends, tuning))

  (lines, totals) = plain.report(diner, entries, resends)
  expect Stdout.out.utf8_lossy() == lines + totals
}

test "lost output stops every core" with Stdout = Printer { room: 100 } {
  (diner, entries, recorded) = any_evening(1, 40)
  tuning = Tuning { cores: 4, batch_bytes: 1, patience: 1 }
  expect print_report(diner, recorded, true, false, tuning) fails io.Error { reason: :full, .. }

  printed = Stdout.out.utf8_lossy()
  expect plain.report(diner, entries, false).0.starts_with(printed) and printed.size < 500
}
