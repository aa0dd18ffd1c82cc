// jukebox DINER [TIMELINE]
//
// Both inputs are read to the end first, so a mistake in either prints no part of a report.
import cli
import cores
import io
import ./input { DinerMistake }
import ./one_version { Changed }
import ./pipeline
import ./timeline { Mistake, Vocabulary }

// Plays a timeline of coins and selections on a diner's jukebox, and prints what happens.
data Options {
  diner: cli.File,      // the booths and the rack of records
  timeline: cli.File?,  // the coins, selections and clears, or else standard input
  totals: Bool,         // print only the totals
  resend: Bool,         // let wall boxes hold each order, and send it again until it's accepted
}

Options is cli.Cli {
  diner as "DINER", timeline as "TIMELINE", totals as "-t --totals"
}

// Why the command ends without a whole report.
type Failure { exit_code: u8, message: LogLine }

// Reads one of the two inputs. `source` is its name in any message.
fn read_input<T: Owned>(
  source: LogLine,
  read: fn() -> T fails DinerMistake | Mistake | Changed | io.Error,
) -> T {
  read() catch e {
    fail match e {
      DinerMistake { line, problem } => mistake_in(source, line, problem.message)
      Mistake { line, problem } => mistake_in(source, line, problem.message)
      Changed(_) => Failure { exit_code: 2, message: "{source} changed while it was being read" }
      io.Error(reason) => Failure { exit_code: 2, message: "{reason}" }
    }
  }
}

fn mistake_in(source: LogLine, line: Size?, problem: LogLine) -> Failure {
  place: LogLine = if line is some(number) { "{source}, line {number}" } else { source }
  Failure { exit_code: 1, message: "{place}: {problem}" }
}

fn run(options: Options) {
  diner = read_input("{options.diner}", () => input.read_diner(options.diner.path()))
  file = options.timeline
  source: LogLine = if file is some(named) { "{named}" } else { "standard input" }
  timeline = read_input(source, () => input.read_timeline(file?.path(), Vocabulary(diner)))
  tuning = pipeline.Tuning { cores: cores.count() }
  pipeline.print_report(diner, timeline.tape, not options.totals, options.resend, tuning) catch e {
    fail Failure { exit_code: 3, message: "the output is incomplete: {e}" }
  }
}

fn main() -> u8 {
  options = cli.read<Options>("jukebox") catch e { return cli.report(e) }
  run(options) catch e { return io.report(e.exit_code, "jukebox: {e.message}") }
  0
}
