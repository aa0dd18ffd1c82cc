// jukebox DINER [TIMELINE]
//
// Both inputs are read to the end first, so a mistake in either prints no part of a report.
import cli
import cores
import io
import ./diner { Diner }
import ./input
import ./one_version { Changed }
import ./pipeline
import ./timeline { Mistake, Timeline, Vocabulary }

// Plays a timeline of coins and selections on a diner's jukebox, and prints what happens.
data Options {
  diner: cli.File,      // the booths and the rack of records
  timeline: cli.File?,  // the coins, selections and clears, or else standard input
  totals: Bool,         // print only the totals
  resend: Bool,         // let wall boxes hold each order, and send it again until it's accepted
}

Options is cli.Cli {
  diner as "DINER", timeline as "TIMELINE", totals as "-t --totals"
}

type BadInput { message: LogLine }
type ChangedInput { source: LogLine }
type OutputLost { reason: io.Error }

fn read_diner(file: cli.File) -> Diner {
  opened = io.open(file.path())
  one_version.read_file(opened, () => parse_diner(file, opened.reader())) catch Changed(_) {
    fail ChangedInput { source: "{file}" }
  }
}

fn parse_diner(file: cli.File, take reader: io.Reader) -> Diner {
  var result = Diner(), number = 0
  reader.each_line(line => {
    number += 1
    result.add_line(line) catch problem {
      fail BadInput { message: "{file}, line {number}: {problem.message}" }
    }
  })

  result.check_complete() catch problem { fail BadInput { message: "{file}: {problem.message}" } }
  result
}

fn read_timeline(file: cli.File?, diner: Diner) -> Timeline {
  source: LogLine = if file is some(named) { "{named}" } else { "standard input" }
  input.read_timeline(file?.path(), Vocabulary(diner)) catch e {
    match e {
      Mistake { line, problem } => fail BadInput {
        message: "{source}, line {line}: {problem.message}",
      }
      Changed(_) => fail ChangedInput { source }
      io.Error(reason) => fail reason
    }
  }
}

fn run(options: Options) {
  diner = read_diner(options.diner)
  timeline = read_timeline(options.timeline, diner)
  tuning = pipeline.Tuning { cores: cores.count() }
  pipeline.print_report(
    diner,
    timeline.tape,
    not options.totals,
    options.resend,
    tuning,
  ) catch reason {
    fail OutputLost { reason }
  }
}

fn main() -> u8 {
  options = cli.read<Options>("jukebox") catch e { return cli.report(e) }
  run(options) catch e {
    return match e {
      BadInput(bad) => io.report(1, "jukebox: {bad.message}")
      ChangedInput(changed) =>
        io.report(2, "jukebox: {changed.source} changed while it was being read")
      io.Error(reason) => io.report(2, "jukebox: {reason}")
      OutputLost(lost) => io.report(3, "jukebox: the output is incomplete: {lost.reason}")
    }
  }

  0
}
