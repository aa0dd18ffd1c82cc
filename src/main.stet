// jukebox DINER [TIMELINE]
//
// Both inputs are read to the end first, so a mistake in either prints no part of a report.
import cli
import io
import ./diner { Diner }
import ./input
import ./jukebox { Batch, Jukebox }
import ./listing { Listing }
import ./report { Totals }
import ./tape { Playback }
import ./wall_boxes { WallBoxes }
import ./timeline { Mistake, Timeline, Vocabulary }

// Plays a timeline of coins and selections on a diner's jukebox, and prints what happens.
data Options {
  diner: cli.File,      // the booths and the rack of records
  timeline: cli.File?,  // the coins and selections, or else standard input
  totals: Bool,         // print only the totals
}

Options is cli.Cli {
  diner as "DINER", timeline as "TIMELINE", totals as "-t --totals"
}

type BadInput { message: LogLine }
type OutputLost { reason: io.Error }

fn read_diner(file: cli.File) -> Diner {
  var result = Diner(), number = 0
  io.reader(file.path()).each_line(line => {
    number += 1
    result.add_line(line) catch problem {
      fail BadInput { message: "{file}, line {number}: {problem.message}" }
    }
  })

  result.check_complete() catch problem { fail BadInput { message: "{file}: {problem.message}" } }
  result
}

fn read_timeline(file: cli.File?, diner: Diner) -> Timeline {
  input.read_timeline(file?.path(), Vocabulary(diner)) catch Mistake { line, problem } {
    source: LogLine = if file is some(named) { "{named}" } else { "standard input" }
    fail BadInput { message: "{source}, line {line}: {problem.message}" }
  }
}

simd fn serve(edit playback: Playback, edit boxes: WallBoxes, entries: Size) -> Batch {
  var batch = Batch {}
  batch.accepted.reserve(entries)
  playback.advance(entries, entry => batch.serve(edit boxes, entry))
  if playback.is_over() { batch.run_until(edit boxes, Int.max_value()) }
  batch
}

fn print_report(options: Options, diner: Diner, take playback: Playback) {
  io.with_stdout(print => {
    var machine = Jukebox(diner.rotor(), diner.songs.map(song => song.length))
    var totals = Totals {}, out = List<u8>()
    listing = Listing(diner)
    var boxes = WallBoxes(diner.rotor()), is_over = false
    while not is_over {
      batch = serve(edit playback, edit boxes, max(4096, machine.backlog()))
      is_over = playback.is_over()
      log = machine.catch_up(batch, boxes.now)
      if options.totals {
        totals.add(Totals.of(log))
        continue
      }

      totals.add(listing.write(edit out, log))
      print(out)
      out.clear()
    }

    var text = ""
    totals.write(edit text, diner, boxes.credits)
    print(text)
  })
}

fn run(options: Options) {
  diner = read_diner(options.diner)
  timeline = read_timeline(options.timeline, diner)
  print_report(options, diner, Playback(timeline.tape)) catch reason { fail OutputLost { reason } }
}

fn main() -> u8 {
  options = cli.read<Options>("jukebox") catch e { return cli.report(e) }
  run(options) catch e {
    return match e {
      BadInput(bad) => io.report(1, "jukebox: {bad.message}")
      io.Error(reason) => io.report(2, "jukebox: {reason}")
      OutputLost(lost) => io.report(3, "jukebox: the output is incomplete: {lost.reason}")
    }
  }

  0
}
