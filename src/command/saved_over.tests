// Another program saves over one of the two files while the command reads it.
import file_details
import io
import random
import sim
import tasks
import server/scenarios { CommandResult, run_command }
import ../input
import ../one_version { Changed }
import ../plain
import ../samples
import ../timeline { Mistake, Vocabulary }
import ./setup { evening, failure, two_booths, with_files }

type Save =
  | rename_over
  | keep_backup
  | empty_and_write
  | write_in_place
  | write_and_keep_time
  | add_lines

fn save(way: Save, name: Str, contents: [u8]) {
  path: Path = "./{name}"
  if way is :add_lines { return io.append_lines(path, contents) }
  if way is :keep_backup { io.rename(path, "{path}.bak") }
  if way is :rename_over | :keep_backup { return io.save(path, contents) }

  file = io.open_to_write(path)
  modified = file.stat().modified
  if way is :empty_and_write { file.resize(0) }
  file.write_at(0, contents)
  file.resize(contents.size)
  if way is :write_and_keep_time { file_details.set_metadata(file, modified: modified) }
}

// Comments out some of the lines, and may damage one. Long comments between them make the file take
// several reads, and two versions often have the same size.
fn any_version(edit rng: random.Rng, text: Str) -> List<u8> {
  var kept = List<u8>(), version = List<u8>()
  for line in text.lines() {
    kept.extend("{if rng.below(5) == 0 { "#" } else { " " }}{line}\n")
  }

  if rng.below(4) == 0 { samples.damage(edit rng, edit kept) }
  comment = "#".repeat(if rng.below(4) == 0 { 1 + rng.below(3000) } else { 2000 })
  for line in kept.split('\n') { version.extend(concat([line, "\n", comment, "\n"])) }
  version
}

// Runs the command over and over, with `second` saved before each file operation in turn.
fn expect_one_version(name: Str, first: [u8], second: [u8], way: Save) {
  var answers = List<CommandResult>()
  saved_whole = concat([if way is :add_lines { first } else { "" }, second])
  for version in [first, saved_whole[..]] {
    scenarios.write_file(name, version)
    answers.push(run_command("diner evening"))
  }

  if way is not :rename_over | :keep_backup {
    answers.push(failure(2, "{name} changed while it was being read"))
  }

  var operation = 1
  loop {
    scenarios.write_file(name, first)
    _ = tasks.sleep(1s)  // so that the two versions have different times
    (answer, saved) = sim.pause_at_file_operation(
      operation,
      1m,
      () => run_command("diner evening"),
      _ => save(way, name, second),
    )

    expect answers.has(answer)
    if saved is none { break }
    operation += 1
  }

  expect operation > 1
}

test "an answer comes from one whole version of each file" (seed: u32, way: Save, is_diner: Bool)
    with scenarios {
  set_time_limit(120s)
  var rng = random.new(seed)
  name = if is_diner { "diner" } else { "evening" }
  text = if is_diner { "booths a\n{two_booths}\nbooths b c" } else { "{evening}" }
  (first, second) = (any_version(edit rng, text), any_version(edit rng, text))
  with_files(two_booths, evening, () => expect_one_version(name, first, second, way))
}

// A command that reads the evening in small parts, and prints its entries or its mistake.
fn list_entries(part_size: Size) -> u8 {
  vocabulary = Vocabulary(samples.diner_of(two_booths)) catch _ { panic("the diner is right") }
  whole = input.read_timeline("evening", vocabulary, part_size) catch e {
    return match e {
      Mistake(mistake) => io.report(1, "{mistake.line}: {mistake.problem.message}")
      Changed(_) => io.report(2, "jukebox: evening changed while it was being read")
      io.Error(reason) => io.report(2, "{reason}")
    }
  }

  Console.print("{samples.entries_on(whole.tape)}")
  0
}

test "the parts of a timeline come from one whole version" (seed: u32, way: Save) with scenarios {
  set_time_limit(120s)
  var rng = random.new(seed)
  (first, second) = (any_version(edit rng, evening), any_version(edit rng, evening))
  scenarios.run(() => list_entries(5000), autostart: false, () => {
    expect_one_version("evening", first, second, way)
  })
}

fn coins(count: Size, cents: Int) -> Text { "1 19:00:00 window coin {cents}\n".repeat(count) }

// Reads two dimes, each in a part of its own, while other coins are saved.
fn expect_dimes_or(others: Str, way: Save) {
  scenarios.run(() => list_entries(1), autostart: false, () => {
    for text in [coins(2, 10), "{others}", coins(2, 10) + others] {
      scenarios.write_file("evening", text)
      entries = plain.read_entries(samples.diner_of(two_booths), text)
      expect run_command("") == CommandResult { stdout: "{entries}\n" }
    }

    expect_one_version("evening", coins(2, 10), others, way)
  })
}

test "a timeline that's replaced by a shorter or a longer one is read whole" with scenarios {
  expect_dimes_or(coins(each(0..4), each(5, 25)), :rename_over)
}

test "lines that are added to a timeline are read all or not at all, or it's refused"
    with scenarios {
  expect_dimes_or(coins(2, 25), :add_lines)
}
