// These tests run the whole command. Those in src/command/ each take one part of its job.
import random
import server/scenarios { CommandResult, run_command, start_command }
import ./command/setup { evening, failure, two_booths, with_files }
import ./plain
import ./samples

const evening_totals = """
  Totals
    orders   7: 3 accepted, 2 garbled, 2 refused
    plays    2, with 1 order merged
    waits    1:10 on average, 1:48 at most
    takings  $0.35
    cleared  4 credits
    credit   corner 1

  """

// Worked out by hand. A revolution takes 0.58 s, so 1A is lifted at 10.68 and back in its slot
// 2:04 later. Three pins on, 2B takes 3 s to lift and flip.
test "an evening with every kind of line" with scenarios {
  listing = """
    Day 1
      23:58:01.00  refused  1A from corner: no credit
      23:58:10.20  refused  1B from window: still sending its last order
      23:58:12.68  playing  1A Blue Neon, by The Comets (window waited 0:03)
      23:58:20.88  garbled  2B from window, 2A from corner
      23:58:50.00  cleared  4 credits from window
    Day 2
      00:00:17.98  playing  2B Rain, by Rita Vale (window waited 1:48, corner waited 1:38)

    """

  with_files(two_booths, evening, () => {
    expect run_command("diner evening") == CommandResult { stdout: listing + evening_totals }
    expect run_command("diner", input: evening)
      == CommandResult { stdout: listing + evening_totals }
    expect run_command("--totals diner evening") == CommandResult { stdout: evening_totals }
  })
}

test "an empty timeline has only totals" with scenarios {
  with_files(two_booths, "", () => {
    expect run_command("diner evening").stdout == """
      Totals
        orders   0: 0 accepted, 0 garbled, 0 refused
        plays    0, with 0 orders merged
        takings  $0.00
        credit   none left

      """
  })
}

test "a reader that goes away ends the tool with 141" with scenarios {
  with_files(two_booths, evening, () => {
    process = start_command("diner evening")
    process.close_output()
    expect process.wait_for_exit(1m) == 141
  })
}

fn expect_same_as_plain(diner_file: Str, timeline_file: [u8]) {
  with_files(diner_file, timeline_file, () => {
    described = samples.diner_of(diner_file)
    entries = plain.read_entries(described, timeline_file) catch mistake {
      expect run_command("diner evening")
        == failure(1, "evening, line {mistake.line}: {mistake.problem.message}")
      return
    }

    for (option, resends) in [("", false), ("--resend ", true)] {
      (listing, totals) = plain.report(described, entries, resends)
      expect run_command("{option}diner evening") == CommandResult { stdout: listing + totals }
      expect run_command("{option}-t diner", input: timeline_file)
        == CommandResult { stdout: totals }
    }
  })
}

const example_diner: [u8] = embed "../examples/diner.txt"
const example_evening: [u8] = embed "../examples/evening.txt"

test "the example agrees with the plain version" with scenarios {
  expect_same_as_plain(example_diner.utf8_lossy(), example_evening)
}

test "made-up evenings agree with the plain version" (seed: u32, is_damaged: Bool) with scenarios {
  set_time_limit(120s)
  var rng = random.new(seed)
  diner_file = samples.any_diner(edit rng)
  var text = samples.any_timeline(edit rng, samples.diner_of(diner_file), 40).into_bytes()
  if is_damaged { samples.damage(edit rng, edit text) }
  expect_same_as_plain(diner_file, text)
}
