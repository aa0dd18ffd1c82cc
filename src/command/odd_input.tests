// Files that have a mistake, are missing or are just oddly spelled.
import server/scenarios { CommandResult, run_command }
import ./setup { evening, failure, three_booths, two_booths, with_files }

test "a mistake is reported with its place, and nothing is played" with scenarios {
  with_files(two_booths, evening, () => {
    scenarios.write_file("bad", "\nbooths a a")
    scenarios.write_file("empty", "")
    expect run_command("bad evening") == failure(1, "bad, line 2: two booths have the same name")
    expect run_command("empty evening") == failure(1, "empty: the diner has no booths")
    expect run_command("diner", input: evening + "\n2 01:00:00 kitchen coin 5")
      == failure(1, "standard input, line 11: the diner has no such booth")
    expect run_command("diner x") == failure(2, `"x": no such file or folder`)
    expect run_command("").exit_code == 2
  })
}

test "a mistake in a named timeline gives its name, and counts its comments" with scenarios {
  lines = """
    # Monday
    1 19:00:00 window coin 5
    1 19:00:01 window select 1A
    1 19:05:00.002 corner coin 5
    1 19:05:00.001 counter coin 5
    """

  with_files(three_booths, "{lines}\n", () => {
    expect run_command("diner evening")
      == failure(1, "evening, line 5: this is earlier than the line before it")
  })
}

test "a side that isn't in the rack is a mistake" with scenarios {
  lines = """
    1 19:00:00 window coin 10
    1 19:00:01 window select 2B
    1 19:05:00 window select 3A
    """

  message = "the rack has no such side. Expected a slot and A or B, such as 1A"
  with_files(three_booths, "", () => {
    expect run_command("diner", input: "{lines}\n")
      == failure(1, "standard input, line 3: {message}")
  })
}

test "a timeline that's missing is named" with scenarios {
  with_files(three_booths, "", () => {
    expect run_command("diner missing.txt") == failure(2, `"missing.txt": no such file or folder`)
  })
}

test "byte-order marks, CR LF and loosely spelled keys are read" with scenarios {
  diner = "\u{feff}{three_booths}\n".replace("\n", "\r\n")
  lines = "\u{feff}# Monday\r\n\r\n1 19:00:00 counter coin 25\r\n1 19:00:01 counter select 02b"
  totals = """
    Totals
      orders   1: 1 accepted, 0 garbled, 0 refused
      plays    1, with 0 orders merged
      waits    0:04 on average, 0:04 at most
      takings  $0.25
      credit   counter 5
    """

  with_files(diner, lines, () => {
    expect run_command("-t diner evening") == CommandResult { stdout: "{totals}\n" }
  })
}

test "a line of the wrong form is told all three forms" with scenarios {
  forms = "DAY TIME BOOTH coin CENTS, DAY TIME BOOTH select KEYS, or DAY TIME BOOTH clear"
  with_files(two_booths, evening, () => {
    expect run_command("diner", input: "1 19:00:00 window coin 25\n1 19:30:00 window clear 2\n")
      == failure(1, "standard input, line 2: expected {forms}")
  })
}

test "a note at the end of a line of the diner is refused" with scenarios {
  booths = "booths window corner counter"
  first = "record Rita Vale | Cherry Pie 0:10 | Route 9 0:20"
  second = "record The Del-Rays | Saturday 0:10 | The Phone 0:20"
  worn = "record Rita Vale # worn | Cherry Pie 0:10 | Route 9 0:20"
  (options, text, line) = each(
    ("", "{booths}  # from front to back\n{first}\n{second}\n", 1),
    ("", "{booths}\n{first}\n{second} # the label says 3:05\n", 3),
    ("--totals --resend ", "booths window corner\r\nbooths counter\t#\r\n{first}\n{second}\n", 2),
    ("", "{booths}\n{worn}\n{second}\n", 2),
  )

  with_files(text, "", () => {
    lines = "1 19:00:00 window coin 5\n1 19:00:01 window select 2B\n"
    expect run_command("{options}diner", input: lines)
      == failure(1, "diner, line {line}: a comment needs a line of its own")
  })
}

test "a # in a longer word is ordinary text" with scenarios {
  text = """
    # The back room
    booths #1 #2
      # from front to back
    record The C# Trio | Love Potion #9 0:10 | Route 9 0:20

    """

  report = """
    Day 1
      19:00:03.64  playing  1A Love Potion #9, by The C# Trio (#2 waited 0:03)
    Totals
      orders   1: 1 accepted, 0 garbled, 0 refused
      plays    1, with 0 orders merged
      waits    0:03 on average, 0:03 at most
      takings  $0.10
      credit   #2 1

    """

  with_files(text, "", () => {
    expect run_command("diner", input: "1 19:00:00 #2 coin 10\n1 19:00:01 #2 select 1A\n")
      == CommandResult { stdout: report }
  })
}

// Changes one byte of the two inputs, or cuts them short there.
test "damaged input is either played or refused" (position: u16, new_byte: u8?) with scenarios {
  var both = concat([two_booths, evening])
  index = Int(position) % both.size
  if new_byte is some(byte) { both[index] = byte } else { both.truncate(index) }
  split = min(two_booths.size, both.size)
  with_files(both[..split], both[split..], () => {
    outcome = run_command("diner evening")
    expect (outcome.exit_code, outcome.stdout.is_empty(), outcome.stderr.is_empty()) is (
      0,
      false,
      true,
    ) | (1, true, false)
  })
}
