// Runs the real main on a simulated machine, for src/main.tests and the tests in this folder.
import server/scenarios { CommandResult, run_command }
import ../main

pub const two_booths = """
  booths window corner
  record The Comets | Blue Neon 2:00 | Last Call 1:00
  record Rita Vale | Cherry Pie 0:30 | Rain 0:45
  """

// Its rotors take 0.62 s to go round.
pub const three_booths = """
  booths window corner counter
  record Rita Vale | Cherry Pie 0:10 | Route 9 0:20
  record The Del-Rays | Saturday 0:10 | The Phone 0:20
  """

// A timeline for `two_booths`.
pub const evening = """
  1 23:58:00 window coin 25
  1 23:58:01 corner select 1A
  1 23:58:02 corner coin 10
  1 23:58:10 window select 1A
  1 23:58:10.2 window select 1B
  1 23:58:20 window select 2B
  1 23:58:20.3 corner select 2A
  1 23:58:30 window select 2B
  1 23:58:40 corner select 2B
  1 23:58:50 window clear
  """

// Runs a scene on a machine that has the command, and the two files "diner" and "evening".
pub fn with_files(diner: [u8], timeline: [u8], scene: fn()) {
  scenarios.run(
    main.main,
    autostart: false,
    files: [("diner", diner), ("evening", timeline)],
    scene,
  )
}

// Plays a timeline in the diner with three booths.
pub fn expect_report(options: Str, lines: Str, report: Str) {
  with_files(three_booths, "", () => {
    expect run_command("{options} diner".trim(), input: "{lines}\n")
      == CommandResult { stdout: "{report}\n" }
  })
}

pub fn failure(exit_code: u8, message: Str) -> CommandResult {
  CommandResult { exit_code, stderr: "jukebox: {message}\n" }
}
