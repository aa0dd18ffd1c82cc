import random
import system { FakeDisk }
import ./diner { Diner }
import ./plain { Outcome }
import ./samples

with Fs, Disk, FileInfo, FileControl = FakeDisk.new()

fn outcome(diner: Diner, text: [u8], part_size: Size) -> Outcome {
  Fs.files["timeline"] = copy text
  whole = read_timeline("timeline", Vocabulary(diner), part_size) catch Mistake(mistake) {
    return :mistake(mistake)
  }

  :entries(samples.entries_on(whole.tape))
}

test "a file that's read in parts agrees with the plain version" (seed: u32, damages: [Bool; 2]) {
  var rng = random.new(seed)
  diner = samples.diner_of(samples.any_diner(edit rng))
  var text = samples.any_timeline(edit rng, diner, 40).into_bytes()
  for _ in 0..damages.count(is_damaged => is_damaged) { samples.damage(edit rng, edit text) }
  for part_size in [1, 1 + rng.below(700)] {
    expect outcome(diner, text, part_size) == plain.outcome(diner, text)
  }
}

test "the first mistake is found, wherever the parts meet" {
  diner = samples.diner_of("booths a\nrecord A | X 1:00 | Y 1:00")
  (line, problem) = each(
    ("1 19:00:00.001 a coin 5", timeline.Problem.out_of_order),
    ("1 19:00:00.001 b coin 5", :out_of_order),
    ("1 19:00:00.002 b coin 5", :unknown_booth),
    ("\u{feff}1 19:00:01 a coin 5", :bad_time),
  )

  text = "\u{feff}1 19:00:00.002 a coin 5\n\n# {"-".repeat(600)}\n{line}\noops"
  for part_size in [1, 26, 27, 28, 29, 300, 631, 632, 640, 1000] {
    expect outcome(diner, text, part_size) == :mistake(Mistake { line: 4, problem })
  }
}

test "a file that has shrunk isn't taken for a short timeline" {
  vocabulary = Vocabulary(samples.diner_of("booths a\nrecord A | X 1:00 | Y 1:00"))
  Fs.files["timeline"] = copy "1 19:00:00 a coin 5\n".bytes
  expect read_in_parts(io.open("timeline"), 40, vocabulary, 10) fails io.Error { reason: :busy, .. }
}
