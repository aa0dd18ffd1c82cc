import ./samples { diner_of }

const two_records = """
  # Booths may be named on several lines.
  booths window corner

  record Zoë & Co | 3:10 to Nowhere 2:31 | Last Call 0:12
  booths\tcounter
    record B|X 1:00|Y\t2:00
  """

test "booths and records are numbered in the order that they come" {
  diner = diner_of(two_records)
  expect diner.rotor() == Rotor { booths: 3, slots: 2 }
  expect diner.find_booth("counter") == 2 and diner.find_booth("kitchen") is none
  expect diner.songs[0] == Song { artist: "Zoë & Co", title: "3:10 to Nowhere", length: 7550 }
  expect diner.songs[3] == Song { artist: "B", title: "Y", length: 6000 }
}

test "keys name a slot and a side" {
  diner = diner_of(two_records)
  expect ["1A", "1b", "2a", "2B"].filter_map(keys => diner.find_side(keys)) == [0, 1, 2, 3]
  expect diner.find_side(each("", "A", "1", "0A", "3A", "1C", "A1", "-1A")) is none
}

test "a bad diner is refused" {
  expect diner_of("booth a") fails :unknown_line
  expect diner_of("booths a b a") fails :repeated_booth
  expect diner_of("booths a\u{1b}[2J") fails :not_text
  expect diner_of("record A | X 1:00") fails :bad_record
  expect diner_of("record A | X 1:00 |") fails :bad_record
  expect diner_of("record | X 1:00 | Y 1:00") fails :bad_record
  expect diner_of("record A | 1:00 | Y 1:00") fails :bad_record
  expect diner_of("record A | X | Y 1:00") fails :bad_length
  expect diner_of("record A | X 1:00 | Y 1:00") fails :no_booths
  expect diner_of("booths a") fails :no_records
}

test "a comment needn't be UTF-8" {
  var diner = Diner()
  diner.add_line(concat(["# caf", [0xe9]]))
  expect diner == Diner()
}

test "a comment changes nothing, whatever its bytes" (bytes: List<u8>) {
  var diner = diner_of(two_records)
  diner.add_line(concat([each("#", " \t#"), bytes]))
  expect diner == diner_of(two_records)
}

test "a title can't contain a tab" {
  expect diner_of("booths a\nrecord A | Blue\tNeon 1:00 | Y 1:00") fails :bad_name
}

test "no name has a # as a word by itself" {
  expect Name.of(each("#", "# a", "a #", "a # b")) is none
  expect Name.of(each("#1", "##", "C# Trio", "Love Potion #9", "a|#")) is not none
}

test "a note is called a comment, whatever else it would make wrong" {
  line = each(
    "booths a # a",
    "booths #",
    "booths a # \u{1b}",
    "record A | X 1:00 | Y 1:00 # worn",
    "record A | X 1:00 | Y 1:00 # this | that",
    "record A #| X 1:00 | Y 1:00",
    "record A |# 1:00 | Y 1:00",
  )

  expect diner_of(line) fails :inline_comment
  expect diner_of("booth a # b") fails :unknown_line
}

test "a # in a longer word is part of a name" {
  diner = diner_of("booths #front ## a|#\nrecord C#|#9 1:00|Y 1:00")
  expect diner.booths.join(" ") == "#front ## a|#"
  expect diner.songs[0] == Song { artist: "C#", title: "#9", length: 3000 }
}

test "a line is refused for a comment just if a # stands alone" (
  is_record: Bool,
  insertions: List<(u8, u8)>,
) {
  (keyword, ends) = if is_record { ("record", " \t|") } else { ("booths", " \t") }
  var rest = copy "A | X 1:00 | Y 2:00".bytes
  for (at, choice) in insertions {
    rest.insert(Int(at) % (rest.size + 1), "### \t|x"[choice % 7])
  }

  padded = concat([" ", rest, " "])
  var stands_alone = false
  for at in 1..=rest.size {
    if padded[at] == '#' and ends.has(padded[at - 1]) and ends.has(padded[at + 1]) {
      stands_alone = true
    }
  }

  var diner = Diner(), is_refused = false
  diner.add_line(concat([keyword, " ", rest])) catch problem {
    is_refused = problem is :inline_comment
  }

  expect is_refused == stands_alone
}
