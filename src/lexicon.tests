type Letter = u8 where it < 3
type Word = List<Letter> where it.size < 20

// With so few letters, and 0 among them, many words are nearly alike.
fn spelled(word: Word) -> Text { word.map(letter => "{Char(letter)}").join("") }

test "a lexicon agrees with a Map" (known: List<Word>, first: Word, others: List<Word>) {
  var numbers = Map<Text, Int>()
  for word in [first] + known { numbers[spelled(word)] = word.size + numbers.size }
  lexicon = Lexicon.of(numbers.map((word, number) => (word, number)))

  for word in ([first] + known + others).map(word => spelled(word)) {
    size = WordSize.of(word.size) else continue
    expect lexicon.get(word + "and what comes after it", size) == numbers.get(word)
  }
}

test "a lexicon finds each of many words, and none in between" {
  lexicon = Lexicon.of(List.filled_by(2000, n => ("select {2 * n}\n", 2 * n)))
  for n in 0..4000 {
    word = "select {n}\n"
    expect lexicon.get(word.pad_end(16), word.size) == if n % 2 == 0 { some(n) } else { none }
  }
}
