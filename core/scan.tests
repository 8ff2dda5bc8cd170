fn scanned(text: Str) -> ScannedLine {
  var scanner = Scanner()
  scanner.scan(text)
}

fn words_of(text: Str) -> List<Text> {
  line = scanned(text)
  line.words.map(word => "{line.slice(word.start, word.end)}")
}

test "a word is a run of letters, digits and underscores, or one other character" {
  expect words_of("  max_2 += f(été);") == ["max_2", "+", "=", "f", "(", "été", ")", ";"]
  expect words_of(" \t\u{a0}\r\n").is_empty()
  expect words_of("").is_empty()
}

test "each character is a word in a script that has no spaces" {
  expect words_of("今日はrain") == ["今", "日", "は", "rain"]
}

test "accents, flags and joined emoji stay whole" {
  expect scanned("e\u{301}🇫🇷👩\u{200d}💻").offsets == [0, 3, 11, 22]
  expect words_of("cafe\u{301}s \u{301}") == ["cafe\u{301}s", " \u{301}"]
}

test "spaces aren't counted as visible" { expect scanned("  a bc\t").visible_count == 3 }

test "ids are equal exactly when the text is" (first: Text, second: Text) {
  var scanner = Scanner()
  before = scanner.scan(first)
  after = scanner.scan(second)
  for i, id in before.characters {
    for j, other in after.characters {
      expect (id == other) == (before.slice(i, i + 1) == after.slice(j, j + 1))
    }
  }

  for i, word in before.words {
    for j, other in after.words {
      is_same = before.slice(word.start, word.end) == after.slice(other.start, other.end)
      expect (before.word_ids[i] == after.word_ids[j]) == is_same
    }
  }
}
