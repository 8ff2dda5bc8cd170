import ./spans

const reach = 64

fn bracketed(line: ScannedLine, marks: [Bool]) -> Text {
  pieces = spans.from_marks(line, marks)
  pieces.map(span => if span.is_highlighted { "[{span.text}]" } else { span.text }).join("")
}

// Takes two lines with their expected highlights in brackets.
fn expect_marks(first: Str, second: Str) {
  first_text = first.replace("[", "").replace("]", "")
  second_text = second.replace("[", "").replace("]", "")
  (before, after) = scan.scan_lines(first_text, second_text)
  marks = mark_changes(before, after, reach)
  expect (bracketed(before, marks.before), bracketed(after, marks.after)) == (first, second)
}

test "changed, added and removed words are highlighted" {
  expect_marks("a [red] hat", "a [blue] hat")
  expect_marks("a hat", "a [blue ]hat")
  expect_marks("f(a[, b])", "f(a)")
  expect_marks("[let] x = [1];", "[var] x = [2];")
  expect_marks("", "[new]")
  expect_marks("same", "same")
}

test "a changed phrase is one highlight" {
  expect_marks("it was [very cold] outside", "it was [a bit warm] outside")
}

test "a word that could be matched in two places is kept beside the next one" {
  expect_marks("(x) => y[,]", "[map(list, ](x) => y[)]")
  expect_marks("a, b[;]", "a, [x, ]b[.]")
}

test "a long word is kept in preference to punctuation" {
  expect_marks("[(), ]temperature", "temperature[ (),]")
}

test "a small change inside a word is narrowed to characters" {
  expect_marks("the colo[u]r red", "the color red")
  expect_marks("user", "user[Name]")
  expect_marks("[g]et_user_name_v[1]()", "[s]et_user_name_v[2]()")
  expect_marks("[old] item", "[new] item[s]")
}

test "a word is highlighted whole if less than two thirds of it is kept" {
  expect_marks("c[a]t", "c[u]t")
  expect_marks("abcd[ef]", "abcd[xy]")
  expect_marks("[abcdef]", "[abcdxyz]")
  expect_marks("[10]", "[12]")
}

test "narrowing doesn't divide a character" {
  expect_marks("caf[e]", "caf[e\u{301}]")
  expect_marks("caf[é]", "caf[è]")
  expect_marks("go [🇫🇷]", "go [🇫🇮]")
  expect_marks("[👩\u{200d}💻]!", "[👩\u{200d}🚀]!")
  expect_marks("今日は[晴れ]です", "今日は[雨]です")
}

test "a Japanese long vowel isn't highlighted with the word after it" {
  expect_marks("ユーザー[ID]を入力", "ユーザー[名]を入力")
  expect_marks("エラー[404]", "エラー[500]")
}

test "changed spaces are highlighted" {
  expect_marks("  x = 1", "  [  ]x = 1[ ]")
  expect_marks("[\t]x=1", "[  ]x[ ]=[ ]1")
  expect_marks("a[ ]b[\r\n]", "a[\u{a0}]b[\n]")
  expect_marks(" ", " [ ]")
}

test "what's left plain is the same in both lines, and is counted" (first: Text, second: Text) {
  (before, after) = scan.scan_lines(first, second)
  marks = mark_changes(before, after, reach)
  expect left_plain(before.characters, marks.before) == left_plain(after.characters, marks.after)
  expect left_plain(before.is_space, marks.before).count(it => not it)
    == kept_count(before, after, reach)
}

fn left_plain<T: Copy>(items: [T], marks: [Bool]) -> List<T> {
  var kept = List<T>()
  for at, item in items {
    if not marks[at] { kept.push(item) }
  }

  kept
}
