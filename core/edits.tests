import /tests/support/marks { expect_marks }

const reach = 64

fn expect_edit(before: Str, after: Str) {
  expect_marks(before, after, block => {
    marks = mark_changes(block.removed[0], block.added[0], reach)
    ([marks.before], [marks.after])
  })
}

test "changed, added and removed words are highlighted" {
  expect_edit("a [red] hat", "a [blue] hat")
  expect_edit("a hat", "a [blue ]hat")
  expect_edit("f(a[, b])", "f(a)")
  expect_edit("[let] x = [1];", "[var] x = [2];")
  expect_edit("", "[new]")
  expect_edit("same", "same")
}

test "a changed phrase is one highlight" {
  expect_edit("it was [very cold] outside", "it was [a bit warm] outside")
}

test "a word that could be matched in two places is kept beside the next one" {
  expect_edit("(x) => y[,]", "[map(list, ](x) => y[)]")
  expect_edit("a, b[;]", "a, [x, ]b[.]")
}

test "a long word is kept in preference to punctuation" {
  expect_edit("[(), ]temperature", "temperature[ (),]")
}

test "a small change inside a word is narrowed to characters" {
  expect_edit("the colo[u]r red", "the color red")
  expect_edit("user", "user[Name]")
  expect_edit("[g]et_user_name_v[1]()", "[s]et_user_name_v[2]()")
  expect_edit("[old] item", "[new] item[s]")
}

test "a word is highlighted whole if less than two thirds of it is kept" {
  expect_edit("c[a]t", "c[u]t")
  expect_edit("abcd[ef]", "abcd[xy]")
  expect_edit("[abcdef]", "[abcdxyz]")
  expect_edit("[10]", "[12]")
}

test "narrowing doesn't divide a character" {
  expect_edit("caf[e]", "caf[e\u{301}]")
  expect_edit("caf[é]", "caf[è]")
  expect_edit("go [🇫🇷]", "go [🇫🇮]")
  expect_edit("[👩\u{200d}💻]!", "[👩\u{200d}🚀]!")
  expect_edit("今日は[晴れ]です", "今日は[雨]です")
}

test "a Japanese long vowel isn't highlighted with the word after it" {
  expect_edit("ユーザー[ID]を入力", "ユーザー[名]を入力")
  expect_edit("エラー[404]", "エラー[500]")
}

test "changed spaces are highlighted" {
  expect_edit("  x = 1", "  [  ]x = 1[ ]")
  expect_edit("[\t]x=1", "[  ]x[ ]=[ ]1")
  expect_edit("a[ ]b[\r\n]", "a[\u{a0}]b[\n]")
  expect_edit(" ", " [ ]")
}

test "what's left plain is the same in both lines, and is counted" (first: Text, second: Text) {
  (before, after) = scan.scan_lines(first, second)
  marks = mark_changes(before, after, reach)
  expect left_plain(before.characters, marks.before) == left_plain(after.characters, marks.after)
  expect left_plain(before.is_space, marks.before).count(it => not it)
    == kept_count(before, after, reach)
}

fn left_plain<T: Copy>(items: [T], marks: [Bool]) -> List<T> {
  var kept = List<T>()
  for at, item in items {
    if not marks[at] { kept.push(item) }
  }

  kept
}
