import ./spans

fn bracketed(lines: [ScannedLine], marks: [List<Bool>]) -> Text {
  shown = List.filled_by(lines.size, at => {
    cut = spans.from_marks(lines[at], marks[at])
    cut.map(span => if span.is_highlighted { "[{span.text}]" } else { span.text }).join("")
  })

  shown.join("|")
}

// Takes two runs with their expected highlights in brackets, and tries them both ways round. A |
// stands for a break.
fn expect_marks(first: Str, second: Str) {
  for (before, after) in [(first, second), (second, first)] {
    old_text = before.replace("[", "").replace("]", "")
    new_text = after.replace("[", "").replace("]", "")
    (removed, added) = (old_text.split('|').list(), new_text.split('|').list())
    block = scan.Block(removed, added)
    (old_marks, new_marks) = mark_changes(block.removed, block.added, 64, block.by_parts)
    expect bracketed(block.removed, old_marks) == before
    expect bracketed(block.added, new_marks) == after
  }
}

test "words are compared across breaks, and narrowed to characters" {
  expect_marks("a [red] hat of|this colo[u]r", "a [blue]|hat of this color")
}

test "a line's end still ends a word" {
  expect_marks("it is [not]|able", "it is [not]able")
  expect_marks("x [ab]|[cd]|[ef] y", "x [abcdef] y")
}

test "a break, with the spaces around it, matches any spaces or none" {
  expect_marks("f(a, \t b)", "f( |  a,| ||b[,]\r\n|)")
}

test "a break matches spaces before, after or in the middle of a change" {
  expect_marks("a  [and] b", "a|    [or] b")
  expect_marks("a  b", "a[,]|b")
  expect_marks("a  b", "a[,] | [#]b")
}

test "spaces that adjoin a highlight are part of it, unless they're around a break" {
  expect_marks("a [x ]b", "a|  b")
  expect_marks("a [very cold] b", "a [quite] |  [warm] b")
}

test "spaces away from any break are marked as in an edit" {
  expect_marks("a [ ]b c=d", "a b|c[ ]=[\t]d")
}

test "a margin is only compared with the other side's margin" {
  expect_marks("  a b[ ]\n", "  [  ]a|b\n")
  expect_marks("[ ]a b[ ]", "[x ]a|b[ y]")
}

test "characters on either side of a break stay apart" {
  expect_marks("go [e]|[\u{301}] on", "go [e\u{301}] on")
  expect_marks("go [🇫]|[🇷] on", "go [🇫🇷] on")
  expect_marks("go\r|\non [\u{600}]|[👩\u{200d}]|[💻]!", "go on !")
}
