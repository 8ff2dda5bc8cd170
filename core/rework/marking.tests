import /tests/support/marks { expect_marks }
import ../blocks { Block }
import ../pairing { LineRange }

fn all_of(block: Block) -> Excerpt {
  block.excerpt(
    LineRange { start: 0, end: block.removed.size },
    LineRange { start: 0, end: block.added.size },
  )
}

fn expect_both_ways(first: Str, second: Str) {
  for (before, after) in [(first, second), (second, first)] {
    expect_marks(before, after, block => mark_changes(all_of(block), 64))
  }
}

test "words are compared across breaks, and narrowed to characters" {
  expect_both_ways("a [red] hat of|this colo[u]r", "a [blue]|hat of this color")
}

test "a line's end still ends a word" {
  expect_both_ways("it is [not]|able", "it is [not]able")
  expect_both_ways("x [ab]|[cd]|[ef] y", "x [abcdef] y")
}

test "a break, with the spaces around it, matches any spaces or none" {
  expect_both_ways("f(a, \t b)", "f( |  a,| ||b[,]\r\n|)")
}

test "a break matches spaces before, after or in the middle of a change" {
  expect_both_ways("a  [and] b", "a|    [or] b")
  expect_both_ways("a  b", "a[,]|b")
  expect_both_ways("a  b", "a[,] | [#]b")
}

test "spaces that adjoin a highlight are part of it, unless they're around a break" {
  expect_both_ways("a [x ]b", "a|  b")
  expect_both_ways("a [very cold] b", "a [quite] |  [warm] b")
}

test "spaces away from any break are marked as in an edit" {
  expect_both_ways("a [ ]b c=d", "a b|c[ ]=[\t]d")
}

test "a margin is only compared with the other side's margin" {
  expect_both_ways("  a b[ ]\n", "  [  ]a|b\n")
  expect_both_ways("[ ]a b[ ]", "[x ]a|b[ y]")
}

test "characters on either side of a break stay apart" {
  expect_both_ways("go [e]|[\u{301}] on", "go [e\u{301}] on")
  expect_both_ways("go [🇫]|[🇷] on", "go [🇫🇷] on")
  expect_both_ways("go\r|\non [\u{600}]|[👩\u{200d}]|[💻]!", "go on !")
}
