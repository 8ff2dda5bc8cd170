// Examples of single lines that are paired, and of the other public functions. Those of other
// topics are in tests/.

import ./tests/support/notation { Options, bracketed, check, compared, starts }

test "five old lines are paired with the right five of seven new ones" {
  comparison = compare(
    [
      "fn total(items) \{",
      "  var sum = 0",
      "  for item in items \{ sum += item.price }",
      "  return sum",
      "}",
    ],
    [
      "// Prices are in cents.",
      "fn total(items, tax) \{",
      "  var sum = 0",
      "  log(\"adding up\")",
      "  for item in items \{ sum += item.prices }",
      "  return sum + tax",
      "}",
    ],
  )

  expect starts(comparison) == [(0, 1), (1, 2), (2, 4), (3, 5), (4, 6)]
  expect comparison.pairings.map(each => each.kind)
    == [:edited, :unchanged, :edited, :edited, :unchanged]
  expect bracketed(comparison.added)
    == [
      "// Prices are in cents.",
      "fn total(items[, tax]) \{",
      "  var sum = 0",
      "  log(\"adding up\")",
      "  for item in items \{ sum += item.price[s] }",
      "  return sum[ + tax]",
      "}",
    ].join("|")
}

test "unrelated lines stay unpaired and plain, however they're indented" {
  comparison = compare(["                open(file)"], ["                count += 1"])
  expect comparison.pairings.is_empty()
  expect bracketed(comparison.removed) == "                open(file)"
  expect bracketed(comparison.added) == "                count += 1"
}

test "lines that are exactly as alike as the threshold are paired" {
  expect similarity("keep this", "keep away") == 50
  expect compare(["keep this"], ["keep away"], threshold: 50).pairings.size == 1
  expect compare(["keep this"], ["keep away"], threshold: 51).pairings.is_empty()
  expect compare(["this"], ["away"], threshold: 0).pairings.size == 1
  expect compare(["a = b"], ["  a=b"], threshold: 100).pairings.size == 1
}

test "the threshold is 50 unless another is given" {
  just_under = "a".repeat(49) + " " + "b".repeat(51)
  other = "a".repeat(49) + " " + "c".repeat(51)
  expect similarity(just_under, other) == 49
  expect compare([just_under], [other]).pairings.is_empty()
  expect compare(["keep this"], ["keep away"]).pairings.size == 1
}

test "similarity counts characters, and isn't rounded up" {
  expect similarity("colour", "color") == 90
  expect similarity("ééé a", "ééé b") == 75
  expect similarity("x".repeat(999), "x".repeat(1000)) == 99
  expect similarity("", "  ") == 100
  expect similarity("", "a") == 0
}

test "when lines swap places, the larger edit is kept" {
  comparison = compare(["}", ")", "send(message, now)"], ["send(message, later)", "}", ")"])
  expect starts(comparison) == [(2, 0)]
}

test "when equally good lines swap places, the earlier old line is kept" {
  expect starts(compare(["one", "two"], ["two", "one"])) == [(0, 1)]
}

test "of two equally good partners the earlier is chosen, even after something that was removed" {
  expect starts(compare(["  debug()", "}"], ["}", "", "fn other() \{", "  work = 1", "}"]))
    == [(1, 0)]
  expect bracketed(compare(["foo(x, long_name"], ["bar(g(y, long_name"]).added)
    == "[bar]([g(y], long_name"
}

test "the closer of two candidates wins" {
  expect starts(compare(["f(a)"], ["f(a, b, c)", "f(a, b)"])) == [(0, 1)]
  expect starts(compare(["  end"], ["    end", "  end"])) == [(0, 1)]
}

test "either side may be empty, and so may a line" {
  expect compare([], []) == Comparison { removed: [], added: [], pairings: [] }
  expect bracketed(compare(["gone"], []).removed) == "gone"
  expect compare([], [""]).added == [Line { spans: [] }]
  expect bracketed(compare([""], ["  "]).added) == "[  ]"
}

test "an empty line is only paired with some text if the threshold is 0" {
  check("", "[a]", ["edited 0..1 0..1 0%"], Options { threshold: 0 })
  expect compare([""], ["a"], threshold: 0).removed == [Line { spans: [] }]
  check("", "a", [], Options { threshold: 1 })
}

test "case matters" {
  check("[T]otal = 1", "[t]otal = 1", ["edited 0..1 0..1 85%"])
  check("TOTAL = 1", "total = 1", [])
}

test "if only the lines' endings changed, each is highlighted whole" {
  check("x = 1[\r\n]|y = 2[\r\n]", "x = 1[\n]|y = 2[\n]", [
    "edited 0..1 0..1 100%",
    "edited 1..2 1..2 100%",
  ])
}

test "a marked line isn't escaped" {
  check("if a < b:", "if a <[=] b:", ["edited 0..1 0..1 92%"])
  comparison = compare(["if a < b:"], ["if a <= b:"])
  expect comparison.removed[0].marked("<b>", "</b>") == "if a < b:"
  expect comparison.added[0].marked("<b>", "</b>") == "if a <<b>=</b> b:"
}

test "side by side, only paired lines share a row" {
  expect compare(["gone", "x = 1", "f(a, b)", "last"], ["new", "x = 2", "f(a,", "b)"]).rows() == [
    Row { removed: 0 },
    Row { added: 0 },
    Row { removed: 1, added: 1, kind: :edited },
    Row { removed: 2, added: 2, kind: :split },
    Row { added: 3, kind: :split },
    Row { removed: 3 },
  ]
}

test "a rewrap's lines go down both sides together, between unpaired ones" {
  (before, after) = ("first|one two|three|four|gone", "one|two three four|fresh")
  check(before, after, ["rewrapped 1..4 0..2 100%"])
  expect compared(before, after).rows() == [
    Row { removed: 0 },
    Row { removed: 1, added: 0, kind: :rewrapped },
    Row { removed: 2, added: 1, kind: :rewrapped },
    Row { removed: 3, kind: :rewrapped },
    Row { removed: 4 },
    Row { added: 2 },
  ]
}
