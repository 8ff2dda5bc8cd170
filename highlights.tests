fn bracketed(lines: [Line]) -> List<Text> { lines.map(line => line.marked("[", "]")) }

fn starts(comparison: Comparison) -> List<(Int, Int)> {
  comparison.pairings.map(each => (each.removed.start, each.added.start))
}

test "five old lines are paired with the right five of seven new ones" {
  comparison = compare(
    [
      "fn total(items) \{",
      "  var sum = 0",
      "  for item in items \{ sum += item.price }",
      "  return sum",
      "}",
    ],
    [
      "// Prices are in cents.",
      "fn total(items, tax) \{",
      "  var sum = 0",
      "  log(\"adding up\")",
      "  for item in items \{ sum += item.prices }",
      "  return sum + tax",
      "}",
    ],
  )

  expect starts(comparison) == [(0, 1), (1, 2), (2, 4), (3, 5), (4, 6)]
  expect comparison.pairings.map(each => each.kind)
    == [:edited, :unchanged, :edited, :edited, :unchanged]
  expect bracketed(comparison.added) == [
    "// Prices are in cents.",
    "fn total(items[, tax]) \{",
    "  var sum = 0",
    "  log(\"adding up\")",
    "  for item in items \{ sum += item.price[s] }",
    "  return sum[ + tax]",
    "}",
  ]
}

test "unrelated lines stay unpaired and plain, however they're indented" {
  comparison = compare(["                open(file)"], ["                count += 1"])
  expect comparison.pairings.is_empty()
  expect bracketed(comparison.removed) == ["                open(file)"]
  expect bracketed(comparison.added) == ["                count += 1"]
}

test "lines that are exactly as alike as the threshold are paired" {
  expect similarity("keep this", "keep away") == 50
  expect compare(["keep this"], ["keep away"], threshold: 50).pairings.size == 1
  expect compare(["keep this"], ["keep away"], threshold: 51).pairings.is_empty()
  expect compare(["this"], ["away"], threshold: 0).pairings.size == 1
  expect compare(["a = b"], ["  a=b"], threshold: 100).pairings.size == 1
}

test "similarity counts characters, and isn't rounded up" {
  expect similarity("colour", "color") == 90
  expect similarity("ééé a", "ééé b") == 75
  expect similarity("x".repeat(999), "x".repeat(1000)) == 99
  expect similarity("", "  ") == 100
  expect similarity("", "a") == 0
}

test "when lines swap places, the larger edit is kept" {
  comparison = compare(["}", ")", "send(message, now)"], ["send(message, later)", "}", ")"])
  expect starts(comparison) == [(2, 0)]
}

test "the closer of two candidates wins" {
  expect starts(compare(["f(a)"], ["f(a, b, c)", "f(a, b)"])) == [(0, 1)]
  expect starts(compare(["  end"], ["    end", "  end"])) == [(0, 1)]
}

test "either side may be empty, and so may a line" {
  expect compare([], []) == Comparison { removed: [], added: [], pairings: [] }
  expect bracketed(compare(["gone"], []).removed) == ["gone"]
  expect compare([], [""]).added == [Line { spans: [] }]
  expect bracketed(compare([""], ["  "]).added) == ["[  ]"]
}
