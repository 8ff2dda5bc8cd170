import random

fn bracketed(lines: [Line]) -> List<Text> { lines.map(line => line.marked("[", "]")) }

fn starts(comparison: Comparison) -> List<(Int, Int)> {
  comparison.pairings.map(each => (each.removed.start, each.added.start))
}

test "five old lines are paired with the right five of seven new ones" {
  comparison = compare(
    [
      "fn total(items) \{",
      "  var sum = 0",
      "  for item in items \{ sum += item.price }",
      "  return sum",
      "}",
    ],
    [
      "// Prices are in cents.",
      "fn total(items, tax) \{",
      "  var sum = 0",
      "  log(\"adding up\")",
      "  for item in items \{ sum += item.prices }",
      "  return sum + tax",
      "}",
    ],
  )

  expect starts(comparison) == [(0, 1), (1, 2), (2, 4), (3, 5), (4, 6)]
  expect comparison.pairings.map(each => each.kind)
    == [:edited, :unchanged, :edited, :edited, :unchanged]
  expect bracketed(comparison.added) == [
    "// Prices are in cents.",
    "fn total(items[, tax]) \{",
    "  var sum = 0",
    "  log(\"adding up\")",
    "  for item in items \{ sum += item.price[s] }",
    "  return sum[ + tax]",
    "}",
  ]
}

test "unrelated lines stay unpaired and plain, however they're indented" {
  comparison = compare(["                open(file)"], ["                count += 1"])
  expect comparison.pairings.is_empty()
  expect bracketed(comparison.removed) == ["                open(file)"]
  expect bracketed(comparison.added) == ["                count += 1"]
}

test "lines that are exactly as alike as the threshold are paired" {
  expect similarity("keep this", "keep away") == 50
  expect compare(["keep this"], ["keep away"], threshold: 50).pairings.size == 1
  expect compare(["keep this"], ["keep away"], threshold: 51).pairings.is_empty()
  expect compare(["this"], ["away"], threshold: 0).pairings.size == 1
  expect compare(["a = b"], ["  a=b"], threshold: 100).pairings.size == 1
}

test "the threshold is 50 unless another is given" {
  just_under = "a".repeat(49) + " " + "b".repeat(51)
  other = "a".repeat(49) + " " + "c".repeat(51)
  expect similarity(just_under, other) == 49
  expect compare([just_under], [other]).pairings.is_empty()
  expect compare(["keep this"], ["keep away"]).pairings.size == 1
}

test "similarity counts characters, and isn't rounded up" {
  expect similarity("colour", "color") == 90
  expect similarity("ééé a", "ééé b") == 75
  expect similarity("x".repeat(999), "x".repeat(1000)) == 99
  expect similarity("", "  ") == 100
  expect similarity("", "a") == 0
}

test "when lines swap places, the larger edit is kept" {
  comparison = compare(["}", ")", "send(message, now)"], ["send(message, later)", "}", ")"])
  expect starts(comparison) == [(2, 0)]
}

test "when equally good lines swap places, the earlier old line is kept" {
  expect starts(compare(["one", "two"], ["two", "one"])) == [(0, 1)]
}

test "of two equally good partners the earlier is chosen, even after something that was removed" {
  expect starts(compare(["  debug()", "}"], ["}", "", "fn other() \{", "  work = 1", "}"]))
    == [(1, 0)]
  expect bracketed(compare(["foo(x, long_name"], ["bar(g(y, long_name"]).added)
    == ["[bar]([g(y], long_name"]
}

test "the closer of two candidates wins" {
  expect starts(compare(["f(a)"], ["f(a, b, c)", "f(a, b)"])) == [(0, 1)]
  expect starts(compare(["  end"], ["    end", "  end"])) == [(0, 1)]
}

test "either side may be empty, and so may a line" {
  expect compare([], []) == Comparison { removed: [], added: [], pairings: [] }
  expect bracketed(compare(["gone"], []).removed) == ["gone"]
  expect compare([], [""]).added == [Line { spans: [] }]
  expect bracketed(compare([""], ["  "]).added) == ["[  ]"]
}

// Describes each pairing, as in "split 0..1 0..2".
fn pairings_of(removed: [Str], added: [Str]) -> List<Text> {
  compare(removed, added).pairings.map(each => {
    "{each.kind.name} {each.removed.start}..{each.removed.end} {each.added.start}..{each.added.end}"
  })
}

test "a line that was only split or joined is noticed, and isn't highlighted" {
  whole: List<Str> = ["  send(message, now)"]
  pieces: List<Str> = ["  send(", "    message,  ", "", "    now", "  )"]
  expect pairings_of(whole, pieces) == ["split 0..1 0..5"]
  expect pairings_of(pieces, whole) == ["joined 0..5 0..1"]

  comparison = compare(whole, pieces, threshold: 100)
  expect comparison.pairings.map(each => each.similarity) == [100]
  expect bracketed(comparison.removed).join("|") == whole.join("|")
  expect bracketed(comparison.added).join("|") == pieces.join("|")
}

test "a break inside a word or a character isn't a split" {
  expect pairings_of(["abcdef"], ["abc", "def"]) == ["edited 0..1 0..1"]
  expect pairings_of(["cafe\u{301}"], ["cafe", "\u{301}"]) == ["edited 0..1 0..1"]
}

// Describes each pairing by its first lines, as in "edited 90% 0:colo[u]r 0:color".
fn edits_of(removed: [Str], added: [Str]) -> List<Text> {
  comparison = compare(removed, added)
  (before, after) = (bracketed(comparison.removed), bracketed(comparison.added))
  comparison.pairings.map(each => {
    (i, j) = (each.removed.start, each.added.start)
    "{each.kind.name} {each.similarity}% {i}:{before[i]} {j}:{after[j]}"
  })
}

test "lines whose words ran together or came apart are paired like any others" {
  expect similarity("he is not", "he is notable") == 44
  expect edits_of(["he is not", "able to"], ["he is notable", "to"])
    == ["edited 50% 1:[able ]to 1:to"]
  expect edits_of(["return", "value"], ["returnvalue"]) == ["edited 70% 0:return 0:return[value]"]
  expect edits_of(["limit = 1000"], ["limit = 10", "00"])
    == ["edited 88% 0:limit = 10[00] 0:limit = 10"]
  expect edits_of(["the cat sat on", "the mat all day"], ["the cat sat onthe mat", "all day"]) == [
    "edited 64% 0:the cat sat [on] 0:the cat sat [onthe mat]",
    "edited 66% 1:[the mat ]all day 1:all day",
  ]
}

// All the pieces are one join, or one split with the sides swapped, and nothing is highlighted.
fn check_only_joined(pieces: [Str], whole: Str) {
  (all, one) = (LineRange { start: 0, end: pieces.size }, LineRange { start: 0, end: 1 })
  joined = compare(pieces, [whole])
  expect joined.pairings == [Pairing { kind: :joined, removed: all, added: one, similarity: 100 }]
  split = compare([whole], pieces)
  expect split.pairings == [Pairing { kind: :split, removed: one, added: all, similarity: 100 }]
  for lines in [joined.removed, joined.added, split.removed, split.added] {
    expect lines.all(line => line.spans.all(span => not span.is_highlighted))
  }
}

test "a break may come or go at a space, beside a sign, or in a script without spaces" {
  check_only_joined(["not", "able"], "not able")
  check_only_joined(["f(a,", "b)"], "f(a,b)")
  check_only_joined(["user", ".name"], "user.name")
  check_only_joined(["今天天气", "很好"], "今天天气很好")
}

test "a join is still a join if it changes what a program means" {
  check_only_joined(["// Pay now.", "pay()"], "// Pay now. pay()")
  check_only_joined(["a =", "= b"], "a == b")
}

test "a rewrapped paragraph ends where the breaks agree again" {
  expect pairings_of(["one two", "three four", "five six"], ["one", "two three", "four", "five 6"])
    == ["rewrapped 0..2 0..3", "edited 2..3 3..4"]
}

test "splits and joins keep their place among edits" {
  removed: List<Str> = ["x = 1", "if a", "then b", "gone", "call(c, d)"]
  added: List<Str> = ["x = 2", "if a then b", "", "call(c,", "d)", ""]
  expect pairings_of(removed, added) == ["edited 0..1 0..1", "joined 1..3 1..2", "split 4..5 3..5"]
}

// The first old line could be a split too, but the second has more to gain from the "#".
test "lines that are alike are still paired if a split or join that starts at them isn't chosen" {
  whole: List<Str> = ["total = sum(prices) #", "# apples oranges bananas cherries"]
  pieces: List<Str> = ["total = sum(prices)", "#", "apples", "oranges", "bananas", "cherries"]
  expect pairings_of(whole, pieces) == ["edited 0..1 0..1", "split 1..2 1..6"]
  expect pairings_of(pieces, whole) == ["edited 0..1 0..1", "joined 1..6 1..2"]
}

test "a split with any other change isn't called a split" {
  expect pairings_of(["he is not able to"], ["he is notable", "to"]) == ["edited 0..1 0..1"]
  expect pairings_of(["send(message, b)"], ["send(message,", "b,)"]) == ["edited 0..1 0..1"]
  expect pairings_of(["send(message, b)"], ["send(message,"]) == ["edited 0..1 0..1"]
}

// Their checksums are the same.
test "the same words in another order aren't a split" {
  expect pairings_of(["send a b"], ["send", "b a"]) == ["edited 0..1 0..1"]
}

test "a split line's change of indentation is still highlighted" {
  comparison = compare(["  f(a, b) "], ["    f(a,", "      b)"])
  expect comparison.pairings.map(each => each.kind) == [:split]
  expect bracketed(comparison.removed) == ["  f(a, b)[ ]"]
  expect bracketed(comparison.added) == ["  [  ]f(a,", "      b)"]
}

test "a split line's margins are compared with those at the same end, space by space" {
  kept = compare(["  f(a, b) "], ["  f(a,", "b) "])
  expect bracketed(kept.removed) == ["  f(a, b) "]
  expect bracketed(kept.added) == ["  f(a,", "b) "]

  swapped = compare([" \tf(a, b)\t"], ["  f(a,\t", " \tb) "])
  expect bracketed(swapped.removed) == [" [\t]f(a, b)[\t]"]
  expect bracketed(swapped.added) == [" [ ]f(a,\t", " \tb)[ ]"]
}

test "a split line's ending isn't highlighted with the spaces before it" {
  comparison = compare(["f(a, b) \n"], ["f(a,\n", "b)\n"])
  expect bracketed(comparison.removed) == ["f(a, b)[ ]\n"]
  expect bracketed(comparison.added) == ["f(a,\n", "b)\n"]
}

// No word is left whole, so a quick diff has nothing to go by.
test "every pair is tried if one side has 64 lines, unless another reach is given" {
  removed = ["colour"] + List.filled(63, "+")
  added = List.filled(300, "-") + ["color"]
  expect starts(compare(removed, added)) == [(0, 300)]
  expect starts(compare(removed, added, reach: 63)).is_empty()
}

test "edits are found beyond the reach, after many new lines" {
  removed = List.filled_by(40, at => "total_{at} = price_{at} * 2")
  inserted = List.filled_by(100, at => "# note {at}")
  added = inserted + List.filled_by(40, at => "total_{at} = price_{at} * 3")
  expect starts(compare(removed, added, reach: 2)) == List.filled_by(40, at => (at, 100 + at))
  expect starts(compare(added, removed, reach: 2)) == List.filled_by(40, at => (100 + at, at))
}

test "words are found beyond the reach, after many new words" {
  shared = List.filled_by(40, at => "word{at}").join(" ")
  inserted = "new ".repeat(100)
  comparison = compare(["a {shared} b"], ["{inserted}{shared} c"], reach: 2)
  expect bracketed(comparison.added) == ["[{inserted.trim()}] {shared} [c]"]
}

test "side by side, only paired lines share a row" {
  expect compare(["gone", "x = 1", "f(a, b)", "last"], ["new", "x = 2", "f(a,", "b)"]).rows() == [
    Row { removed: 0 },
    Row { added: 0 },
    Row { removed: 1, added: 1, kind: :edited },
    Row { removed: 2, added: 2, kind: :split },
    Row { added: 3, kind: :split },
    Row { removed: 3 },
  ]
}

test "edits are found after many new lines, even if no word is used only once" {
  var rng = random.new(1)
  lines = List.filled_by(600, _ => List.filled_by(8, _ => "{rng.below(60)}").join(" "))
  removed = lines[..300]
  added = lines[300..] + removed.map(line => line + " ;")
  expect starts(compare(removed, added, threshold: 90, reach: 4))
    == List.filled_by(300, at => (at, 300 + at))
}

test "edits are found after many new lines, even if no two words stay together" {
  removed = List.filled_by(300, at => "setting_{at} = {at}")
  added =
    List.filled_by(300, at => "# note {at % 7}") + List.filled_by(300, at => "setting_{at}: {at},")
  expect starts(compare(removed, added, reach: 4)) == List.filled_by(300, at => (at, 300 + at))
}

test "many short lines against one long one don't take quadratic time, even with no threshold" {
  lines = List.filled_by(3000, at => "value_{at} = compute(a, b{at})")
  long = "first " + lines.join(" ") + " last"
  comparison = compare(lines, [long], threshold: 0)
  expect comparison.pairings.map(each => (each.kind, each.similarity)) == [(PairingKind.edited, 0)]
  expect comparison.added[0].marked("", "") == long
}

test "a long run of spaces isn't read again for each line that it's tried with" {
  spaces = " ".repeat(200_000)
  lines: List<Str> = List.filled(20_000, "a") + ["b"]
  expect pairings_of(["{spaces}a{spaces}b"], lines) == ["split 0..1 19999..20001"]
}

// These would run past a test's limit if the table were read again from each of its lines.
test "a table of repeated lines is joined and split quickly" {
  lines: List<Str> = List.filled(40_000, "0,")
  check_only_joined(lines, lines.join(" "))
}

test "a join of repeated lines that fails at its very end is given up quickly" {
  lines: List<Str> = List.filled(40_000, "0,")
  expect pairings_of(lines, [lines.join(" ") + " 1"]).is_empty()
}
