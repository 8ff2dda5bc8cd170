// Examples of edits that are followed across line breaks.

import highlights { Row }
import ./support/notation {
  Options, across_breaks, both_options, bracketed, check, compared, described, unbracketed,
}

test "a call that's split and gains a comma has only that comma highlighted" {
  whole = "send(customer, receipt, total)"
  pieces = "send(|    customer,|    receipt,|    total[,]|)"
  check(whole, pieces, ["reworked 0..1 0..5 98%"], across_breaks)
  check(pieces, whole, ["reworked 0..5 0..1 98%"], across_breaks)
  expect compared(whole, pieces).pairings.is_empty()
  expect compared(whole, pieces, across_breaks).rows() == List.filled_by(5, at => {
    Row { removed: if at == 0 { 0 } else { none }, added: at, kind: :reworked }
  })
}

test "a split condition shows its new operator, and the threshold applies to all its lines" {
  before = "if user.is_admin [and] user.is_active and not user.is_locked:"
  after = "if [(]user.is_admin|    [or] user.is_active|    and not user.is_locked[)]:"
  check(before, after, ["reworked 0..1 0..3 93%"], Options {
    ..across_breaks,
    threshold: each(50, 93),
  })

  check(unbracketed(before), unbracketed(after), [], Options { ..across_breaks, threshold: 94 })
}

test "a comment marker that moved is highlighted like any other word" {
  check(
    "# Pick the colo[u]r of the|[# ]button first.",
    "# Pick the|[# ]color of the button first.",
    ["reworked 0..2 0..2 95%"],
    across_breaks,
  )
}

test "words that ran together, and spaces that changed, are highlighted in reworked lines" {
  check(
    "the cat sat [on]|the mat all day",
    "the cat sat [on]the mat|all day",
    ["reworked 0..2 0..2 91%"],
    across_breaks,
  )
  check("a [ ]b c", "[  ]a b|    c", ["reworked 0..1 0..2 100%"], across_breaks)
}

test "a script without spaces is followed across a break" {
  check("今天天气[很]好", "今天天气|[不]好", ["reworked 0..1 0..2 83%"], across_breaks)
  check("今天天气[很好]", "今天天气|不好", ["edited 0..1 0..1 80%"])
}

test "lines whose words ran together at a space are only reworked if that would be highlighted" {
  check("[new ]User(a, b)", "[new]User(a,|b)", ["reworked 0..1 0..2 75%"], across_breaks)
  check("new[ ]User(a,[ b)]", "newUser(a,|b)", ["edited 0..1 0..1 90%"], both_options)
}

test "edits, splits and unchanged lines keep their kinds" {
  before = "total = sum(prices)|debug_dump(state)|send(customer, total)|return total"
  after = "total = sum(prices) + tax(order)|send(customer,|total)|return total"
  expect compared(before, after, across_breaks) == compared(before, after)
  expect described(compared(before, after, across_breaks))
    == ["edited 0..1 0..1 75%", "split 2..3 1..3 100%", "unchanged 3..4 3..4 100%"]
}

test "a line can't get in on its neighbor's likeness" {
  expect highlights.similarity("print(alpha)", "print(omega)") == 58
  check(
    "count = count + offset + [1]|print(alpha)",
    "count = count + offset + [2]|print(omega)",
    ["edited 0..1 0..1 95%"],
    Options { ..across_breaks, threshold: 80 },
  )
}

fn arguments(count: Size, separator: Str) -> Text {
  List.filled_by(count, at => "a{at + 1}").join(separator)
}

test "a reworked run has at most 20 lines, but a split has any number" {
  check(
    "f({arguments(18, ", ")})",
    "f(|{arguments(18, ",|")}[,]|)",
    ["reworked 0..1 0..20 99%"],
    across_breaks,
  )
  check(
    "f({arguments(19, ", ")}[)]",
    "f(|{arguments(19, ",|")}[,]|)",
    ["reworked 0..1 0..20 98%"],
    across_breaks,
  )
  check(
    "f({arguments(19, ", ")})",
    "f(|{arguments(19, ",|")}|)",
    ["split 0..1 0..21 100%"],
    across_breaks,
  )
}

test "of two reworked pairings that are equally good, the earlier wins" {
  check("f(a)", "f(|a[,]|)|f(|a,|)", ["reworked 0..1 0..3 88%"], across_breaks)
  check("f(a)|f(a)", "f(|a[,]|)", ["reworked 0..1 0..3 88%"], across_breaks)
}

// The first two new lines keep 5 at 90%, and all three would keep 6 at 75%.
test "of two that start together and are equally good, the shorter wins" {
  check("abc de[ f]", "abc|de|f wxyz", ["reworked 0..1 0..2 90%"], across_breaks)
  check("abc|de|f wxyz", "abc de[ f]", ["reworked 0..2 0..1 90%"], across_breaks)
}

test "an earlier reworked pairing that gains nothing isn't made" {
  (before, after) = ("a b c", "a  b|c|a b  c")
  expect described(compared(before, after, across_breaks)) == ["edited 0..1 2..3 100%"]
  expect compared(before, after, across_breaks) == compared(before, after)
}

fn ten_to_a_line(words: [Text]) -> Text { words.chunks(10).map(line => line.join(" ")).join("|") }

test "a word that's put in front of a paragraph is all that's highlighted in it" {
  words = List.filled_by(150, at => "w{at + 1}")
  check(
    ten_to_a_line(words),
    ten_to_a_line(["NEW"] + words).replace("NEW ", "[NEW ]"),
    ["reworked 0..15 0..16 99%"],
    across_breaks,
  )
}

test "by parts, a paragraph in which two words ran together is still reworked on either side of them" {
  set_time_limit(120s)
  words = List.filled_by(150, at => "w{at + 1}")
  before = ten_to_a_line(words).replace("w71", "Name")
  after = ten_to_a_line(["NEW"] + words).replace("w70 w71", "w70Name")
  comparison = compared(before, after, both_options)
  expect described(comparison) == ["reworked 0..7 0..7 98%", "reworked 7..15 7..16 99%"]
  expect bracketed(comparison.removed).contains("w69[ w70]|Name w72")
}

// A quick diff would keep the signs, which are more words, and lose the name.
test "a short reach doesn't cost reworked lines what they have in common" {
  (before, after) = ("- - - - receipts x", "receipts|x - - - -")
  comparison = compared(before, after, Options { ..across_breaks, reach: each(1, 64) })
  expect described(comparison) == ["reworked 0..1 0..2 69%"]
}
