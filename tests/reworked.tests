// Examples of edits that are followed across line breaks. A | stands for a break.

import highlights { Comparison, Line, Percent, Row }

fn follow(before: Str, after: Str, threshold: Percent = 50) -> Comparison {
  highlights.compare(
    before.split('|').list(),
    after.split('|').list(),
    threshold,
    across_breaks: true,
  )
}

fn without_option(before: Str, after: Str, threshold: Percent = 50) -> Comparison {
  highlights.compare(before.split('|').list(), after.split('|').list(), threshold)
}

// Describes each pairing, as in "reworked 0..1 0..5 98%".
pub fn described(comparison: Comparison) -> List<Text> {
  comparison.pairings.map(each => {
    (removed, added) = (each.removed, each.added)
    lines = "{removed.start}..{removed.end} {added.start}..{added.end}"
    "{each.kind.name} {lines} {each.similarity}%"
  })
}

pub fn bracketed(lines: [Line]) -> Text { lines.map(line => line.marked("[", "]")).join("|") }

// Takes the two sides with their expected highlights in brackets.
fn check(before: Str, after: Str, pairings: [Text], threshold: Percent = 50) {
  comparison = follow(unbracketed(before), unbracketed(after), threshold)
  expect described(comparison) == pairings
  expect bracketed(comparison.removed) == before
  expect bracketed(comparison.added) == after
}

pub fn unbracketed(text: Str) -> Text { text.replace("[", "").replace("]", "") }

test "a call that's split and gains a comma has only that comma highlighted" {
  whole = "send(customer, receipt, total)"
  pieces = "send(|    customer,|    receipt,|    total[,]|)"
  check(whole, pieces, ["reworked 0..1 0..5 98%"])
  check(pieces, whole, ["reworked 0..5 0..1 98%"])
  expect without_option(whole, unbracketed(pieces)).pairings.is_empty()
  expect follow(whole, unbracketed(pieces)).rows() == List.filled_by(5, at => {
    Row { removed: if at == 0 { 0 } else { none }, added: at, kind: :reworked }
  })
}

test "a split condition shows its new operator, and the threshold applies to all its lines" {
  before = "if user.is_admin [and] user.is_active and not user.is_locked:"
  after = "if [(]user.is_admin|    [or] user.is_active|    and not user.is_locked[)]:"
  check(before, after, ["reworked 0..1 0..3 93%"], each(50, 93))
  check(unbracketed(before), unbracketed(after), [], 94)
}

test "a comment marker that moved is highlighted like any other word" {
  check(
    "# Pick the colo[u]r of the|[# ]button first.",
    "# Pick the|[# ]color of the button first.",
    ["reworked 0..2 0..2 95%"],
  )
}

test "words that ran together, and spaces that changed, are highlighted in reworked lines" {
  check("the cat sat [on]|the mat all day", "the cat sat [on]the mat|all day", [
    "reworked 0..2 0..2 91%",
  ])
  check("a [ ]b c", "[  ]a b|    c", ["reworked 0..1 0..2 100%"])
}

test "edits, splits and unchanged lines keep their kinds" {
  before = "total = sum(prices)|debug_dump(state)|send(customer, total)|return total"
  after = "total = sum(prices) + tax(order)|send(customer,|total)|return total"
  expect follow(before, after) == without_option(before, after)
  expect described(follow(before, after))
    == ["edited 0..1 0..1 75%", "split 2..3 1..3 100%", "unchanged 3..4 3..4 100%"]
}

test "a line can't get in on its neighbor's likeness" {
  expect highlights.similarity("print(alpha)", "print(omega)") == 58
  check(
    "count = count + offset + [1]|print(alpha)",
    "count = count + offset + [2]|print(omega)",
    ["edited 0..1 0..1 95%"],
    80,
  )
}

fn arguments(count: Size, separator: Str) -> Text {
  List.filled_by(count, at => "a{at + 1}").join(separator)
}

test "a reworked run has at most 20 lines, but a split has any number" {
  check("f({arguments(18, ", ")})", "f(|{arguments(18, ",|")}[,]|)", ["reworked 0..1 0..20 99%"])
  check("f({arguments(19, ", ")}[)]", "f(|{arguments(19, ",|")}[,]|)", ["reworked 0..1 0..20 98%"])
  check("f({arguments(19, ", ")})", "f(|{arguments(19, ",|")}|)", ["split 0..1 0..21 100%"])
}

test "of two reworked pairings that are equally good, the earlier wins" {
  check("f(a)", "f(|a[,]|)|f(|a,|)", ["reworked 0..1 0..3 88%"])
  check("f(a)|f(a)", "f(|a[,]|)", ["reworked 0..1 0..3 88%"])
}

// The first two new lines keep 5 at 90%, and all three would keep 6 at 75%.
test "of two that start together and are equally good, the shorter wins" {
  check("abc de[ f]", "abc|de|f wxyz", ["reworked 0..1 0..2 90%"])
  check("abc|de|f wxyz", "abc de[ f]", ["reworked 0..2 0..1 90%"])
}

test "an earlier reworked pairing that gains nothing isn't made" {
  (before, after) = ("a b c", "a  b|c|a b  c")
  expect described(follow(before, after)) == ["edited 0..1 2..3 100%"]
  expect follow(before, after) == without_option(before, after)
}

pub fn ten_to_a_line(words: [Text]) -> Text {
  words.chunks(10).map(line => line.join(" ")).join("|")
}

test "a word that's put in front of a paragraph is all that's highlighted in it" {
  words = List.filled_by(150, at => "w{at + 1}")
  check(ten_to_a_line(words), ten_to_a_line(["NEW"] + words).replace("NEW ", "[NEW ]"), [
    "reworked 0..15 0..16 99%",
  ])
}

test "each of a thousand split calls is reworked with its own lines" {
  set_time_limit(120s)
  numbers = List.filled_by(1000, at => at + 1)
  check(
    numbers.map(n => "row_{n} = make(left_{n}, right_{n})").join("|"),
    numbers.map(n => "row_{n} = make(|left_{n},|right_{n}[,]|)").join("|"),
    numbers.map(n => "reworked {n - 1}..{n} {4 * n - 4}..{4 * n} 98%"),
  )
}

// A quick diff would keep the signs, which are more words, and lose the name.
test "a short reach doesn't cost reworked lines what they have in common" {
  (before, after) = ("- - - - receipts x", "receipts|x - - - -")
  comparison =
    highlights.compare([before], after.split('|').list(), reach: each(1, 64), across_breaks: true)
  expect described(comparison) == ["reworked 0..1 0..2 69%"]
}

// Two lists of these have only their signs in common, and no two lines are alike enough to pair.
pub fn unrelated_calls(count: Size, name: Str) -> Text {
  List.filled_by(count, at => "{name}_{at} = {name}({name}, {name})").join("|")
}

test "a reworked call is found among unrelated lines, however far it is from their diff" {
  set_time_limit(120s)
  count = each(10, 60, 150, 400)
  (gone, fresh) = (unrelated_calls(count, "previous"), unrelated_calls(count, "waylaying"))
  (whole, pieces) = each(
    ("send(customer, receipt, total)", "send(|customer,|receipt,|total[,]|)"),
    ("send(customer receipt total)", "send(|customer[,]|receipt[,]|total[,]|)"),
  )

  percent = if whole.contains(",") { 98 } else { 94 }
  (low, high) = ("{count}..{count + 1}", "{count}..{count + 5}")
  check("{gone}|{whole}", "{pieces}|{fresh}", ["reworked {low} 0..5 {percent}%"])
  check("{whole}|{gone}", "{fresh}|{pieces}", ["reworked 0..1 {high} {percent}%"])
  check("{pieces}|{fresh}", "{gone}|{whole}", ["reworked 0..5 {low} {percent}%"])
}

test "repeated calls are each reworked, after many new lines" {
  set_time_limit(120s)
  check(
    List.filled(200, "row = make(left, right)").join("|"),
    "{unrelated_calls(300, "waylaying")}|{List.filled(200, "row = make(|left,|right[,]|)").join("|")}",
    List.filled_by(200, n => "reworked {n}..{n + 1} {300 + 4 * n}..{304 + 4 * n} 97%"),
  )
}
