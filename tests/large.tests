// Examples of blocks that are larger than the reach, so that the package has to guess.

import highlights
import random
import sha256
import ./support/notation {
  Options, across_breaks, both_options, bracketed, by_parts, check, compared, defaults, described,
  starts,
}

// No word is left whole, so a quick diff has nothing to go by.
test "every pair is tried if one side has 64 lines, unless another reach is given" {
  removed = ["colour"] + List.filled(63, "+")
  added = List.filled(300, "-") + ["color"]
  expect starts(highlights.compare(removed, added)) == [(0, 300)]
  expect starts(highlights.compare(removed, added, reach: 63)).is_empty()
}

test "edits are found beyond the reach, after many new lines" {
  removed = List.filled_by(40, at => "total_{at} = price_{at} * 2")
  inserted = List.filled_by(100, at => "# note {at}")
  added = inserted + List.filled_by(40, at => "total_{at} = price_{at} * 3")
  expect starts(highlights.compare(removed, added, reach: 2))
    == List.filled_by(40, at => (at, 100 + at))
  expect starts(highlights.compare(added, removed, reach: 2))
    == List.filled_by(40, at => (100 + at, at))
}

test "words are found beyond the reach, after many new words" {
  shared = List.filled_by(40, at => "word{at}").join(" ")
  inserted = "new ".repeat(100)
  comparison = highlights.compare(["a {shared} b"], ["{inserted}{shared} c"], reach: 2)
  expect bracketed(comparison.added) == "[{inserted.trim()}] {shared} [c]"
}

test "edits are found after many new lines, even if no word is used only once" {
  var rng = random.new(1)
  lines = List.filled_by(600, _ => List.filled_by(8, _ => "{rng.below(60)}").join(" "))
  removed = lines[..300]
  added = lines[300..] + removed.map(line => line + " ;")
  expect starts(highlights.compare(removed, added, threshold: 90, reach: 4))
    == List.filled_by(300, at => (at, 300 + at))
}

test "edits are found after many new lines, even if no two words stay together" {
  removed = List.filled_by(300, at => "setting_{at} = {at}")
  added =
    List.filled_by(300, at => "# note {at % 7}") + List.filled_by(300, at => "setting_{at}: {at},")
  expect starts(highlights.compare(removed, added, reach: 4))
    == List.filled_by(300, at => (at, 300 + at))
}

test "lines that moved past a greater number of others are left unpaired" {
  lines = List.filled_by(200, at => "setting_{at + 1} = {at + 1}")
  check(
    lines.join("|"),
    (lines[80..] + lines[..80]).join("|"),
    List.filled_by(120, at => "unchanged {at + 80}..{at + 81} {at}..{at + 1} 100%"),
    Options { threshold: 100 },
  )
}

fn constant_names() -> List<Text> {
  verbs = "READ WRITE OPEN CLOSE CREATE DELETE UPDATE LIST"
  nouns = "USER ORDER INVOICE ACCOUNT SESSION PAYMENT ADDRESS PRODUCT BASKET TICKET"
  states = "FAILED DENIED EXPIRED MISSING PENDING"
  var names = List<Text>()
  for verb in verbs.words() {
    for noun in nouns.words() {
      for state in states.words() { names.push("{verb}_{noun}_{state}") }
    }
  }

  names
}

// Each of `count` lines is edited in place, and the similarities run from `least` to `most`.
fn check_in_place(comparison: highlights.Comparison, count: Size, least: Int, most: Int) {
  expect described(comparison).map(each => "{each.cut_last(' ').0}")
    == List.filled_by(count, at => "edited {at}..{at + 1} {at}..{at + 1}")
  percents = comparison.pairings.map(each => each.similarity)
  expect percents.min() == least and percents.max() == most
}

fn with_comment(name: Str, value: Int) -> Text { "{name} = {value}, // 0x{value.to_radix(16, 1)}" }

test "renumbered constants aren't shown as renamed" {
  set_time_limit(120s)
  names = constant_names()
  removed = List.filled_by(300, at => with_comment(names[at], at + 1))
  added = List.filled_by(300, at => with_comment(names[at], at + 101))
  comparison = highlights.compare(removed, added)
  check_in_place(comparison, 300, 78, 95)
  expect comparison.removed[0].marked("[", "]") == "READ_USER_FAILED = [1], // [0x1]"
  expect comparison.added[0].marked("[", "]") == "READ_USER_FAILED = [101], // [0x65]"
}

test "by parts, renumbered constants aren't shown as renamed" {
  set_time_limit(120s)
  names = constant_names()
  removed = List.filled_by(400, at => "{names[at]} = {at + 1},")
  added = List.filled_by(400, at => "{names[at]} = {at + 101},")
  check_in_place(highlights.compare(removed, added, by_parts: true), 400, 90, 98)
}

// The last ten decimal digits of the SHA-256 of the number, with commas between them.
fn digit_row(number: Int) -> Text {
  var last_ten = 0
  for byte in sha256.sha256("{number}") { last_ten = (256 * last_ten + byte) % 10_000_000_000 }
  last_ten.zero_pad(10).chars.map(digit => "{digit}").join(",")
}

fn digit_rows() -> List<Text> { List.filled_by(1000, digit_row) }
fn rows_on_top() -> List<Text> { List.filled_by(100, at => digit_row(1000 + at)) }

expect digit_row(0) == "7,4,0,2,5,9,5,3,0,5" and digit_row(1000) == "8,0,3,2,1,3,0,6,4,8"

test "rows of digits that are indented below new ones are paired with themselves" {
  set_time_limit(120s)
  options = each(defaults, across_breaks, by_parts)
  removed = digit_rows()
  added = (rows_on_top() + removed).map(row => "  {row}")
  comparison = compared(removed.join("|"), added.join("|"), options)
  expect described(comparison)
    == List.filled_by(1000, at => "edited {at}..{at + 1} {at + 100}..{at + 101} 100%")
  expect bracketed(comparison.removed) == removed.join("|")
  expect bracketed(comparison.added[100..]) == removed.map(row => "[  ]{row}").join("|")
}

test "rows of digits are unchanged when others come or go above them" {
  set_time_limit(120s)
  (fewer, more) = (digit_rows(), rows_on_top() + digit_rows())
  expect described(highlights.compare(fewer, more))
    == List.filled_by(1000, at => "unchanged {at}..{at + 1} {at + 100}..{at + 101} 100%")
  expect described(highlights.compare(more, fewer))
    == List.filled_by(1000, at => "unchanged {at + 100}..{at + 101} {at}..{at + 1} 100%")
}

// Splits each row after its fifth comma, and adds `ending` to its second half.
fn in_halves(rows: [Text], ending: Str) -> List<Text> {
  rows.flat_map(row => ["{row[..10]}", "{row[10..]}{ending}"].list())
}

test "rows of digits that are split below new ones are still splits" {
  set_time_limit(120s)
  removed = digit_rows()
  expect described(highlights.compare(removed, rows_on_top() + in_halves(removed, "")))
    == List.filled_by(1000, at => "split {at}..{at + 1} {2 * at + 100}..{2 * at + 102} 100%")
}

test "rows of digits that are split and gain a comma below new ones are reworked" {
  set_time_limit(120s)
  removed = digit_rows()
  added = rows_on_top() + in_halves(removed, ",")
  expect described(highlights.compare(removed, added, across_breaks: true))
    == List.filled_by(1000, at => "reworked {at}..{at + 1} {2 * at + 100}..{2 * at + 102} 97%")
}

const for_line = "for i in range(0, n, 2):"
const call = "schedule_delivery(customer_address, delivery_window, insurance_amount)"

// Two lists of these have only their signs in common, and no two lines are alike enough to pair.
fn unrelated_lines(count: Size, name: Str, first_number: Int = 0) -> Text {
  List.filled_by(count, at => "{name}_{first_number + at} = {name}({name}, {name})").join("|")
}

test "a copy of a call is found among unrelated lines" {
  (gone, fresh) = (unrelated_lines(70, "previous", 1), unrelated_lines(70, "waylaying", 1))
  options = each(defaults, across_breaks)
  check("{gone}|{call}", "{call}|{fresh}", ["unchanged 70..71 0..1 100%"], options)
  check(
    "{for_line}|{gone}|{call}",
    "{call}|{fresh}|{for_line}",
    ["unchanged 71..72 0..1 100%"],
    options,
  )
}

test "a reworked call is found among unrelated lines, though a line of more words crosses it" {
  (gone, fresh) = (unrelated_lines(70, "previous", 1), unrelated_lines(70, "waylaying", 1))
  pieces = "schedule_delivery(|    customer_address,|    delivery_window,|    insurance_amount[,]|)"
  check(
    "{for_line}|{gone}|{call}",
    "{pieces}|{fresh}|{for_line}",
    ["reworked 71..72 0..5 99%"],
    across_breaks,
  )
}

test "a reworked call is found among unrelated lines, however far it is from their diff" {
  set_time_limit(120s)
  count = each(10, 60, 150, 400)
  (gone, fresh) = (unrelated_lines(count, "previous"), unrelated_lines(count, "waylaying"))
  (whole, pieces) = each(
    ("send(customer, receipt, total)", "send(|customer,|receipt,|total[,]|)"),
    ("send(customer receipt total)", "send(|customer[,]|receipt[,]|total[,]|)"),
  )

  percent = if whole.contains(",") { 98 } else { 94 }
  (low, high) = ("{count}..{count + 1}", "{count}..{count + 5}")
  check("{gone}|{whole}", "{pieces}|{fresh}", ["reworked {low} 0..5 {percent}%"], across_breaks)
  check("{whole}|{gone}", "{fresh}|{pieces}", ["reworked 0..1 {high} {percent}%"], across_breaks)
  check("{pieces}|{fresh}", "{gone}|{whole}", ["reworked 0..5 {low} {percent}%"], across_breaks)
}

test "a renamed and split call is found among unrelated lines, however far it is from their diff" {
  set_time_limit(120s)
  count = each(10, 60, 150, 400)
  (gone, fresh) = (unrelated_lines(count, "previous"), unrelated_lines(count, "waylaying"))
  (whole, pieces) = ("send[User]Mail(customer, total)", "send[Admin]Mail(|customer,|total[,]|)")
  (low, high) = ("{count}..{count + 1}", "{count}..{count + 4}")
  check("{gone}|{whole}", "{pieces}|{fresh}", ["reworked {low} 0..4 82%"], both_options)
  check("{whole}|{gone}", "{fresh}|{pieces}", ["reworked 0..1 {high} 82%"], both_options)
}

test "repeated calls are each reworked, after many new lines" {
  set_time_limit(120s)
  check(
    List.filled(200, "row = make(left, right)").join("|"),
    "{unrelated_lines(300, "waylaying")}|{List.filled(200, "row = make(|left,|right[,]|)").join("|")}",
    List.filled_by(200, n => "reworked {n}..{n + 1} {300 + 4 * n}..{304 + 4 * n} 97%"),
    across_breaks,
  )
}

test "each of a thousand split calls is reworked with its own lines" {
  set_time_limit(120s)
  numbers = List.filled_by(1000, at => at + 1)
  check(
    numbers.map(n => "row_{n} = make(left_{n}, right_{n})").join("|"),
    numbers.map(n => "row_{n} = make(|left_{n},|right_{n}[,]|)").join("|"),
    numbers.map(n => "reworked {n - 1}..{n} {4 * n - 4}..{4 * n} 98%"),
    across_breaks,
  )
}

test "renames are found beyond the reach, after many new lines" {
  set_time_limit(120s)
  inserted = List.filled_by(300, at => "# note_{at % 7}").join("|")
  check(
    List.filled_by(200, at => "[user]Total{100 + at} = get[User]Price(item_{100 + at})").join("|"),
    inserted
      + "|"
      + List
        .filled_by(200, at => "[admin]Total{100 + at} = get[Admin]Price(item_{100 + at})")
        .join("|"),
    List.filled_by(200, at => "edited {at}..{at + 1} {300 + at}..{301 + at} 75%"),
    by_parts,
  )
}
