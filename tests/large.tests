// Examples of blocks that have more lines than the reach, and that a quick diff gets wrong.

import highlights
import sha256
import ./reworked { bracketed, described, unbracketed }

fn constant_names() -> List<Text> {
  verbs = "READ WRITE OPEN CLOSE CREATE DELETE UPDATE LIST"
  nouns = "USER ORDER INVOICE ACCOUNT SESSION PAYMENT ADDRESS PRODUCT BASKET TICKET"
  states = "FAILED DENIED EXPIRED MISSING PENDING"
  var names = List<Text>()
  for verb in verbs.words() {
    for noun in nouns.words() {
      for state in states.words() { names.push("{verb}_{noun}_{state}") }
    }
  }

  names
}

// Each of `count` lines is edited in place, and the similarities run from `least` to `most`.
fn check_in_place(comparison: highlights.Comparison, count: Size, least: Int, most: Int) {
  expect described(comparison).map(each => "{each.cut_last(' ').0}")
    == List.filled_by(count, at => "edited {at}..{at + 1} {at}..{at + 1}")
  percents = comparison.pairings.map(each => each.similarity)
  expect percents.min() == least and percents.max() == most
}

fn with_comment(name: Str, value: Int) -> Text { "{name} = {value}, // 0x{value.to_radix(16, 1)}" }

test "renumbered constants aren't shown as renamed" {
  set_time_limit(120s)
  names = constant_names()
  removed = List.filled_by(300, at => with_comment(names[at], at + 1))
  added = List.filled_by(300, at => with_comment(names[at], at + 101))
  comparison = highlights.compare(removed, added)
  check_in_place(comparison, 300, 78, 95)
  expect comparison.removed[0].marked("[", "]") == "READ_USER_FAILED = [1], // [0x1]"
  expect comparison.added[0].marked("[", "]") == "READ_USER_FAILED = [101], // [0x65]"
}

test "by parts, renumbered constants aren't shown as renamed" {
  set_time_limit(120s)
  names = constant_names()
  removed = List.filled_by(400, at => "{names[at]} = {at + 1},")
  added = List.filled_by(400, at => "{names[at]} = {at + 101},")
  check_in_place(highlights.compare(removed, added, by_parts: true), 400, 90, 98)
}

// The last ten decimal digits of the SHA-256 of the number, with commas between them.
fn digit_row(number: Int) -> Text {
  var last_ten = 0
  for byte in sha256.sha256("{number}") { last_ten = (256 * last_ten + byte) % 10_000_000_000 }
  last_ten.zero_pad(10).chars.map(digit => "{digit}").join(",")
}

fn digit_rows() -> List<Text> { List.filled_by(1000, digit_row) }
fn rows_on_top() -> List<Text> { List.filled_by(100, at => digit_row(1000 + at)) }

expect digit_row(0) == "7,4,0,2,5,9,5,3,0,5" and digit_row(1000) == "8,0,3,2,1,3,0,6,4,8"

test "rows of digits that are indented below new ones are paired with themselves" {
  set_time_limit(120s)
  (across_breaks, by_parts) = each((false, false), (true, false), (false, true))
  removed = digit_rows()
  added = (rows_on_top() + removed).map(row => "  {row}")
  comparison = highlights.compare(removed, added, across_breaks: across_breaks, by_parts: by_parts)
  expect described(comparison)
    == List.filled_by(1000, at => "edited {at}..{at + 1} {at + 100}..{at + 101} 100%")
  expect bracketed(comparison.removed) == removed.join("|")
  expect bracketed(comparison.added[100..]) == removed.map(row => "[  ]{row}").join("|")
}

test "rows of digits are unchanged when others come or go above them" {
  set_time_limit(120s)
  (fewer, more) = (digit_rows(), rows_on_top() + digit_rows())
  expect described(highlights.compare(fewer, more))
    == List.filled_by(1000, at => "unchanged {at}..{at + 1} {at + 100}..{at + 101} 100%")
  expect described(highlights.compare(more, fewer))
    == List.filled_by(1000, at => "unchanged {at + 100}..{at + 101} {at}..{at + 1} 100%")
}

const for_line = "for i in range(0, n, 2):"
const call = "schedule_delivery(customer_address, delivery_window, insurance_amount)"

fn unrelated_lines(name: Str) -> List<Text> {
  List.filled_by(70, at => "{name}_{at + 1} = {name}({name}, {name})")
}

test "a copy of a call is found among unrelated lines" {
  moved: List<Text> = if each(true, false) { [for_line] } else { [] }
  removed = moved + unrelated_lines("previous") + [call]
  added = [call] + unrelated_lines("waylaying") + moved
  expect described(highlights.compare(removed, added, across_breaks: each(false, true)))
    == ["unchanged {removed.size - 1}..{removed.size} 0..1 100%"]
}

// Splits each row after its fifth comma, and adds `ending` to its second half.
fn in_halves(rows: [Text], ending: Str) -> List<Text> {
  rows.flat_map(row => ["{row[..10]}", "{row[10..]}{ending}"].list())
}

test "rows of digits that are split below new ones are still splits" {
  set_time_limit(120s)
  removed = digit_rows()
  expect described(highlights.compare(removed, rows_on_top() + in_halves(removed, "")))
    == List.filled_by(1000, at => "split {at}..{at + 1} {2 * at + 100}..{2 * at + 102} 100%")
}

test "rows of digits that are split and gain a comma below new ones are reworked" {
  set_time_limit(120s)
  removed = digit_rows()
  added = rows_on_top() + in_halves(removed, ",")
  expect described(highlights.compare(removed, added, across_breaks: true))
    == List.filled_by(1000, at => "reworked {at}..{at + 1} {2 * at + 100}..{2 * at + 102} 97%")
}

test "a reworked call is found among unrelated lines, though a line of more words crosses it" {
  pieces = "schedule_delivery(|    customer_address,|    delivery_window,|    insurance_amount[,]|)"
  removed = [for_line] + unrelated_lines("previous") + [call]
  added =
    unbracketed(pieces).split('|').map(line => "{line}") + unrelated_lines("waylaying") + [for_line]
  comparison = highlights.compare(removed, added, across_breaks: true)
  expect described(comparison) == ["reworked 71..72 0..5 99%"]
  expect bracketed(comparison.removed) == removed.join("|")
  expect bracketed(comparison.added[..5]) == pieces
}
