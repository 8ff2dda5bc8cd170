// Examples of blocks that have more lines than the reach, and that a quick diff gets wrong.

import highlights
import ./reworked { described }

fn constant_names() -> List<Text> {
  verbs = "READ WRITE OPEN CLOSE CREATE DELETE UPDATE LIST"
  nouns = "USER ORDER INVOICE ACCOUNT SESSION PAYMENT ADDRESS PRODUCT BASKET TICKET"
  states = "FAILED DENIED EXPIRED MISSING PENDING"
  var names = List<Text>()
  for verb in verbs.words() {
    for noun in nouns.words() {
      for state in states.words() { names.push("{verb}_{noun}_{state}") }
    }
  }

  names
}

// Each of `count` lines is edited in place, and the similarities run from `least` to `most`.
fn check_in_place(comparison: highlights.Comparison, count: Size, least: Int, most: Int) {
  expect described(comparison).map(each => "{each.cut_last(' ').0}")
    == List.filled_by(count, at => "edited {at}..{at + 1} {at}..{at + 1}")
  percents = comparison.pairings.map(each => each.similarity)
  expect percents.min() == least and percents.max() == most
}

fn with_comment(name: Str, value: Int) -> Text { "{name} = {value}, // 0x{value.to_radix(16, 1)}" }

test "renumbered constants aren't shown as renamed" {
  set_time_limit(120s)
  names = constant_names()
  removed = List.filled_by(300, at => with_comment(names[at], at + 1))
  added = List.filled_by(300, at => with_comment(names[at], at + 101))
  comparison = highlights.compare(removed, added)
  check_in_place(comparison, 300, 78, 95)
  expect comparison.removed[0].marked("[", "]") == "READ_USER_FAILED = [1], // [0x1]"
  expect comparison.added[0].marked("[", "]") == "READ_USER_FAILED = [101], // [0x65]"
}

test "by parts, renumbered constants aren't shown as renamed" {
  set_time_limit(120s)
  names = constant_names()
  removed = List.filled_by(400, at => "{names[at]} = {at + 1},")
  added = List.filled_by(400, at => "{names[at]} = {at + 101},")
  check_in_place(highlights.compare(removed, added, by_parts: true), 400, 90, 98)
}
