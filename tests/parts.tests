// Examples of names that are compared part by part. A | stands for a break.

import highlights { Comparison, Percent, Reach }
import ./reworked { bracketed, described, ten_to_a_line, unbracketed, unrelated_calls }

// Takes the two sides with or without brackets.
fn compared(
  before: Str,
  after: Str,
  threshold: Percent = 50,
  reach: Reach = 64,
  across_breaks: Bool = false,
  by_parts: Bool = true,
) -> Comparison {
  (old_text, new_text) = (unbracketed(before), unbracketed(after))
  (removed, added) = (old_text.split('|').list(), new_text.split('|').list())
  highlights.compare(removed, added, threshold, reach, across_breaks, by_parts)
}

// Takes the two sides with their expected highlights in brackets.
fn check(before: Str, after: Str, pairings: [Text], across_breaks: Bool = false) {
  comparison = compared(before, after, across_breaks: across_breaks)
  expect described(comparison) == pairings
  expect bracketed(comparison.removed) == before
  expect bracketed(comparison.added) == after
}

fn check_edit(before: Str, after: Str, percent: Percent) {
  check(before, after, ["edited 0..1 0..1 {percent}%"])
  expect highlights.similarity(unbracketed(before), unbracketed(after), by_parts: true) == percent
}

test "a rename is paired, and only its changed parts are highlighted" {
  (before, after) = ("get[User]Name([user]Id)", "get[Account]Name([account]Id)")
  check_edit(before, after, 50)
  expect compared(before, after, threshold: 51).pairings.is_empty()
  expect compared(before, after, by_parts: false).pairings.is_empty()
}

test "a changed part between underscores is highlighted whole, and not in scraps" {
  (before, after) = each(
    ("max_[retry]_count = 100", "max_[attempt]_count = 100"),
    ("MAX_[RETRY]_COUNT = 100", "MAX_[ATTEMPT]_COUNT = 100"),
  )

  check_edit(before, after, 70)
  expect described(compared(before, after, by_parts: false)) == ["edited 0..1 0..1 80%"]
}

test "the option is off unless it's given" {
  (before, after) = ("max_retry_count = 100", "max_attempt_count = 100")
  expect highlights.similarity(before, after) == 80
  expect bracketed(highlights.compare([before], [after]).added) == "max_[att]e[mp]t_count = 100"
}

test "a run of capitals is one part, and digits stay with the letters before them" {
  check_edit("new [XML]Parser(text)", "new [JSON]Parser(text)", 81)
  check_edit("[utf8]Decode(raw)", "[base64]Decode(raw)", 68)
}

test "a small change to a part is narrowed to characters, and case still matters" {
  check_edit("set[Background]Colo[u]r(red)", "set[Border]Color(red)", 60)
  check_edit("retry[_c]ount = 0", "retry[C]ount = 0", 88)
}

test "names in any script have parts" { check_edit("взять[Имя]()", "взять[Телефон]()", 58) }

test "one part is never matched with two" {
  (before, after) = ("log[in](user)", "log[_in](user)")
  check_edit(before, after, 78)
  expect described(compared(before, after, by_parts: false)) == ["edited 0..1 0..1 95%"]
}

test "a call that's renamed and split is followed across its breaks" {
  check(
    "send[User]Mail(customer, total)",
    "send[Admin]Mail(|    customer,|    total[,]|)",
    ["reworked 0..1 0..4 82%"],
    across_breaks: true,
  )
}

test "a space that comes between two parts is highlighted" {
  check_edit("getUser", "get[ ]User", 100)
}

test "lines with names in them are still split, joined and rewrapped" {
  across_breaks = each(false, true)
  (whole, pieces) = ("setSize(max_size, XMLSize)", "setSize(|  max_size,|  XMLSize)")
  check(whole, pieces, ["split 0..1 0..3 100%"], across_breaks)
  check(pieces, whole, ["joined 0..3 0..1 100%"], across_breaks)
  check("aB|cD eF", "aB cD|eF", ["rewrapped 0..2 0..2 100%"], across_breaks)
}

test "a name that's broken between two parts isn't a split or a join" {
  across_breaks = each(false, true)
  check("getUser|Name", "getUser[Name]", ["edited 0..1 0..1 77%"], across_breaks)
  check("max_[size]", "max_|size", ["edited 0..1 0..1 66%"], across_breaks)
  check("[max]_size", "max|_size", ["edited 0..1 1..2 76%"], across_breaks)
}

test "lines whose words would run together or come apart unseen aren't reworked" {
  across_breaks = true
  check("return new|User()", "return new[User()]", ["edited 0..1 0..1 75%"], across_breaks)
  check("return new|    User(a)", "return new[User(b)]", ["edited 0..1 0..1 72%"], across_breaks)
}

test "the rest of such lines can still be reworked" {
  check(
    "x = new|User(a, b)",
    "[x = new]User(a,|b)",
    ["reworked 1..2 0..2 78%"],
    across_breaks: true,
  )
}

test "a break is still free beside a sign, or where something else is highlighted" {
  across_breaks = true
  check("get(|user)", "get(user[s])", ["reworked 0..2 0..1 94%"], across_breaks)
  check("f(max_size)", "f(max_[count,]|  [min_]size)", ["reworked 0..1 0..2 68%"], across_breaks)
}

// Each line is one word of seven parts. A quick diff follows the six short ones, which are equal.
test "reach counts parts" {
  (before, after) = ("AaBbCcDdEeFfInternationalization", "InternationalisationAaBbCcDdEeFf")
  expect highlights.similarity(before, after, reach: 7, by_parts: true) == 59
  expect highlights.similarity(before, after, reach: 1, by_parts: true) == 37
}

test "renames are found beyond the reach, after many new lines" {
  set_time_limit(120s)
  inserted = List.filled_by(300, at => "# note_{at % 7}").join("|")
  check(
    List.filled_by(200, at => "[user]Total{100 + at} = get[User]Price(item_{100 + at})").join("|"),
    inserted
      + "|"
      + List
        .filled_by(200, at => "[admin]Total{100 + at} = get[Admin]Price(item_{100 + at})")
        .join("|"),
    List.filled_by(200, at => "edited {at}..{at + 1} {300 + at}..{301 + at} 75%"),
  )
}

test "a renamed and split call is found among unrelated lines, however far it is from their diff" {
  set_time_limit(120s)
  count = each(10, 60, 150, 400)
  (gone, fresh) = (unrelated_calls(count, "previous"), unrelated_calls(count, "waylaying"))
  (whole, pieces) = ("send[User]Mail(customer, total)", "send[Admin]Mail(|customer,|total[,]|)")
  (low, high) = ("{count}..{count + 1}", "{count}..{count + 4}")
  check("{gone}|{whole}", "{pieces}|{fresh}", ["reworked {low} 0..4 82%"], across_breaks: true)
  check("{whole}|{gone}", "{fresh}|{pieces}", ["reworked 0..1 {high} 82%"], across_breaks: true)
}

test "a paragraph in which two words ran together is still reworked on either side of them" {
  set_time_limit(120s)
  words = List.filled_by(150, at => "w{at + 1}")
  before = ten_to_a_line(words).replace("w71", "Name")
  after = ten_to_a_line(["NEW"] + words).replace("w70 w71", "w70Name")
  comparison = compared(before, after, across_breaks: true)
  expect described(comparison) == ["reworked 0..7 0..7 98%", "reworked 7..15 7..16 99%"]
  expect bracketed(comparison.removed).contains("w69[ w70]|Name w72")
}
