// Examples of names that are compared part by part.

import highlights { Percent }
import ./support/notation {
  Options, both_options, bracketed, by_parts, check, compared, described, unbracketed,
}

fn check_edit(before: Str, after: Str, percent: Percent) {
  check(before, after, ["edited 0..1 0..1 {percent}%"], by_parts)
  expect highlights.similarity(unbracketed(before), unbracketed(after), by_parts: true) == percent
}

test "a rename is paired, and only its changed parts are highlighted" {
  (before, after) = ("get[User]Name([user]Id)", "get[Account]Name([account]Id)")
  check_edit(before, after, 50)
  expect compared(before, after, Options { ..by_parts, threshold: 51 }).pairings.is_empty()
  expect compared(before, after).pairings.is_empty()
}

test "a changed part between underscores is highlighted whole, and not in scraps" {
  (before, after) = each(
    ("max_[retry]_count = 100", "max_[attempt]_count = 100"),
    ("MAX_[RETRY]_COUNT = 100", "MAX_[ATTEMPT]_COUNT = 100"),
  )

  check_edit(before, after, 70)
  expect described(compared(before, after)) == ["edited 0..1 0..1 80%"]
}

test "the option is off unless it's given" {
  (before, after) = ("max_retry_count = 100", "max_attempt_count = 100")
  expect highlights.similarity(before, after) == 80
  expect bracketed(highlights.compare([before], [after]).added) == "max_[att]e[mp]t_count = 100"
}

test "a run of capitals is one part, and digits stay with the letters before them" {
  check_edit("new [XML]Parser(text)", "new [JSON]Parser(text)", 81)
  check_edit("[utf8]Decode(raw)", "[base64]Decode(raw)", 68)
}

test "a small change to a part is narrowed to characters, and case still matters" {
  check_edit("set[Background]Colo[u]r(red)", "set[Border]Color(red)", 60)
  check_edit("retry[_c]ount = 0", "retry[C]ount = 0", 88)
}

test "names in any script have parts" { check_edit("взять[Имя]()", "взять[Телефон]()", 58) }

test "one part is never matched with two" {
  (before, after) = ("log[in](user)", "log[_in](user)")
  check_edit(before, after, 78)
  expect described(compared(before, after)) == ["edited 0..1 0..1 95%"]
}

test "a call that's renamed and split is followed across its breaks" {
  check(
    "send[User]Mail(customer, total)",
    "send[Admin]Mail(|    customer,|    total[,]|)",
    ["reworked 0..1 0..4 82%"],
    both_options,
  )
}

test "a space that comes between two parts is highlighted" {
  check_edit("getUser", "get[ ]User", 100)
}

test "lines with names in them are still split, joined and rewrapped" {
  options = each(by_parts, both_options)
  (whole, pieces) = ("setSize(max_size, XMLSize)", "setSize(|  max_size,|  XMLSize)")
  check(whole, pieces, ["split 0..1 0..3 100%"], options)
  check(pieces, whole, ["joined 0..3 0..1 100%"], options)
  check("aB|cD eF", "aB cD|eF", ["rewrapped 0..2 0..2 100%"], options)
}

test "a name that's broken between two parts isn't a split or a join" {
  options = each(by_parts, both_options)
  check("getUser|Name", "getUser[Name]", ["edited 0..1 0..1 77%"], options)
  check("max_[size]", "max_|size", ["edited 0..1 0..1 66%"], options)
  check("[max]_size", "max|_size", ["edited 0..1 1..2 76%"], options)
}

test "lines whose words would run together or come apart unseen aren't reworked" {
  check("return new|User()", "return new[User()]", ["edited 0..1 0..1 75%"], both_options)
  check("return new|    User(a)", "return new[User(b)]", ["edited 0..1 0..1 72%"], both_options)
}

test "the rest of such lines can still be reworked" {
  check("x = new|User(a, b)", "[x = new]User(a,|b)", ["reworked 1..2 0..2 78%"], both_options)
}

test "a break is still free beside a sign, or where something else is highlighted" {
  check("get(|user)", "get(user[s])", ["reworked 0..2 0..1 94%"], both_options)
  check("f(max_size)", "f(max_[count,]|  [min_]size)", ["reworked 0..1 0..2 68%"], both_options)
}

// Each line is one word of seven parts. A quick diff follows the six short ones, which are equal.
test "reach counts parts" {
  (before, after) = ("AaBbCcDdEeFfInternationalization", "InternationalisationAaBbCcDdEeFf")
  expect highlights.similarity(before, after, reach: 7, by_parts: true) == 59
  expect highlights.similarity(before, after, reach: 1, by_parts: true) == 37
}
