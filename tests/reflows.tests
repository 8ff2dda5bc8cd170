// Examples of lines that were only split, joined or rewrapped, and of some that only look so.

import highlights
import ./support/notation { Options, check, check_only_joined }

test "a line that was only split or joined is noticed, and isn't highlighted" {
  (whole, pieces) = ("  send(message, now)", "  send(|    message,  ||    now|  )")
  check_only_joined(pieces, whole)
  check(whole, pieces, ["split 0..1 0..5 100%"], Options { threshold: 100 })
}

test "a break may come or go at a space, beside a sign, or in a script without spaces" {
  check_only_joined("not|able", "not able")
  check_only_joined("f(a,|b)", "f(a,b)")
  check_only_joined("user|.name", "user.name")
  check_only_joined("今天天气|很好", "今天天气很好")
}

test "a join is still a join if it changes what a program means" {
  check_only_joined("// Pay now.|pay()", "// Pay now. pay()")
  check_only_joined("a =|= b", "a == b")
}

test "a rewrapped paragraph ends where the breaks agree again" {
  check("one two|three four|five [six]", "one|two three|four|five [6]", [
    "rewrapped 0..2 0..3 100%",
    "edited 2..3 3..4 66%",
  ])
}

test "splits and joins keep their place among edits" {
  check("x = [1]|if a|then b|gone|call(c, d)", "x = [2]|if a then b||call(c,|d)|", [
    "edited 0..1 0..1 66%",
    "joined 1..3 1..2 100%",
    "split 4..5 3..5 100%",
  ])
}

// The first old line could be a split too, but the second has more to gain from the "#".
test "lines that are alike are still paired if a split or join that starts at them isn't chosen" {
  whole = "total = sum(prices)[ #]|# apples oranges bananas cherries"
  pieces = "total = sum(prices)|#|apples|oranges|bananas|cherries"
  check(whole, pieces, ["edited 0..1 0..1 97%", "split 1..2 1..6 100%"])
  check(pieces, whole, ["edited 0..1 0..1 97%", "joined 1..6 1..2 100%"])
}

test "a break inside a word or a character isn't a split" {
  check("abc[def]", "abc|def", ["edited 0..1 0..1 66%"])
  check("caf[e\u{301}]", "caf[e]|\u{301}", ["edited 0..1 0..1 75%"])
}

test "lines whose words ran together or came apart are paired like any others" {
  expect highlights.similarity("he is not", "he is notable") == 44
  check("he is not|[able ]to", "he is notable|to", ["edited 1..2 1..2 50%"])
  check("return|value", "return[value]", ["edited 0..1 0..1 70%"])
  check("limit = 10[00]", "limit = 10|00", ["edited 0..1 0..1 88%"])
  check("the cat sat [on]|[the mat ]all day", "the cat sat [onthe mat]|all day", [
    "edited 0..1 0..1 64%",
    "edited 1..2 1..2 66%",
  ])
}

test "a split with any other change isn't called a split" {
  check("he is [not ]able[ to]", "he is [not]able|to", ["edited 0..1 0..1 66%"])
  check("send(message,[ b)]", "send(message,|b,)", ["edited 0..1 0..1 92%"])
  check("send(message,[ b)]", "send(message,", ["edited 0..1 0..1 92%"])
}

// Their checksums are the same.
test "the same words in another order aren't a split" {
  check("send[ a b]", "send|b a", ["edited 0..1 0..1 80%"])
}

test "a split line's change of indentation is still highlighted" {
  check("  f(a, b)[ ]", "  [  ]f(a,|      b)", ["split 0..1 0..2 100%"])
}

test "a split line's margins are compared with those at the same end, space by space" {
  check("  f(a, b) ", "  f(a,|b) ", ["split 0..1 0..2 100%"])
  check(" [\t]f(a, b)[\t]", " [ ]f(a,\t| \tb)[ ]", ["split 0..1 0..2 100%"])
}

test "a split line's ending isn't highlighted with the spaces before it" {
  check("f(a, b)[ ]\n", "f(a,\n|b)\n", ["split 0..1 0..2 100%"])
}
