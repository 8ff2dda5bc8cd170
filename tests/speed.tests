// Blocks that would run past a test's time limit if they took quadratic time. The checks that
// read a clock are in bench/checks/.

import highlights { PairingKind }
import ./support/notation { check, check_only_joined }

test "many short lines against one long one don't take quadratic time, even with no threshold" {
  lines = List.filled_by(3000, at => "value_{at} = compute(a, b{at})")
  long = "first " + lines.join(" ") + " last"
  comparison = highlights.compare(lines, [long], threshold: 0)
  expect comparison.pairings.map(each => (each.kind, each.similarity)) == [(PairingKind.edited, 0)]
  expect comparison.added[0].marked("", "") == long
}

test "a long run of spaces isn't read again for each line that it's tried with" {
  spaces = " ".repeat(200_000)
  check("[{spaces}]a{spaces}b", "a|".repeat(20_000) + "b", ["split 0..1 19999..20001 100%"])
}

test "a table of repeated lines is joined and split quickly" {
  lines: List<Str> = List.filled(40_000, "0,")
  check_only_joined(lines.join("|"), lines.join(" "))
}

test "a join of repeated lines that fails at its very end is given up quickly" {
  lines: List<Str> = List.filled(40_000, "0,")
  check(lines.join("|"), lines.join(" ") + " 1", [])
}
