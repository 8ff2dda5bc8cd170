import /tests/support/notation { lines_of }
import ../blocks { Block }

// Describes the runs that start at the first lines, as in "1 with 2 keep 5".
fn runs_of(before: Str, after: Str) -> List<Text> {
  (removed, added) = (lines_of(before), lines_of(after))
  block = Block(removed, added)
  (old_side, new_side) = block.sides()
  all_pairs = Corridor.full(old_side.tokens.size, new_side.tokens.size)
  found = Estimator(old_side, new_side, all_pairs, 64).runs_at(0, 0)
  found.map(runs => "{runs.removed_count} with {runs.added_count} keep {runs.kept}")
}

test "runs of every length are found, with the fewest lines first" {
  expect runs_of("f(a, b)", "f(|a,|b,|)")
    == ["1 with 2 keep 4", "1 with 3 keep 5", "1 with 4 keep 6"]
  expect runs_of("one two|colour", "one|two color") == ["1 with 2 keep 6", "2 with 2 keep 11"]
}

test "neighboring edits don't belong together" {
  expect runs_of("x = 1|y = 2", "x = 3|y = 4").is_empty()
}

test "a blank or wholly new line may be inside a run, but not at either end" {
  extra = each("", "new")
  expect runs_of("a b", "a|{extra}|b|{extra}") == ["1 with 3 keep 2"]
  expect runs_of("a|{extra}|b|{extra}", "a b") == ["3 with 1 keep 2"]
  expect runs_of("a b", "{extra}|a|b").is_empty()
  expect runs_of("{extra}|a|b", "a b").is_empty()
}

test "a line isn't needed if as much can be kept without it" {
  expect runs_of("a b", "a b|b").is_empty()
  expect runs_of("a b", "a|a b").is_empty()
  expect runs_of("a ,|, b", "a|, b") == ["1 with 2 keep 2"]
}

test "a run has at most 20 lines" {
  words = List.filled(25, "a")
  expect runs_of(words.join(" "), words.join("|")).last() == "1 with 20 keep 20"
  expect runs_of(words.join("|"), words.join(" ")).last() == "20 with 1 keep 20"
}
