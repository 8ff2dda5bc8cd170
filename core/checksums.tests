import ./blocks { Block }

fn may_match(removed: [Str], row: Size, added: [Str], column: Size, count: Size) -> Bool {
  block = Block(removed, added)
  (before, after) = block.tokens_from(row, column)
  before.may_match(after, count)
}

test "the same words may match, wherever they start and however they're broken" {
  expect may_match(["x y", "a", "", "b c"], 1, ["z", "", "a b", "c d"], 2, each(0..=3))
}

test "another word, or too few, rules a match out" {
  expect not may_match(["a", "a", "a"], 0, ["a a b"], 0, 3)
  expect not may_match(["a", "a", "a"], 1, ["a a a"], 0, 3)
  expect not may_match(["a a a"], 0, ["a", "a", "a"], 1, 3)
}

// The words are numbered from 0, so both sides' plain ids would add up to 3.
test "other words whose ids have the same sum rule a match out" {
  expect not may_match(["a b c d", "a d"], 1, ["b c"], 0, 2)
}

fn may_match_by_parts(removed: [Str], added: [Str], count: Size) -> Bool {
  block = Block(removed, added, by_parts: true)
  (before, after) = block.tokens_from(0, 0)
  before.may_match(after, count)
}

test "the same names may match, but not others that have the same parts" {
  expect may_match_by_parts(["a_b", "AbAb"], ["a_b AbAb"], each(0..=5))
  expect not may_match_by_parts(["Ab", "Ab"], ["AbAb"], 2)
  expect not may_match_by_parts(["a_b"], ["b_a"], 3)
}

test "the same words may match where one side's total wraps" {
  wrapping: List<Id> = [u32.max_value() - 1, 3]
  plain: List<Id> = [0, 5]
  expect TokensAhead { totals: wrapping }.may_match(TokensAhead { totals: plain }, 1)
}
