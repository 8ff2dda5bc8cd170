import /tests/support/notation { lines_of }
import ../blocks { Block }

test "an item that's repeated on either side is no landmark" {
  expect only_copies("abcdbe".bytes, "ecacbf".bytes) == [(0, 2), (5, 0)]
}

fn followed(before: Str, after: Str) -> List<(Size, Size)> {
  (removed, added) = (lines_of(before), lines_of(after))
  block = Block(removed, added)
  (old_side, new_side) = block.sides()
  followed_tokens(old_side, new_side)
}

test "words that are repeated are followed by a run that isn't, across breaks" {
  expect followed("a a b b", "b a b|x a a|b b") == [(0, 4), (1, 5), (2, 6), (3, 7)]
  expect followed("a a a", "a a a a").is_empty()
  expect followed("|", "a").is_empty()
}

test "a line is only followed if most of its characters went to one place" {
  expect followed("receipt = 1", "x receipt") == [(0, 1)]
  expect followed("receipt = total", "x total").is_empty()
  expect followed("one two six", "one x x x x two x x x x six").is_empty()
}
