import /tests/support/notation { lines_of }
import ./blocks { Block }

// Looks for a reflow at the first lines, with names divided into parts.
fn reflow_by_parts(before: Str, after: Str) -> Reflow? {
  (removed, added) = (lines_of(before), lines_of(after))
  block = Block(removed, added, by_parts: true)

  // These sums are of the same lines, so they rule nothing out.
  (sums, _) = block.tokens_from(0, 0)
  at_start(block.removed, block.added, sums, sums)
}

test "a break may come or go beside a name that has parts" {
  expect reflow_by_parts("getUser|Name(|max_size)", "getUser Name(max_size)")
    == Reflow { removed_count: 3, added_count: 1 }
}

test "a break between two parts of a name isn't a reflow" {
  (pieces, whole) = each(
    ("getUser|Name", "getUserName"),
    ("max_|size", "max_size"),
    ("a|b max|_size", "a b|max_size"),
  )

  expect reflow_by_parts(pieces, whole) is none
  expect reflow_by_parts(whole, pieces) is none
}
