// A diff of all the tokens can be drawn away from a few reworked lines by the brackets and commas
// of many unrelated ones. This one leaves those lines out.

import ../corridor { are_anchors }
import ../limits
import ../scan { Id }
import ../sides { Side }
import ./quick_diff

// Runs a quick diff on just the lines that look familiar from the other side.
pub fn anchors(before: Side, after: Side) -> List<(Size, Size)> {
  claim are_anchors(result, before.tokens.size, after.tokens.size)

  old_tokens = familiar_tokens(before, after)
  new_tokens = familiar_tokens(after, before)
  shared = quick_diff.equal_items(
    old_tokens.map(at => before.token_ids[at]),
    new_tokens.map(at => after.token_ids[at]),
  )
  shared.map(((i, j)) => (old_tokens[i], new_tokens[j]))
}

// Returns the positions of the tokens in each line that's mostly made of familiar ones.
fn familiar_tokens(side: Side, other_side: Side) -> List<Size> {
  claim every at in result { at < side.tokens.size }
  claim every later in 0..result.size {
    every earlier in 0..later { result[earlier] <= result[later] }
  }

  is_familiar = have_same_neighbor(side.token_ids, other_side.token_ids)
  var sizes = List.filled(side.line_count(), Size(0))
  for at, token in side.tokens {
    if is_familiar[at] {
      edit size = sizes[token.line_number]
      size = Size.of(size + token.size()) else limits.too_large()
    }
  }

  var positions = List<Size>()
  for at, token in side.tokens {
    if 2 * sizes[token.line_number] > token.line.visible_count { positions.push(at) }
  }

  positions
}

// Says of each token whether it's near one that it's also near in `others`. Two tokens are near if
// there's at most one between them, such as a new comma.
fn have_same_neighbor(ids: [Id], others: [Id]) -> List<Bool> {
  claim result.size == ids.size

  var neighbors = Set<(Id, Id)>()
  for j in 0..others.size {
    for i in max(0, j - 2)..j { neighbors.add((others[i], others[j])) }
  }

  var found = List.filled(ids.size, false)
  for j in 0..ids.size {
    for i in max(0, j - 2)..j {
      if neighbors.has((ids[i], ids[j])) { (found[i], found[j]) = (true, true) }
    }
  }

  found
}
