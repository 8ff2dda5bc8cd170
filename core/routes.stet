// Chooses where in a block to look for reworked lines. A large one has too many pairs of tokens to
// try them all, so a search keeps near a quick diff.

import ./align { Offer, Step }
import ./chains
import ./corridor { Corridor, Reach, are_anchors }
import ./landmarks
import ./limits
import ./scan { Id }
import ./sides { Side }

// Every pair of tokens is tried if neither side has more than this, which takes well under a
// second.
const few_tokens = 1000

// The pairs of lines, and of tokens, that one search looks at.
pub data Route { lines: Corridor, tokens: Corridor }

// The route is of these two sides, and has every pair of lines if either side is within reach.
pub spec fn Route.is_through(self, before: Side, after: Side, reach: Reach) -> Bool {
  (@lines.windows.size, @lines.columns) == (before.line_count(), after.line_count())
    and (@tokens.windows.size, @tokens.columns) == (before.tokens.size, after.tokens.size)
    and if min(before.line_count(), after.line_count()) <= reach { @lines.is_full() }
}

// A diff of all the tokens can be drawn away from a few reworked lines by the brackets and commas
// of many unrelated ones. So there's another route if a diff without those lines goes another way,
// or if the runs of tokens that occur once do.
pub fn routes_through(before: Side, after: Side, reach: Reach) -> List<Route> {
  claim every route in result { route.is_through(before, after, reach) }

  first = route_along(corridor.equal_items(before.token_ids, after.token_ids), before, after, reach)
  var routes: List<Route> = [first]
  if tries_all(first.lines) and tries_all(first.tokens) { return routes }

  for anchors in [familiar_anchors(before, after), followed_anchors(before, after)] {
    if not routes.any(route => route.covers(anchors, before, after)) {
      routes.push(route_along(anchors, before, after, reach))
    }
  }

  routes
}

fn tries_all(nearby: Corridor) -> Bool {
  nearby.windows.all(window => window.start == 0 and window.end == nearby.columns)
}

fn Route.covers(self, anchors: [(Size, Size)], before: Side, after: Side) -> Bool {
  proved require @lines.windows.size == before.line_count(),
    @tokens.windows.size == before.tokens.size
  proved require are_anchors(anchors, before.tokens.size, after.tokens.size)

  anchors.all(((i, j)) => {
    is_in(@tokens, i, j)
      and is_in(@lines, before.tokens[i].line_number, after.tokens[j].line_number)
  })
}

fn is_in(nearby: Corridor, row: Size, column: Size) -> Bool {
  proved require row < nearby.windows.size

  nearby.windows[row].start <= column < nearby.windows[row].end
}

// The anchors are positions of tokens that probably match.
fn route_along(anchors: [(Size, Size)], before: Side, after: Side, reach: Reach) -> Route {
  proved require are_anchors(anchors, before.tokens.size, after.tokens.size)
  claim result.is_through(before, after, reach)

  (rows, columns) = (before.tokens.size, after.tokens.size)
  token_reach = if max(rows, columns) <= few_tokens { few_tokens } else { reach }
  line_anchors = sides.lines_of(anchors, before, after)
  Route {
    lines: Corridor(before.line_count(), after.line_count(), reach, () => copy line_anchors),
    tokens: Corridor(rows, columns, token_reach, () => copy anchors),
  }
}

// Of the tokens that can be followed, returns those that keep the most characters without crossing.
fn followed_anchors(before: Side, after: Side) -> List<(Size, Size)> {
  claim are_anchors(result, before.tokens.size, after.tokens.size)

  steps = landmarks.followed_tokens(before, after).map(((row, column)) => {
    Step { row, column, offer: Offer { gain: before.tokens[row].size() } }
  })

  chains.heaviest(steps, before.tokens.size, after.tokens.size).map(step => (step.row, step.column))
}

// Runs a quick diff on just the lines that look familiar from the other side.
fn familiar_anchors(before: Side, after: Side) -> List<(Size, Size)> {
  claim are_anchors(result, before.tokens.size, after.tokens.size)

  old_tokens = familiar_tokens(before, after)
  new_tokens = familiar_tokens(after, before)
  shared = corridor.equal_items(
    old_tokens.map(at => before.token_ids[at]),
    new_tokens.map(at => after.token_ids[at]),
  )
  shared.map(((i, j)) => (old_tokens[i], new_tokens[j]))
}

// Returns the positions of the tokens in each line that's mostly made of familiar ones.
fn familiar_tokens(side: Side, other_side: Side) -> List<Size> {
  claim every at in result { at < side.tokens.size }
  claim every later in 0..result.size {
    every earlier in 0..later { result[earlier] <= result[later] }
  }

  is_familiar = have_same_neighbor(side.token_ids, other_side.token_ids)
  var sizes = List.filled(side.line_count(), Size(0))
  for at, token in side.tokens {
    if is_familiar[at] {
      edit size = sizes[token.line_number]
      size = Size.of(size + token.size()) else limits.too_large()
    }
  }

  var positions = List<Size>()
  for at, token in side.tokens {
    if 2 * sizes[token.line_number] > token.line.visible_count { positions.push(at) }
  }

  positions
}

// Says of each token whether it's near one that it's also near in `others`. Two tokens are near if
// there's at most one between them, such as a new comma.
fn have_same_neighbor(ids: [Id], others: [Id]) -> List<Bool> {
  claim result.size == ids.size

  var neighbors = Set<(Id, Id)>()
  for j in 0..others.size {
    for i in max(0, j - 2)..j { neighbors.add((others[i], others[j])) }
  }

  var found = List.filled(ids.size, false)
  for j in 0..ids.size {
    for i in max(0, j - 2)..j {
      if neighbors.has((ids[i], ids[j])) { (found[i], found[j]) = (true, true) }
    }
  }

  found
}
