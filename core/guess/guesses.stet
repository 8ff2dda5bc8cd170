// Guesses where the lines of a large block went, since it has too many pairs to try them all. A
// guess only says where to look, so a wrong one gives worse pairings, but each is still described
// truly.
//
// core/search.stet uses them in this order:
//
// 1. `near_diff` follows a quick diff of all the tokens (quick_diff.stet).
// 2. That diff can follow a block's commas or short numbers, and lead away from the lines that are
//    alike. So `likely_pairs` lists a few pairs to try wherever they are, mostly by what occurs
//    once on each side (landmarks.stet). If they do better, the block is searched again along them.
// 3. Reworked lines are looked for along `routes`. One follows the quick diff, one a diff without
//    the lines that look unrelated (familiar.stet), and one the landmarks.

import ../align { Offer, Step }
import ../blocks { Block }
import ../chains
import ../corridor { Corridor, Reach, are_anchors }
import ../rework/marking { widened }
import ../scan { trimmed }
import ../sides { Side }
import ./familiar
import ./landmarks
import ./quick_diff

// A route has every pair of tokens if neither side has more than this, which takes well under a
// second.
const few_tokens = 1000

// What the guesses share. Both lists are of an old token's position and a new one's, and are empty
// if the block is so small that every pair is tried.
pub type Guesses {
  pub readonly before: Side,
  pub readonly after: Side,
  reach: Reach,
  diffed: List<(Size, Size)>,    // The tokens that the quick diff keeps.
  followed: List<(Size, Size)>,  // Those that the landmarks lead to. These may cross.
}
  claim are_anchors(@diffed, @before.tokens.size, @after.tokens.size)
  claim every pair in @followed { pair.0 < @before.tokens.size and pair.1 < @after.tokens.size }

pub spec fn Guesses.is_of(self, block: Block, reach: Reach) -> Bool {
  @before.line_count() == block.removed.size
    and @after.line_count() == block.added.size
    and @reach == reach
}

pub fn Guesses.new(block: Block, reach: Reach) -> Guesses {
  from block
  claim result.is_of(block, reach)

  (before, after) = block.sides()
  if is_small(before, after, reach) {
    return Guesses { before, after, reach, diffed: [], followed: [] }
  }

  diffed = quick_diff.equal_items(before.token_ids, after.token_ids)
  followed = landmarks.followed_tokens(before, after)
  Guesses { before, after, reach, diffed, followed }
}

// Every corridor is full, whatever it follows.
fn is_small(before: Side, after: Side, reach: Reach) -> Bool {
  min(before.line_count(), after.line_count()) <= reach
    and min(before.tokens.size, after.tokens.size) <= token_reach(before, after, reach)
}

fn token_reach(before: Side, after: Side, reach: Reach) -> Reach {
  if max(before.tokens.size, after.tokens.size) <= few_tokens { few_tokens } else { widened(reach) }
}

// Returns the pairs of lines that are near the quick diff.
pub fn Guesses.near_diff(self) -> Corridor {
  claim result.windows.size == @before.line_count(), result.columns == @after.line_count()

  @lines_near(@diffed, @reach)
}

fn Guesses.lines_near(self, anchors: [(Size, Size)], reach: Reach) -> Corridor {
  proved require are_anchors(anchors, @before.tokens.size, @after.tokens.size)
  claim result.windows.size == @before.line_count(), result.columns == @after.line_count()
  claim if min(@before.line_count(), @after.line_count()) <= reach { result.is_full() }

  line_anchors = sides.lines_of(anchors, @before, @after)
  Corridor(@before.line_count(), @after.line_count(), reach, () => copy line_anchors)
}

// Pairs each old line with the new line of the same number, with its only copy, and with the line
// that its first tokens seem to have gone to.
pub fn Guesses.likely_pairs(self, block: Block) -> List<(Size, Size)> {
  proved require @is_of(block, @reach)
  claim every pair in result { pair.0 < block.removed.size and pair.1 < block.added.size }
  claim every row in 0..block.removed.size {
    every column in 0..block.added.size {
      is_copy = landmarks.are_only_copies(trimmed(block.removed), row, trimmed(block.added), column)
      if row == column or is_copy { result.has((row, column)) }
    }
  }

  Block { removed, added, .. } = block
  in_place = List.filled_by(min(removed.size, added.size), at => (Size(at), Size(at)))
  copies = landmarks.only_copies(trimmed(removed), trimmed(added))
  var followed = sides.lines_of(@followed, @before, @after)
  followed.dedup_by(pair => pair.0)
  in_place + copies + followed
}

// The pairs of lines, and of tokens, that one search for reworked lines looks at.
pub data Route { lines: Corridor, tokens: Corridor }

// The route is of these two sides, and has every pair of lines if either side is within reach.
pub spec fn Guesses.fits(self, route: Route) -> Bool {
  (route.lines.windows.size, route.lines.columns) == (@before.line_count(), @after.line_count())
    and (route.tokens.windows.size, route.tokens.columns)
      == (@before.tokens.size, @after.tokens.size)
    and if min(@before.line_count(), @after.line_count()) <= @reach { route.lines.is_full() }
}

// A later route is left out if an earlier one already has all that it would follow.
pub fn Guesses.routes(self) -> List<Route> {
  claim every route in result { @fits(route) }

  first = @route_along(@diffed)
  var routes: List<Route> = [first]
  if first.lines.tries_all() and first.tokens.tries_all() { return routes }

  for anchors in [familiar.anchors(@before, @after), @followed_anchors()] {
    if not routes.any(route => @covers(route, anchors)) { routes.push(@route_along(anchors)) }
  }

  routes
}

// The anchors are positions of tokens that probably match.
fn Guesses.route_along(self, anchors: [(Size, Size)]) -> Route {
  proved require are_anchors(anchors, @before.tokens.size, @after.tokens.size)
  claim @fits(result)

  reach = token_reach(@before, @after, @reach)
  Route {
    lines: @lines_near(anchors, widened(@reach)),
    tokens: Corridor(@before.tokens.size, @after.tokens.size, reach, () => copy anchors),
  }
}

fn Guesses.covers(self, route: Route, anchors: [(Size, Size)]) -> Bool {
  proved require @fits(route), are_anchors(anchors, @before.tokens.size, @after.tokens.size)

  anchors.all(((i, j)) => {
    route.tokens.tries(i, j)
      and route.lines.tries(@before.tokens[i].line_number, @after.tokens[j].line_number)
  })
}

// Of the tokens that can be followed, returns those that keep the most characters without crossing.
fn Guesses.followed_anchors(self) -> List<(Size, Size)> {
  claim are_anchors(result, @before.tokens.size, @after.tokens.size)

  steps = @followed.map(((row, column)) => {
    Step { row, column, offer: Offer { gain: @before.tokens[row].size() } }
  })

  chain = chains.heaviest(steps, @before.tokens.size, @after.tokens.size)
  chain.map(step => (step.row, step.column))
}
