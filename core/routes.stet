// Chooses where in a block to look for reworked lines. A large one has too many pairs of words to
// try them all, so a search keeps near a quick diff.

import ./align { Offer, Step }
import ./chains
import ./corridor { Corridor, Reach, are_anchors }
import ./landmarks
import ./limits
import ./scan { Id }
import ./sides { Side }

// Every pair of words is tried if neither side has more than this, which takes well under a second.
const few_words = 1000

// The pairs of lines, and of words, that one search looks at.
pub data Route { lines: Corridor, words: Corridor }

// The route is of these two sides, and has every pair of lines if either side is within reach.
pub spec fn Route.is_through(self, before: Side, after: Side, reach: Reach) -> Bool {
  (@lines.windows.size, @lines.columns) == (before.line_count(), after.line_count())
    and (@words.windows.size, @words.columns) == (before.words.size, after.words.size)
    and if min(before.line_count(), after.line_count()) <= reach { @lines.is_full() }
}

// A diff of all the words can be drawn away from a few reworked lines by the brackets and commas of
// many unrelated ones. So there's another route if a diff without those lines goes another way, or
// if the runs of words that occur once do.
pub fn routes_through(before: Side, after: Side, reach: Reach) -> List<Route> {
  claim every route in result { route.is_through(before, after, reach) }

  first = route_along(corridor.equal_items(before.word_ids, after.word_ids), before, after, reach)
  var routes: List<Route> = [first]
  if tries_all(first.lines) and tries_all(first.words) { return routes }

  for anchors in [familiar_anchors(before, after), followed_anchors(before, after)] {
    if not routes.any(route => route.covers(anchors, before, after)) {
      routes.push(route_along(anchors, before, after, reach))
    }
  }

  routes
}

fn tries_all(nearby: Corridor) -> Bool {
  nearby.windows.all(window => window.start == 0 and window.end == nearby.columns)
}

fn Route.covers(self, anchors: [(Size, Size)], before: Side, after: Side) -> Bool {
  proved require @lines.windows.size == before.line_count(),
    @words.windows.size == before.words.size
  proved require are_anchors(anchors, before.words.size, after.words.size)

  anchors.all(((i, j)) => {
    is_in(@words, i, j) and is_in(@lines, before.words[i].line_number, after.words[j].line_number)
  })
}

fn is_in(nearby: Corridor, row: Size, column: Size) -> Bool {
  proved require row < nearby.windows.size

  nearby.windows[row].start <= column < nearby.windows[row].end
}

// The anchors are positions of words that probably match.
fn route_along(anchors: [(Size, Size)], before: Side, after: Side, reach: Reach) -> Route {
  proved require are_anchors(anchors, before.words.size, after.words.size)
  claim result.is_through(before, after, reach)

  (rows, columns) = (before.words.size, after.words.size)
  word_reach = if max(rows, columns) <= few_words { few_words } else { reach }
  line_anchors = sides.lines_of(anchors, before, after)
  Route {
    lines: Corridor(before.line_count(), after.line_count(), reach, () => copy line_anchors),
    words: Corridor(rows, columns, word_reach, () => copy anchors),
  }
}

// Of the words that can be followed, returns those that keep the most characters without crossing.
fn followed_anchors(before: Side, after: Side) -> List<(Size, Size)> {
  claim are_anchors(result, before.words.size, after.words.size)

  steps = landmarks.followed_words(before, after).map(((row, column)) => {
    Step { row, column, offer: Offer { gain: before.words[row].size() } }
  })

  chains.heaviest(steps, before.words.size, after.words.size).map(step => (step.row, step.column))
}

// Runs a quick diff on just the lines that look familiar from the other side.
fn familiar_anchors(before: Side, after: Side) -> List<(Size, Size)> {
  claim are_anchors(result, before.words.size, after.words.size)

  old_words = familiar_words(before, after)
  new_words = familiar_words(after, before)
  shared = corridor.equal_items(
    old_words.map(at => before.word_ids[at]),
    new_words.map(at => after.word_ids[at]),
  )
  shared.map(((i, j)) => (old_words[i], new_words[j]))
}

// Returns the positions of the words in each line that's mostly made of familiar ones.
fn familiar_words(side: Side, other_side: Side) -> List<Size> {
  claim every at in result { at < side.words.size }
  claim every later in 0..result.size {
    every earlier in 0..later { result[earlier] <= result[later] }
  }

  is_familiar = have_same_neighbor(side.word_ids, other_side.word_ids)
  var sizes = List.filled(side.line_count(), Size(0))
  for at, word in side.words {
    if is_familiar[at] {
      edit size = sizes[word.line_number]
      size = Size.of(size + word.size()) else limits.too_large()
    }
  }

  var positions = List<Size>()
  for at, word in side.words {
    if 2 * sizes[word.line_number] > word.line.visible_count { positions.push(at) }
  }

  positions
}

// Says of each word whether it's near one that it's also near in `others`. Two words are near if
// there's at most one between them, such as a new comma.
fn have_same_neighbor(ids: [Id], others: [Id]) -> List<Bool> {
  claim result.size == ids.size

  var neighbors = Set<(Id, Id)>()
  for j in 0..others.size {
    for i in max(0, j - 2)..j { neighbors.add((others[i], others[j])) }
  }

  var found = List.filled(ids.size, false)
  for j in 0..ids.size {
    for i in max(0, j - 2)..j {
      if neighbors.has((ids[i], ids[j])) { (found[i], found[j]) = (true, true) }
    }
  }

  found
}
