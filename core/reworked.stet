// Picks the reworked pairings that are worth offering. There are far too many runs of lines to mark
// them all, so they're first weighed by what a search expects them to keep.

part of pairing

// Returns the reworked candidates of the pairings that are expected to be worth the most, in order.
fn find_reworked(
  block: Block,
  nearby: Corridor,
  search: runs.Search,
  threshold: Percent,
  reach: Reach,
) -> List<Candidate> {
  require nearby.windows.size == block.removed.size, nearby.columns == block.added.size
  require search.is_of(block.removed.size, block.added.size)
  claim are_reworked(result, block, threshold, reach)

  var is_doubtful = List.filled(block.removed.size, false), found = List<Candidate>()
  for step in expected_steps(block, nearby, search, threshold, reach, is_doubtful) {
    if reworked_at(step, block, threshold, reach) is some(candidate) {
      found.push(candidate)
    } else if hides_word_end(step, block, reach) {
      end = min(step.row + runs.most_lines, block.removed.size)
      is_doubtful[max(0, step.row - runs.most_lines)..end].fill(true)
    }
  }

  if not is_doubtful.has(true) { return found }

  // The search can't tell that a run hides the end of a word. Shorter runs of the same lines may
  // not, so it's tried again, and this time each run that starts near that one is marked first.
  expected_steps(block, nearby, search, threshold, reach, is_doubtful)
    .filter_map(step => reworked_at(step, block, threshold, reach))
}

fn expected_steps(
  block: Block,
  nearby: Corridor,
  search: runs.Search,
  threshold: Percent,
  reach: Reach,
  is_doubtful: [Bool],
) -> List<align.Step> {
  require nearby.windows.size == block.removed.size, nearby.columns == block.added.size
  require search.is_of(block.removed.size, block.added.size), is_doubtful.size == block.removed.size
  claim every step in result { fits_in(block, step.row, step.column, step.offer) }

  align.best_steps(nearby, :any_size, (row, column) => {
    others = expected_offers(search, block, row, column, threshold, reach, is_doubtful) else []
    Choices { ..choices_at(block, row, column, threshold, reach), others }
  })
}

fn hides_word_end(step: align.Step, block: Block, reach: Reach) -> Bool {
  proved require fits_in(block, step.row, step.column, step.offer)

  // A whole word is only ever matched with one other.
  if not block.by_parts or not may_be_reworked(step, block) { return false }

  before = block.removed[step.row..step.row + step.offer.rows]
  after = block.added[step.column..step.column + step.offer.columns]
  rework.hides_word_end(before, after, reach, block.by_parts)
}

// Whether a step has the right number of lines, and they aren't just split, joined or rewrapped.
fn may_be_reworked(step: align.Step, block: Block) -> Bool {
  proved require fits_in(block, step.row, step.column, step.offer)

  if not (2 <= max(step.offer.rows, step.offer.columns) <= runs.most_lines) { return false }

  found = reflow_at(block, step.row, step.column) else return true
  (found.pairing.removed.size(), found.pairing.added.size())
    != (step.offer.rows, step.offer.columns)
}

// Returns none if no runs that start at these two lines belong together. If the old line is
// doubtful, runs that would hide the end of a word are left out.
fn expected_offers(
  search: runs.Search,
  block: Block,
  row: Size,
  column: Size,
  threshold: Percent,
  reach: Reach,
  is_doubtful: [Bool],
) -> List<Offer>? {
  require row < block.removed.size,
    column < block.added.size,
    is_doubtful.size == block.removed.size
  require search.is_of(block.removed.size, block.added.size)
  claim if result is some(offers) {
    every offer in offers { fits_in(block, row, column, offer) }
  }

  all = search.runs_at(row, column)
  if all.is_empty() { return none }

  var offers = List<Offer>()
  for found in all {
    removed = LineRange { start: row, end: row + found.removed_count }
    added = LineRange { start: column, end: column + found.added_count }
    candidate = reworked_keeping(found.kept, removed, added, block, threshold) else continue
    step = align.Step { row, column, offer: candidate.offer() }
    if not (is_doubtful[row] and hides_word_end(step, block, reach)) { offers.push(step.offer) }
  }

  offers
}

// Pairs a step's lines as reworked, by the marks that they'd really get, unless they're of another
// kind.
fn reworked_at(step: align.Step, block: Block, threshold: Percent, reach: Reach) -> Candidate? {
  proved require fits_in(block, step.row, step.column, step.offer)
  claim if result is some(found) { is_reworked(found, block, threshold, reach) }

  if not may_be_reworked(step, block) { return none }

  removed = LineRange { start: step.row, end: step.row + step.offer.rows }
  added = LineRange { start: step.column, end: step.column + step.offer.columns }
  before = block.removed[removed.start..removed.end]
  after = block.added[added.start..added.end]
  marked = try rework.compare(before, after, reach, block.by_parts)
  reworked_keeping(marked.kept, removed, added, block, threshold)
}

// Pairs two runs that each keep `kept` visible characters, if that makes them alike enough.
fn reworked_keeping(
  kept: Size,
  removed: LineRange,
  added: LineRange,
  block: Block,
  threshold: Percent,
) -> Candidate? {
  proved require removed.end <= block.removed.size, added.end <= block.added.size
  claim if result is some(found) {
    visible = visible_in(characters_in(block.removed[removed.start..removed.end]))
      + visible_in(characters_in(block.added[added.start..added.end]))
    found.pairing.kind is :reworked
      and found.kept == kept
      and (found.pairing.removed, found.pairing.added) == (removed, added)
      and threshold <= found.pairing.similarity == percent_of(2 * kept, visible)
  }

  old_visible = total_visible(block.removed[removed.start..removed.end])
  new_visible = total_visible(block.added[added.start..added.end])
  if kept > min(old_visible, new_visible) { panic("a run keeps no more characters than it has") }

  percent = share_kept(kept, old_visible, new_visible)
  if percent < threshold { return none }

  Candidate { pairing: Pairing { kind: :reworked, removed, added, similarity: percent }, kept }
}

fn listed_offers(reworked: [Candidate], row: Size, column: Size) -> List<Offer> {
  found = listed_at(reworked, row, column) else return []
  [found.offer()]
}

fn listed_at(reworked: [Candidate], row: Size, column: Size) -> Candidate? {
  claim never panics
  claim terminates
  claim if result is some(found) {
    reworked.has(found)
      and found.pairing.removed.start == row
      and found.pairing.added.start == column
  }

  found = try reworked.get(reworked.partition_point(each => each.pairing.removed.start < row))
  if found.pairing.removed.start == row and found.pairing.added.start == column {
    found
  } else {
    none
  }
}
