// Picks the reworked pairings that are worth offering. There are far too many runs of lines to mark
// them all, so they're first weighed by what a search expects them to keep.

part of pairing

// Returns the reworked candidates of the pairings that are expected to be worth the most, in order.
fn find_reworked(
  block: Block,
  nearby: Corridor,
  search: runs.Search,
  threshold: Percent,
  reach: Reach,
) -> List<Candidate> {
  steps = align.best_steps(nearby, :any_size, (row, column) => {
    others = expected_offers(search, block, row, column, threshold)
    Choices { ..choices_at(block, row, column, threshold, reach), others }
  })

  var found = List<Candidate>()
  for step in steps {
    if reworked_at(step, block, threshold, reach) is some(candidate) { found.push(candidate) }
  }

  found
}

fn expected_offers(
  search: runs.Search,
  block: Block,
  row: Size,
  column: Size,
  threshold: Percent,
) -> List<Offer> {
  search.runs_at(row, column).filter_map(found => {
    removed = LineRange { start: row, end: row + found.removed_count }
    added = LineRange { start: column, end: column + found.added_count }
    reworked_keeping(found.kept, removed, added, block, threshold).map(each => each.offer())
  })
}

// Pairs a step's lines as reworked, by the marks that they'd really get, unless they're of another
// kind.
fn reworked_at(step: align.Step, block: Block, threshold: Percent, reach: Reach) -> Candidate? {
  if step.offer.rows == 1 and step.offer.columns == 1 { return none }

  removed = LineRange { start: step.row, end: step.row + step.offer.rows }
  added = LineRange { start: step.column, end: step.column + step.offer.columns }
  if reflow_at(block, step.row, step.column) is some(found) {
    if found.pairing.removed == removed and found.pairing.added == added { return none }
  }

  before = block.removed[removed.start..removed.end]
  after = block.added[added.start..added.end]
  reworked_keeping(try rework.kept_count(before, after, reach), removed, added, block, threshold)
}

// Pairs two runs that each keep `kept` visible characters, if that makes them alike enough.
fn reworked_keeping(
  kept: Size,
  removed: LineRange,
  added: LineRange,
  block: Block,
  threshold: Percent,
) -> Candidate? {
  old_visible = total_visible(block.removed[removed.start..removed.end])
  new_visible = total_visible(block.added[added.start..added.end])
  percent = share_kept(kept, old_visible, new_visible)
  if percent < threshold { return none }

  Candidate { pairing: Pairing { kind: :reworked, removed, added, similarity: percent }, kept }
}

// Adds the offer of the reworked candidate that starts at these two lines, if there is one.
fn with_listed(take choices: Choices, reworked: [Candidate], row: Size, column: Size) -> Choices {
  found = listed_at(reworked, row, column) else return choices
  Choices { ..choices, others: [found.offer()] }
}

fn listed_at(reworked: [Candidate], row: Size, column: Size) -> Candidate? {
  found = try reworked.get(reworked.partition_point(each => each.pairing.removed.start < row))
  if found.pairing.removed.start == row and found.pairing.added.start == column {
    found
  } else {
    none
  }
}
