// Looks for better pairings away from the quick diff. That diff counts words, whatever their size,
// so it can follow a block's commas or short numbers and lead away from the lines that are alike.

part of pairing

// Tries a few likely pairs of lines, wherever they are. If those do better, alone or with some of
// the `first` pairings, the block is searched again along them.
fn improved(take first: Chosen, block: Block, threshold: Percent, reach: Reach) -> Chosen {
  (rows, columns) = (block.removed.size, block.added.size)
  likely = steps_at(likely_pairs(block), block, threshold, reach)
  chain = chains.heaviest(first.steps + likely, rows, columns)
  if worth_of(chain) <= first.worth { return first }

  along = Corridor(rows, columns, reach, () => chain.map(step => (step.row, step.column)))
  choose(block, along, threshold, reach, [])
}

// Pairs each old line with the new line of the same number, with its only copy, and with the line
// that its first words seem to have gone to.
fn likely_pairs(block: Block) -> List<(Size, Size)> {
  Block { removed, added, .. } = block
  in_place = List.filled_by(min(removed.size, added.size), at => (Size(at), Size(at)))
  copies =
    landmarks.only_copies(removed.map(line => line.trimmed()), added.map(line => line.trimmed()))
  (before, after) = (Side(removed), Side(added))
  var followed = sides.lines_of(landmarks.followed_words(before, after), before, after)
  followed.dedup_by(pair => pair.0)
  in_place + copies + followed
}

// Returns every offer that starts at one of these pairs of lines.
fn steps_at(
  pairs: [(Size, Size)],
  block: Block,
  threshold: Percent,
  reach: Reach,
) -> List<align.Step> {
  var steps = List<align.Step>()
  for (row, column) in pairs {
    choices = choices_at(block, row, column, threshold, reach)
    if choices.single is some(offer) { steps.push(align.Step { row, column, offer }) }
    if choices.longer is some(offer) { steps.push(align.Step { row, column, offer }) }
  }

  steps
}
