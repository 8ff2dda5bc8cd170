// Looks for better pairings away from the quick diff. That diff counts tokens, whatever their size,
// so it can follow a block's commas or short numbers and lead away from the lines that are alike.

part of pairing

// Tries a few likely pairs of lines, wherever they are. If those do better, alone or with some of
// the `first` pairings, the block is searched again along them.
fn improved(take first: Chosen, block: Block, threshold: Percent, reach: Reach) -> Chosen {
  proved require min(block.removed.size, block.added.size) > reach
  proved require first.is_plainly_chosen(block, threshold, reach)
  claim result.is_plainly_chosen(block, threshold, reach)
  claim beats_obvious(result.worth, block, threshold, reach)

  (rows, columns) = (block.removed.size, block.added.size)
  likely = steps_at(likely_pairs(block), block, threshold, reach)
  steps = first.steps + likely
  prove every each: Pairing {
    if is_obvious(each, block, threshold, reach) { steps.has(step_of(each, block, reach)) }
  } by {
    obvious_is_offered(each, block, threshold, reach)
  }

  chain = chains.heaviest(steps, rows, columns)
  proof heaviest_beats_obvious(gain_of(chain), steps, block, threshold, reach)
  if worth_of(chain) <= first.worth { return first }

  along = Corridor(rows, columns, reach, () => chain.map(step => (step.row, step.column)))
  prove is_chain_in(along, chain, block, threshold, reach)
  choose(block, along, threshold, reach, [])
}

// Pairs each old line with the new line of the same number, with its only copy, and with the line
// that its first tokens seem to have gone to.
fn likely_pairs(block: Block) -> List<(Size, Size)> {
  claim every pair in result { pair.0 < block.removed.size and pair.1 < block.added.size }
  claim every row in 0..block.removed.size {
    every column in 0..block.added.size {
      is_copy = landmarks.are_only_copies(trimmed(block.removed), row, trimmed(block.added), column)
      if row == column or is_copy { result.has((row, column)) }
    }
  }

  Block { removed, added, .. } = block
  in_place = List.filled_by(min(removed.size, added.size), at => (Size(at), Size(at)))
  copies = landmarks.only_copies(trimmed(removed), trimmed(added))
  (before, after) = (Side(removed), Side(added))
  var followed = sides.lines_of(landmarks.followed_tokens(before, after), before, after)
  followed.dedup_by(pair => pair.0)
  in_place + copies + followed
}

fn trimmed(lines: [ScannedLine]) -> List<Str> { lines.map(line => line.trimmed()) }

// Returns every offer that starts at one of these pairs of lines.
fn steps_at(
  pairs: [(Size, Size)],
  block: Block,
  threshold: Percent,
  reach: Reach,
) -> List<align.Step> {
  proved require every pair in pairs { pair.0 < block.removed.size and pair.1 < block.added.size }
  claim every step in result { is_offered(step, block, threshold, reach) }
  claim has_offers_at(result, pairs, block, threshold, reach)

  var steps = List<align.Step>()
  for done, (row, column) in pairs {
    invariant every step in steps { is_offered(step, block, threshold, reach) }
    invariant has_offers_at(steps, pairs[..done], block, threshold, reach)

    choices = choices_at(block, row, column, threshold, reach)
    if choices.single is some(offer) { steps.push(align.Step { row, column, offer }) }
    if choices.longer is some(offer) { steps.push(align.Step { row, column, offer }) }
  }

  steps
}
