// Relates the pairings to the steps that they were made from.

part of pairing

spec fn is_single(offer: Offer?) -> Bool {
  offer is some(made) and made.rows == 1 and made.columns == 1
}

proof fn leaves_no_room(
  pairings: [Pairing],
  steps: [align.Step],
  nearby: Corridor,
  offers: align.Offers,
  row: Size,
  column: Size,
) {
  require pairings.size == steps.size,
    every at, pairing in pairings { covers_step(pairing, steps[at]) }
  require every other: align.Step {
    if align.is_offered(other, nearby.windows, offers) {
      any step in steps { not step.is_clear_of(other) }
    }
  }

  claim if nearby.has(row, column) and is_single(align.choices_in(offers, row, column).single) {
    not has_room_for(pairings, row, column)
  }

  if nearby.has(row, column) and align.choices_in(offers, row, column).single is some(offer) {
    other = align.Step { row, column, offer }
    prove align.is_offered(other, nearby.windows, offers)
    prove any at in 0..steps.size {
      not steps[at].is_clear_of(other) and covers_step(pairings[at], steps[at])
    }
  }
}

spec fn covers_step(pairing: Pairing, step: align.Step) -> Bool {
  pairing.removed.start == step.row
    and pairing.removed.end == step.row + step.offer.rows
    and pairing.added.start == step.column
    and pairing.added.end == step.column + step.offer.columns
}

spec fn are_reworked(
  candidates: [Candidate],
  block: Block,
  threshold: Percent,
  reach: Reach,
) -> Bool {
  every each in candidates { is_reworked(each, block, threshold, reach) }
}

spec fn is_reworked(candidate: Candidate, block: Block, threshold: Percent, reach: Reach) -> Bool {
  pairing = candidate.pairing
  pairing.kind is :reworked
    and has_fitting_kind(pairing)
    and pairing.similarity >= threshold
    and describes(pairing, block, reach)
    and has_true_gain(candidate, block, reach)
}

spec fn has_true_gain(candidate: Candidate, block: Block, reach: Reach) -> Bool {
  candidate.offer().gain == worth_of_one(candidate.pairing, block, reach)
}

spec fn fits_in(block: Block, row: Int, column: Int, offer: Offer) -> Bool {
  row + offer.rows <= block.removed.size and column + offer.columns <= block.added.size
}

spec fn has_candidate(
  step: align.Step,
  block: Block,
  threshold: Percent,
  reach: Reach,
  reworked: [Candidate],
) -> Bool {
  step.row < block.removed.size
    and step.column < block.added.size
    and candidate_of(step, block, threshold, reach, reworked) is some(found)
    and covers_step(found.pairing, step)
    and found.offer().gain == step.offer.gain
}

// What the pairings are worth

// The step is an edit, split, join or rewrap of the block's lines.
spec fn is_offered(step: align.Step, block: Block, threshold: Percent, reach: Reach) -> Bool {
  align.Step { row, column, offer } = step
  fits_in(block, row, column, offer)
    and choices_at(block, row, column, threshold, reach) returns _
    and choices_at(block, row, column, threshold, reach).has(offer)
}

spec fn has_offers_at(
  steps: [align.Step],
  pairs: [(Size, Size)],
  block: Block,
  threshold: Percent,
  reach: Reach,
) -> Bool {
  every step: align.Step {
    if pairs.has((step.row, step.column)) and is_offered(step, block, threshold, reach) {
      steps.has(step)
    }
  }
}

// All that's known of what `choose` returns if it's given nothing reworked.
spec fn Chosen.is_plainly_chosen(self, block: Block, threshold: Percent, reach: Reach) -> Bool {
  never_cross(@pairings)
    and @worth == worth_of_all(@pairings, block, reach)
    and (every step in @steps { is_offered(step, block, threshold, reach) })
    and every each in @pairings {
      each.kind is not :reworked and each.similarity >= threshold and describes(each, block, reach)
    }
}

spec fn is_chain_in(
  nearby: Corridor,
  steps: [align.Step],
  block: Block,
  threshold: Percent,
  reach: Reach,
) -> Bool {
  align.is_chain(steps) and every step in steps {
    nearby.has(step.row, step.column) and is_offered(step, block, threshold, reach)
  }
}

spec fn is_best_in(
  nearby: Corridor,
  worth: Int,
  block: Block,
  threshold: Percent,
  reach: Reach,
) -> Bool {
  every steps: List<align.Step> {
    if is_chain_in(nearby, steps, block, threshold, reach) { gain_of(steps) <= worth }
  }
}

spec fn step_of(pairing: Pairing, block: Block, reach: Reach) -> align.Step {
  gain = worth_of_one(pairing, block, reach)
  offer = Offer { gain: if 0 < gain <= Int.max_value() { gain } else { 1 } }
  align.Step { row: pairing.removed.start, column: pairing.added.start, offer }
}

proof fn obvious_is_offered(pairing: Pairing, block: Block, threshold: Percent, reach: Reach) {
  require is_obvious(pairing, block, threshold, reach)
  claim is_offered(step_of(pairing, block, reach), block, threshold, reach)
  claim step_of(pairing, block, reach).offer.gain == worth_of_one(pairing, block, reach)

  (row, column) = (pairing.removed.start, pairing.added.start)
  if single_at(block, row, column, threshold, reach) is some(found) {
    prove found.pairing == pairing
  }
}

spec fn steps_of(pairings: [Pairing], block: Block, reach: Reach) -> [align.Step] {
  pairings.map(each => step_of(each, block, reach))
}

proof fn obvious_are_chain(pairings: [Pairing], block: Block, threshold: Percent, reach: Reach) {
  require never_cross(pairings),
    every each in pairings { is_obvious(each, block, threshold, reach) }

  spec steps = steps_of(pairings, block, reach)

  claim align.is_chain(steps), gain_of(steps) == worth_of_all(pairings, block, reach)
  claim every step in steps { is_offered(step, block, threshold, reach) }

  prove every each in pairings {
    is_offered(step_of(each, block, reach), block, threshold, reach)
      and step_of(each, block, reach).offer.gain == worth_of_one(each, block, reach)
  } by {
    obvious_is_offered(each, block, threshold, reach)
  }
}

proof fn full_beats_obvious(
  worth: Int,
  nearby: Corridor,
  block: Block,
  threshold: Percent,
  reach: Reach,
) {
  require nearby.is_full(),
    nearby.windows.size == block.removed.size,
    nearby.columns == block.added.size
  require is_best_in(nearby, worth, block, threshold, reach)
  claim beats_obvious(worth, block, threshold, reach)

  prove every others: List<Pairing> {
    if never_cross(others) and every each in others { is_obvious(each, block, threshold, reach) } {
      worth_of_all(others, block, reach) <= worth
    }
  } by {
    obvious_are_chain(others, block, threshold, reach)
  }
}

// Every step that pairs a line with the one of the same number, or with its only copy, is listed.
spec fn has_obvious(steps: [align.Step], block: Block, threshold: Percent, reach: Reach) -> Bool {
  every each: Pairing {
    if is_obvious(each, block, threshold, reach) { steps.has(step_of(each, block, reach)) }
  }
}

proof fn heaviest_beats_obvious(
  worth: Int,
  steps: [align.Step],
  block: Block,
  threshold: Percent,
  reach: Reach,
) {
  require has_obvious(steps, block, threshold, reach)
  require every other: List<align.Step> {
    if chains.is_chain_of(other, steps) { gain_of(other) <= worth }
  }

  claim beats_obvious(worth, block, threshold, reach)

  prove every others: List<Pairing> {
    if never_cross(others) and every each in others { is_obvious(each, block, threshold, reach) } {
      worth_of_all(others, block, reach) <= worth
    }
  } by {
    obvious_are_chain(others, block, threshold, reach)
  }
}
