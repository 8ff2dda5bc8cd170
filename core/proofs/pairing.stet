// Relates the pairings to the steps that they were made from.

part of pairing

spec fn is_single(offer: Offer?) -> Bool {
  offer is some(made) and made.rows == 1 and made.columns == 1
}

proof fn leaves_no_room(
  pairings: [Pairing],
  steps: [align.Step],
  nearby: Corridor,
  offers: align.Offers,
  row: Size,
  column: Size,
) {
  require pairings.size == steps.size,
    every at, pairing in pairings { covers_step(pairing, steps[at]) }
  require every other: align.Step {
    if align.is_offered(other, nearby.windows, offers) {
      any step in steps { not step.is_clear_of(other) }
    }
  }

  claim if nearby.has(row, column) and is_single(align.choices_in(offers, row, column).single) {
    not has_room_for(pairings, row, column)
  }

  if nearby.has(row, column) and align.choices_in(offers, row, column).single is some(offer) {
    other = align.Step { row, column, offer }
    prove align.is_offered(other, nearby.windows, offers)
    prove any at in 0..steps.size {
      not steps[at].is_clear_of(other) and covers_step(pairings[at], steps[at])
    }
  }
}

spec fn covers_step(pairing: Pairing, step: align.Step) -> Bool {
  pairing.removed.start == step.row
    and pairing.removed.end == step.row + step.offer.rows
    and pairing.added.start == step.column
    and pairing.added.end == step.column + step.offer.columns
}

spec fn are_reworked(candidates: [Candidate], job: Job) -> Bool {
  every each in candidates { is_reworked(each, job) }
}

spec fn is_reworked(candidate: Candidate, job: Job) -> Bool {
  pairing = candidate.pairing
  pairing.kind is :reworked
    and has_fitting_kind(pairing)
    and pairing.similarity >= job.threshold
    and describes(pairing, job)
    and has_true_gain(candidate, job)
}

spec fn has_true_gain(candidate: Candidate, job: Job) -> Bool {
  candidate.offer().gain == worth_of_one(candidate.pairing, job)
}

spec fn fits_in(job: Job, row: Int, column: Int, offer: Offer) -> Bool {
  row + offer.rows <= job.block.removed.size and column + offer.columns <= job.block.added.size
}

spec fn has_candidate(step: align.Step, job: Job, reworked: [Candidate]) -> Bool {
  step.row < job.block.removed.size
    and step.column < job.block.added.size
    and candidate_of(step, job, reworked) is some(found)
    and covers_step(found.pairing, step)
    and found.offer().gain == step.offer.gain
}

// What the pairings are worth

// The step is an edit, split, join or rewrap of the block's lines.
spec fn is_offered(step: align.Step, job: Job) -> Bool {
  align.Step { row, column, offer } = step
  fits_in(job, row, column, offer)
    and choices_at(job, row, column) returns _
    and choices_at(job, row, column).has(offer)
}

spec fn has_offers_at(steps: [align.Step], pairs: [(Size, Size)], job: Job) -> Bool {
  every step: align.Step {
    if pairs.has((step.row, step.column)) and is_offered(step, job) { steps.has(step) }
  }
}

// All that's known of what `choose` returns if it's given nothing reworked.
spec fn Chosen.is_plainly_chosen(self, job: Job) -> Bool {
  never_cross(@pairings)
    and @worth == worth_of_all(@pairings, job)
    and (every step in @steps { is_offered(step, job) })
    and every each in @pairings {
      each.kind is not :reworked and each.similarity >= job.threshold and describes(each, job)
    }
}

spec fn is_chain_in(nearby: Corridor, steps: [align.Step], job: Job) -> Bool {
  align.is_chain(steps)
    and every step in steps { nearby.has(step.row, step.column) and is_offered(step, job) }
}

spec fn is_best_in(nearby: Corridor, worth: Int, job: Job) -> Bool {
  every steps: List<align.Step> {
    if is_chain_in(nearby, steps, job) { gain_of(steps) <= worth }
  }
}

spec fn step_of(pairing: Pairing, job: Job) -> align.Step {
  gain = worth_of_one(pairing, job)
  offer = Offer { gain: if 0 < gain <= Int.max_value() { gain } else { 1 } }
  align.Step { row: pairing.removed.start, column: pairing.added.start, offer }
}

proof fn obvious_is_offered(pairing: Pairing, job: Job) {
  require is_obvious(pairing, job)
  claim is_offered(step_of(pairing, job), job)
  claim step_of(pairing, job).offer.gain == worth_of_one(pairing, job)

  (row, column) = (pairing.removed.start, pairing.added.start)
  if single_at(job, row, column) is some(found) { prove found.pairing == pairing }
}

spec fn steps_of(pairings: [Pairing], job: Job) -> [align.Step] {
  pairings.map(each => step_of(each, job))
}

proof fn obvious_are_chain(pairings: [Pairing], job: Job) {
  require never_cross(pairings), every each in pairings { is_obvious(each, job) }

  spec steps = steps_of(pairings, job)

  claim align.is_chain(steps), gain_of(steps) == worth_of_all(pairings, job)
  claim every step in steps { is_offered(step, job) }

  prove every each in pairings {
    is_offered(step_of(each, job), job) and step_of(each, job).offer.gain == worth_of_one(each, job)
  } by {
    obvious_is_offered(each, job)
  }
}

proof fn full_beats_obvious(worth: Int, nearby: Corridor, job: Job) {
  require nearby.is_full(),
    nearby.windows.size == job.block.removed.size,
    nearby.columns == job.block.added.size
  require is_best_in(nearby, worth, job)
  claim beats_obvious(worth, job)

  prove every others: List<Pairing> {
    if never_cross(others) and every each in others { is_obvious(each, job) } {
      worth_of_all(others, job) <= worth
    }
  } by {
    obvious_are_chain(others, job)
  }
}

// Every step that pairs a line with the one of the same number, or with its only copy, is listed.
spec fn has_obvious(steps: [align.Step], job: Job) -> Bool {
  every each: Pairing {
    if is_obvious(each, job) { steps.has(step_of(each, job)) }
  }
}

proof fn heaviest_beats_obvious(worth: Int, steps: [align.Step], job: Job) {
  require has_obvious(steps, job)
  require every other: List<align.Step> {
    if chains.is_chain_of(other, steps) { gain_of(other) <= worth }
  }

  claim beats_obvious(worth, job)

  prove every others: List<Pairing> {
    if never_cross(others) and every each in others { is_obvious(each, job) } {
      worth_of_all(others, job) <= worth
    }
  } by {
    obvious_are_chain(others, job)
  }
}
