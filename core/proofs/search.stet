// Shows that the pairings are worth at least as much as any obvious ones.

part of search

spec fn has_offers_at(steps: [Step], pairs: [(Size, Size)], job: Job) -> Bool {
  every step: Step {
    if pairs.has((step.row, step.column)) and is_offered(step, job) { steps.has(step) }
  }
}

spec fn step_of(pairing: Pairing, job: Job) -> Step {
  gain = worth_of_one(pairing, job)
  offer = Offer { gain: if 0 < gain <= Int.max_value() { gain } else { 1 } }
  Step { row: pairing.removed.start, column: pairing.added.start, offer }
}

proof fn obvious_is_offered(pairing: Pairing, job: Job) {
  require is_obvious(pairing, job)
  claim is_offered(step_of(pairing, job), job)
  claim step_of(pairing, job).offer.gain == worth_of_one(pairing, job)

  (row, column) = (pairing.removed.start, pairing.added.start)
  if single_at(job, row, column) is some(found) { prove found.pairing == pairing }
}

spec fn steps_of(pairings: [Pairing], job: Job) -> [Step] {
  pairings.map(each => step_of(each, job))
}

proof fn obvious_are_chain(pairings: [Pairing], job: Job) {
  require never_cross(pairings), every each in pairings { is_obvious(each, job) }

  spec steps = steps_of(pairings, job)

  claim align.is_chain(steps), gain_of(steps) == worth_of_all(pairings, job)
  claim every step in steps { is_offered(step, job) }

  prove every each in pairings {
    is_offered(step_of(each, job), job) and step_of(each, job).offer.gain == worth_of_one(each, job)
  } by {
    obvious_is_offered(each, job)
  }
}

proof fn full_beats_obvious(worth: Int, nearby: Corridor, job: Job) {
  require nearby.is_full(), job.fits(nearby)
  require is_best_in(nearby, worth, job)
  claim beats_obvious(worth, job)

  prove every others: List<Pairing> {
    if never_cross(others) and every each in others { is_obvious(each, job) } {
      worth_of_all(others, job) <= worth
    }
  } by {
    obvious_are_chain(others, job)
  }
}

// Every step that pairs a line with the one of the same number, or with its only copy, is listed.
spec fn has_obvious(steps: [Step], job: Job) -> Bool {
  every each: Pairing {
    if is_obvious(each, job) { steps.has(step_of(each, job)) }
  }
}

proof fn heaviest_beats_obvious(worth: Int, steps: [Step], job: Job) {
  require has_obvious(steps, job)
  require every other: List<Step> {
    if chains.is_chain_of(other, steps) { gain_of(other) <= worth }
  }

  claim beats_obvious(worth, job)

  prove every others: List<Pairing> {
    if never_cross(others) and every each in others { is_obvious(each, job) } {
      worth_of_all(others, job) <= worth
    }
  } by {
    obvious_are_chain(others, job)
  }
}
