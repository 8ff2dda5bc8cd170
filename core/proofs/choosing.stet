// Relates the pairings to the steps that they were made from.

part of choosing

spec fn covers_step(pairing: Pairing, step: Step) -> Bool {
  pairing.removed.start == step.row
    and pairing.removed.end == step.row + step.offer.rows
    and pairing.added.start == step.column
    and pairing.added.end == step.column + step.offer.columns
}

spec fn has_candidate(step: Step, job: Job, reworked: [Candidate]) -> Bool {
  step.row < job.block.removed.size
    and step.column < job.block.added.size
    and candidate_of(step, job, reworked) is some(found)
    and covers_step(found.pairing, step)
    and found.offer().gain == step.offer.gain
}

// Each two lines in the corridor that are equal, or alike enough, are in a step or would cross one.
spec fn leave_no_room(steps: [Step], nearby: Corridor, job: Job) -> Bool {
  every row in 0..job.block.removed.size {
    every column in 0..job.block.added.size {
      if nearby.has(row, column) and is_pairable(job, row, column) {
        any step in steps { is_in_the_way(step, row, column) }
      }
    }
  }
}

spec fn is_pairable(job: Job, row: Int, column: Int) -> Bool {
  before = job.block.removed.get(row) else return false
  after = job.block.added.get(column) else return false
  before.text == after.text
    or (choices_at(job, row, column) returns _ and can_pair(job, row, column))
}

spec fn is_in_the_way(step: Step, row: Int, column: Int) -> Bool {
  not (step.ends_by(row, column) or (row < step.row and column < step.column))
}

// The table has the choices of every two lines that aren't too large to compare.
spec fn are_offers_of(offers: align.Offers, job: Job, reworked: [Candidate]) -> Bool {
  every row in 0..job.block.removed.size {
    every column in 0..job.block.added.size {
      if choices_at(job, row, column) returns _ {
        align.choices_in(offers, row, column) == all_choices_at(job, reworked, row, column)
      }
    }
  }
}

proof fn have_candidates(steps: [Step], offers: align.Offers, job: Job, reworked: [Candidate]) {
  require are_offers_of(offers, job, reworked), are_reworked(reworked, job)
  require every step in steps {
    step.row < job.block.removed.size
      and step.column < job.block.added.size
      and choices_at(job, step.row, step.column) returns _
      and align.choices_in(offers, step.row, step.column).has(step.offer)
  }

  claim every step in steps { has_candidate(step, job, reworked) } by {
    prove all_choices_at(job, reworked, step.row, step.column).has(step.offer)
    cases step.offer.rows == 1 and step.offer.columns == 1
  }

  claim every step in steps {
    if reworked.is_empty() { is_offered(step, job) }
  } by {
    prove fits_in(job, step.row, step.column, step.offer)
    prove choices_at(job, step.row, step.column).has(step.offer)
  }
}

proof fn are_best(
  steps: [Step],
  nearby: Corridor,
  offers: align.Offers,
  job: Job,
  reworked: [Candidate],
) {
  require are_offers_of(offers, job, reworked), job.fits(nearby)
  require gain_of(steps) == align.best_from(nearby.windows, offers, 0, 0)
  claim is_best_in(nearby, gain_of(steps), job)

  prove every others: List<Step> {
    if is_chain_in(nearby, others, job) { gain_of(others) <= gain_of(steps) }
  } by {
    align.no_series_is_better(others, nearby, offers, 0, 0)
  }
}

proof fn take_all_room(
  steps: [Step],
  nearby: Corridor,
  offers: align.Offers,
  job: Job,
  reworked: [Candidate],
) {
  require are_offers_of(offers, job, reworked), job.fits(nearby)
  require every other: Step {
    if align.is_offered(other, nearby.windows, offers) {
      any step in steps { not step.is_clear_of(other) }
    }
  }

  claim leave_no_room(steps, nearby, job)

  prove every row in 0..job.block.removed.size {
    every column in 0..job.block.added.size {
      if nearby.has(row, column) and is_pairable(job, row, column) {
        any step in steps { is_in_the_way(step, row, column) }
      }
    }
  } by {
    if nearby.has(row, column) and is_pairable(job, row, column) {
      if choices_at(job, row, column).single is some(offer) {
        prove align.is_offered(Step { row, column, offer }, nearby.windows, offers)
      }
    }
  }
}

// What's true of the steps is true of their pairings.
proof fn keeps_steps(pairings: [Pairing], steps: [Step], nearby: Corridor, job: Job) {
  require job.fits(nearby), align.is_chain(steps), leave_no_room(steps, nearby, job)
  require pairings.size == steps.size
  require every at, pairing in pairings {
    covers_step(pairing, steps[at]) and worth_of_one(pairing, job) == steps[at].offer.gain
  }

  claim never_cross(pairings), worth_of_all(pairings, job) == gain_of(steps)
  claim if nearby.is_full() {
    misses_no_pair(pairings, job) and misses_no_copy(pairings, job)
  }

  prove every row in 0..job.block.removed.size {
    every column in 0..job.block.added.size {
      if nearby.has(row, column) and is_pairable(job, row, column) {
        not has_room_for(pairings, row, column)
      }
    }
  }
}
