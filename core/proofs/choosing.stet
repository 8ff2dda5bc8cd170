// Relates the pairings to the steps that they were made from.

part of choosing

spec fn is_single(offer: Offer?) -> Bool {
  offer is some(made) and made.rows == 1 and made.columns == 1
}

proof fn leaves_no_room(
  pairings: [Pairing],
  steps: [Step],
  nearby: Corridor,
  offers: align.Offers,
  row: Size,
  column: Size,
) {
  require pairings.size == steps.size,
    every at, pairing in pairings { covers_step(pairing, steps[at]) }
  require every other: Step {
    if align.is_offered(other, nearby.windows, offers) {
      any step in steps { not step.is_clear_of(other) }
    }
  }

  claim if nearby.has(row, column) and is_single(align.choices_in(offers, row, column).single) {
    not has_room_for(pairings, row, column)
  }

  if nearby.has(row, column) and align.choices_in(offers, row, column).single is some(offer) {
    other = Step { row, column, offer }
    prove align.is_offered(other, nearby.windows, offers)
    prove any at in 0..steps.size {
      not steps[at].is_clear_of(other) and covers_step(pairings[at], steps[at])
    }
  }
}

spec fn covers_step(pairing: Pairing, step: Step) -> Bool {
  pairing.removed.start == step.row
    and pairing.removed.end == step.row + step.offer.rows
    and pairing.added.start == step.column
    and pairing.added.end == step.column + step.offer.columns
}

spec fn has_candidate(step: Step, job: Job, reworked: [Candidate]) -> Bool {
  step.row < job.block.removed.size
    and step.column < job.block.added.size
    and candidate_of(step, job, reworked) is some(found)
    and covers_step(found.pairing, step)
    and found.offer().gain == step.offer.gain
}
