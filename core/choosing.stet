// Chooses the candidates that are worth the most together, among those that start in one corridor.

part proofs/choosing

import ./align { Choices, Offer, Step, gain_of }
import ./candidates {
  Candidate, Job, choices_at, fits_in, has_true_gain, is_offered, reflow_at, single_at,
}
import ./corridor { Corridor }
import ./guarantees {
  can_pair, describes, has_room_for, misses_no_copy, misses_no_pair, never_cross, worth_of_all,
  worth_of_one,
}
import ./limits
import ./pairing { Pairing }
import ./reworked as picking { are_reworked }
import ./scan

// There's a step for each pairing, and `worth` is their total gain.
pub data Chosen { pairings: List<Pairing>, steps: List<Step>, worth: Int }

// All that's known of what `choose` returns if it's given nothing reworked.
pub spec fn Chosen.is_plainly_chosen(self, job: Job) -> Bool {
  never_cross(@pairings)
    and @worth == worth_of_all(@pairings, job)
    and (every step in @steps { is_offered(step, job) })
    and every each in @pairings {
      each.kind is not :reworked and each.similarity >= job.threshold and describes(each, job)
    }
}

pub spec fn is_chain_in(nearby: Corridor, steps: [Step], job: Job) -> Bool {
  align.is_chain(steps)
    and every step in steps { nearby.has(step.row, step.column) and is_offered(step, job) }
}

pub spec fn is_best_in(nearby: Corridor, worth: Int, job: Job) -> Bool {
  every steps: List<Step> {
    if is_chain_in(nearby, steps, job) { gain_of(steps) <= worth }
  }
}

// Chooses among the `reworked` candidates, which are in order, and all those of other kinds.
pub fn choose(job: Job, nearby: Corridor, reworked: [Candidate]) -> Chosen {
  require nearby.windows.size == job.block.removed.size, nearby.columns == job.block.added.size
  proved require if job.tries_every_pair() { nearby.is_full() }
  proved require are_reworked(reworked, job)
  claim never_cross(result.pairings), result.worth == worth_of_all(result.pairings, job)
  claim is_best_in(nearby, result.worth, job)
  claim if reworked.is_empty() { result.is_plainly_chosen(job) }
  claim every pairing in result.pairings {
    pairing.similarity >= job.threshold and describes(pairing, job)
  }

  // If every pair is tried, lines are only left apart for a reason.
  claim if job.tries_every_pair() { misses_no_pair(result.pairings, job) }

  claim if job.tries_every_pair() { misses_no_copy(result.pairings, job) }

  scan.Block { removed, added, .. } = job.block
  steps = align.best_steps(nearby, :any_size, (row, column) => {
    Choices { ..choices_at(job, row, column), others: listed_offers(reworked, row, column) }
  })

  spec offers = range_list(0, nearby.windows.size).map(row => {
    range_list(0, nearby.columns).map(column => {
      Choices { ..choices_at(job, row, column), others: listed_offers(reworked, row, column) }
    })
  })

  prove every row in 0..removed.size {
    every column in 0..added.size {
      if choices_at(job, row, column) returns _ {
        if can_pair(job, row, column) { is_single(align.choices_in(offers, row, column).single) }
      }
    }
  } by {
    // The search for this is slow without these steps.
    if choices_at(job, row, column) returns found {
      prove align.choices_in(offers, row, column).single == found.single
      prove if can_pair(job, row, column) { is_single(found.single) }
    }
  }

  prove every row, before in removed {
    every column, after in added {
      if before.text == after.text { is_single(align.choices_in(offers, row, column).single) }
    }
  }

  prove every step in steps { has_candidate(step, job, reworked) } by {
    prove align.choices_in(offers, step.row, step.column).has(step.offer)
    cases step.offer.rows == 1 and step.offer.columns == 1
  }

  pairings = pairings_at(steps, job, reworked)
  prove every row in 0..removed.size {
    every column in 0..added.size {
      if nearby.has(row, column) and is_single(align.choices_in(offers, row, column).single) {
        not has_room_for(pairings, row, column)
      }
    }
  } by {
    leaves_no_room(pairings, steps, nearby, offers, row, column)
  }

  prove every others: List<Step> {
    if is_chain_in(nearby, others, job) { gain_of(others) <= gain_of(steps) }
  } by {
    prove every step in others { align.is_offered(step, nearby.windows, offers) }
    align.no_series_is_better(others, nearby, offers, 0, 0)
  }

  prove every step in steps {
    if reworked.is_empty() { is_offered(step, job) }
  } by {
    prove fits_in(job, step.row, step.column, step.offer)
    prove choices_at(job, step.row, step.column) returns _
    prove choices_at(job, step.row, step.column).has(step.offer)
  }

  prove pairings.map(each => worth_of_one(each, job)) == steps.map(step => step.offer.gain)
  proof unfold misses_no_pair(pairings, job)
  Chosen { pairings, worth: worth_of(steps), steps }
}

pub fn worth_of(steps: [Step]) -> Int {
  claim result == gain_of(steps)

  var total = 0
  for step in steps {
    total = total.checked_add(step.offer.gain) else limits.too_large()
  }

  total
}

fn pairings_at(steps: [Step], job: Job, reworked: [Candidate]) -> List<Pairing> {
  proved require are_reworked(reworked, job)
  proved require every step in steps { has_candidate(step, job, reworked) }
  claim result.size == steps.size, every at, pairing in result { covers_step(pairing, steps[at]) }
  claim every at, pairing in result { worth_of_one(pairing, job) == steps[at].offer.gain }
  claim if reworked.is_empty() {
    every pairing in result { pairing.kind is not :reworked }
  }

  claim every pairing in result {
    pairing.similarity >= job.threshold and describes(pairing, job)
  }

  steps.map(step => (candidate_of(step, job, reworked) else never).pairing)
}

// Returns the candidate whose offer the step took.
fn candidate_of(step: Step, job: Job, reworked: [Candidate]) -> Candidate? {
  require step.row < job.block.removed.size, step.column < job.block.added.size
  claim if are_reworked(reworked, job) and result is some(found) {
    found.pairing.similarity >= job.threshold
      and describes(found.pairing, job)
      and has_true_gain(found, job)
  }

  claim if reworked.is_empty() and result is some(found) { found.pairing.kind is not :reworked }

  if step.offer.rows == 1 and step.offer.columns == 1 {
    single_at(job, step.row, step.column)
  } else if listed_at(reworked, step.row, step.column) is some(found)
      and found.offer() == step.offer {
    found
  } else {
    reflow_at(job, step.row, step.column)
  }
}

fn listed_offers(reworked: [Candidate], row: Size, column: Size) -> List<Offer> {
  found = listed_at(reworked, row, column) else return []
  [found.offer()]
}

fn listed_at(reworked: [Candidate], row: Size, column: Size) -> Candidate? {
  claim never panics
  claim terminates
  claim if result is some(found) {
    reworked.has(found)
      and found.pairing.removed.start == row
      and found.pairing.added.start == column
  }

  found = try reworked.get(reworked.partition_point(each => each.pairing.removed.start < row))
  if found.pairing.removed.start == row and found.pairing.added.start == column {
    found
  } else {
    none
  }
}
