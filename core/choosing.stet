// Chooses the candidates that are worth the most together, among those that start in one corridor.

part proofs/choosing

import ./align { Choices, Offer, Step, gain_of }
import ./candidates {
  Candidate, Job, choices_at, fits_in, has_true_gain, is_offered, reflow_at, single_at,
}
import ./corridor { Corridor }
import ./guarantees {
  are_sound, can_pair, describes, has_room_for, misses_no_copy, misses_no_pair, never_cross,
  worth_of_all, worth_of_one,
}
import ./limits
import ./pairing { Pairing }
import ./rework/picking { are_reworked }

// There's a step for each pairing, and `worth` is their total gain.
pub data Chosen { pairings: List<Pairing>, steps: List<Step>, worth: Int }

pub spec fn Chosen.is_sound(self, job: Job) -> Bool {
  are_sound(@pairings, job) and @worth == worth_of_all(@pairings, job)
}

// It has nothing reworked.
pub spec fn Chosen.is_plain(self, job: Job) -> Bool {
  (every step in @steps { is_offered(step, job) })
    and every each in @pairings { each.kind is not :reworked }
}

pub spec fn is_chain_in(nearby: Corridor, steps: [Step], job: Job) -> Bool {
  align.is_chain(steps)
    and every step in steps { nearby.has(step.row, step.column) and is_offered(step, job) }
}

// No series of edits, splits, joins and rewraps in the corridor is worth more than this.
pub spec fn is_best_in(nearby: Corridor, worth: Int, job: Job) -> Bool {
  every steps: List<Step> {
    if is_chain_in(nearby, steps, job) { gain_of(steps) <= worth }
  }
}

// Chooses among the `reworked` candidates, which are in order, and all those of other kinds.
pub fn choose(job: Job, nearby: Corridor, reworked: [Candidate]) -> Chosen {
  require job.fits(nearby)
  proved require if job.tries_every_pair() { nearby.is_full() }
  proved require are_reworked(reworked, job)
  claim result.is_sound(job), is_best_in(nearby, result.worth, job)
  claim if reworked.is_empty() { result.is_plain(job) }

  steps = best_steps_in(job, nearby, reworked)
  pairings = pairings_at(steps, job, reworked)
  proof keeps_steps(pairings, steps, nearby, job)
  Chosen { pairings, worth: worth_of(steps), steps }
}

fn best_steps_in(job: Job, nearby: Corridor, reworked: [Candidate]) -> List<Step> {
  require job.fits(nearby)
  proved require are_reworked(reworked, job)
  claim align.is_chain(result), every step in result { has_candidate(step, job, reworked) }
  claim is_best_in(nearby, gain_of(result), job), leave_no_room(result, nearby, job)
  claim if reworked.is_empty() {
    every step in result { is_offered(step, job) }
  }

  steps = align.best_steps(nearby, :any_size, (row, column) => {
    all_choices_at(job, reworked, row, column)
  })

  spec offers = range_list(0, nearby.windows.size).map(row => {
    range_list(0, nearby.columns).map(column => all_choices_at(job, reworked, row, column))
  })

  proof {
    have_candidates(steps, offers, job, reworked)
    are_best(steps, nearby, offers, job, reworked)
    take_all_room(steps, nearby, offers, job, reworked)
  }

  steps
}

inline fn all_choices_at(job: Job, reworked: [Candidate], row: Size, column: Size) -> Choices {
  require row < job.block.removed.size, column < job.block.added.size

  Choices { ..choices_at(job, row, column), others: listed_offers(reworked, row, column) }
}

pub fn worth_of(steps: [Step]) -> Int {
  claim result == gain_of(steps)

  var total = 0
  for step in steps {
    total = total.checked_add(step.offer.gain) else limits.too_large()
  }

  total
}

fn pairings_at(steps: [Step], job: Job, reworked: [Candidate]) -> List<Pairing> {
  proved require are_reworked(reworked, job)
  proved require every step in steps { has_candidate(step, job, reworked) }
  claim result.size == steps.size, every at, pairing in result { covers_step(pairing, steps[at]) }
  claim every at, pairing in result { worth_of_one(pairing, job) == steps[at].offer.gain }
  claim if reworked.is_empty() {
    every pairing in result { pairing.kind is not :reworked }
  }

  claim every pairing in result {
    pairing.similarity >= job.threshold and describes(pairing, job)
  }

  steps.map(step => (candidate_of(step, job, reworked) else never).pairing)
}

// Returns the candidate whose offer the step took.
fn candidate_of(step: Step, job: Job, reworked: [Candidate]) -> Candidate? {
  require step.row < job.block.removed.size, step.column < job.block.added.size
  claim if are_reworked(reworked, job) and result is some(found) {
    found.pairing.similarity >= job.threshold
      and describes(found.pairing, job)
      and has_true_gain(found, job)
  }

  claim if reworked.is_empty() and result is some(found) { found.pairing.kind is not :reworked }

  if step.offer.rows == 1 and step.offer.columns == 1 {
    single_at(job, step.row, step.column)
  } else if listed_at(reworked, step.row, step.column) is some(found)
      and found.offer() == step.offer {
    found
  } else {
    reflow_at(job, step.row, step.column)
  }
}

fn listed_offers(reworked: [Candidate], row: Size, column: Size) -> List<Offer> {
  found = listed_at(reworked, row, column) else return []
  [found.offer()]
}

fn listed_at(reworked: [Candidate], row: Size, column: Size) -> Candidate? {
  claim if result is some(found) {
    reworked.has(found)
      and found.pairing.removed.start == row
      and found.pairing.added.start == column
  }

  found = try reworked.get(reworked.partition_point(each => each.pairing.removed.start < row))
  if found.pairing.removed.start == row and found.pairing.added.start == column {
    found
  } else {
    none
  }
}
