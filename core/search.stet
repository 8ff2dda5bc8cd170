// Decides which old lines became which new ones. core/guess/guesses.stet says where it looks when
// it can't try every pair.

part proofs/search

import ./align { Offer, Step, gain_of }
import ./candidates { Job, choices_at, is_offered, single_at }
import ./chains
import ./choosing { Chosen, choose, is_best_in, is_chain_in, worth_of }
import ./corridor { Corridor }
import ./guarantees {
  are_sound, beats_obvious, is_obvious, never_cross, worth_of_all, worth_of_one,
}
import ./guess/guesses { Guesses }
import ./pairing { Pairing }
import ./rework/estimating { Estimator }
import ./rework/marking { widened }
import ./rework/picking { find_reworked }

// Returns the pairings, in order, that are worth the most in total.
pub fn pair(job: Job, across_breaks: Bool) -> List<Pairing> {
  claim are_sound(result, job), beats_obvious(worth_of_all(result, job), job)
  claim across_breaks or every pairing in result { pairing.kind is not :reworked }

  // Most blocks end here, without the cost of reading their tokens straight through.
  if job.tries_every_pair() and not across_breaks { return best_of_all(job).pairings }

  guesses = Guesses(job.block, job.reach)
  var best = if job.tries_every_pair() { best_of_all(job) } else { best_of_guesses(job, guesses) }
  if across_breaks { best = with_reworked(best, job, guesses) }
  take best.pairings
}

// Chooses among all the edits, splits, joins and rewraps.
fn best_of_all(job: Job) -> Chosen {
  claim result.is_sound(job), result.is_plain(job), beats_obvious(result.worth, job)

  all_pairs = Corridor.full(job.block.removed.size, job.block.added.size)
  best = choose(job, all_pairs, [])
  proof full_beats_obvious(best.worth, all_pairs, job)
  best
}

// Chooses among those near the quick diff. If the likely pairs do better, alone or with some of
// those, it chooses again along them.
fn best_of_guesses(job: Job, guesses: Guesses) -> Chosen {
  proved require not job.tries_every_pair(), guesses.is_of(job.block, job.reach)
  claim result.is_sound(job), result.is_plain(job), beats_obvious(result.worth, job)

  first = choose(job, guesses.near_diff(), [])
  steps = first.steps + steps_at(guesses.likely_pairs(job.block), job)
  prove every each: Pairing {
    if is_obvious(each, job) { steps.has(step_of(each, job)) }
  } by {
    obvious_is_offered(each, job)
  }

  (rows, columns) = (job.block.removed.size, job.block.added.size)
  chain = chains.heaviest(steps, rows, columns)
  proof heaviest_beats_obvious(gain_of(chain), steps, job)
  if worth_of(chain) <= first.worth { return first }

  along = Corridor(rows, columns, job.reach, () => chain.map(step => (step.row, step.column)))
  prove is_chain_in(along, chain, job)
  choose(job, along, [])
}

// Returns every offer that starts at one of these pairs of lines.
fn steps_at(pairs: [(Size, Size)], job: Job) -> List<Step> {
  proved require every pair in pairs {
    pair.0 < job.block.removed.size and pair.1 < job.block.added.size
  }

  claim every step in result { is_offered(step, job) }
  claim has_offers_at(result, pairs, job)

  var steps = List<Step>()
  for done, (row, column) in pairs {
    invariant every step in steps { is_offered(step, job) }
    invariant has_offers_at(steps, pairs[..done], job)

    choices = choices_at(job, row, column)
    if choices.single is some(offer) { steps.push(Step { row, column, offer }) }
    if choices.longer is some(offer) { steps.push(Step { row, column, offer }) }
  }

  steps
}

// Looks for reworked lines along each route. Returns `plain` unless they make the pairings worth
// more.
fn with_reworked(take plain: Chosen, job: Job, guesses: Guesses) -> Chosen {
  proved require plain.is_sound(job), beats_obvious(plain.worth, job)
  proved require guesses.is_of(job.block, job.reach)
  claim result.is_sound(job), beats_obvious(result.worth, job)

  var best = plain
  for route in guesses.routes() {
    // A route's pairings only replace these if they're worth more, so no promise is lost.
    invariant best.is_sound(job), beats_obvious(best.worth, job)

    estimator = Estimator(guesses.before, guesses.after, route.tokens, widened(job.reach))
    reworked = find_reworked(job, route.lines, estimator)
    if reworked.is_empty() { continue }

    chosen = choose(job, route.lines, reworked)
    has_reworked = chosen.pairings.any(each => each.kind is :reworked)
    if has_reworked and chosen.worth > best.worth { best = chosen }
  }

  best
}
