// Picks the reworked pairings that are worth offering. There are far too many runs of lines to mark
// them all, so they're weighed by estimating.stet, and only the best go to marking.stet.

import ../align { Choices, Offer, Step }
import ../blocks { Excerpt }
import ../candidates {
  Candidate, Job, choices_at, fits_in, has_true_gain, reflow_at, share_kept, total_visible,
}
import ../characters { percent_of, visible_in }
import ../corridor { Corridor }
import ../guarantees { describes, has_fitting_kind }
import ../pairing { LineRange, Pairing, Percent }
import ../scan { characters_in }
import ./estimating
import ./marking

pub spec fn are_reworked(candidates: [Candidate], job: Job) -> Bool {
  every each in candidates { is_reworked(each, job) }
}

spec fn is_reworked(candidate: Candidate, job: Job) -> Bool {
  pairing = candidate.pairing
  pairing.kind is :reworked
    and has_fitting_kind(pairing)
    and pairing.similarity >= job.threshold
    and describes(pairing, job)
    and has_true_gain(candidate, job)
}

// Returns the reworked candidates of the pairings that are expected to be worth the most, in order.
pub fn find_reworked(
  job: Job,
  nearby: Corridor,
  estimator: estimating.Estimator,
) -> List<Candidate> {
  require job.fits(nearby)
  require estimator.is_of(job.block.removed.size, job.block.added.size)
  claim are_reworked(result, job)

  var is_doubtful = List.filled(job.block.removed.size, false), found = List<Candidate>()
  for step in expected_steps(job, nearby, estimator, is_doubtful) {
    if reworked_at(step, job) is some(candidate) {
      found.push(candidate)
    } else if hides_word_end(step, job) {
      end = min(step.row + estimating.most_lines, job.block.removed.size)
      is_doubtful[max(0, step.row - estimating.most_lines)..end].fill(true)
    }
  }

  if not is_doubtful.has(true) { return found }

  // The search can't tell that a run hides the end of a word. Shorter runs of the same lines may
  // not, so it's tried again, and this time each run that starts near that one is marked first.
  expected_steps(job, nearby, estimator, is_doubtful).filter_map(step => reworked_at(step, job))
}

fn expected_steps(
  job: Job,
  nearby: Corridor,
  estimator: estimating.Estimator,
  is_doubtful: [Bool],
) -> List<Step> {
  require job.fits(nearby)
  require estimator.is_of(job.block.removed.size, job.block.added.size),
    is_doubtful.size == job.block.removed.size
  claim every step in result { fits_in(job, step.row, step.column, step.offer) }

  align.best_steps(nearby, :any_size, (row, column) => {
    others = expected_offers(estimator, job, row, column, is_doubtful) else []
    Choices { ..choices_at(job, row, column), others }
  })
}

fn hides_word_end(step: Step, job: Job) -> Bool {
  proved require fits_in(job, step.row, step.column, step.offer)

  // A whole word is only ever matched with one other.
  runs = runs_of(step, job)
  runs.by_parts and may_be_reworked(step, job) and marking.hides_word_end(runs, job.reach)
}

// Whether a step has the right number of lines, and they aren't just split, joined or rewrapped.
fn may_be_reworked(step: Step, job: Job) -> Bool {
  proved require fits_in(job, step.row, step.column, step.offer)

  if not (2 <= max(step.offer.rows, step.offer.columns) <= estimating.most_lines) { return false }

  found = reflow_at(job, step.row, step.column) else return true
  (found.pairing.removed.size(), found.pairing.added.size())
    != (step.offer.rows, step.offer.columns)
}

// Returns none if no runs that start at these two lines belong together. If the old line is
// doubtful, runs that would hide the end of a word are left out.
fn expected_offers(
  estimator: estimating.Estimator,
  job: Job,
  row: Size,
  column: Size,
  is_doubtful: [Bool],
) -> List<Offer>? {
  require row < job.block.removed.size,
    column < job.block.added.size,
    is_doubtful.size == job.block.removed.size
  require estimator.is_of(job.block.removed.size, job.block.added.size)
  claim if result is some(offers) {
    every offer in offers { fits_in(job, row, column, offer) }
  }

  all = estimator.runs_at(row, column)
  if all.is_empty() { return none }

  var offers = List<Offer>()
  for found in all {
    removed = LineRange { start: row, end: row + found.removed_count }
    added = LineRange { start: column, end: column + found.added_count }
    candidate =
      reworked_keeping(found.kept, job.block.excerpt(removed, added), job.threshold) else continue
    step = Step { row, column, offer: candidate.offer() }
    if not (is_doubtful[row] and hides_word_end(step, job)) { offers.push(step.offer) }
  }

  offers
}

// Pairs a step's lines as reworked, by the marks that they'd really get, unless they're of another
// kind.
fn reworked_at(step: Step, job: Job) -> Candidate? {
  proved require fits_in(job, step.row, step.column, step.offer)
  claim if result is some(found) { is_reworked(found, job) }

  if not may_be_reworked(step, job) { return none }

  runs = runs_of(step, job)
  marked = try marking.compare(runs, job.reach)
  reworked_keeping(marked.kept, runs, job.threshold)
}

fn runs_of(step: Step, job: Job) -> Excerpt {
  proved require fits_in(job, step.row, step.column, step.offer)

  job.block.excerpt(
    LineRange { start: step.row, end: step.row + step.offer.rows },
    LineRange { start: step.column, end: step.column + step.offer.columns },
  )
}

// Pairs two runs that each keep `kept` visible characters, if that makes them alike enough.
fn reworked_keeping(kept: Size, runs: Excerpt, threshold: Percent) -> Candidate? {
  claim if result is some(found) {
    visible = visible_in(characters_in(runs.before)) + visible_in(characters_in(runs.after))
    found.pairing.kind is :reworked
      and found.kept == kept
      and (found.pairing.removed, found.pairing.added) == (runs.removed, runs.added)
      and threshold <= found.pairing.similarity == percent_of(2 * kept, visible)
  }

  Excerpt { removed, added, before, after, .. } = runs
  (old_visible, new_visible) = (total_visible(before), total_visible(after))
  if kept > min(old_visible, new_visible) { panic("a run keeps no more characters than it has") }

  percent = share_kept(kept, old_visible, new_visible)
  if percent < threshold { return none }

  Candidate { pairing: Pairing { kind: :reworked, removed, added, similarity: percent }, kept }
}
