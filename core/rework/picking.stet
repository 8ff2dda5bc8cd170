// Picks the reworked pairings that are worth offering. There are far too many runs of lines to mark
// them all, so they're weighed by estimating.stet, and only the best go to marking.stet.

import ../align { Choices, Offer, Step }
import ../blocks { Excerpt }
import ../candidates {
  Candidate, Job, choices_at, fits_in, has_true_gain, reflow_at, share_kept, total_visible,
}
import ../characters { percent_of, visible_in }
import ../corridor { Corridor }
import ../guarantees { describes }
import ../pairing { LineRange, Pairing, Percent }
import ../scan { characters_in }
import ./estimating { Estimator, most_lines }
import ./marking

pub spec fn are_reworked(candidates: [Candidate], job: Job) -> Bool {
  every each in candidates { is_reworked(each, job) }
}

spec fn is_reworked(candidate: Candidate, job: Job) -> Bool {
  pairing = candidate.pairing
  pairing.kind is :reworked
    and pairing.similarity >= job.threshold
    and describes(pairing, job)
    and has_true_gain(candidate, job)
}

// Returns the reworked candidates of the pairings that are expected to be worth the most, in order.
pub fn find_reworked(job: Job, nearby: Corridor, estimator: Estimator) -> List<Candidate> {
  require job.fits(nearby), estimator.is_of(job.block.removed.size, job.block.added.size)
  claim are_reworked(result, job)

  var is_doubtful = List.filled(job.block.removed.size, false), found = List<Candidate>()
  for step in expected_steps(job, nearby, estimator, is_doubtful) {
    match verdict_on(step, job) {
      :accepted(candidate) => found.push(candidate)
      :hides_word_end => {
        end = min(step.row + most_lines, is_doubtful.size)
        is_doubtful[max(0, step.row - most_lines)..end].fill(true)
      }
      :refused => {}
    }
  }

  if not is_doubtful.has(true) { return found }

  // An estimate can't tell that a run hides the end of a word. Shorter runs of the same lines may
  // not, so they're chosen again, and this time each run that starts near that one is marked first.
  expected_steps(job, nearby, estimator, is_doubtful).filter_map(step => {
    if verdict_on(step, job) is :accepted(candidate) { candidate } else { none }
  })
}

// Returns the best steps of every kind, going by the estimates. Where an old line is doubtful, runs
// that start at it and would hide the end of a word are left out.
fn expected_steps(
  job: Job,
  nearby: Corridor,
  estimator: Estimator,
  is_doubtful: [Bool],
) -> List<Step> {
  require job.fits(nearby), estimator.is_of(job.block.removed.size, job.block.added.size)
  require is_doubtful.size == job.block.removed.size
  claim every step in result { fits_in(job, step.row, step.column, step.offer) }

  align.best_steps(nearby, :any_size, (row, column) => {
    offers = expected_offers(job, estimator, row, column)
    others = if is_doubtful[row] { keeping_word_ends(offers, job, row, column) } else { offers }
    Choices { ..choices_at(job, row, column), others }
  })
}

// Offers the runs that start at these two lines, belong together and are expected to be alike
// enough.
fn expected_offers(job: Job, estimator: Estimator, row: Size, column: Size) -> List<Offer> {
  require row < job.block.removed.size, column < job.block.added.size
  require estimator.is_of(job.block.removed.size, job.block.added.size)
  claim every offer in result { fits_in(job, row, column, offer) }

  var offers = List<Offer>()
  for found in estimator.runs_at(row, column) {
    runs = job.block.excerpt(
      LineRange { start: row, end: row + found.removed_count },
      LineRange { start: column, end: column + found.added_count },
    )
    if reworked_keeping(found.kept, runs, job.threshold) is some(candidate) {
      offers.push(candidate.offer())
    }
  }

  offers
}

fn keeping_word_ends(offers: [Offer], job: Job, row: Size, column: Size) -> List<Offer> {
  proved require every offer in offers { fits_in(job, row, column, offer) }
  claim every offer in result { fits_in(job, row, column, offer) }

  offers.filter(offer => verdict_on(Step { row, column, offer }, job) is not :hides_word_end)
}

// Of the reasons to refuse a step, only a hidden word's end makes it worth choosing again.
type Verdict = accepted(Candidate) | hides_word_end | refused

// Pairs a step's lines as reworked, by the marks that they'd really get.
fn verdict_on(step: Step, job: Job) -> Verdict {
  proved require fits_in(job, step.row, step.column, step.offer)
  claim if result is :accepted(found) { is_reworked(found, job) }

  if not may_be_reworked(step, job) { return :refused }

  runs = job.block.excerpt(
    LineRange { start: step.row, end: step.row + step.offer.rows },
    LineRange { start: step.column, end: step.column + step.offer.columns },
  )
  match marking.compare(runs, job.reach) {
    :marked(marked) =>
      :accepted(reworked_keeping(marked.kept, runs, job.threshold) else return :refused)
    :hides_word_end => :hides_word_end
    :can_be_cut => :refused
  }
}

// Whether a step has the right number of lines, and they aren't just split, joined or rewrapped.
fn may_be_reworked(step: Step, job: Job) -> Bool {
  proved require fits_in(job, step.row, step.column, step.offer)

  if not (2 <= max(step.offer.rows, step.offer.columns) <= most_lines) { return false }

  found = reflow_at(job, step.row, step.column) else return true
  (found.pairing.removed.size(), found.pairing.added.size())
    != (step.offer.rows, step.offer.columns)
}

// Pairs two runs that each keep `kept` visible characters, if that makes them alike enough.
fn reworked_keeping(kept: Size, runs: Excerpt, threshold: Percent) -> Candidate? {
  claim if result is some(found) {
    visible = visible_in(characters_in(runs.before)) + visible_in(characters_in(runs.after))
    found.pairing.kind is :reworked
      and found.kept == kept
      and (found.pairing.removed, found.pairing.added) == (runs.removed, runs.added)
      and threshold <= found.pairing.similarity == percent_of(2 * kept, visible)
  }

  Excerpt { removed, added, before, after, .. } = runs
  (old_visible, new_visible) = (total_visible(before), total_visible(after))
  if kept > min(old_visible, new_visible) { panic("a run keeps no more characters than it has") }

  percent = share_kept(kept, old_visible, new_visible)
  if percent < threshold { return none }

  Candidate { pairing: Pairing { kind: :reworked, removed, added, similarity: percent }, kept }
}
