// Decides which old lines became which new ones.

part distant, proofs/search

import ./align { Offer, Step, gain_of }
import ./blocks { Block }
import ./candidates { Job, choices_at, is_offered, single_at }
import ./chains
import ./choosing { Chosen, choose, is_best_in, is_chain_in, worth_of }
import ./corridor { Corridor }
import ./guarantees {
  are_sound, beats_obvious, describes, is_obvious, misses_no_copy, misses_no_pair, never_cross,
  worth_of_all, worth_of_one,
}
import ./landmarks
import ./pairing { Pairing }
import ./rework/estimating
import ./rework/marking
import ./rework/picking { find_reworked }
import ./routes
import ./scan { ScannedLine }
import ./sides { Side }

// Returns the pairings, in order, that are worth the most in total.
pub fn pair(job: Job, across_breaks: Bool) -> List<Pairing> {
  claim are_sound(result, job), beats_obvious(worth_of_all(result, job), job)
  claim across_breaks or every pairing in result { pairing.kind is not :reworked }

  var best = choose_plainly(job)
  if across_breaks { best = with_reworked(best, job) }
  take best.pairings
}

// Chooses among edits, splits, joins and rewraps.
fn choose_plainly(job: Job) -> Chosen {
  claim result.is_sound(job), result.is_plain(job), beats_obvious(result.worth, job)

  Block { removed, added, .. } = job.block
  nearby = Corridor(removed.size, added.size, job.reach, () => lines_sharing_tokens(removed, added))
  first = choose(job, nearby, [])
  if not job.tries_every_pair() { return improved(first, job) }

  proof full_beats_obvious(first.worth, nearby, job)
  first
}

// Looks for reworked lines along each route. Returns `plain` unless they make the pairings worth
// more.
fn with_reworked(take plain: Chosen, job: Job) -> Chosen {
  proved require plain.is_sound(job), beats_obvious(plain.worth, job)
  claim result.is_sound(job), beats_obvious(result.worth, job)

  var best = plain
  (before, after) = (Side(job.block.removed), Side(job.block.added))
  for route in routes.routes_through(before, after, marking.widened(job.reach)) {
    invariant best.is_sound(job), beats_obvious(best.worth, job)

    estimator = estimating.Estimator(before, after, route.tokens, marking.widened(job.reach))
    found = find_reworked(job, route.lines, estimator)
    if found.is_empty() { continue }

    chosen = choose(job, route.lines, found)
    has_reworked = chosen.pairings.any(each => each.kind is :reworked)
    if has_reworked and chosen.worth > best.worth { best = chosen }
  }

  best
}

// Runs a quick diff on all the tokens of the block, and returns the lines of each one that it
// keeps.
fn lines_sharing_tokens(removed: [ScannedLine], added: [ScannedLine]) -> List<(Size, Size)> {
  claim corridor.are_anchors(result, removed.size, added.size)

  old_lines = line_of_each_token(removed)
  new_lines = line_of_each_token(added)
  shared = corridor.equal_items(
    removed.flat_map(line => line.token_ids),
    added.flat_map(line => line.token_ids),
  )
  shared.map(((i, j)) => (old_lines[i], new_lines[j]))
}

fn line_of_each_token(lines: [ScannedLine]) -> List<Size> {
  claim result.size == lines.flat_map(line => line.token_ids).size
  claim every at in result { at < lines.size }
  claim every later in 0..result.size {
    every earlier in 0..later { result[earlier] <= result[later] }
  }

  var positions = List<Size>()
  for at, line in lines { positions.grow_by(line.tokens.size, at) }
  positions
}
