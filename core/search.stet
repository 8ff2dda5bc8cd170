// Decides which old lines became which new ones.

part distant, proofs/search

import ./align { Offer, Step, gain_of }
import ./candidates { Job, choices_at, is_offered, single_at }
import ./chains
import ./choosing { Chosen, choose, is_best_in, is_chain_in, worth_of }
import ./corridor { Corridor }
import ./guarantees {
  beats_obvious, describes, is_obvious, misses_no_copy, misses_no_pair, never_cross, worth_of_all,
  worth_of_one,
}
import ./landmarks
import ./pairing { Pairing }
import ./rework
import ./reworked { find_reworked }
import ./routes
import ./runs
import ./scan { Block, ScannedLine }
import ./sides { Side }

// Returns the pairings, in order, that are worth the most in total.
pub fn pair(job: Job, across_breaks: Bool) -> List<Pairing> {
  claim never_cross(result)
  claim across_breaks or every pairing in result { pairing.kind is not :reworked }
  claim every pairing in result {
    pairing.similarity >= job.threshold and describes(pairing, job)
  }

  // If every pair is tried, lines are only left apart for a reason.
  claim if job.tries_every_pair() { misses_no_pair(result, job) }

  claim if job.tries_every_pair() { misses_no_copy(result, job) }
  claim beats_obvious(worth_of_all(result, job), job)

  Block { removed, added, .. } = job.block
  nearby = Corridor(removed.size, added.size, job.reach, () => lines_sharing_tokens(removed, added))
  var best = choose(job, nearby, [])
  if not job.tries_every_pair() {
    best = improved(best, job)
  } else {
    proof full_beats_obvious(best.worth, nearby, job)
  }

  if not across_breaks { return take best.pairings }

  (before, after) = (Side(removed), Side(added))
  for route in routes.routes_through(before, after, rework.widened(job.reach)) {
    invariant never_cross(best.pairings), best.worth == worth_of_all(best.pairings, job)
    invariant beats_obvious(best.worth, job)
    invariant every pairing in best.pairings {
      pairing.similarity >= job.threshold and describes(pairing, job)
    }

    invariant if job.tries_every_pair() {
      misses_no_pair(best.pairings, job) and misses_no_copy(best.pairings, job)
    }

    runs_search = runs.Search(before, after, route.tokens, rework.widened(job.reach))
    found = find_reworked(job, route.lines, runs_search)
    if found.is_empty() { continue }

    chosen = choose(job, route.lines, found)
    has_reworked = chosen.pairings.any(each => each.kind is :reworked)
    if has_reworked and chosen.worth > best.worth { best = chosen }
  }

  take best.pairings
}

// Runs a quick diff on all the tokens of the block, and returns the lines of each one that it
// keeps.
fn lines_sharing_tokens(removed: [ScannedLine], added: [ScannedLine]) -> List<(Size, Size)> {
  claim corridor.are_anchors(result, removed.size, added.size)

  old_lines = line_of_each_token(removed)
  new_lines = line_of_each_token(added)
  shared = corridor.equal_items(
    removed.flat_map(line => line.token_ids),
    added.flat_map(line => line.token_ids),
  )
  shared.map(((i, j)) => (old_lines[i], new_lines[j]))
}

fn line_of_each_token(lines: [ScannedLine]) -> List<Size> {
  claim result.size == lines.flat_map(line => line.token_ids).size
  claim every at in result { at < lines.size }
  claim every later in 0..result.size {
    every earlier in 0..later { result[earlier] <= result[later] }
  }

  var positions = List<Size>()
  for at, line in lines { positions.grow_by(line.tokens.size, at) }
  positions
}
