// Defines the words in which claims say that pairings are true and good. None of this runs.

import ./blocks { Block }
import ./candidates { Job, choices_at }
import ./characters { only_breaks_differ, percent_of, visible_in }
import ./corridor { Reach }
import ./edits
import ./guess/landmarks
import ./pairing { Pairing }
import ./rework/marking
import ./scan { ScannedLine, characters_in }

// Each pairing is wholly above every later one, on both sides.
pub spec fn never_cross(pairings: [Pairing]) -> Bool {
  every later in 0..pairings.size {
    every earlier in 0..later {
      pairings[earlier].removed.end <= pairings[later].removed.start
        and pairings[earlier].added.end <= pairings[later].added.start
    }
  }
}

// These two lines are in no pairing, and could be paired without crossing one.
pub spec fn has_room_for(pairings: [Pairing], row: Int, column: Int) -> Bool {
  every each in pairings {
    (each.removed.end <= row and each.added.end <= column)
      or (row < each.removed.start and column < each.added.start)
  }
}

// The kind fits how many lines there are on each side.
pub spec fn has_fitting_kind(pairing: Pairing) -> Bool {
  (old_count, new_count) =
    (pairing.removed.end - pairing.removed.start, pairing.added.end - pairing.added.start)
  match pairing.kind {
    :unchanged | :edited => old_count == 1 and new_count == 1
    :split => old_count == 1 and new_count > 1
    :joined => old_count > 1 and new_count == 1
    :rewrapped => old_count > 1 and new_count > 1
    :reworked => old_count <= 20 and new_count <= 20 and old_count + new_count > 2
  }
}

// The pairing is of lines that exist, and says truly what happened to them.
pub spec fn describes(pairing: Pairing, job: Job) -> Bool {
  opaque
  Block { removed, added, .. } = job.block
  if pairing.removed.end > removed.size or pairing.added.end > added.size { return false }
  if not has_fitting_kind(pairing) { return false }

  runs = job.block.excerpt(pairing.removed, pairing.added)
  (before, after) = (runs.before, runs.after)
  match pairing.kind {
    :unchanged => before[0].text == after[0].text and pairing.similarity == 100
    :edited => {
      before[0].text != after[0].text
        and pairing.similarity == likeness(before[0], after[0], job.reach)
    }
    :split | :joined | :rewrapped => {
      pairing.similarity == 100 and only_breaks_differ(characters_in(before), characters_in(after))
    }
    :reworked => {
      visible = visible_in(characters_in(before)) + visible_in(characters_in(after))
      marking.compare(runs, job.reach) is :marked(found)
        and pairing.similarity == percent_of(2 * found.kept, visible)
    }
  }
}

// How alike two lines are, going by what an edit of one into the other would keep.
pub spec fn likeness(before: ScannedLine, after: ScannedLine, reach: Reach) -> Int {
  opaque
  kept = max(
    0,
    min(edits.most_kept(before, after, reach), min(before.visible_count, after.visible_count)),
  )
  percent_of(2 * kept, before.visible_count + after.visible_count)
}

// The two lines are the same, or else they're alike enough.
pub spec fn can_pair(job: Job, row: Int, column: Int) -> Bool {
  before = job.block.removed.get(row) else return false
  after = job.block.added.get(column) else return false
  before.text == after.text or likeness(before, after, job.reach) >= job.threshold
}

// No two lines that can be paired are left apart when there's room to pair them. It says nothing of
// two lines that are too large to compare.
pub spec fn misses_no_pair(pairings: [Pairing], job: Job) -> Bool {
  opaque
  every row in 0..job.block.removed.size {
    every column in 0..job.block.added.size {
      if choices_at(job, row, column) returns _ {
        not (has_room_for(pairings, row, column) and can_pair(job, row, column))
      }
    }
  }
}

// No line is left apart from its copy when there's room to pair them.
pub spec fn misses_no_copy(pairings: [Pairing], job: Job) -> Bool {
  every row, before in job.block.removed {
    every column, after in job.block.added {
      before.text != after.text or not has_room_for(pairings, row, column)
    }
  }
}

// The pairings never cross, and each is true and alike enough. If every pair is tried, lines are
// only left apart for a reason.
pub spec fn are_sound(pairings: [Pairing], job: Job) -> Bool {
  never_cross(pairings)
    and (every each in pairings { each.similarity >= job.threshold and describes(each, job) })
    and if job.tries_every_pair() {
      misses_no_pair(pairings, job) and misses_no_copy(pairings, job)
    }
}

// The visible characters that a pairing keeps on each side, times its similarity, and a small
// bonus.
pub spec fn worth_of_one(pairing: Pairing, job: Job) -> Int {
  opaque
  Block { removed, added, .. } = job.block
  if pairing.removed.end > removed.size or pairing.added.end > added.size { return 0 }

  runs = job.block.excerpt(pairing.removed, pairing.added)
  (before, after) = (runs.before, runs.after)
  kept = match pairing.kind {
    :unchanged | :split | :joined | :rewrapped => visible_in(characters_in(before))
    :edited => edits.kept_if_compared(before[0], after[0], job.reach)
    :reworked => if marking.compare(runs, job.reach) is :marked(found) { found.kept } else { 0 }
  }

  kept * pairing.similarity + if pairing.kind is :unchanged { 2 } else { 1 }
}

pub spec fn worth_of_all(pairings: [Pairing], job: Job) -> Int {
  pairings.sum(each => worth_of_one(each, job))
}

// It pairs a line with the one of the same number, or with its only copy, and they're alike enough.
// Two lines that are too large to compare don't count.
pub spec fn is_obvious(pairing: Pairing, job: Job) -> Bool {
  (row, column) = (pairing.removed.start, pairing.added.start)
  pairing.kind is :unchanged | :edited
    and row < job.block.removed.size
    and column < job.block.added.size
    and (row == column
      or landmarks.are_only_copies(
        scan.trimmed(job.block.removed),
        row,
        scan.trimmed(job.block.added),
        column,
      ))
    and choices_at(job, row, column) returns _
    and describes(pairing, job)
    and pairing.similarity >= job.threshold
}

// No obvious pairings that don't cross are worth more than this in total.
pub spec fn beats_obvious(worth: Int, job: Job) -> Bool {
  opaque
  every others: List<Pairing> {
    if never_cross(others) and every each in others { is_obvious(each, job) } {
      worth_of_all(others, job) <= worth
    }
  }
}
