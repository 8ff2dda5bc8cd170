// Makes the edits, splits, joins and rewraps that could start at two lines, and weighs them.

import ./align { Choices, Offer, Step }
import ./blocks { Block }
import ./characters { percent_of, visible_in }
import ./corridor { Corridor, Reach }
import ./edits
import ./guarantees { can_pair, describes, likeness, worth_of_one }
import ./limits
import ./pairing { LineRange, Pairing, PairingKind, Percent }
import ./reflow { Reflow }
import ./scan { ScannedLine, characters_in }

// A block to pair, and the settings that stay the same all through one call.
pub data Job { block: Block, threshold: Percent, reach: Reach }

pub fn Job.tries_every_pair(self) -> Bool { min(@block.removed.size, @block.added.size) <= @reach }

// The corridor has a row for each old line, and a column for each new one.
pub fn Job.fits(self, nearby: Corridor) -> Bool {
  nearby.windows.size == @block.removed.size and nearby.columns == @block.added.size
}

// A pairing that could be chosen, and how many visible characters it would keep on each side.
pub data Candidate { pairing: Pairing, kept: Size }

// Weighing by size keeps a few braces from displacing a real edit, and weighing by similarity picks
// the closer of two lines that keep as much. The small bonus lets blank lines be paired, and favors
// an exact copy over one with other spacing.
pub fn Candidate.offer(self) -> Offer {
  bonus = if @pairing.kind is :unchanged { 2 } else { 1 }
  gain = @kept * @pairing.similarity + bonus
  Offer { gain, rows: @pairing.removed.size(), columns: @pairing.added.size() }
}

pub spec fn has_true_gain(candidate: Candidate, job: Job) -> Bool {
  candidate.offer().gain == worth_of_one(candidate.pairing, job)
}

pub spec fn fits_in(job: Job, row: Int, column: Int, offer: Offer) -> Bool {
  row + offer.rows <= job.block.removed.size and column + offer.columns <= job.block.added.size
}

// The step is an edit, split, join or rewrap of the block's lines.
pub spec fn is_offered(step: Step, job: Job) -> Bool {
  Step { row, column, offer } = step
  fits_in(job, row, column, offer)
    and choices_at(job, row, column) returns _
    and choices_at(job, row, column).has(offer)
}

// Two lines may be both an edit and the start of a reflow. Which is better depends on what else the
// reflow's other lines could be paired with.
pub fn choices_at(job: Job, row: Size, column: Size) -> Choices {
  require row < job.block.removed.size, column < job.block.added.size

  Choices {
    single: single_at(job, row, column).map(candidate => candidate.offer()),
    longer: reflow_at(job, row, column).map(candidate => candidate.offer()),
  }
}

// Pairs one old line with one new one, if they're alike enough.
pub fn single_at(job: Job, row: Size, column: Size) -> Candidate? {
  require row < job.block.removed.size, column < job.block.added.size
  claim if result is some(found) {
    found.pairing.removed.start == row
      and found.pairing.added.start == column
      and found.pairing.similarity >= job.threshold
      and found.pairing.kind is :unchanged | :edited
      and describes(found.pairing, job)
      and has_true_gain(found, job)
  }

  claim if can_pair(job, row, column) { result is not none }

  (before, after) = (job.block.removed[row], job.block.added[column])
  if before.text == after.text {
    return Candidate {
      pairing: one_to_one(:unchanged, row, column, 100),
      kept: before.visible_count,
    }
  }

  // Lines of very different sizes can't be alike, and would be slow to compare. Even if the
  // threshold lets them through, a pair that's 0% alike is worth the same whatever it keeps.
  at_most = similarity(min(before.visible_count, after.visible_count), before, after)
  if at_most < job.threshold { return none }

  kept = if at_most == 0 { 0 } else { edits.kept_count(before, after, job.reach) }
  percent = similarity(kept, before, after)
  prove percent == likeness(before, after, job.reach)  // The shortcut doesn't change the answer.
  if percent < job.threshold { return none }

  Candidate { pairing: one_to_one(:edited, row, column, percent), kept }
}

// Pairs the lines of the split, join or rewrap that starts at these two, if there is one.
pub fn reflow_at(job: Job, row: Size, column: Size) -> Candidate? {
  require row < job.block.removed.size, column < job.block.added.size
  claim if result is some(found) {
    found.pairing.removed.start == row
      and found.pairing.added.start == column
      and found.pairing.similarity == 100
      and found.pairing.kind is :split | :joined | :rewrapped
      and describes(found.pairing, job)
      and has_true_gain(found, job)
  }

  Block { removed, added, .. } = job.block
  if removed[row].text == added[column].text { return none }

  (old_tokens, new_tokens) = job.block.tokens_from(row, column)
  found = try reflow.at_start(removed[row..], added[column..], old_tokens, new_tokens)
  pairing = Pairing {
    kind: kind_of(found),
    removed: LineRange { start: row, end: row + found.removed_count },
    added: LineRange { start: column, end: column + found.added_count },
    similarity: 100,
  }

  Candidate { pairing, kept: total_visible(removed[row..pairing.removed.end]) }
}

// Returns the share of both lines' visible characters that's kept, if each keeps `kept` of them.
pub fn similarity(kept: Int, before: ScannedLine, after: ScannedLine) -> Percent {
  require 0 <= kept <= min(before.visible_count, after.visible_count)
  claim result == percent_of(2 * kept, before.visible_count + after.visible_count)

  share_kept(kept, before.visible_count, after.visible_count)
}

pub fn share_kept(kept: Int, old_visible: Size, new_visible: Size) -> Percent {
  require 0 <= kept <= min(old_visible, new_visible)
  claim result == percent_of(2 * kept, old_visible + new_visible)

  visible = old_visible + new_visible
  if visible == 0 { 100 } else { Int(200 * u64(kept) / u64(visible)) }
}

pub fn total_visible(lines: [ScannedLine]) -> Size {
  claim result == visible_in(characters_in(lines))

  var total: Size = 0
  for line in lines {
    total = Size.of(total + line.visible_count) else limits.too_large()
  }

  total
}

inline fn one_to_one(kind: PairingKind, row: Size, column: Size, percent: Percent) -> Pairing {
  Pairing {
    kind,
    removed: LineRange { start: row, end: row + 1 },
    added: LineRange { start: column, end: column + 1 },
    similarity: percent,
  }
}

fn kind_of(found: Reflow) -> PairingKind {
  if found.removed_count == 1 {
    :split
  } else if found.added_count == 1 {
    :joined
  } else {
    :rewrapped
  }
}
