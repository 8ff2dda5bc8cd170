// Decides which old lines became which new ones.

part distant, reworked, proofs/pairing

import ./align { Choices, Offer, gain_of }
import ./chains
import ./characters { only_breaks_differ, percent_of, visible_in }
import ./corridor { Corridor, Reach }
import ./edits
import ./landmarks
import ./limits
import ./reflow { Reflow }
import ./rework
import ./routes
import ./runs
import ./scan { Block, ScannedLine, characters_in }
import ./sides { Side }

pub type Percent = Int where 0 <= it <= 100

// The lines from `start` up to but not including `end`, counting from 0.
pub data LineRange { start: Size, end: Size } where start < end

pub fn LineRange.size(self) -> Int { @end - @start }

// Returns the position of the range's line number `offset`, if it has that many.
pub fn LineRange.get(self, offset: Size) -> Size? {
  if offset < @size() { @start + offset } else { none }
}

// The first two pair one line with one. The next three only move line breaks: one line became
// several, several became one, or several became several. Reworked lines were both broken
// differently and edited.
pub type PairingKind = unchanged | edited | split | joined | rewrapped | reworked

// Says that some removed lines became some added ones.
pub data Pairing { kind: PairingKind, removed: LineRange, added: LineRange, similarity: Percent }

// A block to pair, and the settings that stay the same all through one call.
pub data Job { block: Block, threshold: Percent, reach: Reach }

pub fn Job.tries_every_pair(self) -> Bool { min(@block.removed.size, @block.added.size) <= @reach }

// Each pairing is wholly above every later one, on both sides.
pub spec fn never_cross(pairings: [Pairing]) -> Bool {
  every later in 0..pairings.size {
    every earlier in 0..later {
      pairings[earlier].removed.end <= pairings[later].removed.start
        and pairings[earlier].added.end <= pairings[later].added.start
    }
  }
}

// These two lines are in no pairing, and could be paired without crossing one.
pub spec fn has_room_for(pairings: [Pairing], row: Int, column: Int) -> Bool {
  every each in pairings {
    (each.removed.end <= row and each.added.end <= column)
      or (row < each.removed.start and column < each.added.start)
  }
}

// The kind fits how many lines there are on each side.
pub spec fn has_fitting_kind(pairing: Pairing) -> Bool {
  (old_count, new_count) =
    (pairing.removed.end - pairing.removed.start, pairing.added.end - pairing.added.start)
  match pairing.kind {
    :unchanged | :edited => old_count == 1 and new_count == 1
    :split => old_count == 1 and new_count > 1
    :joined => old_count > 1 and new_count == 1
    :rewrapped => old_count > 1 and new_count > 1
    :reworked => old_count <= 20 and new_count <= 20 and old_count + new_count > 2
  }
}

// The pairing is of lines that exist, and says truly what happened to them.
pub spec fn describes(pairing: Pairing, job: Job) -> Bool {
  opaque
  Block { removed, added, .. } = job.block
  if pairing.removed.end > removed.size or pairing.added.end > added.size { return false }
  if not has_fitting_kind(pairing) { return false }

  before = removed[pairing.removed.start..pairing.removed.end]
  after = added[pairing.added.start..pairing.added.end]
  match pairing.kind {
    :unchanged => before[0].text == after[0].text and pairing.similarity == 100
    :edited => {
      before[0].text != after[0].text
        and pairing.similarity == likeness(before[0], after[0], job.reach)
    }
    :split | :joined | :rewrapped => {
      pairing.similarity == 100 and only_breaks_differ(characters_in(before), characters_in(after))
    }
    :reworked => {
      visible = visible_in(characters_in(before)) + visible_in(characters_in(after))
      rework.compare(before, after, job.reach, job.block.by_parts) is some(found)
        and pairing.similarity == percent_of(2 * found.kept, visible)
    }
  }
}

// How alike two lines are, going by what an edit of one into the other would keep.
pub spec fn likeness(before: ScannedLine, after: ScannedLine, reach: Reach) -> Int {
  opaque
  kept = max(
    0,
    min(edits.most_kept(before, after, reach), min(before.visible_count, after.visible_count)),
  )
  percent_of(2 * kept, before.visible_count + after.visible_count)
}

// The two lines are the same, or else they're alike enough.
pub spec fn can_pair(job: Job, row: Int, column: Int) -> Bool {
  before = job.block.removed.get(row) else return false
  after = job.block.added.get(column) else return false
  before.text == after.text or likeness(before, after, job.reach) >= job.threshold
}

// No two lines that can be paired are left apart when there's room to pair them. It says nothing of
// two lines that are too large to compare.
pub spec fn misses_no_pair(pairings: [Pairing], job: Job) -> Bool {
  opaque
  every row in 0..job.block.removed.size {
    every column in 0..job.block.added.size {
      if choices_at(job, row, column) returns _ {
        not (has_room_for(pairings, row, column) and can_pair(job, row, column))
      }
    }
  }
}

// No line is left apart from its copy when there's room to pair them.
pub spec fn misses_no_copy(pairings: [Pairing], job: Job) -> Bool {
  every row, before in job.block.removed {
    every column, after in job.block.added {
      before.text != after.text or not has_room_for(pairings, row, column)
    }
  }
}

// The visible characters that a pairing keeps on each side, times its similarity, and a small
// bonus.
pub spec fn worth_of_one(pairing: Pairing, job: Job) -> Int {
  opaque
  Block { removed, added, .. } = job.block
  if pairing.removed.end > removed.size or pairing.added.end > added.size { return 0 }

  before = removed[pairing.removed.start..pairing.removed.end]
  after = added[pairing.added.start..pairing.added.end]
  kept = match pairing.kind {
    :unchanged | :split | :joined | :rewrapped => visible_in(characters_in(before))
    :edited => edits.kept_if_compared(before[0], after[0], job.reach)
    :reworked => rework.compare(before, after, job.reach, job.block.by_parts)?.kept else 0
  }

  kept * pairing.similarity + if pairing.kind is :unchanged { 2 } else { 1 }
}

pub spec fn worth_of_all(pairings: [Pairing], job: Job) -> Int {
  pairings.sum(each => worth_of_one(each, job))
}

// It pairs a line with the one of the same number, or with its only copy, and they're alike enough.
// Two lines that are too large to compare don't count.
pub spec fn is_obvious(pairing: Pairing, job: Job) -> Bool {
  (row, column) = (pairing.removed.start, pairing.added.start)
  pairing.kind is :unchanged | :edited
    and row < job.block.removed.size
    and column < job.block.added.size
    and (row == column
      or landmarks.are_only_copies(
        trimmed(job.block.removed),
        row,
        trimmed(job.block.added),
        column,
      ))
    and choices_at(job, row, column) returns _
    and describes(pairing, job)
    and pairing.similarity >= job.threshold
}

// No obvious pairings that don't cross are worth more than this in total.
pub spec fn beats_obvious(worth: Int, job: Job) -> Bool {
  opaque
  every others: List<Pairing> {
    if never_cross(others) and every each in others { is_obvious(each, job) } {
      worth_of_all(others, job) <= worth
    }
  }
}

// A pairing that could be chosen, and how many visible characters it would keep on each side.
data Candidate { pairing: Pairing, kept: Size }

// Returns the pairings, in order, that are worth the most in total.
pub fn pair(job: Job, across_breaks: Bool) -> List<Pairing> {
  claim never_cross(result)
  claim across_breaks or every pairing in result { pairing.kind is not :reworked }
  claim every pairing in result {
    pairing.similarity >= job.threshold and describes(pairing, job)
  }

  // If every pair is tried, lines are only left apart for a reason.
  claim if job.tries_every_pair() { misses_no_pair(result, job) }

  claim if job.tries_every_pair() { misses_no_copy(result, job) }
  claim beats_obvious(worth_of_all(result, job), job)

  Block { removed, added, .. } = job.block
  nearby = Corridor(removed.size, added.size, job.reach, () => lines_sharing_tokens(removed, added))
  var best = choose(job, nearby, [])
  if not job.tries_every_pair() {
    best = improved(best, job)
  } else {
    proof full_beats_obvious(best.worth, nearby, job)
  }

  if not across_breaks { return take best.pairings }

  (before, after) = (Side(removed), Side(added))
  for route in routes.routes_through(before, after, rework.widened(job.reach)) {
    invariant never_cross(best.pairings), best.worth == worth_of_all(best.pairings, job)
    invariant beats_obvious(best.worth, job)
    invariant every pairing in best.pairings {
      pairing.similarity >= job.threshold and describes(pairing, job)
    }

    invariant if job.tries_every_pair() {
      misses_no_pair(best.pairings, job) and misses_no_copy(best.pairings, job)
    }

    search = runs.Search(before, after, route.tokens, rework.widened(job.reach))
    reworked = find_reworked(job, route.lines, search)
    if reworked.is_empty() { continue }

    chosen = choose(job, route.lines, reworked)
    has_reworked = chosen.pairings.any(each => each.kind is :reworked)
    if has_reworked and chosen.worth > best.worth { best = chosen }
  }

  take best.pairings
}

// There's a step for each pairing, and `worth` is their total gain.
data Chosen { pairings: List<Pairing>, steps: List<align.Step>, worth: Int }

// Chooses among the `reworked` candidates, which are in order, and all those of other kinds.
fn choose(job: Job, nearby: Corridor, reworked: [Candidate]) -> Chosen {
  require nearby.windows.size == job.block.removed.size, nearby.columns == job.block.added.size
  proved require if job.tries_every_pair() { nearby.is_full() }
  proved require are_reworked(reworked, job)
  claim never_cross(result.pairings), result.worth == worth_of_all(result.pairings, job)
  claim is_best_in(nearby, result.worth, job)
  claim if reworked.is_empty() { result.is_plainly_chosen(job) }
  claim every pairing in result.pairings {
    pairing.similarity >= job.threshold and describes(pairing, job)
  }

  // If every pair is tried, lines are only left apart for a reason.
  claim if job.tries_every_pair() { misses_no_pair(result.pairings, job) }

  claim if job.tries_every_pair() { misses_no_copy(result.pairings, job) }

  Block { removed, added, .. } = job.block
  steps = align.best_steps(nearby, :any_size, (row, column) => {
    Choices { ..choices_at(job, row, column), others: listed_offers(reworked, row, column) }
  })

  spec offers = range_list(0, nearby.windows.size).map(row => {
    range_list(0, nearby.columns).map(column => {
      Choices { ..choices_at(job, row, column), others: listed_offers(reworked, row, column) }
    })
  })

  prove every row in 0..removed.size {
    every column in 0..added.size {
      if choices_at(job, row, column) returns _ {
        if can_pair(job, row, column) { is_single(align.choices_in(offers, row, column).single) }
      }
    }
  } by {
    // The search for this is slow without these steps.
    if choices_at(job, row, column) returns found {
      prove align.choices_in(offers, row, column).single == found.single
      prove if can_pair(job, row, column) { is_single(found.single) }
    }
  }

  prove every row, before in removed {
    every column, after in added {
      if before.text == after.text { is_single(align.choices_in(offers, row, column).single) }
    }
  }

  prove every step in steps { has_candidate(step, job, reworked) } by {
    prove align.choices_in(offers, step.row, step.column).has(step.offer)
    cases step.offer.rows == 1 and step.offer.columns == 1
  }

  pairings = pairings_at(steps, job, reworked)
  prove every row in 0..removed.size {
    every column in 0..added.size {
      if nearby.has(row, column) and is_single(align.choices_in(offers, row, column).single) {
        not has_room_for(pairings, row, column)
      }
    }
  } by {
    leaves_no_room(pairings, steps, nearby, offers, row, column)
  }

  prove every others: List<align.Step> {
    if is_chain_in(nearby, others, job) { gain_of(others) <= gain_of(steps) }
  } by {
    prove every step in others { align.is_offered(step, nearby.windows, offers) }
    align.no_series_is_better(others, nearby, offers, 0, 0)
  }

  prove every step in steps {
    if reworked.is_empty() { is_offered(step, job) }
  } by {
    prove fits_in(job, step.row, step.column, step.offer)
    prove choices_at(job, step.row, step.column) returns _
    prove choices_at(job, step.row, step.column).has(step.offer)
  }

  prove pairings.map(each => worth_of_one(each, job)) == steps.map(step => step.offer.gain)
  proof unfold misses_no_pair(pairings, job)
  Chosen { pairings, worth: worth_of(steps), steps }
}

fn worth_of(steps: [align.Step]) -> Int {
  claim result == gain_of(steps)

  var total = 0
  for step in steps {
    total = total.checked_add(step.offer.gain) else limits.too_large()
  }

  total
}

fn pairings_at(steps: [align.Step], job: Job, reworked: [Candidate]) -> List<Pairing> {
  proved require are_reworked(reworked, job)
  proved require every step in steps { has_candidate(step, job, reworked) }
  claim result.size == steps.size, every at, pairing in result { covers_step(pairing, steps[at]) }
  claim every at, pairing in result { worth_of_one(pairing, job) == steps[at].offer.gain }
  claim if reworked.is_empty() {
    every pairing in result { pairing.kind is not :reworked }
  }

  claim every pairing in result {
    pairing.similarity >= job.threshold and describes(pairing, job)
  }

  steps.map(step => (candidate_of(step, job, reworked) else never).pairing)
}

// Returns the share of both lines' visible characters that's kept, if each keeps `kept` of them.
pub fn similarity(kept: Int, before: ScannedLine, after: ScannedLine) -> Percent {
  require 0 <= kept <= min(before.visible_count, after.visible_count)
  claim result == percent_of(2 * kept, before.visible_count + after.visible_count)

  share_kept(kept, before.visible_count, after.visible_count)
}

fn share_kept(kept: Int, old_visible: Size, new_visible: Size) -> Percent {
  require 0 <= kept <= min(old_visible, new_visible)
  claim result == percent_of(2 * kept, old_visible + new_visible)

  visible = old_visible + new_visible
  if visible == 0 { 100 } else { Int(200 * u64(kept) / u64(visible)) }
}

// Runs a quick diff on all the tokens of the block, and returns the lines of each one that it
// keeps.
fn lines_sharing_tokens(removed: [ScannedLine], added: [ScannedLine]) -> List<(Size, Size)> {
  claim corridor.are_anchors(result, removed.size, added.size)

  old_lines = line_of_each_token(removed)
  new_lines = line_of_each_token(added)
  shared = corridor.equal_items(
    removed.flat_map(line => line.token_ids),
    added.flat_map(line => line.token_ids),
  )
  shared.map(((i, j)) => (old_lines[i], new_lines[j]))
}

fn line_of_each_token(lines: [ScannedLine]) -> List<Size> {
  claim result.size == lines.flat_map(line => line.token_ids).size
  claim every at in result { at < lines.size }
  claim every later in 0..result.size {
    every earlier in 0..later { result[earlier] <= result[later] }
  }

  var positions = List<Size>()
  for at, line in lines { positions.grow_by(line.tokens.size, at) }
  positions
}

// Two lines may be both an edit and the start of a reflow. Which is better depends on what else the
// reflow's other lines could be paired with.
fn choices_at(job: Job, row: Size, column: Size) -> Choices {
  require row < job.block.removed.size, column < job.block.added.size

  Choices {
    single: single_at(job, row, column).map(candidate => candidate.offer()),
    longer: reflow_at(job, row, column).map(candidate => candidate.offer()),
  }
}

// Returns the candidate whose offer the step took.
fn candidate_of(step: align.Step, job: Job, reworked: [Candidate]) -> Candidate? {
  require step.row < job.block.removed.size, step.column < job.block.added.size
  claim if are_reworked(reworked, job) and result is some(found) {
    found.pairing.similarity >= job.threshold
      and describes(found.pairing, job)
      and has_true_gain(found, job)
  }

  claim if reworked.is_empty() and result is some(found) { found.pairing.kind is not :reworked }

  if step.offer.rows == 1 and step.offer.columns == 1 {
    single_at(job, step.row, step.column)
  } else if listed_at(reworked, step.row, step.column) is some(found)
      and found.offer() == step.offer {
    found
  } else {
    reflow_at(job, step.row, step.column)
  }
}

// Pairs one old line with one new one, if they're alike enough.
fn single_at(job: Job, row: Size, column: Size) -> Candidate? {
  require row < job.block.removed.size, column < job.block.added.size
  claim if result is some(found) {
    found.pairing.removed.start == row
      and found.pairing.added.start == column
      and found.pairing.similarity >= job.threshold
      and found.pairing.kind is :unchanged | :edited
      and has_fitting_kind(found.pairing)
      and describes(found.pairing, job)
      and has_true_gain(found, job)
  }

  claim if can_pair(job, row, column) { result is not none }

  (before, after) = (job.block.removed[row], job.block.added[column])
  if before.text == after.text {
    return Candidate {
      pairing: one_to_one(:unchanged, row, column, 100),
      kept: before.visible_count,
    }
  }

  // Lines of very different sizes can't be alike, and would be slow to compare. Even if the
  // threshold lets them through, a pair that's 0% alike is worth the same whatever it keeps.
  at_most = similarity(min(before.visible_count, after.visible_count), before, after)
  if at_most < job.threshold { return none }

  kept = if at_most == 0 { 0 } else { edits.kept_count(before, after, job.reach) }
  percent = similarity(kept, before, after)
  prove percent == likeness(before, after, job.reach)  // The shortcut doesn't change the answer.
  if percent < job.threshold { return none }

  Candidate { pairing: one_to_one(:edited, row, column, percent), kept }
}

// Pairs the lines of the split, join or rewrap that starts at these two, if there is one.
fn reflow_at(job: Job, row: Size, column: Size) -> Candidate? {
  require row < job.block.removed.size, column < job.block.added.size
  claim if result is some(found) {
    found.pairing.removed.start == row
      and found.pairing.added.start == column
      and found.pairing.similarity == 100
      and found.pairing.kind is :split | :joined | :rewrapped
      and has_fitting_kind(found.pairing)
      and describes(found.pairing, job)
      and has_true_gain(found, job)
  }

  Block { removed, added, .. } = job.block
  if removed[row].text == added[column].text { return none }

  found = try reflow.at_start(
    removed[row..],
    added[column..],
    job.block.removed_sums.from_line(row),
    job.block.added_sums.from_line(column),
  )
  pairing = Pairing {
    kind: kind_of(found),
    removed: LineRange { start: row, end: row + found.removed_count },
    added: LineRange { start: column, end: column + found.added_count },
    similarity: 100,
  }

  Candidate { pairing, kept: total_visible(removed[row..pairing.removed.end]) }
}

fn total_visible(lines: [ScannedLine]) -> Size {
  claim result == visible_in(characters_in(lines))

  var total: Size = 0
  for line in lines {
    proof scan.counts_visible(line)
    total = Size.of(total + line.visible_count) else limits.too_large()
  }

  total
}

inline fn one_to_one(kind: PairingKind, row: Size, column: Size, percent: Percent) -> Pairing {
  Pairing {
    kind,
    removed: LineRange { start: row, end: row + 1 },
    added: LineRange { start: column, end: column + 1 },
    similarity: percent,
  }
}

fn kind_of(found: Reflow) -> PairingKind {
  if found.removed_count == 1 {
    :split
  } else if found.added_count == 1 {
    :joined
  } else {
    :rewrapped
  }
}

// Weighing by size keeps a few braces from displacing a real edit, and weighing by similarity picks
// the closer of two lines that keep as much. The small bonus lets blank lines be paired, and favors
// an exact copy over one with other spacing.
fn Candidate.offer(self) -> Offer {
  bonus = if @pairing.kind is :unchanged { 2 } else { 1 }
  gain = @kept * @pairing.similarity + bonus
  Offer { gain, rows: @pairing.removed.size(), columns: @pairing.added.size() }
}
