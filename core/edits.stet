// Compares one old line with one new one, token by token, and narrows small changes to characters.

part proofs/edits

import ./characters { Character, characters_of, unmarked, unmarked_before, visible_count_of }
import ./corridor { Reach }
import ./matching { Gains, Layout }
import ./overlap
import ./scan { Id, ScannedLine, Token }

// Whether each character of the old line and of the new one has changed.
pub data Marks { before: List<Bool>, after: List<Bool> }

// How many visible characters of each line are left unmarked.
pub spec fn most_kept(before: ScannedLine, after: ScannedLine, reach: Reach) -> Int {
  Layout(before.token_ids, after.token_ids, reach).best_gain(token_gains(before, after, reach))
}

// The same, or 0 if the lines are too large to compare.
pub spec fn kept_if_compared(before: ScannedLine, after: ScannedLine, reach: Reach) -> Int {
  is_compared = scan.are_comparable(before, after) and kept_count(before, after, reach) returns _
  if is_compared { kept_count(before, after, reach) } else { 0 }
}

// Marks as few visible characters as it can.
pub fn mark_changes(before: ScannedLine, after: ScannedLine, reach: Reach) -> Marks {
  proved require scan.are_comparable(before, after)
  claim result.before.size == before.characters.size, result.after.size == after.characters.size
  claim unmarked(characters_of(before.text), result.before)
    == unmarked(characters_of(after.text), result.after)
  claim visible_count_of(unmarked(characters_of(before.text), result.before))
    == most_kept(before, after, reach)

  var marks = Marks {
    before: List.filled(before.characters.size, true),
    after: List.filled(after.characters.size, true),
  }

  var gap_starts = (0, 0)
  kept = kept_characters(before, after, reach)
  for done, (i, j) in kept {
    invariant gap_starts
      == if done == 0 { (0, 0) } else { (kept[done - 1].0 + 1, kept[done - 1].1 + 1) }
    invariant marks.agree_before(before, after, gap_starts, done)

    marks.keep_spaces(before, after, gap_starts, (i, j))
    spec gap_kept = marks
    marks.keep(i, j)
    proof keeps_character(gap_kept, marks, before, after, i, j, done)
    gap_starts = (i + 1, j + 1)
  }

  marks.keep_spaces(before, after, gap_starts, (before.characters.size, after.characters.size))
  marks
}

// Returns how many visible characters of each line `mark_changes` leaves unmarked.
pub fn kept_count(before: ScannedLine, after: ScannedLine, reach: Reach) -> Int {
  proved require scan.are_comparable(before, after)
  claim result == most_kept(before, after, reach)
  claim 0 <= result <= min(before.visible_count, after.visible_count)

  kept = matching.best_total(
    before.token_ids,
    after.token_ids,
    reach,
    (i, j) => kept_in_token(before, i, after, j, reach),
  )

  proof kept_is_visible(
    Layout(before.token_ids, after.token_ids, reach),
    token_gains(before, after, reach),
    before,
    after,
  )
  kept
}

// Returns the positions in both lines of each visible character that's kept.
pub fn kept_characters(
  before: ScannedLine,
  after: ScannedLine,
  reach: Reach,
) -> List<(Size, Size)> {
  proved require scan.are_comparable(before, after)
  claim are_kept(result, before, after, before.characters.size, after.characters.size)
  claim result.size == most_kept(before, after, reach)

  spec gains = token_gains(before, after, reach)

  // Without this step, the proof needs a long search.
  prove every i in 0..before.tokens.size {
    every j in 0..after.tokens.size {
      every k in 0..before.tokens.size {
        every l in 0..after.tokens.size {
          if before.token_ids[i] == before.token_ids[k]
              and after.token_ids[j] == after.token_ids[l] {
            matching.gain_in(gains, i, j) == matching.gain_in(gains, k, l)
          }
        }
      }
    }
  } by {
    keeps_alike(before, i, k, after, j, l, reach)
  }

  token_pairs = matching.best_pairs(before.token_ids, after.token_ids, reach, (i, j) => {
    kept_in_token(before, i, after, j, reach)
  })

  var kept = List<(Size, Size)>()
  for done, (i, j) in token_pairs {
    invariant if done == 0 {
      kept.is_empty()
    } else {
      are_kept(
        kept,
        before,
        after,
        before.tokens[token_pairs[done - 1].0].end,
        after.tokens[token_pairs[done - 1].1].end,
      )
    }

    invariant kept.size == matching.gains_of(token_pairs, gains)[..done].sum()

    (old_start, new_start) = (before.tokens[i].start, after.tokens[j].start)
    shared = shared_characters(before.token_characters(i), after.token_characters(j), reach)
    prove matching.gain_in(gains, i, j) == kept_in_token(before, i, after, j, reach)
    prove is_kept_in_token(matching.gain_in(gains, i, j), before, i, after, j, reach)
    prove shared.size == matching.gain_in(gains, i, j)
    spec size_before = kept.size
    for at, (x, y) in shared {
      invariant kept.size == size_before + at
      invariant if at == 0 {
        are_kept(kept, before, after, old_start, new_start)
      } else {
        are_kept(
          kept,
          before,
          after,
          old_start + shared[at - 1].0 + 1,
          new_start + shared[at - 1].1 + 1,
        )
      }

      kept.push((old_start + x, new_start + y))
    }
  }

  kept
}

// Returns the positions of the characters that two tokens have in common.
fn shared_characters(old_token: [Id], new_token: [Id], reach: Reach) -> List<(Size, Size)> {
  claim matching.are_in_order(result, old_token.size, new_token.size)
  claim every pair in result { old_token[pair.0] == new_token[pair.1] }
  claim result.size == most_shared(old_token, new_token, reach)
  claim if old_token == new_token { result.size == old_token.size }

  pairs =
    matching.best_pairs(old_token, new_token, reach, (x, y) => Int(old_token[x] == new_token[y]))
  prove matching.gains_of(pairs, character_gains(old_token, new_token)).sum() == pairs.size
  pairs
}

// Returns how many characters are kept if token `i` of the old line became token `j` of the new
// one.
pub inline fn kept_in_token(
  before: ScannedLine,
  i: Size,
  after: ScannedLine,
  j: Size,
  reach: Reach,
) -> Int {
  require i < before.tokens.size, j < after.tokens.size
  claim if scan.have_same_tokens(before, after) {
    is_kept_in_token(result, before, i, after, j, reach)
  }

  if not may_be_small_change(before.tokens[i], after.tokens[j]) { return 0 }
  if before.token_ids[i] == after.token_ids[j] { return before.tokens[i].size() }
  kept_by_narrowing(before.token_characters(i), after.token_characters(j), reach)
}

fn kept_by_narrowing(old_token: [Id], new_token: [Id], reach: Reach) -> Int {
  claim result == 0 or result == most_shared(old_token, new_token, reach)
  claim 0 <= result <= min(old_token.size, new_token.size)

  // Long numbers and hashes have all the same letters, so it's their order that rules them out.
  if not is_small_change(overlap.at_most(old_token, new_token), old_token.size, new_token.size) {
    return 0
  }

  shared =
    matching.best_total(old_token, new_token, reach, (x, y) => Int(old_token[x] == new_token[y]))
  proof shared_fits(Layout(old_token, new_token, reach), old_token, new_token)
  if is_small_change(shared, old_token.size, new_token.size) { shared } else { 0 }
}

// Rules out most pairs of tokens at once, since a letter that only one of them has can't be kept.
fn may_be_small_change(old_token: Token, new_token: Token) -> Bool {
  lost = (old_token.letters & ~new_token.letters).count_ones()
  gained = (new_token.letters & ~old_token.letters).count_ones()
  most_kept = min(old_token.size() - lost, new_token.size() - gained)
  is_small_change(most_kept, old_token.size(), new_token.size())
}

// A change is small if it keeps two thirds of the two tokens' characters. With fewer, the letters
// in common tend to be chance ones, and the token is easier to read highlighted whole.
inline fn is_small_change(kept: Int, old_size: Int, new_size: Int) -> Bool {
  3 * (2 * kept) >= 2 * (old_size + new_size)
}

fn Marks.keep(edit self, i: Size, j: Size) {
  require i < @before.size, j < @after.size

  @before[i] = false
  @after[j] = false
}

// Keeps the spaces that both lines have at either end of a gap between kept characters. Those in
// the middle stay marked, so that a changed phrase is one highlight.
fn Marks.keep_spaces(
  edit self,
  before: ScannedLine,
  after: ScannedLine,
  starts: (Int, Int),
  ends: (Int, Int),
) {
  spec kept = visible_count_of(unmarked_before(characters_of(before.text), old @before, starts.0))

  proved require 0 <= starts.0 <= ends.0 <= before.characters.size,
    0 <= starts.1 <= ends.1 <= after.characters.size
  proved require scan.are_comparable(before, after), @agree_before(before, after, starts, kept)
  claim @agree_before(before, after, ends, kept)

  room = min(ends.0 - starts.0, ends.1 - starts.1)
  var head = 0, tail = 0
  while head < room and is_same_space(before, starts.0 + head, after, starts.1 + head) {
    // The gap's first `head` characters are the same spaces in both lines, and only they are kept.
    invariant 0 <= head <= room, are_same_spaces(before, after, starts.0, starts.1, head)
    invariant has_kept_ends(@before, old @before, starts.0, ends.0, head, 0)
    invariant has_kept_ends(@after, old @after, starts.1, ends.1, head, 0)

    @keep(starts.0 + head, starts.1 + head)
    head += 1
  }

  while head + tail < room and is_same_space(before, ends.0 - 1 - tail, after, ends.1 - 1 - tail) {
    // So are its last `tail`, which never overlap those.
    invariant 0 <= tail <= room - head,
      are_same_spaces(before, after, ends.0 - tail, ends.1 - tail, tail)
    invariant has_kept_ends(@before, old @before, starts.0, ends.0, head, tail)
    invariant has_kept_ends(@after, old @after, starts.1, ends.1, head, tail)

    tail += 1
    @keep(ends.0 - tail, ends.1 - tail)
  }

  proof keeps_spaces(old self, self, before, after, starts, ends, head, tail, kept)
}

fn is_same_space(before: ScannedLine, i: Size, after: ScannedLine, j: Size) -> Bool {
  require i < before.characters.size, j < after.characters.size

  before.is_space[i] and before.characters[i] == after.characters[j]
}
