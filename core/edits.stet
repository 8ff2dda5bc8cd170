// Compares one old line with one new one, word by word, and narrows small changes to characters.

import ./corridor { Reach }
import ./matching
import ./scan { Id, ScannedLine, Word }

// Whether each character of the old line and of the new one has changed.
pub data Marks { before: List<Bool>, after: List<Bool> }

// Marks as few visible characters as it can.
pub fn mark_changes(before: ScannedLine, after: ScannedLine, reach: Reach) -> Marks {
  var marks = Marks {
    before: List.filled(before.characters.size, true),
    after: List.filled(after.characters.size, true),
  }

  var gap_starts = (0, 0)
  for (i, j) in kept_characters(before, after, reach) {
    marks.keep_spaces(before, after, gap_starts, (i, j))
    marks.keep(i, j)
    gap_starts = (i + 1, j + 1)
  }

  marks.keep_spaces(before, after, gap_starts, (before.characters.size, after.characters.size))
  marks
}

// Returns how many visible characters of each line `mark_changes` leaves unmarked.
pub fn kept_count(before: ScannedLine, after: ScannedLine, reach: Reach) -> Int {
  matching.best_total(
    before.word_ids,
    after.word_ids,
    reach,
    (i, j) => kept_in_word(before, i, after, j, reach),
  )
}

// Returns the positions in both lines of each visible character that's kept.
fn kept_characters(before: ScannedLine, after: ScannedLine, reach: Reach) -> List<(Size, Size)> {
  word_pairs = matching.best_pairs(before.word_ids, after.word_ids, reach, (i, j) => {
    kept_in_word(before, i, after, j, reach)
  })

  var kept = List<(Size, Size)>()
  for (i, j) in word_pairs {
    old_word = before.word_characters(i)
    new_word = after.word_characters(j)
    pairs =
      matching.best_pairs(old_word, new_word, reach, (x, y) => Int(old_word[x] == new_word[y]))
    for (x, y) in pairs {
      kept.push((before.words[i].start + x, after.words[j].start + y))
    }
  }

  kept
}

// Returns how many characters are kept if word `i` of the old line became word `j` of the new one.
inline fn kept_in_word(
  before: ScannedLine,
  i: Size,
  after: ScannedLine,
  j: Size,
  reach: Reach,
) -> Int {
  if not may_be_small_change(before.words[i], after.words[j]) { return 0 }
  if before.word_ids[i] == after.word_ids[j] { return before.words[i].size() }
  kept_by_narrowing(before.word_characters(i), after.word_characters(j), reach)
}

fn kept_by_narrowing(old_word: [Id], new_word: [Id], reach: Reach) -> Int {
  shared = matching.best_total(old_word, new_word, reach, (x, y) => Int(old_word[x] == new_word[y]))
  if is_small_change(shared, old_word.size, new_word.size) { shared } else { 0 }
}

// Rules out most pairs of words at once, since a letter that only one of them has can't be kept.
fn may_be_small_change(old_word: Word, new_word: Word) -> Bool {
  lost = (old_word.letters & ~new_word.letters).count_ones()
  gained = (new_word.letters & ~old_word.letters).count_ones()
  most_kept = min(old_word.size() - lost, new_word.size() - gained)
  is_small_change(most_kept, old_word.size(), new_word.size())
}

// A change is small if it keeps two thirds of the two words' characters. With fewer, the letters in
// common tend to be chance ones, and the word is easier to read highlighted whole.
fn is_small_change(kept: Int, old_size: Int, new_size: Int) -> Bool {
  3 * (2 * kept) >= 2 * (old_size + new_size)
}

fn Marks.keep(edit self, i: Size, j: Size) {
  @before[i] = false
  @after[j] = false
}

// Keeps the spaces that both lines have at either end of a gap between kept characters. Those in
// the middle stay marked, so that a changed phrase is one highlight.
fn Marks.keep_spaces(
  edit self,
  before: ScannedLine,
  after: ScannedLine,
  starts: (Int, Int),
  ends: (Int, Int),
) {
  room = min(ends.0 - starts.0, ends.1 - starts.1)
  var head = 0
  while head < room and is_same_space(before, starts.0 + head, after, starts.1 + head) {
    @keep(starts.0 + head, starts.1 + head)
    head += 1
  }

  for back in 1..=room - head {
    if not is_same_space(before, ends.0 - back, after, ends.1 - back) { break }
    @keep(ends.0 - back, ends.1 - back)
  }
}

fn is_same_space(before: ScannedLine, i: Size, after: ScannedLine, j: Size) -> Bool {
  before.is_space[i] and before.characters[i] == after.characters[j]
}
