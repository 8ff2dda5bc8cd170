// Shows that the marks of two lines leave the same characters plain, one gap at a time.

part of edits

// The pairs are in order, end by `old_end` and `new_end`, and are of equal, visible characters.
spec fn are_kept(
  pairs: [(Size, Size)],
  before: ScannedLine,
  after: ScannedLine,
  old_end: Int,
  new_end: Int,
) -> Bool {
  old_end <= before.characters.size
    and new_end <= after.characters.size
    and matching.are_in_order(pairs, old_end, new_end)
    and every pair in pairs {
      before.characters[pair.0] == after.characters[pair.1] and not before.is_space[pair.0]
    }
}

// The same characters are unmarked before `ends`, `kept` of which are visible. The rest are marked.
spec fn Marks.agree_before(
  self,
  before: ScannedLine,
  after: ScannedLine,
  ends: (Int, Int),
  kept: Int,
) -> Bool {
  plain = unmarked_before(characters_of(before.text), @before, ends.0)
  @before.size == before.characters.size
    and @after.size == after.characters.size
    and plain == unmarked_before(characters_of(after.text), @after, ends.1)
    and visible_count_of(plain) == kept
    and (every at, is_marked in @before { at < ends.0 or is_marked })
    and every at, is_marked in @after { at < ends.1 or is_marked }
}

// The two lines have the same `count` spaces at `i` and `j`.
spec fn are_same_spaces(
  before: ScannedLine,
  after: ScannedLine,
  i: Int,
  j: Int,
  count: Int,
) -> Bool {
  every at in i..i + count {
    before.is_space.get(at) == true
      and before.characters.get(at) == after.characters.get(at - i + j)
  }
}

// The first `head` and the last `tail` of a gap's marks have been cleared, and nothing else has
// changed.
spec fn has_kept_ends(
  marks: [Bool],
  earlier: [Bool],
  start: Int,
  end: Int,
  head: Int,
  tail: Int,
) -> Bool {
  marks.size == earlier.size and every at, is_marked in marks {
    is_marked == (earlier[at] and not (start <= at < start + head or end - tail <= at < end))
  }
}

proof fn later_marks_are_ignored(characters: [Character], marks: [Bool], others: [Bool], end: Int) {
  require every at in 0..end { marks.get(at) == others.get(at) }
  claim unmarked_before(characters, marks, end) == unmarked_before(characters, others, end)
}

proof fn adds_run(characters: [Character], marks: [Bool], start: Int, end: Int, is_marked: Bool) {
  require 0 <= start <= end <= characters.size,
    every at in start..end { marks.get(at) == is_marked }
  decreases end - start
  claim unmarked_before(characters, marks, end)
    == unmarked_before(characters, marks, start)
      + if is_marked { [] } else { characters[start..end] }

  if start < end { adds_run(characters, marks, start, end - 1, is_marked) }
}

proof fn adds_ends(
  characters: [Character],
  marks: [Bool],
  earlier: [Bool],
  start: Int,
  end: Int,
  head: Size,
  tail: Size,
) {
  require 0 <= start, start + head + tail <= end <= characters.size, marks.size == characters.size
  require has_kept_ends(marks, earlier, start, end, head, tail),
    every at, is_marked in earlier { at < start or is_marked }
  claim unmarked_before(characters, marks, end)
    == unmarked_before(characters, earlier, start)
      + characters[start..start + head]
      + characters[end - tail..end]

  adds_run(characters, marks, start, start + head, false)
  adds_run(characters, marks, start + head, end - tail, true)
  adds_run(characters, marks, end - tail, end, false)
}

proof fn same_spaces_are_equal(
  before: ScannedLine,
  after: ScannedLine,
  i: Int,
  j: Int,
  count: Size,
) {
  require 0 <= i <= before.characters.size - count, 0 <= j <= after.characters.size - count
  require scan.are_comparable(before, after), are_same_spaces(before, after, i, j, count)
  claim characters_of(before.text)[i..i + count] == characters_of(after.text)[j..j + count]
  claim visible_count_of(characters_of(before.text)[i..i + count]) == 0

  prove every at in i..i + count {
    before.characters[at] == after.characters[at - i + j] and before.is_space[at]
  }
}

proof fn keeps_spaces(
  earlier: Marks,
  marks: Marks,
  before: ScannedLine,
  after: ScannedLine,
  starts: (Int, Int),
  ends: (Int, Int),
  head: Size,
  tail: Size,
  kept: Int,
) {
  require 0 <= starts.0, starts.0 + head + tail <= ends.0 <= before.characters.size
  require 0 <= starts.1, starts.1 + head + tail <= ends.1 <= after.characters.size
  require scan.are_comparable(before, after), earlier.agree_before(before, after, starts, kept)
  require are_same_spaces(before, after, starts.0, starts.1, head)
  require are_same_spaces(before, after, ends.0 - tail, ends.1 - tail, tail)
  require has_kept_ends(marks.before, earlier.before, starts.0, ends.0, head, tail)
  require has_kept_ends(marks.after, earlier.after, starts.1, ends.1, head, tail)
  claim marks.agree_before(before, after, ends, kept)

  adds_ends(characters_of(before.text), marks.before, earlier.before, starts.0, ends.0, head, tail)
  adds_ends(characters_of(after.text), marks.after, earlier.after, starts.1, ends.1, head, tail)
  same_spaces_are_equal(before, after, starts.0, starts.1, head)
  same_spaces_are_equal(before, after, ends.0 - tail, ends.1 - tail, tail)
}

proof fn keeps_character(
  earlier: Marks,
  marks: Marks,
  before: ScannedLine,
  after: ScannedLine,
  i: Size,
  j: Size,
  kept: Int,
) {
  require i < before.characters.size, j < after.characters.size, scan.are_comparable(before, after)
  require before.characters[i] == after.characters[j], not before.is_space[i]
  require earlier.agree_before(before, after, (i, j), kept)
  require marks.before == earlier.before.with_item_at(i, false),
    marks.after == earlier.after.with_item_at(j, false)
  claim marks.agree_before(before, after, (i + 1, j + 1), kept + 1)

  later_marks_are_ignored(characters_of(before.text), marks.before, earlier.before, i)
  later_marks_are_ignored(characters_of(after.text), marks.after, earlier.after, j)
}

// How much is kept

spec fn character_gains(old_word: [Id], new_word: [Id]) -> Gains {
  range_list(0, old_word.size)
    .map(x => range_list(0, new_word.size).map(y => Int(old_word[x] == new_word[y])))
}

spec fn word_gains(before: ScannedLine, after: ScannedLine, reach: Reach) -> Gains {
  range_list(0, before.words.size).map(i => {
    range_list(0, after.words.size).map(j => kept_in_word(before, i, after, j, reach))
  })
}

spec fn most_shared(old_word: [Id], new_word: [Id], reach: Reach) -> Int {
  Search(old_word, new_word, reach).best_gain(character_gains(old_word, new_word))
}

// All of an equal word is kept. Of another, it's either nothing or all that the two share.
spec fn is_kept_in_word(
  kept: Int,
  before: ScannedLine,
  i: Size,
  after: ScannedLine,
  j: Size,
  reach: Reach,
) -> Bool {
  if i >= before.words.size or j >= after.words.size { return false }
  (old_word, new_word) = (before.word_characters(i), after.word_characters(j))
  if kept < 0 or kept > min(old_word.size, new_word.size) { return false }
  if before.word_ids[i] == after.word_ids[j] { return kept == old_word.size }
  kept == 0 or kept == most_shared(old_word, new_word, reach)
}

// What's kept of a word depends only on its characters, and not on where it is in its line.
proof fn keeps_alike(
  before: ScannedLine,
  i: Size,
  k: Size,
  after: ScannedLine,
  j: Size,
  l: Size,
  reach: Reach,
) {
  require scan.are_comparable(before, after)
  require max(i, k) < before.words.size, max(j, l) < after.words.size
  claim if before.word_ids[i] == before.word_ids[k] and after.word_ids[j] == after.word_ids[l] {
    kept_in_word(before, i, after, j, reach) == kept_in_word(before, k, after, l, reach)
  }

  if before.word_ids[i] == before.word_ids[k] and after.word_ids[j] == after.word_ids[l] {
    prove before.word_characters(i) == before.word_characters(k)
    prove after.word_characters(j) == after.word_characters(l)
    prove before.words[i].letters == before.words[k].letters
    prove after.words[j].letters == after.words[l].letters
  }
}

proof fn shared_fits(search: Search, old_word: [Id], new_word: [Id]) {
  require search.rows == old_word.size, search.columns == new_word.size
  claim 0
    <= search.best_gain(character_gains(old_word, new_word))
    <= min(old_word.size, new_word.size)

  matching.best_is_at_most(
    search,
    character_gains(old_word, new_word),
    old_word.map(_ => 1),
    new_word.map(_ => 1),
  )
}

proof fn kept_is_visible(search: Search, gains: Gains, before: ScannedLine, after: ScannedLine) {
  require search.rows == before.words.size, search.columns == after.words.size
  require every i, old_word in before.words {
    every j, new_word in after.words {
      0
        <= matching.gain_in(gains, i, j)
        <= min(old_word.end - old_word.start, new_word.end - new_word.start)
    }
  }

  claim 0 <= search.best_gain(gains) <= min(before.visible_count, after.visible_count)

  matching.best_is_at_most(
    search,
    gains,
    before.words.map(word => word.end - word.start),
    after.words.map(word => word.end - word.start),
  )
}
