// Shows that the marks of two lines leave the same characters plain, one gap at a time.

part of edits

// The pairs are in order, end by `old_end` and `new_end`, and are of equal, visible characters.
spec fn are_kept(
  pairs: [(Size, Size)],
  before: ScannedLine,
  after: ScannedLine,
  old_end: Int,
  new_end: Int,
) -> Bool {
  old_end <= before.characters.size
    and new_end <= after.characters.size
    and matching.are_in_order(pairs, old_end, new_end)
    and every pair in pairs {
      before.characters[pair.0] == after.characters[pair.1] and not before.is_space[pair.0]
    }
}

// The same characters are unmarked before `ends`, `kept` of which are visible. The rest are marked.
spec fn Marks.agree_before(
  self,
  before: ScannedLine,
  after: ScannedLine,
  ends: (Int, Int),
  kept: Int,
) -> Bool {
  plain = unmarked_before(characters_of(before.text), @before, ends.0)
  @before.size == before.characters.size
    and @after.size == after.characters.size
    and plain == unmarked_before(characters_of(after.text), @after, ends.1)
    and visible_count_of(plain) == kept
    and (every at, is_marked in @before { at < ends.0 or is_marked })
    and every at, is_marked in @after { at < ends.1 or is_marked }
}

// The two lines have the same `count` spaces at `i` and `j`.
spec fn are_same_spaces(
  before: ScannedLine,
  after: ScannedLine,
  i: Int,
  j: Int,
  count: Int,
) -> Bool {
  every at in i..i + count {
    before.is_space.get(at) == true
      and before.characters.get(at) == after.characters.get(at - i + j)
  }
}

// The first `head` and the last `tail` of a gap's marks have been cleared, and nothing else has
// changed.
spec fn has_kept_ends(
  marks: [Bool],
  earlier: [Bool],
  start: Int,
  end: Int,
  head: Int,
  tail: Int,
) -> Bool {
  marks.size == earlier.size and every at, is_marked in marks {
    is_marked == (earlier[at] and not (start <= at < start + head or end - tail <= at < end))
  }
}

proof fn later_marks_are_ignored(characters: [Character], marks: [Bool], others: [Bool], end: Int) {
  require every at in 0..end { marks.get(at) == others.get(at) }
  claim unmarked_before(characters, marks, end) == unmarked_before(characters, others, end)
}

proof fn adds_run(characters: [Character], marks: [Bool], start: Int, end: Int, is_marked: Bool) {
  require 0 <= start <= end <= characters.size,
    every at in start..end { marks.get(at) == is_marked }
  decreases end - start
  claim unmarked_before(characters, marks, end)
    == unmarked_before(characters, marks, start)
      + if is_marked { [] } else { characters[start..end] }

  if start < end { adds_run(characters, marks, start, end - 1, is_marked) }
}

proof fn adds_ends(
  characters: [Character],
  marks: [Bool],
  earlier: [Bool],
  start: Int,
  end: Int,
  head: Size,
  tail: Size,
) {
  require 0 <= start, start + head + tail <= end <= characters.size, marks.size == characters.size
  require has_kept_ends(marks, earlier, start, end, head, tail),
    every at, is_marked in earlier { at < start or is_marked }
  claim unmarked_before(characters, marks, end)
    == unmarked_before(characters, earlier, start)
      + characters[start..start + head]
      + characters[end - tail..end]

  adds_run(characters, marks, start, start + head, false)
  adds_run(characters, marks, start + head, end - tail, true)
  adds_run(characters, marks, end - tail, end, false)
}

proof fn same_spaces_are_equal(
  before: ScannedLine,
  after: ScannedLine,
  i: Int,
  j: Int,
  count: Size,
) {
  require 0 <= i <= before.characters.size - count, 0 <= j <= after.characters.size - count
  require scan.are_comparable(before, after), are_same_spaces(before, after, i, j, count)
  claim characters_of(before.text)[i..i + count] == characters_of(after.text)[j..j + count]
  claim visible_count_of(characters_of(before.text)[i..i + count]) == 0

  prove every at in i..i + count {
    before.characters[at] == after.characters[at - i + j] and before.is_space[at]
  }
}

proof fn keeps_spaces(
  earlier: Marks,
  marks: Marks,
  before: ScannedLine,
  after: ScannedLine,
  starts: (Int, Int),
  ends: (Int, Int),
  head: Size,
  tail: Size,
  kept: Int,
) {
  require 0 <= starts.0, starts.0 + head + tail <= ends.0 <= before.characters.size
  require 0 <= starts.1, starts.1 + head + tail <= ends.1 <= after.characters.size
  require scan.are_comparable(before, after), earlier.agree_before(before, after, starts, kept)
  require are_same_spaces(before, after, starts.0, starts.1, head)
  require are_same_spaces(before, after, ends.0 - tail, ends.1 - tail, tail)
  require has_kept_ends(marks.before, earlier.before, starts.0, ends.0, head, tail)
  require has_kept_ends(marks.after, earlier.after, starts.1, ends.1, head, tail)
  claim marks.agree_before(before, after, ends, kept)

  adds_ends(characters_of(before.text), marks.before, earlier.before, starts.0, ends.0, head, tail)
  adds_ends(characters_of(after.text), marks.after, earlier.after, starts.1, ends.1, head, tail)
  same_spaces_are_equal(before, after, starts.0, starts.1, head)
  same_spaces_are_equal(before, after, ends.0 - tail, ends.1 - tail, tail)
}

proof fn keeps_character(
  earlier: Marks,
  marks: Marks,
  before: ScannedLine,
  after: ScannedLine,
  i: Size,
  j: Size,
  kept: Int,
) {
  require i < before.characters.size, j < after.characters.size, scan.are_comparable(before, after)
  require before.characters[i] == after.characters[j], not before.is_space[i]
  require earlier.agree_before(before, after, (i, j), kept)
  require marks.before == earlier.before.with_item_at(i, false),
    marks.after == earlier.after.with_item_at(j, false)
  claim marks.agree_before(before, after, (i + 1, j + 1), kept + 1)

  later_marks_are_ignored(characters_of(before.text), marks.before, earlier.before, i)
  later_marks_are_ignored(characters_of(after.text), marks.after, earlier.after, j)
}

// How much is kept

spec fn character_gains(old_token: [Id], new_token: [Id]) -> Gains {
  range_list(0, old_token.size)
    .map(x => range_list(0, new_token.size).map(y => Int(old_token[x] == new_token[y])))
}

spec fn token_gains(before: ScannedLine, after: ScannedLine, reach: Reach) -> Gains {
  range_list(0, before.tokens.size).map(i => {
    range_list(0, after.tokens.size).map(j => kept_in_token(before, i, after, j, reach))
  })
}

spec fn most_shared(old_token: [Id], new_token: [Id], reach: Reach) -> Int {
  Layout(old_token, new_token, reach).best_gain(character_gains(old_token, new_token))
}

// All of an equal token is kept. Of another, it's either nothing or all that the two share.
spec fn is_kept_in_token(
  kept: Int,
  before: ScannedLine,
  i: Size,
  after: ScannedLine,
  j: Size,
  reach: Reach,
) -> Bool {
  if i >= before.tokens.size or j >= after.tokens.size { return false }
  (old_token, new_token) = (before.token_characters(i), after.token_characters(j))
  if kept < 0 or kept > min(old_token.size, new_token.size) { return false }
  if before.token_ids[i] == after.token_ids[j] { return kept == old_token.size }
  kept == 0 or kept == most_shared(old_token, new_token, reach)
}

// What's kept of a token depends only on its characters, and not on where it is in its line.
proof fn keeps_alike(
  before: ScannedLine,
  i: Size,
  k: Size,
  after: ScannedLine,
  j: Size,
  l: Size,
  reach: Reach,
) {
  require scan.are_comparable(before, after)
  require max(i, k) < before.tokens.size, max(j, l) < after.tokens.size
  claim if before.token_ids[i] == before.token_ids[k] and after.token_ids[j] == after.token_ids[l] {
    kept_in_token(before, i, after, j, reach) == kept_in_token(before, k, after, l, reach)
  }

  if before.token_ids[i] == before.token_ids[k] and after.token_ids[j] == after.token_ids[l] {
    prove before.token_characters(i) == before.token_characters(k)
    prove after.token_characters(j) == after.token_characters(l)
    prove before.tokens[i].letters == before.tokens[k].letters
    prove after.tokens[j].letters == after.tokens[l].letters
  }
}

proof fn shared_fits(layout: Layout, old_token: [Id], new_token: [Id]) {
  require layout.rows == old_token.size, layout.columns == new_token.size
  require max(old_token.size, new_token.size) <= Size.max_items()
  claim 0
    <= layout.best_gain(character_gains(old_token, new_token))
    <= min(old_token.size, new_token.size)

  matching.best_is_at_most(
    layout,
    character_gains(old_token, new_token),
    old_token.map(_ => 1),
    new_token.map(_ => 1),
  )
}

proof fn kept_is_visible(layout: Layout, gains: Gains, before: ScannedLine, after: ScannedLine) {
  require layout.rows == before.tokens.size, layout.columns == after.tokens.size
  require every i, old_token in before.tokens {
    every j, new_token in after.tokens {
      0
        <= matching.gain_in(gains, i, j)
        <= min(old_token.end - old_token.start, new_token.end - new_token.start)
    }
  }

  claim 0 <= layout.best_gain(gains) <= min(before.visible_count, after.visible_count)

  matching.best_is_at_most(
    layout,
    gains,
    before.tokens.map(token => token.end - token.start),
    after.tokens.map(token => token.end - token.start),
  )
}
