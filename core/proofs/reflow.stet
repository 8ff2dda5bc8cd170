// Shows that two Readers have read the same text, but for its line breaks.

part of reflow

// What's left to read is the last tokens of the last of these lines.
spec fn is_rest_of(lines: [ScannedLine], rest: [Token]) -> Bool {
  line = lines.last() else return rest.is_empty()
  rest.size <= line.tokens.size and rest == line.tokens[line.tokens.size - rest.size..]
}

spec fn Reader.line(self) -> [Character] {
  if @lines_read == 0 { [] } else { characters_of(@lines[@lines_read - 1].text) }
}

// How many characters into its line it is.
spec fn Reader.position(self) -> Int {
  if @rest.is_empty() { @line().size } else { @rest[0].start }
}

// Some text, in the two ways that `only_breaks_differ` looks at it.
spec data Passage { spaced: List<Spaced>, words: List<List<Character>> }

spec fn are_alike(before: Passage, after: Passage) -> Bool {
  before.words == after.words and agree(before.spaced, after.spaced)
}

spec fn passage_of(lines: [ScannedLine]) -> Passage {
  Passage { spaced: spaced_lines(characters_in(lines)), words: words_in(characters_in(lines)) }
}

// The passage, and then a new line up to `end`.
spec fn extended(earlier: Passage, line: [Character], end: Int) -> Passage {
  Passage {
    spaced: earlier.spaced + spaced_before(line, end),
    words: earlier.words + words_before(line, end),
  }
}

spec fn Reader.earlier_lines(self) -> Passage { passage_of(@lines[..max(0, @lines_read - 1)]) }

spec fn Reader.text_read(self) -> Passage {
  opaque
  extended(@earlier_lines(), @line(), @position())
}

spec fn Reader.is_at_line_start(self) -> Bool {
  opaque
  spaces_before(@line(), @position()) is none
}

spec fn Reader.is_past(self, earlier: Reader, count: Int) -> Bool {
  @lines == earlier.lines
    and @lines_read == earlier.lines_read
    and @rest.size == earlier.rest.size - count
}

proof fn spaces_add_nothing(line: [Character], start: Int, end: Int) {
  require 0 <= start <= end <= line.size, every at in start..end { not line[at].is_visible }
  decreases end - start
  claim spaced_before(line, end) == spaced_before(line, start)
  claim words_before(line, end) == words_before(line, start)
  claim if spaces_before(line, start) is none { spaces_before(line, end) is none }

  if start < end { spaces_add_nothing(line, start, end - 1) }
}

proof fn has_read_lines(reader: Reader) {
  require reader.rest.is_empty()
  claim reader.text_read() == passage_of(reader.lines[..reader.lines_read])
}

proof fn starts_line(finished: Reader, reader: Reader) {
  require finished.rest.is_empty(), reader.lines == finished.lines
  require reader.lines_read == finished.lines_read + 1
  require reader.rest == reader.lines[finished.lines_read].tokens
  claim reader.text_read() == finished.text_read(), reader.is_at_line_start()

  has_read_lines(finished)
  spaces_add_nothing(reader.line(), 0, reader.position())
}

// Skipping some tokens reads to the end of the last of them.
proof fn skips_tokens(earlier: Reader, reader: Reader, count: Int) {
  require count >= 1, reader.is_past(earlier, count)
  claim reader.text_read()
    == extended(earlier.earlier_lines(), earlier.line(), earlier.rest[count - 1].end)

  spaces_add_nothing(earlier.line(), earlier.rest[count - 1].end, reader.position())
}

// A word never runs on from an earlier line.
proof fn adds_character(earlier: [List<Character>], line: [Character], at: Int) {
  require 0 <= at < line.size
  require if is_inside_word(line, at) { line[at - 1].is_visible }
  claim earlier + words_before(line, at + 1)
    == with_character(earlier + words_before(line, at), line[at], is_inside_word(line, at))
}

// Two lines go on with the same characters, from the start of a word in each, and one of them has
// nothing visible before those.
proof fn same_characters_agree(
  old_lines: Passage,
  old_line: [Character],
  i: Int,
  new_lines: Passage,
  new_line: [Character],
  j: Int,
  size: Int,
) {
  require size >= 1, 0 <= i <= old_line.size - size, 0 <= j <= new_line.size - size
  require old_line[i].is_visible, every at in i..i + size { old_line[at] == new_line[at - i + j] }
  require every character in old_line { character.is_visible or not character.is_word_character }
  require not is_inside_word(old_line, i), not is_inside_word(new_line, j)
  require spaces_before(old_line, i) is none or spaces_before(new_line, j) is none
  require are_alike(extended(old_lines, old_line, i), extended(new_lines, new_line, j))
  decreases size
  claim are_alike(extended(old_lines, old_line, i + size), extended(new_lines, new_line, j + size))
  claim spaces_before(old_line, i + size) == spaces_before(new_line, j + size)

  if size > 1 {
    same_characters_agree(old_lines, old_line, i, new_lines, new_line, j, size - 1)
  }

  // The last character does the same to the words of each side.
  adds_character(old_lines.words, old_line, i + size - 1)
  adds_character(new_lines.words, new_line, j + size - 1)
}

proof fn reads_alike(
  old_start: Reader,
  new_start: Reader,
  before: Reader,
  after: Reader,
  count: Size,
) {
  require scan.are_all_comparable(before.lines, after.lines)
  require count >= 1, before.is_past(old_start, count), after.is_past(new_start, count)
  require old_start.next_tokens(count) == new_start.next_tokens(count)
  require not old_start.rest[0].is_later_part, not new_start.rest[0].is_later_part
  require old_start.is_at_line_start() or new_start.is_at_line_start()
  require are_alike(old_start.text_read(), new_start.text_read())
  claim are_alike(before.text_read(), after.text_read())

  (old_line, new_line) = (before.lines[before.lines_read - 1], after.lines[after.lines_read - 1])
  (i, j) = (old_start.position(), new_start.position())
  unfold scan.are_comparable(old_line, new_line)
  unfold old_start.text_read()
  unfold new_start.text_read()
  skips_tokens(old_start, before, count)
  skips_tokens(new_start, after, count)
  same_characters_agree(
    old_start.earlier_lines(),
    old_start.line(),
    i,
    new_start.earlier_lines(),
    new_start.line(),
    j,
    old_start.rest[count - 1].end - i,
  )
}

proof fn leaves_visible(line: [Character], marks: [Bool], end: Int) {
  require 0 <= end <= line.size,
    every at, character in line { not (character.is_visible and marks.get(at) == true) }
  decreases end
  claim visible_count_of(unmarked_before(line, marks, end)) == visible_count_of(line[..end])

  if end > 0 { leaves_visible(line, marks, end - 1) }
}
