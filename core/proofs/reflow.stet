// Shows that two Readers have read the same text, but for its line breaks.

part of reflow

// What's left to read is the end of the last of these lines, without its trailing spaces.
spec fn is_rest_of(lines: [ScannedLine], rest: [Id]) -> Bool {
  line = lines.last() else return rest.is_empty()
  end = line.text_end()
  rest.size <= end and rest == line.characters[end - rest.size..end]
}

spec fn Reader.line(self) -> [Character] {
  if @lines_read == 0 { [] } else { characters_of(@lines[@lines_read - 1].text) }
}

// How far into its line it is.
spec fn Reader.position(self) -> Int {
  if @lines_read == 0 { 0 } else { @lines[@lines_read - 1].text_end() - @rest.size }
}

spec fn Reader.earlier_lines(self) -> [Spaced] {
  spaced_lines(characters_in(@lines[..max(0, @lines_read - 1)]))
}

spec fn Reader.text_read(self) -> [Spaced] {
  opaque
  @earlier_lines() + spaced_before(@line(), @position())
}

spec fn Reader.is_at_text(self) -> Bool {
  not @rest.is_empty() and @line().get(@position())?.is_visible == true
}

spec fn Reader.is_at_line_start(self) -> Bool {
  opaque
  spaces_before(@line(), @position()) is none
}

spec fn Reader.is_past(self, earlier: Reader, count: Int) -> Bool {
  @lines == earlier.lines
    and @lines_read == earlier.lines_read
    and @rest.size == earlier.rest.size - count
}

proof fn spaces_add_nothing(line: [Character], start: Int, end: Int) {
  require 0 <= start <= end <= line.size, every at in start..end { not line[at].is_visible }
  decreases end - start
  claim spaced_before(line, end) == spaced_before(line, start)
  claim if spaces_before(line, start) is none { spaces_before(line, end) is none }

  if start < end { spaces_add_nothing(line, start, end - 1) }
}

proof fn has_read_lines(reader: Reader) {
  require reader.rest.is_empty()
  claim reader.text_read() == spaced_lines(characters_in(reader.lines[..reader.lines_read]))

  unfold reader.text_read()
  if reader.lines_read > 0 {
    spaces_add_nothing(reader.line(), reader.position(), reader.line().size)
  }
}

proof fn starts_line(finished: Reader, reader: Reader) {
  require finished.rest.is_empty(), reader.lines == finished.lines
  require reader.lines_read == finished.lines_read + 1, reader.position() == 0
  claim reader.text_read() == finished.text_read(), reader.is_at_line_start()

  has_read_lines(finished)
}

proof fn skips_spaces(earlier: Reader, reader: Reader, count: Size) {
  require reader.is_past(earlier, count), not earlier.rest.is_empty()
  require every at in earlier.position()..earlier.position() + count {
    earlier.lines[earlier.lines_read - 1].is_space[at]
  }

  claim reader.text_read() == earlier.text_read()
  claim if earlier.is_at_line_start() { reader.is_at_line_start() }

  spaces_add_nothing(earlier.line(), earlier.position(), reader.position())
}

// Two lines go on with the same characters, and one of them has nothing visible before those.
proof fn same_characters_agree(
  old_lines: [Spaced],
  old_line: [Character],
  i: Int,
  new_lines: [Spaced],
  new_line: [Character],
  j: Int,
  size: Int,
) {
  require size >= 1, 0 <= i <= old_line.size - size, 0 <= j <= new_line.size - size
  require old_line[i].is_visible, every at in i..i + size { old_line[at] == new_line[at - i + j] }
  require spaces_before(old_line, i) is none or spaces_before(new_line, j) is none
  require agree(old_lines + spaced_before(old_line, i), new_lines + spaced_before(new_line, j))
  decreases size
  claim agree(
    old_lines + spaced_before(old_line, i + size),
    new_lines + spaced_before(new_line, j + size),
  )
  claim spaces_before(old_line, i + size) == spaces_before(new_line, j + size)

  if size > 1 {
    same_characters_agree(old_lines, old_line, i, new_lines, new_line, j, size - 1)
  }
}

proof fn reads_alike(
  old_start: Reader,
  new_start: Reader,
  before: Reader,
  after: Reader,
  size: Int,
) {
  require scan.are_all_comparable(before.lines, after.lines)
  require size >= 1, before.is_past(old_start, size), after.is_past(new_start, size)
  require old_start.is_at_text(), old_start.rest[..size] == new_start.rest[..size]
  require old_start.is_at_line_start() or new_start.is_at_line_start()
  require agree(old_start.text_read(), new_start.text_read())
  claim agree(before.text_read(), after.text_read())

  (old_line, new_line) = (before.lines[before.lines_read - 1], after.lines[after.lines_read - 1])
  (i, j) = (old_start.position(), new_start.position())
  unfold scan.are_comparable(old_line, new_line)
  unfold old_start.text_read()
  unfold new_start.text_read()
  same_characters_agree(
    before.earlier_lines(),
    before.line(),
    i,
    after.earlier_lines(),
    after.line(),
    j,
    size,
  )
}

proof fn leaves_visible(line: [Character], marks: [Bool], end: Int) {
  require 0 <= end <= line.size,
    every at, character in line { not (character.is_visible and marks.get(at) == true) }
  decreases end
  claim visible_count_of(unmarked_before(line, marks, end)) == visible_count_of(line[..end])

  if end > 0 { leaves_visible(line, marks, end - 1) }
}
