// Shows that the marks of two runs leave the same characters plain, one gap at a time, and then
// that their lines show just that.

part of marking

spec fn character_of(piece: Piece) -> Character {
  if piece.kind is :line_break { return line_break() }
  Character {
    bytes: piece.text.bytes,
    is_visible: piece.kind is :visible,
    is_word_character: characters.is_word_character(piece.text),
  }
}

spec fn characters_among(pieces: [Piece]) -> [Character] {
  pieces.map(piece => character_of(piece))
}

// The characters of the pieces that have been given a mark, and left plain.
spec fn left_plain(pieces: [Piece], marks: [Bool]) -> [Character] {
  decreases marks.size

  is_marked = marks.last() else return []
  earlier = left_plain(pieces, marks[..marks.size - 1])
  if not is_marked and pieces.get(marks.size - 1) is some(piece) {
    earlier + [character_of(piece)]
  } else {
    earlier
  }
}

proof fn plain_adds_up(pieces: [Piece], marks: [Bool], more: [Bool]) {
  require marks.size + more.size <= pieces.size
  decreases more.size
  claim left_plain(pieces, marks + more)
    == left_plain(pieces, marks) + left_plain(pieces[marks.size..marks.size + more.size], more)

  if not more.is_empty() {
    fewer = more[..more.size - 1]
    plain_adds_up(pieces, marks, fewer)
    later_pieces_are_ignored(
      pieces[marks.size..marks.size + more.size],
      pieces[marks.size..marks.size + fewer.size],
      fewer,
    )
  }
}

proof fn later_pieces_are_ignored(pieces: [Piece], others: [Piece], marks: [Bool]) {
  require marks.size <= min(pieces.size, others.size)
  require every at in 0..marks.size { pieces[at] == others[at] }
  decreases marks.size
  claim left_plain(pieces, marks) == left_plain(others, marks)

  if not marks.is_empty() {
    later_pieces_are_ignored(pieces, others, marks[..marks.size - 1])
  }
}

// What's kept

spec fn has_pieces(line: ScannedLine, pieces: [Piece]) -> Bool {
  line.characters.size == pieces.size and every at, piece in pieces {
    piece.text == character_text(line.text, at) and (piece.kind is :visible) != line.is_space[at]
  }
}

spec fn are_kept(pairs: [(Size, Size)], before: [Piece], after: [Piece]) -> Bool {
  matching.are_in_order(pairs, before.size, after.size) and every pair in pairs {
    before[pair.0] == after[pair.1] and before[pair.0].kind is :visible
  }
}

proof fn are_same_piece(
  old_line: ScannedLine,
  before: [Piece],
  i: Size,
  new_line: ScannedLine,
  after: [Piece],
  j: Size,
) {
  require has_pieces(old_line, before), has_pieces(new_line, after), i < before.size, j < after.size
  require scan.are_comparable(old_line, new_line)
  require old_line.characters[i] == new_line.characters[j], not old_line.is_space[i]
  claim before[i] == after[j], before[i].kind is :visible
}

// One gap

spec fn is_broken(pieces: [Piece]) -> Bool {
  any piece in pieces { piece.kind is :line_break }
}

spec fn keeps_breaks(marks: [Bool], pieces: [Piece]) -> Bool {
  marks.size <= pieces.size
    and every at, is_marked in marks { not (is_marked and pieces[at].kind is :line_break) }
}

// Every visible piece is marked, and no break is.
spec fn marks_gap(marks: [Bool], gap: [Piece]) -> Bool {
  marks.size == gap.size
    and keeps_breaks(marks, gap)
    and every at, piece in gap { marks[at] or piece.kind is not :visible }
}

spec fn keeps_ends(marks: [Bool], head: Int, tail: Int) -> Bool {
  every at, is_marked in marks { is_marked == (head <= at < marks.size - tail) }
}

spec fn keep_same_spaces(marks: Marks, before: [Piece], after: [Piece]) -> Bool {
  marks_gap(marks.before, before)
    and marks_gap(marks.after, after)
    and (is_broken(before)
      or is_broken(after)
      or left_plain(before, marks.before) == left_plain(after, marks.after))
}

proof fn adds_run(pieces: [Piece], marks: [Bool], start: Int, end: Int, is_marked: Bool) {
  require 0 <= start <= end <= marks.size <= pieces.size
  require every at in start..end { marks[at] == is_marked }
  decreases end - start
  claim left_plain(pieces, marks[..end])
    == left_plain(pieces, marks[..start])
      + if is_marked { [] } else { characters_among(pieces[start..end]) }

  if start < end { adds_run(pieces, marks, start, end - 1, is_marked) }
}

proof fn leaves_ends(gap: [Piece], marks: [Bool], head: Size, tail: Size) {
  require head + tail <= gap.size, marks.size == gap.size, keeps_ends(marks, head, tail)
  claim left_plain(gap, marks)
    == characters_among(gap[..head]) + characters_among(gap[gap.size - tail..])

  adds_run(gap, marks, 0, head, false)
  adds_run(gap, marks, head, gap.size - tail, true)
  adds_run(gap, marks, gap.size - tail, gap.size, false)
}

proof fn keeps_same_ends(marks: Marks, before: [Piece], after: [Piece], head: Size, tail: Size) {
  require head + tail <= min(before.size, after.size)
  require marks.before.size == before.size, keeps_ends(marks.before, head, tail)
  require marks.after.size == after.size, keeps_ends(marks.after, head, tail)
  require every at in 0..head { before[at] == after[at] }
  require every at in 0..tail { before[before.size - 1 - at] == after[after.size - 1 - at] }
  claim left_plain(before, marks.before) == left_plain(after, marks.after)

  // Each side leaves just its two ends plain, and those are the same.
  leaves_ends(before, marks.before, head, tail)
  leaves_ends(after, marks.after, head, tail)
}

proof fn leaves_spaces(gap: [Piece], marks: [Bool]) {
  require keeps_breaks(marks, gap)
  require every at, is_marked in marks { is_marked or gap[at].kind is not :visible }
  decreases marks.size
  claim every character in left_plain(gap, marks) { not character.is_visible }
  claim every at in 0..marks.size {
    if gap[at].kind is :line_break { left_plain(gap, marks).has(line_break()) }
  }

  if not marks.is_empty() { leaves_spaces(gap, marks[..marks.size - 1]) }
}

// One gap after another

// So far, the same characters are plain on both sides, and so is every break.
spec fn hide_nothing(marks: Marks, before: [Piece], after: [Piece]) -> Bool {
  keeps_breaks(marks.before, before)
    and keeps_breaks(marks.after, after)
    and are_same_but_for_breaks(left_plain(before, marks.before), left_plain(after, marks.after))
}

proof fn reads_spaces(text: [Character], spaces: [Character]) {
  require every character in spaces { not character.is_visible }
  decreases spaces.size
  claim reading_of(text + spaces).visible == reading_of(text).visible
  claim if not spaces.has(line_break()) and reading_of(text).ending is some(earlier) {
    reading_of(text + spaces).ending is some(ending) and ending == earlier + spaces
  } else {
    reading_of(text + spaces).ending is none
  }

  if not spaces.is_empty() {
    fewer = spaces[..spaces.size - 1]
    reads_spaces(text, fewer)
  }
}

proof fn spaces_agree(
  before: [Character],
  old_spaces: [Character],
  after: [Character],
  new_spaces: [Character],
) {
  require are_same_but_for_breaks(before, after)
  require every character in old_spaces { not character.is_visible }
  require every character in new_spaces { not character.is_visible }
  require old_spaces.has(line_break()) or new_spaces.has(line_break()) or old_spaces == new_spaces
  claim are_same_but_for_breaks(before + old_spaces, after + new_spaces)

  reads_spaces(before, old_spaces)
  reads_spaces(after, new_spaces)
}

proof fn adds_gap(earlier: Marks, more: Marks, marks: Marks, before: [Piece], after: [Piece]) {
  require marks.before == earlier.before + more.before, marks.before.size <= before.size
  require marks.after == earlier.after + more.after, marks.after.size <= after.size

  spec old_gap = before[earlier.before.size..marks.before.size]
  spec new_gap = after[earlier.after.size..marks.after.size]

  require hide_nothing(earlier, before, after), keep_same_spaces(more, old_gap, new_gap)

  claim hide_nothing(marks, before, after)

  plain_adds_up(before, earlier.before, more.before)
  plain_adds_up(after, earlier.after, more.after)
  leaves_spaces(old_gap, more.before)
  leaves_spaces(new_gap, more.after)
  spaces_agree(
    left_plain(before, earlier.before),
    left_plain(old_gap, more.before),
    left_plain(after, earlier.after),
    left_plain(new_gap, more.after),
  )
}

proof fn keeps_piece(earlier: Marks, marks: Marks, before: [Piece], after: [Piece]) {
  require marks.before == earlier.before + [false], marks.before.size <= before.size
  require marks.after == earlier.after + [false], marks.after.size <= after.size
  require before[earlier.before.size] == after[earlier.after.size]
  require before[earlier.before.size].kind is :visible, hide_nothing(earlier, before, after)
  claim hide_nothing(marks, before, after)
}

// Pieces and lines

// How many pieces come before line `number`, counting the break after each line.
spec fn start_of(lines: [ScannedLine], number: Int) -> Int {
  decreases max(0, number)
  claim result >= 0, number <= 0 or number > lines.size or result >= 1

  above = lines.get(number - 1) else return 0
  start_of(lines, number - 1) + above.characters.size + 1
}

// How many pieces the first `count` lines make.
spec fn size_of(lines: [ScannedLine], count: Int) -> Int { max(0, start_of(lines, count) - 1) }

// Line `number` is at its place among the pieces, after a break unless it's the first.
spec fn has_line(pieces: [Piece], lines: [ScannedLine], number: Int) -> Bool {
  opaque
  line = lines.get(number) else return false
  start = start_of(lines, number)
  start + line.characters.size <= pieces.size
    and (number == 0 or pieces[start - 1].kind is :line_break)
    and characters_among(pieces[start..start + line.characters.size]) == characters_of(line.text)
}

spec fn are_pieces_of(pieces: [Piece], lines: [ScannedLine], count: Int) -> Bool {
  pieces.size == size_of(lines, count)
    and every number in 0..count { has_line(pieces, lines, number) }
}

proof fn adds_line(
  earlier: [Piece],
  more: [Piece],
  pieces: [Piece],
  lines: [ScannedLine],
  number: Size,
) {
  require number < lines.size, are_pieces_of(earlier, lines, number)
  require more.size == lines[number].characters.size
  require every at, piece in more { character_of(piece) == characters_of(lines[number].text)[at] }
  require pieces
    == earlier
      + (if number == 0 { [] } else { [Piece { text: break_text, kind: :line_break }] })
      + more
  claim are_pieces_of(pieces, lines, number + 1)
}

// The first `count` lines each have the marks of their own pieces.
spec fn divide(marks: [Bool], divided: [List<Bool>], lines: [ScannedLine], count: Int) -> Bool {
  count <= min(divided.size, lines.size) and every number in 0..count {
    (start, size) = (start_of(lines, number), lines[number].characters.size)
    start + size <= marks.size and divided[number] == marks[start..start + size]
  }
}

proof fn plain_is_unmarked(pieces: [Piece], marks: [Bool], end: Int) {
  require 0 <= end <= marks.size, marks.size == pieces.size
  decreases end
  claim left_plain(pieces, marks[..end]) == unmarked_before(characters_among(pieces), marks, end)

  if end > 0 { plain_is_unmarked(pieces, marks, end - 1) }
}

// One more line, and the break before it, add what the line's own marks leave plain.
proof fn shows_line(lines: [ScannedLine], pieces: [Piece], marks: [Bool], number: Int) {
  require marks.size == pieces.size, keeps_breaks(marks, pieces)
  require 0 <= number < lines.size, has_line(pieces, lines, number)

  spec start = start_of(lines, number)
  spec end = start + lines[number].characters.size

  claim end <= marks.size
  claim left_plain(pieces, marks[..end])
    == (if number == 0 { [] } else { left_plain(pieces, marks[..start - 1]) + [line_break()] })
      + unmarked(characters_of(lines[number].text), marks[start..end])

  plain_adds_up(pieces, marks[..start], marks[start..end])
  plain_is_unmarked(pieces[start..end], marks[start..end], end - start)
}

proof fn shows_first(
  lines: [ScannedLine],
  pieces: [Piece],
  marks: [Bool],
  divided: [List<Bool>],
  count: Int,
) {
  require are_pieces_of(pieces, lines, lines.size),
    marks.size == pieces.size,
    keeps_breaks(marks, pieces)
  require divide(marks, divided, lines, lines.size), 0 <= count <= lines.size
  decreases count
  claim size_of(lines, count) <= marks.size
  claim as_one_line(plain_in(lines, divided)[..count])
    == left_plain(pieces, marks[..size_of(lines, count)])

  if count > 0 {
    shows_first(lines, pieces, marks, divided, count - 1)
    shows_line(lines, pieces, marks, count - 1)
  }
}

proof fn shows_pieces(lines: [ScannedLine], pieces: [Piece], marks: [Bool], divided: [List<Bool>]) {
  require are_pieces_of(pieces, lines, lines.size),
    marks.size == pieces.size,
    keeps_breaks(marks, pieces)
  require divide(marks, divided, lines, lines.size)
  claim as_one_line(plain_in(lines, divided)) == left_plain(pieces, marks)

  shows_first(lines, pieces, marks, divided, lines.size)
}

proof fn breaks_are_not_visible(lines: [List<Character>]) {
  decreases lines.size
  claim visible_count_of(as_one_line(lines)) == visible_in(lines)

  if not lines.is_empty() { breaks_are_not_visible(lines[..lines.size - 1]) }
}

proof fn keep_as_many(before: [List<Character>], after: [List<Character>]) {
  require are_same_but_for_breaks(as_one_line(before), as_one_line(after))
  claim visible_in(before) == visible_in(after)

  // Each run has as many visible characters as the one line that it's read as.
  breaks_are_not_visible(before)
  breaks_are_not_visible(after)
}
