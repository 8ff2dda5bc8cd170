// Marks what changed between two runs of lines, by reading each as one long line.

part proofs/marking

import ../blocks { Excerpt }
import ../characters {
  Character, are_same_but_for_breaks, as_one_line, cannot_be_cut, character_text, characters_of,
  line_break, reading_of, unmarked, unmarked_before, visible_count_of, visible_in,
}
import ../corridor { Reach }
import ../edits { Marks }
import ../limits
import ../matching
import ../scan { ScannedLine, fit }
import ./seams

// Which characters to highlight in each old line and each new line, and how many visible ones that
// leaves plain on each side.
pub data Marked { before: List<List<Bool>>, after: List<List<Bool>>, kept: Size }

// Two runs are refused if words would run together or come apart with no highlight. Otherwise
// they're refused if they could be cut in two, between lines, without parting any plain visible
// character from its partner.
pub type Outcome = marked(Marked) | hides_word_end | can_be_cut

// The characters of each line that aren't marked.
pub spec fn plain_in(lines: [ScannedLine], marks: [List<Bool>]) -> [List<Character>] {
  opaque

  claim result.size == lines.size
  claim every at, plain in result {
    plain == unmarked(characters_of(lines[at].text), marks.get(at) else [])
  }

  range_list(0, lines.size)
    .map(at => unmarked(characters_of(lines[at].text), marks.get(at) else []))
}

// One character of a run, or the break between two of its lines.
data Piece { text: Str, kind: PieceKind }
type PieceKind = visible | space | line_break

// Stands for a break in the long line. A tab ends a word, and is always a character of its own. A
// space would take on an accent that follows it, and a newline would join a carriage return.
const break_text = "\t"

// A run of up to 20 lines has far more tokens than a line, and a caller's short reach could lose
// most of what it keeps. So runs are looked for and marked with at least the default reach. Both
// use the same one, or a run that was found could be marked so badly that it was dropped.
const least_run_reach: Reach = 64

pub fn widened(reach: Reach) -> Reach { max(reach, least_run_reach) }

// Marks two runs, or says why they aren't reworked.
pub fn compare(runs: Excerpt, reach: Reach) -> Outcome {
  claim if result is :marked(found) {
    (old_plain, new_plain) =
      (plain_in(runs.before, found.before), plain_in(runs.after, found.after))
    fit(found.before, runs.before)
      and fit(found.after, runs.after)
      and are_same_but_for_breaks(as_one_line(old_plain), as_one_line(new_plain))
      and cannot_be_cut(old_plain, new_plain)
      and seams.keep_word_ends(
        seams.shown_by(found.before, runs.before),
        seams.shown_by(found.after, runs.after),
      )
      and found.kept == visible_in(old_plain)
      and found.kept == visible_in(new_plain)
  }

  Excerpt { before, after, .. } = runs
  (old_marks, new_marks) = mark_changes(runs, reach)
  if seams.hides_word_end(before, old_marks, after, new_marks) { return :hides_word_end }

  (old_counts, new_counts) = (plain_above(before, old_marks), plain_above(after, new_marks))
  for i, old_count in old_counts {
    for j, new_count in new_counts {
      if old_count == new_count and 0 < i + j < before.size + after.size { return :can_be_cut }
    }
  }

  // Without this step, the proof needs a long search.
  prove cannot_be_cut(plain_in(before, old_marks), plain_in(after, new_marks))
  proof keep_as_many(plain_in(before, old_marks), plain_in(after, new_marks))
  :marked(Marked { before: old_marks, after: new_marks, kept: old_counts[before.size] })
}

// Counts the plain visible characters above each line, and then in all of them.
fn plain_above(lines: [ScannedLine], marks: [List<Bool>]) -> List<Size> {
  proved require fit(marks, lines)
  claim result.size == lines.size + 1
  claim every at, count in result { count == visible_in(plain_in(lines, marks)[..at]) }

  var counts: List<Size> = [0]
  for number, line in lines {
    total = counts[number] + plain_count(line, marks[number])
    counts.push(Size.of(total) else limits.too_large())
  }

  counts
}

fn plain_count(line: ScannedLine, marks: [Bool]) -> Size {
  proved require marks.size == line.characters.size
  claim result == visible_count_of(unmarked(characters_of(line.text), marks))

  var count = 0
  for at, is_space in line.is_space {
    invariant count == visible_count_of(unmarked_before(characters_of(line.text), marks, at))

    if not (is_space or marks[at]) { count += 1 }
  }

  count
}

// Says which characters to highlight, in each old line and each new line.
fn mark_changes(runs: Excerpt, reach: Reach) -> (List<List<Bool>>, List<List<Bool>>) {
  claim fit(result.0, runs.before), fit(result.1, runs.after)
  claim are_same_but_for_breaks(
    as_one_line(plain_in(runs.before, result.0)),
    as_one_line(plain_in(runs.after, result.1)),
  )

  Excerpt { before, after, by_parts, .. } = runs
  old_pieces = pieces_of(before)
  new_pieces = pieces_of(after)
  kept = kept_pieces(old_pieces, new_pieces, reach, by_parts)
  marks = mark_pieces(old_pieces, new_pieces, kept)
  (old_marks, new_marks) = (by_line(marks.before, before), by_line(marks.after, after))

  // On each side, the lines show what the pieces do.
  proof {
    shows_pieces(before, old_pieces, marks.before, old_marks)
    shows_pieces(after, new_pieces, marks.after, new_marks)
  }

  (old_marks, new_marks)
}

fn pieces_of(lines: [ScannedLine]) -> List<Piece> {
  claim are_pieces_of(result, lines, lines.size)

  var pieces = List<Piece>()
  for number, line in lines {
    spec earlier = pieces
    if number > 0 { pieces.push(Piece { text: break_text, kind: :line_break }) }
    more = pieces_in(line)
    pieces.extend(more)
    proof adds_line(earlier, more, pieces, lines, number)
  }

  pieces
}

fn pieces_in(line: ScannedLine) -> List<Piece> {
  claim result.size == line.characters.size
  claim every at, piece in result { character_of(piece) == characters_of(line.text)[at] }

  List.filled_by(line.characters.size, at => {
    Piece { text: line.slice(at, at + 1), kind: if line.is_space[at] { :space } else { :visible } }
  })
}

// Returns the positions in both runs of each visible character that an edit would keep.
fn kept_pieces(
  before: [Piece],
  after: [Piece],
  reach: Reach,
  by_parts: Bool,
) -> List<(Size, Size)> {
  claim are_kept(result, before, after)

  old_text = text_of(before)
  new_text = text_of(after)
  (old_line, new_line) = scan.scan_lines(old_text, new_text, by_parts)
  if not (is_made_of(old_line, before) and is_made_of(new_line, after)) {
    panic("lines keep their characters when they're joined by tabs")
  }

  kept = edits.kept_characters(old_line, new_line, widened(reach))
  prove every pair in kept {
    before[pair.0] == after[pair.1] and is_visible(before[pair.0])
  } by {
    are_same_piece(old_line, before, pair.0, new_line, after, pair.1)
  }

  kept
}

fn text_of(pieces: [Piece]) -> Text { pieces.map(piece => piece.text).join("") }

fn is_made_of(line: ScannedLine, pieces: [Piece]) -> Bool {
  claim if result { has_pieces(line, pieces) }

  if line.characters.size != pieces.size { return false }
  for at, piece in pieces {
    if piece.text != line.slice(at, at + 1) or is_visible(piece) == line.is_space[at] {
      return false
    }
  }

  true
}

// The two margins are gaps of their own, so that each is only compared with the other side's.
fn mark_pieces(before: [Piece], after: [Piece], kept: [(Size, Size)]) -> Marks {
  proved require are_kept(kept, before, after)
  claim result.before.size == before.size, result.after.size == after.size
  claim hide_nothing(result, before, after)

  var marks = Marks { before: [], after: [] }
  indents = (spaces_at_start(before), spaces_at_start(after))
  add_gap(edit marks, before, after, indents)
  for (i, j) in kept {
    // The marks so far leave the same text plain on both sides.
    invariant hide_nothing(marks, before, after)

    add_gap(edit marks, before, after, (i, j))
    spec earlier = marks
    marks.before.push(false)
    marks.after.push(false)
    proof keeps_piece(earlier, marks, before, after)
  }

  old_end = before.size - spaces_at_end(before[marks.before.size..])
  new_end = after.size - spaces_at_end(after[marks.after.size..])
  add_gap(edit marks, before, after, (old_end, new_end))
  add_gap(edit marks, before, after, (before.size, after.size))
  marks
}

// Adds marks for the pieces up to `ends`, and keeps none of the visible ones.
fn add_gap(edit marks: Marks, before: [Piece], after: [Piece], ends: (Int, Int)) {
  proved require marks.before.size <= ends.0 <= before.size,
    marks.after.size <= ends.1 <= after.size
  proved require hide_nothing(marks, before, after)
  claim marks.before.size == ends.0, marks.after.size == ends.1, hide_nothing(marks, before, after)

  old_gap = before[marks.before.size..ends.0]
  new_gap = after[marks.after.size..ends.1]
  more = mark_gaps(old_gap, new_gap)
  marks.before.extend(more.before)
  marks.after.extend(more.after)
  proof adds_gap(old marks, more, marks, before, after)
}

fn mark_gaps(before: [Piece], after: [Piece]) -> Marks {
  claim keep_same_spaces(result, before, after)

  (old_head, new_head) = matched_spaces(before, after)
  (old_tail, new_tail) = matched_spaces(before[old_head..].reversed(), after[new_head..].reversed())
  marks = Marks {
    before: mark_gap(before, old_head, old_tail, has_break(after)),
    after: mark_gap(after, new_head, new_tail, has_break(before)),
  }

  proof if not has_break(before) and not has_break(after) {
    keeps_same_ends(marks, before, after, old_head, old_tail)
  }

  marks
}

// Returns how many pieces match at the start of each gap. A break matches any spaces, or none.
fn matched_spaces(before: [Piece], after: [Piece]) -> (Size, Size) {
  claim result.0 <= before.size, every at in 0..result.0 { not is_visible(before[at]) }
  claim result.1 <= after.size, every at in 0..result.1 { not is_visible(after[at]) }
  claim if not has_break(before) and not has_break(after) {
    result.0 == result.1 and every at in 0..result.0 { before[at] == after[at] }
  }

  (old_count, new_count) = (spaces_at_start(before), spaces_at_start(after))
  if has_break(before[..old_count]) or has_break(after[..new_count]) {
    return (old_count, new_count)
  }

  var same = 0
  while same < min(old_count, new_count) and before[same] == after[same] { same += 1 }
  (same, same)
}

// Marks one side of a gap, apart from its first `head` and last `tail` pieces, and its breaks with
// the spaces around them.
fn mark_gap(gap: [Piece], head: Size, tail: Size, faces_break: Bool) -> List<Bool> {
  proved require head + tail <= gap.size
  proved require every at, piece in gap { head <= at < gap.size - tail or not is_visible(piece) }
  claim marks_gap(result, gap)
  claim if not faces_break and not has_break(gap) { keeps_ends(result, head, tail) }

  // These spaces adjoin no highlight, so they match even a break in the middle of a change.
  if faces_break and not gap.any(is_visible) { return List.filled(gap.size, false) }

  var marks = List.filled_by(gap.size, at => head <= at < gap.size - tail)
  for at, piece in gap {
    invariant every k, other in gap { marks[k] or not is_visible(other) }

    if piece.kind is :line_break {
      marks[at - spaces_at_end(gap[..at])..at + spaces_at_start(gap[at..])].fill(false)
    }
  }

  marks
}

// Both of these count a break as a space.
fn spaces_at_start(pieces: [Piece]) -> Size {
  claim result <= pieces.size, every at in 0..result { not is_visible(pieces[at]) }
  claim result == pieces.size or is_visible(pieces[result])

  pieces.find_where(is_visible) else pieces.size
}

fn spaces_at_end(pieces: [Piece]) -> Size {
  claim result <= pieces.size
  claim every at in pieces.size - result..pieces.size { not is_visible(pieces[at]) }

  last = pieces.find_last_where(is_visible) else return pieces.size
  pieces.size - 1 - last
}

fn is_visible(piece: Piece) -> Bool { piece.kind is :visible }
fn has_break(pieces: [Piece]) -> Bool { pieces.any(piece => piece.kind is :line_break) }

// Divides the marks of a run's pieces among its lines, and drops those of its breaks.
fn by_line(marks: [Bool], lines: [ScannedLine]) -> List<List<Bool>> {
  proved require marks.size == size_of(lines, lines.size)
  claim fit(result, lines), divide(marks, result, lines, lines.size)

  var divided = List<List<Bool>>(), start = 0
  for number, line in lines {
    invariant divided.size == number, start == start_of(lines, number)

    end = start + line.characters.size
    divided.push(marks[start..end])
    start = end + 1
  }

  divided
}
