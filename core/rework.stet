// Marks what changed between two runs of lines, by reading each as one long line.

import ./corridor { Reach }
import ./edits { Marks }
import ./limits
import ./scan { ScannedLine }

// One character of a run, or the break between two of its lines.
data Piece { text: Str, kind: PieceKind }
type PieceKind = visible | space | line_break

// Stands for a break in the long line. A tab ends a word, and is always a character of its own. A
// space would take on an accent that follows it, and a newline would join a carriage return.
const break_text = "\t"

// A run has many lines and more words, so it needs room however short the reach is.
pub fn widened(reach: Reach) -> Reach { max(reach, 64) }

// Returns how many visible characters of each run `mark_changes` leaves plain. It's none if the
// runs could be cut in two, between lines, without parting any of those from its partner.
pub fn kept_count(before: [ScannedLine], after: [ScannedLine], reach: Reach) -> Size? {
  (old_marks, new_marks) = mark_changes(before, after, reach)
  (old_counts, new_counts) = (plain_above(before, old_marks), plain_above(after, new_marks))
  for i, old_count in old_counts {
    for j, new_count in new_counts {
      if old_count == new_count and 0 < i + j < before.size + after.size { return none }
    }
  }

  old_counts[before.size]
}

// Counts the plain visible characters above each line, and then in all of them.
fn plain_above(lines: [ScannedLine], marks: [List<Bool>]) -> List<Size> {
  var counts: List<Size> = [0], count: Size = 0
  for number, line in lines {
    for at, is_space in line.is_space {
      if not (is_space or marks[number][at]) { count = Size.of(count + 1) else limits.too_large() }
    }

    counts.push(count)
  }

  counts
}

// Says which characters to highlight, in each old line and each new line.
pub fn mark_changes(
  before: [ScannedLine],
  after: [ScannedLine],
  reach: Reach,
) -> (List<List<Bool>>, List<List<Bool>>) {
  old_pieces = pieces_of(before)
  new_pieces = pieces_of(after)
  marks = mark_pieces(old_pieces, new_pieces, kept_pieces(old_pieces, new_pieces, reach))
  (by_line(marks.before, before), by_line(marks.after, after))
}

fn pieces_of(lines: [ScannedLine]) -> List<Piece> {
  var pieces = List<Piece>()
  for number, line in lines {
    if number > 0 { pieces.push(Piece { text: break_text, kind: :line_break }) }
    pieces.append(pieces_in(line))
  }

  pieces
}

fn pieces_in(line: ScannedLine) -> List<Piece> {
  List.filled_by(line.characters.size, at => {
    Piece { text: line.slice(at, at + 1), kind: if line.is_space[at] { :space } else { :visible } }
  })
}

// Returns the positions in both runs of each visible character that an edit would keep.
fn kept_pieces(before: [Piece], after: [Piece], reach: Reach) -> List<(Size, Size)> {
  old_text = text_of(before)
  new_text = text_of(after)
  (old_line, new_line) = scan.scan_lines(old_text, new_text)
  if not (is_made_of(old_line, before) and is_made_of(new_line, after)) {
    panic("lines keep their characters when they're joined by tabs")
  }

  edits.kept_characters(old_line, new_line, widened(reach))
}

fn text_of(pieces: [Piece]) -> Text { pieces.map(piece => piece.text).join("") }

fn is_made_of(line: ScannedLine, pieces: [Piece]) -> Bool {
  if line.characters.size != pieces.size { return false }
  for at, piece in pieces {
    if piece.text != line.slice(at, at + 1) or is_visible(piece) == line.is_space[at] {
      return false
    }
  }

  true
}

// The two margins are gaps of their own, so that each is only compared with the other side's.
fn mark_pieces(before: [Piece], after: [Piece], kept: [(Size, Size)]) -> Marks {
  var marks = Marks { before: [], after: [] }
  add_gap(edit marks, before, after, (spaces_at_start(before), spaces_at_start(after)))
  for (i, j) in kept {
    add_gap(edit marks, before, after, (i, j))
    marks.before.push(false)
    marks.after.push(false)
  }

  old_end = before.size - spaces_at_end(before[marks.before.size..])
  new_end = after.size - spaces_at_end(after[marks.after.size..])
  add_gap(edit marks, before, after, (old_end, new_end))
  add_gap(edit marks, before, after, (before.size, after.size))
  marks
}

// Adds marks for the pieces up to `ends`, and keeps none of the visible ones.
fn add_gap(edit marks: Marks, before: [Piece], after: [Piece], ends: (Int, Int)) {
  old_gap = before[marks.before.size..ends.0]
  new_gap = after[marks.after.size..ends.1]
  (old_head, new_head) = matched_spaces(old_gap, new_gap)
  (old_tail, new_tail) =
    matched_spaces(old_gap[old_head..].reversed(), new_gap[new_head..].reversed())
  marks.before.append(mark_gap(old_gap, old_head, old_tail, has_break(new_gap)))
  marks.after.append(mark_gap(new_gap, new_head, new_tail, has_break(old_gap)))
}

// Returns how many pieces match at the start of each gap. A break matches any spaces, or none.
fn matched_spaces(before: [Piece], after: [Piece]) -> (Size, Size) {
  (old_count, new_count) = (spaces_at_start(before), spaces_at_start(after))
  if has_break(before[..old_count]) or has_break(after[..new_count]) {
    return (old_count, new_count)
  }

  var same = 0
  while same < min(old_count, new_count) and before[same] == after[same] { same += 1 }
  (same, same)
}

// Marks one side of a gap, apart from its first `head` and last `tail` pieces, and its breaks with
// the spaces around them.
fn mark_gap(gap: [Piece], head: Size, tail: Size, faces_break: Bool) -> List<Bool> {
  // These spaces adjoin no highlight, so they match even a break in the middle of a change.
  if faces_break and not gap.any(is_visible) { return List.filled(gap.size, false) }

  var marks = List.filled_by(gap.size, at => head <= at < gap.size - tail)
  for at, piece in gap {
    if piece.kind is :line_break {
      marks[at - spaces_at_end(gap[..at])..at + spaces_at_start(gap[at..])].fill(false)
    }
  }

  marks
}

// Both of these count a break as a space.
fn spaces_at_start(pieces: [Piece]) -> Size { pieces.find_where(is_visible) else pieces.size }

fn spaces_at_end(pieces: [Piece]) -> Size {
  last = pieces.find_last_where(is_visible) else return pieces.size
  pieces.size - 1 - last
}

fn is_visible(piece: Piece) -> Bool { piece.kind is :visible }
fn has_break(pieces: [Piece]) -> Bool { pieces.any(piece => piece.kind is :line_break) }

// Divides the marks of a run's pieces among its lines, and drops those of its breaks.
fn by_line(marks: [Bool], lines: [ScannedLine]) -> List<List<Bool>> {
  var divided = List<List<Bool>>(), start = 0
  for line in lines {
    end = start + line.characters.size
    divided.push(marks[start..end])
    start = end + 1
  }

  divided
}
