// Lets the tests in core/ check a function's marks against brackets.

import highlights { Line }
import /core/blocks { Block }
import /core/scan { ScannedLine }
import /core/spans
import ./notation { bracketed, lines_of }

// Takes two sides with their expected highlights in brackets. `mark` returns the marks of each old
// line and each new line.
pub fn expect_marks(
  before: Str,
  after: Str,
  mark: fn(Block) -> (List<List<Bool>>, List<List<Bool>>),
) {
  (removed, added) = (lines_of(before), lines_of(after))
  block = Block(removed, added)
  (old_marks, new_marks) = mark(block)
  expect bracketed(with_marks(block.removed, old_marks)) == before
  expect bracketed(with_marks(block.added, new_marks)) == after
}

fn with_marks(lines: [ScannedLine], marks: [List<Bool>]) -> List<Line> {
  List.filled_by(lines.size, at => Line { spans: spans.from_marks(lines[at], marks[at]) })
}
