// Finds lines that were only split, joined or rewrapped.

import ./scan { Id, ScannedLine }

// How many old lines became how many new ones. At least one side has several.
pub data Reflow { removed_count: Size, added_count: Size }

// Reads the text of a series of lines, without the spaces at either end of each.
type Reader { lines: [ScannedLine], lines_read: Size, rest: [Id], rest_is_space: [Bool] }
  claim @lines_read <= @lines.size, @lines_read > 0 or @rest.is_empty()

// Finds the fewest lines at the start of each list that differ only in where they're broken. Spaces
// may differ where either side has a break, and nowhere else, so "not able" isn't "notable". Blank
// lines can be inside a reflow, but not at its ends.
pub fn at_start(removed: [ScannedLine], added: [ScannedLine]) -> Reflow? {
  claim if result is some(found) {
    1 <= found.removed_count <= removed.size
      and 1 <= found.added_count <= added.size
      and found.removed_count + found.added_count > 2
  }

  if (try removed.first()).is_blank() or (try added.first()).is_blank() { return none }

  var before = Reader(removed), after = Reader(added)
  loop {
    if not (before.find_text() and after.find_text()) { return none }
    size = min(before.rest.size, after.rest.size)
    if before.rest[..size] != after.rest[..size] { return none }
    before.skip(size)
    after.skip(size)
    if before.rest.is_empty() and after.rest.is_empty() { break }
  }

  if before.lines_read == 1 and after.lines_read == 1 { return none }
  Reflow { removed_count: before.lines_read, added_count: after.lines_read }
}

// Marks the characters of one side of a reflow. Spaces at the breaks are expected to change, so the
// only marks are for those that the other side lacks before the first word or after the last.
pub fn mark_margins(lines: [ScannedLine], other_side: [ScannedLine]) -> List<List<Bool>> {
  require not lines.is_empty(), not other_side.is_empty()

  var marks = lines.map(line => List.filled(line.characters.size, false))
  (first, other_first) = (lines[0], other_side[0])
  mark_after_shared(
    edit marks[0][..first.text_start()],
    first.leading_spaces(),
    other_first.leading_spaces(),
  )

  (last, other_last) = (lines[lines.size - 1], other_side[other_side.size - 1])
  mark_after_shared(
    edit marks[lines.size - 1][last.text_end()..],
    last.trailing_spaces(),
    other_last.trailing_spaces(),
  )
  marks
}

fn mark_after_shared(edit marks: [Bool], spaces: [Id], other_spaces: [Id]) {
  var shared = 0
  while shared < spaces.size and other_spaces.get(shared) == spaces[shared] { shared += 1 }
  marks[shared..].fill(true)
}

fn Reader.new(lines: [ScannedLine]) -> Reader {
  Reader { lines, lines_read: 0, rest: [], rest_is_space: [] }
}

// Moves to the next visible character, on a later line if need be. Returns false if there's none.
fn Reader.find_text(edit self) -> Bool {
  while @rest.is_empty() {
    line = @lines.get(@lines_read) else return false
    @lines_read += 1
    @rest = line.characters[..line.text_end()]
    @rest_is_space = line.is_space[..line.text_end()]
  }

  while @rest_is_space[0] { @skip(1) }
  true
}

fn Reader.skip(edit self, count: Size) {
  @rest = @rest[count..]
  @rest_is_space = @rest_is_space[count..]
}
