// Finds lines that were only split, joined or rewrapped.

part proofs/reflow

import ./characters {
  Character, Spaced, agree, characters_of, is_inside_word, only_breaks_differ, spaced_before,
  spaced_lines, spaces_before, unmarked, unmarked_before, visible_count_of, with_character,
  words_before, words_in,
}
import ./checksums { TokensAhead }
import ./limits
import ./matching
import ./scan { Id, ScannedLine, Token, characters_in }

// How many old lines became how many new ones. At least one side has several.
pub data Reflow { removed_count: Size, added_count: Size }

// Reads a series of lines a Token at a time, so it only stops inside a name between its parts.
// `rest` is the tokens that are left in its line.
type Reader { lines: [ScannedLine], lines_read: Size, rest: [Token] } where lines_read <= lines.size
  claim is_rest_of(@lines[..@lines_read], @rest)

// Finds the fewest lines at the start of each list that have the same words, and differ only in
// where they're broken. Spaces may differ where either side has a break, and nowhere else. Blank
// lines can be inside a reflow, but not at its ends. `old_tokens` and `new_tokens` are the tokens
// of the two lists.
pub fn at_start(
  removed: [ScannedLine],
  added: [ScannedLine],
  old_tokens: TokensAhead,
  new_tokens: TokensAhead,
) -> Reflow? {
  proved require scan.are_all_comparable(removed, added)
  claim if result is some(found) {
    1 <= found.removed_count <= removed.size
      and 1 <= found.added_count <= added.size
      and found.removed_count + found.added_count > 2
      and only_breaks_differ(
        characters_in(removed[..found.removed_count]),
        characters_in(added[..found.added_count]),
      )
  }

  if (try removed.first()).is_blank() or (try added.first()).is_blank() { return none }

  var before = Reader(removed), after = Reader(added), tokens_read: Size = 0
  loop {
    invariant before.lines == removed,
      after.lines == added,
      before.rest.is_empty() or after.rest.is_empty()
    invariant are_alike(before.text_read(), after.text_read())
    decreases removed.size - before.lines_read + added.size - after.lines_read

    lines_read = before.lines_read + after.lines_read
    if not (before.find_text() and after.find_text()) { return none }
    limits.show_progress(before.lines_read + after.lines_read > lines_read)

    // The other side has a break here, which would have divided the name into two words.
    if before.rest[0].is_later_part or after.rest[0].is_later_part { return none }

    // A reflow has to take in all of both lines. Without this look ahead, a table of repeated lines
    // would be read to its end from each of them.
    tokens_needed = tokens_read + max(before.rest.size, after.rest.size)
    if not old_tokens.may_match(new_tokens, tokens_needed) { return none }

    count = min(before.rest.size, after.rest.size)
    if before.next_tokens(count) != after.next_tokens(count) { return none }
    spec (old_start, new_start) = (before, after)
    before.skip(count)
    after.skip(count)
    tokens_read += count
    proof reads_alike(old_start, new_start, before, after, count)
    if before.rest.is_empty() and after.rest.is_empty() { break }
  }

  proof {
    has_read_lines(before)
    has_read_lines(after)
  }

  if before.lines_read == 1 and after.lines_read == 1 { return none }
  Reflow { removed_count: before.lines_read, added_count: after.lines_read }
}

// Marks the characters of one side of a reflow. Spaces at the breaks are expected to change, so the
// only marks are for those that the other side lacks before the first word or after the last.
pub fn mark_margins(lines: [ScannedLine], other_side: [ScannedLine]) -> List<List<Bool>> {
  require not lines.is_empty(), not other_side.is_empty()
  claim scan.fit(result, lines)
  claim every at, line in lines {
    visible_count_of(unmarked(characters_of(line.text), result[at]))
      == visible_count_of(characters_of(line.text))
  }

  var marks = lines.map(line => List.filled(line.characters.size, false))
  (first, other_first) = (lines[0], other_side[0])
  mark_changed_spaces(
    edit marks[0][..first.text_start()],
    first.leading_spaces(),
    other_first.leading_spaces(),
  )

  (last, other_last) = (lines[lines.size - 1], other_side[other_side.size - 1])
  mark_changed_spaces(
    edit marks[lines.size - 1][last.text_end()..],
    last.trailing_spaces(),
    other_last.trailing_spaces(),
  )
  prove every at, line in lines {
    visible_count_of(unmarked(characters_of(line.text), marks[at]))
      == visible_count_of(characters_of(line.text))
  } by {
    leaves_visible(characters_of(line.text), marks[at], line.characters.size)
  }

  marks
}

fn mark_changed_spaces(edit marks: [Bool], spaces: [Id], other_spaces: [Id]) {
  require marks.size == spaces.size

  (head, tail) = matching.equal_ends(spaces, other_spaces)
  marks[head..spaces.size - tail].fill(true)
}

fn Reader.new(lines: [ScannedLine]) -> Reader { Reader { lines, lines_read: 0, rest: [] } }

// Moves to the next token, on a later line if need be. Returns false if there's none.
fn Reader.find_text(edit self) -> Bool {
  claim @lines == old @lines, @lines_read >= old @lines_read
  claim if result {
    not @rest.is_empty() and @text_read() == (old self).text_read()
  }

  claim if result and (old @rest).is_empty() {
    @lines_read > old @lines_read and @is_at_line_start()
  }

  while @rest.is_empty() {
    // It has read no more text.
    invariant @lines == old @lines,
      @lines_read >= old @lines_read,
      @text_read() == (old self).text_read()

    // If it has moved, it's at the start of a line.
    invariant (not (old @rest).is_empty() and self == old self)
      or (@lines_read == old @lines_read and @rest.is_empty())
      or (@lines_read > old @lines_read and @is_at_line_start())
    decreases @lines.size - @lines_read

    line = @lines.get(@lines_read) else return false
    spec finished = self
    @lines_read += 1
    @rest = line.tokens
    proof starts_line(finished, self)
  }

  true
}

// The characters of the next `count` tokens, and of the spaces between them.
fn Reader.next_tokens(self, count: Size) -> [Id] {
  proved require 1 <= count <= @rest.size

  @lines[@lines_read - 1].characters[@rest[0].start..@rest[count - 1].end]
}

fn Reader.skip(edit self, count: Size) {
  require count <= @rest.size
  claim @is_past(old self, count)

  @rest = @rest[count..]
}
