// Cuts a line into plain and highlighted spans.

import ./characters { boundaries }
import ./scan { ScannedLine }

// A piece of a line. It's never empty, and its neighbors differ from it in `is_highlighted`.
pub data Span { text: Text, is_highlighted: Bool }

pub spec fn joined(spans: [Span]) -> [u8] { spans.flat_map(span => span.text.bytes) }

// Each span ends where one of the text's characters does.
pub spec fn keep_characters_whole(spans: [Span], text: Str) -> Bool {
  every count in 0..=spans.size { boundaries(text).has(joined(spans[..count]).size) }
}

// No span is empty, and plain and highlighted ones alternate.
pub spec fn alternate(spans: [Span]) -> Bool {
  (every span in spans { not span.text.is_empty() })
    and every at in 1..spans.size { spans[at].is_highlighted != spans[at - 1].is_highlighted }
}

// Whether each byte of the line is highlighted.
pub spec fn byte_marks(spans: [Span]) -> [Bool] {
  decreases spans.size
  claim result.size == joined(spans).size

  last = spans.last() else return []
  byte_marks(spans[..spans.size - 1]) + range_list(0, last.text.size).map(_ => last.is_highlighted)
}

// Whether each of the text's characters is highlighted.
pub spec fn character_marks(spans: [Span], text: Str) -> [Bool] {
  range_list(0, boundaries(text).size - 1)
    .map(at => byte_marks(spans).get(boundaries(text)[at]) == true)
}

// Makes a span of each run of characters that have the same mark.
pub fn from_marks(line: ScannedLine, marks: [Bool]) -> List<Span> {
  require marks.size == line.characters.size
  claim joined(result) == line.text.bytes
  claim keep_characters_whole(result, line.text), alternate(result)
  claim character_marks(result, line.text) == marks

  var spans = List<Span>(), start = 0
  for at, is_highlighted in marks {
    invariant start <= at, joined(spans) == line.text.bytes[..line.offsets[start]]
    invariant every done in 0..start { byte_marks(spans).get(line.offsets[done]) == marks[done] }
    invariant every later in start..at + 1 { start == at or marks.get(later) == marks[start] }
    invariant if spans.last() is some(last) { marks.get(start) != last.is_highlighted }

    if marks.get(at + 1) == is_highlighted { continue }
    spans.push(Span { text: line.slice(start, at + 1), is_highlighted })
    start = at + 1
  }

  spans
}

// Returns the spans of a line that has no highlights.
pub fn plain(text: Str) -> List<Span> {
  claim joined(result) == text.bytes
  claim keep_characters_whole(result, text), alternate(result)
  claim every span in result { not span.is_highlighted }

  if text.is_empty() { [] } else { [Span { text, is_highlighted: false }] }
}
