// Cuts a line into plain and highlighted spans.

import ./scan { ScannedLine }

// A piece of a line. It's never empty, and its neighbors differ from it in `is_highlighted`.
pub data Span { text: Text, is_highlighted: Bool }

pub spec fn joined(spans: [Span]) -> [u8] { spans.flat_map(span => span.text.bytes) }

// Makes a span of each run of characters that have the same mark.
pub fn from_marks(line: ScannedLine, marks: [Bool]) -> List<Span> {
  require marks.size == line.characters.size
  claim joined(result) == line.text.bytes

  var spans = List<Span>(), start = 0
  for at, is_highlighted in marks {
    invariant start <= at, joined(spans) == line.text.bytes[..line.offsets[start]]

    if marks.get(at + 1) == is_highlighted { continue }
    spans.push(Span { text: line.slice(start, at + 1), is_highlighted })
    start = at + 1
  }

  spans
}

// Returns the spans of a line that has no highlights.
pub fn plain(text: Str) -> List<Span> {
  claim joined(result) == text.bytes
  claim every span in result { not span.is_highlighted }

  if text.is_empty() { [] } else { [Span { text, is_highlighted: false }] }
}
