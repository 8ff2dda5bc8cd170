// Numbers the words of several lines straight through, so that they can be matched across breaks.

import ./corridor { Reach }
import ./edits
import ./limits
import ./scan { Id, ScannedLine }

// Word number `at` of a line.
pub data PlacedWord { line: read ScannedLine, line_number: Size, at: Size }
  where at < line.words.size

pub fn PlacedWord.size(self) -> Int { @line.words[@at].size() }

pub type Side {
  pub readonly words: List<PlacedWord>,
  pub readonly word_ids: List<Id>,
  // How many words come before each line, and then how many there are.
  pub readonly line_starts: List<Size>,
} where word_ids.size == words.size, line_starts.size >= 1
  claim every start in @line_starts { start <= @words.size }
  claim every word in @words { word.line_number < @line_starts.size - 1 }
  claim every later in 0..@line_starts.size {
    every earlier in 0..later { @line_starts[earlier] <= @line_starts[later] }
  }
  claim every later in 0..@words.size {
    every earlier in 0..later { @words[earlier].line_number <= @words[later].line_number }
  }

pub fn Side.new(lines: [ScannedLine]) -> Side {
  claim result.line_count() == lines.size

  var words = List<PlacedWord>(), line_starts: List<Size> = [0]
  for line_number, line in lines {
    for at in 0..line.words.size { words.push(PlacedWord { line, line_number, at }) }
    line_starts.push(words.size)
  }

  word_ids = words.map(word => word.line.word_ids[word.at])
  Side { words, word_ids, line_starts }
}

pub fn Side.line_count(self) -> Int { @line_starts.size - 1 }

// Returns the lines that these pairs of an old word and a new word are in.
pub fn lines_of(pairs: [(Size, Size)], before: Side, after: Side) -> List<(Size, Size)> {
  proved require every pair in pairs { pair.0 < before.words.size and pair.1 < after.words.size }

  pairs.map(((i, j)) => (before.words[i].line_number, after.words[j].line_number))
}

// Returns how many characters are kept if one word became the other.
pub inline fn kept_between(before: PlacedWord, after: PlacedWord, reach: Reach) -> u32 {
  kept = edits.kept_in_word(before.line, before.at, after.line, after.at, reach)
  u32.of(kept) else limits.too_large()
}
