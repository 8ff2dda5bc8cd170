// Holds a block's scanned lines, with how they were scanned and where their tokens are.

import ./checksums { Checksums, TokensAhead }
import ./pairing { LineRange }
import ./scan { ScannedLine, are_all_comparable, have_texts }
import ./sides { Side }

// The two sides of a block, any of whose lines can be compared.
pub type Block {
  pub readonly removed: List<ScannedLine>,
  pub readonly added: List<ScannedLine>,
  old_index: TokenIndex,
  new_index: TokenIndex,
  by_parts: Bool,
}
  claim are_all_comparable(@removed, @added)
  claim @old_index.is_of(@removed), @new_index.is_of(@added)

// Where each line starts among the tokens of its side, and the checksums of those tokens.
data TokenIndex { line_starts: List<Size>, sums: Checksums }

spec fn TokenIndex.is_of(self, lines: [ScannedLine]) -> Bool {
  opaque
  sides.are_line_starts(@line_starts, lines) and @sums.token_count() == scan.token_count(lines)
}

fn TokenIndex.new(lines: [ScannedLine]) -> TokenIndex {
  claim result.is_of(lines)

  TokenIndex { line_starts: sides.line_starts_of(lines), sums: Checksums(lines) }
}

pub fn Block.new(removed: [Str], added: [Str], by_parts: Bool = false) -> Block {
  from removed, added
  claim have_texts(result.removed, removed), have_texts(result.added, added)

  (before, after) = scan.scan_sides(removed, added, by_parts)
  Block {
    removed: before,
    added: after,
    old_index: TokenIndex(before),
    new_index: TokenIndex(after),
    by_parts,
  }
}

// Returns the old side and the new one.
pub fn Block.sides(self) -> (Side, Side) {
  claim result.0.line_count() == @removed.size, result.1.line_count() == @added.size

  (Side(@removed, @old_index.line_starts), Side(@added, @new_index.line_starts))
}

// Returns the checksums from the start of an old line on, and from the start of a new one.
pub fn Block.tokens_from(self, row: Size, column: Size) -> (TokensAhead, TokensAhead) {
  proved require row < @removed.size, column < @added.size

  (
    @old_index.sums.from_token(@old_index.line_starts[row]),
    @new_index.sums.from_token(@new_index.line_starts[column]),
  )
}

// A run of a block's old lines and a run of its new ones. Only a Block can make one, so `by_parts`
// is always the way that these lines were scanned.
pub type Excerpt {
  pub readonly removed: LineRange,
  pub readonly added: LineRange,
  pub readonly before: [ScannedLine],
  pub readonly after: [ScannedLine],
  pub readonly by_parts: Bool,
}

pub fn Block.excerpt(self, removed: LineRange, added: LineRange) -> Excerpt {
  proved require removed.end <= @removed.size, added.end <= @added.size

  before = @removed[removed.start..removed.end]
  after = @added[added.start..added.end]
  Excerpt { removed, added, before, after, by_parts: @by_parts }
}
