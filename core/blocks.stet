// Holds a block's scanned lines together with how they were scanned.

import ./checksums { Checksums }
import ./pairing { LineRange }
import ./scan { ScannedLine, are_all_comparable, have_texts }

// The two sides of a block, any of whose lines can be compared.
pub type Block {
  pub readonly removed: List<ScannedLine>,
  pub readonly added: List<ScannedLine>,
  pub readonly removed_sums: Checksums,
  pub readonly added_sums: Checksums,
  by_parts: Bool,
}
  claim are_all_comparable(@removed, @added)
  claim @removed_sums.line_count() == @removed.size, @added_sums.line_count() == @added.size

pub fn Block.new(removed: [Str], added: [Str], by_parts: Bool = false) -> Block {
  from removed, added
  claim have_texts(result.removed, removed), have_texts(result.added, added)

  (before, after) = scan.scan_sides(removed, added, by_parts)
  Block {
    removed: before,
    added: after,
    removed_sums: Checksums(before),
    added_sums: Checksums(after),
    by_parts,
  }
}

// A run of a block's old lines and a run of its new ones. Only a Block can make one, so `by_parts`
// is always the way that these lines were scanned.
pub type Excerpt {
  pub readonly removed: LineRange,
  pub readonly added: LineRange,
  pub readonly before: [ScannedLine],
  pub readonly after: [ScannedLine],
  pub readonly by_parts: Bool,
}

pub fn Block.excerpt(self, removed: LineRange, added: LineRange) -> Excerpt {
  proved require removed.end <= @removed.size, added.end <= @added.size

  before = @removed[removed.start..removed.end]
  after = @added[added.start..added.end]
  Excerpt { removed, added, before, after, by_parts: @by_parts }
}
