// Tells most different runs of tokens apart at once, however long they are and however they're
// broken into lines. A run's checksum is the sum of its tokens' scrambled ids. Different runs can
// have the same one, so it can only rule a match out.

import ./scan { Id, ScannedLine }

// For one side of a block.
pub type Checksums {
  totals: List<Id>,         // The sum of the ids before each token, and then of them all. It wraps.
  line_starts: List<Size>,  // How many tokens come before each line.
}
  claim every start in @line_starts { start < @totals.size }

// The tokens from the start of one line to the end of its side.
pub type TokensAhead { totals: [Id] }

pub spec fn Checksums.line_count(self) -> Int { @line_starts.size }

pub fn Checksums.new(lines: [ScannedLine]) -> Checksums {
  claim result.line_count() == lines.size

  var totals: List<Id> = [0], line_starts = List<Size>(), total: Id = 0
  for line in lines {
    line_starts.push(totals.size - 1)
    var mixed: Id = 0
    for at, id in line.token_ids {
      // Mixing in a name's earlier parts tells it from other words that have the same ones.
      mixed = scrambled(if line.tokens[at].is_later_part { mixed +% id } else { id })
      total = total +% mixed
      totals.push(total)
    }
  }

  Checksums { totals, line_starts }
}

// Ids are small, so different ones would often add up to the same total.
fn scrambled(id: Id) -> Id {
  spread = (id +% 1) *% 0x9e37_79b1
  spread ^ (spread >> 15)
}

pub fn Checksums.from_line(self, line: Size) -> TokensAhead {
  proved require line < @line_count()

  TokensAhead { totals: @totals[@line_starts[line]..] }
}

// Returns false only if the first `count` tokens differ, or either side doesn't have that many.
pub fn TokensAhead.may_match(self, other: TokensAhead, count: Int) -> Bool {
  proved require count >= 0

  count < min(@totals.size, other.totals.size)
    and @totals[count] -% @totals[0] == other.totals[count] -% other.totals[0]
}
