// Tells most different runs of tokens apart at once, however long they are and however they're
// broken into lines. A run's checksum is the sum of its tokens' scrambled ids. Different runs can
// have the same one, so it can only rule a match out.

import ./scan { Id, ScannedLine }

// For one side of a block. It has the sum of the ids before each token, and then of them all. The
// sums wrap.
pub type Checksums { totals: List<Id> }

// The tokens from one of them to the end of its side.
pub type TokensAhead { totals: [Id] }

pub spec fn Checksums.token_count(self) -> Int { @totals.size - 1 }

pub fn Checksums.new(lines: [ScannedLine]) -> Checksums {
  claim result.token_count() == scan.token_count(lines)

  var totals: List<Id> = [0], total: Id = 0
  for line in lines {
    var mixed: Id = 0
    for at, id in line.token_ids {
      // Mixing in a name's earlier parts tells it from other words that have the same ones.
      mixed = scrambled(if line.tokens[at].is_later_part { mixed +% id } else { id })
      total = total +% mixed
      totals.push(total)
    }
  }

  Checksums { totals }
}

// Ids are small, so different ones would often add up to the same total.
fn scrambled(id: Id) -> Id {
  spread = (id +% 1) *% 0x9e37_79b1
  spread ^ (spread >> 15)
}

pub fn Checksums.from_token(self, start: Size) -> TokensAhead {
  proved require start <= @token_count()

  TokensAhead { totals: @totals[start..] }
}

// Returns false only if the first `count` tokens differ, or either side doesn't have that many.
pub fn TokensAhead.may_match(self, other: TokensAhead, count: Int) -> Bool {
  proved require count >= 0

  count < min(@totals.size, other.totals.size)
    and @totals[count] -% @totals[0] == other.totals[count] -% other.totals[0]
}
