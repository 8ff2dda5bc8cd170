// Numbers the tokens of several lines straight through, so that they can be matched across breaks.

import ./corridor { Reach }
import ./edits
import ./limits
import ./scan { Id, ScannedLine }

// Token number `at` of a line.
pub data PlacedToken { line: read ScannedLine, line_number: Size, at: Size }
  where at < line.tokens.size

pub fn PlacedToken.size(self) -> Int { @line.tokens[@at].size() }

pub type Side {
  pub readonly tokens: List<PlacedToken>,
  pub readonly token_ids: List<Id>,
  // How many tokens come before each line, and then how many there are.
  pub readonly line_starts: List<Size>,
} where token_ids.size == tokens.size, line_starts.size >= 1
  claim every start in @line_starts { start <= @tokens.size }
  claim every token in @tokens { token.line_number < @line_starts.size - 1 }
  claim every later in 0..@line_starts.size {
    every earlier in 0..later { @line_starts[earlier] <= @line_starts[later] }
  }
  claim every later in 0..@tokens.size {
    every earlier in 0..later { @tokens[earlier].line_number <= @tokens[later].line_number }
  }

pub fn Side.new(lines: [ScannedLine]) -> Side {
  claim result.line_count() == lines.size

  var tokens = List<PlacedToken>(), line_starts: List<Size> = [0]
  for line_number, line in lines {
    for at in 0..line.tokens.size { tokens.push(PlacedToken { line, line_number, at }) }
    line_starts.push(tokens.size)
  }

  token_ids = tokens.map(token => token.line.token_ids[token.at])
  Side { tokens, token_ids, line_starts }
}

pub fn Side.line_count(self) -> Int { @line_starts.size - 1 }

// Returns the lines that these pairs of an old token and a new token are in.
pub fn lines_of(pairs: [(Size, Size)], before: Side, after: Side) -> List<(Size, Size)> {
  proved require every pair in pairs { pair.0 < before.tokens.size and pair.1 < after.tokens.size }

  pairs.map(((i, j)) => (before.tokens[i].line_number, after.tokens[j].line_number))
}

// Returns how many characters are kept if one token became the other.
pub inline fn kept_between(before: PlacedToken, after: PlacedToken, reach: Reach) -> u32 {
  kept = edits.kept_in_token(before.line, before.at, after.line, after.at, reach)
  u32.of(kept) else limits.too_large()
}
