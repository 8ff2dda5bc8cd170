// Numbers the tokens of several lines straight through, so that they can be matched across breaks.

import ./corridor { Reach }
import ./edits
import ./limits
import ./scan { Id, ScannedLine }

// Returns how many tokens come before each line, and then how many there are.
pub fn line_starts_of(lines: [ScannedLine]) -> List<Size> {
  claim are_line_starts(result, lines)

  var starts: List<Size> = [0], total: Size = 0
  starts.reserve(lines.size)
  for line in lines {
    total = Size.of(total + line.tokens.size) else limits.too_large()
    starts.push(total)
  }

  starts
}

pub spec fn are_line_starts(starts: [Size], lines: [ScannedLine]) -> Bool {
  starts.size == lines.size + 1
    and (every start in starts { start <= scan.token_count(lines) })
    and every later in 0..starts.size {
      every earlier in 0..later { starts[earlier] <= starts[later] }
    }
}

// Token number `at` of a line.
pub data PlacedToken { line: read ScannedLine, line_number: Size, at: Size }
  where at < line.tokens.size

pub fn PlacedToken.size(self) -> Int { @line.tokens[@at].size() }

pub type Side {
  pub readonly tokens: List<PlacedToken>,
  pub readonly token_ids: List<Id>,
  pub readonly line_starts: [Size],
} where token_ids.size == tokens.size, line_starts.size >= 1
  claim every start in @line_starts { start <= @tokens.size }
  claim every token in @tokens { token.line_number < @line_starts.size - 1 }
  claim every later in 0..@line_starts.size {
    every earlier in 0..later { @line_starts[earlier] <= @line_starts[later] }
  }
  claim are_in_order(@tokens)

spec fn are_in_order(tokens: [PlacedToken]) -> Bool {
  every later in 0..tokens.size {
    every earlier in 0..later { tokens[earlier].line_number <= tokens[later].line_number }
  }
}

pub fn Side.new(lines: [ScannedLine], line_starts: [Size]) -> Side {
  from lines, line_starts
  proved require line_starts.size == lines.size + 1, are_line_starts(line_starts, lines)
  claim result.line_count() == lines.size

  var tokens = List<PlacedToken>()
  for line_number, line in lines {
    invariant tokens.size == scan.token_count(lines[..line_number])
    invariant are_in_order(tokens), every token in tokens { token.line_number < line_number }

    for at in 0..line.tokens.size {
      invariant tokens.size == scan.token_count(lines[..line_number]) + at

      tokens.push(PlacedToken { line, line_number, at })
    }
  }

  token_ids = tokens.map(token => token.line.token_ids[token.at])
  Side { tokens, token_ids, line_starts }
}

pub fn Side.line_count(self) -> Int { @line_starts.size - 1 }

// Returns the lines that these pairs of an old token and a new token are in.
pub fn lines_of(pairs: [(Size, Size)], before: Side, after: Side) -> List<(Size, Size)> {
  proved require every pair in pairs { pair.0 < before.tokens.size and pair.1 < after.tokens.size }

  pairs.map(((i, j)) => (before.tokens[i].line_number, after.tokens[j].line_number))
}

// Returns how many characters are kept if one token became the other.
pub inline fn kept_between(before: PlacedToken, after: PlacedToken, reach: Reach) -> u32 {
  kept = edits.kept_in_token(before.line, before.at, after.line, after.at, reach)
  u32.of(kept) else limits.too_large()
}
