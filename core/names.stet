// Says where a name is divided into parts, as parseHTTPResponse is into parse, HTTP and Response.

import unicode
import ./scan

// A character is `outside` if it can't be in a name. So is the end of a line.
pub type Kind = capital | small | caseless | digit | underscore | outside

// Goes by the first code point, so accents make no difference.
pub fn kind_of(character: Str) -> Kind {
  base = character.chars.first() else return :outside
  if not scan.can_be_in_word(base) { return :outside }
  if base == '_' { return :underscore }
  if unicode.is_digit(base) { return :digit }
  if unicode.is_upper(base) or unicode.category(base) is :titlecase_letter { return :capital }
  if unicode.is_lower(base) { :small } else { :caseless }
}

// The character at `at` is in the same name as the one before it, but not in the same part.
pub spec fn is_divided_at(kinds: [Kind], at: Int) -> Bool {
  if not (0 < at < kinds.size) or kinds[at - 1] is :outside or kinds[at] is :outside {
    return false
  }

  (previous, is_capital) = (kinds[at - 1], kinds[at] is :capital)
  (previous is :underscore or kinds[at] is :underscore)
    or (is_capital and previous is :small | :digit)
    or (is_capital and previous is :capital and kinds.get(at + 1) == :small)
}

// Says of each character whether it starts a part of a name, other than the first.
pub fn later_part_starts(kinds: [Kind]) -> List<Bool> {
  claim result.size == kinds.size, every at, starts in result { starts == is_divided_at(kinds, at) }

  List.filled_by(kinds.size, at => {
    at > 0 and starts_later_part(kinds[at - 1], kinds[at], kinds.get(at + 1) else :outside)
  })
}

table starts_later_part(previous: Kind, kind: Kind, next: Kind) -> Bool {
  :outside         | _           | _      => false
  _                | :outside    | _      => false
  :underscore      | _           | _      => true
  _                | :underscore | _      => true
  :small or :digit | :capital    | _      => true
  :capital         | :capital    | :small => true
  _                | _           | _      => false
}
