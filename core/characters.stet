// Says what a line's characters and words are, for claims to use. None of this runs.

import unicode
import ./scan

// The byte at which each character starts, and then the text's size. A character is a grapheme.
pub spec fn boundaries(text: Str) -> [Int] {
  claim result.size >= 1, result[0] == 0, result[result.size - 1] == text.size
  claim every at in result { text.is_boundary(at) }
  claim every j in 0..result.size {
    every i in 0..j { result[i] < result[j] }
  }

  boundaries_from(text, 0)
}

pub spec fn boundaries_from(text: Str, start: Int) -> [Int] {
  require text.is_boundary(start)
  decreases text.size - start
  claim result.size >= 1, result[0] == start, result[result.size - 1] == text.size
  claim every at in result { text.is_boundary(at) and at >= start }
  claim every j in 0..result.size {
    every i in 0..j { result[i] < result[j] }
  }

  if start == text.size { return [start] }

  // This is only 0 for a text that's larger than any program can hold.
  size = unicode.first_grapheme_size(text[start..])
  [start] + boundaries_from(text, if size == 0 { text.size } else { start + size })
}

// The text of character number `at`.
pub spec fn character_text(text: Str, at: Int) -> Str {
  require 0 <= at < boundaries(text).size - 1

  text[boundaries(text)[at]..boundaries(text)[at + 1]]
}

// It has a code point that isn't white space. Every text that a program can hold is within the
// limit.
pub spec fn is_visible(character: Str) -> Bool {
  character.size <= Size.max_items() and any c in character.chars { not c.is_space() }
}

// It's a letter, digit or underscore, and not of a script without spaces.
pub spec fn is_word_character(character: Str) -> Bool {
  is_visible(character) and character.chars.first() is some(base) and scan.can_be_in_word(base)
}

pub spec data Character { bytes: [u8], is_visible: Bool, is_word_character: Bool }

pub spec fn characters_of(text: Str) -> [Character] {
  opaque

  claim result.size == boundaries(text).size - 1
  claim every at, character in result {
    character.bytes == character_text(text, at).bytes
      and character.is_visible == is_visible(character_text(text, at))
      and character.is_word_character == is_word_character(character_text(text, at))
  }

  range_list(0, boundaries(text).size - 1).map(at => {
    Character {
      bytes: character_text(text, at).bytes,
      is_visible: is_visible(character_text(text, at)),
      is_word_character: is_word_character(character_text(text, at)),
    }
  })
}

pub spec fn visible_count_of(characters: [Character]) -> Int {
  characters.count(each => each.is_visible)
}

// A whole percentage, rounded down. All of nothing is 100%.
pub spec fn percent_of(part: Int, whole: Int) -> Int {
  if whole == 0 { 100 } else { 100 * part / whole }
}

// The characters that aren't marked, in order.
pub spec fn unmarked(characters: [Character], marks: [Bool]) -> [Character] {
  unmarked_before(characters, marks, characters.size)
}

pub spec fn unmarked_before(characters: [Character], marks: [Bool], end: Int) -> [Character] {
  decreases max(0, end)
  claim visible_count_of(result)
    <= visible_count_of(characters[..max(0, min(end, characters.size))])

  last = characters.get(end - 1) else return []
  earlier = unmarked_before(characters, marks, end - 1)
  if marks.get(end - 1) == true { earlier } else { earlier + [last] }
}

pub proof fn none_marked(characters: [Character], marks: [Bool], end: Int) {
  require 0 <= end <= characters.size, not marks.has(true)
  claim unmarked_before(characters, marks, end) == characters[..end]
}

// The words of these lines, in order. A line's end always ends a word.
pub spec fn words_in(lines: [List<Character>]) -> [List<Character>] {
  lines.flat_map(line => words_before(line, line.size))
}

pub spec fn words_before(line: [Character], end: Int) -> [List<Character>] {
  decreases max(0, end)

  last = line.get(end - 1) else return []
  with_character(words_before(line, end - 1), last, is_inside_word(line, end - 1))
}

// A visible character either goes on the end of the last word, or starts a new one.
pub spec fn with_character(
  words: [List<Character>],
  character: Character,
  continues_word: Bool,
) -> [List<Character>] {
  if not character.is_visible { return words }
  if continues_word and words.last() is some(word) {
    words[..words.size - 1] + [word + [character]]
  } else {
    words + [[character]]
  }
}

// The character at `at` is in the same word as the one before it.
pub spec fn is_inside_word(line: [Character], at: Int) -> Bool {
  0 < at < line.size and line[at - 1].is_word_character and line[at].is_word_character
}

// A visible character, with the spaces before it, or with none if it's the first in its line.
pub spec data Spaced { character: Character, spaces: List<Character>? }

// The two runs of lines have the same words in the same order, and the same spaces between two
// visible characters unless either run has a line break there.
pub spec fn only_breaks_differ(before: [List<Character>], after: [List<Character>]) -> Bool {
  words_in(before) == words_in(after) and agree(spaced_lines(before), spaced_lines(after))
}

pub spec fn agree(before: [Spaced], after: [Spaced]) -> Bool {
  before.size == after.size and every at, each in before {
    each.character == after[at].character
      and (each.spaces is none or after[at].spaces is none or each.spaces == after[at].spaces)
  }
}

pub spec fn spaced_lines(lines: [List<Character>]) -> [Spaced] {
  lines.flat_map(line => spaced_before(line, line.size))
}

pub spec fn spaced_before(line: [Character], end: Int) -> [Spaced] {
  decreases max(0, end)

  last = line.get(end - 1) else return []
  earlier = spaced_before(line, end - 1)
  if not last.is_visible { return earlier }
  earlier + [Spaced { character: last, spaces: spaces_before(line, end - 1) }]
}

pub spec fn spaces_before(line: [Character], end: Int) -> List<Character>? {
  decreases max(0, end)

  last = line.get(end - 1) else return none
  if last.is_visible { return [] }
  earlier = spaces_before(line, end - 1) else return none
  earlier + [last]
}

pub spec fn visible_in(lines: [List<Character>]) -> Int {
  lines.sum(line => visible_count_of(line))
}

// Stands for a break where several lines are read as one. No real character is empty.
pub spec fn line_break() -> Character {
  Character { bytes: [], is_visible: false, is_word_character: false }
}

pub spec fn as_one_line(lines: [List<Character>]) -> [Character] {
  decreases lines.size

  last = lines.last() else return []
  if lines.size == 1 { last } else { as_one_line(lines[..lines.size - 1]) + [line_break()] + last }
}

// A text's visible characters, and the spaces after the last. Spaces are none where they have a
// break among them.
pub spec data Reading { visible: List<Spaced>, ending: List<Character>? }

pub spec fn reading_of(text: [Character]) -> Reading {
  decreases text.size
  claim result.visible.size == visible_count_of(text)

  last = text.last() else return Reading { visible: [], ending: some([]) }
  earlier = reading_of(text[..text.size - 1])
  if last.is_visible {
    spaced = Spaced { character: last, spaces: earlier.ending }
    Reading { visible: earlier.visible + [spaced], ending: some([]) }
  } else if last != line_break() and earlier.ending is some(spaces) {
    Reading { visible: earlier.visible, ending: spaces + [last] }
  } else {
    Reading { visible: earlier.visible, ending: none }
  }
}

// The two texts are the same, margins included, apart from spaces where either has a line break.
pub spec fn are_same_but_for_breaks(before: [Character], after: [Character]) -> Bool {
  opaque
  (first, second) = (reading_of(before), reading_of(after))
  agree(first.visible, second.visible)
    and (first.ending is none or second.ending is none or first.ending == second.ending)
}

// Wherever two runs with the same visible characters are cut in two, between lines, one of those
// would be above the cut on one side and below it on the other.
pub spec fn cannot_be_cut(before: [List<Character>], after: [List<Character>]) -> Bool {
  every i in 0..=before.size {
    every j in 0..=after.size {
      if 0 < i + j < before.size + after.size { visible_in(before[..i]) != visible_in(after[..j]) }
    }
  }
}
