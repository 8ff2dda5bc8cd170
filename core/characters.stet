// Says what a line's characters are, for claims to use. None of this runs.

import unicode

// The byte at which each character starts, and then the text's size. A character is a grapheme.
pub spec fn boundaries(text: Str) -> [Int] {
  claim result.size >= 1, result[0] == 0, result[result.size - 1] == text.size
  claim every at in result { text.is_boundary(at) }
  claim every j in 0..result.size {
    every i in 0..j { result[i] < result[j] }
  }

  boundaries_from(text, 0)
}

pub spec fn boundaries_from(text: Str, start: Int) -> [Int] {
  require text.is_boundary(start)
  decreases text.size - start
  claim result.size >= 1, result[0] == start, result[result.size - 1] == text.size
  claim every at in result { text.is_boundary(at) and at >= start }
  claim every j in 0..result.size {
    every i in 0..j { result[i] < result[j] }
  }

  if start == text.size { return [start] }

  // This is only 0 for a text that's larger than any program can hold.
  size = unicode.first_grapheme_size(text[start..])
  [start] + boundaries_from(text, if size == 0 { text.size } else { start + size })
}

pub spec fn characters_of(text: Str) -> [Str] {
  claim result.size == boundaries(text).size - 1
  claim every at, character in result {
    character == text[boundaries(text)[at]..boundaries(text)[at + 1]]
  }

  range_list(0, boundaries(text).size - 1)
    .map(at => text[boundaries(text)[at]..boundaries(text)[at + 1]])
}

pub spec fn is_visible(character: Str) -> Bool {
  any c in character.chars { not c.is_space() }
}

pub spec fn visible_count(characters: [Str]) -> Int { characters.count(each => is_visible(each)) }
