// Divides lines into characters and tokens, and numbers those so that they're quick to compare.
//
// Everywhere in the package, a word is a whole run of letters, digits and underscores, or else one
// visible character. A part is a piece of a name, as core/names.stet divides it. A token is what's
// compared: a word, or with `by_parts`, one part of a word.

import unicode
import ./characters {
  Character, boundaries, boundaries_from, character_text, characters_of, is_inside_word, is_visible,
  is_word_character, visible_count_of,
}
import ./limits
import ./names

// Two characters, or two tokens, from one Scanner have the same id exactly if their text is the
// same.
pub type Id = u32

// `start` and `end` are positions among its line's characters.
pub data Token {
  start: Size,
  end: Size,
  letters: u64,  // Has a bit set for each of its characters. Different characters may share a bit.
  is_later_part: Bool,  // It goes on with the name that the Token before it is in.
}

pub fn Token.size(self) -> Int { @end - @start }

// A character is a grapheme, and a visible one is any that isn't white space.
pub type ScannedLine {
  pub readonly text: Str,
  pub readonly characters: List<Id>,
  // The byte at which each character starts, and then the text's size.
  pub readonly offsets: List<Size>,
  pub readonly is_space: List<Bool>,  // For each character.
  pub readonly tokens: List<Token>,
  pub readonly token_ids: List<Id>,
  pub readonly visible_count: Size,
} where token_ids.size == tokens.size
  claim @offsets == boundaries(@text), @offsets.size == @characters.size + 1
  claim @is_space.size == @characters.size
  claim every at, is_space in @is_space { is_space != characters_of(@text)[at].is_visible }
  claim cover_visible(@tokens, @is_space, @is_space.size)
  claim every token in @tokens {
    token.is_later_part == is_inside_word(characters_of(@text), token.start)
  }
  claim @visible_count == @is_space.count(is_space => not is_space)
  claim @visible_count == @tokens.sum(token => token.end - token.start)
  claim every token in @tokens {
    token.letters == letters_of(@characters[token.start..token.end])
  }

pub proof fn counts_visible(line: ScannedLine) {
  claim line.visible_count == visible_count_of(characters_of(line.text))
}

// The tokens are in order, and have all the visible characters before `end`, and no spaces.
pub spec fn cover_visible(tokens: [Token], is_space: [Bool], end: Int) -> Bool {
  end <= is_space.size
    and (every token in tokens { token.start < token.end <= end })
    and (every j in 0..tokens.size {
      every i in 0..j { tokens[i].end <= tokens[j].start }
    })
    and (every token in tokens {
      every at in token.start..token.end { not is_space[at] }
    })
    and (every at in 0..(tokens.first()?.start else end) { is_space[at] })
    and (every i in 1..tokens.size {
      every at in tokens[i - 1].end..tokens[i].start { is_space[at] }
    })
    and (every at in (tokens.last()?.end else 0)..end { is_space[at] })
}

type Class = space | word_character | standalone

// A character that's one code point has that as its id, and other ids start after the last of them.
const first_assigned_id = 0x11_0000

// Lines can only be compared if the same Scanner scanned them, so it's private to this module.
type Scanner { by_parts: Bool, character_ids: Map<Text, Id>, token_ids: Map<List<Id>, Id> }
  claim are_numbered(@character_ids.values(), first_assigned_id)
  claim are_numbered(@token_ids.values(), 0)

spec fn are_numbered(ids: [Id], first: Int) -> Bool {
  every at, id in ids { id == first + at }
}

fn Scanner.new(by_parts: Bool = false) -> Scanner {
  Scanner { by_parts, character_ids: Map(), token_ids: Map() }
}

// Where two lines have the same id, they have the same character, or the same token.
pub spec fn are_comparable(before: ScannedLine, after: ScannedLine) -> Bool {
  opaque
  (every i, old_id in before.characters {
    every j, new_id in after.characters {
      if old_id == new_id {
        characters_of(before.text)[i] == characters_of(after.text)[j]
      }
    }
  })
    and have_same_tokens(before, after)
    and have_same_tokens(before, before)
    and have_same_tokens(after, after)
}

pub spec fn have_same_tokens(before: ScannedLine, after: ScannedLine) -> Bool {
  every i, old_id in before.token_ids {
    every j, new_id in after.token_ids {
      if old_id == new_id { before.token_characters(i) == after.token_characters(j) }
    }
  }
}

pub spec fn are_all_comparable(removed: [ScannedLine], added: [ScannedLine]) -> Bool {
  every before in removed {
    every after in added { are_comparable(before, after) }
  }
}

// Scans two lines, so that they can be compared.
pub fn scan_lines(removed: Str, added: Str, by_parts: Bool = false) -> (ScannedLine, ScannedLine) {
  from removed, added
  claim result.0.text == removed, result.1.text == added, are_comparable(result.0, result.1)

  var scanner = Scanner(by_parts)
  before = scanner.scan(removed)
  after = scanner.scan(added)
  proof scanned_alike(scanner, before, after)
  (before, after)
}

// Scans the two sides of a block, so that any old line can be compared with any new one.
pub fn scan_sides(
  removed: [Str],
  added: [Str],
  by_parts: Bool,
) -> (List<ScannedLine>, List<ScannedLine>) {
  from removed, added
  claim have_texts(result.0, removed), have_texts(result.1, added)
  claim are_all_comparable(result.0, result.1)

  var scanner = Scanner(by_parts)
  before = scanner.scan_all(removed)
  after = scanner.scan_all(added)
  prove every old_line in before {
    every new_line in after { are_comparable(old_line, new_line) }
  } by {
    scanned_alike(scanner, old_line, new_line)
  }

  (before, after)
}

pub spec fn characters_in(lines: [ScannedLine]) -> [List<Character>] {
  lines.map(line => characters_of(line.text))
}

pub spec fn token_count(lines: [ScannedLine]) -> Int { lines.sum(line => line.tokens.size) }

pub spec fn have_texts(lines: [ScannedLine], texts: [Str]) -> Bool {
  lines.size == texts.size and every at, line in lines { line.text == texts[at] }
}

// There's a mark for each character of each line.
pub spec fn fit(marks: [List<Bool>], lines: [ScannedLine]) -> Bool {
  marks.size == lines.size and every at, line in lines { marks[at].size == line.characters.size }
}

fn Scanner.scan(edit self, text: Str) -> ScannedLine {
  from text
  claim result.text == text, @has_scanned(result), @extends(old self)
  claim @by_parts or every token in result.tokens { not token.is_later_part }

  // A word is divided wherever one of its parts starts, and nowhere else.
  claim every token in result.tokens {
    if token.is_later_part { names.is_divided_at(kinds_in(text), token.start) }
  }

  claim every token in result.tokens {
    every at in token.start + 1..token.end {
      is_inside_word(characters_of(text), at)
        and not (@by_parts and names.is_divided_at(kinds_in(text), at))
    }
  }

  var characters = List<Id>(), offsets: List<Size> = [0], classes = List<Class>(), start = 0
  characters.reserve(text.size)
  offsets.reserve(text.size)
  classes.reserve(text.size)
  while start < text.size {
    invariant text.is_boundary(start),
      classes.size == characters.size,
      offsets.size == characters.size + 1
    invariant offsets[characters.size] == start
    invariant offsets[..characters.size] + boundaries_from(text, start) == boundaries(text)
    invariant characters.size <= characters_of(text).size
    invariant every at, class in classes {
      (class is not :space) == is_visible(character_text(text, at))
        and (class is :word_character) == is_word_character(character_text(text, at))
    }

    invariant @extends(old self),
      every at, id in characters { @names(id, character_text(text, at)) }
    decreases text.size - start

    character = unicode.first_graphemes(text[start..], 1)
    limits.show_progress(not character.is_empty())
    prove character == character_text(text, characters.size)
    start += character.size
    offsets.push(start)
    characters.push(@id_of(character))
    classes.push(class_of(character))
  }

  is_space = classes.map(class => class is :space)
  part_starts: List<Bool> = if @by_parts { part_starts_in(text, offsets) } else { [] }
  tokens = split_tokens(characters, classes, part_starts)
  var token_ids = List<Id>()
  token_ids.reserve(tokens.size)
  for done, token in tokens {
    invariant @extends(old self),
      every at, id in characters { @names(id, character_text(text, at)) }
    invariant token_ids.size == done
    invariant every at, id in token_ids {
      @token_ids.get(characters[tokens[at].start..tokens[at].end]) == id
    }

    token_ids.push(@token_id_of(characters[token.start..token.end]))
  }

  visible_count = is_space.count(each => not each)
  ScannedLine { text, characters, offsets, is_space, tokens, token_ids, visible_count }
}

spec fn kinds_in(text: Str) -> [names.Kind] {
  range_list(0, boundaries(text).size - 1).map(at => names.kind_of(character_text(text, at)))
}

fn part_starts_in(text: Str, offsets: [Size]) -> List<Bool> {
  proved require offsets == boundaries(text)
  claim result.size == offsets.size - 1
  claim every at, starts in result { starts == names.is_divided_at(kinds_in(text), at) }

  kinds = List.filled_by(offsets.size - 1, at => names.kind_of(text[offsets[at]..offsets[at + 1]]))
  names.later_part_starts(kinds)
}

// `part_starts` says at which characters a name is divided, and is empty if names are left whole.
fn split_tokens(characters: [Id], classes: [Class], part_starts: [Bool]) -> List<Token> {
  spec is_space = classes.map(class => class is :space)

  proved require characters.size == classes.size
  claim cover_visible(result, is_space, classes.size)
  claim result.sum(token => token.end - token.start) == is_space.count(each => not each)
  claim every token in result {
    token.letters == letters_of(characters[token.start..token.end])
  }

  claim every token in result { token.is_later_part == continues_word(classes, token.start) }
  claim every token in result {
    not token.is_later_part or part_starts.get(token.start) == true
  }

  claim every token in result {
    every at in token.start + 1..token.end {
      continues_word(classes, at) and part_starts.get(at) != true
    }
  }

  var tokens = List<Token>(), start = 0, is_later_part = false
  for at, class in classes {
    invariant 0 <= start <= at, cover_visible(tokens, is_space, start)
    invariant start == at or classes.get(at) == :word_character
    invariant is_later_part == continues_word(classes, start)
    invariant every k in start..at { not is_space[k] }
    invariant tokens.sum(token => token.end - token.start) + at - start
      == is_space[..at].count(each => not each)

    end = at + 1
    goes_on = class is :word_character and classes.get(end) == :word_character
    if goes_on and part_starts.get(end) != true { continue }
    if class is not :space {
      tokens.push(Token { start, end, letters: letters_of(characters[start..end]), is_later_part })
    }

    (start, is_later_part) = (end, goes_on)
  }

  tokens
}

spec fn continues_word(classes: [Class], at: Int) -> Bool {
  classes.get(at - 1) == :word_character and classes.get(at) == :word_character
}

fn Scanner.scan_all(edit self, texts: [Str]) -> List<ScannedLine> {
  from texts
  claim have_texts(result, texts), @extends(old self), every line in result { @has_scanned(line) }

  var lines = List<ScannedLine>()
  for done, text in texts {
    invariant have_texts(lines, texts[..done]),
      @extends(old self),
      every line in lines { @has_scanned(line) }

    lines.push(@scan(text))
  }

  lines
}

fn Scanner.id_of(edit self, character: Str) -> Id {
  claim @names(result, character), @extends(old self)

  if character.bytes.decode_char(0) is some((only, size)) and size == character.size {
    return u32(only)
  }

  @character_ids.get_or_insert(character, new_id(first_assigned_id + @character_ids.size))
}

fn Scanner.token_id_of(edit self, characters: [Id]) -> Id {
  claim @token_ids.get(characters) == result, @extends(old self)

  @token_ids.get_or_insert(characters, new_id(@token_ids.size))
}

// The last id isn't used, since a Map couldn't hold that many.
fn new_id(number: Int) -> Id {
  if 0 <= number < u32.max_value() { u32(number) } else { limits.too_large() }
}

spec fn Scanner.names(self, id: Id, character: Str) -> Bool {
  if id < first_assigned_id {
    character.bytes == utf8_of(id)
  } else {
    @character_ids.get(character) == id
  }
}

spec fn Scanner.has_scanned(self, line: ScannedLine) -> Bool {
  (every at, id in line.characters { @names(id, character_text(line.text, at)) })
    and every at, id in line.token_ids { @token_ids.get(line.token_characters(at)) == id }
}

// It divides lines the same way, and has kept all the ids that it had given.
spec fn Scanner.extends(self, earlier: Scanner) -> Bool {
  @by_parts == earlier.by_parts
    and (every character, id in earlier.character_ids { @character_ids.get(character) == id })
    and every token, id in earlier.token_ids { @token_ids.get(token) == id }
}

proof fn scanned_alike(scanner: Scanner, before: ScannedLine, after: ScannedLine) {
  require scanner.has_scanned(before), scanner.has_scanned(after)
  claim are_comparable(before, after)
}

fn letters_of(characters: [Id]) -> u64 {
  var letters: u64 = 0
  for id in characters { letters |= u64(1) << (id % 64) }
  letters
}

fn class_of(character: Str) -> Class {
  claim (result is not :space) == is_visible(character)
  claim (result is :word_character) == is_word_character(character)

  // A space that carries an accent can be seen, so every code point has to be a space.
  if character.chars.all(c => c.is_space()) { return :space }
  if character.chars.first() is some(base) and can_be_in_word(base) {
    :word_character
  } else {
    :standalone
  }
}

pub fn can_be_in_word(c: Char) -> Bool {
  if Int(c) < 128 { return c is 'a'..='z' | 'A'..='Z' | '0'..='9' | '_' }
  (unicode.is_letter(c) or unicode.is_digit(c)) and not is_written_without_spaces(c)
}

// In these scripts a run of letters is a whole clause, so each character counts as a word.
fn is_written_without_spaces(c: Char) -> Bool {
  match unicode.script(c) {
    :han | :hiragana | :katakana | :bopomofo | :yi | :tangut | :nushu | :tibetan => true
    :thai | :lao | :khmer | :myanmar | :javanese | :balinese => true
    :tai_le | :new_tai_lue | :tai_tham | :tai_viet | :ahom => true
    // These letters, such as the long vowel ー, are shared by the scripts of Japanese.
    :common => c is '〆' | '〱'..='〵' | '〼' | 'ー' | 'ｰ' | '\u{ff9e}' | '\u{ff9f}'
    else => false
  }
}

// Returns the text of the characters from `start` up to `end`.
pub fn ScannedLine.slice(self, start: Size, end: Size) -> Str {
  proved require start <= end <= @characters.size

  @text[@offsets[start]..@offsets[end]]
}

pub fn ScannedLine.token_characters(self, token: Size) -> [Id] {
  proved require token < @tokens.size

  @characters[@tokens[token].start..@tokens[token].end]
}

// Whether a character is in the same word as the one before it.
pub fn ScannedLine.is_inside_word(self, at: Size) -> Bool {
  proved require at < @characters.size
  claim result == is_inside_word(characters_of(@text), at)

  at > 0
    and class_of(@slice(at, at + 1)) is :word_character
    and class_of(@slice(at - 1, at)) is :word_character
}

pub fn ScannedLine.is_blank(self) -> Bool { @tokens.is_empty() }

// The positions of the first visible character, and just after the last. Both are 0 in a blank
// line.
pub fn ScannedLine.text_start(self) -> Size {
  claim result <= @text_end(), every at in 0..result { @is_space[at] }
  claim result == @text_end() or not @is_space[result]

  @tokens.first()?.start else 0
}

pub fn ScannedLine.text_end(self) -> Size {
  claim result <= @characters.size, every at in result..@characters.size { @is_space[at] }
  claim result == 0 or not @is_space[result - 1]

  @tokens.last()?.end else 0
}

// Returns the text without the spaces at its ends.
pub fn ScannedLine.trimmed(self) -> Str { @slice(@text_start(), @text_end()) }

pub fn trimmed(lines: [ScannedLine]) -> List<Str> { lines.map(line => line.trimmed()) }

pub fn ScannedLine.leading_spaces(self) -> [Id] { @characters[..@text_start()] }
pub fn ScannedLine.trailing_spaces(self) -> [Id] { @characters[@text_end()..] }
