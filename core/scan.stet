// Divides lines into characters and words, and numbers those so that they're quick to compare.

import unicode
import ./characters { boundaries, boundaries_from, characters_of, is_visible }

// Two characters, or two words, from one Scanner have the same id exactly if their text is the
// same.
pub type Id = u32

// A run of letters, digits and underscores, or else one visible character. `start` and `end` are
// positions among its line's characters.
pub data Word {
  start: Size,
  end: Size,
  letters: u64,  // Has a bit set for each of its characters. Different characters may share a bit.
}

pub fn Word.size(self) -> Int { @end - @start }

// A character is a grapheme, and a visible one is any that isn't white space.
pub type ScannedLine {
  pub readonly text: Str,
  pub readonly characters: List<Id>,
  // The byte at which each character starts, and then the text's size.
  pub readonly offsets: List<Size>,
  pub readonly is_space: List<Bool>,  // For each character.
  pub readonly words: List<Word>,
  pub readonly word_ids: List<Id>,
  pub readonly visible_count: Size,
}
  claim @offsets == boundaries(@text), @offsets.size == @characters.size + 1
  claim @is_space.size == @characters.size, @word_ids.size == @words.size
  claim every at, is_space in @is_space { is_space != is_visible(characters_of(@text)[at]) }
  claim cover_visible(@words, @is_space, @is_space.size)
  claim @visible_count == @is_space.count(is_space => not is_space)
  claim @visible_count == @words.sum(word => word.end - word.start)
  claim every word in @words {
    word.letters == letters_of(@characters[word.start..word.end])
  }

// The words are in order, and have all the visible characters before `end`, and no spaces.
pub spec fn cover_visible(words: [Word], is_space: [Bool], end: Int) -> Bool {
  end <= is_space.size
    and (every word in words { word.start < word.end <= end })
    and (every j in 0..words.size {
      every i in 0..j { words[i].end <= words[j].start }
    })
    and (every word in words {
      every at in word.start..word.end { not is_space[at] }
    })
    and (every at in 0..(words.first()?.start else end) { is_space[at] })
    and (every at in (words.last()?.end else 0)..end { is_space[at] })
}

type Class = space | word_part | standalone

// A character that's one code point has that as its id, and other ids start after the last of them.
const first_assigned_id = 0x11_0000

// Lines can only be compared if the same Scanner scanned them.
pub type Scanner { ids: Map<Text, Id> }

pub fn Scanner.new() -> Scanner { Scanner { ids: Map() } }

pub fn Scanner.scan(edit self, text: Str) -> ScannedLine {
  from text
  claim result.text == text

  var characters = List<Id>(), offsets: List<Size> = [0], classes = List<Class>(), start = 0
  while start < text.size {
    invariant text.is_boundary(start),
      classes.size == characters.size,
      offsets.size == characters.size + 1
    invariant offsets[characters.size] == start
    invariant offsets[..characters.size] + boundaries_from(text, start) == boundaries(text)
    invariant characters.size <= characters_of(text).size
    invariant every at, class in classes {
      (class is not :space) == is_visible(characters_of(text)[at])
    }

    decreases text.size - start

    character = unicode.first_graphemes(text[start..], 1)
    prove character == characters_of(text)[characters.size]
    start += character.size
    offsets.push(start)
    characters.push(@id_of(character))
    classes.push(class_of(character))
  }

  is_space = classes.map(class => class is :space)
  words = split_words(characters, classes)
  word_ids = words.map(word => @id_of(text[offsets[word.start]..offsets[word.end]]))
  visible_count = is_space.count(each => not each)
  ScannedLine { text, characters, offsets, is_space, words, word_ids, visible_count }
}

fn split_words(characters: [Id], classes: [Class]) -> List<Word> {
  spec is_space = classes.map(class => class is :space)

  proved require characters.size == classes.size
  claim cover_visible(result, is_space, classes.size)
  claim result.sum(word => word.end - word.start) == is_space.count(each => not each)
  claim every word in result { word.letters == letters_of(characters[word.start..word.end]) }

  var words = List<Word>(), start = 0
  for at, class in classes {
    invariant 0 <= start <= at, cover_visible(words, is_space, start)
    invariant start == at or classes.get(at) == :word_part
    invariant every k in start..at { not is_space[k] }
    invariant words.sum(word => word.end - word.start) + at - start
      == is_space[..at].count(each => not each)
    invariant every word in words { word.letters == letters_of(characters[word.start..word.end]) }

    end = at + 1
    if class is :word_part and classes.get(end) == :word_part { continue }
    if class is not :space {
      words.push(Word { start, end, letters: letters_of(characters[start..end]) })
    }

    start = end
  }

  words
}

pub fn Scanner.scan_all(edit self, texts: [Str]) -> List<ScannedLine> {
  from texts
  claim result.size == texts.size, every at, line in result { line.text == texts[at] }

  texts.map(text => @scan(text))
}

fn Scanner.id_of(edit self, text: Str) -> Id {
  if text.bytes.decode_char(0) is some((only, size)) and size == text.size { return u32(only) }
  @ids.get_or_insert(text, u32(first_assigned_id + @ids.size))
}

fn letters_of(characters: [Id]) -> u64 {
  var letters: u64 = 0
  for id in characters { letters |= u64(1) << (id % 64) }
  letters
}

fn class_of(character: Str) -> Class {
  claim (result is not :space) == is_visible(character)

  // A space that carries an accent can be seen, so every code point has to be a space.
  if character.chars.all(c => c.is_space()) { return :space }
  if character.chars.first() is some(base) and is_word_part(base) {
    :word_part
  } else {
    :standalone
  }
}

fn is_word_part(c: Char) -> Bool {
  if Int(c) < 128 { return c is 'a'..='z' | 'A'..='Z' | '0'..='9' | '_' }
  (unicode.is_letter(c) or unicode.is_digit(c)) and not is_written_without_spaces(c)
}

// In these scripts a run of letters is a whole clause, so each character counts as a word.
fn is_written_without_spaces(c: Char) -> Bool {
  unicode.script(c) is :han | :hiragana | :katakana | :thai | :lao | :khmer | :myanmar | :tibetan
}

// Returns the text of the characters from `start` up to `end`.
pub fn ScannedLine.slice(self, start: Size, end: Size) -> Str {
  @text[@offsets[start]..@offsets[end]]
}

pub fn ScannedLine.word_characters(self, word: Size) -> [Id] {
  @characters[@words[word].start..@words[word].end]
}

pub fn ScannedLine.is_blank(self) -> Bool { @words.is_empty() }

// The positions of the first visible character, and just after the last. Both are 0 in a blank
// line.
pub fn ScannedLine.text_start(self) -> Size { @words.first()?.start else 0 }
pub fn ScannedLine.text_end(self) -> Size { @words.last()?.end else 0 }

pub fn ScannedLine.leading_spaces(self) -> [Id] { @characters[..@text_start()] }
pub fn ScannedLine.trailing_spaces(self) -> [Id] { @characters[@text_end()..] }
