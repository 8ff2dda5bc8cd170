// Divides lines into characters and words, and numbers those so that they're quick to compare.

import unicode

// Two characters, or two words, from one Scanner have the same id exactly if their text is the
// same.
pub type Id = u32

// A run of letters, digits and underscores, or else one visible character. `start` and `end` are
// positions among its line's characters.
pub data Word {
  start: Size,
  end: Size,
  letters: u64,  // Has a bit set for each of its characters. Different characters may share a bit.
}

pub fn Word.size(self) -> Int { @end - @start }

// A character is a grapheme, and a visible one is any that isn't white space.
pub data ScannedLine {
  text: Str,
  characters: List<Id>,
  offsets: List<Size>,   // The byte at which each character starts, and then the text's size.
  is_space: List<Bool>,  // For each character.
  words: List<Word>,
  word_ids: List<Id>,
  visible_count: Size,
} where offsets.size == characters.size + 1, offsets[0] == 0, offsets[characters.size] == text.size

type Class = space | word_part | standalone

// A character that's one code point has that as its id, and other ids start after the last of them.
const first_assigned_id = 0x11_0000

// Lines can only be compared if the same Scanner scanned them.
pub type Scanner { ids: Map<Text, Id> }

pub fn Scanner.new() -> Scanner { Scanner { ids: Map() } }

pub fn Scanner.scan(edit self, text: Str) -> ScannedLine {
  from text
  claim result.text == text

  var characters = List<Id>(), offsets: List<Size> = [0], classes = List<Class>()
  for character in unicode.graphemes(text) {
    offsets.push(offsets[characters.size] + character.size)
    characters.push(@id_of(character))
    classes.push(class_of(character))
  }

  var words = List<Word>(), start = 0
  for at, class in classes {
    end = at + 1
    if class is :word_part and classes.get(end) == :word_part { continue }
    if class is not :space {
      words.push(Word { start, end, letters: letters_of(characters[start..end]) })
    }

    start = end
  }

  word_ids = words.map(word => @id_of(text[offsets[word.start]..offsets[word.end]]))
  is_space = classes.map(class => class is :space)
  visible_count = words.sum(word => word.size())
  ScannedLine { text, characters, offsets, is_space, words, word_ids, visible_count }
}

pub fn Scanner.scan_all(edit self, texts: [Str]) -> List<ScannedLine> {
  from texts
  claim result.size == texts.size, every at, line in result { line.text == texts[at] }

  texts.map(text => @scan(text))
}

fn Scanner.id_of(edit self, text: Str) -> Id {
  if text.bytes.decode_char(0) is some((only, size)) and size == text.size { return u32(only) }
  @ids.get_or_insert(text, u32(first_assigned_id + @ids.size))
}

fn letters_of(characters: [Id]) -> u64 {
  var letters: u64 = 0
  for id in characters { letters |= u64(1) << (id % 64) }
  letters
}

fn class_of(character: Str) -> Class {
  // A space that carries an accent can be seen, so every code point has to be a space.
  if character.chars.all(c => c.is_space()) { return :space }
  if character.chars.first() is some(base) and is_word_part(base) {
    :word_part
  } else {
    :standalone
  }
}

fn is_word_part(c: Char) -> Bool {
  if Int(c) < 128 { return c is 'a'..='z' | 'A'..='Z' | '0'..='9' | '_' }
  (unicode.is_letter(c) or unicode.is_digit(c)) and not is_written_without_spaces(c)
}

// In these scripts a run of letters is a whole clause, so each character counts as a word.
fn is_written_without_spaces(c: Char) -> Bool {
  unicode.script(c) is :han | :hiragana | :katakana | :thai | :lao | :khmer | :myanmar | :tibetan
}

// Returns the text of the characters from `start` up to `end`.
pub fn ScannedLine.slice(self, start: Size, end: Size) -> Str {
  @text[@offsets[start]..@offsets[end]]
}

pub fn ScannedLine.word_characters(self, word: Size) -> [Id] {
  @characters[@words[word].start..@words[word].end]
}

pub fn ScannedLine.is_blank(self) -> Bool { @words.is_empty() }

// The positions of the first visible character, and just after the last. Both are 0 in a blank
// line.
pub fn ScannedLine.text_start(self) -> Size { @words.first()?.start else 0 }
pub fn ScannedLine.text_end(self) -> Size { @words.last()?.end else 0 }

pub fn ScannedLine.leading_spaces(self) -> [Id] { @characters[..@text_start()] }
pub fn ScannedLine.trailing_spaces(self) -> [Id] { @characters[@text_end()..] }
