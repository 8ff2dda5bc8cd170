import unicode

fn scanned(text: Str) -> ScannedLine {
  var scanner = Scanner()
  scanner.scan(text)
}

fn words_of(text: Str) -> List<Text> {
  line = scanned(text)
  line.tokens.map(token => "{line.slice(token.start, token.end)}")
}

test "a word is a run of letters, digits and underscores, or one other character" {
  expect words_of("  max_2 += f(été);") == ["max_2", "+", "=", "f", "(", "été", ")", ";"]
  expect words_of("getURL2 Имя٣") == ["getURL2", "Имя٣"]
  expect words_of(" \t\u{a0}\r\n").is_empty()
  expect words_of("").is_empty()
}

// Puts a space before each word, and a slash before each later part of one.
fn divided(text: Str) -> Text {
  (line, _) = scan_lines(text, "", by_parts: true)
  shown = line.tokens.map(token => {
    "{if token.is_later_part { "/" } else { " " }}{line.slice(token.start, token.end)}"
  })

  "{shown.join("").trim_start()}"
}

// Takes words with a slash between their parts.
fn expect_parts(marked: Str) { expect divided(marked.replace("/", "")) == marked }

test "each underscore is a part to itself" {
  expect_parts("max/_/retry/_/count MAX/_/2 _/_/init/_/_ _ a/_/B")
}

test "a capital starts a part after a small letter or a digit" {
  expect_parts("get/User/Name utf8/Decode a/B 0/XFF get/X")
}

test "a capital starts a part between a capital and a small letter" {
  expect_parts("parse/HTTP/Response XML/Parser A/Bc UR/Ls")
}

test "nothing else divides a name" {
  expect_parts("sha256 SHA256 utf8decode Name HTTP AB1c 100 AB c")
}

test "capitals, small letters and digits are those of any script, with any accents" {
  expect_parts("взять/Имя νέο/Όνομα été/Été cafe\u{301}/E\u{301}te\u{301} x٣/Y a/_\u{301}/b")
  expect_parts("moj/ǅep AB/ǅep ǅ/Ab")
}

test "a letter without case is neither a capital nor a small letter" {
  expect_parts("이름Name name이름 AB이 שם/_/name")
}

test "a character that isn't in a name has no say in its parts" {
  expect divided("ABⓐB aⒶb a今_(_") == "AB ⓐ B a Ⓐ b a 今 _ ( _"
}

test "each character is a word in a script that has no spaces" {
  expect words_of("今日はrain") == ["今", "日", "は", "rain"]

  // These are Katakana, Thai, Lao, Khmer, Myanmar and Tibetan.
  letter = each("カ", "ก", "ກ", "ក", "က", "ཀ")
  expect words_of(letter.repeat(2)) == [letter, letter]
}

// Returns the letters with a Unicode property that do, or don't, make one word with a Latin letter.
fn letters_where(property: Str, joins_word: Bool) -> List<Char> {
  var letters = List<Char>()
  ranges = unicode.property_ranges(property) else panic("it's a property")
  for range in ranges.chunks(2) {
    for code in range[0]..=range[1] {
      c = Char.of(u32(code)) else continue
      if unicode.is_letter(c) and (words_of("{c}a").size == 1) == joins_word { letters.push(c) }
    }
  }

  letters
}

// With scx=, a script also has the letters that it shares with others.
test "every letter of a script that has no spaces is a word" {
  script = each(
    "scx=Han",
    "scx=Hiragana",
    "scx=Katakana",
    "Bopomofo",
    "Yi",
    "Tangut",
    "Nushu",
    "Tibetan",
    "Thai",
    "Lao",
    "Khmer",
    "Myanmar",
    "Tai_Le",
    "New_Tai_Lue",
    "Tai_Tham",
    "Tai_Viet",
    "Ahom",
    "Javanese",
    "Balinese",
  )
  expect letters_where(script, joins_word: true) == []
}

test "no letter of a script that has spaces ends a word" {
  script = each("Latin", "Greek", "Cyrillic", "Arabic", "Hebrew", "Devanagari", "Hangul")
  expect letters_where("scx={script}", joins_word: false) == []
}

test "accents, flags and joined emoji stay whole" {
  expect scanned("e\u{301}🇫🇷👩\u{200d}💻").offsets == [0, 3, 11, 22]
  expect words_of("cafe\u{301}s \u{301}") == ["cafe\u{301}s", " \u{301}"]
}

// The scanner starts afresh at each character, which mustn't change where the next one ends.
test "characters are those that one pass over the line finds" (picks: List<u8>) {
  parts = [
    "a",
    " ",
    "\r",
    "\n",
    "\u{301}",
    "\u{200d}",
    "👩",
    "🇫",
    "\u{600}",
    "क",
    "\u{94d}",
    "ᄀ",
    "ᅡ",
  ]
  text = picks.map(pick => parts[pick % parts.size]).join("")
  line = scanned(text)
  expect List.filled_by(line.characters.size, at => line.slice(at, at + 1))
    == unicode.graphemes(text).list()
}

test "spaces aren't counted as visible" { expect scanned("  a bc\t").visible_count == 3 }

test "ids are equal exactly when the text is" (first: Text, second: Text) {
  var characters = List<(Id, Text)>(), tokens = List<(Id, Text)>()
  (before, after) = scan_lines(first, second)
  for line in [before, after] {
    for at, id in line.characters { characters.push((id, "{line.slice(at, at + 1)}")) }
    for at, token in line.tokens {
      tokens.push((line.token_ids[at], "{line.slice(token.start, token.end)}"))
    }
  }

  for pairs in [characters, tokens] {
    distinct = Set.of(pairs).size
    expect Set.of(pairs.map(pair => pair.0)).size == distinct
    expect Set.of(pairs.map(pair => pair.1)).size == distinct
  }
}
