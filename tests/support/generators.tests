// Makes the blocks that tests/rules.tests tries.

import random

pub type ShortReach = Int where 1 <= it <= 3

// There are few of these, so that lines are often alike, and they include near misses.
const pieces: List<Text> = [
  "a",
  "ab",
  "item",
  "items",
  "e",
  "e\u{301}",
  "_1",
  "(",
  ",",
  "雨",
  "🇫🇷",
  "🇫🇮",
  "👩\u{200d}💻",
  " ",
  " ",
  " ",
  "  ",
  "\t",
  "\u{a0}",
  "\n",
  "\n",
  "\n",
]

// These run together into names, and meet in every way that does or doesn't start a part.
const name_pieces: List<Text> = [
  "get",
  "item",
  "Item",
  "Items",
  "XML",
  "A",
  "Яя",
  "e\u{301}",
  "E\u{301}",
  "이",
  "8",
  "_",
  "_",
  "(",
  "雨",
  " ",
  " ",
  "\n",
  "\n",
]

pub fn pieces_for(by_parts: Bool) -> List<Text> {
  if by_parts { name_pieces } else { pieces }
}

// Each ends its word, so two of them never run together.
pub const one_part_pieces: List<Text> = [
  "item ",
  "items,",
  "Item(",
  "Items ",
  "XML ",
  "SHA256 ",
  "sha256,",
  "이Ab ",
  "E\u{301}te\u{301} ",
  "_ ",
  "雨",
  "(",
  " ",
  "\n",
  "\n",
  "\n",
]

// Returns a text of a few lines, and a copy in which some pieces, or only some breaks, have
// changed.
pub fn edited_texts(seed: u64, size: Size, choices: [Text]) -> (Text, Text) {
  var rng = random.new(seed), before = "", after = ""
  edit_odds = 2 + rng.below(30)
  for _ in 0..size {
    piece = choices[rng.below(choices.size)]
    other = choices[rng.below(choices.size)]
    before.add(piece)
    if rng.below(edit_odds) == 0 {
      after.add([other, piece + other, ""][rng.below(3)])
    } else if rng.below(12) == 0 {
      after.add(if piece == "\n" { " " } else { piece + "\n " })
    } else {
      after.add(piece)
    }
  }

  (before, after)
}

// The same, as lines.
pub fn edited_block(seed: u64, size: Size, choices: [Text]) -> (List<Text>, List<Text>) {
  (before, after) = edited_texts(seed, size, choices)
  (before.lines().map(line => "{line}"), after.lines().map(line => "{line}"))
}

pub fn repetitive_lines(edit rng: random.Rng) -> List<Text> {
  List.filled_by(2 + rng.below(4), _ => {
    List.filled_by(1 + rng.below(3), _ => ["a", "item"][rng.below(2)]).join(" ")
  })
}

// Both sides have the same visible characters, so only their words and spaces tell them apart.
pub fn broken_two_ways(seed: u64, by_parts: Bool) -> (List<Text>, List<Text>) {
  choices = if by_parts {
    ["a", "A", "Ab", "1", "_", ",", " "]
  } else {
    ["a", "1", "_", "e\u{301}", ",", "雨", " "]
  }

  var rng = random.new(seed)
  characters = List.filled_by(8, _ => choices[rng.below(7)])
  (broken_anywhere(edit rng, characters), broken_anywhere(edit rng, characters))
}

fn broken_anywhere(edit rng: random.Rng, characters: [Str]) -> List<Text> {
  text = characters.map(each => if rng.below(4) == 0 { "{each}\n" } else { "{each}" }).join("")
  text.lines().map(line => "{line.trim()}")
}

pub fn random_margin(edit rng: random.Rng) -> Text {
  List.filled_by(rng.below(4), _ => [" ", "\t", "\n"][rng.below(3)]).join("")
}

// A table whose names stay in their rows while its short values move up or down, as they do when
// it's renumbered. Some rows are also replaced, indented or blank.
pub fn shifted_table(edit rng: random.Rng) -> (List<Text>, List<Text>) {
  count = 4 + rng.below(12)
  values = List.filled_by(2 * count, _ => "{rng.below(30)} {rng.below(30)}")
  (old_shift, new_shift) = (rng.below(count), rng.below(count))
  var removed = List<Text>(), added = List<Text>()
  for at in 0..count {
    name = ["a", "ab", "item", "getItem", "x_y"][rng.below(5)].repeat(1 + rng.below(4))
    row = "{name} {values[at + new_shift]}"
    removed.push("{name} {values[at + old_shift]}")
    added.push([row, row, row, "  {row}", "other", ""][rng.below(6)])
  }

  (removed, added[..count - rng.below(3)])
}

// Picks lines in any order, so that copies cross and some occur twice, and gives them margins.
pub fn picked_from(edit rng: random.Rng, lines: [Text]) -> List<Text> {
  margins = ["", "", "", "  ", "\t", "\u{a0}", "\r\n"]
  List.filled_by(4 + rng.below(12), _ => {
    "{margins[rng.below(7)]}{lines[rng.below(lines.size)]}{margins[rng.below(7)]}"
  })
}

pub type Radix = Int where 3 <= it <= 10

pub fn random_row(edit rng: random.Rng, radix: Radix) -> Text {
  List.filled_by(20, _ => "{rng.below(radix)}").join(",")
}
