// Times the package on blocks of several shapes. Each argument is a size, such as 1000.

import random
import ./timing { Timed, timed }

fn random_word(edit rng: random.Rng, size: Size) -> Text {
  var word = ""
  for _ in 0..size { word.push_char(Char(u8(97 + rng.below(26)))) }
  word
}

// Lines of `width` words each, from a vocabulary in which some words are far commoner than others.
fn random_lines(edit rng: random.Rng, count: Size, width: Size) -> List<Text> {
  var words_rng = random.new(0)
  vocabulary = List.filled_by(5000, at => random_word(edit words_rng, 2 + at % 8))
  List.filled_by(count, _ => {
    List.filled_by(width, _ => vocabulary[rng.below(1 + rng.below(1 + rng.below(5000)))]).join(" ")
  })
}

// Changes about one word in eight.
fn edited(edit rng: random.Rng, lines: [Text]) -> List<Text> {
  lines.map(
    line => line.words().map(word => if rng.below(8) == 0 { "{word}s" } else { "{word}" }).join(" ")
  )
}

fn cell(removed: [Str], added: [Str], across_breaks: Bool, by_parts: Bool) -> Text {
  Timed { comparison, time: taken } = timed(removed, added, across_breaks, by_parts)
  "{"{comparison.pairings.size}".pad_start(7)} pairings in {"{taken}".pad_end(12)}"
}

fn time(name: Str, removed: [Str], added: [Str], by_parts: Bool = false) {
  (without, across) = (cell(removed, added, false, by_parts), cell(removed, added, true, by_parts))
  Console.print("  {name.pad_end(24)}{without} across breaks:{across}".trim_end())
}

fn time_by_parts_too(name: Str, removed: [Str], added: [Str]) {
  time(name, removed, added)
  time("  by parts", removed, added, by_parts: true)
}

// Puts twelve words on each line.
fn rewrapped(lines: [Text]) -> List<Text> {
  lines.join(" ").words().list().chunks(12).map(words => words.join(" "))
}

// Makes a name of every three words, as in one_two_three.
fn with_underscores(lines: [Text]) -> List<Text> {
  lines.map(line => line.words().list().chunks(3).map(words => words.join("_")).join(" "))
}

// The same, as in OneTwoThree.
fn with_capitals(lines: [Text]) -> List<Text> {
  lines.map(line => {
    words = line.words().map(word => word[..1].upper_ascii() + word[1..])
    words.chunks(3).map(parts => parts.join("")).join(" ")
  })
}

// Makes about half the letters capitals, as they are in base64.
fn in_mixed_case(edit rng: random.Rng, word: Str) -> Text {
  List
    .filled_by(word.size, at => {
      if rng.below(2) == 0 { word[at..at + 1].upper_ascii() } else { "{word[at..at + 1]}" }
    })
    .join("")
}

fn time_names(size: Size) {
  var rng = random.new(1)
  lines = random_lines(edit rng, size, 10)
  (changed, others) = (edited(edit rng, lines), random_lines(edit rng, size, 10))
  time_by_parts_too("edited CamelCase", with_capitals(lines), with_capitals(changed))
  time_by_parts_too("unrelated CamelCase", with_capitals(lines), with_capitals(others))
  time_by_parts_too("edited snake_case", with_underscores(lines), with_underscores(changed))
  time_by_parts_too("unrelated snake_case", with_underscores(lines), with_underscores(others))

  paragraphs = random_lines(edit rng, size / 20, 200)
  time_by_parts_too(
    "long snake_case lines",
    with_underscores(paragraphs),
    with_underscores(edited(edit rng, paragraphs)),
  )

  hashes =
    List.filled_by(2 * size, _ => "hash: {in_mixed_case(edit rng, random_word(edit rng, 64))}")
  time_by_parts_too("hashes in mixed case", hashes[..size], hashes[size..])
}

fn time_shapes(size: Size) {
  var rng = random.new(1)
  lines = random_lines(edit rng, size, 10)
  others = random_lines(edit rng, size, 10)
  time_by_parts_too("edited lines", lines, edited(edit rng, lines))
  time("unrelated lines", lines, others)
  time("edits after new lines", lines, others + edited(edit rng, lines))
  time("edited and rewrapped", lines, rewrapped(edited(edit rng, lines)))
  time("all joined", lines, [lines.join(" ")])
  time("one long line", [lines.join(" ")], [edited(edit rng, lines).join(" ")])
  time("one long word", [random_word(edit rng, 60 * size)], [random_word(edit rng, 60 * size)])
  time("repeated lines", List.filled(size, "x = f(a, b) + 1"), List.filled(size, "y = f(a, b) + 2"))

  calls = List.filled_by(size, at => "row_{at} = make(left_{at}, right_{at})")
  pieces = calls.join("\n").replace("(", "(\n").replace(", ", ",\n").replace(")", ",\n)")
  time("calls split and edited", calls, pieces.lines())

  hashes = List.filled_by(2 * size, _ => "hash: {random_word(edit rng, 64)}")
  time("lines of hashes", hashes[..size], hashes[size..])

  paragraphs = random_lines(edit rng, size / 20, 200)
  time("edited paragraphs", paragraphs, edited(edit rng, paragraphs))
  time("unrelated paragraphs", paragraphs, random_lines(edit rng, size / 20, 200))
}

fn random_digits(edit rng: random.Rng, count: Size, radix: Size) -> Text {
  List.filled_by(count, _ => rng.below(radix).to_radix(16, 1)).join("")
}

// Each number has 15 places, and only its last digit changes.
fn time_decimals(edit rng: random.Rng, count: Size, width: Size) {
  rows = List.filled_by(count, _ => {
    List.filled_by(width, _ => "{["", "-"][rng.below(2)]}0.{random_digits(edit rng, 14, 10)}")
  })

  removed = rows.map(row => row.join("1,") + "1")
  added = rows.map(row => row.join("2,") + "2")
  time("lines of {width} decimals", removed, added)
}

fn time_hex_hashes(edit rng: random.Rng, count: Size, width: Size) {
  rows = List.filled_by(2 * count, _ => {
    List.filled_by(width, _ => random_digits(edit rng, 64, 16)).join(",")
  })

  time("lines of {width} hex hashes", rows[..count], rows[count..])
}

fn time_tables(size: Size) {
  var rng = random.new(1)
  time_decimals(edit rng, size * 3 / 10, 10)
  time_decimals(edit rng, size * 6 / 100, 50)
  time_hex_hashes(edit rng, size * 9 / 10, 1)
  time_hex_hashes(edit rng, size * 6 / 100, 15)

  rows = List.filled_by(size * 3, _ => List.filled_by(10, _ => "{rng.below(10)}").join(","))
  indented = rows.map(row => "  {row}")
  time("digits after new rows", rows[size * 3 / 10..], indented)
}

fn main() -> u8 {
  for argument in Env.args() {
    size = Size.of(argument.to_int() else -1) else {
      Log.line("each argument has to be a number of lines")
      return 2
    }

    Console.print("{size} lines of 10 words, or as much text in another shape")
    time_shapes(size)
    time_names(size)
    time_tables(size)
  }

  0
}
