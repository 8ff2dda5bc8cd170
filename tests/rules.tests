// Checks the rules in NOTES.md on generated blocks, as a user of the package.

import highlights { Comparison, Line, LineRange, Percent, Reach }
import random
import ./model
import ./support/notation { bracketed, compared }

// There are few of these, so that lines are often alike, and they include near misses.
const pieces: List<Text> = [
  "a",
  "ab",
  "item",
  "items",
  "e",
  "e\u{301}",
  "_1",
  "(",
  ",",
  "雨",
  "🇫🇷",
  "🇫🇮",
  "👩\u{200d}💻",
  " ",
  " ",
  " ",
  "  ",
  "\t",
  "\u{a0}",
  "\n",
  "\n",
  "\n",
]

// These run together into names, and meet in every way that does or doesn't start a part.
const name_pieces: List<Text> = [
  "get",
  "item",
  "Item",
  "Items",
  "XML",
  "A",
  "Яя",
  "e\u{301}",
  "E\u{301}",
  "이",
  "8",
  "_",
  "_",
  "(",
  "雨",
  " ",
  " ",
  "\n",
  "\n",
]

// Returns a text of a few lines, and a copy in which some pieces, or only some breaks, have
// changed.
fn edited_texts(seed: u64, size: Size, choices: [Text] = pieces) -> (Text, Text) {
  var rng = random.new(seed), before = "", after = ""
  edit_odds = 2 + rng.below(30)
  for _ in 0..size {
    piece = choices[rng.below(choices.size)]
    other = choices[rng.below(choices.size)]
    before.add(piece)
    if rng.below(edit_odds) == 0 {
      after.add([other, piece + other, ""][rng.below(3)])
    } else if rng.below(12) == 0 {
      after.add(if piece == "\n" { " " } else { piece + "\n " })
    } else {
      after.add(piece)
    }
  }

  (before, after)
}

fn plain_text(line: Line) -> Text {
  line.spans.filter(span => not span.is_highlighted).map(span => span.text).join("")
}

fn check_spans(lines: [Line], texts: [Str]) {
  expect lines.size == texts.size
  for at, line in lines {
    expect line.spans.map(span => span.text).join("") == texts[at]
    expect line.spans.flat_map(span => model.characters_of(span.text))
      == model.characters_of(texts[at])
    for i, span in line.spans {
      expect not span.text.is_empty()
      if i > 0 {
        expect span.is_highlighted != line.spans[i - 1].is_highlighted
      }
    }
  }
}

fn check_unpaired(lines: [Line]) {
  expect lines.all(line => line.spans.all(span => not span.is_highlighted))
}

fn check_rules(comparison: Comparison, removed: [Str], added: [Str], threshold: Percent) {
  check_spans(comparison.removed, removed)
  check_spans(comparison.added, added)

  var old_end = 0, new_end = 0
  for pairing in comparison.pairings {
    expect pairing.removed.start >= old_end and pairing.added.start >= new_end
    check_unpaired(comparison.removed[old_end..pairing.removed.start])
    check_unpaired(comparison.added[new_end..pairing.added.start])
    old_end = pairing.removed.end
    new_end = pairing.added.end

    before = removed[pairing.removed.start..old_end]
    after = added[pairing.added.start..new_end]
    expect pairing.similarity >= threshold
    expect pairing.kind is :reworked
      or pairing.kind == match (before.size, after.size) {
        (1, 1) => if before[0] == after[0] { :unchanged } else { :edited }
        (1, _) => :split
        (_, 1) => :joined
        else => :rewrapped
      }

    old_lines = comparison.removed[pairing.removed.start..old_end]
    new_lines = comparison.added[pairing.added.start..new_end]
    if pairing.kind is :unchanged | :edited {
      expect plain_text(old_lines[0]) == plain_text(new_lines[0])
    } else if pairing.kind is :reworked {
      check_reworked(old_lines, new_lines, before, after)
    } else {
      expect model.is_reflow(before, after)
      expect old_lines.map(line => line.marked("[", "]"))
        == model.with_marked_margins(before, after)
      expect new_lines.map(line => line.marked("[", "]"))
        == model.with_marked_margins(after, before)
    }

    // The similarity is what the reader sees.
    visible = before.sum(model.visible_count) + after.sum(model.visible_count)
    plain = old_lines.sum(visible_plain_count) + new_lines.sum(visible_plain_count)
    expect pairing.similarity == if visible == 0 { 100 } else { 100 * plain / visible }
  }

  check_unpaired(comparison.removed[old_end..])
  check_unpaired(comparison.added[new_end..])
  check_rows(comparison)
}

fn check_reworked(old_lines: [Line], new_lines: [Line], before: [Str], after: [Str]) {
  expect 2 <= max(before.size, after.size) <= 20
  expect not model.is_reflow(before, after)
  old_plain = old_lines.map(plain_text)
  new_plain = new_lines.map(plain_text)
  expect model.differ_only_at_ends(old_plain, new_plain)
  check_ends_of_lines(old_lines, before, after)
  check_ends_of_lines(new_lines, after, before)
  check_words_stay_whole(old_lines, new_lines)
  check_words_stay_whole(new_lines, old_lines)

  // Every cut parts some plain character from its partner.
  for i in 0..=before.size {
    for j in 0..=after.size {
      if 0 < i + j < before.size + after.size {
        expect old_lines[..i].sum(visible_plain_count) != new_lines[..j].sum(visible_plain_count)
      }
    }
  }
}

// Returns each plain visible character, with all that's between it and the one before. A
// highlighted visible character is given as "!", and a break as "\n".
fn plain_after_gaps(lines: [Line]) -> List<(Text, Text)> {
  var found = List<(Text, Text)>(), gap = ""
  for line in lines {
    for span in line.spans {
      for character in model.characters_of(span.text) {
        if model.is_space(character) {
          gap.add(character)
        } else if span.is_highlighted {
          gap.add("!")
        } else {
          found.push((replace(edit gap, ""), character))
        }
      }
    }

    gap.add("\n")
  }

  found
}

// If two plain characters are side by side in one word, no spaces or breaks alone part their
// partners.
fn check_words_stay_whole(lines: [Line], other_side: [Line]) {
  (here, there) = (plain_after_gaps(lines), plain_after_gaps(other_side))
  for at in 1..here.size {
    (gap, character) = here[at]
    if gap.is_empty() and model.is_word_part(here[at - 1].1) and model.is_word_part(character) {
      expect there[at].0.is_empty() or there[at].0.contains("!")
    }
  }
}

// With only the highlights on the spaces at the ends of its lines, a run looks like a split.
fn check_ends_of_lines(lines: [Line], texts: [Str], other_side: [Str]) {
  for at, expected in model.with_marked_margins(texts, other_side) {
    (start, text, _) = model.margins_of(texts[at])
    marked = lines[at].spans.flat_map(span => {
      model.characters_of(span.text)
        .map(each => if span.is_highlighted { "[{each}]" } else { each })
    })

    indent = marked[..start.size].join("").replace("][", "")
    ending = marked[start.size + text.size..].join("").replace("][", "")
    expect indent + text.join("") + ending == expected
  }
}

fn check_rows(comparison: Comparison) {
  rows = comparison.rows()
  expect rows.filter_map(row => row.removed) == List.filled_by(comparison.removed.size, at => at)
  expect rows.filter_map(row => row.added) == List.filled_by(comparison.added.size, at => at)

  for row in rows {
    old_pairing = comparison.pairings.first_where(each => is_in(row.removed, each.removed))
    new_pairing = comparison.pairings.first_where(each => is_in(row.added, each.added))
    expect row.removed is not none or row.added is not none
    expect row.kind == (old_pairing?.kind else new_pairing?.kind)
    if row.removed is not none and row.added is not none {
      expect old_pairing is not none and old_pairing == new_pairing
    }
  }

  // A pairing's lines go down both sides together, from the same row.
  for each in comparison.pairings {
    for offset in 0..min(each.removed.size(), each.added.size()) {
      expect rows.any(row => {
        row.removed == each.removed.start + offset and row.added == each.added.start + offset
      })
    }
  }
}

fn is_in(position: Size?, range: LineRange) -> Bool {
  position is some(at) and range.start <= at < range.end
}

fn visible_plain_count(line: Line) -> Int {
  line.spans.sum(span => if span.is_highlighted { 0 } else { model.visible_count(span.text) })
}

test "the rules hold for any text" (removed: List<Text>, added: List<Text>, threshold: Percent) {
  comparison = highlights.compare(removed, added, threshold, across_breaks: each(false, true))
  check_rules(comparison, removed, added, threshold)
}

test "the rules hold for edited blocks, whose pairings are the best there are" (
  seed: u64,
  threshold: Percent,
) {
  (before, after) = edited_texts(seed, 30)
  check_best(before.lines(), after.lines(), threshold)
}

// With so few words, a line can often be part of several edits, splits and joins.
test "the pairings are the best there are when several compete for a line" (
  seed: u64,
  threshold: Percent,
) {
  set_time_limit(120s)
  var rng = random.new(seed)
  for _ in 0..5 {
    check_best(repetitive_lines(edit rng), repetitive_lines(edit rng), threshold)
  }
}

fn repetitive_lines(edit rng: random.Rng) -> List<Text> {
  List.filled_by(2 + rng.below(4), _ => {
    List.filled_by(1 + rng.below(3), _ => ["a", "item"][rng.below(2)]).join(" ")
  })
}

// Both sides have the same visible characters, so only their words and spaces tell them apart.
test "a text that's broken anywhere is only rewrapped if its words are the same" (seed: u64) {
  var rng = random.new(seed)
  characters = List.filled_by(8, _ => ["a", "1", "_", "e\u{301}", ",", "雨", " "][rng.below(7)])
  check_best(broken_anywhere(edit rng, characters), broken_anywhere(edit rng, characters), 50)
}

fn broken_anywhere(edit rng: random.Rng, characters: [Str]) -> List<Text> {
  text = characters.map(each => if rng.below(4) == 0 { "{each}\n" } else { "{each}" }).join("")
  text.lines().map(line => "{line.trim()}")
}

fn check_best(removed: [Str], added: [Str], threshold: Percent, by_parts: Bool = false) {
  comparison = highlights.compare(removed, added, threshold, by_parts: by_parts)
  check_rules(comparison, removed, added, threshold)
  expect comparison.pairings.all(each => each.kind is not :reworked)
  expect worth_of(comparison, removed, added, threshold, by_parts)
    == model.best_worth(removed, added, threshold, false, by_parts)
}

fn worth_of(
  comparison: Comparison,
  removed: [Str],
  added: [Str],
  threshold: Percent,
  by_parts: Bool,
) -> Int {
  comparison.pairings.sum(each => {
    model.worth(
      removed[each.removed.start..each.removed.end],
      added[each.added.start..each.added.end],
      threshold,
      by_parts,
    )
  })
}

// Checks what holds of any block with `across_breaks`, and returns its comparison.
fn check_across_breaks(
  removed: [Str],
  added: [Str],
  threshold: Percent,
  reach: Reach,
  by_parts: Bool = false,
) -> Comparison {
  comparison =
    highlights.compare(removed, added, threshold, reach, across_breaks: true, by_parts: by_parts)
  check_rules(comparison, removed, added, threshold)
  for each in comparison.pairings {
    if each.kind is :reworked {
      before = removed[each.removed.start..each.removed.end]
      after = added[each.added.start..each.added.end]
      expect model.is_rework(before, after, by_parts)
      expect each.similarity == model.similarity(before.join(" "), after.join(" "), by_parts)
    }
  }

  without = highlights.compare(removed, added, threshold, reach, by_parts: by_parts)
  if comparison != without {
    expect worth_shown(comparison) > worth_shown(without)
    expect comparison.pairings.any(each => each.kind is :reworked)
  }

  comparison
}

fn worth_shown(comparison: Comparison) -> Int {
  comparison.pairings.sum(each => {
    kept = comparison.removed[each.removed.start..each.removed.end].sum(visible_plain_count)
    kept * each.similarity + if each.kind is :unchanged { 2 } else { 1 }
  })
}

fn check_best_across_breaks(
  removed: [Str],
  added: [Str],
  threshold: Percent,
  by_parts: Bool = false,
) {
  comparison = check_across_breaks(removed, added, threshold, highlights.default_reach, by_parts)
  worth = worth_of(comparison, removed, added, threshold, by_parts)
  best = model.best_worth(removed, added, threshold, true, by_parts)

  // Two runs may have several best matchings, of which only some hide the end of a word. The model
  // leaves those runs out, and the package takes them if the matching that it shows hides none.
  settles_tie = by_parts and comparison.pairings.any(each => {
    before = removed[each.removed.start..each.removed.end]
    each.kind is :reworked
      and model.may_hide_word_end(before, added[each.added.start..each.added.end])
  })

  expect if settles_tie { worth >= best } else { worth == best }
}

test "across breaks, an edited block's pairings are the best there are" (
  seed: u64,
  threshold: Percent,
) {
  set_time_limit(120s)
  (before, after) = edited_texts(seed, 20)
  check_best_across_breaks(before.lines(), after.lines(), threshold)
}

test "across breaks, the best of several runs that compete for a line is chosen" (
  seed: u64,
  threshold: Percent,
) {
  set_time_limit(120s)
  var rng = random.new(seed)
  check_best_across_breaks(repetitive_lines(edit rng), repetitive_lines(edit rng), threshold)
}

test "across breaks, the rules hold however short the reach is" (
  seed: u64,
  threshold: Percent,
  reach: ShortReach,
) {
  set_time_limit(120s)
  (before, after) = edited_texts(seed, 60)
  _ = check_across_breaks(before.lines(), after.lines(), threshold, reach)
}

fn random_margin(edit rng: random.Rng) -> Text {
  List.filled_by(rng.below(4), _ => [" ", "\t", "\n"][rng.below(3)]).join("")
}

test "breaking a line doesn't change which of its margins' spaces are highlighted" (seed: u64) {
  var rng = random.new(seed)
  before = "{random_margin(edit rng)}a,b;c{random_margin(edit rng)}"
  after = "{random_margin(edit rng)}a,b;c{random_margin(edit rng)}"
  whole = highlights.compare([before], [after])

  (comma, semicolon) = each((",", ";|"), (",|", ";"), (",|", ";|"))
  (old_text, new_text) = (before.replace(",", comma), after.replace(";", semicolon))
  broken = compared(old_text, new_text)
  expect bracketed(broken.removed).replace("|", "") == bracketed(whole.removed)
  expect bracketed(broken.added).replace("|", "") == bracketed(whole.added)
}

test "similarity agrees with the model, in both directions" (seed: u64) {
  (before, after) = edited_texts(seed, 20)
  expect highlights.similarity(before, after) == model.similarity(before, after)
  expect highlights.similarity(after, before) == model.similarity(before, after)
}

test "the generated blocks have every kind of pairing" {
  across_breaks = each(false, true)
  var kinds = Set<Text>()
  for seed in 0..30 {
    (before, after) = edited_texts(u64(seed), 30)
    for each in highlights.compare(
      before.lines(),
      after.lines(),
      across_breaks: across_breaks,
    ).pairings {
      kinds.add(each.kind.name)
    }
  }

  expect kinds.has("reworked") == across_breaks
  expect highlights.PairingKind.all.all(kind => kind is :reworked or kinds.has(kind.name))
}

type ShortReach = Int where 1 <= it <= 3

test "the rules hold however short the reach is" (
  seed: u64,
  threshold: Percent,
  reach: ShortReach,
) {
  (before, after) = edited_texts(seed, 80)
  (removed, added) = (before.lines(), after.lines())
  check_rules(highlights.compare(removed, added, threshold, reach), removed, added, threshold)
}

// Each call numbers characters and words afresh, which mustn't change how alike two lines are.
test "an edit's similarity is the one that its two lines have on their own" (
  seed: u64,
  reach: ShortReach,
) {
  (before, after) = edited_texts(seed, 80)
  (removed, added) = (before.lines(), after.lines())
  for each in highlights.compare(removed, added, 0, reach).pairings {
    if each.kind is :unchanged | :edited {
      (old_line, new_line) = (removed[each.removed.start], added[each.added.start])
      expect each.similarity == highlights.similarity(old_line, new_line, reach)
    }
  }
}

test "by parts, the rules hold for any text" (
  removed: List<Text>,
  added: List<Text>,
  threshold: Percent,
) {
  comparison =
    highlights.compare(removed, added, threshold, across_breaks: each(false, true), by_parts: true)
  check_rules(comparison, removed, added, threshold)
}

test "by parts, similarity agrees with the model, in both directions" (seed: u64) {
  (before, after) = edited_texts(seed, 20, name_pieces)
  expected = model.similarity(before, after, by_parts: true)
  expect highlights.similarity(before, after, by_parts: true) == expected
  expect highlights.similarity(after, before, by_parts: true) == expected
}

test "by parts, an edited block's pairings are the best there are" (seed: u64, threshold: Percent) {
  set_time_limit(120s)
  (before, after) = edited_texts(seed, 25, name_pieces)
  check_best(before.lines(), after.lines(), threshold, by_parts: true)
}

test "by parts and across breaks, the pairings are the best there are" (
  seed: u64,
  threshold: Percent,
) {
  set_time_limit(120s)
  (before, after) = edited_texts(seed, 16, name_pieces)
  check_best_across_breaks(before.lines(), after.lines(), threshold, by_parts: true)
}

test "by parts, names that are broken anywhere are only rewrapped if they're the same" (seed: u64) {
  set_time_limit(120s)
  var rng = random.new(seed)
  characters = List.filled_by(8, _ => ["a", "A", "Ab", "1", "_", ",", " "][rng.below(7)])
  (removed, added) = (broken_anywhere(edit rng, characters), broken_anywhere(edit rng, characters))
  check_best(removed, added, 50, by_parts: true)
  check_best_across_breaks(removed, added, 50, by_parts: true)
}

test "by parts, the rules hold however short the reach is" (
  seed: u64,
  threshold: Percent,
  reach: ShortReach,
) {
  set_time_limit(120s)
  (before, after) = edited_texts(seed, 50, name_pieces)
  (removed, added) = (before.lines(), after.lines())
  comparison = highlights.compare(removed, added, threshold, reach, by_parts: true)
  check_rules(comparison, removed, added, threshold)
  for each in comparison.pairings {
    if each.kind is :edited {
      (old_line, new_line) = (removed[each.removed.start], added[each.added.start])
      expect each.similarity == highlights.similarity(old_line, new_line, reach, by_parts: true)
    }
  }

  _ = check_across_breaks(removed, added, threshold, reach, by_parts: true)
}

// Each ends its word, so two of them never run together.
const one_part_pieces: List<Text> = [
  "item ",
  "items,",
  "Item(",
  "Items ",
  "XML ",
  "SHA256 ",
  "sha256,",
  "이Ab ",
  "E\u{301}te\u{301} ",
  "_ ",
  "雨",
  "(",
  " ",
  "\n",
  "\n",
  "\n",
]

test "a block whose words each have one part gets the same answer by parts" (
  seed: u64,
  threshold: Percent,
) {
  set_time_limit(120s)
  (before, after) = edited_texts(seed, 40, one_part_pieces)
  expect not model.has_parts(before) and not model.has_parts(after)

  (removed, added) = (before.lines(), after.lines())
  (reach, across_breaks) = (each(1, 64), each(false, true))
  expect highlights.compare(removed, added, threshold, reach, across_breaks, by_parts: true)
    == highlights.compare(removed, added, threshold, reach, across_breaks)
  expect highlights.similarity(before, after, reach, by_parts: true)
    == highlights.similarity(before, after, reach)
}

test "the generated names get every kind of pairing, and other answers by parts" {
  var kinds = Set<Text>(), changed_count = 0
  for seed in 0..200 {
    (before, after) = edited_texts(u64(seed), 25, name_pieces)
    (removed, added) = (before.lines(), after.lines())
    comparison = highlights.compare(removed, added, across_breaks: true, by_parts: true)
    kinds.extend(comparison.pairings.map(each => "{each.kind.name}"))
    if comparison != highlights.compare(removed, added, across_breaks: true) { changed_count += 1 }
  }

  expect highlights.PairingKind.all.filter(kind => not kinds.has(kind.name)) == []
  expect changed_count >= 60
}

// A table whose names stay in their rows while its short values move up or down, as they do when
// it's renumbered. Some rows are also replaced, indented or blank.
fn shifted_table(edit rng: random.Rng) -> (List<Text>, List<Text>) {
  count = 4 + rng.below(12)
  values = List.filled_by(2 * count, _ => "{rng.below(30)} {rng.below(30)}")
  (old_shift, new_shift) = (rng.below(count), rng.below(count))
  var removed = List<Text>(), added = List<Text>()
  for at in 0..count {
    name = ["a", "ab", "item", "getItem", "x_y"][rng.below(5)].repeat(1 + rng.below(4))
    row = "{name} {values[at + new_shift]}"
    removed.push("{name} {values[at + old_shift]}")
    added.push([row, row, row, "  {row}", "other", ""][rng.below(6)])
  }

  (removed, added[..count - rng.below(3)])
}

test "however short the reach, pairings are worth as much as pairing lines in place" (
  seed: u64,
  threshold: Percent,
  reach: ShortReach,
  across_breaks: Bool,
  by_parts: Bool,
) {
  set_time_limit(120s)
  var rng = random.new(seed)
  (removed, added) = shifted_table(edit rng)
  in_place = List.filled_by(min(removed.size, added.size), at => {
    highlights.compare([removed[at]], [added[at]], threshold, reach, by_parts: by_parts)
  })

  comparison = highlights.compare(removed, added, threshold, reach, across_breaks, by_parts)
  check_rules(comparison, removed, added, threshold)
  expect worth_shown(comparison) >= in_place.sum(worth_shown)
}

// Picks lines in any order, so that copies cross and some occur twice, and gives them margins.
fn picked_from(edit rng: random.Rng, lines: [Text]) -> List<Text> {
  margins = ["", "", "", "  ", "\t", "\u{a0}", "\r\n"]
  List.filled_by(4 + rng.below(12), _ => {
    "{margins[rng.below(7)]}{lines[rng.below(lines.size)]}{margins[rng.below(7)]}"
  })
}

test "however short the reach, pairings are worth as much as pairing lines that occur once" (
  seed: u64,
  threshold: Percent,
  reach: ShortReach,
  across_breaks: Bool,
  by_parts: Bool,
) {
  set_time_limit(120s)
  var rng = random.new(seed)
  lines = List.filled_by(16, _ => {
    List.filled_by(rng.below(6), _ => ["0", "1", "getItem"][rng.below(3)]).join(",")
  })

  (removed, added) = (picked_from(edit rng, lines), picked_from(edit rng, lines))
  comparison = highlights.compare(removed, added, threshold, reach, across_breaks, by_parts)
  check_rules(comparison, removed, added, threshold)
  expect worth_shown(comparison) >= model.best_worth_of_copies(removed, added)
}

type Radix = Int where 3 <= it <= 10

fn random_row(edit rng: random.Rng, radix: Radix) -> Text {
  List.filled_by(20, _ => "{rng.below(radix)}").join(",")
}

// No word of such a table occurs only once, and nor do most runs of three.
test "a table's rows are followed past new ones, however they're broken" (
  seed: u64,
  radix: Radix,
  reach: ShortReach,
  across_breaks: Bool,
) {
  set_time_limit(120s)
  var rng = random.new(seed), before = List<Text>(), after = List<Text>(), known_worth = 0
  for _ in 0..20 + rng.below(20) { after.push(random_row(edit rng, radix)) }

  for _ in 0..30 {
    row = random_row(edit rng, radix)
    cut = 2 + 2 * rng.below(19)
    ending = if across_breaks { "," } else { "" }
    halves: List<Text> = [row[..cut], "{row[cut..]}{ending}"]
    known_worth += worth_shown(highlights.compare([row], halves, across_breaks: across_breaks))
    before.push(row)
    after.extend(halves)
  }

  (removed, added) = if rng.below(2) == 0 { (before, after) } else { (after, before) }
  expect worth_shown(highlights.compare(removed, added, 50, reach, across_breaks)) >= known_worth
}
