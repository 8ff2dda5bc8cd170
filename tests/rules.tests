// Checks the rules in NOTES.md on generated blocks, as a user of the package.

import highlights { Percent }
import random
import ./model
import ./support/checkers {
  check_across_breaks, check_best, check_best_across_breaks, check_rules, worth_shown,
}
import ./support/generators {
  Radix, ShortReach, broken_anywhere, edited_texts, name_pieces, one_part_pieces, picked_from,
  random_margin, random_row, repetitive_lines, shifted_table,
}
import ./support/notation { bracketed, compared }

test "the rules hold for any text" (removed: List<Text>, added: List<Text>, threshold: Percent) {
  comparison = highlights.compare(removed, added, threshold, across_breaks: each(false, true))
  check_rules(comparison, removed, added, threshold)
}

test "the rules hold for edited blocks, whose pairings are the best there are" (
  seed: u64,
  threshold: Percent,
) {
  (before, after) = edited_texts(seed, 30)
  check_best(before.lines(), after.lines(), threshold)
}

// With so few words, a line can often be part of several edits, splits and joins.
test "the pairings are the best there are when several compete for a line" (
  seed: u64,
  threshold: Percent,
) {
  set_time_limit(120s)
  var rng = random.new(seed)
  for _ in 0..5 {
    check_best(repetitive_lines(edit rng), repetitive_lines(edit rng), threshold)
  }
}

// Both sides have the same visible characters, so only their words and spaces tell them apart.
test "a text that's broken anywhere is only rewrapped if its words are the same" (seed: u64) {
  var rng = random.new(seed)
  characters = List.filled_by(8, _ => ["a", "1", "_", "e\u{301}", ",", "雨", " "][rng.below(7)])
  check_best(broken_anywhere(edit rng, characters), broken_anywhere(edit rng, characters), 50)
}

test "across breaks, an edited block's pairings are the best there are" (
  seed: u64,
  threshold: Percent,
) {
  set_time_limit(120s)
  (before, after) = edited_texts(seed, 20)
  check_best_across_breaks(before.lines(), after.lines(), threshold)
}

test "across breaks, the best of several runs that compete for a line is chosen" (
  seed: u64,
  threshold: Percent,
) {
  set_time_limit(120s)
  var rng = random.new(seed)
  check_best_across_breaks(repetitive_lines(edit rng), repetitive_lines(edit rng), threshold)
}

test "across breaks, the rules hold however short the reach is" (
  seed: u64,
  threshold: Percent,
  reach: ShortReach,
) {
  set_time_limit(120s)
  (before, after) = edited_texts(seed, 60)
  _ = check_across_breaks(before.lines(), after.lines(), threshold, reach)
}

test "breaking a line doesn't change which of its margins' spaces are highlighted" (seed: u64) {
  var rng = random.new(seed)
  before = "{random_margin(edit rng)}a,b;c{random_margin(edit rng)}"
  after = "{random_margin(edit rng)}a,b;c{random_margin(edit rng)}"
  whole = highlights.compare([before], [after])

  (comma, semicolon) = each((",", ";|"), (",|", ";"), (",|", ";|"))
  (old_text, new_text) = (before.replace(",", comma), after.replace(";", semicolon))
  broken = compared(old_text, new_text)
  expect bracketed(broken.removed).replace("|", "") == bracketed(whole.removed)
  expect bracketed(broken.added).replace("|", "") == bracketed(whole.added)
}

test "similarity agrees with the model, in both directions" (seed: u64) {
  (before, after) = edited_texts(seed, 20)
  expect highlights.similarity(before, after) == model.similarity(before, after)
  expect highlights.similarity(after, before) == model.similarity(before, after)
}

test "the generated blocks have every kind of pairing" {
  across_breaks = each(false, true)
  var kinds = Set<Text>()
  for seed in 0..30 {
    (before, after) = edited_texts(u64(seed), 30)
    for each in highlights.compare(
      before.lines(),
      after.lines(),
      across_breaks: across_breaks,
    ).pairings {
      kinds.add(each.kind.name)
    }
  }

  expect kinds.has("reworked") == across_breaks
  expect highlights.PairingKind.all.all(kind => kind is :reworked or kinds.has(kind.name))
}

test "the rules hold however short the reach is" (
  seed: u64,
  threshold: Percent,
  reach: ShortReach,
) {
  (before, after) = edited_texts(seed, 80)
  (removed, added) = (before.lines(), after.lines())
  check_rules(highlights.compare(removed, added, threshold, reach), removed, added, threshold)
}

// Each call numbers characters and words afresh, which mustn't change how alike two lines are.
test "an edit's similarity is the one that its two lines have on their own" (
  seed: u64,
  reach: ShortReach,
) {
  (before, after) = edited_texts(seed, 80)
  (removed, added) = (before.lines(), after.lines())
  for each in highlights.compare(removed, added, 0, reach).pairings {
    if each.kind is :unchanged | :edited {
      (old_line, new_line) = (removed[each.removed.start], added[each.added.start])
      expect each.similarity == highlights.similarity(old_line, new_line, reach)
    }
  }
}

test "by parts, the rules hold for any text" (
  removed: List<Text>,
  added: List<Text>,
  threshold: Percent,
) {
  comparison =
    highlights.compare(removed, added, threshold, across_breaks: each(false, true), by_parts: true)
  check_rules(comparison, removed, added, threshold)
}

test "by parts, similarity agrees with the model, in both directions" (seed: u64) {
  (before, after) = edited_texts(seed, 20, name_pieces)
  expected = model.similarity(before, after, by_parts: true)
  expect highlights.similarity(before, after, by_parts: true) == expected
  expect highlights.similarity(after, before, by_parts: true) == expected
}

test "by parts, an edited block's pairings are the best there are" (seed: u64, threshold: Percent) {
  set_time_limit(120s)
  (before, after) = edited_texts(seed, 25, name_pieces)
  check_best(before.lines(), after.lines(), threshold, by_parts: true)
}

test "by parts and across breaks, the pairings are the best there are" (
  seed: u64,
  threshold: Percent,
) {
  set_time_limit(120s)
  (before, after) = edited_texts(seed, 16, name_pieces)
  check_best_across_breaks(before.lines(), after.lines(), threshold, by_parts: true)
}

test "by parts, names that are broken anywhere are only rewrapped if they're the same" (seed: u64) {
  set_time_limit(120s)
  var rng = random.new(seed)
  characters = List.filled_by(8, _ => ["a", "A", "Ab", "1", "_", ",", " "][rng.below(7)])
  (removed, added) = (broken_anywhere(edit rng, characters), broken_anywhere(edit rng, characters))
  check_best(removed, added, 50, by_parts: true)
  check_best_across_breaks(removed, added, 50, by_parts: true)
}

test "by parts, the rules hold however short the reach is" (
  seed: u64,
  threshold: Percent,
  reach: ShortReach,
) {
  set_time_limit(120s)
  (before, after) = edited_texts(seed, 50, name_pieces)
  (removed, added) = (before.lines(), after.lines())
  comparison = highlights.compare(removed, added, threshold, reach, by_parts: true)
  check_rules(comparison, removed, added, threshold)
  for each in comparison.pairings {
    if each.kind is :edited {
      (old_line, new_line) = (removed[each.removed.start], added[each.added.start])
      expect each.similarity == highlights.similarity(old_line, new_line, reach, by_parts: true)
    }
  }

  _ = check_across_breaks(removed, added, threshold, reach, by_parts: true)
}

test "a block whose words each have one part gets the same answer by parts" (
  seed: u64,
  threshold: Percent,
) {
  set_time_limit(120s)
  (before, after) = edited_texts(seed, 40, one_part_pieces)
  expect not model.has_parts(before) and not model.has_parts(after)

  (removed, added) = (before.lines(), after.lines())
  (reach, across_breaks) = (each(1, 64), each(false, true))
  expect highlights.compare(removed, added, threshold, reach, across_breaks, by_parts: true)
    == highlights.compare(removed, added, threshold, reach, across_breaks)
  expect highlights.similarity(before, after, reach, by_parts: true)
    == highlights.similarity(before, after, reach)
}

test "the generated names get every kind of pairing, and other answers by parts" {
  var kinds = Set<Text>(), changed_count = 0
  for seed in 0..200 {
    (before, after) = edited_texts(u64(seed), 25, name_pieces)
    (removed, added) = (before.lines(), after.lines())
    comparison = highlights.compare(removed, added, across_breaks: true, by_parts: true)
    kinds.extend(comparison.pairings.map(each => "{each.kind.name}"))
    if comparison != highlights.compare(removed, added, across_breaks: true) { changed_count += 1 }
  }

  expect highlights.PairingKind.all.filter(kind => not kinds.has(kind.name)) == []
  expect changed_count >= 60
}

test "however short the reach, pairings are worth as much as pairing lines in place" (
  seed: u64,
  threshold: Percent,
  reach: ShortReach,
  across_breaks: Bool,
  by_parts: Bool,
) {
  set_time_limit(120s)
  var rng = random.new(seed)
  (removed, added) = shifted_table(edit rng)
  in_place = List.filled_by(min(removed.size, added.size), at => {
    highlights.compare([removed[at]], [added[at]], threshold, reach, by_parts: by_parts)
  })

  comparison = highlights.compare(removed, added, threshold, reach, across_breaks, by_parts)
  check_rules(comparison, removed, added, threshold)
  expect worth_shown(comparison) >= in_place.sum(worth_shown)
}

test "however short the reach, pairings are worth as much as pairing lines that occur once" (
  seed: u64,
  threshold: Percent,
  reach: ShortReach,
  across_breaks: Bool,
  by_parts: Bool,
) {
  set_time_limit(120s)
  var rng = random.new(seed)
  lines = List.filled_by(16, _ => {
    List.filled_by(rng.below(6), _ => ["0", "1", "getItem"][rng.below(3)]).join(",")
  })

  (removed, added) = (picked_from(edit rng, lines), picked_from(edit rng, lines))
  comparison = highlights.compare(removed, added, threshold, reach, across_breaks, by_parts)
  check_rules(comparison, removed, added, threshold)
  expect worth_shown(comparison) >= model.best_worth_of_copies(removed, added)
}

// No word of such a table occurs only once, and nor do most runs of three.
test "a table's rows are followed past new ones, however they're broken" (
  seed: u64,
  radix: Radix,
  reach: ShortReach,
  across_breaks: Bool,
) {
  set_time_limit(120s)
  var rng = random.new(seed), before = List<Text>(), after = List<Text>(), known_worth = 0
  for _ in 0..20 + rng.below(20) { after.push(random_row(edit rng, radix)) }

  for _ in 0..30 {
    row = random_row(edit rng, radix)
    cut = 2 + 2 * rng.below(19)
    ending = if across_breaks { "," } else { "" }
    halves: List<Text> = [row[..cut], "{row[cut..]}{ending}"]
    known_worth += worth_shown(highlights.compare([row], halves, across_breaks: across_breaks))
    before.push(row)
    after.extend(halves)
  }

  (removed, added) = if rng.below(2) == 0 { (before, after) } else { (after, before) }
  expect worth_shown(highlights.compare(removed, added, 50, reach, across_breaks)) >= known_worth
}
