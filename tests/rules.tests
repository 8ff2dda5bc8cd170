// Checks the rules in NOTES.md on generated blocks, as a user of the package.

import highlights { Percent }
import random
import ./model
import ./support/checkers {
  check_across_breaks, check_best, check_best_across_breaks, check_rules, worth_shown,
}
import ./support/generators {
  Radix, ShortReach, broken_two_ways, edited_block, edited_texts, one_part_pieces, picked_from,
  pieces_for, random_margin, random_row, repetitive_lines, shifted_table,
}
import ./support/notation { both_options, bracketed, check, compared, lines_of }

// Any block

test "the rules hold for any text" (removed: List<Text>, added: List<Text>, threshold: Percent) {
  (across_breaks, by_parts) = (each(false, true), each(false, true))
  comparison =
    highlights.compare(removed, added, threshold, across_breaks: across_breaks, by_parts: by_parts)
  check_rules(comparison, removed, added, threshold)
}

test "the rules hold however short the reach is" (
  seed: u64,
  threshold: Percent,
  reach: ShortReach,
) {
  set_time_limit(120s)
  by_parts = each(false, true)
  (removed, added) = edited_block(seed, 80, pieces_for(by_parts))
  comparison = highlights.compare(removed, added, threshold, reach, by_parts: by_parts)
  check_rules(comparison, removed, added, threshold)
}

test "across breaks, the rules hold however short the reach is" (
  seed: u64,
  threshold: Percent,
  reach: ShortReach,
) {
  set_time_limit(120s)
  by_parts = each(false, true)
  (removed, added) = edited_block(seed, 60, pieces_for(by_parts))
  _ = check_across_breaks(removed, added, threshold, reach, by_parts)
}

// Each call numbers characters and words afresh, which mustn't change how alike two lines are.
test "an edit's similarity is the one that its two lines have on their own" (
  seed: u64,
  threshold: Percent,
  reach: ShortReach,
) {
  by_parts = each(false, true)
  (removed, added) = edited_block(seed, 80, pieces_for(by_parts))
  comparison = highlights.compare(removed, added, each(0, threshold), reach, by_parts: by_parts)
  for each in comparison.pairings {
    if each.kind is :unchanged | :edited {
      (old_line, new_line) = (removed[each.removed.start], added[each.added.start])
      expect each.similarity == highlights.similarity(old_line, new_line, reach, by_parts)
    }
  }
}

test "a block whose words each have one part gets the same answer by parts" (
  seed: u64,
  threshold: Percent,
) {
  set_time_limit(120s)
  (before, after) = edited_texts(seed, 40, one_part_pieces)
  expect not model.has_parts(before) and not model.has_parts(after)

  (removed, added) = (before.lines(), after.lines())
  (reach, across_breaks) = (each(1, 64), each(false, true))
  expect highlights.compare(removed, added, threshold, reach, across_breaks, by_parts: true)
    == highlights.compare(removed, added, threshold, reach, across_breaks)
  expect highlights.similarity(before, after, reach, by_parts: true)
    == highlights.similarity(before, after, reach)
}

test "breaking a line doesn't change which of its margins' spaces are highlighted" (seed: u64) {
  var rng = random.new(seed)
  before = "{random_margin(edit rng)}a,b;c{random_margin(edit rng)}"
  after = "{random_margin(edit rng)}a,b;c{random_margin(edit rng)}"
  whole = highlights.compare([before], [after])

  (comma, semicolon) = each((",", ";|"), (",|", ";"), (",|", ";|"))
  (old_text, new_text) = (before.replace(",", comma), after.replace(";", semicolon))
  broken = compared(old_text, new_text)
  expect bracketed(broken.removed).replace("|", "") == bracketed(whole.removed)
  expect bracketed(broken.added).replace("|", "") == bracketed(whole.added)
}

// Small blocks, against the model

test "similarity agrees with the model, in both directions" (seed: u64) {
  by_parts = each(false, true)
  (before, after) = edited_texts(seed, 20, pieces_for(by_parts))
  expected = model.similarity(before, after, by_parts)
  expect highlights.similarity(before, after, by_parts: by_parts) == expected
  expect highlights.similarity(after, before, by_parts: by_parts) == expected
}

test "an edited block's pairings are the best there are" (seed: u64, threshold: Percent) {
  set_time_limit(120s)
  by_parts = each(false, true)
  (removed, added) = edited_block(seed, 30, pieces_for(by_parts))
  check_best(removed, added, threshold, by_parts)
}

test "across breaks, an edited block's pairings are the best there are" (
  seed: u64,
  threshold: Percent,
) {
  set_time_limit(120s)
  by_parts = each(false, true)
  (removed, added) = edited_block(seed, 20, pieces_for(by_parts))
  check_best_across_breaks(removed, added, threshold, by_parts)
}

// With so few words, a line can often be part of several edits, splits and joins.
test "the pairings are the best there are when several compete for a line" (
  seed: u64,
  threshold: Percent,
) {
  set_time_limit(120s)
  var rng = random.new(seed)
  for _ in 0..5 {
    check_best(repetitive_lines(edit rng), repetitive_lines(edit rng), threshold)
  }
}

test "across breaks, the best of several runs that compete for a line is chosen" (
  seed: u64,
  threshold: Percent,
) {
  set_time_limit(120s)
  var rng = random.new(seed)
  check_best_across_breaks(repetitive_lines(edit rng), repetitive_lines(edit rng), threshold)
}

// Few generated blocks have such a tie, so this one makes sure that its check is run.
test "a run is reworked if only another of its best matchings would hide the end of a word" {
  (before, after) = ("x(Item[item]__ get", "x(Item|__ get")
  check(before, after, ["reworked 0..1 0..2 84%"], both_options)
  expect model.may_hide_word_end(lines_of(before), lines_of(after))
  check_best_across_breaks(lines_of(before), lines_of(after), 50, by_parts: true)
}

test "a text that's broken anywhere is only rewrapped if its words are the same" (seed: u64) {
  set_time_limit(120s)
  by_parts = each(false, true)
  (removed, added) = broken_two_ways(seed, by_parts)
  check_best(removed, added, 50, by_parts)
  check_best_across_breaks(removed, added, 50, by_parts)
}

// The guesses beyond the reach

test "however short the reach, pairings are worth as much as pairing lines in place" (
  seed: u64,
  threshold: Percent,
  reach: ShortReach,
  across_breaks: Bool,
  by_parts: Bool,
) {
  set_time_limit(120s)
  var rng = random.new(seed)
  (removed, added) = shifted_table(edit rng)
  in_place = List.filled_by(min(removed.size, added.size), at => {
    highlights.compare([removed[at]], [added[at]], threshold, reach, by_parts: by_parts)
  })

  comparison = highlights.compare(removed, added, threshold, reach, across_breaks, by_parts)
  check_rules(comparison, removed, added, threshold)
  expect worth_shown(comparison) >= in_place.sum(worth_shown)
}

test "however short the reach, pairings are worth as much as pairing lines that occur once" (
  seed: u64,
  threshold: Percent,
  reach: ShortReach,
  across_breaks: Bool,
  by_parts: Bool,
) {
  set_time_limit(120s)
  var rng = random.new(seed)
  lines = List.filled_by(16, _ => {
    List.filled_by(rng.below(6), _ => ["0", "1", "getItem"][rng.below(3)]).join(",")
  })

  (removed, added) = (picked_from(edit rng, lines), picked_from(edit rng, lines))
  comparison = highlights.compare(removed, added, threshold, reach, across_breaks, by_parts)
  check_rules(comparison, removed, added, threshold)
  expect worth_shown(comparison) >= model.best_worth_of_copies(removed, added)
}

// No word of such a table occurs only once, and nor do most runs of three.
test "a table's rows are followed past new ones, however they're broken" (
  seed: u64,
  radix: Radix,
  reach: ShortReach,
  across_breaks: Bool,
) {
  set_time_limit(120s)
  var rng = random.new(seed), before = List<Text>(), after = List<Text>(), known_worth = 0
  for _ in 0..20 + rng.below(20) { after.push(random_row(edit rng, radix)) }

  for _ in 0..30 {
    row = random_row(edit rng, radix)
    cut = 2 + 2 * rng.below(19)
    ending = if across_breaks { "," } else { "" }
    halves: List<Text> = [row[..cut], "{row[cut..]}{ending}"]
    known_worth += worth_shown(highlights.compare([row], halves, across_breaks: across_breaks))
    before.push(row)
    after.extend(halves)
  }

  (removed, added) = if rng.below(2) == 0 { (before, after) } else { (after, before) }
  expect worth_shown(highlights.compare(removed, added, 50, reach, across_breaks)) >= known_worth
}

// The generators themselves

test "the generated blocks have every kind of pairing" {
  (across_breaks, by_parts, count) = each((false, false, 30), (true, false, 30), (true, true, 200))
  var kinds = Set<Text>()
  for seed in 0..count {
    (removed, added) = edited_block(u64(seed), 30, pieces_for(by_parts))
    comparison =
      highlights.compare(removed, added, across_breaks: across_breaks, by_parts: by_parts)
    kinds.extend(comparison.pairings.map(each => "{each.kind.name}"))
  }

  expect kinds.has("reworked") == across_breaks
  expect highlights.PairingKind.all.all(kind => kind is :reworked or kinds.has(kind.name))
}

test "the generated names often get another answer by parts" {
  var changed_count = 0
  for seed in 0..200 {
    (removed, added) = edited_block(u64(seed), 25, pieces_for(by_parts: true))
    by_parts = highlights.compare(removed, added, across_breaks: true, by_parts: true)
    if by_parts != highlights.compare(removed, added, across_breaks: true) { changed_count += 1 }
  }

  expect changed_count >= 60
}
