// Slow, plain versions of the package's definitions. They call nothing of the package's.

import unicode

pub fn characters_of(text: Str) -> List<Text> { unicode.graphemes(text).map(each => "{each}") }

pub fn is_space(character: Str) -> Bool { unicode.trim(character).is_empty() }

pub fn visible_count(text: Str) -> Int { characters_of(text).count(each => not is_space(each)) }

// These only know the letters that the generated lines use.
fn is_small(character: Str) -> Bool {
  "abcdefghijklmnopqrstuvwxyzя".contains(character) or character == "e\u{301}"
}

fn is_capital(character: Str) -> Bool {
  "ABCDEFGHIJKLMNOPQRSTUVWXYZЯ".contains(character) or character == "E\u{301}"
}

fn is_digit(character: Str) -> Bool { "0123456789".contains(character) }

pub fn is_word_character(character: Str) -> Bool {
  is_small(character) or is_capital(character) or is_digit(character) or "_이".contains(character)
}

fn words_of(text: Str) -> List<List<Text>> {
  var words = List<List<Text>>(), is_in_word = false
  for character in characters_of(text) {
    if is_in_word and is_word_character(character) {
      words[words.size - 1].push(character)
    } else if not is_space(character) {
      words.push([character])
    }

    is_in_word = is_word_character(character)
  }

  words
}

fn starts_part(word: [Text], at: Size) -> Bool {
  if at == 0 or word[at] == "_" or word[at - 1] == "_" { return true }
  if not is_capital(word[at]) { return false }
  if is_small(word[at - 1]) or is_digit(word[at - 1]) { return true }
  is_capital(word[at - 1]) and at + 1 < word.size and is_small(word[at + 1])
}

fn parts_of(text: Str) -> List<List<Text>> {
  var parts = List<List<Text>>()
  for word in words_of(text) {
    for at, character in word {
      if starts_part(word, at) { parts.push([]) }
      parts[parts.size - 1].push(character)
    }
  }

  parts
}

// Whether some word has more than one part.
pub fn has_parts(text: Str) -> Bool { parts_of(text) != words_of(text) }

// The most that can be gained by matching items one to one, in order.
fn best_matching(rows: Size, columns: Size, gain_of: fn(Size, Size) -> Int) -> Int {
  var best = List.filled(rows + 1, List.filled(columns + 1, 0))
  for i in 0..rows {
    for j in 0..columns {
      best[i + 1][j + 1] = max(best[i][j] + gain_of(i, j), max(best[i][j + 1], best[i + 1][j]))
    }
  }

  best[rows][columns]
}

// The most visible characters of each line that can be left plain.
pub fn kept_count(removed: Str, added: Str, by_parts: Bool) -> Int {
  before = if by_parts { parts_of(removed) } else { words_of(removed) }
  after = if by_parts { parts_of(added) } else { words_of(added) }
  kept_in_words(before, after)
}

fn kept_in_words(before: [List<Text>], after: [List<Text>]) -> Int {
  best_matching(before.size, after.size, (i, j) => kept_in_word(before[i], after[j]))
}

fn kept_in_word(before: [Text], after: [Text]) -> Int {
  shared = best_matching(before.size, after.size, (x, y) => Int(before[x] == after[y]))
  if 3 * shared >= before.size + after.size { shared } else { 0 }
}

pub fn similarity(removed: Str, added: Str, by_parts: Bool = false) -> Int {
  visible = visible_count(removed) + visible_count(added)
  if visible == 0 { 100 } else { 200 * kept_count(removed, added, by_parts) / visible }
}

// Lists the visible characters, each with the spaces before it, or with none if it starts a line.
fn spaced_characters(lines: [Str]) -> List<(Text, Text?)> {
  var spaced = List<(Text, Text?)>()
  for line in lines {
    var spaces: Text? = none
    for character in characters_of(line) {
      if is_space(character) {
        spaces = spaces.map(text => text + character)
      } else {
        spaced.push((character, spaces))
        spaces = ""
      }
    }
  }

  spaced
}

// Whether two runs of lines have the same words, and differ only in their breaks and in the spaces
// at the ends of lines.
pub fn is_reflow(removed: [Str], added: [Str]) -> Bool {
  ends = [removed[0], removed[removed.size - 1], added[0], added[added.size - 1]]
  if removed.size + added.size == 2 or ends.any(line => is_space(line)) { return false }
  removed.flat_map(words_of) == added.flat_map(words_of) and differ_only_at_ends(removed, added)
}

// Whether two runs are the same, but for their breaks and the spaces at the ends of lines.
pub fn differ_only_at_ends(removed: [Str], added: [Str]) -> Bool {
  before = spaced_characters(removed)
  after = spaced_characters(added)
  if before.size != after.size { return false }
  for at, (character, spaces) in before {
    (other, other_spaces) = after[at]
    if character != other { return false }
    if spaces is not none and other_spaces is not none and spaces != other_spaces { return false }
  }

  true
}

// One side of a reflow, with brackets around the spaces at its two ends that the other side lacks.
pub fn with_marked_margins(lines: [Str], other_side: [Str]) -> List<Text> {
  (indent, _, _) = margins_of(other_side[0])
  (_, _, ending) = margins_of(other_side[other_side.size - 1])
  List.filled_by(lines.size, at => {
    (start, text, end) = margins_of(lines[at])
    marked_where_changed(start, if at == 0 { indent } else { start })
      + text.join("")
      + marked_where_changed(end, if at == lines.size - 1 { ending } else { end })
  })
}

// A line's leading spaces, its text and its trailing spaces.
pub fn margins_of(line: Str) -> (List<Text>, List<Text>, List<Text>) {
  all = characters_of(line)
  start = all.find_where(each => not is_space(each)) else return (all, [], [])
  end = (all.find_last_where(each => not is_space(each)) else start) + 1
  (all[..start], all[start..end], all[end..])
}

fn marked_where_changed(spaces: [Text], others: [Text]) -> Text {
  start = shared_at_start(spaces, others)
  end = spaces.size - shared_at_start(spaces[start..].reversed(), others[start..].reversed())
  if start == end { return spaces.join("") }
  "{spaces[..start].join("")}[{spaces[start..end].join("")}]{spaces[end..].join("")}"
}

fn shared_at_start(spaces: [Text], others: [Text]) -> Int {
  for at, space in spaces {
    if others.get(at) != space { return at }
  }

  spaces.size
}

// What it's worth to pair two runs of lines, or 0 if they're too unlike.
pub fn worth(removed: [Str], added: [Str], threshold: Int, by_parts: Bool) -> Int {
  if is_reflow(removed, added) { return 100 * removed.sum(line => visible_count(line)) + 1 }
  (before, after) = (removed.join(" "), added.join(" "))
  percent = similarity(before, after, by_parts)
  if percent < threshold { return 0 }
  kept_count(before, after, by_parts) * percent + if removed == added { 2 } else { 1 }
}

fn kept_in_runs(removed: [Str], added: [Str], by_parts: Bool) -> Int {
  kept_count(removed.join(" "), added.join(" "), by_parts)
}

// Whether two runs may be paired as reworked, if they're alike enough.
pub fn is_rework(removed: [Str], added: [Str], by_parts: Bool) -> Bool {
  if not (2 <= max(removed.size, added.size) <= 20) { return false }

  together = kept_in_runs(removed, added, by_parts)
  for i in 0..=removed.size {
    for j in 0..=added.size {
      if i + j == 0 or i + j == removed.size + added.size { continue }
      apart = kept_in_runs(removed[..i], added[..j], by_parts)
        + kept_in_runs(removed[i..], added[j..], by_parts)
      if apart >= together { return false }
    }
  }

  not is_reflow(removed, added)
}

// Whether one of the best ways to match two runs by parts might leave two characters of one word
// plain, with only spaces and breaks between their partners.
pub fn may_hide_word_end(removed: [Str], added: [Str]) -> Bool {
  (old_text, new_text) = (removed.join(" "), added.join(" "))
  (before, after) = (parts_of(old_text), parts_of(new_text))
  (old_starts, new_starts) = (word_starts_in(old_text), word_starts_in(new_text))
  for i in 1..before.size {
    for j in 1..after.size {
      if old_starts[i] == new_starts[j] { continue }
      if before[i - 1].last() != after[j - 1].last() or before[i][0] != after[j][0] { continue }

      (left, right) = (kept_in_word(before[i - 1], after[j - 1]), kept_in_word(before[i], after[j]))
      rest = kept_in_words(before[..i - 1], after[..j - 1])
        + kept_in_words(before[i + 1..], after[j + 1..])
      if min(left, right) > 0 and left + right + rest == kept_in_words(before, after) {
        return true
      }
    }
  }

  false
}

// Says of each part whether it's the first of its word.
fn word_starts_in(text: Str) -> List<Bool> {
  words_of(text).flat_map(word => List.filled_by(parts_of(word.join("")).size, at => at == 0))
}

// The sizes of all the runs at the start of two lists that may be paired as reworked.
fn first_reworks(
  removed: [Str],
  added: [Str],
  by_parts: Bool,
  allows_doubtful: Bool,
) -> List<(Int, Int)> {
  var sizes = List<(Int, Int)>()
  for rows in 1..=removed.size {
    for columns in 1..=added.size {
      (before, after) = (removed[..rows], added[..columns])
      if not is_rework(before, after, by_parts) { continue }
      if allows_doubtful or not (by_parts and may_hide_word_end(before, after)) {
        sizes.push((rows, columns))
      }
    }
  }

  sizes
}

// The sizes of the shortest reflow at the start of two lists, or else one line of each.
fn first_runs(removed: [Str], added: [Str]) -> (Int, Int) {
  if spaced_characters(removed[..1]).size == spaced_characters(added[..1]).size { return (1, 1) }
  for rows in 1..=removed.size {
    for columns in 1..=added.size {
      if is_reflow(removed[..rows], added[..columns]) { return (rows, columns) }
    }
  }

  (1, 1)
}

// The most that any pairings which don't cross are worth. Runs that might hide the end of a word
// are left out, unless `allows_doubtful` is set.
pub fn best_worth(
  removed: [Str],
  added: [Str],
  threshold: Int,
  across_breaks: Bool,
  by_parts: Bool,
  allows_doubtful: Bool = false,
) -> Int {
  var best = List.filled(removed.size + 1, List.filled(added.size + 1, 0))
  for i in reverse 0..removed.size {
    for j in reverse 0..added.size {
      best[i][j] = max(best[i + 1][j], best[i][j + 1])
      var sizes: List<(Int, Int)> = [(1, 1), first_runs(removed[i..], added[j..])]
      if across_breaks {
        sizes.append(first_reworks(removed[i..], added[j..], by_parts, allows_doubtful))
      }

      for (rows, columns) in sizes {
        paired = worth(removed[i..i + rows], added[j..j + columns], threshold, by_parts)
        best[i][j] = max(best[i][j], paired + best[i + rows][j + columns])
      }
    }
  }

  best[0][0]
}

// The most that's gained by pairing lines that occur once on each side, apart from the spaces at
// their ends, with their copies.
pub fn best_worth_of_copies(removed: [Str], added: [Str]) -> Int {
  before = removed.map(line => margins_of(line).1)
  after = added.map(line => margins_of(line).1)
  best_matching(before.size, after.size, (i, j) => {
    text = before[i]
    is_only_copy = after[j] == text
      and before.count(each => each == text) == 1
      and after.count(each => each == text) == 1
    bonus = if removed[i] == added[j] { 2 } else { 1 }
    if is_only_copy { 100 * visible_count(removed[i]) + bonus } else { 0 }
  })
}
