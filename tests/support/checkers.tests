// Checks a comparison against the rules in NOTES.md, and against the model.

import highlights { Comparison, Line, LineRange, Percent, Reach }
import /tests/model

// Checks what holds of every comparison, whatever its options.
pub fn check_rules(comparison: Comparison, removed: [Str], added: [Str], threshold: Percent) {
  check_spans(comparison.removed, removed)
  check_spans(comparison.added, added)

  var old_end = 0, new_end = 0
  for pairing in comparison.pairings {
    expect pairing.removed.start >= old_end and pairing.added.start >= new_end
    check_unpaired(comparison.removed[old_end..pairing.removed.start])
    check_unpaired(comparison.added[new_end..pairing.added.start])
    old_end = pairing.removed.end
    new_end = pairing.added.end

    before = removed[pairing.removed.start..old_end]
    after = added[pairing.added.start..new_end]
    expect pairing.similarity >= threshold
    expect pairing.kind is :reworked
      or pairing.kind == match (before.size, after.size) {
        (1, 1) => if before[0] == after[0] { :unchanged } else { :edited }
        (1, _) => :split
        (_, 1) => :joined
        else => :rewrapped
      }

    old_lines = comparison.removed[pairing.removed.start..old_end]
    new_lines = comparison.added[pairing.added.start..new_end]
    if pairing.kind is :unchanged | :edited {
      expect plain_text(old_lines[0]) == plain_text(new_lines[0])
    } else if pairing.kind is :reworked {
      check_reworked(old_lines, new_lines, before, after)
    } else {
      expect model.is_reflow(before, after)
      expect old_lines.map(line => line.marked("[", "]"))
        == model.with_marked_margins(before, after)
      expect new_lines.map(line => line.marked("[", "]"))
        == model.with_marked_margins(after, before)
    }

    // The similarity is what the reader sees.
    visible = before.sum(model.visible_count) + after.sum(model.visible_count)
    plain = old_lines.sum(visible_plain_count) + new_lines.sum(visible_plain_count)
    expect pairing.similarity == if visible == 0 { 100 } else { 100 * plain / visible }
  }

  check_unpaired(comparison.removed[old_end..])
  check_unpaired(comparison.added[new_end..])
  check_rows(comparison)
}

fn check_spans(lines: [Line], texts: [Str]) {
  expect lines.size == texts.size
  for at, line in lines {
    expect line.spans.map(span => span.text).join("") == texts[at]
    expect line.spans.flat_map(span => model.characters_of(span.text))
      == model.characters_of(texts[at])
    for i, span in line.spans {
      expect not span.text.is_empty()
      if i > 0 {
        expect span.is_highlighted != line.spans[i - 1].is_highlighted
      }
    }
  }
}

fn check_unpaired(lines: [Line]) {
  expect lines.all(line => line.spans.all(span => not span.is_highlighted))
}

fn check_reworked(old_lines: [Line], new_lines: [Line], before: [Str], after: [Str]) {
  expect 2 <= max(before.size, after.size) <= 20
  expect not model.is_reflow(before, after)
  old_plain = old_lines.map(plain_text)
  new_plain = new_lines.map(plain_text)
  expect model.differ_only_at_ends(old_plain, new_plain)
  check_ends_of_lines(old_lines, before, after)
  check_ends_of_lines(new_lines, after, before)
  check_words_stay_whole(old_lines, new_lines)
  check_words_stay_whole(new_lines, old_lines)

  // Every cut parts some plain character from its partner.
  for i in 0..=before.size {
    for j in 0..=after.size {
      if 0 < i + j < before.size + after.size {
        expect old_lines[..i].sum(visible_plain_count) != new_lines[..j].sum(visible_plain_count)
      }
    }
  }
}

// With only the highlights on the spaces at the ends of its lines, a run looks like a split.
fn check_ends_of_lines(lines: [Line], texts: [Str], other_side: [Str]) {
  for at, expected in model.with_marked_margins(texts, other_side) {
    (start, text, _) = model.margins_of(texts[at])
    marked = lines[at].spans.flat_map(span => {
      model.characters_of(span.text)
        .map(each => if span.is_highlighted { "[{each}]" } else { each })
    })

    indent = marked[..start.size].join("").replace("][", "")
    ending = marked[start.size + text.size..].join("").replace("][", "")
    expect indent + text.join("") + ending == expected
  }
}

// If two plain characters are side by side in one word, no spaces or breaks alone part their
// partners.
fn check_words_stay_whole(lines: [Line], other_side: [Line]) {
  (here, there) = (plain_after_gaps(lines), plain_after_gaps(other_side))
  for at in 1..here.size {
    (gap, character) = here[at]
    if gap.is_empty()
        and model.is_word_character(here[at - 1].1)
        and model.is_word_character(character) {
      expect there[at].0.is_empty() or there[at].0.contains("!")
    }
  }
}

// Returns each plain visible character, with all that's between it and the one before. A
// highlighted visible character is given as "!", and a break as "\n".
fn plain_after_gaps(lines: [Line]) -> List<(Text, Text)> {
  var found = List<(Text, Text)>(), gap = ""
  for line in lines {
    for span in line.spans {
      for character in model.characters_of(span.text) {
        if model.is_space(character) {
          gap.add(character)
        } else if span.is_highlighted {
          gap.add("!")
        } else {
          found.push((replace(edit gap, ""), character))
        }
      }
    }

    gap.add("\n")
  }

  found
}

fn check_rows(comparison: Comparison) {
  rows = comparison.rows()
  expect rows.filter_map(row => row.removed) == List.filled_by(comparison.removed.size, at => at)
  expect rows.filter_map(row => row.added) == List.filled_by(comparison.added.size, at => at)

  for row in rows {
    old_pairing = comparison.pairings.first_where(each => is_in(row.removed, each.removed))
    new_pairing = comparison.pairings.first_where(each => is_in(row.added, each.added))
    expect row.removed is not none or row.added is not none
    expect row.kind == (old_pairing?.kind else new_pairing?.kind)
    if row.removed is not none and row.added is not none {
      expect old_pairing is not none and old_pairing == new_pairing
    }
  }

  // A pairing's lines go down both sides together, from the same row.
  for each in comparison.pairings {
    for offset in 0..min(each.removed.size(), each.added.size()) {
      expect rows.any(row => {
        row.removed == each.removed.start + offset and row.added == each.added.start + offset
      })
    }
  }
}

fn is_in(position: Size?, range: LineRange) -> Bool {
  position is some(at) and range.start <= at < range.end
}

// Checks that a small block's pairings are worth as much as the model's best.
pub fn check_best(removed: [Str], added: [Str], threshold: Percent, by_parts: Bool = false) {
  comparison = highlights.compare(removed, added, threshold, by_parts: by_parts)
  check_rules(comparison, removed, added, threshold)
  expect comparison.pairings.all(each => each.kind is not :reworked)
  expect worth_of(comparison, removed, added, threshold, by_parts)
    == model.best_worth(removed, added, threshold, false, by_parts)
}

// Checks what holds of any block with `across_breaks`, and returns its comparison.
pub fn check_across_breaks(
  removed: [Str],
  added: [Str],
  threshold: Percent,
  reach: Reach,
  by_parts: Bool = false,
) -> Comparison {
  comparison =
    highlights.compare(removed, added, threshold, reach, across_breaks: true, by_parts: by_parts)
  check_rules(comparison, removed, added, threshold)
  for each in comparison.pairings {
    if each.kind is :reworked {
      before = removed[each.removed.start..each.removed.end]
      after = added[each.added.start..each.added.end]
      expect model.is_rework(before, after, by_parts)
      expect each.similarity == model.similarity(before.join(" "), after.join(" "), by_parts)
    }
  }

  without = highlights.compare(removed, added, threshold, reach, by_parts: by_parts)
  if comparison != without {
    expect worth_shown(comparison) > worth_shown(without)
    expect comparison.pairings.any(each => each.kind is :reworked)
  }

  comparison
}

pub fn check_best_across_breaks(
  removed: [Str],
  added: [Str],
  threshold: Percent,
  by_parts: Bool = false,
) {
  comparison = check_across_breaks(removed, added, threshold, highlights.default_reach, by_parts)
  worth = worth_of(comparison, removed, added, threshold, by_parts)
  best = model.best_worth(removed, added, threshold, true, by_parts)

  // Two runs may have several best matchings, of which only some hide the end of a word. The model
  // leaves those runs out, and the package takes them if the matching that it shows hides none.
  settles_tie = by_parts and comparison.pairings.any(each => {
    before = removed[each.removed.start..each.removed.end]
    each.kind is :reworked
      and model.may_hide_word_end(before, added[each.added.start..each.added.end])
  })

  if settles_tie {
    most = model.best_worth(removed, added, threshold, true, by_parts, allows_doubtful: true)
    expect best <= worth <= most
  } else {
    expect worth == best
  }
}

// What the model says that the pairings are worth.
fn worth_of(
  comparison: Comparison,
  removed: [Str],
  added: [Str],
  threshold: Percent,
  by_parts: Bool,
) -> Int {
  comparison.pairings.sum(each => {
    model.worth(
      removed[each.removed.start..each.removed.end],
      added[each.added.start..each.added.end],
      threshold,
      by_parts,
    )
  })
}

// What they're worth by their own spans and similarities.
pub fn worth_shown(comparison: Comparison) -> Int {
  comparison.pairings.sum(each => {
    kept = comparison.removed[each.removed.start..each.removed.end].sum(visible_plain_count)
    kept * each.similarity + if each.kind is :unchanged { 2 } else { 1 }
  })
}

fn plain_text(line: Line) -> Text {
  line.spans.filter(span => not span.is_highlighted).map(span => span.text).join("")
}

fn visible_plain_count(line: Line) -> Int {
  line.spans.sum(span => if span.is_highlighted { 0 } else { model.visible_count(span.text) })
}
