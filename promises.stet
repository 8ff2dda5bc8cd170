// Defines the words that the claims in highlights.stet use. None of this runs.

part of highlights

// There's a Line for each text, and its spans join into exactly that text.
spec fn join_back(lines: [Line], texts: [Str]) -> Bool {
  lines.size == texts.size
    and every at, line in lines { spans.joined(line.spans) == texts[at].bytes }
}

// No span divides a character or is empty, and plain and highlighted spans alternate.
spec fn are_cut_well(lines: [Line], texts: [Str]) -> Bool {
  lines.size == texts.size and every at, line in lines {
    spans.keep_characters_whole(line.spans, texts[at]) and spans.alternate(line.spans)
  }
}

// The kind fits the number of lines on each side, and what changed in them.
spec fn is_named_truly(each: Pairing, removed: [Str], added: [Str]) -> Bool {
  if each.removed.end > removed.size or each.added.end > added.size { return false }
  if not guarantees.has_fitting_kind(each) { return false }

  before = removed[each.removed.start..each.removed.end]
  after = added[each.added.start..each.added.end]
  match each.kind {
    :unchanged => before[0] == after[0]
    :edited => before[0] != after[0]
    :split | :joined | :rewrapped => {
      characters.only_breaks_differ(before.map(characters_of), after.map(characters_of))
    }
    :reworked => true
  }
}

// A line as its reader sees it: all its characters, those of them that are in plain spans, and how
// each visible one is shown.
spec data Seen { all: List<Character>, plain: List<Character>, shown: List<seams.Shown> }

spec fn seen_in(lines: [Line], texts: [Str], range: LineRange) -> [Seen] {
  range_list(range.start, range.end).map(at => {
    text = texts.get(at) else ""
    seen_with(characters_of(text), spans.character_marks(lines.get(at)?.spans else [], text))
  })
}

spec fn seen_with(all: [Character], marks: [Bool]) -> Seen {
  Seen { all, plain: unmarked(all, marks), shown: seams.shown_before(all, marks, all.size) }
}

spec fn is_shown_truly(
  each: Pairing,
  old_lines: [Line],
  new_lines: [Line],
  removed: [Str],
  added: [Str],
) -> Bool {
  is_true_of(each, seen_in(old_lines, removed, each.removed), seen_in(new_lines, added, each.added))
}

spec fn is_true_of(each: Pairing, before: [Seen], after: [Seen]) -> Bool {
  opaque
  if each.kind is :split | :joined | :rewrapped {
    // Only spaces are highlighted.
    return each.similarity == 100 and every line in before + after {
      visible_count_of(line.plain) == visible_count_of(line.all)
    }
  }

  if each.kind is :reworked { return is_true_of_runs(each.similarity, before, after) }

  // What's left plain is the same in both, and the similarity is its share of what's visible.
  [old_line] = before else return false
  [new_line] = after else return false
  if each.kind is :unchanged and old_line.plain != old_line.all { return false }
  plain = visible_count_of(old_line.plain) + visible_count_of(new_line.plain)
  visible = visible_count_of(old_line.all) + visible_count_of(new_line.all)
  old_line.plain == new_line.plain and each.similarity == percent_of(plain, visible)
}

// What's left plain is the same in both runs, apart from spaces at a break, and no cut between
// lines leaves all of it with its partner. No words run together or come apart in it. The
// similarity is its share of what's visible.
spec fn is_true_of_runs(percent: Int, before: [Seen], after: [Seen]) -> Bool {
  opaque
  (old_plain, new_plain) = (plain_of(before), plain_of(after))
  plain = visible_in(old_plain) + visible_in(new_plain)
  visible = visible_in(all_of(before)) + visible_in(all_of(after))
  characters.are_same_but_for_breaks(
    characters.as_one_line(old_plain),
    characters.as_one_line(new_plain),
  )
    and characters.cannot_be_cut(old_plain, new_plain)
    and seams.keep_word_ends(shown_of(before), shown_of(after))
    and percent == percent_of(plain, visible)
}

spec fn plain_of(lines: [Seen]) -> [List<Character>] { lines.map(line => line.plain) }
spec fn shown_of(lines: [Seen]) -> [List<seams.Shown>] { lines.map(line => line.shown) }
spec fn all_of(lines: [Seen]) -> [List<Character>] { lines.map(line => line.all) }

spec fn is_plain(line: Line) -> Bool {
  every span in line.spans { not span.is_highlighted }
}

spec fn is_in(at: Int, range: LineRange) -> Bool { range.start <= at < range.end }

// The pairings are of lines that exist, and never cross.
spec fn Comparison.is_in_order(self) -> Bool {
  guarantees.never_cross(@pairings) and every each in @pairings {
    each.removed.end <= @removed.size and each.added.end <= @added.size
  }
}

spec fn removed_in(rows: [Row]) -> [Int] { rows.flat_map(row => listed(row.removed)) }
spec fn added_in(rows: [Row]) -> [Int] { rows.flat_map(row => listed(row.added)) }

spec fn listed(position: Size?) -> [Int] {
  if position is some(at) { [at] } else { [] }
}

// A row has one unpaired line and no kind, or else it has the kind of a pairing, and the lines that
// are equally far down the two sides of that pairing.
spec fn is_true_to(row: Row, pairings: [Pairing]) -> Bool {
  match (row.removed, row.added, row.kind) {
    (some(at), none, none) => every each in pairings { not is_in(at, each.removed) }
    (none, some(at), none) => every each in pairings { not is_in(at, each.added) }
    else => any each in pairings { is_row_of(row, each) }
  }
}

spec fn is_row_of(row: Row, each: Pairing) -> Bool {
  row.kind == each.kind and match (row.removed, row.added) {
    (some(i), some(j)) => is_in(i, each.removed)
      and is_in(j, each.added)
      and i - each.removed.start == j - each.added.start
    (some(i), none) => is_in(i, each.removed) and i - each.removed.start >= each.added.size()
    (none, some(j)) => is_in(j, each.added) and j - each.added.start >= each.removed.size()
    (none, none) => false
  }
}
