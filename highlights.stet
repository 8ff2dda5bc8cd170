// Pairs the removed and added lines of a changed block by similarity, and marks the words or
// characters that differ within each pair.
//
//     comparison = highlights.compare(["a red hat"], ["a new line", "a blue hat"])
//     for span in comparison.added[1].spans { draw(span.text, span.is_highlighted) }

pub module

// These cover every module in core/ too.
must only panic explicitly
must terminate

part promises, proofs/highlights

import ./core/blocks { Block }
import ./core/candidates { Job }
import ./core/characters {
  Character, characters_of, percent_of, unmarked, visible_count_of, visible_in,
}
import ./core/corridor
import ./core/edits
import ./core/guarantees
import ./core/pairing
import ./core/reflow
import ./core/rework/marking
import ./core/rework/seams
import ./core/scan { ScannedLine }
import ./core/search
import ./core/spans

pub type Percent = pairing.Percent
pub type Reach = corridor.Reach
pub type LineRange = pairing.LineRange
pub type PairingKind = pairing.PairingKind
pub type Pairing = pairing.Pairing
pub type Span = spans.Span

// An unpaired line has one plain span, and an empty line has no spans.
pub data Line { spans: List<Span> }

// `removed` and `added` have a Line for each line that was given, at the same position. The
// pairings are in order from top to bottom.
pub data Comparison { removed: List<Line>, added: List<Line>, pairings: List<Pairing> }

pub const default_threshold: Percent = 50
pub const default_reach: Reach = 64

// Compares the lines that a block lost with those that it gained. Lines whose `similarity` is below
// `threshold` are never paired.
//
// If both sides have more than `reach` lines, a line is only tried with those within about `reach`
// of a few guesses at where it went, so unrelated lines can be shown as edits if they're alike
// enough. A line's words and a word's characters are only tried near a quick diff. A larger `reach`
// takes longer, and may find more in common.
//
// With `across_breaks`, lines that were both broken differently and edited can be paired too, as
// `reworked`. That takes several times as long, and those lines get a `reach` of at least 64.
//
// With `by_parts`, a name such as `getUserName` or `max_size` is compared part by part, and `reach`
// counts parts. Lines are still only split, joined or rewrapped if their whole words are the same.
pub fn compare(
  removed: [Str],
  added: [Str],
  threshold: Percent = default_threshold,
  reach: Reach = default_reach,
  across_breaks: Bool = false,
  by_parts: Bool = false,
) -> Comparison {
  claim terminates
  claim join_back(result.removed, removed), join_back(result.added, added)
  claim are_cut_well(result.removed, removed), are_cut_well(result.added, added)
  claim result.is_in_order()
  claim every each in result.pairings { each.similarity >= threshold }
  claim across_breaks or every each in result.pairings { each.kind is not :reworked }

  // A pairing's kind says what happened to its lines.
  claim every each in result.pairings { is_named_truly(each, removed, added) }

  // No change is hidden, and a pairing's similarity is what the reader sees.
  claim every each in result.pairings {
    is_shown_truly(each, result.removed, result.added, removed, added)
  }

  // A line that's in no pairing is never shown as an edit.
  claim every at, line in result.removed {
    is_plain(line) or any each in result.pairings { is_in(at, each.removed) }
  }

  claim every at, line in result.added {
    is_plain(line) or any each in result.pairings { is_in(at, each.added) }
  }

  // If every pair is tried, lines that are alike enough aren't left apart when there's room to pair
  // them.
  claim if min(removed.size, added.size) <= reach
      and Block(removed, added, by_parts) returns scanned {
    guarantees.misses_no_pair(result.pairings, Job { block: scanned, threshold, reach })
  }

  // Nor is a line left apart from its copy. This doesn't rest on how likeness is worked out.
  claim if min(removed.size, added.size) <= reach {
    every i, old_text in removed {
      every j, new_text in added {
        old_text != new_text or not guarantees.has_room_for(result.pairings, i, j)
      }
    }
  }

  // In a block of any size, nothing would be gained by just pairing lines with those of the same
  // number, or with their only copies.
  claim if Block(removed, added, by_parts) returns scanned {
    asked = Job { block: scanned, threshold, reach }
    guarantees.beats_obvious(guarantees.worth_of_all(result.pairings, asked), asked)
  }

  job = Job { block: Block(removed, added, by_parts), threshold, reach }
  (before, after) = (job.block.removed[..], job.block.added[..])
  pairings = search.pair(job, across_breaks)
  proof if min(removed.size, added.size) <= reach {
    misses_none_in_copy(pairings, job, Job {
      block: Block(removed, added, by_parts),
      threshold,
      reach,
    })
  }

  prove every each in pairings { is_named_truly(each, removed, added) } by {
    names_truly(each, job, removed, added)
  }

  var old_lines = plain_lines(before)
  var new_lines = plain_lines(after)
  for done, each in pairings {
    invariant every earlier in pairings[..done] {
      is_shown_truly(earlier, old_lines, new_lines, removed, added)
    }

    (old_marks, new_marks) = marks_of(each, job)
    highlight(edit old_lines, before, each.removed, old_marks)
    highlight(edit new_lines, after, each.added, new_marks)
    prove seen_in(old_lines, removed, each.removed) == left_by(old_marks, before, each.removed)
    prove seen_in(new_lines, added, each.added) == left_by(new_marks, after, each.added)
    prove is_shown_truly(each, old_lines, new_lines, removed, added)
  }

  Comparison { removed: old_lines, added: new_lines, pairings }
}

// Says which characters to highlight, in each old line and each new line of one pairing.
fn marks_of(each: Pairing, job: Job) -> (List<List<Bool>>, List<List<Bool>>) {
  proved require guarantees.describes(each, job)
  claim fit(result.0, job.block.removed, each.removed), fit(result.1, job.block.added, each.added)
  claim is_true_of(
    each,
    left_by(result.0, job.block.removed, each.removed),
    left_by(result.1, job.block.added, each.added),
  )

  runs = job.block.excerpt(each.removed, each.added)
  (before, after) = (runs.before, runs.after)
  match each.kind {
    :unchanged => {
      no_marks = List.filled(before[0].characters.size, false)
      proof characters.none_marked(characters_of(before[0].text), no_marks, no_marks.size)
      prove percent_of(
        2 * visible_count_of(characters_of(before[0].text)),
        2 * visible_count_of(characters_of(before[0].text)),
      ) == 100
      ([no_marks], [no_marks])
    }
    :edited => {
      marks = edits.mark_changes(before[0], after[0], job.reach)
      proof {
        scan.counts_visible(before[0])
        scan.counts_visible(after[0])
      }

      ([marks.before], [marks.after])
    }
    :split | :joined | :rewrapped => {
      (reflow.mark_margins(before, after), reflow.mark_margins(after, before))
    }
    :reworked => {
      :marked(marked) = marking.compare(runs, job.reach) else never
      proof {
        leaves_plain(marked.before, job.block.removed, each.removed)
        leaves_plain(marked.after, job.block.added, each.added)
      }

      (marked.before, marked.after)
    }
  }
}

fn plain_lines(scanned: [ScannedLine]) -> List<Line> {
  claim match_scanned(result, scanned)
  claim every line in result { is_plain(line) }

  var lines = List<Line>()
  for line in scanned { lines.push(Line { spans: spans.plain(line.text) }) }
  lines
}

// Replaces the spans of the lines in `range`, which has a list of marks for each.
fn highlight(edit lines: [Line], scanned: [ScannedLine], range: LineRange, marks: [List<Bool>]) {
  proved require match_scanned(lines, scanned), fit(marks, scanned, range)
  claim match_scanned(lines, scanned)
  claim every at, line in lines { is_in(at, range) or line == (old lines)[at] }
  claim every at, line in lines {
    if is_in(at, range) {
      marks.get(at - range.start) == spans.character_marks(line.spans, scanned[at].text)
    }
  }

  for at in range.start..range.end {
    lines[at] = Line { spans: spans.from_marks(scanned[at], marks[at - range.start]) }
  }
}

// Returns the share of two lines' visible characters that would be left plain if they were paired,
// rounded down. Spaces don't count, so two blank lines are 100% alike. `reach` and `by_parts` are
// as in `compare`.
pub fn similarity(
  removed: Str,
  added: Str,
  reach: Reach = default_reach,
  by_parts: Bool = false,
) -> Percent {
  claim terminates
  claim if scan.scan_lines(removed, added, by_parts) returns lines {
    result == guarantees.likeness(lines.0, lines.1, reach)
  }

  (before, after) = scan.scan_lines(removed, added, by_parts)
  candidates.similarity(edits.kept_count(before, after, reach), before, after)
}

// Returns the line with `open` before each highlight and `close` after it. Nothing is escaped, so
// build HTML from the spans.
pub fn Line.marked(self, open: Str, close: Str) -> Text {
  var text = ""
  for span in @spans {
    if span.is_highlighted { text.add("{open}{span.text}{close}") } else { text.add(span.text) }
  }

  text
}

// One row of a side-by-side view, with the position of the line on each side that has one.
pub data Row { removed: Size? = none, added: Size? = none, kind: PairingKind? = none }

// Lays the block out side by side, with each line once and in order. The lines of a pairing start
// on the same row. An unpaired line has a row to itself, with no `kind`, so that it isn't taken for
// an edit of its neighbor.
pub fn Comparison.rows(self) -> List<Row> {
  // Each line is on one row, in order.
  claim if @is_in_order() {
    removed_in(result) == range_list(0, @removed.size)
      and added_in(result) == range_list(0, @added.size)
  }

  // Only paired lines share a row, and it has their pairing's kind.
  claim if @is_in_order() {
    every row in result { is_true_to(row, @pairings) }
  }

  var rows = List<Row>(), old_end = 0, new_end = 0
  for done, each in @pairings {
    invariant old_end == if done == 0 { 0 } else { @pairings[done - 1].removed.end }
    invariant new_end == if done == 0 { 0 } else { @pairings[done - 1].added.end }
    invariant if @is_in_order() { lays_out(rows, @pairings, old_end, new_end) }

    for at in old_end..each.removed.start {
      invariant if @is_in_order() { lays_out(rows, @pairings, at, new_end) }

      rows.push(Row { removed: at })
    }

    for at in new_end..each.added.start {
      invariant if @is_in_order() { lays_out(rows, @pairings, each.removed.start, at) }

      rows.push(Row { added: at })
    }

    for offset in 0..max(each.removed.size(), each.added.size()) {
      invariant if @is_in_order() {
        lays_out(
          rows,
          @pairings,
          min(each.removed.start + offset, each.removed.end),
          min(each.added.start + offset, each.added.end),
        )
      }

      rows.push(Row {
        removed: each.removed.get(offset),
        added: each.added.get(offset),
        kind: each.kind,
      })
    }

    (old_end, new_end) = (each.removed.end, each.added.end)
  }

  for at in old_end..@removed.size {
    invariant if @is_in_order() { lays_out(rows, @pairings, at, new_end) }

    rows.push(Row { removed: at })
  }

  for at in new_end..@added.size {
    invariant if @is_in_order() { lays_out(rows, @pairings, @removed.size, at) }

    rows.push(Row { added: at })
  }

  rows
}
