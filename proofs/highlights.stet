// Carries what's known of scanned lines and their marks over to the texts and their spans.

part of highlights

proof fn names_truly(each: Pairing, job: Job, removed: [Str], added: [Str]) {
  require scan.have_texts(job.block.removed, removed), scan.have_texts(job.block.added, added)
  require guarantees.describes(each, job)
  claim is_named_truly(each, removed, added)

  // On each side, the scanned lines have the characters of the texts.
  prove removed[each.removed.start..each.removed.end].map(characters_of)
    == scan.characters_in(job.block.removed[each.removed.start..each.removed.end])
  prove added[each.added.start..each.added.end].map(characters_of)
    == scan.characters_in(job.block.added[each.added.start..each.added.end])
}

spec fn match_scanned(lines: [Line], scanned: [ScannedLine]) -> Bool {
  lines.size == scanned.size and every at, line in lines {
    spans.joined(line.spans) == scanned[at].text.bytes
      and spans.keep_characters_whole(line.spans, scanned[at].text)
      and spans.alternate(line.spans)
  }
}

// There's a mark for each character of the lines in `range`.
spec fn fit(marks: [List<Bool>], scanned: [ScannedLine], range: LineRange) -> Bool {
  range.end <= scanned.size
    and marks.size == range.end - range.start
    and every at, line_marks in marks {
      line_marks.size == scanned[range.start + at].characters.size
    }
}

spec fn left_by(marks: [List<Bool>], scanned: [ScannedLine], range: LineRange) -> [Seen] {
  range_list(range.start, range.end).map(at => {
    seen_with(characters_of(scanned.get(at)?.text else ""), marks.get(at - range.start) else [])
  })
}

proof fn leaves_plain(marks: [List<Bool>], scanned: [ScannedLine], range: LineRange) {
  require range.end <= scanned.size

  spec lines = scanned[range.start..range.end]

  claim plain_of(left_by(marks, scanned, range)) == marking.plain_in(lines, marks)
  claim shown_of(left_by(marks, scanned, range)) == seams.shown_by(marks, lines)
  claim all_of(left_by(marks, scanned, range)) == scan.characters_in(lines)
}

spec fn lays_out(rows: [Row], pairings: [Pairing], old_end: Int, new_end: Int) -> Bool {
  removed_in(rows) == range_list(0, old_end)
    and added_in(rows) == range_list(0, new_end)
    and every row in rows { is_true_to(row, pairings) }
}

// A claim scans the block again, and gets the same one.
proof fn misses_none_in_copy(pairings: [Pairing], job: Job, again: Job) {
  require identical(job, again), guarantees.misses_no_pair(pairings, job)
  claim guarantees.misses_no_pair(pairings, again)
}
