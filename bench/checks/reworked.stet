// Checks that large blocks are followed across their line breaks, and well inside ten seconds.

import highlights { Comparison, Line, PairingKind }
import /bench/timing { Report, timed }

const time_limit = 10s

fn highlighted_in(lines: [Line]) -> Text {
  spans = lines.flat_map(line => line.spans.filter(span => span.is_highlighted))
  spans.map(span => "{span.text.trim()}").join("")
}

// Every line is in one of `count` pairings of this kind, and only `gained` is highlighted.
fn is_all(comparison: Comparison, count: Size, kind: PairingKind, gained: Str) -> Bool {
  Comparison { removed, added, pairings } = comparison
  pairings.size == count
    and pairings.all(each => each.kind == kind)
    and pairings.sum(each => each.removed.size()) == removed.size
    and pairings.sum(each => each.added.size()) == added.size
    and highlighted_in(removed) + highlighted_in(added) == gained
}

// Tries the two sides both ways round.
fn passes(first: [Str], second: [Str], by_parts: Bool, is_right: fn(Comparison) -> Bool) -> Bool {
  there = timed(first, second, across_breaks: true, by_parts: by_parts)
  back = timed(second, first, across_breaks: true, by_parts: by_parts)
  is_right(there.comparison) and is_right(back.comparison) and there.time + back.time < time_limit
}

fn follows_split_calls(by_parts: Bool) -> Bool {
  calls = List.filled_by(1000, at => "row_{at + 1} = make(left_{at + 1}, right_{at + 1})")
  pieces = calls.join("\n").replace("(", "(\n").replace(", ", ",\n").replace(")", ",\n)")
  passes(calls, pieces.lines(), by_parts, found => is_all(found, 1000, :reworked, ",".repeat(1000)))
}

// Reading all of the long line for each of the short ones takes minutes.
fn joins_a_table() -> Bool {
  rows = List.filled(40_000, "0,")
  passes(rows, [rows.join(" ")], false, found => {
    is_all(found, 1, if found.added.size == 1 { :joined } else { :split }, "")
  })
}

fn main() -> u8 {
  var report = Report {}
  complaint = "was too slow, or was paired wrongly"
  report.check("the block of calls {complaint}", () => follows_split_calls(by_parts: false))
  report.check("the block of calls by parts {complaint}", () => follows_split_calls(by_parts: true))
  report.check("the table {complaint}", () => joins_a_table())
  report.status
}
