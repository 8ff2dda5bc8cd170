// The notation of the examples. One side of a block is one text, in which a | stands for a break
// and brackets show the highlights.

import highlights { Comparison, Line, Percent, Reach }

pub fn unbracketed(text: Str) -> Text { text.replace("[", "").replace("]", "") }

// Returns the lines of one side, without their brackets.
pub fn lines_of(side: Str) -> List<Text> { unbracketed(side).split('|').map(line => "{line}") }

pub fn bracketed(lines: [Line]) -> Text { lines.map(line => line.marked("[", "]")).join("|") }

// Describes each pairing, as in "reworked 0..1 0..5 98%".
pub fn described(comparison: Comparison) -> List<Text> {
  comparison.pairings.map(each => {
    (removed, added) = (each.removed, each.added)
    lines = "{removed.start}..{removed.end} {added.start}..{added.end}"
    "{each.kind.name} {lines} {each.similarity}%"
  })
}

// The first old line and the first new line of each pairing.
pub fn starts(comparison: Comparison) -> List<(Int, Int)> {
  comparison.pairings.map(each => (each.removed.start, each.added.start))
}

pub data Options {
  threshold: Percent = 50,
  reach: Reach = 64,
  across_breaks: Bool = false,
  by_parts: Bool = false,
}

pub const defaults = Options {}
pub const across_breaks = Options { across_breaks: true }
pub const by_parts = Options { by_parts: true }
pub const both_options = Options { across_breaks: true, by_parts: true }

pub fn compared(before: Str, after: Str, options: Options = defaults) -> Comparison {
  highlights.compare(
    lines_of(before),
    lines_of(after),
    options.threshold,
    options.reach,
    options.across_breaks,
    options.by_parts,
  )
}

// The two sides get these pairings, and just the highlights that their brackets show.
pub fn check(before: Str, after: Str, pairings: [Text], options: Options = defaults) {
  comparison = compared(before, after, options)
  expect described(comparison) == pairings
  expect bracketed(comparison.removed) == before
  expect bracketed(comparison.added) == after
}

// All the pieces are one join, or one split with the sides swapped, and nothing is highlighted.
pub fn check_only_joined(pieces: Str, whole: Str) {
  count = lines_of(pieces).size
  check(pieces, whole, ["joined 0..{count} 0..1 100%"])
  check(whole, pieces, ["split 0..1 0..{count} 100%"])
}
