// Estimates which runs of old and new lines belong together, and how much they'd keep, without
// marking them. They belong together if they keep more visible characters than they would if they
// were cut, anywhere between lines, into an upper and a lower pair of runs.

import ../corridor { Corridor, Reach }
import ../limits
import ../sides { Side }

// The most lines that one run may have.
pub const most_lines = 20

// How many old and new lines belong together, and how many visible characters each side keeps.
pub data Runs { removed_count: Size, added_count: Size, kept: Size }
  where 1 <= removed_count <= most_lines, 1 <= added_count <= most_lines

// A block's old tokens as rows and its new tokens as columns, with the pairs that may be matched.
// Many runs have the same two tokens in them, so what each pair keeps is worked out only once.
pub type Estimator {
  before: read Side,
  after: read Side,
  nearby: read Corridor,
  kept: List<List<u32>>,
}
  claim @nearby.windows.size == @before.tokens.size, @kept.size == @before.tokens.size
  claim every i, window in @nearby.windows { @kept[i].size == window.end - window.start }

pub fn Estimator.is_of(self, removed_count: Int, added_count: Int) -> Bool {
  @before.line_count() == removed_count and @after.line_count() == added_count
}

pub fn Estimator.new(before: Side, after: Side, nearby: Corridor, reach: Reach) -> Estimator {
  from before, after, nearby
  proved require nearby.windows.size == before.tokens.size, nearby.columns == after.tokens.size
  claim result.is_of(before.line_count(), after.line_count())

  kept = List.filled_by(before.tokens.size, i => {
    window = nearby.windows[i]
    after.tokens[window.start..window.end].map(
      token => sides.kept_between(before.tokens[i], token, reach)
    )
  })

  Estimator { before, after, nearby, kept }
}

// The best way to match the tokens up to some point in two runs. It's twice the characters that are
// kept, and one more if that many can be kept with a cut on the way. So the larger of two scores
// keeps more, or else shows that a cut costs nothing.
type Score = u64

fn with_cut(score: Score) -> Score { score | 1 }
fn has_cut(score: Score) -> Bool { score == with_cut(score) }

// Returns the runs that start at these two lines and belong together, with the fewest lines first.
// At least one of each two has several lines.
//
// It matches one old token after another with the new lines. `scores[j]` is for the old tokens so
// far and the first `j` new ones, so one pass answers for runs of every length.
pub fn Estimator.runs_at(self, row: Size, column: Size) -> List<Runs> {
  proved require row < @before.line_count(), column < @after.line_count()
  claim every runs in result {
    row + runs.removed_count <= @before.line_count()
      and column + runs.added_count <= @after.line_count()
  }

  if not @are_near(row, column) { return [] }

  old_starts = @before.line_starts[row..].first_items(most_lines + 1)
  new_starts = @after.line_starts[column..].first_items(most_lines + 1)

  // A long line is tried with many short ones, so only the tokens that are near those are read.
  windows = @nearby.windows[..old_starts[old_starts.size - 1]]
  first = max(new_starts[0], windows[old_starts[0]].start)
  width = min(new_starts[new_starts.size - 1], windows[windows.size - 1].end) - first
  top = windows.partition_point(window => window.end <= first)
  bottom = windows.partition_point(window => window.start < first + width)

  new_ends = new_starts.map(start => (start - first).clamp(0, width))
  var scores = List.filled_by(width + 1, j => if j < new_ends[1] { Score(0) } else { with_cut(0) })
  var found = List<Runs>()
  for removed_count in 1..old_starts.size {
    for i in max(old_starts[removed_count - 1], top)..min(old_starts[removed_count], bottom) {
      start = max(windows[i].start, first)
      end = min(windows[i].end, first + width)
      if start < end {
        kept = @kept[i][start - windows[i].start..end - windows[i].start]
        add_token(edit scores[start - first..end - first + 1], kept)
      }
    }

    // An old line has ended, so the end of each new line is a place to stop or to cut.
    scores[0] = with_cut(0)
    for added_count in 1..new_ends.size {
      end = new_ends[added_count]
      for j in new_ends[added_count - 1]..end { scores[j + 1] = max(scores[j + 1], scores[j]) }
      if not has_cut(scores[end]) and removed_count + added_count > 2 {
        kept = Size.of(Int(scores[end] / 2)) else limits.too_large()
        found.push(Runs { removed_count, added_count, kept })
      }

      scores[end] = with_cut(scores[end])
    }

    if scores.all(has_cut) { break }
  }

  found.sort_by(runs => runs.removed_count + runs.added_count)
  found
}

// Brings the scores up to date with one more old token, which keeps `kept[j]` of new token `j`.
fn add_token(edit scores: [Score], kept: [u32]) {
  require scores.size == kept.size + 1

  var without_token = scores[0], best = scores[0]
  for j in 1..scores.size {
    matched = without_token.checked_add(2 * Score(kept[j - 1])) else limits.too_large()
    without_token = max(without_token, scores[j])
    best = max(best, max(without_token, matched))
    scores[j] = best
  }
}

// Runs can only start at two lines if a token of one may be matched with a token of the other.
fn Estimator.are_near(self, row: Size, column: Size) -> Bool {
  proved require row < @before.line_count(), column < @after.line_count()

  (top, bottom) = (@before.line_starts[row], @before.line_starts[row + 1])
  (left, right) = (@after.line_starts[column], @after.line_starts[column + 1])
  top < bottom
    and max(left, @nearby.windows[top].start) < min(right, @nearby.windows[bottom - 1].end)
}
