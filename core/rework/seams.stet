// Notices words that ran together or came apart where nothing is highlighted. A break matches no
// space at all, so with `by_parts`, `new` above `User` would otherwise pass for `newUser`.

import ../characters { Character, characters_of, is_inside_word }
import ../scan { ScannedLine, fit }

// One visible character of a run, and whether it's in the same word as the one before it.
pub data Shown { is_plain: Bool, is_inside_word: Bool }

pub spec fn shown_before(line: [Character], marks: [Bool], end: Int) -> [Shown] {
  decreases max(0, end)

  last = line.get(end - 1) else return []
  earlier = shown_before(line, marks, end - 1)
  if not last.is_visible { return earlier }
  is_plain = marks.get(end - 1) != true
  earlier + [Shown { is_plain, is_inside_word: is_inside_word(line, end - 1) }]
}

pub spec fn shown_by(marks: [List<Bool>], lines: [ScannedLine]) -> [List<Shown>] {
  range_list(0, lines.size).map(at => {
    all = characters_of(lines[at].text)
    shown_before(all, marks.get(at) else [], all.size)
  })
}

// Where two plain characters have nothing visible between them, and nor do their partners, either
// both pairs are in one word or neither is.
pub spec fn keep_word_ends(old_lines: [List<Shown>], new_lines: [List<Shown>]) -> Bool {
  opaque
  (before, after) = (old_lines.flat_map(line => line), new_lines.flat_map(line => line))
  every i, old_one in before {
    every j, new_one in after {
      if follows_plain(before, i)
          and follows_plain(after, j)
          and rank(before, i) == rank(after, j) {
        old_one.is_inside_word == new_one.is_inside_word
      }
    }
  }
}

spec fn follows_plain(run: [Shown], at: Int) -> Bool {
  0 < at < run.size and run[at - 1].is_plain and run[at].is_plain
}

// How many plain characters come before this one. Its partner has as many.
spec fn rank(run: [Shown], at: Int) -> Int {
  run[..max(0, min(at, run.size))].count(each => each.is_plain)
}

// Whether two plain characters are in one word, though only spaces and breaks part their partners.
pub fn hides_word_end(
  before: [ScannedLine],
  old_marks: [List<Bool>],
  after: [ScannedLine],
  new_marks: [List<Bool>],
) -> Bool {
  proved require fit(old_marks, before), fit(new_marks, after)
  claim result or keep_word_ends(shown_by(old_marks, before), shown_by(new_marks, after))

  old_seams = seams_in(shown_in(before, old_marks))
  new_seams = seams_in(shown_in(after, new_marks))
  any at, seam in old_seams {
    seam is some(is_inside) and new_seams.get(at) == some(some(not is_inside))
  }
}

// Says of each plain character whether it's inside a word, unless the one before it isn't plain.
fn seams_in(run: [Shown]) -> List<Bool?> {
  claim every at, each in run {
    if follows_plain(run, at) { result.get(rank(run, at)) == some(some(each.is_inside_word)) }
  }

  var seams = List<Bool?>()
  for at, each in run {
    invariant seams.size == rank(run, at)

    if not each.is_plain { continue }
    seams.push(if at > 0 and run[at - 1].is_plain { each.is_inside_word } else { none })
  }

  seams
}

fn shown_in(lines: [ScannedLine], marks: [List<Bool>]) -> List<Shown> {
  proved require fit(marks, lines)
  claim result == shown_by(marks, lines).flat_map(line => line)

  var shown = List<Shown>()
  for number, line in lines {
    invariant shown == shown_by(marks, lines)[..number].flat_map(each => each)

    spec above = shown
    for at, is_space in line.is_space {
      invariant shown == above + shown_before(characters_of(line.text), marks[number], at)

      if is_space { continue }
      shown.push(Shown { is_plain: not marks[number][at], is_inside_word: line.is_inside_word(at) })
    }
  }

  shown
}
