// Notices words that ran together or came apart where nothing is highlighted. A break matches no
// space at all, so with `by_parts`, `new` above `User` would otherwise pass for `newUser`.

import ./scan { ScannedLine }

// One visible character of a run, and whether it's in the same word as the one before it.
pub data Shown { is_plain: Bool, is_inside_word: Bool }

// Whether two plain characters are in one word, though only spaces and breaks part their partners.
pub fn hide_word_end(before: [Shown], after: [Shown]) -> Bool {
  new_seams = seams_in(after)
  for at, seam in seams_in(before) {
    if seam is some(is_inside_word) and new_seams.get(at) == some(some(not is_inside_word)) {
      return true
    }
  }

  false
}

// Says of each plain character whether it's inside a word, unless the one before it isn't plain.
fn seams_in(run: [Shown]) -> List<Bool?> {
  var seams = List<Bool?>()
  for at, each in run {
    follows_plain = at > 0 and run[at - 1].is_plain
    if each.is_plain {
      seams.push(if follows_plain { each.is_inside_word } else { none })
    }
  }

  seams
}

pub fn shown_in(lines: [ScannedLine], marks: [List<Bool>]) -> List<Shown> {
  var shown = List<Shown>()
  for number, line in lines {
    for at, is_space in line.is_space {
      if not is_space {
        shown.push(Shown {
          is_plain: not marks[number][at],
          is_inside_word: line.is_inside_word(at),
        })
      }
    }
  }

  shown
}
