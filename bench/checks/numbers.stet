// Checks that tables of long numbers and hashes are compared quickly.

import highlights { Line }
import random
import /bench/timing { Report, Timed, timed }

fn with_next_digit(number: Str) -> Text {
  last = number.last_bytes(1).to_int() else panic("a number ends in a digit")
  "{number[..number.size - 1]}{(last + 1) % 10}"
}

fn has_last_digits_highlighted(line: Line, numbers: [Text]) -> Bool {
  marked = numbers.map(number => "{number[..number.size - 1]}[{number.last_bytes(1)}]")
  line.marked("[", "]") == marked.join(",")
}

// Each number is a sine, whose last digit goes up by one.
fn pairs_sines_within(time_limit: Duration, count: Size, width: Size) -> Bool {
  before = List.filled_by(count, i => {
    List.filled_by(width, j => F64(width * i + j).sin().to_fixed(15))
  })

  after = before.map(numbers => numbers.map(number => with_next_digit(number)))
  (removed, added) = (before.map(line => line.join(",")), after.map(line => line.join(",")))
  Timed { comparison, time } = timed(removed, added)
  if time >= time_limit or comparison.pairings.size != count { return false }
  every at, each in comparison.pairings {
    (each.kind, each.removed.start, each.added.start) == (:edited, at, at)
      and each.similarity == 94
      and has_last_digits_highlighted(comparison.removed[at], before[at])
      and has_last_digits_highlighted(comparison.added[at], after[at])
  }
}

const line_count = 20
const words_per_line = 10

fn random_table(edit rng: random.Rng, alphabet: Str, word_size: Size) -> List<Text> {
  letters = alphabet.chars.map(letter => "{letter}")
  List.filled_by(line_count, _ => {
    words = List.filled_by(words_per_line, _ => {
      List.filled_by(word_size, _ => letters[rng.below(letters.size)]).join("")
    })

    words.join(",")
  })
}

// Ruling out a pair of unrelated words should take time by their size, and not by its square. The
// limit is 30 ns a character, which leaves room for a busy machine.
fn rules_out_quickly(alphabet: Str, word_size: Size) -> Bool {
  var rng = random.new(1)
  removed = random_table(edit rng, alphabet, word_size)
  added = random_table(edit rng, alphabet, word_size)
  word_pairs = (line_count * words_per_line).pow(2)
  time_limit = 30us * (word_pairs * word_size / 1000)
  timed(removed, added).time < time_limit
}

fn main() -> u8 {
  var report = Report {}
  for alphabet in ["0123456789", "0123456789abcdef", "abcdefghijklmnopqrstuvwxyz234567"] {
    for word_size in [10, 16, 40, 64, 128] {
      report.check("words of {word_size} characters from {alphabet} are too slow", () => {
        rules_out_quickly(alphabet, word_size)
      })
    }
  }

  for (time_limit, count, width) in [(2s, 60, 50), (30s, 600, 50), (15s, 3000, 10)] {
    report.check("{count} lines of {width} sines were too slow, or were paired wrongly", () => {
      pairs_sines_within(time_limit, count, width)
    })
  }

  report.status
}
