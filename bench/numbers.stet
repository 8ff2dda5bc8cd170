// Checks that tables of long numbers and hashes are compared quickly. test/numbers.sh runs it.

import highlights { Comparison, Line }
import random

// Something is only too slow if it is in all of these, since the machine can stall.
const tries = 3

fn timed(removed: [Text], added: [Text]) -> (Comparison, Duration) {
  start = Clock.monotonic()
  comparison = highlights.compare(removed, added)
  (comparison, Clock.monotonic() - start)
}

fn with_next_digit(number: Str) -> Text {
  last = number.last_bytes(1).to_int() else panic("a number ends in a digit")
  "{number[..number.size - 1]}{(last + 1) % 10}"
}

fn has_last_digits_highlighted(line: Line, numbers: [Text]) -> Bool {
  marked = numbers.map(number => "{number[..number.size - 1]}[{number.last_bytes(1)}]")
  line.marked("[", "]") == marked.join(",")
}

// Each number is a sine, whose last digit goes up by one.
fn pairs_sines_within(time_limit: Duration, count: Size, width: Size) -> Bool {
  before = List.filled_by(count, i => {
    List.filled_by(width, j => F64(width * i + j).sin().to_fixed(15))
  })

  after = before.map(numbers => numbers.map(number => with_next_digit(number)))
  (removed, added) = (before.map(line => line.join(",")), after.map(line => line.join(",")))
  for _ in 0..tries {
    (comparison, time) = timed(removed, added)
    if time >= time_limit { continue }
    if comparison.pairings.size != count { return false }
    for at, each in comparison.pairings {
      is_right = (each.kind, each.removed.start, each.added.start) == (:edited, at, at)
        and each.similarity == 94
        and has_last_digits_highlighted(comparison.removed[at], before[at])
        and has_last_digits_highlighted(comparison.added[at], after[at])
      if not is_right { return false }
    }

    return true
  }

  false
}

const line_count = 20
const words_per_line = 10

fn random_table(edit rng: random.Rng, alphabet: Str, word_size: Size) -> List<Text> {
  letters = alphabet.chars.map(letter => "{letter}")
  List.filled_by(line_count, _ => {
    words = List.filled_by(words_per_line, _ => {
      List.filled_by(word_size, _ => letters[rng.below(letters.size)]).join("")
    })

    words.join(",")
  })
}

// Ruling out a pair of unrelated words should take time by their size, and not by its square. The
// limit is 30 ns a character, which leaves room for a busy machine.
fn rules_out_quickly(alphabet: Str, word_size: Size) -> Bool {
  var rng = random.new(1)
  removed = random_table(edit rng, alphabet, word_size)
  added = random_table(edit rng, alphabet, word_size)
  word_pairs = (line_count * words_per_line).pow(2)
  time_limit = 30us * (word_pairs * word_size / 1000)
  any _ in 0..tries { timed(removed, added).1 < time_limit }
}

fn main() -> u8 {
  var status: u8 = 0
  for alphabet in ["0123456789", "0123456789abcdef", "abcdefghijklmnopqrstuvwxyz234567"] {
    for word_size in [10, 16, 40, 64, 128] {
      if not rules_out_quickly(alphabet, word_size) {
        Log.line("words of {word_size} characters from {alphabet} are too slow")
        status = 1
      }
    }
  }

  for (time_limit, count, width) in [(2s, 60, 50), (30s, 600, 50), (15s, 3000, 10)] {
    if not pairs_sines_within(time_limit, count, width) {
      Log.line("{count} lines of {width} sines were too slow, or were paired wrongly")
      status = 1
    }
  }

  status
}
