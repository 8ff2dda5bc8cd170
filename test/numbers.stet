// Checks that tables of long numbers are compared quickly.

import highlights { Comparison, Line }

// Something is only too slow if it is in all of these, since the machine can stall.
const tries = 3

fn timed(removed: [Text], added: [Text]) -> (Comparison, Duration) {
  start = Clock.monotonic()
  comparison = highlights.compare(removed, added)
  (comparison, Clock.monotonic() - start)
}

fn with_next_digit(number: Str) -> Text {
  last = number.last_bytes(1).to_int() else panic("a number ends in a digit")
  "{number[..number.size - 1]}{(last + 1) % 10}"
}

fn has_last_digits_highlighted(line: Line, numbers: [Text]) -> Bool {
  marked = numbers.map(number => "{number[..number.size - 1]}[{number.last_bytes(1)}]")
  line.marked("[", "]") == marked.join(",")
}

// Each number is a sine, whose last digit goes up by one.
fn pairs_sines_within(time_limit: Duration, count: Size, width: Size) -> Bool {
  before = List.filled_by(count, i => {
    List.filled_by(width, j => F64(width * i + j).sin().to_fixed(15))
  })

  after = before.map(numbers => numbers.map(number => with_next_digit(number)))
  (removed, added) = (before.map(line => line.join(",")), after.map(line => line.join(",")))
  for _ in 0..tries {
    (comparison, time) = timed(removed, added)
    if time >= time_limit { continue }
    if comparison.pairings.size != count { return false }
    for at, each in comparison.pairings {
      is_right = (each.kind, each.removed.start, each.added.start) == (:edited, at, at)
        and each.similarity == 94
        and has_last_digits_highlighted(comparison.removed[at], before[at])
        and has_last_digits_highlighted(comparison.added[at], after[at])
      if not is_right { return false }
    }

    return true
  }

  false
}

fn main() -> u8 {
  for (time_limit, count, width) in [(2s, 60, 50), (30s, 600, 50), (15s, 3000, 10)] {
    if not pairs_sines_within(time_limit, count, width) {
      Log.line("{count} lines of {width} sines were too slow, or were paired wrongly")
      return 1
    }
  }

  0
}
