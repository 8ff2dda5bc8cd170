// How the benchmark and the programs in checks/ time a comparison, and how a check is tried again.
// test/speed.sh runs the checks.

import highlights { Comparison }

pub data Timed { comparison: Comparison, time: Duration }

pub fn timed(
  removed: [Str],
  added: [Str],
  across_breaks: Bool = false,
  by_parts: Bool = false,
) -> Timed {
  start = Clock.monotonic()
  comparison = highlights.compare(removed, added, across_breaks: across_breaks, by_parts: by_parts)
  Timed { comparison, time: Clock.monotonic() - start }
}

// Something is only too slow if it is in all of these, since the machine can stall.
const tries = 3

// Has the script's exit status.
pub data Report { status: u8 = 0 }

// Logs `complaint` and fails the script, unless one of the tries passes.
pub fn Report.check(edit self, complaint: Str, passes: fn() -> Bool) {
  for _ in 0..tries {
    if passes() { return }
  }

  Log.line("{complaint}")
  @status = 1
}
