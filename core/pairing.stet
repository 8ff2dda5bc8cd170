// The public types that say which old lines became which new ones.

pub type Percent = Int where 0 <= it <= 100

// The lines from `start` up to but not including `end`, counting from 0.
pub data LineRange { start: Size, end: Size } where start < end

pub fn LineRange.size(self) -> Int { @end - @start }

// Returns the position of the range's line number `offset`, if it has that many.
pub fn LineRange.get(self, offset: Size) -> Size? {
  if offset < @size() { @start + offset } else { none }
}

// The first two pair one line with one. The next three only move line breaks: one line became
// several, several became one, or several became several. Reworked lines were both broken
// differently and edited.
pub type PairingKind = unchanged | edited | split | joined | rewrapped | reworked

// Says that some removed lines became some added ones.
pub data Pairing { kind: PairingKind, removed: LineRange, added: LineRange, similarity: Percent }
