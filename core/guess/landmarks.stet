// Finds what occurs just once on each side of a block. However far apart the two are, one most
// likely became the other.

import splitmix
import ../scan { Id }
import ../sides { Side }

// Runs of 1, 2, 4 and so on up to 64 tokens are looked for. That tells apart even the rows of a
// table of bits and commas.
const run_sizes: [Size; 7] = [1, 2, 4, 8, 16, 32, 64]

// Item `i` of the old list is item `j` of the new one, and neither list has it anywhere else.
pub spec fn are_only_copies<T: Exact + Equal>(before: [T], i: Int, after: [T], j: Int) -> Bool {
  is_alone(before, i) and is_alone(after, j) and before[i] == after[j]
}

spec fn is_alone<T: Exact + Equal>(items: [T], at: Int) -> Bool {
  0 <= at < items.size and every other, item in items { other == at or item != items[at] }
}

// Returns both positions of each item that's in each list exactly once, in the old list's order.
pub fn only_copies<T: Key + Copy>(before: [T], after: [T]) -> List<(Size, Size)> {
  claim every pair in result { pair.0 < before.size and pair.1 < after.size }
  claim every i in 0..before.size {
    every j in 0..after.size {
      if are_only_copies(before, i, after, j) { result.has((i, j)) }
    }
  }

  (old_places, new_places) = (only_places(before), only_places(after))
  var copies = List<(Size, Size)>()
  for i, item in before {
    if old_places.get(item) is some(some(_)) and new_places.get(item) is some(some(j)) {
      copies.push((i, j))
    }
  }

  copies
}

// Maps each item to its position, or to none if it has several.
fn only_places<T: Key + Copy>(items: [T]) -> Map<T, Size?> {
  claim every _, place in result { (place else -1) < items.size }
  claim every at, item in items {
    if is_alone(items, at) { result.get(item) == some(some(at)) }
  }

  var places = Map<T, Size?>()
  for at, item in items {
    invariant every key, place in places { items[..at].has(key) and (place else -1) < at }

    place: Size? = if places.has(item) { none } else { at }
    places.put(item, place)
  }

  places
}

// Returns old tokens, in order, with the new ones that they seem to have become. A token or two can
// occur once by chance, so a line's tokens only count if most of its text went to one place.
pub fn followed_tokens(before: Side, after: Side) -> List<(Size, Size)> {
  claim every pair in result { pair.0 < before.tokens.size and pair.1 < after.tokens.size }

  partners = partners_in_runs(before.token_ids, after.token_ids)
  var followed = List<(Size, Size)>()
  for line in 0..before.line_count() {
    (start, end) = (before.line_starts[line], before.line_starts[line + 1])
    pairs = moved_together(partners, start, end)
    if pairs.is_empty() { continue }

    size = pairs.sum(((i, _)) => i128(before.tokens[i].size()))
    if size > before.tokens[start].line.visible_count / 2 { followed.append(pairs) }
  }

  followed
}

// Pairs the tokens of one line with their partners, but not those that are more than the line's own
// length from where most of them went.
fn moved_together(partners: [Size?], start: Size, end: Size) -> List<(Size, Size)> {
  proved require start <= end <= partners.size
  claim every pair in result { start <= pair.0 < end and partners[pair.0] == pair.1 }

  var pairs = List<(Size, Size)>()
  for i in start..end {
    if partners[i] is some(j) { pairs.push((i, j)) }
  }

  shifts = pairs.map(((i, j)) => j - i).sorted()
  usual_shift = shifts.get(shifts.size / 2) else return []
  pairs.filter(((i, j)) => (j - i - usual_shift).abs() <= end - start)
}

// Gives each old token its place in the longest run around it that occurs once on each side. Runs
// are told apart by their hashes, since a wrong guess only costs a try.
fn partners_in_runs(before: [Id], after: [Id]) -> List<Size?> {
  claim result.size == before.size, every partner in result { (partner else -1) < after.size }

  var partners = List.filled<Size?>(before.size, none)
  var old_runs = before.map(hash_of), new_runs = after.map(hash_of)
  for size in run_sizes {
    var done = 0
    for (i, j) in only_copies(old_runs, new_runs) {
      for at in max(i, done)..i + size { partners[at] = j + at - i }
      done = i + size
    }

    (old_runs, new_runs) = (doubled(old_runs, size), doubled(new_runs, size))
  }

  partners
}

fn hash_of(id: Id) -> u64 { splitmix.mix(u64(id) + 1) }

// From the hash of each run of `size` tokens, makes that of each run of twice as many.
fn doubled(runs: [u64], size: Size) -> List<u64> {
  List.filled_by(max(0, runs.size - size), at => splitmix.mix(3 *% runs[at] +% runs[at + size]))
}
