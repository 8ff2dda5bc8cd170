// Finds what occurs just once on each side of a block. However far apart the two are, one most
// likely became the other.

import splitmix
import ./scan { Id }
import ./sides { Side }

// Runs of 1, 2, 4 and so on up to 64 words are looked for. That tells apart even the rows of a
// table of bits and commas.
const run_sizes: [Size; 7] = [1, 2, 4, 8, 16, 32, 64]

// Returns both positions of each item that's in each list exactly once, in the old list's order.
pub fn only_copies<T: Key + Copy>(before: [T], after: [T]) -> List<(Size, Size)> {
  (old_places, new_places) = (only_places(before), only_places(after))
  var copies = List<(Size, Size)>()
  for i, item in before {
    if old_places.get(item) is some(some(_)) and new_places.get(item) is some(some(j)) {
      copies.push((i, j))
    }
  }

  copies
}

// Maps each item to its position, or to none if it has several.
fn only_places<T: Key + Copy>(items: [T]) -> Map<T, Size?> {
  var places = Map<T, Size?>()
  for at, item in items {
    place: Size? = if places.has(item) { none } else { at }
    places.put(item, place)
  }

  places
}

// Returns old words, in order, with the new ones that they seem to have become. A word or two can
// occur once by chance, so a line's words only count if most of its text went to one place.
pub fn followed_words(before: Side, after: Side) -> List<(Size, Size)> {
  partners = partners_in_runs(before.word_ids, after.word_ids)
  var followed = List<(Size, Size)>()
  for line in 0..before.line_count() {
    var pairs = List<(Size, Size)>()
    (start, end) = (before.line_starts[line], before.line_starts[line + 1])
    for i in start..end {
      if partners[i] is some(j) { pairs.push((i, j)) }
    }

    shifts = pairs.map(((i, j)) => j - i).sorted()
    usual_shift = shifts.get(shifts.size / 2) else continue
    pairs.retain(((i, j)) => (j - i - usual_shift).abs() <= end - start)
    size = pairs.sum(((i, _)) => before.words[i].size())
    if 2 * size > before.words[start].line.visible_count { followed.append(pairs) }
  }

  followed
}

// Gives each old word its place in the longest run around it that occurs once on each side. Runs
// are told apart by their hashes, since a wrong guess only costs a try.
fn partners_in_runs(before: [Id], after: [Id]) -> List<Size?> {
  var partners = List.filled<Size?>(before.size, none)
  var old_runs = before.map(hash_of), new_runs = after.map(hash_of)
  for size in run_sizes {
    var done = 0
    for (i, j) in only_copies(old_runs, new_runs) {
      for at in max(i, done)..i + size { partners[at] = j + at - i }
      done = i + size
    }

    (old_runs, new_runs) = (doubled(old_runs, size), doubled(new_runs, size))
  }

  partners
}

fn hash_of(id: Id) -> u64 { splitmix.mix(u64(id) + 1) }

// From the hash of each run of `size` words, makes that of each run of twice as many.
fn doubled(runs: [u64], size: Size) -> List<u64> {
  List.filled_by(max(0, runs.size - size), at => splitmix.mix(3 *% runs[at] +% runs[at + size]))
}
