import random

fn plain_count(before: [Id], after: [Id]) -> Int {
  var best = List.filled(before.size + 1, List.filled(after.size + 1, 0))
  for i, old_id in before {
    for j, new_id in after {
      best[i + 1][j + 1] =
        max(best[i][j] + Int(old_id == new_id), max(best[i][j + 1], best[i + 1][j]))
    }
  }

  best[before.size][after.size]
}

// The sizes are on either side of the ends of chunks, and of the longest token that's counted.
fn random_token(edit rng: random.Rng, letters: Size) -> List<Id> {
  sizes = [0, 1, 15, 63, 64, 65, 128, 129, 256, 257, rng.below(300)]
  List.filled_by(sizes[rng.below(sizes.size)], _ => Id(rng.below(letters)))
}

test "the count is never too low, and is exact for a short token of few letters" (seed: u64) {
  var rng = random.new(seed)
  letters = [1, 2, 10, 16, 64, 1000][rng.below(6)]
  (before, after) = (random_token(edit rng, letters), random_token(edit rng, letters))
  if letters <= 64 and max(before.size, after.size) <= 256 {
    expect at_most(before, after) == plain_count(before, after)
  } else {
    expect at_most(before, after) >= plain_count(before, after)
  }
}
