// Shows what the matched pairs are worth.

part of matching

spec fn Layout.lists(self, steps: [Step], pairs: [(Size, Size)]) -> Bool {
  pairs.size == @head + steps.size + @tail and @lists_first(steps, pairs)
}

spec fn Layout.lists_first(self, steps: [Step], pairs: [(Size, Size)]) -> Bool {
  every at, pair in pairs {
    if at < @head {
      pair.0 == at and pair.1 == at
    } else if at < @head + steps.size {
      pair.0 == @head + steps[at - @head].row and pair.1 == @head + steps[at - @head].column
    } else {
      pair.0 == at - steps.size + @middle.windows.size
        and pair.1 == at - steps.size + @middle.columns
    }
  }
}

proof fn adds_up(layout: Layout, steps: [Step], pairs: [(Size, Size)], gains: Gains) {
  require layout.lists(steps, pairs)
  require every step in steps {
    gain_in(gains, layout.head + step.row, layout.head + step.column) == step.offer.gain
  }

  require steps.sum(step => step.offer.gain)
    == align.best_from(layout.middle.windows, layout.offers(gains), 0, 0)
  claim gains_of(pairs, gains).sum() == layout.best_gain(gains)

  tail = diagonal(gains, layout.rows - layout.tail, layout.columns - layout.tail, layout.tail)
  prove gains_of(pairs, gains)
    == diagonal(gains, 0, 0, layout.head) + steps.map(step => step.offer.gain) + tail
}

spec fn have_same_items(
  pairs: [(Size, Size)],
  others: [(Size, Size)],
  before: [Id],
  after: [Id],
) -> Bool {
  pairs.size == others.size and every at, pair in pairs {
    before.get(pair.0) == before.get(others[at].0) and after.get(pair.1) == after.get(others[at].1)
  }
}

proof fn keeps_gains(
  pairs: [(Size, Size)],
  moved: [(Size, Size)],
  gains: Gains,
  before: [Id],
  after: [Id],
) {
  require go_by_ids(gains, before, after), have_same_items(moved, pairs, before, after)
  require are_in_order(pairs, before.size, after.size), are_in_order(moved, before.size, after.size)
  claim every at, pair in moved {
    gain_in(gains, pair.0, pair.1) == gain_in(gains, pairs[at].0, pairs[at].1)
  }

  claim gains_of(moved, gains) == gains_of(pairs, gains)
}

// If no pair is worth more than either of its items, the total isn't more than either list's.
pub proof fn best_is_at_most(layout: Layout, gains: Gains, old_worths: [Int], new_worths: [Int]) {
  require old_worths.size == layout.rows, new_worths.size == layout.columns
  require every worth in old_worths { worth >= 0 }, every worth in new_worths { worth >= 0 }
  require every i, old_worth in old_worths {
    every j, new_worth in new_worths { 0 <= gain_in(gains, i, j) <= min(old_worth, new_worth) }
  }

  claim 0 <= layout.best_gain(gains) <= min(old_worths.sum(), new_worths.sum())

  (head, old_end, new_end) =
    (layout.head, old_worths.size - layout.tail, new_worths.size - layout.tail)
  diagonal_is_at_most(gains, old_worths, new_worths, 0, 0, head)
  diagonal_is_at_most(gains, old_worths, new_worths, old_end, new_end, layout.tail)
  align.best_is_at_most(
    layout.middle.windows,
    layout.offers(gains),
    old_worths[head..old_end],
    new_worths[head..new_end],
    0,
    0,
  )
}

proof fn diagonal_is_at_most(
  gains: Gains,
  old_worths: [Int],
  new_worths: [Int],
  i: Int,
  j: Int,
  count: Int,
) {
  require count >= 0, 0 <= i <= old_worths.size - count, 0 <= j <= new_worths.size - count
  require every row, old_worth in old_worths {
    every column, new_worth in new_worths {
      0 <= gain_in(gains, row, column) <= min(old_worth, new_worth)
    }
  }

  decreases count
  claim 0
    <= diagonal(gains, i, j, count).sum()
    <= min(old_worths[i..i + count].sum(), new_worths[j..j + count].sum())

  if count > 0 {
    diagonal_is_at_most(gains, old_worths, new_worths, i, j, count - 1)
  }
}
