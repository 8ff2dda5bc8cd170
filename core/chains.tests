import random
import ./align { Choices, Offer }
import ./corridor { Corridor }

fn single(row: Size, column: Size, gain: Int) -> Step {
  Step { row, column, offer: Offer { gain } }
}

test "one heavy step is chosen over several light ones that it crosses" {
  (light, heavy) = ([single(0, 1, 2), single(1, 2, 2)], single(2, 0, 5))
  expect heaviest([light[0], light[1], heavy], 3, 3) == [heavy]
  expect heaviest([], 0, 0).is_empty()
}

test "a chain is worth as much as an alignment that tries every pair" (seed: u64) {
  var rng = random.new(seed)
  steps = List.filled_by(rng.below(30), _ => {
    offer = Offer { gain: 1 + rng.below(9), rows: 1 + rng.below(3), columns: 1 + rng.below(3) }
    Step { row: rng.below(18), column: rng.below(18), offer }
  })

  chain = heaviest(steps, 20, 20)
  expect chain.all(step => steps.has(step))
  for at in 1..chain.size {
    expect chain[at - 1].row + chain[at - 1].offer.rows <= chain[at].row
    expect chain[at - 1].column + chain[at - 1].offer.columns <= chain[at].column
  }

  best = align.best_steps(Corridor(20, 20, 20, () => []), :any_size, (row, column) => {
    here = steps.filter(step => step.row == row and step.column == column)
    Choices { others: here.map(step => step.offer) }
  })

  expect chain.sum(step => step.offer.gain) == best.sum(step => step.offer.gain)
}
