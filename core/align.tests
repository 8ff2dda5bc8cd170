import random

type Small = Int where 0 <= it <= 5
type Extent = Int where 1 <= it <= 3
type Gain = Int where 1 <= it <= 9
data Listed { row: Small, column: Small, rows: Extent, columns: Extent, gain: Gain }

fn listed_choices(listed: [Listed], corridor: Corridor, row: Size, column: Size) -> Choices {
  var choices = Choices {}
  for each in listed {
    if each.row != row or each.column != column { continue }
    if row + each.rows > corridor.windows.size or column + each.columns > corridor.columns {
      continue
    }

    offer = Offer { gain: each.gain, rows: each.rows, columns: each.columns }
    if each.rows == 1 and each.columns == 1 {
      choices.single = offer
    } else if choices.longer is none {
      choices.longer = offer
    } else {
      choices.others.push(offer)
    }
  }

  choices
}

// The one that wins a tie is first.
fn listed_offers(listed: [Listed], corridor: Corridor, row: Size, column: Size) -> List<Offer> {
  choices = listed_choices(listed, corridor, row, column)
  [choices.longer, choices.single].filter_map(offer => offer) + choices.others
}

// Tries every series of offers in the corridor.
fn plain_total(listed: [Listed], corridor: Corridor, top: Size, left: Size) -> Int {
  var best = 0
  for row in top..corridor.windows.size {
    window = corridor.windows[row]
    for column in max(left, window.start)..window.end {
      for offer in listed_offers(listed, corridor, row, column) {
        rest = plain_total(listed, corridor, row + offer.rows, column + offer.columns)
        best = max(best, offer.gain + rest)
      }
    }
  }

  best
}

// Of the offers that a best series can start with, returns the first by row and then by column.
fn earliest_best(listed: [Listed], corridor: Corridor, top: Size, left: Size) -> Step? {
  best = plain_total(listed, corridor, top, left)
  for row in top..corridor.windows.size {
    window = corridor.windows[row]
    for column in max(left, window.start)..window.end {
      for offer in listed_offers(listed, corridor, row, column) {
        rest = plain_total(listed, corridor, row + offer.rows, column + offer.columns)
        if offer.gain + rest == best { return Step { row, column, offer } }
      }
    }
  }

  none
}

fn matches(before: Str, after: Str) -> List<(Int, Int)> {
  steps = best_steps(Corridor(before.size, after.size, 9, () => []), :single, (row, column) => {
    if before[row] == after[column] { Choices { single: Offer { gain: 1 } } } else { Choices {} }
  })

  steps.map(step => (step.row, step.column))
}

test "matches keep their order" {
  expect matches("xabc", "abxc") == [(1, 0), (2, 1), (3, 3)]
  expect matches("", "abc").is_empty()
  expect matches("abc", "").is_empty()
}

test "a tie goes to the earlier item" {
  expect matches("a", "aa") == [(0, 0)]
  expect matches("aa", "a") == [(0, 0)]
}

test "one of the other offers is only taken if it's better, and the first of them wins a tie" {
  (wide, tall) = (Offer { gain: 2, columns: 2 }, Offer { gain: 2, rows: 2 })
  single = Offer { gain: each(1, 2) }
  steps = best_steps(Corridor(2, 2, 9, () => []), :any_size, (row, column) => {
    if row + column == 0 { Choices { single, others: [wide, tall] } } else { Choices {} }
  })

  expect steps.map(step => step.offer) == [if single.gain == 2 { single } else { wide }]
}

// There are many offers and few different gains, so that most tables have ties.
test "each step is the earliest that loses nothing" (seed: u64, reach: Small) {
  var rng = random.new(seed)
  listed = List.filled_by(20, _ => {
    Listed {
      row: rng.below(5),
      column: rng.below(5),
      rows: 1 + rng.below(2),
      columns: 1 + rng.below(2),
      gain: 1 + rng.below(2),
    }
  })

  corridor = Corridor(5, 5, reach + 1, () => [])
  var row = 0, column = 0
  for step in best_steps(corridor, :any_size, (i, j) => listed_choices(listed, corridor, i, j)) {
    expect step == earliest_best(listed, corridor, row, column)
    row = step.row + step.offer.rows
    column = step.column + step.offer.columns
  }

  expect earliest_best(listed, corridor, row, column) is none
}

test "no series of offers is worth more" (
  listed: List<Listed>,
  rows: Small,
  columns: Small,
  reach: Small,
) {
  corridor = Corridor(rows, columns, reach + 1, () => [])
  steps = best_steps(corridor, :any_size, (i, j) => listed_choices(listed, corridor, i, j))
  expect steps.sum(step => step.offer.gain) == plain_total(listed, corridor, 0, 0)

  var row = 0, column = 0
  for step in steps {
    expect step.row >= row and step.column >= column
    expect listed_offers(listed, corridor, step.row, step.column).has(step.offer)
    row = step.row + step.offer.rows
    column = step.column + step.offer.columns
  }
}

test "two rows of totals are enough for single offers" (
  listed: List<Listed>,
  rows: Small,
  columns: Small,
  reach: Small,
) {
  flat = listed.map(each => Listed { ..each, rows: 1, columns: 1 })
  corridor = Corridor(rows, columns, reach + 1, () => [])
  expect best_steps(corridor, :single, (i, j) => listed_choices(flat, corridor, i, j))
    == best_steps(corridor, :any_size, (i, j) => listed_choices(flat, corridor, i, j))
}

test "one row of totals is enough for their total gain" (
  listed: List<Listed>,
  rows: Small,
  columns: Small,
  reach: Small,
) {
  flat = listed.map(each => Listed { ..each, rows: 1, columns: 1 })
  corridor = Corridor(rows, columns, reach + 1, () => [])
  expect best_total(corridor, (i, j) => listed_choices(flat, corridor, i, j))
    == plain_total(flat, corridor, 0, 0)
}
