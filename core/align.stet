// Finds the most valuable way to match up two sequences while keeping their order. Lines, words and
// characters are all matched this way. The old sequence's items are a table's rows, and the new
// one's are its columns.

// An offer to match `rows` old items with `columns` new ones, and what that would be worth.
pub data Offer { gain: Int, rows: Size = 1, columns: Size = 1 }
  where gain > 0, rows > 0, columns > 0

// An offer that was taken, and the first items that it matches.
pub data Step { row: Size, column: Size, offer: Offer }

// Holds, for each row and column, the best total gain from the items at or after them.
type Table { rows: Size, columns: Size, totals: List<Int> }

// Returns the offers with the highest total gain that neither cross nor overlap, in order. In a
// tie, earlier items are matched. `offer_at(row, column)` is the offer that starts at those items.
pub fn best_steps(
  rows: Size,
  columns: Size,
  offer_at: pure fn(Size, Size) -> Offer?,
) -> List<Step> {
  totals = fill_table(rows, columns, offer_at)
  var steps = List<Step>(), row = 0, column = 0
  while row < rows and column < columns {
    best = totals.at(row, column)
    if offer_at(row, column) is some(offer) and totals.with_offer(row, column, offer) == best {
      steps.push(Step { row, column, offer })
      row += offer.rows
      column += offer.columns
    } else if totals.at(row, column + 1) == best {
      column += 1
    } else {
      row += 1
    }
  }

  steps
}

// Returns the total gain of `best_steps`, with less work.
pub fn best_total(rows: Size, columns: Size, offer_at: pure fn(Size, Size) -> Offer?) -> Int {
  fill_table(rows, columns, offer_at).at(0, 0)
}

fn fill_table(rows: Size, columns: Size, offer_at: pure fn(Size, Size) -> Offer?) -> Table {
  var totals = Table { rows, columns, totals: List.filled((rows + 1) * (columns + 1), 0) }
  for row in reverse 0..rows {
    for column in reverse 0..columns {
      var best = max(totals.at(row + 1, column), totals.at(row, column + 1))
      if offer_at(row, column) is some(offer) {
        best = max(best, totals.with_offer(row, column, offer))
      }

      totals.totals[row * (columns + 1) + column] = best
    }
  }

  totals
}

fn Table.at(self, row: Size, column: Size) -> Int { @totals[row * (@columns + 1) + column] }

fn Table.with_offer(self, row: Size, column: Size, offer: Offer) -> Int {
  require row + offer.rows <= @rows, column + offer.columns <= @columns

  offer.gain + @at(row + offer.rows, column + offer.columns)
}
