// Finds the most valuable way to match up two sequences while keeping their order. Lines, words and
// characters are all matched this way. The old sequence's items are a table's rows, and the new
// one's are its columns.

import ./corridor { Corridor, Window }

// An offer to match `rows` old items with `columns` new ones, and what that would be worth.
pub data Offer { gain: Int, rows: Size = 1, columns: Size = 1 }
  where gain > 0, rows > 0, columns > 0

// An offer that was taken, and the first items that it matches.
pub data Step { row: Size, column: Size, offer: Offer }

// Holds, for each cell of a corridor, the best total gain from the items at or after it.
type Table {
  windows: [Window],
  columns: Size,
  row_offsets: List<Int>,  // What to add to a column to get its cell's position in `totals`.
  totals: List<Int>,
}

// Returns the offers with the highest total gain that neither cross nor overlap, in order. In a
// tie, earlier items are matched. `offer_at(row, column)` is the offer that starts at those items,
// and is only asked about the cells in the corridor.
pub fn best_steps(corridor: Corridor, offer_at: pure fn(Size, Size) -> Offer?) -> List<Step> {
  totals = fill_table(corridor, offer_at)
  var steps = List<Step>(), row = 0, column = 0
  while row < corridor.windows.size {
    window = corridor.windows[row]
    column = max(column, window.start)
    best = totals.at(row, column)
    if column >= window.end {
      row += 1
    } else if offer_at(row, column) is some(offer)
        and totals.with_offer(row, column, offer) == best {
      steps.push(Step { row, column, offer })
      row += offer.rows
      column += offer.columns
    } else if totals.at(row, column + 1) == best {
      column += 1
    } else {
      row += 1
    }
  }

  steps
}

// Returns the total gain of `best_steps`, with less work.
pub fn best_total(corridor: Corridor, offer_at: pure fn(Size, Size) -> Offer?) -> Int {
  fill_table(corridor, offer_at).at(0, 0)
}

fn fill_table(corridor: Corridor, offer_at: pure fn(Size, Size) -> Offer?) -> Table {
  from corridor

  var totals = Table(corridor)
  for row, window in reverse corridor.windows {
    offset = totals.row_offsets[row]
    var best = totals.at(row + 1, window.end)
    totals.totals[offset + window.end] = best
    for column in reverse window.start..window.end {
      best = max(best, totals.at(row + 1, column))
      if offer_at(row, column) is some(offer) {
        best = max(best, totals.with_offer(row, column, offer))
      }

      totals.totals[offset + column] = best
    }
  }

  totals
}

// Each row has one more cell than its window, for when all of the window has been passed.
fn Table.new(corridor: Corridor) -> Table {
  var row_offsets = List.filled(corridor.windows.size, 0), size = 0
  for row, window in corridor.windows {
    row_offsets[row] = size - window.start
    size += window.end - window.start + 1
  }

  Table {
    windows: corridor.windows,
    columns: corridor.columns,
    row_offsets,
    totals: List.filled(size, 0),
  }
}

// From outside the corridor, items are skipped until it's reached.
fn Table.at(self, row: Size, column: Size) -> Int {
  for next in row..@windows.size {
    window = @windows[next]
    if column <= window.end {
      return @totals[@row_offsets[next] + max(column, window.start)]
    }
  }

  0
}

fn Table.with_offer(self, row: Size, column: Size, offer: Offer) -> Int {
  require row + offer.rows <= @windows.size, column + offer.columns <= @columns

  offer.gain + @at(row + offer.rows, column + offer.columns)
}
