// Finds the most valuable way to match up two sequences while keeping their order. Lines, words and
// characters are all matched this way. The old sequence's items are a table's rows, and the new
// one's are its columns.

import ./corridor { Corridor, Window }

// An offer to match `rows` old items with `columns` new ones, and what that would be worth.
pub data Offer { gain: Int, rows: Size = 1, columns: Size = 1 }
  where gain > 0, rows > 0, columns > 0

// An offer that was taken, and the first items that it matches.
pub data Step { row: Size, column: Size, offer: Offer }

pub spec fn Step.ends_by(self, row: Int, column: Int) -> Bool {
  @row + @offer.rows <= row and @column + @offer.columns <= column
}

// If every offer is for one item on each side, only two rows of totals have to be kept, which saves
// most of the memory that a very long line would take.
pub type OfferSize = single | any_size

// The best thing to do at a cell.
type Move = skip_row | skip_column | take_offer

// Has the best move at each cell of a corridor, and the total gain that it leads to. Adding a row's
// offset to a column gives that cell's position.
type Table { windows: [Window], offsets: List<Offsets>, moves: List<Move>, totals: List<Int> }

data Offsets { in_moves: Int, in_totals: Int }

// Returns the offers with the highest total gain that neither cross nor overlap, in order. In a
// tie, earlier items are matched. `offer_at(row, column)` is the offer that starts at those items,
// and is only asked about the cells in the corridor.
pub fn best_steps(
  corridor: Corridor,
  offer_size: OfferSize,
  offer_at: pure fn(Size, Size) -> Offer?,
) -> List<Step> {
  claim every step in result { offer_at(step.row, step.column) == step.offer }
  claim every later in 0..result.size {
    every earlier in 0..later {
      result[earlier].ends_by(result[later].row, result[later].column)
    }
  }

  best = fill_table(corridor, offer_size, offer_at)
  var steps = List<Step>(), row = 0, column = 0
  while row < corridor.windows.size {
    invariant every step in steps { step.ends_by(row, column) }

    column = max(column, corridor.windows[row].start)
    match best.move_at(row, column) {
      :skip_row => row += 1
      :skip_column => column += 1
      :take_offer => {
        offer = offer_at(row, column) else panic("the table only takes offers that were made")
        steps.push(Step { row, column, offer })
        row += offer.rows
        column += offer.columns
      }
    }
  }

  steps
}

// Returns the total gain of `best_steps`, with less work.
pub fn best_total(
  corridor: Corridor,
  offer_size: OfferSize,
  offer_at: pure fn(Size, Size) -> Offer?,
) -> Int {
  fill_table(corridor, offer_size, offer_at).total_at(0, 0)
}

fn fill_table(
  corridor: Corridor,
  offer_size: OfferSize,
  offer_at: pure fn(Size, Size) -> Offer?,
) -> Table {
  from corridor

  var best = Table(corridor, offer_size)
  for row, window in reverse corridor.windows {
    offsets = best.offsets[row]
    var total = best.total_at(row + 1, window.end)
    best.totals[offsets.in_totals + window.end] = total
    for column in reverse window.start..window.end {
      below = best.total_at(row + 1, column)
      var move: Move = if below > total { :skip_row } else { :skip_column }
      total = max(total, below)
      if offer_at(row, column) is some(offer) {
        if offer_size is :single and offer.rows + offer.columns > 2 {
          panic("an offer is for too many items")
        }

        with_offer = offer.gain + best.total_at(row + offer.rows, column + offer.columns)
        if with_offer >= total { (move, total) = (:take_offer, with_offer) }
      }

      best.moves[offsets.in_moves + column] = move
      best.totals[offsets.in_totals + column] = total
    }
  }

  best
}

// A row has one more total than its window has columns, for when all of those have been passed.
fn Table.new(corridor: Corridor, offer_size: OfferSize) -> Table {
  var offsets = List.filled(corridor.windows.size, Offsets { in_moves: 0, in_totals: 0 }), cells = 0
  for row, window in corridor.windows {
    in_moves = cells - window.start
    in_totals = match offer_size {
      :single => (row % 2) * (corridor.columns + 1)
      :any_size => in_moves + row
    }

    offsets[row] = Offsets { in_moves, in_totals }
    cells += window.end - window.start
  }

  total_count = match offer_size {
    :single => 2 * (corridor.columns + 1)
    :any_size => cells + corridor.windows.size
  }

  Table {
    windows: corridor.windows,
    offsets,
    moves: List.filled(cells, Move.skip_row),
    totals: List.filled(total_count, 0),
  }
}

fn Table.move_at(self, row: Size, column: Size) -> Move {
  if column >= @windows[row].end { :skip_row } else { @moves[@offsets[row].in_moves + column] }
}

// From outside the corridor, items are skipped until it's reached.
fn Table.total_at(self, row: Size, column: Size) -> Int {
  for next in row..@windows.size {
    window = @windows[next]
    if column <= window.end {
      return @totals[@offsets[next].in_totals + max(column, window.start)]
    }
  }

  0
}
