// Says what an alignment's table holds while it's being filled, and while it's followed.

part of align

// The layout

// Each cell has a place.
spec fn has_room(windows: [Window], offsets: [Offsets], moves: Int, totals: Int) -> Bool {
  offsets.size == windows.size and every row, window in windows {
    window.start <= window.end
      and 0 <= offsets[row].in_moves + window.start
      and offsets[row].in_moves + window.end <= moves
      and 0 <= offsets[row].in_totals + window.start
      and offsets[row].in_totals + window.end < totals
  }
}

// No two cells have the same place, unless one's total is no longer needed.
spec fn are_apart(windows: [Window], offsets: [Offsets], offer_size: OfferSize) -> Bool {
  opaque
  offsets.size == windows.size and every lower in 0..windows.size {
    every upper in 0..lower {
      (above, below) = (windows[upper], windows[lower])
      (first, second) = (offsets[upper], offsets[lower])
      share_totals = first.in_totals + above.end >= second.in_totals + below.start
        and second.in_totals + below.end >= first.in_totals + above.start
      above.start <= below.start
        and above.end <= below.end
        and first.in_moves + above.end <= second.in_moves + below.start
        and (not share_totals or offer_size is :single and lower > upper + 1)
    }
  }
}

spec fn Table.move_in(self, row: Int, column: Int) -> Move {
  window = @windows.get(row) else return :skip_row
  if column >= window.end { return :skip_row }
  @moves.get(@offsets[row].in_moves + column) else :skip_row
}

spec fn Table.total_in(self, row: Int, column: Int) -> Int {
  offsets = @offsets.get(row) else return 0
  @totals.get(offsets.in_totals + column) else 0
}

spec fn Table.total_from(self, row: Int, column: Int) -> Int {
  decreases max(0, @windows.size - row)

  window = @windows.get(row) else return 0
  if column > window.end { return @total_from(row + 1, column) }
  @total_in(row, max(column, window.start))
}

// Filling it

// Making this move at a cell loses nothing.
spec fn is_best(windows: [Window], offers: Offers, row: Int, column: Int, move: Move) -> Bool {
  opaque
  best = best_from(windows, offers, row, column)
  choices = choices_in(offers, row, column)
  match move {
    :skip_row => best == best_from(windows, offers, row + 1, column)
    :skip_column => best == best_from(windows, offers, row, column + 1)
    :take_single =>
      choices.single is some(offer) and loses_nothing(windows, offers, row, column, offer)
    :take_longer =>
      choices.longer is some(offer) and loses_nothing(windows, offers, row, column, offer)
    :take_other => any offer in choices.others {
      loses_nothing(windows, offers, row, column, offer)
    }
  }
}

spec fn loses_nothing(
  windows: [Window],
  offers: Offers,
  row: Int,
  column: Int,
  offer: Offer,
) -> Bool {
  best_from(windows, offers, row, column)
    == offer.gain + best_from(windows, offers, row + offer.rows, column + offer.columns)
}

spec fn Table.has_moves(self, offers: Offers, row: Int, left: Int) -> Bool {
  @windows.get(row) is some(window) and every column in left..window.end {
    is_best(@windows, offers, row, column, @move_in(row, column))
  }
}

spec fn Table.has_totals(self, offers: Offers, row: Int, left: Int) -> Bool {
  @windows.get(row) is some(window) and every column in left..window.end + 1 {
    @total_in(row, column) == best_from(@windows, offers, row, column)
  }
}

// The rows from `top` down have their moves. That row has its totals, as do any others that are
// kept.
spec fn Table.has_rows_from(self, offers: Offers, top: Size) -> Bool {
  opaque
  every row in top..@windows.size {
    @has_moves(offers, row, @windows[row].start)
      and (@offer_size is :single and row > top or @has_totals(offers, row, @windows[row].start))
  }
}

// The rows below `row` are done, and so is that row from `left` on.
spec fn Table.has_cells_from(self, offers: Offers, row: Size, left: Int) -> Bool {
  opaque
  row < @windows.size
    and @has_rows_from(offers, row + 1)
    and @has_moves(offers, row, left)
    and @has_totals(offers, row, left)
}

// Going by the totals around a cell, `move` is the best there and leads to `total`.
spec fn Table.chooses(
  self,
  choices: Choices,
  row: Int,
  column: Int,
  move: Move,
  total: Int,
) -> Bool {
  below = @total_from(row + 1, column)
  beside = @total_in(row, column + 1)
  total >= max(below, beside)
    and (if choices.single is some(offer) { total >= @total_after(offer, row, column) })
    and (if choices.longer is some(offer) { total >= @total_after(offer, row, column) })
    and (every offer in choices.others { total >= @total_after(offer, row, column) })
    and match move {
      :skip_row => total == below
      :skip_column => total == beside
      :take_single => choices.single is some(offer) and total == @total_after(offer, row, column)
      :take_longer => choices.longer is some(offer) and total == @total_after(offer, row, column)
      :take_other => any offer in choices.others { total == @total_after(offer, row, column) }
    }
}

spec fn Table.total_after(self, offer: Offer, row: Int, column: Int) -> Int {
  offer.gain + @total_from(row + offer.rows, column + offer.columns)
}

spec fn Table.is_best_of(self, best: Offer, offers: [Offer], row: Int, column: Int) -> Bool {
  offers.has(best) and every offer in offers {
    @total_after(offer, row, column) <= @total_after(best, row, column)
  }
}

spec fn Table.is_laid_out_as(self, other: Table) -> Bool {
  @windows == other.windows and @offsets == other.offsets and @offer_size == other.offer_size
}

// Windows only move right, so a single offer never leads past the row below.
proof fn total_is_best(table: Table, offers: Offers, top: Size, row: Int, column: Int) {
  require table.has_rows_from(offers, top), row >= top
  require table.offer_size is :any_size
    or row >= table.windows.size
    or row == top and column <= table.windows[row].end
  decreases max(0, table.windows.size - row)
  claim table.total_from(row, column) == best_from(table.windows, offers, row, column)

  if row < table.windows.size {
    if column > table.windows[row].end { total_is_best(table, offers, top, row + 1, column) }
  }
}

proof fn starts_row(before: Table, after: Table, offers: Offers, row: Size) {
  require after.is_laid_out_as(before),
    row < before.windows.size,
    before.has_rows_from(offers, row + 1)
  require after.moves == before.moves
  require after.totals == before.totals.with_item_at(
    before.offsets[row].in_totals + before.windows[row].end,
    before.total_from(row + 1, before.windows[row].end),
  )
  claim after.has_cells_from(offers, row, before.windows[row].end)
}

proof fn fills_cell(
  before: Table,
  after: Table,
  offers: Offers,
  row: Size,
  column: Int,
  move: Move,
  total: Int,
) {
  require after.is_laid_out_as(before), row < before.windows.size
  require before.windows[row].start <= column < before.windows[row].end
  require before.offer_size is :any_size or are_single(offers)
  require before.has_cells_from(offers, row, column + 1)
  require before.chooses(choices_in(offers, row, column), row, column, move, total)
  require after.moves == before.moves.with_item_at(before.offsets[row].in_moves + column, move)
  require after.totals == before.totals.with_item_at(before.offsets[row].in_totals + column, total)
  claim after.has_cells_from(offers, row, column)

  // Every offer leads to a row below, whose totals are known.
  if choices_in(offers, row, column).single is some(offer) {
    total_is_best(before, offers, row + 1, row + offer.rows, column + offer.columns)
  }

  if choices_in(offers, row, column).longer is some(offer) {
    total_is_best(before, offers, row + 1, row + offer.rows, column + offer.columns)
  }

  others_are_known(before, offers, row + 1, row, column)
  prove total == best_from(before.windows, offers, row, column)
}

// The table has the true total for each of a cell's other offers.
proof fn others_are_known(table: Table, offers: Offers, top: Size, row: Int, column: Int) {
  require table.has_rows_from(offers, top), row + 1 >= top
  require table.offer_size is :any_size or are_single(offers)
  claim every offer in choices_in(offers, row, column).others {
    table.total_from(row + offer.rows, column + offer.columns)
      == best_from(table.windows, offers, row + offer.rows, column + offer.columns)
  } by {
    total_is_best(table, offers, top, row + offer.rows, column + offer.columns)
  }
}

proof fn no_other_is_better(windows: [Window], offers: Offers, row: Int, column: Int) {
  require windows.get(row) is some(window) and window.start <= column < window.end
  claim every offer in choices_in(offers, row, column).others {
    best_from(windows, offers, row, column)
      >= offer.gain + best_from(windows, offers, row + offer.rows, column + offer.columns)
  }
}

proof fn ends_row(table: Table, offers: Offers, row: Size) {
  require row < table.windows.size, table.has_cells_from(offers, row, table.windows[row].start)
  claim table.has_rows_from(offers, row)
}

// Following it

// These steps lead to `row` and `column`, and have lost nothing on the way.
spec fn is_walk_to(
  steps: [Step],
  windows: [Window],
  offers: Offers,
  row: Int,
  column: Int,
) -> Bool {
  (every step in steps {
    step.ends_by(row, column)
      and windows.get(step.row) is some(window)
      and window.start <= step.column < window.end
      and choices_in(offers, step.row, step.column).has(step.offer)
  })
    and is_chain(steps)
    and gain_of(steps) + best_from(windows, offers, row, column) == best_from(windows, offers, 0, 0)
}

proof fn move_is_best(table: Table, offers: Offers, row: Size, column: Int) {
  require table.has_rows_from(offers, 0),
    row < table.windows.size,
    column >= table.windows[row].start
  claim is_best(table.windows, offers, row, column, table.move_in(row, column))
}

proof fn takes_best(table: Table, offers: Offers, row: Size, column: Int, offer: Offer) {
  require table.has_rows_from(offers, 0), row < table.windows.size
  require table.offer_size is :any_size or are_single(offers)
  require column >= table.windows[row].start
  require match table.move_in(row, column) {
    :take_single => choices_in(offers, row, column).single == offer
    :take_longer => choices_in(offers, row, column).longer == offer
    :take_other => table.is_best_of(offer, choices_in(offers, row, column).others, row, column)
    :skip_row | :skip_column => false
  }

  claim choices_in(offers, row, column).has(offer)
  claim loses_nothing(table.windows, offers, row, column, offer)

  others_are_known(table, offers, 0, row, column)
  no_other_is_better(table.windows, offers, row, column)
}

proof fn walks_on(
  table: Table,
  offers: Offers,
  earlier: [Step],
  start_row: Size,
  start_column: Int,
  steps: [Step],
  row: Int,
  column: Int,
) {
  require table.has_rows_from(offers, 0), start_row < table.windows.size
  require is_walk_to(earlier, table.windows, offers, start_row, start_column)

  spec first = max(start_column, table.windows[start_row].start)
  spec move = table.move_in(start_row, first)

  require match move {
    :skip_row => steps == earlier and row == start_row + 1 and column == first
    :skip_column => steps == earlier and row == start_row and column == first + 1
    :take_single | :take_longer | :take_other => steps.last()?.offer is some(offer)
      and choices_in(offers, start_row, first).has(offer)
      and loses_nothing(table.windows, offers, start_row, first, offer)
      and steps == earlier + [Step { row: start_row, column: first, offer }]
      and row == start_row + offer.rows
      and column == first + offer.columns
  }

  claim is_walk_to(steps, table.windows, offers, row, column)
}

proof fn nothing_is_left(corridor: Corridor, offers: Offers, row: Int, column: Int) {
  require row >= corridor.windows.size or row >= 0 and column >= corridor.columns
  decreases max(0, corridor.windows.size - row)
  claim best_from(corridor.windows, offers, row, column) == 0

  if row < corridor.windows.size { nothing_is_left(corridor, offers, row + 1, column) }
}

proof fn walk_ends(steps: [Step], corridor: Corridor, offers: Offers, row: Int, column: Int) {
  require row >= corridor.windows.size or row >= 0 and column >= corridor.columns,
    is_walk_to(steps, corridor.windows, offers, row, column)
  claim gain_of(steps) == best_from(corridor.windows, offers, 0, 0)
  claim every other: Step {
    if is_offered(other, corridor.windows, offers) {
      any step in steps { not step.is_clear_of(other) }
    }
  } by {
    if is_offered(other, corridor.windows, offers)
        and every step in steps { step.is_clear_of(other) } {
      one_more_is_better(steps, other, corridor, offers, 0, 0)
    }
  }

  nothing_is_left(corridor, offers, row, column)
}

// What it's worth

// If no single offer is worth more than either of its items, nor is the total.
pub proof fn best_is_at_most(
  windows: [Window],
  offers: Offers,
  old_worths: [Int],
  new_worths: [Int],
  row: Int,
  column: Int,
) {
  require are_single(offers), 0 <= row <= old_worths.size, 0 <= column <= new_worths.size
  require windows.size == old_worths.size,
    every window in windows { window.start <= window.end <= new_worths.size }
  require every worth in old_worths { worth >= 0 }, every worth in new_worths { worth >= 0 }
  require every i, old_worth in old_worths {
    every j, new_worth in new_worths {
      (choices_in(offers, i, j).single?.gain else 0) <= min(old_worth, new_worth)
    }
  }

  decreases (old_worths.size - row, new_worths.size - column)
  claim best_from(windows, offers, row, column)
    <= min(old_worths[row..].sum(), new_worths[column..].sum())

  if row < windows.size {
    first = max(column, windows[row].start)
    best_is_at_most(windows, offers, old_worths, new_worths, row + 1, first)
    if first < windows[row].end {
      best_is_at_most(windows, offers, old_worths, new_worths, row, first + 1)
      best_is_at_most(windows, offers, old_worths, new_worths, row + 1, first + 1)
    }
  }
}

// The steps are offered, and are in order, from `row` and `column` on.
pub spec fn is_series(
  steps: [Step],
  windows: [Window],
  offers: Offers,
  row: Int,
  column: Int,
) -> Bool {
  (every step in steps {
    is_offered(step, windows, offers) and step.row >= row and step.column >= column
  }) and is_chain(steps)
}

proof fn can_take(step: Step, corridor: Corridor, offers: Offers, row: Int, column: Int) {
  require is_offered(step, corridor.windows, offers), 0 <= row <= step.row, column <= step.column
  decreases (step.row - row, step.column - column)
  claim best_from(corridor.windows, offers, row, column)
    >= step.offer.gain + best_from(
      corridor.windows,
      offers,
      step.row + step.offer.rows,
      step.column + step.offer.columns,
    )

  first = max(column, corridor.windows[row].start)
  if row < step.row {
    can_take(step, corridor, offers, row + 1, first)
  } else if first < step.column {
    can_take(step, corridor, offers, row, first + 1)
  }
}

pub proof fn no_series_is_better(
  steps: [Step],
  corridor: Corridor,
  offers: Offers,
  row: Int,
  column: Int,
) {
  require row >= 0, is_series(steps, corridor.windows, offers, row, column)
  decreases steps.size
  claim gain_of(steps) <= best_from(corridor.windows, offers, row, column)

  if steps.first() is some(first) {
    can_take(first, corridor, offers, row, column)
    no_series_is_better(
      steps[1..],
      corridor,
      offers,
      first.row + first.offer.rows,
      first.column + first.offer.columns,
    )
  }
}

proof fn one_more_is_better(
  steps: [Step],
  other: Step,
  corridor: Corridor,
  offers: Offers,
  row: Int,
  column: Int,
) {
  require 0 <= row <= other.row, column <= other.column, is_offered(other, corridor.windows, offers)
  require is_series(steps, corridor.windows, offers, row, column),
    every step in steps { step.is_clear_of(other) }
  decreases steps.size
  claim gain_of(steps) < best_from(corridor.windows, offers, row, column)

  if steps.first() is some(first) and first.ends_by(other.row, other.column) {
    can_take(first, corridor, offers, row, column)
    one_more_is_better(
      steps[1..],
      other,
      corridor,
      offers,
      first.row + first.offer.rows,
      first.column + first.offer.columns,
    )
  } else {
    no_series_is_better(
      steps,
      corridor,
      offers,
      other.row + other.offer.rows,
      other.column + other.offer.columns,
    )
  }
}
