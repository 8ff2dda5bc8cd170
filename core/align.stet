// Finds the most valuable way to match up two sequences while keeping their order. Lines, tokens
// and characters are all matched this way. The old sequence's items are a table's rows, and the new
// one's are its columns.

part proofs/align

import ./corridor { Corridor, Window }
import ./limits

// An offer to match `rows` old items with `columns` new ones, and what that would be worth.
pub data Offer { gain: Int, rows: Size = 1, columns: Size = 1 }
  where gain > 0, rows > 0, columns > 0

// The offers that start at one cell: for one item on each side, for more, and any number of others.
// A tie goes to the longer, then to the single, and then to the first of the others.
//
// One list in that order would say the same, but it would be allocated for every cell that has an
// offer, and most of a call's time is spent on cells. Only reworked runs need `others`, and an
// empty list allocates nothing.
pub data Choices { single: Offer? = none, longer: Offer? = none, others: List<Offer> = [] }

pub spec fn Choices.has(self, offer: Offer) -> Bool {
  @single == offer or @longer == offer or @others.has(offer)
}

// An offer that was taken, and the first items that it matches.
pub data Step { row: Size, column: Size, offer: Offer }

pub spec fn Step.ends_by(self, row: Int, column: Int) -> Bool {
  @row + @offer.rows <= row and @column + @offer.columns <= column
}

// Both steps can be taken, one after the other.
pub spec fn Step.is_clear_of(self, other: Step) -> Bool {
  @ends_by(other.row, other.column) or other.ends_by(@row, @column)
}

// Each step is wholly before every later one.
pub spec fn is_chain(steps: [Step]) -> Bool {
  every later in 0..steps.size {
    every earlier in 0..later {
      steps[earlier].ends_by(steps[later].row, steps[later].column)
    }
  }
}

pub spec fn gain_of(steps: [Step]) -> Int { steps.sum(step => step.offer.gain) }

// If every offer is for one item on each side, only two rows of totals have to be kept, which saves
// most of the memory that a very long line would take.
pub type OfferSize = single | any_size

// The best thing to do at a cell.
type Move = skip_row | skip_column | take_single | take_longer | take_other

// Has the best move at each cell of a corridor, and the total gain that it leads to. Adding a row's
// offset to a column gives that cell's position.
type Table {
  windows: [Window],
  offer_size: OfferSize,
  offsets: List<Offsets>,
  moves: List<Move>,
  totals: List<Int>,
}
  claim has_room(@windows, @offsets, @moves.size, @totals.size)
  claim are_apart(@windows, @offsets, @offer_size)

data Offsets { in_moves: Int, in_totals: Int }

// The offers at each row and column, as claims see them. A spec function can't be given
// `choices_at` itself, since that may panic outside the table.
pub type Offers = List<List<Choices>>

pub spec fn choices_in(offers: Offers, row: Int, column: Int) -> Choices {
  if 0 <= row < offers.size and 0 <= column < offers[row].size {
    offers[row][column]
  } else {
    Choices {}
  }
}

pub spec fn are_single(offers: Offers) -> Bool {
  every row in offers {
    every choices in row {
      choices.longer is none
        and choices.others.is_empty()
        and if choices.single is some(made) { made.rows == 1 and made.columns == 1 }
    }
  }
}

// The most that can be gained from the items at and after `row` and `column`.
pub spec fn best_from(windows: [Window], offers: Offers, row: Int, column: Int) -> Int {
  opaque

  decreases (max(0, windows.size - row), max(0, (windows.get(row)?.end else 0) - column), 0)
  claim result >= 0

  window = windows.get(row) else return 0
  first = max(column, window.start)
  below = best_from(windows, offers, row + 1, first)
  if first >= window.end { return below }
  skipping = max(below, best_from(windows, offers, row, first + 1))
  choices = choices_in(offers, row, first)
  with_single = match choices.single {
    some(offer) => offer.gain + best_from(windows, offers, row + offer.rows, first + offer.columns)
    none => 0
  }

  with_longer = match choices.longer {
    some(offer) => offer.gain + best_from(windows, offers, row + offer.rows, first + offer.columns)
    none => 0
  }

  with_other = best_taking(windows, offers, row, first, choices.others)
  max(max(skipping, with_other), max(with_single, with_longer))
}

// The most that can be gained by taking one of `others` at this cell.
spec fn best_taking(
  windows: [Window],
  offers: Offers,
  row: Int,
  column: Int,
  others: [Offer],
) -> Int {
  decreases (max(0, windows.size - row), 0, others.size)

  if row >= windows.size { return 0 }
  last = others.last() else return 0
  max(
    best_taking(windows, offers, row, column, others[..others.size - 1]),
    last.gain + best_from(windows, offers, row + last.rows, column + last.columns),
  )
}

// The step takes an offer that was made in the corridor.
pub spec fn is_offered(step: Step, windows: [Window], offers: Offers) -> Bool {
  windows.get(step.row) is some(window)
    and window.start <= step.column < window.end
    and choices_in(offers, step.row, step.column).has(step.offer)
}

// Returns the offers with the highest total gain that neither cross nor overlap, in order. In a
// tie, earlier items are matched. `choices_at(row, column)` has the offers that start at those
// items, and is only asked about the cells in the corridor.
pub inline fn best_steps(
  corridor: Corridor,
  offer_size: OfferSize,
  choices_at: pure fn(Size, Size) -> Choices,
) -> List<Step> {
  spec offers = range_list(0, corridor.windows.size).map(row => {
    range_list(0, corridor.columns).map(column => choices_at(row, column))
  })

  proved require offer_size is :any_size or are_single(offers)
  claim every step in result {
    corridor.has(step.row, step.column)
      and choices_in(offers, step.row, step.column).has(step.offer)
  }

  claim is_chain(result), gain_of(result) == best_from(corridor.windows, offers, 0, 0)

  // No offer is passed over that there was room for.
  claim every other: Step {
    if is_offered(other, corridor.windows, offers) {
      any step in result { not step.is_clear_of(other) }
    }
  }

  best = fill_table(corridor, offer_size, choices_at)
  var steps = List<Step>(), row = 0, column = 0
  while row < corridor.windows.size and column < corridor.columns {
    invariant row >= 0, column >= 0, is_walk_to(steps, corridor.windows, offers, row, column)
    decreases corridor.windows.size - row + corridor.columns - column

    spec (start_row, start_column, earlier) = (row, column, steps)
    column = max(column, corridor.windows[row].start)
    proof move_is_best(best, offers, row, column)
    move = best.move_at(row, column)
    match move {
      :skip_row => row += 1
      :skip_column => column += 1
      :take_single | :take_longer | :take_other => {
        choices = ask(choices_at, corridor, row, column)
        prove choices_in(offers, row, column) == choices
        offer = best.taken_by(move, choices, row, column) else never
        proof takes_best(best, offers, row, column, offer)
        steps.push(Step { row, column, offer })
        row += offer.rows
        column += offer.columns
      }
    }

    proof walks_on(best, offers, earlier, start_row, start_column, steps, row, column)
  }

  proof walk_ends(steps, corridor, offers, row, column)
  steps
}

// Returns the total gain of `best_steps` where every offer is for one item on each side. Most of a
// call's time is spent here, so it keeps no moves, and just one row of totals.
pub inline fn best_total(corridor: Corridor, choices_at: pure fn(Size, Size) -> Choices) -> Int {
  spec offers = range_list(0, corridor.windows.size).map(row => {
    range_list(0, corridor.columns).map(column => choices_at(row, column))
  })

  proved require are_single(offers)
  claim result == best_from(corridor.windows, offers, 0, 0)

  if corridor.columns >= Size.max_items() { limits.too_large() }

  // `left` is where the window of the row below starts. The totals before it are out of date.
  var totals = List.filled(corridor.columns + 1, 0), left = corridor.columns
  for row, window in reverse corridor.windows {
    invariant left == (corridor.windows.get(row)?.start else corridor.columns)
    invariant every at in left..(corridor.windows.get(row)?.end else corridor.columns) + 1 {
      totals[at] == best_from(corridor.windows, offers, row, at)
    }

    totals[window.start..left].fill(totals[left])
    var total = totals[window.end], diagonal = total
    for column in reverse window.start..window.end {
      // The totals from `column` on are this row's, and the others are still those of the row
      // below.
      invariant every at in window.start..window.end + 1 {
        totals[at]
          == best_from(corridor.windows, offers, if at < column { row + 1 } else { row }, at)
      }

      invariant total == best_from(corridor.windows, offers, row, column)
      invariant diagonal == best_from(corridor.windows, offers, row + 1, column)

      choices = ask(choices_at, corridor, row, column)
      prove choices_in(offers, row, column) == choices
      with_offer = (choices.single?.gain else 0).checked_add(diagonal) else limits.too_large()
      diagonal = totals[column]
      total = max(total, max(diagonal, with_offer))
      totals[column] = total
    }

    left = window.start
  }

  totals[left]
}

inline fn fill_table(
  corridor: Corridor,
  offer_size: OfferSize,
  choices_at: pure fn(Size, Size) -> Choices,
) -> Table {
  from corridor
  spec offers = range_list(0, corridor.windows.size).map(row => {
    range_list(0, corridor.columns).map(column => choices_at(row, column))
  })

  proved require offer_size is :any_size or are_single(offers)
  claim result.windows == corridor.windows, result.offer_size == offer_size
  claim result.has_rows_from(offers, 0)

  var best = Table(corridor, offer_size)
  for row, window in reverse corridor.windows {
    invariant best.has_rows_from(offers, row)

    offsets = best.offsets[row]
    var move = Move.skip_row, total = best.total_at(row + 1, window.end)
    spec without_row = best
    best.totals[offsets.in_totals + window.end] = total
    proof starts_row(without_row, best, offers, row)
    for column in reverse window.start..window.end {
      invariant offsets == best.offsets[row], total == best.total_in(row, column)
      invariant best.has_cells_from(offers, row, column)

      // In a tie, a column is only skipped on the way to an offer in this row. Otherwise it's left
      // for the rows below.
      below = best.total_at(row + 1, column)
      skips_row = below > total or below == total and move is :skip_row
      move = if skips_row { :skip_row } else { :skip_column }
      total = max(total, below)
      choices = ask(choices_at, corridor, row, column)
      prove choices_in(offers, row, column) == choices
      if best.best_of(choices.others, row, column) is some(offer) {
        with_offer = best.total_with(offer, row, column)
        if with_offer >= total { (move, total) = (:take_other, with_offer) }
      }

      if choices.single is some(offer) {
        with_offer = best.total_with(offer, row, column)
        if with_offer >= total { (move, total) = (:take_single, with_offer) }
      }

      if choices.longer is some(offer) {
        with_offer = best.total_with(offer, row, column)
        if with_offer >= total { (move, total) = (:take_longer, with_offer) }
      }

      spec without_cell = best
      prove best.chooses(choices, row, column, move, total)
      best.moves[offsets.in_moves + column] = move
      best.totals[offsets.in_totals + column] = total
      proof fills_cell(without_cell, best, offers, row, column, move, total)
    }

    proof ends_row(best, offers, row)
  }

  best
}

// Calls `choices_at` for a cell of the table. The test can't fail, but it puts the cell's bounds
// right beside the call. Without it, the indexes in the callers' closures aren't proved to be in
// range, and a release is refused.
inline fn ask(
  choices_at: pure fn(Size, Size) -> Choices,
  corridor: Corridor,
  row: Size,
  column: Size,
) -> Choices {
  if row >= corridor.windows.size or column >= corridor.columns { never }
  choices_at(row, column)
}

// A row has one more total than its window has columns, for when all of those have been passed.
fn Table.new(corridor: Corridor, offer_size: OfferSize) -> Table {
  claim result.windows == corridor.windows, result.offer_size == offer_size

  var offsets = List.filled(corridor.windows.size, Offsets { in_moves: 0, in_totals: 0 }), cells = 0
  for row, window in corridor.windows {
    invariant every done in 0..row {
      offsets[done].in_totals == match offer_size {
        :single => (done % 2) * (corridor.columns + 1)
        :any_size => offsets[done].in_moves + done
      }
    }

    invariant every done in 0..row {
      0 <= offsets[done].in_moves + corridor.windows[done].start
        and offsets[done].in_moves + corridor.windows[done].end <= cells
    }

    in_moves = cells - window.start
    in_totals = match offer_size {
      :single => (row % 2) * (corridor.columns + 1)
      :any_size => in_moves + row
    }

    offsets[row] = Offsets { in_moves, in_totals }
    cells += window.end - window.start
    if cells > Size.max_items() { limits.too_large() }
  }

  total_count = match offer_size {
    :single => 2 * (corridor.columns + 1)
    :any_size => cells + corridor.windows.size
  }

  if total_count > Size.max_items() { limits.too_large() }
  Table {
    windows: corridor.windows,
    offer_size,
    offsets,
    moves: List.filled(cells, Move.skip_row),
    totals: List.filled(total_count, 0),
  }
}

fn Table.move_at(self, row: Size, column: Int) -> Move {
  proved require row < @windows.size, column >= @windows[row].start
  claim result == @move_in(row, column)

  if column >= @windows[row].end { :skip_row } else { @moves[@offsets[row].in_moves + column] }
}

inline fn Table.taken_by(self, move: Move, choices: Choices, row: Size, column: Size) -> Offer? {
  match move {
    :take_single => choices.single
    :take_longer => choices.longer
    :take_other => @best_of(choices.others, row, column)
    :skip_row | :skip_column => none
  }
}

// Returns the first of the offers at this cell that lead to the highest total.
inline fn Table.best_of(self, offers: [Offer], row: Size, column: Size) -> Offer? {
  claim (result is none) == offers.is_empty()
  claim if result is some(found) { @is_best_of(found, offers, row, column) }

  var best = try offers.first()
  for offer in offers {
    if @total_with(offer, row, column) > @total_with(best, row, column) { best = offer }
  }

  best
}

// The total that taking an offer at this cell leads to.
inline fn Table.total_with(self, offer: Offer, row: Size, column: Size) -> Int {
  rest = @total_at(row + offer.rows, column + offer.columns)
  offer.gain.checked_add(rest) else limits.too_large()
}

// From outside the corridor, items are skipped until it's reached.
fn Table.total_at(self, row: Int, column: Int) -> Int {
  proved require row >= 0
  claim result == @total_from(row, column)

  for next in row..@windows.size {
    window = @windows[next]
    if column <= window.end {
      return @totals[@offsets[next].in_totals + max(column, window.start)]
    }
  }

  0
}
