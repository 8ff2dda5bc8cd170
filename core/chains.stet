// Finds the most valuable series among a few scattered steps. It takes about linear time wherever
// they are, so they needn't lie in one corridor.

import ./align { Step }
import ./limits

// What a chain is worth, and the position of its last step unless it's empty.
data Link { total: Int = 0, last: Size? = none }

// Returns the steps with the highest total gain that neither cross nor overlap, in order.
pub fn heaviest(steps: [Step], rows: Size, columns: Size) -> List<Step> {
  proved require every step in steps { step.ends_by(rows, columns) }

  before = links_before(steps, rows, columns)
  var best = Link {}
  for at in 0..steps.size {
    link = extended(before[at], steps, at)
    if link.total > best.total { best = link }
  }

  var chain = List<Step>()
  while best.last is some(at) {
    chain.push(steps[at])
    best = before[at]
  }

  chain.reversed()
}

// Returns the best chain that ends by the start of each step.
fn links_before(steps: [Step], rows: Size, columns: Size) -> List<Link> {
  starting = positions_of_each(steps.map(step => step.row), rows)
  ending = positions_of_each(steps.map(step => step.row + step.offer.rows), rows)
  var before = List.filled(steps.size, Link {}), ended = List.filled(columns + 1, Link {})
  for row in 0..rows {
    for at in ending[row] {
      record(
        edit ended,
        steps[at].column + steps[at].offer.columns,
        extended(before[at], steps, at),
      )
    }

    for at in starting[row] { before[at] = best_ending_by(ended, steps[at].column) }
  }

  before
}

fn extended(link: Link, steps: [Step], at: Size) -> Link {
  Link { total: link.total.checked_add(steps[at].offer.gain) else limits.too_large(), last: at }
}

// Lists where each number from 0 to `most` is among `numbers`.
fn positions_of_each(numbers: [Int], most: Size) -> List<List<Size>> {
  var positions = List.filled(most + 1, List<Size>())
  for at, number in numbers { positions[number].push(at) }
  positions
}

// `ended` is a Fenwick tree. Each node has the best chain that ends at a column from
// `first_under(node)` up to and including `node`.
fn record(edit ended: [Link], column: Size, link: Link) {
  var node: Int = column
  while node < ended.size {
    if link.total > ended[node].total { ended[node] = link }
    node |= node + 1
  }
}

fn best_ending_by(ended: [Link], column: Size) -> Link {
  var best = Link {}, node: Int = column
  while node >= 0 {
    if ended[node].total > best.total { best = ended[node] }
    node = first_under(node) - 1
  }

  best
}

fn first_under(node: Size) -> Int { node & (node + 1) }
