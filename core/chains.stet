// Finds the most valuable series among a few scattered steps. It takes about linear time wherever
// they are, so they needn't lie in one corridor.

part proofs/chains

import ./align { Step, gain_of, is_chain }
import ./limits

// What a chain is worth, and the position of its last step unless it's empty.
data Link { total: Int = 0, last: Size? = none } where total >= 0

pub spec fn is_chain_of(chain: [Step], steps: [Step]) -> Bool {
  is_chain(chain) and every step in chain { steps.has(step) }
}

// Returns the steps with the highest total gain that neither cross nor overlap, in order.
pub fn heaviest(steps: [Step], rows: Size, columns: Size) -> List<Step> {
  proved require max(rows, columns) <= Size.max_items()
  proved require every step in steps { step.ends_by(rows, columns) }
  claim is_chain_of(result, steps)
  claim every other: List<Step> {
    if is_chain_of(other, steps) { gain_of(other) <= gain_of(result) }
  }

  before = links_before(steps, rows, columns)
  var best = Link {}
  for at in 0..steps.size {
    invariant is_link(best, before, steps, rows, columns)

    link = extended(before[at], steps, at)
    if link.total > best.total { best = link }
  }

  prove every other: List<Step> {
    if is_chain_of(other, steps) { gain_of(other) <= best.total }
  } by {
    none_is_heavier(other, before, steps, best.total)
  }

  spec most = best.total
  var chain = List<Step>(), top = rows
  while best.last is some(at) {
    invariant is_chain_of(chain.reversed(), steps), gain_of(chain) + best.total == most
    invariant top == (chain.last()?.row else rows)
    invariant is_link(best, before, steps, top, chain.last()?.column else columns)
    decreases top

    limits.show_progress(steps[at].row < top)
    chain.push(steps[at])
    (best, top) = (before[at], steps[at].row)
  }

  chain.reversed()
}

// Returns the best chain that ends by the start of each step.
fn links_before(steps: [Step], rows: Size, columns: Size) -> List<Link> {
  proved require max(rows, columns) <= Size.max_items()
  proved require every step in steps { step.ends_by(rows, columns) }
  claim result.size == steps.size, every at in 0..steps.size { is_best_before(result, steps, at) }

  starting = positions_of_each(steps.map(step => step.row), rows)
  ending = positions_of_each(steps.map(step => step.row + step.offer.rows - 1), rows)
  var before = List.filled(steps.size, Link {}), tree = List.filled(columns, Link {})
  for row in 0..rows {
    // Each step that starts above this row is linked.
    invariant every at, step in steps { step.row >= row or is_best_before(before, steps, at) }

    // Each that ends above it is in the tree.
    invariant has_links(tree, before, steps, row), has_steps_above(tree, before, steps, row)

    spec earlier = before
    for done, at in starting[row] {
      invariant every k in starting[row][..done] { is_best_in(before[k], tree, steps[k].column) }

      before[at] = best_before(tree, steps[at].column)
    }

    proof links_row(earlier, before, tree, steps, row)
    for done, at in ending[row] {
      invariant has_links(tree, before, steps, row + 1), has_steps_above(tree, before, steps, row)
      invariant every k in ending[row][..done] { has_step(tree, before, steps, k) }

      last_column = steps[at].column + steps[at].offer.columns - 1
      record(edit tree, last_column, extended(before[at], steps, at))
    }
  }

  before
}

fn extended(link: Link, steps: [Step], at: Size) -> Link {
  proved require at < steps.size

  Link { total: link.total.checked_add(steps[at].offer.gain) else limits.too_large(), last: at }
}

// Lists where each number below `end` is among `numbers`.
fn positions_of_each(numbers: [Int], end: Size) -> List<List<Size>> {
  proved require end <= Size.max_items(), every number in numbers { 0 <= number < end }
  claim result.size == end, every at, number in numbers { result[number].has(at) }
  claim every number, found in result {
    every at in found { numbers.get(at) == number }
  }

  var positions = List.filled(end, List<Size>())
  for at, number in numbers { positions[number].push(at) }
  positions
}

// It's a Fenwick tree. Each node has the best chain whose last column is from `first_under(node)`
// up to and including `node`.
fn record(edit tree: [Link], last_column: Size, link: Link) {
  proved require last_column < tree.size
  claim every node, kept in tree {
    is_better = is_under(last_column, node) and link.total > (old tree)[node].total
    kept == if is_better { link } else { (old tree)[node] }
  }

  var node: Int = last_column
  while node < tree.size {
    invariant every at, kept in tree {
      is_better = at < node and is_under(last_column, at) and link.total > (old tree)[at].total
      kept == if is_better { link } else { (old tree)[at] }
    }

    decreases tree.size - node

    if link.total > tree[node].total { tree[node] = link }
    proof climbs(last_column, node)
    node |= node + 1
  }
}

fn best_before(tree: [Link], column: Size) -> Link {
  proved require column <= tree.size
  claim is_best_in(result, tree, column)

  var best = Link {}, end = column
  while end > 0 {
    decreases end

    if tree[end - 1].total > best.total { best = tree[end - 1] }
    end = first_under(end - 1)
  }

  best
}

fn first_under(node: Size) -> Size {
  claim result <= node

  node & (node + 1)
}
