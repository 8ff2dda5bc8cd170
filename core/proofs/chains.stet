// Shows that each step is linked to the best chain before it.

part of chains

// What the best chain that ends with a step is worth.
spec fn total_with(before: [Link], steps: [Step], at: Int) -> Int {
  (before.get(at)?.total else 0) + (steps.get(at)?.offer.gain else 0)
}

// The link is to a real chain, which ends by `row` and `column`.
spec fn is_link(link: Link, before: [Link], steps: [Step], row: Int, column: Int) -> Bool {
  at = link.last else return link.total == 0
  at < steps.size and steps[at].ends_by(row, column) and link.total == total_with(before, steps, at)
}

spec fn is_best_before(before: [Link], steps: [Step], at: Int) -> Bool {
  if not (0 <= at < min(before.size, steps.size)) { return false }
  is_link(before[at], before, steps, steps[at].row, steps[at].column)
    and every other, step in steps {
      if step.ends_by(steps[at].row, steps[at].column) {
        total_with(before, steps, other) <= before[at].total
      }
    }
}

// The tree

spec fn is_under(column: Int, node: Int) -> Bool {
  0 <= column <= node and node < 1 << 56 and first_under(node) <= column
}

// The next node that a column is under.
proof fn climbs(column: Size, node: Size) {
  require node < 1 << 48, is_under(column, node)
  claim node < (node | (node + 1)), is_under(column, node | (node + 1))
  claim every between in node + 1..(node | (node + 1)) { not is_under(column, between) }
}

// A node that the column is under has no more than `total`.
spec fn is_beaten(column: Int, tree: [Link], total: Int) -> Bool {
  any node, link in tree { is_under(column, node) and link.total <= total }
}

spec fn is_best_in(best: Link, tree: [Link], column: Int) -> Bool {
  0 <= column <= tree.size
    and (best == Link {} or tree[..column].has(best))
    and every at in 0..column { is_beaten(at, tree, best.total) }
}

spec fn has_links(tree: [Link], before: [Link], steps: [Step], row: Int) -> Bool {
  every node, link in tree { is_link(link, before, steps, row, node + 1) }
}

spec fn has_step(tree: [Link], before: [Link], steps: [Step], at: Int) -> Bool {
  step = steps.get(at) else return false
  every node, link in tree {
    if is_under(step.column + step.offer.columns - 1, node) {
      total_with(before, steps, at) <= link.total
    }
  }
}

spec fn has_steps_above(tree: [Link], before: [Link], steps: [Step], row: Int) -> Bool {
  every at, step in steps {
    step.row + step.offer.rows > row or has_step(tree, before, steps, at)
  }
}

// Linking the steps that start in a row leaves what's known of the rows above.
proof fn links_row(earlier: [Link], before: [Link], tree: [Link], steps: [Step], row: Size) {
  require earlier.size == steps.size, before.size == steps.size
  require has_links(tree, earlier, steps, row), has_steps_above(tree, earlier, steps, row)
  require every at, step in steps {
    if step.row < row {
      before[at] == earlier[at] and is_best_before(earlier, steps, at)
    }
  }

  require every at, step in steps { step.row != row or is_best_in(before[at], tree, step.column) }
  claim has_links(tree, before, steps, row), has_steps_above(tree, before, steps, row)
  claim every at, step in steps { step.row > row or is_best_before(before, steps, at) }
}

// Any chain

proof fn is_no_heavier(chain: [Step], before: [Link], steps: [Step], last: Int) {
  require is_chain_of(chain, steps), every at in 0..steps.size { is_best_before(before, steps, at) }
  require 0 <= last < steps.size, chain.last() == steps[last]
  decreases chain.size
  claim gain_of(chain) <= total_with(before, steps, last)

  rest = chain[..chain.size - 1]
  if rest.last() is some(step) and steps.find(step) is some(at) {
    is_no_heavier(rest, before, steps, at)
  }
}

proof fn none_is_heavier(chain: [Step], before: [Link], steps: [Step], most: Int) {
  require is_chain_of(chain, steps), every at in 0..steps.size { is_best_before(before, steps, at) }
  require most >= 0, every at in 0..steps.size { total_with(before, steps, at) <= most }
  claim gain_of(chain) <= most

  if chain.last() is some(step) and steps.find(step) is some(at) {
    is_no_heavier(chain, before, steps, at)
  }
}
