// Shows five old lines and the seven that replaced them, side by side.

import highlights { Line }
import unicode

const before = """
  total = sum(prices)
  colour = pick("red", theme)
  debug_dump(state)
  send(customer, receipt, total)
  return total
  """

const after = """
  # Prices are in cents.
  total = sum(prices) + tax
  color = pick("green", theme)
  send(customer,
       receipt, total)
  audit.record(order)
  return total
  """

fn cell(lines: [Line], position: Size?) -> Text {
  at = position else return ""
  lines[at].marked("[", "]")
}

fn main() {
  comparison = highlights.compare(before.lines(), after.lines())
  for row in comparison.rows() {
    label = row.kind?.name else if row.removed is none { "added" } else { "removed" }
    left = unicode.pad_end(cell(comparison.removed, row.removed), 32)
    Console.print("{label.pad_end(10)}{left}| {cell(comparison.added, row.added)}".trim_end())
  }
}
