// Shows five old lines and the seven that replaced them, side by side. Then it shows a call
// that was both split and edited, without `across_breaks` and with it, and some renames,
// without `by_parts` and with it.

import highlights { Comparison, Line }
import unicode

const before = """
  total = sum(prices)
  colour = pick("red", theme)
  debug_dump(state)
  send(customer, receipt, total)
  return total
  """

const after = """
  # Prices are in cents.
  total = sum(prices) + tax
  color = pick("green", theme)
  send(customer,
       receipt, total)
  audit.record(order)
  return total
  """

const call_before = "post(customer, receipt, total)"

const call_after = """
  post(
      customer,
      receipts,
      total,
  )
  """

const names_before = """
  getUserName(userId)
  max_retry_count = 100
  """

const names_after = """
  getAccountName(accountId)
  max_attempt_count = 100
  """

fn cell(lines: [Line], position: Size?) -> Text {
  at = position else return ""
  lines[at].marked("[", "]")
}

fn show(comparison: Comparison) {
  for row in comparison.rows() {
    label = row.kind?.name else if row.removed is none { "added" } else { "removed" }
    left = unicode.pad_end(cell(comparison.removed, row.removed), 32)
    Console.print("{label.pad_end(10)}{left}| {cell(comparison.added, row.added)}".trim_end())
  }
}

fn main() {
  show(highlights.compare(before.lines(), after.lines()))

  Console.print("\nWithout across_breaks:")
  show(highlights.compare(call_before.lines(), call_after.lines()))

  Console.print("\nWith across_breaks:")
  show(highlights.compare(call_before.lines(), call_after.lines(), across_breaks: true))

  Console.print("\nWithout by_parts:")
  show(highlights.compare(names_before.lines(), names_after.lines()))

  Console.print("\nWith by_parts:")
  show(highlights.compare(names_before.lines(), names_after.lines(), by_parts: true))
}
