import system { FakeLog, FakeStdout }

test "the demo prints the block side by side, and lines without and with each option" {
  var stdout = FakeStdout.new()
  _ = with Console = edit stdout, Log = FakeLog.new() { main() }
  expect stdout.out.utf8_lossy().trim_end() == """
    added                                     | # Prices are in cents.
    edited    total = sum(prices)             | total = sum(prices)[ + tax]
    edited    colo[u]r = pick("[red]", theme) | color = pick("[green]", theme)
    removed   debug_dump(state)               |
    split     send(customer, receipt, total)  | send(customer,
    split                                     |      receipt, total)
    added                                     | audit.record(order)
    unchanged return total                    | return total

    Without across_breaks:
    removed   post(customer, receipt, total)  |
    added                                     | post(
    added                                     |     customer,
    added                                     |     receipts,
    added                                     |     total,
    added                                     | )

    With across_breaks:
    reworked  post(customer, receipt, total)  | post(
    reworked                                  |     customer,
    reworked                                  |     receipt[s],
    reworked                                  |     total[,]
    reworked                                  | )

    Without by_parts:
    removed   getUserName(userId)             |
    added                                     | getAccountName(accountId)
    edited    max_[r]et[ry]_count = 100       | max_[att]e[mp]t_count = 100

    With by_parts:
    edited    get[User]Name([user]Id)         | get[Account]Name([account]Id)
    edited    max_[retry]_count = 100         | max_[attempt]_count = 100
    """
}
