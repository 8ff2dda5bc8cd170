// Checks that a table is joined or split about as quickly when its rows are all the same as when
// they differ, whether that succeeds or not, and wherever it fails. That goes for rows of names
// that are compared by parts too.

import /bench/timing { Report, timed }

const row_count = 10_000

// Leaves room for a busy machine. Reading the table again from each row takes far longer than this.
const most_times_slower = 5

type Change =
  | nothing
  | word_added_at_end
  | last_row_lost
  | last_row_replaced
  | middle_row_replaced
  | second_half_replaced
  | later_lines_lost
  | middle_rows_run_together

// Returns the lines before and after the rows were joined.
fn joined_with(change: Change, rows: [Text]) -> (List<Text>, List<Text>) {
  var before = copy rows, after = copy rows
  match change {
    :nothing => {}
    :word_added_at_end => after.push("end")
    :last_row_lost => after.truncate(rows.size - 1)
    :last_row_replaced => after[rows.size - 1] = "other,"
    :middle_row_replaced => after[rows.size / 2] = "other,"
    :second_half_replaced => after = rows[..rows.size / 2] + ["other,"]
    :later_lines_lost => before.grow_by(rows.size, "other,")
    :middle_rows_run_together => {
      after = rows[..rows.size / 2] + [rows[rows.size / 2].replace(",", "").repeat(2)]
    }
  }

  (before, [after.join(" ")])
}

fn time_to_join_and_split(change: Change, rows: [Text], by_parts: Bool) -> Duration {
  (pieces, whole) = joined_with(change, rows)
  timed(pieces, whole, by_parts: by_parts).time + timed(whole, pieces, by_parts: by_parts).time
}

// The # in `pattern` stands for a row's number.
fn is_as_quick(change: Change, pattern: Str, by_parts: Bool) -> Bool {
  different = List.filled_by(row_count, at => pattern.replace("#", "{at}"))
  repeated = List.filled(row_count, pattern.replace("#", "0"))
  limit = time_to_join_and_split(change, different, by_parts) * most_times_slower
  time_to_join_and_split(change, repeated, by_parts) <= limit
}

fn main() -> u8 {
  var report = Report {}
  tables = [("#", false), ("#,", false), ("  (#, 0),", false), ("Row#", true), ("row_#,", true)]
  for (pattern, by_parts) in tables {
    for change in Change.all {
      report.check("repeated rows of {pattern} are too slow with {change.name}", () => {
        is_as_quick(change, pattern, by_parts)
      })
    }
  }

  report.status
}
