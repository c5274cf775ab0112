import random
import ./mend { mend }
import ./testing/drawn_tables { draw_orders, draw_wide_table }
import ./testing/mailers { cut_at, quoted, wrap_at_each }
import ./testing/outcomes { line_starts }
import ./testing/read_notes { is_named }

test "rows whose words were run together are named, if nothing shows the cut" {
  result = mend("""
    > Order  Customer       Qty  Due              Tax  Host
    > Total
    > A1001  Cogs             1  2026-06-24    879.01  db-17.example.net     1
    > 42.97
    > A1002  Bolt and Sons   15  2026-12-14    794.90  web-08.example.net    8
    > 45.68
    > A1003  Globex           1  2026-10-15  3,085.34  cache-24.example.net  4
    > 25.70
    """)
  expect result.text.utf8_lossy() == """
    > Order  Customer       Qty  Due              Tax  Host                   Total
    > A1001  Cogs             1  2026-06-24    879.01  db-17.example.net     142.97
    > A1002  Bolt and Sons   15  2026-12-14    794.90  web-08.example.net    845.68
    > A1003  Globex           1  2026-10-15  3,085.34  cache-24.example.net  425.70
    """
  expect result.notes == [
    "lines 2-4 (input lines 3-8), 3 times: "
      + "joined, but it's unclear whether the break was inside a word",
  ]
}

// The lines of the output that have fewer words than the lines that they were made of.
fn rows_with_run_words(email: Str, output: Str) -> List<Int> {
  row_starts = line_starts(output)
  var lost = output.lines().map(row => -row.words().count() + 1)
  lines = email.lines()
  for at, start in line_starts(email) {
    lost[row_starts.partition_point(each => each <= start) - 1] += lines[at].words().count() - 1
  }

  List.filled_by(lost.size, at => at + 1).filter(row => lost[row - 1] > 0)
}

// Returns how many rows had words run together.
fn expect_run_words_named(broken: [Text]) -> Int {
  result = mend(quoted(broken))
  rows = rows_with_run_words(quoted(broken), result.text.utf8_lossy())
  for row in rows { expect is_named(result.notes, row) }
  rows.size
}

test "a wrapped row is named if its words were run together, though its title wrapped too" {
  set_time_limit(120s)
  cells: List<Text> = each(
    ["Rack rails", "27in monitor", "Desk lamp"],
    ["872.01 USD", "119.50 EUR"],
    ["EC4 3AA", "SW1 9BB"],
    ["pre- and post-paid", "Grade A- or better"],
  )
  for seed in 0..40 {
    var rng = random.new(seed)
    var drawn = draw_orders(edit rng, rng.between(4, 6))
    drawn.is_numeric.push(false)
    for at in 0..drawn.rows.size {
      drawn.rows[at].push(if at == 0 { "Particulars" } else { cells[rng.below(cells.size)] })
    }

    rows = drawn.aligned()
    _ = expect_run_words_named(wrap_at_each(rows, [rows[0].size - rng.between(2, 7)]))
  }
}

// For a table with no rule, whose lines lose their trailing spaces.
fn cut_would_show(rows: [Text], at: Int) -> Bool {
  splits_title = rows[0].size > at and rows[0][at - 1] != ' '
  splits_title
    or rows.any(
      row => row.size > at and match row.bytes[at - 2..] {
        [_, _, ' ', ..] | ['0'..='9', '.' | ',', '0'..='9', ..] => true
        [_, '0'..='9', '.' | ',', '0'..='9', ..] => true
        else => false
      }
    )
}

test "a cut row is named if its words were run together, unless the cut shows" {
  set_time_limit(120s)
  var run_together = 0
  for seed in 0..150 {
    var rng = random.new(seed)
    rows = draw_wide_table(edit rng, 60, most_rows: 5)
    longest = rows.map(row => row.size).max() else panic("a table has rows")
    for width in (longest + 1) / 2..longest {
      if cut_would_show(rows, width) { continue }
      run_together += expect_run_words_named(cut_at(rows, width).map(line => copy line.trim_end()))
    }
  }

  expect run_together > 50
}
