import ./doubts { Reason }
import ./mend { mend }

const heading = "> Order  Customer           Host                  Qty    Total\n"

const rows = """
  > 1001   Acme Ltd           web-01.example.net      2    10.00  Sent
  > 1002   Bolt and Sons      web-02.example.net     15   112.50
  > Backordered
  > 1003   Cogs               db-03.example.net       1     3.00  Not sent

  """

fn has_extra_cells(email: Str) -> Bool {
  mend(email).notes.any(note => note.ends_with(Reason.extra_cells.message))
}

test "a joined row with more cells than its heading is named, even past a reply" {
  expect has_extra_cells(heading + each("", "ok\n", "> Is this right?\n") + rows)
}

test "one with a title for each cell isn't, nor one with no heading" {
  above = each(heading.replace("\n", "  Status\n"), "", heading + "\n", heading + "> Ann wrote:\n")
  expect not has_extra_cells(above + rows)
}

test "between borders, a cell's padding doesn't make two of it" {
  expect not has_extra_cells("""
    │ Order │ Customer │ Total │ Status      │
    │ 1     │ Acme     │  1.00 │ Sent        │
    │ 2     │ Bolt     │  2.50 │
    Backordered │
    │ 3     │ Cogs     │  3.00 │ Sent        │
    """)
}
