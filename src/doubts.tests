import ./mend

fn notes_on(rest: Str) -> List<Text> {
  start = """
    Hello

    > Order  Customer           Qty    Total  Status
    > 1001   Acme Ltd             2    10.00  Sent
    > 1002   Bolt and Sons       15   112.50
    > Backordered

    """
  mend.mend(start + rest).notes
}

const last_row = "> 1009   Zed                  1     3.00  Sent\n"

test "a sure repair needs no note, and nor does the text after it" {
  expect notes_on(last_row + each("", "> Thanks\n", "> Bob\n")) == []
}

test "a line that could be a label or a cell is left, and noted" {
  expect notes_on("> 1003   Cogs                 1     3.00\n> Spares\n{last_row}")
    == ["line 7 (input line 8): left alone, but could belong to the row above"]
}

test "a fragment that fits nowhere is noted" {
  expect notes_on("{last_row}> 1.00  2.00  3.00  4.00  5.00\n{last_row}")
    == ["line 7 (input line 8): {Reason.fits_nowhere.message}"]
}

test "an amount is noted if it could be a debit or a credit" {
  mended = mend.mend("""
    Date        Description of the entry       Out    In
    2027-01-04  Paper                         5.00
    2027-01-05  Refund                              2.00
    2027-01-06  Transfer
    7.00
    2027-01-07  Ink                           9.00
    """)
  expect mended.text.contains("2027-01-06  Transfer                      7.00\n")
  expect mended.notes == ["line 4 (input lines 4-5): {Reason.maybe_other_column.message}"]
}

test "a name that would have fitted under Owner must be from Backup" {
  mended = mend.mend("""
    Date        Description of the task   Owner      Backup
    2027-01-04  Paper                     alexandra
    2027-01-05  Refund                               bob
    2027-01-06  Transfer
    alexandra
    2027-01-07  Ink                       bob
    """)
  expect mended.text.contains("2027-01-06  Transfer                             alexandra\n")
  expect mended.notes == []
}

test "a fragment that may have lost its quotes is noted, and a reply isn't" {
  row = "> 1003   Cogs                 1     3.00\n"
  expect notes_on("{row}Backordered\n{last_row}")
    == ["lines 6-7 (input lines 7-8): {Reason.other_level.message}"]
  expect notes_on("{row}Was this one paid?\n{last_row}") == []
}

test "a table that can't be mended at all is noted" {
  expect mend.mend("Name  Port  Rack\n1.00     2.00    3.00  4\nweb   80    A\n").notes
    == ["line 2 (input line 2): {Reason.fits_nowhere.message}"]
}
