import ./mend

fn notes_on(rest: Str) -> List<Text> {
  start = """
    Hello

    > Order  Customer           Qty    Total  Status
    > 1001   Acme Ltd             2    10.00  Sent
    > 1002   Bolt and Sons       15   112.50
    > Backordered

    """
  mend.mend(start + rest).notes
}

const last_row = "> 1009   Zed                  1     3.00  Sent\n"

test "a sure repair needs no note, and nor does the text after it" {
  expect notes_on(last_row + each("", "> Thanks\n", "> Bob\n")) == []
}

test "a line that could be a label or a cell is left, and noted" {
  expect notes_on("> 1003   Cogs                 1     3.00\n> Spares\n{last_row}")
    == ["line 7 (input line 8): left alone, but could belong to the row above"]
}

test "a fragment that fits nowhere is noted" {
  expect notes_on("{last_row}> 1.00  2.00  3.00  4.00  5.00\n{last_row}")
    == ["line 7 (input line 8): {Reason.fits_nowhere.message}"]
}

test "an amount is noted if it could be a debit or a credit" {
  mended = mend.mend("""
    Date        Description of the entry       Out    In
    2027-01-04  Paper                         5.00
    2027-01-05  Refund                              2.00
    2027-01-06  Transfer
    7.00
    2027-01-07  Ink                           9.00
    """)
  expect mended.text.contains("2027-01-06  Transfer                      7.00\n")
  expect mended.notes == ["line 4 (input lines 4-5): {Reason.maybe_other_column.message}"]
}

test "a name that would have fitted under Owner must be from Backup" {
  mended = mend.mend("""
    Date        Description of the task   Owner      Backup
    2027-01-04  Paper                     alexandra
    2027-01-05  Refund                               bob
    2027-01-06  Transfer
    alexandra
    2027-01-07  Ink                       bob
    """)
  expect mended.text.contains("2027-01-06  Transfer                             alexandra\n")
  expect mended.notes == []
}

test "a fragment that may have lost its quotes is noted, and a reply isn't" {
  row = "> 1003   Cogs                 1     3.00\n"
  expect notes_on("{row}Backordered\n{last_row}")
    == ["lines 6-7 (input lines 7-8): {Reason.try_requote.message}"]
  expect notes_on("{row}Was this one paid?\n{last_row}") == []
}

test "a table that can't be mended at all is noted" {
  expect mend.mend("Name  Port  Rack\n1.00     2.00    3.00  4\nweb   80    A\n").notes
    == ["line 2 (input line 2): {Reason.fits_nowhere.message}"]
}

// The two lines come under the longest rows, where a wrap would have left its overflow.
fn invoices_with(first: Str, second: Str) -> Text {
  """
    Invoice    Customer          Total  Status
    INV-78282  Globex         9,423.83  Not received
    INV-31420  Bolt and Sons    793.53  Waiting for courier
    {first}
    INV-62206  Wingtip        7,729.05  Waiting for courier
    INV-87980  Globex         1,762.90  Damaged in transit
    {second}
    INV-74042  Wingtip          946.37  Damaged in transit
    """
}

test "two labels that are taken for a wrap have their rows named" {
  label = each("Credit notes", "2026 orders", "[archived]", "credit notes")
  expect mend.mend(invoices_with(label, "Open items")).notes == [
    "line 3 (input lines 3-4): {Reason.maybe_separate.message}",
    "line 5 (input lines 6-7): {Reason.maybe_separate.message}",
  ]
}

test "so do two that are taken for a last column" {
  notes = mend.mend("""
    Invoice    Customer  Host                  Qty  Status
    Second quarter
    INV-74741  Wingtip   cache-96.example.net    7  Paid
    INV-33487  Globex    cache-77.example.net   93  Overdue
    Paid invoices
    INV-41159  Globex    db-15.example.net       2  OK
    """).notes
  expect notes == [
    "line 1 (input lines 1-2): {Reason.maybe_separate.message}",
    "lines 1-3 (input lines 1-5): {Reason.no_intact_row.message}",
    "line 3 (input lines 4-5): {Reason.maybe_separate.message}",
  ]
}

test "phrases that plainly run on need no note" {
  mended = mend.mend("""
    Invoice    Customer             Item                    Price  Status
    INV-88908  Wingtip              27in monitor           492.46  OK
    INV-70351  Tailspin Toys        Toner cartridge black  999.86  Refund
    requested
    INV-78968  Acme Ltd             SSD 2TB                550.46  Waiting
    for courier
    """)
  expect mended.text.count(byte => byte == '\n') == 3 and mended.notes == []
}

test "a piece that looks like a quotation or a boundary is named" {
  piece = each(">90 days", "--", "Sent: 3 May", "On hold since May 3, 2027")
  expect notes_on("> 1003   Cogs                 1     3.00\n> {piece}\n{last_row}")
    == ["line 7 (input line 8): {Reason.maybe_fragment.message}"]
}

test "a piece that lost its quotes is named, though it ends with a full stop" {
  expect notes_on("> 1003   Cogs                 1     3.00  Sold to\nCogs Inc.\n{last_row}")
    == ["lines 6-7 (input lines 7-8): {Reason.try_requote.message}"]
}

test "so is one under a row of two cells" {
  expect mend.mend("""
    > Host               Remark
    > db-91.example.net  called twice and got no answer from
    anyone at the desk
    > db-92.example.net  fine
    """).notes
    == ["lines 2-3 (input lines 2-3): {Reason.try_requote.message}"]
}

test "what plainly begins another message needs no note, right under a row" {
  after = each("> -- \n", "> -----Original Message-----\n", "> Ann wrote:\n", "> > Is it paid?\n")
  expect notes_on(last_row + after) == []
}

test "two lowercase labels that are taken for a wrap have their rows named" {
  email = invoices_with("hardware", "older items")
    .replace("05  Waiting for courier", "05  Paid")
    .replace("37  Damaged in transit", "37  Paid")
  expect mend.mend(email).notes == [
    "line 3 (input lines 3-4): {Reason.maybe_separate.message}",
    "line 5 (input lines 6-7): {Reason.maybe_separate.message}",
  ]
}

test "where every piece lost its quotes, each is named, and the rows under them aren't" {
  notes = mend.mend("""
    > Status               Customer             Host
    Date        Item          Quantity  Invoice
    > Overdue              Globex
    cache-56.example.net  2026-11-07  Rack rails           2  INV-57576
    > Damaged in transit   Initech Europe GmbH  db-55.example.net
    2026-12-06  27in monitor        12  INV-44571
    """).notes
  expect notes == ["lines 1-6 (input lines 1-6), 3 times: {Reason.try_requote.message}"]
}
