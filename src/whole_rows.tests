import ./mend { mend }
import ./testing/outcomes { untouched }

test "a log's entries aren't joined, though their fields aren't padded" {
  log = """
    2027-01-04 10:00:00  INFO  db.pool  Connected to database
    2027-01-04 10:00:01  DEBUG  db.pool  Order 1042 saved
    2027-01-04 10:00:02  INFO  billing  User logged in
    2027-01-04 10:00:03  ERROR  db.pool  Order 1042 saved

    """
  expect mend(log) == untouched(log)
}

test "nor are the rows of a table that was lined up by eye" {
  email = """
    > Invoice      Date       Item          Qty   Price   Status
    > INV-98214  2026-04-08  Keyboard UK       5  716.50  OK
    > INV-11818  2026-09-10    USB-C cable 2m   12  722.70  Waiting for courier
    > INV-67068  2026-05-15  Keyboard UK      40  752.30  Refund requested
    > INV-22875   2026-12-13    SSD 2TB           1    333.43  Charged twice

    """
  expect mend(email) == untouched(email)
}

test "nor are rows that differ in the space after their marks" {
  email = """
    > Date        Customer      Qty   Price     Total
    >2026-03-25  Globex         40  726.57  7,111.74
    > 2026-05-19  Fabrikam Inc    2  615.49    453.87
    >2026-10-09  Globex         12   67.11  2,784.23

    """
  expect mend(email) == untouched(email)
}

fn whole_lines(text: Str) -> List<Int> {
  passage = text.lines().map(line => Shape(line, 0))
  List.filled_by(passage.size, at => at).filter(at => is_whole_row(passage, at))
}

test "it takes three neighbors with the same kinds of cells" {
  third = each("A-3  Cogs Inc.  7", "3 b      Жук  €7", "A-3\u{a0} 東京  -")
  expect whole_lines("Id  Name  Qty\nA-1  Acme  2\nA-2   Bolt and Sons  15\n{third}\nx")
    == [1, 2, 3]
}

test "a line that differs in any of those ways isn't a third" {
  third = each(
    "A-3  Cogs 7",
    "A-3  Cogs\t\t7",
    "A-3  Cogs  7  8",
    "A-3  Cogs  7kg",
    "A 3  Cogs  7",
    "A-3  Co|gs  7",
    "and\nA-3  Cogs  7",
  )
  expect whole_lines("A-1  Acme  2\nA-2   Bolt and Sons  15\n{third}") == []
}

test "two cells aren't enough, nor are cells of one kind" {
  expect whole_lines(each("Acme  2\n", "A-1  Acme  Sent\n", "1  2.00  3\n").repeat(3)) == []
}

test "a whole row can still take its own overflow" {
  broken = """
    Invoice    Date        Customer             Total  Status
    INV-10001  2026-01-04  Acme Ltd            120.00  Waiting
    for courier
    INV-10002  2026-02-04  Contoso            99.00  Paid
    INV-10003  2026-03-04   Northwind Traders  200.00  OK
    INV-10004  2026-03-09  Globex              310.00  Damaged
    in transit
    """
  expect mend(broken).text.utf8_lossy() == broken.replace("\nfor", " for").replace("\nin", " in")
}

test "a whole row isn't noted as a piece of another message's row" {
  rows = "INV-10001  2026-01-04  Northwind Traders  120.00\n".repeat(3)
  quoted = rows.replace("INV", "> INV")
  email = each(quoted + rows, rows + quoted)
  expect mend(email) == untouched(email)
}

test "a spreadsheet's rows get no note" {
  email = """
    > Invoice\tCustomer\tItem\tQty\tPrice\tTotal
    > INV-84551\tFabrikam Inc\tKeyboard UK\t2\t687.44\t5,705.16
    > INV-75209\tTailspin Toys\tKeyboard UK\t40\t701.86\t7,113.01
    > INV-29143\tWingtip\t27in monitor\t12\t523.74\t1,420.02

    """
  expect mend(email) == untouched(email)
}

const sheet = """
  > Invoice\tCustomer\tItem\tQty\tTotal
  > INV-29143\tFabrikam Inc\t27in monitor\t12\t1,420.02
  > INV-75209\tTailspin Toys\tKeyboard UK\t40\t7,113.01
  """

test "nor does a name or a reply under them" {
  expect mend("{sheet}\n{each("> Bob", "any ideas?")}").notes == []
}

test "nor a sentence between two spreadsheets" {
  sentence = each("And here are the rest:", "Please check these and let me know")
  expect mend("{sheet}\n> {sentence}\n{sheet}").notes == []
}

test "a piece under them is named by itself, with or without its marks" {
  expect mend("{sheet}\n{each("> ", "")}overdue").notes
    == ["line 4 (input line 4): left alone, but could belong to the row above"]
}
