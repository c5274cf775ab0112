import ./mend { mend }
import ./testing/mailers { wrap_at_each }
import ./testing/outcomes { mended }

test "a remark doesn't lengthen the cell above it" {
  broken = """
    > Invoice    Date        Customer             Total  Status
    > INV-10001  2026-01-04  Acme Ltd            120.00  Paid
    > INV-10002  2026-02-04  Contoso              99.00  Charged
    > twice
    > INV-10003  2026-03-04  Northwind Traders   200.00  Refund
    > requested
    > INV-10004  2026-03-09  Globex              310.00  Paid
    > The next ones were sent in March.
    > INV-20001  2026-01-04  Acme Ltd            120.00  Paid
    > INV-20002  2026-02-04  Contoso              99.00  Charged
    > twice
    > INV-20003  2026-03-04  Northwind Traders   200.00  Refund
    > requested
    > INV-20004  2026-03-09  Globex              310.00  Paid

    """
  expect mended(broken) == broken.replace("\n> twice", " twice").replace("\n> req", " req")
}

test "nor does it become a cell" {
  broken = """
    > Date        Host                  Item                   Qty
    > Status
    > 2026-06-11  cache-22.example.net  Keyboard UK             40
    > OK
    > 2026-12-04  db-38.example.net     Annual support plan      5
    > OK
    > Why was this one charged twice?
    > 2026-03-17  db-17.example.net     Toner cartridge black   12
    > Waiting for courier

    """
  expect mended(broken) == """
    > Date        Host                  Item                   Qty  Status
    > 2026-06-11  cache-22.example.net  Keyboard UK             40  OK
    > 2026-12-04  db-38.example.net     Annual support plan      5  OK
    > Why was this one charged twice?
    > 2026-03-17  db-17.example.net     Toner cartridge black   12  Waiting for courier

    """
}

test "under the last row, it ends the table" {
  broken = """
    > Invoice    Customer             Host                   Total  Status
    > INV-55654  Fabrikam Inc         web-01.example.net  4,664.37  Charged
    > twice
    > INV-48502  Bolt and Sons        db-26.example.net   9,812.13  Not
    > received
    > INV-65091  Initech Europe GmbH  db-39.example.net   1,784.83  Refund
    > requested
    > INV-64679  Fabrikam Inc         db-16.example.net   9,210.61  Damaged
    > in transit
    > any ideas?
    > bob

    """
  expect mended(broken) == """
    > Invoice    Customer             Host                   Total  Status
    > INV-55654  Fabrikam Inc         web-01.example.net  4,664.37  Charged twice
    > INV-48502  Bolt and Sons        db-26.example.net   9,812.13  Not received
    > INV-65091  Initech Europe GmbH  db-39.example.net   1,784.83  Refund requested
    > INV-64679  Fabrikam Inc         db-16.example.net   9,210.61  Damaged in transit
    > any ideas?
    > bob

    """
}

test "an indented remark keeps its prefix too" {
  broken = """
    > > Order  Customer           Qty    Total  Status
    > > 1001   Acme Ltd             2    10.00  Sent
    >>     Was it really?
    > > 1002   Bolt and Sons       15   112.50
    > > Backordered
    """
  expect mended(broken) == broken.replace("\n> > Back", "  Back")
}

test "a remark that could be an empty last cell is left, and noted" {
  email = """
    Order  Customer           Qty    Total     Status
    1001   Acme Ltd             2    10.00     Not sent
    1002   Cogs                 1     3.00     Held up
    1003   Bolt and Sons       15   112.50
    Backordered since last May.
    """
  expect mended(email) == email
  expect mend(email).notes
    == ["line 5 (input line 5): left alone, but could belong to the row above"]
}

test "a remark under an intact table needs no note" {
  expect mend("Order  Qty  Total\n1001     2  10.00\n1002    15  12.50\nany ideas?\nbob").notes
    == []
}

test "a remark isn't taken for a sign that other pieces are labels" {
  broken = """
    Invoice    Date        Customer       Qty   Price
    Total
    ---------  ----------  -------------  ---  ------
    --------
    Please refund the first.
    INV-71873  2026-09-13  Wingtip          7  873.77
    1,559.84
    INV-33556  2026-09-18  Tailspin Toys   11   97.56
    5,784.94
    """
  remark = "Please refund the first.\n"
  expect mended(broken).replace(remark, "") == mended(broken.replace(remark, ""))
  expect mended(broken).lines().size == 5
}

test "error messages and questions come back, though their pieces look like remarks" {
  intact = """
    Time      Host                  Component     Message
    10:00:01  cache-22.example.net  auth.session  The disk is full.
    10:00:02  db-38.example.net     billing.jobs  Is the host up?
    10:00:03  db-17.example.net     api.gateways  The disk is full.
    10:00:04  web-01.example.net    auth.session  Is the key still valid?
    """
  broken = wrap_at_each(intact.lines().map(line => copy line), [each(49, 53)])
  expect mended(broken.join("\n")) == intact
}

test "a remark doesn't tip a table whose other rows are split" {
  broken = """
    Invoice     Date         Host                 Message
    INV-73645   2026-05-15   web-64.example.net   Timed out.
    INV-39189   2026-01-11   db-76.example.net    Waiting for
    courier
    any ideas?
    INV-46885   2026-02-12   db-89.example.net    Paid
    """
  expect mended(broken).contains("\nany ideas?\n")
}

test "nor do remarks under the only rows of a ragged table that line up" {
  email = """
    Invoice      Date      Host                Item             Qty     Price   Total  Status
    INV-72678    2026-03-18  web-37.example.net  Docking station     8  957.77  632.92    Charged twice
    The next ones were sent in March.
    INV-29515  2026-03-12    web-85.example.net    27in monitor    319  539.54  5,662.71    Charged twice
    INV-86558   2026-07-18    db-77.example.net  USB-C cable 2m   4  68.36    773.51  Waiting for courier
    This one is wrong!
    """
  expect mended(email).contains("\nThe next ones were sent in March.\n")
}
