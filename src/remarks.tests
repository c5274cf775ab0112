import ./mend { mend }

fn mended(email: Str) -> Text { mend(email).text.utf8_lossy() }

test "a remark doesn't lengthen the cell above it" {
  broken = """
    > Invoice    Date        Customer             Total  Status
    > INV-10001  2026-01-04  Acme Ltd            120.00  Paid
    > INV-10002  2026-02-04  Contoso              99.00  Charged
    > twice
    > INV-10003  2026-03-04  Northwind Traders   200.00  Refund
    > requested
    > INV-10004  2026-03-09  Globex              310.00  Paid
    > The next ones were sent in March.
    > INV-20001  2026-01-04  Acme Ltd            120.00  Paid
    > INV-20002  2026-02-04  Contoso              99.00  Charged
    > twice
    > INV-20003  2026-03-04  Northwind Traders   200.00  Refund
    > requested
    > INV-20004  2026-03-09  Globex              310.00  Paid

    """
  expect mended(broken) == broken.replace("\n> twice", " twice").replace("\n> req", " req")
}

test "nor does it become a cell" {
  broken = """
    > Date        Host                  Item                   Qty
    > Status
    > 2026-06-11  cache-22.example.net  Keyboard UK             40
    > OK
    > 2026-12-04  db-38.example.net     Annual support plan      5
    > OK
    > Why was this one charged twice?
    > 2026-03-17  db-17.example.net     Toner cartridge black   12
    > Waiting for courier

    """
  expect mended(broken) == """
    > Date        Host                  Item                   Qty  Status
    > 2026-06-11  cache-22.example.net  Keyboard UK             40  OK
    > 2026-12-04  db-38.example.net     Annual support plan      5  OK
    > Why was this one charged twice?
    > 2026-03-17  db-17.example.net     Toner cartridge black   12  Waiting for courier

    """
}

test "under the last row, it ends the table" {
  broken = """
    > Invoice    Customer             Host                   Total  Status
    > INV-55654  Fabrikam Inc         web-01.example.net  4,664.37  Charged
    > twice
    > INV-48502  Bolt and Sons        db-26.example.net   9,812.13  Not
    > received
    > INV-65091  Initech Europe GmbH  db-39.example.net   1,784.83  Refund
    > requested
    > INV-64679  Fabrikam Inc         db-16.example.net   9,210.61  Damaged
    > in transit
    > any ideas?
    > bob

    """
  expect mended(broken) == """
    > Invoice    Customer             Host                   Total  Status
    > INV-55654  Fabrikam Inc         web-01.example.net  4,664.37  Charged twice
    > INV-48502  Bolt and Sons        db-26.example.net   9,812.13  Not received
    > INV-65091  Initech Europe GmbH  db-39.example.net   1,784.83  Refund requested
    > INV-64679  Fabrikam Inc         db-16.example.net   9,210.61  Damaged in transit
    > any ideas?
    > bob

    """
}
