import ./mend { Mended, mend }

fn untouched(email: Str) -> Mended { Mended { text: email.bytes, has_repairs: false, notes: [] } }

test "a log's entries aren't joined, though their fields aren't padded" {
  log = """
    2027-01-04 10:00:00  INFO  db.pool  Connected to database
    2027-01-04 10:00:01  DEBUG  db.pool  Order 1042 saved
    2027-01-04 10:00:02  INFO  billing  User logged in
    2027-01-04 10:00:03  ERROR  db.pool  Order 1042 saved

    """
  expect mend(log) == untouched(log)
}

test "nor are the rows of a table that was lined up by eye" {
  email = """
    > Invoice      Date       Item          Qty   Price   Status
    > INV-98214  2026-04-08  Keyboard UK       5  716.50  OK
    > INV-11818  2026-09-10    USB-C cable 2m   12  722.70  Waiting for courier
    > INV-67068  2026-05-15  Keyboard UK      40  752.30  Refund requested
    > INV-22875   2026-12-13    SSD 2TB           1    333.43  Charged twice

    """
  expect mend(email) == untouched(email)
}

test "nor are rows that differ in the space after their marks" {
  email = """
    > Date        Customer      Qty   Price     Total
    >2026-03-25  Globex         40  726.57  7,111.74
    > 2026-05-19  Fabrikam Inc    2  615.49    453.87
    >2026-10-09  Globex         12   67.11  2,784.23

    """
  expect mend(email) == untouched(email)
}
