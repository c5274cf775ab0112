import ./doubts { Reason }
import ./mend

fn mended(email: Str) -> Text { mend.mend(email).text.utf8_lossy() }

test "a table whose rows all broke in the same gap is rebuilt, with a note" {
  broken = """
    > Invoice   Customer              Issued       Due
    > Amount  State
    > -------   -------------------   ----------   ----------
    > --------  -----
    > A-1001    Acme Ltd              2027-01-04   2027-02-04
    > 10.00  paid
    > A-1002    Bolt and Sons         2027-01-05   2027-02-05
    > 1,112.50  open
    """
  expect mended(broken) == """
    > Invoice   Customer              Issued       Due            Amount  State
    > -------   -------------------   ----------   ----------   --------  -----
    > A-1001    Acme Ltd              2027-01-04   2027-02-04      10.00  paid
    > A-1002    Bolt and Sons         2027-01-05   2027-02-05   1,112.50  open
    """
  expect mend.mend(broken).notes == ["lines 1-4 (input lines 1-8): {Reason.no_intact_row.message}"]
}

test "a row that broke inside a cell shows where the next column was" {
  broken = """
    Ticket  Opened      Summary
    Owner  Age
    4411    2027-01-04  Export stops at the last row of the
    sheet     ann      4
    4412    2027-01-05  No mail since Monday
    bob     13
    """
  expect mended(broken) == """
    Ticket  Opened      Summary                                       Owner  Age
    4411    2027-01-04  Export stops at the last row of the sheet     ann      4
    4412    2027-01-05  No mail since Monday                          bob     13
    """
}

test "one stray line doesn't make a new column" {
  intact = """
    Invoice   Customer              Issued       Due
    A-1001    Acme Ltd              2027-01-04   2027-02-04
    page 1     2 rows
    """
  expect mended(intact) == intact
}

test "one plain label shows that the others are labels too" {
  intact = """
    Item            Qty    Price   Supplier            Remark
    Fruit
    Apples           12     1.20   Hill Farm           a bit late
    Vegetables
    Leeks             3     2.00   Hill Farm
    Confectionery
    Fudge           100    11.00   Valley Sweets       late
    """
  expect mended(intact) == intact
}
