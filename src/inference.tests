import ./doubts { Reason }
import ./mend

fn mended(email: Str) -> Text { mend.mend(email).text.utf8_lossy() }

test "a table whose rows all broke in the same gap is rebuilt, with a note" {
  broken = """
    > Invoice   Customer              Issued       Due
    > Amount  State
    > -------   -------------------   ----------   ----------
    > --------  -----
    > A-1001    Acme Ltd              2027-01-04   2027-02-04
    > 10.00  paid
    > A-1002    Bolt and Sons         2027-01-05   2027-02-05
    > 1,112.50  open
    """
  expect mended(broken) == """
    > Invoice   Customer              Issued       Due            Amount  State
    > -------   -------------------   ----------   ----------   --------  -----
    > A-1001    Acme Ltd              2027-01-04   2027-02-04      10.00  paid
    > A-1002    Bolt and Sons         2027-01-05   2027-02-05   1,112.50  open
    """
  expect mend.mend(broken).notes == ["lines 1-4 (input lines 1-8): {Reason.no_intact_row.message}"]
}

test "a row that broke inside a cell shows where the next column was" {
  broken = """
    Ticket  Opened      Summary
    Owner  Age
    4411    2027-01-04  Export stops at the last row of the
    sheet     ann      4
    4412    2027-01-05  No mail since Monday
    bob     13
    """
  expect mended(broken) == """
    Ticket  Opened      Summary                                       Owner  Age
    4411    2027-01-04  Export stops at the last row of the sheet     ann      4
    4412    2027-01-05  No mail since Monday                          bob     13
    """
}

test "one stray line doesn't make a new column" {
  intact = """
    Invoice   Customer              Issued       Due
    A-1001    Acme Ltd              2027-01-04   2027-02-04
    page 1     2 rows
    """
  expect mended(intact) == intact
}

test "one plain label shows that the others are labels too" {
  intact = """
    Item            Qty    Price   Supplier            Remark
    Fruit
    Apples           12     1.20   Hill Farm           a bit late
    Vegetables
    Leeks             3     2.00   Hill Farm
    Confectionery
    Fudge           100    11.00   Valley Sweets       late
    """
  expect mended(intact) == intact
}

test "the other mended rows show that the line after the table is a fragment" {
  broken = """
    Order   Unit price   Status        Qty   Customer
    3799          4.99   Lost           63   Bolt and
    Sons
    6226      27472.33   Lost          803   Acme Ltd
    3642        627.57   Pending        83   Cogs and
    Daughters
    1387       6060.50   Shipped         1   Nuts and
    Sons
    """
  expect mended(broken) == broken.replace("and\n", "and ")
}

test "loosely aligned rows aren't joined in pairs" {
  intact = """
    docs/getting-started.md                  | 154 ++++++++------
    src/export.c                             |  69 +++++--
    src/export.h                             |   4 +-
    src/report.c                             |  10 ++-
    src/report.h                             |   2 +
    test/export.sh                           | 101 ++++++++
    """
  loose = each(intact, intact.replace("|", " M "))
  expect mended(loose) == loose
}

test "where all columns are equally wide, fragments are told from short rows" {
  broken = """
    Host      Rack      Cores     Memory    Disks     Uptime
    Owner     State     Zone
    db1       A         16        64        4         120
    ann       up        east
    web2      B         8         16        1         3
    bob       down      west
    """
  expect mended(broken) == """
    Host      Rack      Cores     Memory    Disks     Uptime    Owner     State     Zone
    db1       A         16        64        4         120       ann       up        east
    web2      B         8         16        1         3         bob       down      west
    """
  intact = """
    Host      Rack      Cores     Memory    Disks     Uptime
    db2       A         16
    db3       A         16
    db1       A         16        64        4         120
    web2      B         8
    """
  expect mended(intact) == intact
}
