import random
import ./doubts { Reason }
import ./mend
import ./testing/drawn_tables { draw_wide_table }
import ./testing/mailers { quoted, wrap_at_each }
import ./testing/outcomes { cells_of, mended, silently_wrong }
import ./testing/read_notes { is_named }

test "a table whose rows all broke in the same gap is rebuilt, with a note" {
  broken = """
    > Invoice   Customer              Issued       Due
    > Amount  State
    > -------   -------------------   ----------   ----------
    > --------  -----
    > A-1001    Acme Ltd              2027-01-04   2027-02-04
    > 10.00  paid
    > A-1002    Bolt and Sons         2027-01-05   2027-02-05
    > 1,112.50  open
    """
  expect mended(broken) == """
    > Invoice   Customer              Issued       Due            Amount  State
    > -------   -------------------   ----------   ----------   --------  -----
    > A-1001    Acme Ltd              2027-01-04   2027-02-04      10.00  paid
    > A-1002    Bolt and Sons         2027-01-05   2027-02-05   1,112.50  open
    """
  expect mend.mend(broken).notes == ["lines 1-4 (input lines 1-8): {Reason.no_intact_row.message}"]
}

test "a row that broke inside a cell shows where the next column was" {
  broken = """
    Ticket  Opened      Summary
    Owner  Age
    4411    2027-01-04  Export stops at the last row of the
    sheet     ann      4
    4412    2027-01-05  No mail since Monday
    bob     13
    """
  expect mended(broken) == """
    Ticket  Opened      Summary                                       Owner  Age
    4411    2027-01-04  Export stops at the last row of the sheet     ann      4
    4412    2027-01-05  No mail since Monday                          bob     13
    """
}

test "one odd line doesn't make a new column" {
  intact = """
    Invoice   Customer              Issued       Due
    A-1001    Acme Ltd              2027-01-04   2027-02-04
    page 1     2 rows
    """
  expect mended(intact) == intact
}

test "one plain label shows that the others are labels too" {
  intact = """
    Item            Qty    Price   Supplier            Remark
    Fruit
    Apples           12     1.20   Hill Farm           a bit late
    Vegetables
    Leeks             3     2.00   Hill Farm
    Confectionery
    Fudge           100    11.00   Valley Sweets       late
    """
  expect mended(intact) == intact
}

test "the other mended rows show that the line after the table is a fragment" {
  broken = """
    Order   Unit price   Status        Qty   Customer
    3799          4.99   Lost           63   Bolt and
    Sons
    6226      27472.33   Lost          803   Acme Ltd
    3642        627.57   Pending        83   Cogs and
    Daughters
    1387       6060.50   Shipped         1   Nuts and
    Sons
    """
  expect mended(broken) == broken.replace("and\n", "and ")
}

test "loosely aligned rows aren't joined in pairs" {
  intact = """
    docs/getting-started.md                  | 154 ++++++++------
    src/export.c                             |  69 +++++--
    src/export.h                             |   4 +-
    src/report.c                             |  10 ++-
    src/report.h                             |   2 +
    test/export.sh                           | 101 ++++++++
    """
  loose = each(intact, intact.replace("|", " M "))
  expect mended(loose) == loose
}

test "where all columns are equally wide, fragments are told from short rows" {
  broken = """
    Host      Rack      Cores     Memory    Disks     Uptime
    Owner     State     Zone
    db1       A         16        64        4         120
    ann       up        east
    web2      B         8         16        1         3
    bob       down      west
    """
  expect mended(broken) == """
    Host      Rack      Cores     Memory    Disks     Uptime    Owner     State     Zone
    db1       A         16        64        4         120       ann       up        east
    web2      B         8         16        1         3         bob       down      west
    """
  intact = """
    Host      Rack      Cores     Memory    Disks     Uptime
    db2       A         16
    db3       A         16
    db1       A         16        64        4         120
    web2      B         8
    """
  expect mended(intact) == intact
}

test "last cells that wrapped are mended, though all the intact ones are single words" {
  broken = """
    > > Invoice    Date        Item                   Qty   Price     Total  Status
    > > INV-78282  2026-03-06  USB-C cable 2m         250  918.54  9,423.83  OK
    > > INV-31420  2026-03-14  Docking station          2  950.50  9,093.53  Overdue
    > > INV-62206  2026-06-15  Toner cartridge black    1  673.90  7,729.05  OK
    > > INV-87980  2026-04-08  Docking station        250  557.14  1,762.90  Waiting
    > > for courier
    > > INV-74042  2026-01-21  27in monitor             2  137.66    946.37  Paid
    > > INV-91479  2026-08-05  Docking station         12  884.47  7,850.75  OK
    > > INV-91143  2026-12-03  Rack rails               5  467.42  1,462.41  Damaged
    > > in transit
    > > INV-96661  2026-01-10  USB-C cable 2m           5  731.44  3,601.60  Damaged
    > > in transit
    > > INV-86770  2026-10-07  Toner cartridge black  250  833.27  1,229.38  Paid
    > > INV-65094  2026-07-02  Annual support plan      2  727.34  9,565.05  OK
    > > INV-16566  2026-02-22  Annual support plan      5  806.48  5,631.81  Refund
    > > requested
    """
  expect mended(broken) == """
    > > Invoice    Date        Item                   Qty   Price     Total  Status
    > > INV-78282  2026-03-06  USB-C cable 2m         250  918.54  9,423.83  OK
    > > INV-31420  2026-03-14  Docking station          2  950.50  9,093.53  Overdue
    > > INV-62206  2026-06-15  Toner cartridge black    1  673.90  7,729.05  OK
    > > INV-87980  2026-04-08  Docking station        250  557.14  1,762.90  Waiting for courier
    > > INV-74042  2026-01-21  27in monitor             2  137.66    946.37  Paid
    > > INV-91479  2026-08-05  Docking station         12  884.47  7,850.75  OK
    > > INV-91143  2026-12-03  Rack rails               5  467.42  1,462.41  Damaged in transit
    > > INV-96661  2026-01-10  USB-C cable 2m           5  731.44  3,601.60  Damaged in transit
    > > INV-86770  2026-10-07  Toner cartridge black  250  833.27  1,229.38  Paid
    > > INV-65094  2026-07-02  Annual support plan      2  727.34  9,565.05  OK
    > > INV-16566  2026-02-22  Annual support plan      5  806.48  5,631.81  Refund requested
    """
}

test "two last cells that wrapped vouch for each other" {
  broken = """
    > Invoice    Customer             Item                    Price  Status
    > INV-88908  Wingtip              27in monitor           492.46  OK
    > INV-18854  Contoso              Docking station        795.75  OK
    > INV-70351  Tailspin Toys        Toner cartridge black  999.86  Refund
    > requested
    > INV-99331  Initech Europe GmbH  Rack rails             717.60  OK
    > INV-78968  Acme Ltd             SSD 2TB                550.46  Waiting
    > for courier
    """
  expect mended(broken) == broken.replace("\n> requested", " requested").replace("\n> for", " for")
}

test "rows whose columns are single spaces apart aren't joined in pairs" {
  intact = """
    Date       Status   Price Item                  Invoice
    2026-12-09 Overdue 711.69 SSD 2TB
    2026-11-06 Overdue  39.35 27in monitor          INV-75511
    2026-10-02 Overdue 977.38 Toner cartridge black INV-76581
    """
  expect mend.mend(intact).text.utf8_lossy() == intact
}

test "a cell that wrapped between its words isn't split, though the heading would fit either way" {
  broken = """
    > Order  Total  Debit  Qty  Email                  Status    Item
    > Due             Tax
    > A1001   5.61  70.37   57  ann@example.com        Open      Support
    > plan     2027-12-06    90.62
    > A1002  44.18  25.94    4  bob.jones@example.org  Refunded  Docking
    > station  2027-10-14  6991.76
    > A1003  60.04  59.64    7  ann@example.com        Overdue   Docking
    > station  2027-06-13   490.06
    """
  expect mended(broken) == """
    > Order  Total  Debit  Qty  Email                  Status    Item             Due             Tax
    > A1001   5.61  70.37   57  ann@example.com        Open      Support plan     2027-12-06    90.62
    > A1002  44.18  25.94    4  bob.jones@example.org  Refunded  Docking station  2027-10-14  6991.76
    > A1003  60.04  59.64    7  ann@example.com        Overdue   Docking station  2027-06-13   490.06
    """
}

test "nor is the only such cell, far down a table" {
  broken = """
    > > > Invoice     Customer            Host                   Item
    > > > Qty      Total   Status
    > > > INV-80378   Contoso             db-02.example.net      USB-C cable 2m
    > > > 40   6,668.21   OK
    > > > INV-96004   Wingtip             web-40.example.net     Rack rails
    > > > 40      87.54   Overdue
    > > > INV-56572   Wingtip             db-18.example.net      27in monitor
    > > > 5   4,944.57   Refund requested
    > > > INV-59676   Bolt and Sons       web-14.example.net     USB-C cable 2m
    > > > 12     843.52   OK
    > > > INV-91803   Fabrikam Inc        db-01.example.net      27in monitor
    > > > 12   4,441.38   Not received
    > > > INV-64959   Northwind Traders   cache-40.example.net   Keyboard UK
    > > > 40   4,978.12   OK
    > > > INV-27515   Wingtip             db-08.example.net      Docking station
    > > > 5   9,139.60   Charged twice
    > > > INV-41842   Acme Ltd            db-11.example.net      SSD 2TB
    > > > 12   3,597.20   Not received
    > > > INV-80707   Bolt and Sons       web-15.example.net     27in monitor
    > > > 1   8,867.83   Damaged in transit
    > > > INV-27411   Bolt and Sons       web-19.example.net     27in monitor
    > > > 5   2,144.96   Charged twice
    > > > INV-96711   Wingtip             db-13.example.net      Keyboard UK
    > > > 12   4,099.77   Paid
    > > > INV-44754   Wingtip             cache-13.example.net   Toner cartridge
    > > > black     2     677.16   Overdue
    > > > INV-86123   Northwind Traders   web-22.example.net     Keyboard UK
    > > > 12   7,795.98   Waiting for courier
    """
  expect mended(broken) == """
    > > > Invoice     Customer            Host                   Item                    Qty      Total   Status
    > > > INV-80378   Contoso             db-02.example.net      USB-C cable 2m           40   6,668.21   OK
    > > > INV-96004   Wingtip             web-40.example.net     Rack rails               40      87.54   Overdue
    > > > INV-56572   Wingtip             db-18.example.net      27in monitor              5   4,944.57   Refund requested
    > > > INV-59676   Bolt and Sons       web-14.example.net     USB-C cable 2m           12     843.52   OK
    > > > INV-91803   Fabrikam Inc        db-01.example.net      27in monitor             12   4,441.38   Not received
    > > > INV-64959   Northwind Traders   cache-40.example.net   Keyboard UK              40   4,978.12   OK
    > > > INV-27515   Wingtip             db-08.example.net      Docking station           5   9,139.60   Charged twice
    > > > INV-41842   Acme Ltd            db-11.example.net      SSD 2TB                  12   3,597.20   Not received
    > > > INV-80707   Bolt and Sons       web-15.example.net     27in monitor              1   8,867.83   Damaged in transit
    > > > INV-27411   Bolt and Sons       web-19.example.net     27in monitor              5   2,144.96   Charged twice
    > > > INV-96711   Wingtip             db-13.example.net      Keyboard UK              12   4,099.77   Paid
    > > > INV-44754   Wingtip             cache-13.example.net   Toner cartridge black     2     677.16   Overdue
    > > > INV-86123   Northwind Traders   web-22.example.net     Keyboard UK              12   7,795.98   Waiting for courier
    """
}

// The mender guesses, so this holds it to a fixed set of tables.
test "every row of a wrapped table comes back with its own cells, or is named" {
  set_time_limit(120s)
  most_rows = each(4, 20)
  for seed in 0..200 {
    var rng = random.new(seed)
    width = rng.between(60, 78)
    rows = draw_wide_table(edit rng, width, most_rows: most_rows)
    result = mend.mend(quoted(wrap_at_each(rows, [width])))

    // In a table that's left as it was, a piece that lines up as a row needs no note of its own.
    expect if result.has_repairs { silently_wrong(rows, result) == [] } else { result.notes != [] }
  }
}

test "a joined row with more cells than its heading is always named" (seed: u32) {
  set_time_limit(120s)
  var rng = random.new(seed)
  width = rng.between(60, 78)
  var rows = draw_wide_table(edit rng, width, percent_empty: rng.below(20))

  // Without its last title, the heading is sure to have too few.
  if rng.below(2) == 0 { rows[0] = copy rows[0].cut_last(' ').0.trim_end() }
  broken = quoted(wrap_at_each(rows, List.filled_by(rng.between(1, 2), at => width - 4 * at)))
  result = mend.mend(broken)
  text = result.text.utf8_lossy()
  output = text.lines()
  for at, line in output {
    if not broken.lines().has(line) and cells_of(line).size > cells_of(output[0]).size {
      expect is_named(result.notes, at + 1)
    }
  }
}

test "with no heading, a row is named if the rest of its last cell may have become a column" {
  notes = mend.mend("""
    INV-52393   2027-08-19   27in monitor       40   9,894.98   Refund
    requested
    INV-19415   2026-05-03   Docking station    12   4,716.13   Refund
    requested
    INV-41167   2027-04-01   Docking station    12   1,434.65   Refund
    requested
    """).notes
  expect is_named(notes, 1) and is_named(notes, 2) and is_named(notes, 3)
}
