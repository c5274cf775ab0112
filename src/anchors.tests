import random
import ./mend
import ./testing/drawn_tables { draw_wide_table }
import ./testing/mailers { quoted, wrap_at_each }
import ./testing/outcomes { line_starts, mended }
import ./testing/read_notes { is_named }

test "the last row's fragment is joined, though two of its cells line up with the first columns" {
  broken = """
    > Invoice    Date        Customer       Host                  Item
    > Qty     Total  Status
    > INV-68456  2026-10-17  Globex         cache-15.example.net  Toner
    > cartridge black    5  7,026.63  Not received
    > INV-35387  2026-06-08  Wingtip        db-09.example.net     Rack rails
    > 250  3,158.86  Charged twice
    > INV-67974  2026-12-08  Bolt and Sons  web-07.example.net    USB-C
    > cable 2m         250  7,891.19  Refund requested
    > INV-62214  2026-03-03  Tailspin Toys  web-28.example.net    27in
    > monitor            40  1,883.18  Not received
    """
  expect mended(broken) == """
    > Invoice    Date        Customer       Host                  Item                   Qty     Total  Status
    > INV-68456  2026-10-17  Globex         cache-15.example.net  Toner cartridge black    5  7,026.63  Not received
    > INV-35387  2026-06-08  Wingtip        db-09.example.net     Rack rails             250  3,158.86  Charged twice
    > INV-67974  2026-12-08  Bolt and Sons  web-07.example.net    USB-C cable 2m         250  7,891.19  Refund requested
    > INV-62214  2026-03-03  Tailspin Toys  web-28.example.net    27in monitor            40  1,883.18  Not received
    """
}

test "a table is mended, though most of its fragments line up with the first columns" {
  broken = """
    > Invoice     Date         Customer              Host                   Item
    > Qty      Total   Status
    > INV-27189   2026-08-18   Fabrikam Inc          cache-12.example.net
    > Annual support plan       2   8,069.56   Paid
    > INV-12290   2026-02-27   Bolt and Sons         web-37.example.net
    > USB-C cable 2m           40     757.36   Waiting for courier
    > INV-21410   2026-12-10   Initech Europe GmbH   cache-01.example.net
    > Docking station          12   5,961.50   Charged twice
    > INV-46689   2026-07-10   Contoso               db-16.example.net
    > Docking station         250   3,114.57   Not received
    > INV-91311   2026-01-26   Wingtip               cache-10.example.net   27in
    > monitor              2   1,722.63   Charged twice
    > INV-60326   2026-11-17   Acme Ltd              web-37.example.net
    > Toner cartridge black    12   8,106.35   Charged twice
    > INV-54788   2026-03-16   Wingtip               db-07.example.net      Rack
    > rails                1   4,073.44   Overdue
    > INV-76050   2026-04-26   Tailspin Toys         db-22.example.net
    > USB-C cable 2m            2   7,828.36   OK
    > INV-27933   2026-03-25   Fabrikam Inc          db-15.example.net      27in
    > monitor              2   5,007.74   Damaged in transit
    > INV-76491   2026-08-07   Bolt and Sons         cache-37.example.net   Rack
    > rails              250   9,269.49   Refund requested
    > INV-13469   2026-08-20   Acme Ltd              db-20.example.net
    > Keyboard UK              40   8,950.18   Refund requested
    """
  expect mended(broken) == """
    > Invoice     Date         Customer              Host                   Item                    Qty      Total   Status
    > INV-27189   2026-08-18   Fabrikam Inc          cache-12.example.net   Annual support plan       2   8,069.56   Paid
    > INV-12290   2026-02-27   Bolt and Sons         web-37.example.net     USB-C cable 2m           40     757.36   Waiting for courier
    > INV-21410   2026-12-10   Initech Europe GmbH   cache-01.example.net   Docking station          12   5,961.50   Charged twice
    > INV-46689   2026-07-10   Contoso               db-16.example.net      Docking station         250   3,114.57   Not received
    > INV-91311   2026-01-26   Wingtip               cache-10.example.net   27in monitor              2   1,722.63   Charged twice
    > INV-60326   2026-11-17   Acme Ltd              web-37.example.net     Toner cartridge black    12   8,106.35   Charged twice
    > INV-54788   2026-03-16   Wingtip               db-07.example.net      Rack rails                1   4,073.44   Overdue
    > INV-76050   2026-04-26   Tailspin Toys         db-22.example.net      USB-C cable 2m            2   7,828.36   OK
    > INV-27933   2026-03-25   Fabrikam Inc          db-15.example.net      27in monitor              2   5,007.74   Damaged in transit
    > INV-76491   2026-08-07   Bolt and Sons         cache-37.example.net   Rack rails              250   9,269.49   Refund requested
    > INV-13469   2026-08-20   Acme Ltd              db-20.example.net      Keyboard UK              40   8,950.18   Refund requested
    """
}

test "a listing's rows aren't taken for fragments because their gaps differ" {
  listing = """
    drwxr-xr-x  1 root root 123456 Jan 21 04:56 config.yaml
    -rw-r--r-- 12 root root  22130 Jan  8 04:56 config.json
    -rw-r--r--  2 root root 123456 Jan  8 04:56 config.toml
    -rw-r--r--  2 root root  22130 Jan  8 04:56 a
    drwxr-xr-x  1 root root    130 Jan  8 04:56 data.db
    -rw-r--r--  2 root root   4096 Jan  8 04:56 mail.db
    drwxr-xr-x 12 root root    130 Jan  8 04:56 backup.yaml
    bob@web1:~$ ls -l
    """
  expect mended(listing) == listing
}

test "nor are those of a second table that shares the first columns" {
  intact = """
    Invoice     Date         Qty      Total   Status
    INV-23357   2026-10-13     5   1,029.33   Damaged in transit
    INV-13584   2026-03-10   250   8,754.26   OK
    Invoice     Date         Item           Qty    Price      Total   Status
    INV-24847   2026-08-07   27in monitor    12   794.81   7,330.45   Not received
    INV-58565   2026-12-28   Keyboard UK      1   840.15     788.04   Damaged in transit
    INV-13507   2026-07-21   Rack rails       2   574.06   5,377.80   Not received
    """
  expect mended(intact) == intact
}

test "a row with empty cells isn't joined to the heading" {
  broken = """
    > Order   Qty   Date         Customer                Tax   Email
    > Debit    Credit
    > A1001   906                Acme Ltd
    > bob.jones@example.org   7288.51     36.40
    > A1002   670   2026-02-19                       3152.81   ann@example.com
    > 88.07   2066.12
    > A1003    88   2026-04-01   Northwind Traders    674.41
    > 2279.64     85.54
    """
  expect mended(broken) == """
    > Order   Qty   Date         Customer                Tax   Email                     Debit    Credit
    > A1001   906                Acme Ltd                      bob.jones@example.org   7288.51     36.40
    > A1002   670   2026-02-19                       3152.81   ann@example.com           88.07   2066.12
    > A1003    88   2026-04-01   Northwind Traders    674.41                           2279.64     85.54
    """
}

// The mender guesses, so this holds it to a fixed set of tables.
test "in a wrapped table with empty cells, each row begins a line, or the line that took it is named" {
  set_time_limit(120s)
  percent_empty = each(20, 40)
  for seed in 0..200 {
    var rng = random.new(seed)
    width = rng.between(60, 78)
    rows = draw_wide_table(edit rng, width, percent_empty, most_rows: 5)
    result = mend.mend(quoted(wrap_at_each(rows, [width])))
    output_starts = line_starts(result.text.utf8_lossy())
    for start in line_starts(quoted(rows)) {
      line = output_starts.partition_point(each => each <= start)
      expect output_starts.has(start) or is_named(result.notes, line)
    }
  }
}

test "a fragment isn't taken for a row because it begins with a date, as they do" {
  intact: List<Text> = [
    "Date        Item                      Tax  Qty  Region      Due         Customer",
    "2027-01-04  Annual support plan     95.52    2  ap-south-1  2027-10-24  Bolt and Sons",
    "2027-02-24  Annual support plan  9,624.77   12  ap-south-1  2026-09-07  Wingtip",
    "2026-04-12  Docking station         12.73  250  eu-west-1   2026-11-13  Tailspin Toys",
  ]
  expect mended(quoted(wrap_at_each(intact, [66]))) == quoted(intact)
}
