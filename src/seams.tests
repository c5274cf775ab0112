import ./mend { mend }

test "rows whose words were run together are named, if nothing shows the cut" {
  result = mend("""
    > Order  Customer       Qty  Due              Tax  Host
    > Total
    > A1001  Cogs             1  2026-06-24    879.01  db-17.example.net     1
    > 42.97
    > A1002  Bolt and Sons   15  2026-12-14    794.90  web-08.example.net    8
    > 45.68
    > A1003  Globex           1  2026-10-15  3,085.34  cache-24.example.net  4
    > 25.70
    """)
  expect result.text.utf8_lossy() == """
    > Order  Customer       Qty  Due              Tax  Host                   Total
    > A1001  Cogs             1  2026-06-24    879.01  db-17.example.net     142.97
    > A1002  Bolt and Sons   15  2026-12-14    794.90  web-08.example.net    845.68
    > A1003  Globex           1  2026-10-15  3,085.34  cache-24.example.net  425.70
    """
  expect result.notes == [
    "lines 2-4 (input lines 3-8), 3 times: "
      + "joined, but it's unclear whether the break was inside a word",
  ]
}
