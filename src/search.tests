import random
import ./layout { Layout }
import ./lines
import ./mend { mend }
import ./testing/drawn_tables { draw_wide_table, lines_under }
import ./testing/mailers { quoted, wrap_at_each }
import ./widths { Widths }

const intact = """
  Item                  Shipped on     Price  Status
  Widget                2027-01-04     10.00  Left at the door
  Gadget                2027-01-05      2.50  Lost on the way

  """

// Where the fragment starts in the best row that joins it to the head.
fn best_start(head: Str, fragment: Str) -> Int? {
  text = "{intact}{head}\n{fragment}"
  all_lines = lines.split_lines(text)
  passage = shapes.measure(all_lines)
  found = tables.find_table(passage, 0) else panic("the intact rows line up")
  evidence = Evidence { passage, found, pattern: Layout(passage[..3]), wraps: Widths(passage) }
  joined = rows_from(evidence, 3, 5).filter(row => row.is_joined())
  best = try joined.min_by(row => row.cost)
  best.pieces[1].start
}

test "a fragment goes where its cells line up" {
  expect best_start("Nut                   2027-01-06", "1.00  Sent") == 38
  expect best_start("Nut                   2027-01-06", "100.00") == 36
  expect best_start("Nut                   2027-01-06      1.00", "Sent") == 44
  expect best_start("Total", "13.50") == 37
}

test "a fragment can go on with the last cell" {
  expect best_start("Nut                   2027-01-06      1.00  Held up at the", "border") == 59
}

test "what doesn't fit isn't joined" {
  head = "Nut                   2027-01-06      1.00  Held up at the"
  expect best_start(head, each("1.00     Sent", "-----", "Thanks")) is none
  expect best_start(head, "                                            border") is none
  expect best_start("Nut", "Bolt                  2027-01-07      1.00") is none
}

test "a phone number under the table doesn't take the last row's amount" {
  broken = """
    > Order  Status  Item        Region      Host
    > Total
    > A1001  Open    Rack rails  ap-south-1  web-19.example.net
    > 5,593.44
    > A1002  Open    Rack rails  us-east-2   cache-19.example.net
    > 468.52
    > A1003  Paid    Toner       ap-south-1  db-06.example.net
    > 356.47
    > 07700 900123
    """
  expect mend(broken).text.utf8_lossy() == """
    > Order  Status  Item        Region      Host                     Total
    > A1001  Open    Rack rails  ap-south-1  web-19.example.net    5,593.44
    > A1002  Open    Rack rails  us-east-2   cache-19.example.net    468.52
    > A1003  Paid    Toner       ap-south-1  db-06.example.net       356.47
    > 07700 900123
    """
}

test "a line with nothing visible in it stays under the table" {
  invisible = each("\u{a0}", "\u{200b}", "\u{301}")
  broken = """
    Order  Status  Item        Region      Host
    Total
    A1001  Open    Rack rails  ap-south-1  web-19.example.net
    5,593.44
    A1002  Open    Rack rails  us-east-2   cache-19.example.net
    468.52
    A1003  Paid    Toner       ap-south-1  db-06.example.net
    356.47
    """
  expect mend("{broken}\n{invisible}").text.utf8_lossy()
    == "{mend(broken).text.utf8_lossy()}\n{invisible}"
}

// The mender guesses, so this holds it to a fixed set of tables.
test "a line under a table that's mended rightly without it moves none of its cells" {
  set_time_limit(120s)
  var compared = 0
  for seed in 0..120 {
    var rng = random.new(seed)
    width = rng.between(60, 78)
    rows = draw_wide_table(edit rng, width)
    broken = wrap_at_each(rows, [width])
    if mend(quoted(broken)).text.utf8_lossy() != quoted(rows) { continue }
    for line in lines_under {
      expect mend(quoted(broken + [line])).text.starts_with(quoted(rows).trim_end())
    }

    compared += 1
  }

  expect compared >= 100
}
