import random { Rng }
import ./mend
import ./testing/drawn_tables { Ruling, draw_orders, draw_orders_ending_in, draw_wide_table }
import ./testing/mailers { cut_at, quoted, wrap_at_each }
import ./testing/outcomes { mended, silently_wrong }
import ./testing/read_notes { is_named, named_pieces, read_note }

const orders: List<Text> = [
  "Order  Customer          Total  Status       Remarks",
  "1001   Acme Ltd          10.00  Backordered  until May",
  "1002   Bolt and Sons    112.50  Lost         claim sent",
  "1003   Cogs               3.00  Sent",
]

test "rows that were cut at a fixed width go back exactly" {
  width = each(38, 40, 42)
  cut = orders.map(row => if row.size > width {
    "> {row[..width]}\n> {row[width..]}"
  } else {
    "> {row}"
  })

  expect mended(cut.join("\n")) == orders.map(row => "> {row}").join("\n")
}

test "rows that are only padded to one width aren't taken to be cut" {
  padded = (orders + ["Total"]).map(row => row.pad_end(55)).join("\n")
  expect mended(padded) == padded
}

test "a line that's left under a table that was cut is named" {
  cut = orders.map(row => if row.size > 40 { "{row[..40]}\n{row[40..]}" } else { copy row })
  expect mend.mend("{cut.join("\n")}\nyesterday").notes
    == ["line 5 (input line 8): left alone, but could belong to the row above"]
}

test "a piece may have nothing in it but a no-break space" {
  padded = orders[..3] + ["{orders[3]}    \u{a0}"]
  cut = padded.map(row => "{row[..40]}\n{row[40..]}")
  expect mended(cut.join("\n")) == padded.join("\n")
}

test "words go back together, with a note, where the cut fell inside one in every row" {
  intact: List<Text> = [
    "Invoice    Date        Price     Total  Status",
    "INV-56128  2026-12-03  38.19  7,638.26  Waiting for courier",
    "INV-26453  2026-10-09  98.72  6,144.36  OK",
    "INV-79432  2026-11-08  19.99    482.19  Overdue",
  ]
  result = mend.mend(cut_at(intact, 44).join("\n"))
  expect result.text.utf8_lossy() == intact.join("\n")
  expect result.notes.sum(note => read_note(note).count) == 3
}

test "a row is named if a space after its hyphen may have been dropped" {
  notes = mend.mend("""
    Order  Customer           Qty    Total  Status
    1001   Acme Ltd             2    10.00  Not sent
    1002   Bolt and Sons       15   112.50  Both pre-
    and post-paid
    1003   Cogs                 1     3.00  Grade A-
    or better
    """).notes
  expect notes is [note] and note.starts_with("lines 3-4 (input lines 3-6), 2 times: ")
}

test "an amount goes back together, though the lines lost their trailing spaces" {
  cut = """
    > Order  Customer       Qty  Due              Tax  Host
    > Total
    > A1001  Cogs             1  2026-06-24    879.01  db-17.example.net
    > 42.97
    > A1002  Bolt and Sons   15  2026-12-14    794.90  web-08.example.net    8
    > 45.68
    > A1003  Globex           1  2026-10-15  3,085.34  cache-24.example.net  4
    > 25.70
    """
  expect mended(cut) == """
    > Order  Customer       Qty  Due              Tax  Host                   Total
    > A1001  Cogs             1  2026-06-24    879.01  db-17.example.net      42.97
    > A1002  Bolt and Sons   15  2026-12-14    794.90  web-08.example.net    845.68
    > A1003  Globex           1  2026-10-15  3,085.34  cache-24.example.net  425.70
    """
}

// The mender guesses, so this holds it to a fixed set of tables.
test "every row of a table that was cut comes back or is named, with or without trailing spaces" {
  set_time_limit(120s)
  is_trimmed = each(false, true)
  for seed in 0..150 {
    var rng = random.new(seed)
    width = rng.between(60, 78)
    rows = draw_wide_table(edit rng, width)
    cut = cut_at(rows, width).map(line => if is_trimmed { copy line.trim_end() } else { copy line })
    expect silently_wrong(rows, mend.mend(quoted(cut))) == []
  }
}

test "words that meet at the width stay apart, and are named, if nothing shows that they're one" {
  intact: List<Text> = [
    "Date        Customer           Host                  Item                   Qty   Price",
    "2027-05-14  Tailspin Toys      cache-22.example.net  Keyboard UK              5  257.49",
    "2026-03-01  Northwind Traders  cache-35.example.net  Toner cartridge black   40  712.67",
    "2026-08-15  Tailspin Toys      db-07.example.net     SSD 2TB                  1  441.68",
  ]
  result = mend.mend(quoted(cut_at(intact, 69).map(line => copy line.trim_end())))
  expect result.text.contains("Toner cartridge black") and is_named(result.notes, 3)
}

test "an underline that ends at the width doesn't make one number of two" {
  intact: List<Text> = [
    "Invoice    Date        Customer             Host                  Qty   Price     Total",
    "---------  ----------  -------------------  --------------------  ---  ------  --------",
    "INV-18950  2026-01-05  Acme Ltd             cache-17.example.net   40  907.29  3,910.45",
    "INV-24749  2027-06-05  Northwind Traders    db-11.example.net       5  532.22  7,374.46",
    "INV-69995  2026-02-05  Initech Europe GmbH  db-02.example.net       5   38.15  9,208.48",
  ]
  cut = cut_at(intact, each(69, 70, 71)).map(line => copy line.trim_end())
  expect silently_wrong(intact, mend.mend(quoted(cut))) == []
}

test "a wrap isn't taken for a cut where the word at the width is whole in another row" {
  broken = """
    Order  Customer       Qty  Total  Remarks
    1001   Acme Ltd         1   1.50  no answer yet
    1002   Acme Ltd         2   2.50  waiting for parts from
    the warehouse
    1003   Bolt and Sons    3   3.50  called twice and got no
    reply
    1004   Acme Ltd         4   4.50  paid
    """
  result = mend.mend(broken)
  expect result.text.utf8_lossy() == broken.replace("\nthe", " the").replace("\nreply", " reply")
  expect result.notes.is_empty()
}

fn expect_labels_left_alone(email: Str, label_lines: [Int]) {
  result = mend.mend(email)
  expect result.text.utf8_lossy() == email
  expect named_pieces(result.notes) == label_lines
}

test "a label isn't stuck on to the underline above it" {
  by_month = """
    > Invoice    Item                 Qty   Price     Total
    > ---------  -------------------  ---  ------  --------
    > January
    > INV-59808  USB-C cable 2m         5   18.60     93.00
    > INV-59912  Rack rails             2  546.50  1,093.00
    > February
    > INV-61026  Docking station       12  143.60  1,723.20
    > March
    > INV-64898  Annual support plan    2  531.98  1,063.96
    """
  expect_labels_left_alone(by_month, [3, 6, 8])
}

test "nor to a database's rule, which is longer than the rows" {
  by_status = """
    >  Invoice   | Date       | Customer          | Host                 | Qty |  Price
    > -----------+------------+-------------------+----------------------+-----+--------
    > Open invoices
    >  INV-47889 | 2026-04-26 | Acme Ltd          | web-15.example.net   |  40 | 974.90
    > Disputed
    >  INV-73671 | 2026-02-26 | Northwind Traders | cache-14.example.net |   1 | 653.46
    > Credit notes
    >  INV-99361 | 2026-09-25 | Wingtip           | web-04.example.net   | 250 | 857.77
    > (3 rows)
    """
  expect_labels_left_alone(by_status, [3, 5, 7])
}

const label_sets: List<List<Text>> = [
  ["January", "February", "May"],
  ["2024", "2025", "2026"],
  ["Open invoices", "Disputed", "Credit notes"],
  ["hardware", "software", "older items"],
  ["EMEA", "US", "Q1"],
  ["[archived]", "Январь", "一月"],
]

// The first label goes above the row at `top`, and the others above any two later rows.
fn with_labels(edit rng: Rng, take rows: List<Text>, top: Int) -> List<Text> {
  labels = rng.sample(label_sets[rng.below(label_sets.size)], 3)
  later = rng.sample(List.filled_by(rows.size - top - 1, at => top + 1 + at), 2)
  for position, at in reverse ([top] + later.sorted()) { rows.insert(at, labels[position]) }
  rows
}

test "no writing shares a line with a horizontal rule, in a table that's labeled or cut" {
  set_time_limit(120s)
  ruling = each(Ruling.underlined, :solid, :database)
  for seed in 0..100 {
    var rng = random.new(seed)
    rows = draw_orders_ending_in(edit rng, ["Total", "Tax", "Status"]).ruled(ruling)
    labeled = with_labels(edit rng, rows, 2)
    for email in [labeled, cut_at(labeled, rng.between(30, 60)), cut_at(rows, rows[0].size)] {
      for line in mended(quoted(email)).lines().filter(each => each.contains("---")) {
        expect line.bytes.all(byte => byte is '>' | ' ' | '-' | '+')
      }
    }
  }
}

test "a year isn't stuck on to the amount above it" {
  by_year = """
    > Invoice    Host                Qty   Price     Total
    > INV-14820  db-33.example.net     5  349.88  1,749.40
    > 2024
    > INV-28110  web-33.example.net   12  699.63  8,395.56
    > 2025
    > INV-51755  web-35.example.net    5  652.22  3,261.10
    > 2026
    > INV-71559  web-26.example.net    2  849.35  1,698.70
    """
  expect_labels_left_alone(by_year, [3, 5, 7])
}

test "a wrapped last cell keeps its space, though every row breaks at one place" {
  wrapped = """
    > Invoice    Date        Customer           Host                  Item
    > INV-67667  2026-12-01  Tailspin Toys      web-08.example.net    Rack
    > rails
    > INV-55999  2026-08-14  Tailspin Toys      cache-08.example.net  27in
    > monitor
    > INV-73183  2026-04-13  Northwind Traders  cache-21.example.net  27in
    > monitor
    """
  expect mended(wrapped) == """
    > Invoice    Date        Customer           Host                  Item
    > INV-67667  2026-12-01  Tailspin Toys      web-08.example.net    Rack rails
    > INV-55999  2026-08-14  Tailspin Toys      cache-08.example.net  27in monitor
    > INV-73183  2026-04-13  Northwind Traders  cache-21.example.net  27in monitor
    """
}

fn unquoted_words(text: Str) -> List<Text> {
  text.words().filter(word => word != ">").map(word => copy word)
}

// Labels can still pass for a last column, or the rest of a cell, as in any other table.
test "no label changes a word of a table that ends in amounts, and it's left alone or named" {
  set_time_limit(120s)
  ruling = each(Ruling.all)
  sign_off = each("", ">Thanks, Bob\n")
  for seed in 0..200 {
    var rng = random.new(seed)
    var rows = draw_orders_ending_in(edit rng, ["Total", "Tax", "Qty", "Due"]).ruled(ruling)
    rows[0] = [copy rows[0], rows[0].upper_ascii(), rows[0].lower_ascii()][seed % 3]
    labeled = with_labels(edit rng, rows, if ruling is :unruled { 1 } else { 2 })
    email = quoted(labeled) + sign_off
    result = mend.mend(email)
    expect unquoted_words(result.text.utf8_lossy()) == unquoted_words(email)
    expect silently_wrong(labeled, result) == []
  }
}

test "no wrapped last cell loses a space, whatever its words are" {
  set_time_limit(120s)
  ruling = each(Ruling.unruled, :underlined, :solid)
  cells: List<Text> = each(
    ["Rack rails", "27in monitor", "Desk lamp"],
    ["872.01 USD", "119.50 EUR", "300.00 GBP"],
    ["EC4 3AA", "SW1 9BB", "NW3 2QG"],
  )
  for seed in 0..40 {
    var rng = random.new(seed)
    var drawn_orders = draw_orders(edit rng, rng.between(4, 6))
    drawn_orders.is_numeric.push(false)
    title = "Details"[..cells[0].find_or_end(' ')]
    for at in 0..drawn_orders.rows.size {
      drawn_orders.rows[at].push(if at == 0 { title } else { cells[rng.below(cells.size)] })
    }

    rows = drawn_orders.ruled(ruling)
    wrapped = quoted(wrap_at_each(rows, [rows[0].size + rng.below(3)]))
    expect unquoted_words(mended(wrapped)) == unquoted_words(wrapped)
  }
}

test "an indented line under the table doesn't make pieces of its labels" {
  labeled = """
    > Date        Latency  Item          Order     Total
    > Open invoices
    > 2026-10-13     11ms  USB cable     A1989    422.17
    > Disputed
    > 2027-02-04     67ms  Rack rails    A1447  9,113.63
    > Credit notes
    > 2026-10-13    129ms  27in monitor  A1476     64.81
    >  sent from my phone
    """
  expect mended(labeled) == labeled
}

test "the space after a label's quotation mark doesn't show a cut, though another line lacks it" {
  labeled = """
    > Invoice    Host                Qty   Price     Total
    > INV-14820  db-33.example.net     5  349.88  1,749.40
    > Disputed
    > INV-28110  web-33.example.net   12  699.63  8,395.56
    > Open invoices
    > INV-51755  web-35.example.net    5  652.22  3,261.10
    > Credit notes
    > INV-71559  web-26.example.net    2  849.35  1,698.70
    >Thanks, Bob
    """
  expect mended(labeled) == labeled
}

const hosts: List<Text> = [
  "A1001  Cogs              879.01  db-17.example.net  ",
  "A1002  Bolt and Sons     794.90  web-08.example.net ",
  "A1003  Globex          3,085.34  web-24.example.net ",
]

// Each heading goes over those rows, with these last cells. The cut is three columns into them.
table OnlySign     | heading: Str | cells: Str {
  leading_space    | "Day"        | "100 days;1200;3400"
  trailing_space   | "On"         | "Mo 10:00;Tuesday;Fridays"
  title            | "Status"     | "Paid;Overdue;Open"
  title_over_units | "Latency"    | "120ms;340ms;950ms"
  after_point      | "Tax"        | "12.50;34.75;56.00"
  before_point     | "Tax"        | "112.50;334.75;556.00"
}

test "pieces that only lengthen last cells go back exactly, if any one sign shows the cut" {
  sign = each(OnlySign.all)
  var rows: List<Text> = ["Order  Customer           Price  Host                {sign.heading}"]
  for at, cell in sign.cells.split(';').list() { rows.push("{hosts[at]} {cell}") }
  expect mended(quoted(cut_at(rows, hosts[0].size + 4))) == quoted(rows)
}

test "a title in capitals can be that sign" {
  rows: List<Text> = [
    "ORDER  CUSTOMER           SIZE   ITEM                         COST  INVOICE",
    "A1249  Acme Ltd           6.5GB  Toner cartridge black  497.59 USD  INV-67828",
    "A1752  Bolt and Sons      8.4GB  Toner cartridge black  535.67 USD  INV-96855",
    "A1263  Northwind Traders  217MB  Rack rails             767.49 USD  INV-85161",
  ]
  expect mended(quoted(cut_at(rows, 72))) == quoted(rows)
}

test "a number that's split at its point shows the cut, and needs no note" {
  result = mend.mend("""
    > INV-71853   Bolt and Sons         cache-20.example.net   669.21   2,118.
    > 98
    > INV-48749   Bolt and Sons         db-36.example.net        6.70   5,442.
    > 55
    > INV-59101   Acme Ltd              cache-13.example.net   822.54   6,525.
    > 29
    > INV-55105   Initech Europe GmbH   db-16.example.net        1.64     662.
    > 98
    """)
  expect result.notes.is_empty()
  expect result.text.utf8_lossy() == """
    > INV-71853   Bolt and Sons         cache-20.example.net   669.21   2,118.98
    > INV-48749   Bolt and Sons         db-36.example.net        6.70   5,442.55
    > INV-59101   Acme Ltd              cache-13.example.net   822.54   6,525.29
    > INV-55105   Initech Europe GmbH   db-16.example.net        1.64     662.98
    """
}

test "so does a rule that runs on" {
  rows: List<Text> = [
    "Order  Customer       Host                Due",
    "-----  -------------  ------------------  ----------",
    "A1001  Cogs           db-17.example.net   2026-06-24",
    "A1002  Bolt and Sons  web-08.example.net  2026-12-14",
    "A1003  Globex         web-24.example.net  2026-10-15",
  ]
  result = mend.mend(quoted(cut_at(rows, 48)))
  expect result.text.utf8_lossy() == quoted(rows) and result.notes.is_empty()
}
