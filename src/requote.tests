import ./mend { mend }

fn requoted(email: Str) -> Text { mend(email, may_requote: true).text.utf8_lossy() }

fn notes_on(email: Str) -> List<Text> { mend(email, may_requote: true).notes }

const left_alone = "left alone, but could belong to the row above"

const other_level =
  "left alone: this could be one row, but its lines are quoted at different levels"

// Joins each of these lines to the one above, after this many spaces.
fn with_joins(email: Str, spaces: Int, strays: [Str]) -> Text {
  var text: Text = email
  for stray in strays {
    text = text.replace("\n{stray}\n", "{" ".repeat(spaces)}{stray.trim_prefix("> ")}\n")
  }

  text
}

const statement = """
  > I have gone through the statement again, and these amounts still do not
  match.
  >
  > Invoice    Date        Customer           Item              Total
  Status
  > INV-10001  2026-01-04  Acme Ltd           Docking station  120.00  Paid
  > INV-10002  2026-02-04  Contoso            Toner cartridge   99.00
  Charged twice
  > INV-10003  2026-03-04  Northwind Traders  Support plan     900.00
  Refund requested
  > INV-10004  2026-03-09  Globex             SSD 2TB          310.00  Paid
  > INV-10005  2026-03-12  Wingtip            Rack rails        45.50
  Overdue

  We will look into it.

  """

test "overflow that lost its marks rejoins its rows, and prose that did stays" {
  expect requoted(statement)
    == with_joins(statement, 2, ["Status", "Charged twice", "Refund requested", "Overdue"])
  expect notes_on(statement) == ["lines 4-9 (input lines 4-13): requoted input lines 5, 8, 10, 13"]
}

test "without the option, no stray is joined, and the notes say to try it" {
  expect mend(statement).text.utf8_lossy() == statement
  expect mend(statement).notes
    == [
      "lines 4-5 (input lines 4-5)",
      "lines 7-10 (input lines 7-10), 2 times",
      "lines 12-13 (input lines 12-13)",
    ].map(place => "{place}: {other_level} (try --requote)")
}

test "one row's pieces can be at several levels" {
  email = """
    > > | Invoice   | Customer          | Item                  | Qty |  Total
    |
    > Status        |
    > > | INV-10001 | Acme Ltd          | Docking station       |   2 | 120.00
    |
    > Paid          |
    > > | INV-10002 | Contoso           | Toner cartridge black |  12 | 199.00
    |
    > Charged twice |
    > > | INV-10003 | Northwind Traders | Annual support plan   |   1 | 900.00
    |
    > Overdue       |

    """
  expect requoted(email) == email.replace("\n|\n> ", " | ")
  expect notes_on(email)
    .has("lines 1-4 (input lines 1-12): requoted input lines 2, 3, 5, 6, 8, 9, 11, 12")
}

test "replies under finished rows stay" {
  email = """
    > Invoice    Date        Customer           Item              Total  Status
    > INV-10001  2026-01-04  Acme Ltd           Docking station  120.00  Paid
    > INV-10002  2026-02-04  Contoso            Toner cartridge   99.00  Charged twice
    refunded today
    > INV-10003  2026-03-04  Northwind Traders  Support plan     900.00  Refund requested
    approved
    > INV-10004  2026-03-09  Globex             SSD 2TB          310.00  Paid
    > INV-10005  2026-03-12  Wingtip            Rack rails        45.50  Overdue
    not ours

    """
  expect requoted(email) == email
}

test "a stray that's left doesn't end the table" {
  email = """
    > > Invoice    Date        Customer           Item              Total
    > Status
    > > INV-10001  2026-01-04  Acme Ltd           Docking station  120.00  Paid
    > > INV-10002  2026-02-04  Contoso            Toner cartridge   99.00
    > Charged twice
    > refunded today
    > > INV-10003  2026-03-04  Northwind Traders  Support plan     900.00
    > Refund requested
    > > INV-10004  2026-03-09  Globex             SSD 2TB          310.00  Not
    > received
    > > INV-10005  2026-03-12  Wingtip            Rack rails        45.50
    > Was this one paid?
    > > INV-10006  2026-03-20  Contoso            Keyboard UK       30.00
    > Overdue

    """
  expect requoted(email)
    == with_joins(email, 2, ["> Status", "> Charged twice", "> Refund requested", "> Overdue"])
  expect notes_on(email) == [
    "lines 1-10 (input lines 1-14): requoted input lines 2, 5, 8, 14",
    "line 4 (input line 6): {left_alone}",
    "lines 7-9 (input lines 10-12), 2 times: {left_alone}",
  ]
}

test "a table's only stray stays" {
  email = """
    > Order  Customer           Qty    Total  Status
    > 1001   Acme Ltd             2    10.00  Not sent
    > 1002   Bolt and Sons       15   112.50
    Backordered
    > 1003   Cogs                 1     3.00  Sent

    """
  expect requoted(email) == email
  expect notes_on(email) == ["lines 3-4 (input lines 3-4): {other_level}"]
}

test "a cell that begins with a sign keeps it" {
  email = """
    > > Service     Region      Host                    Requests  Errors
    Latency
    > > checkout    eu-west     web-01.example.net         12000       4  9ms
    > > billing     eu-west     web-02.example.net          8400      17
    240ms
    > > search      us-east     web-03.example.net        450000     120
    >500ms
    > > login       us-east     web-04.example.net          9000       0
    115ms

    """
  expect requoted(email) == with_joins(email, 2, ["Latency", "240ms", "115ms"])
  expect notes_on(email) == [
    "lines 1-6 (input lines 1-9): requoted input lines 2, 5, 9",
    "line 5 (input line 7): {left_alone}",
  ]
}

test "under a row that's quoted once, a sign is read as a prefix unless the table takes strays" {
  email = """
    > Service     Region      Host                    Requests  Errors
    Latency
    > checkout    eu-west     web-01.example.net         12000       4  9ms
    > billing     eu-west     web-02.example.net          8400      17
    240ms
    > search      us-east     web-03.example.net        450000     120
    >500ms
    > login       us-east     web-04.example.net          9000       0  8ms

    """
  with_sign = with_joins(email, 2, ["Latency", "240ms"])
  expect requoted(email) == with_sign
  expect requoted(email.replace("Latency", "> Latency").replace("240ms", "> 240ms"))
    == with_sign.replace("\n>500ms", "  500ms")
}

test "a stray that lines up as a row stays, and a blank line ends the table" {
  email = """
    > Invoice    Date        Customer           Item              Total
    Status
    > INV-10001  2026-01-04  Acme Ltd           Docking station  120.00  Paid
    > INV-10002  2026-02-04  Contoso            Toner cartridge   99.00
    Charged twice
    INV-10002  2026-02-04  Contoso            Toner cartridge   49.50  Paid
    > INV-10003  2026-03-04  Northwind Traders  Support plan     900.00
    > Refund requested
    > INV-10004  2026-03-09  Globex             SSD 2TB          310.00  Paid
    > INV-10005  2026-03-12  Wingtip            Rack rails        45.50

    Overdue
    accounts are handled by billing.

    """
  expect requoted(email) == with_joins(email, 2, ["Status", "Charged twice", "> Refund requested"])
  expect notes_on(email) == ["lines 1-3 (input lines 1-5): requoted input lines 2, 5"]
}

const orders = """
  > > Order  Customer           Qty    Total  Status
  > > 1001   Acme Ltd             2    10.00  Not sent
  > > 1002   Bolt and Sons       15   112.50
  > Backordered
  > > 1003   Cogs                 1     3.00
  > Undeliverable

  """

const hosts = """
  > Host                 Address           Rack    Port
  > mail.example.com     10.0.0.1          A       25
  > www.example.com      10.0.0.2          B
  65000
  > db.example.com       10.0.0.3          C
  54321

  """

test "a blank line, a boundary or a deeper line ends the table" {
  between = each("", ">", "> >", "Ann wrote:", "> > -- ", "> > > ok")
  email = orders.replace("> Un", "{between}\n> Un")
  expect requoted(orders) == with_joins(orders, 2, ["> Backordered", "> Undeliverable"])
  expect requoted(email) == email
}

test "a reply's own table is mended at its own level" {
  own = each(hosts, hosts.replace("\n6", "\n> 6"), orders.replace("> > ", "> "))
  above = each(orders, "> > Which ones?\n") + "> These are ours:\n"
  expect requoted(own) != own
  expect requoted(above + own) == requoted(above) + requoted(own)
}

test "so are its rows after a remark, though they line up with the table above" {
  (_, some(rest)) = orders.replace("> > ", "> ").cut('\n') else panic("it has several lines")
  reply = "> These are ours:\n{rest}"
  expect requoted(reply) != reply
  expect requoted(orders + reply) == requoted(orders) + requoted(reply)
}

test "each table needs two rows of its own that take strays" {
  other = "> > And these too:\n" + hosts.replace("> ", "> > ")
  expect requoted(orders + other) == requoted(orders) + with_joins(other, 7, ["65000", "54321"])
  lone = with_joins(other, 7, ["65000"])
  expect requoted(orders + lone) == requoted(orders) + lone
}

test "the rows are spelled like the first, and a stray that's left keeps its prefix and its ending" {
  row = ">  1004   Dynamo             120  1300.00  Sent \r\n"
  email = orders.replace("> > 1003", "{row}>> 1003")
  expect requoted(email) == requoted(orders).replace("> > 1003", "{row}> > 1003")
}

const orders_note = "lines 3-4 (input lines 3-6): requoted input lines 4, 6"

test "each table has its own note" {
  other = each(hosts, hosts.replace("> ", "> > "))
  expect notes_on("{orders}> > And these too:\n{other}")
    == [orders_note, "lines 8-9 (input lines 10-13): requoted input lines 11, 13"]
}

test "a piece that's left under the last row is named, even if it looks like another message" {
  piece = each("> for now", "for now", "> > --", "> > >90 days")
  expect notes_on(orders + piece) is [first, second]
    and first == orders_note
    and second.starts_with("line 5 (input line 7): left alone")
}

test "under the last row, a stray is noted just where a line with all its marks would be" {
  email = "{orders}> > 1009   Zed                  1     3.00  Sent\n"
  line = each("ok", "Bob", "for now", "Thanks", "1010   Yak                  2     4.00  Sent")
  expect notes_on(email + each("", "> ") + line) == notes_on("{email}> > {line}")
}
