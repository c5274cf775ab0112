import ./testing/outcomes { mended }

fn is_left_alone(email: Str) -> Bool { mended(email) == email }

test "wrapped rows are joined under the columns of the intact ones" {
  broken = """
    Can you look into these?

    > > These were late:
    > > Order  Customer           Qty    Total  Status
    > > 1001   Acme Ltd             2    10.00  Sent
    > > 1002   Bolt and Sons       15   112.50
    > > Backordered
    > > 1003   Cogs Inc.            1     3.00  Not sent
    > > 1004   Dynamo             120  1300.00  Held at
    > > the border
    > > Thanks
    """
  expect mended(broken) == """
    Can you look into these?

    > > These were late:
    > > Order  Customer           Qty    Total  Status
    > > 1001   Acme Ltd             2    10.00  Sent
    > > 1002   Bolt and Sons       15   112.50  Backordered
    > > 1003   Cogs Inc.            1     3.00  Not sent
    > > 1004   Dynamo             120  1300.00  Held at the border
    > > Thanks
    """
}

test "a fragment that fills the missing columns is joined, even if no width explains the break" {
  broken = """
    Name      Qty   Price   Status
    Widget    2     10.00   Shipped
    Gadget    5
    12.50   Pending
    Nut       1     3.00    Shipped
    """
  expect mended(broken) == broken.replace("5\n12.50", "5     12.50")
}

const unfinished = """
  > Order  Customer           Qty    Total  Status
  > 1001   Acme Ltd             2    10.00  Sent
  > 1002   Bolt and Sons       15
  """

test "line endings and bytes that aren't UTF-8 are kept" {
  start = concat([[0xe9, '\n'], unfinished.replace("\n", " \r\n")])
  expect mend(concat([start, " \r\n> 112.50  Lost\r\n"])).text
    == concat([start, "   112.50  Lost\r\n"])
}

test "a fragment of another message isn't joined, however well it fits" {
  expect mended("{unfinished}\n> 112.50  Lost\n") == "{unfinished}   112.50  Lost\n"
  between = each("", "> > ", "> -----Original Message-----\n> ", "> Ann wrote:\n> ", "Why?\n> ")
  expect is_left_alone("{unfinished}\n{between}112.50  Lost\n")
}

test "two tables in one passage each have their own columns" {
  broken = """
    {unfinished}
    > 112.50  Lost
    > And the hosts:
    > Host                 Address           Rack    Port
    > mail.example.com     10.0.0.1          A       25
    > www.example.com      10.0.0.2          B
    > 65000
    """
  expect mended(broken) == broken.replace("15\n> ", "15   ").replace("B\n> ", "B       ")
}

test "wrapped prose is left alone" {
  expect is_left_alone("""
    > > We tried it twice.  Both times the export stopped at the same
    > > row.
    > > We have the logs.   They are attached, along with the settings that
    > > we use.
    > > 1.  Open the report and choose the first of the two export buttons
    > > there
    > > 2.  Wait
    """)
}

test "an intact table is left alone, with its labels, empty cells and cells of two lines" {
  expect is_left_alone("""
    Stock
    Item            Qty    Price   Supplier            Remark
    ---------------------------------------------------------
    Fruit
    Apples           12     1.20   Hill Farm           bruised in
                                                       transit
    Pears             3     2.00   Hill Farm
    Nuts
    Almonds         100    11.00
                      5    12.00   Valley Growers      late
    Total           120
    Bob
    """)
}

test "rows that two replies wrapped at different widths are joined" {
  broken = """
    > > > Order  Customer          Total  Remarks
    > > > 1001   Acme Ltd          10.00  paid in full
    > > > 1002   Bolt and Sons    112.50  customer called twice and
    > > > got
    > > > no answer from us
    > > > 1003   Cogs               3.00  waiting for parts from
    > > > Berlin
    > > > since last Monday
    > > > Bob
    """
  expect mended(broken) == """
    > > > Order  Customer          Total  Remarks
    > > > 1001   Acme Ltd          10.00  paid in full
    > > > 1002   Bolt and Sons    112.50  customer called twice and got no answer from us
    > > > 1003   Cogs               3.00  waiting for parts from Berlin since last Monday
    > > > Bob
    """
}

test "the text after a table isn't taken for the end of its last cell" {
  after = each("(2 rows)", "2 rows in set", "Bob", "Any ideas?", "let me know if it helps", "thx")
  expect is_left_alone("""
    Order | Customer      | Total  | Remarks
    ------+---------------+--------+-------------------------------
    1001  | Acme Ltd      |  10.00 | paid in May
    1002  | Bolt and Sons | 112.50 | waiting for parts from Berlin
    {after}
    """)
}

test "a column of phrases is mended even if each wrapped after its first word" {
  broken = """
    Order  Shipped on    Quantity      Total  Buyer
    1001   2027-01-04           2      10.00  Acme
    Ltd
    1002   2027-01-05          15     112.50  Bolts
    and Sons
    1003   2027-01-06           1       3.00  Dynamo
    """
  expect mended(broken) == broken.replace("\nLtd", " Ltd").replace("\nand", " and")
}

test "a rule that couldn't be wrapped shows where the borders go" {
  broken = """
    >  Order | Customer                  | Shipped on | Paid | Total
    > -------+---------------------------+------------+------+--------
    >   1001 | Acme Ltd                  | 2027-01-04 |
    > |  10.00
    >   1002 | Bolt and Sons             | 2027-01-05 | yes  |
    > 112.50
    >   1003 | Cogs                      | 2027-01-06 | no   |
    > 3.00
    > (3 rows)
    """
  expect mended(broken) == """
    >  Order | Customer                  | Shipped on | Paid | Total
    > -------+---------------------------+------------+------+--------
    >   1001 | Acme Ltd                  | 2027-01-04 |      |  10.00
    >   1002 | Bolt and Sons             | 2027-01-05 | yes  | 112.50
    >   1003 | Cogs                      | 2027-01-06 | no   |   3.00
    > (3 rows)
    """
}

test "a mended table's prefixes are all spelled alike, and an intact one's are left" {
  intact = ">{unfinished.replace("\n", "\n> ")}"
  expect is_left_alone(intact)
  expect mended("{intact}\n>> 112.50  Lost") == "{unfinished.replace(">", ">>")}   112.50  Lost"
}

test "a table of tabs is mended with tabs" {
  start = "Order\tCustomer\tQty\tTotal\tStatus\n1001\tAcme Ltd\t2\t10.00\tSent\n1002\tBolt\t\t15"
  expect mended("{start}\nBackordered\n") == "{start}\t\tBackordered\n"
}

test "wide characters and no-break spaces count for the room that they take" {
  start = "{unfinished}   112.50  Lost\n> 1003   東京商事             7\u{a0}"
  expect mended("{start}\n> 3.00  Sent") == "{start}    3.00  Sent"
}

test "a word that was broken after its hyphen goes back together" {
  rest = "112.50  Lost\n> 1003   Cogs                 1     3.00  Back-"
  expect mended("{unfinished}\n> {rest}\n> ordered") == "{unfinished}   {rest}ordered"
}

test "a rule that was too long for a line goes back together" {
  broken = """
    +-------+--------------------------+------------+----
    ----+
    | Order | Customer                 | Shipped on |
    Total |
    +-------+--------------------------+------------+----
    ----+
    |  1001 | Acme Ltd                 | 2027-01-04 |
    10.00 |
    |  1002 | Bolt and Sons            | 2027-01-05 |
    112.50 |
    +-------+--------------------------+------------+----
    ----+
    """
  expect mended(broken) == """
    +-------+--------------------------+------------+--------+
    | Order | Customer                 | Shipped on |  Total |
    +-------+--------------------------+------------+--------+
    |  1001 | Acme Ltd                 | 2027-01-04 |  10.00 |
    |  1002 | Bolt and Sons            | 2027-01-05 | 112.50 |
    +-------+--------------------------+------------+--------+
    """
}

test "headings that are single spaces apart still show the columns" {
  broken = """
    Filesystem      1024-blocks     Used Available Capacity Mounted
    on
    rootfs             12000000        0  12000000       0% /
    scratch            24000000     4000  23996000       1% /scratch
    archive           260000000 12000000  80000000      14%
    /srv/archive/old
    backup             12000000        0  12000000       0% /backup
    """
  expect mended(broken) == broken.replace("\non", " on").replace("%\n", "% ")
}

test "the prose between two tables with the same columns isn't joined to a row" {
  prose = each("These ones are already paid.", "I found more, which we thought\nwere closed.")
  broken = """
    Invoice    Customer             Qty   Price  Status
    INV-33132  Globex               137  713.99  Damaged
    in transit
    INV-53183  Tailspin Toys          4   81.68  Refund
    requested
    INV-16111  Bolt and Sons          8  328.31  Overdue
    {prose}
    Invoice    Customer             Qty   Price  Status
    INV-48138  Tailspin Toys         49   72.11  Paid
    """
  expect mended(broken) == broken.replace("\nin ", " in ").replace("\nrequested", " requested")
}

test "a sentence between a mended table's rows keeps its own prefix" {
  rest = """
    >> These came later:
    >> 1003   Cogs                 1     3.00  Sent
    """
  start = unfinished.replace(">", "> >")
  expect mended("{start}\n> > 112.50  Lost\n{rest}")
    == "{start}   112.50  Lost\n{rest.replace(">> 1003", "> > 1003")}"
}

test "justified prose isn't taken for a table" {
  expect is_left_alone("""
    > However, if you cease  all  violation  of  this  License,  then  your
    > license   from  a  particular  copyright  holder  is  reinstated  (a)
    > provisionally, unless and until the copyright holder  explicitly  and
    > finally   terminates  your  license,  and  (b)  permanently,  if  the
    > copyright holder fails  to  notify  you  of  the  violation  by  some
    > reasonable means prior to 60 days after the cessation.
    """)
}

test "nor is wrapped prose with scattered double spaces" {
  expect is_left_alone("""
    > The requirement to provide Installation  Information does not
    > include  a
    > requirement to continue  to provide  support service, warranty, or
    > updates
    > for a work that has been modified or installed by the recipient,  or
    > for the
    > User Product in  which it has been modified or installed. Access to
    > a
    > network  may be denied when  the modification  itself materially and
    > adversely affects the operation of the network or violates the rules
    > and
    > protocols for communication across the network.
    """)
}

const ends_with_empty_cell = """
  Order  Customer           Qty    Total  Status
  1001   Acme Ltd             2    10.00  Not sent to Acme
  1002   Bolt and Sons       15   112.50  Held at the
  northern border
  1003   Dynamo               7    12.50  Held at the
  southern border
  1004   Cogs                 1     3.00
  """

test "another's message isn't joined to a row along with its attribution" {
  reply = "\nann.meier@example.com schrieb am 03.05.2027:\nok\n"
  expect mended(ends_with_empty_cell + reply).ends_with(reply)
}

test "sentences between the rows aren't added to the cells above them" {
  expect is_left_alone("""
    Order  Customer           Qty    Total  Status
    1001   Acme Ltd             2    10.00  Not sent
    This one is wrong, please check it.
    1002   Bolt and Sons       15   112.50  Not sent
    We never ordered this one.
    1003   Cogs                 1     3.00  Not sent
    """)
}

test "a row with only its first cell doesn't become the last cell of the row above" {
  expect is_left_alone("""
    Date         Price  Invoice    Qty  Item          Status
    2026-11-07   95.43  INV-34521    2  SSD 2TB       Paid
    2026-11-09   27.33  INV-93937    5  27in monitor
    2026-12-02
    2026-12-07   58.93  INV-12773  418  Rack rails    OK
    """)
}

test "a table is mended, though a wider one under it shares its columns" {
  broken = """
    Invoice    Date        Customer       Qty   Price     Total  Status
    INV-55541  2026-12-06  Wingtip         99  578.69  4,835.65  Damaged
    in transit
    INV-97325  2026-11-08  Globex         777   44.63  2,329.21  Refund
    requested
    We never ordered these.
    Order       Item                    Qty    Price      Total   Status
    INV-16583   Toner cartridge black   654    15.66     292.96   Paid
    INV-65712   Rack rails              936   977.43     775.94   Overdue
    INV-27587   SSD 2TB                   3   713.51   9,355.83   Refund requested
    """
  expect mended(broken) == broken.replace("\nin ", " in ").replace("\nrequested", " requested")
}

test "a euro sign in Windows-1252 takes a column" {
  start = concat([unfinished, "   112.50  Lost\n> 1003   ", [0x80], "5 voucher           7"])
  expect mend(concat([start, "\n> 3.00  Sent"])).text == concat([start, "     3.00  Sent"])
}
