import ./lines

fn table_in(text: Str) -> Table? {
  all_lines = lines.split_lines(text)
  find_table(shapes.measure(all_lines), 0)
}

test "the beginnings of rows are found among prose and fragments" {
  text = """
    Here are the orders:
    Item       Qty  Price  Status
    Widget       2  10.00  Shipped
    Gadget      15
    12.50  Pending
    Doohickeys 100   3.00
    Lost
    Thanks
    """

  // "Pending" happens to end where "Qty" does, which isn't enough to make its line an anchor.
  expect table_in(text)
    == Table { anchors: [1, 2], members: [1, 2, 3, 4, 5], first: 1, last: 5, start: 0, end: 8 }
}

test "two rows make a table" {
  expect table_in("Name  Port\nweb   80")
    == Table { anchors: [0, 1], members: [0, 1], first: 0, last: 1, start: 0, end: 2 }
  expect table_in("|a|b|\n|c|d|") is not none
}

test "prose and lists aren't tables" {
  text = each(
    "",
    "Name  Port",
    "a  b\nccccc  d",
    "It broke.  We tried\nit again.  No luck.\nIt is ok.  Thanks.",
    "1.  Open the lid\n2.  Pull the tab\n3.  Close it",
    "we had a look at  the logs and\nfound that it is  not there at all",
  )
  expect table_in(text) is none
}

test "a fragment with many cells isn't an anchor because one of them lines up" {
  text = """
    Unit price   Customer   Remarks
      96178.67   Dynamo     late
    62   3907    db1
    """
  expect table_in(text)?.anchors == [0, 1]
}

test "lines with borders line up only if all their borders do" {
  expect table_in("| Price | Status | Qty |\n| Total | Customer       |") is none
}

const stock = "Item    Qty  Price\nWidget    2  10.00\nGadget   15  12.50\n"

test "a table ends at a new heading, but not at one that's repeated for a new page" {
  expect table_in("{stock}Item    Qty  Shelf\nNut       4  B\n")?.end == 3
  expect table_in("{stock}These ones are sold.\n{stock}")?.last == 2
  expect table_in("{stock}{stock}")?.last == 5
}

test "a fragment isn't a new heading because it begins with the same word" {
  expect table_in("{stock}Item    sold\nNut       4   1.00\n")?.last == 4
}
