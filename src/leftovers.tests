import ./mend
import ./testing/read_notes { named_pieces }

fn named(email: Str) -> List<Int> { named_pieces(mend.mend(email).notes) }

const orders = """
  Order  Qty    Total  Status       Customer
  1001     2    10.00  Sent         Dynamo
  1002    15   112.50  Backordered  Cogs
  1003     1     3.00  Sent         Northwind
  """

const last_row = "1009     4    12.00  Sent         Northwind"

test "a label is named only if it had no room on the line above" {
  expect named("{orders}\nSpares\n{last_row}") == [5]
  expect named(orders.replace("Cogs\n", "Cogs\nNew\n")) == []
}

test "what could be the rest of the last row is named" {
  rest = each("Traders", "GmbH", "Inc.", "Trading Co.", "and sons of the same town", "[2]")
  expect named("{orders}\n{rest}\nThanks") == [5]
}

test "a sentence, a sign-off or a count after the last row isn't" {
  after = each("Any ideas?", "These are late.", "Thanks", "Kind regards", "(3 rows)")
  expect named("{orders}\n{after}") == []
}

test "a name is a sign-off only under a row that looks finished, if nothing else is left over" {
  expect named("{orders}\n{last_row}\nBob") == []
  expect named("{orders}\nBob") == [5]
  expect named("{orders}\nSpares\n{last_row}\nBob") == [5, 7]
}

test "a piece past the eighth of its row is named" {
  rows = orders.replace("Cogs", "Cogs and\nsons") + "\nand so on".repeat(9)
  expect named(rows).last() == 14
}

test "the rows of a table right below aren't taken for pieces" {
  hosts = "Host               Rack\nmail.example.com   A\nwww.example.com    B"
  broken = orders.replace("         Northwind", "\nNorthwind")
  expect named("{broken}\n{hosts}").all(line => line <= 6)
}

test "nor is a new heading" {
  expect named("{orders}\nOrder  Qty  Shelf\n1004     7  B") == []
}

test "a piece isn't a row because one of its words falls at the second column" {
  expect named("""
    Command  Meaning
    add      fine
    restore  waiting for parts from the warehouse, which were
    promised for the end of May
    commit   fine
    """)
    == [4]
}
