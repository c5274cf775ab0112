import ./repairs { plan_repairs }

// Reads all the lines as one passage, and returns the texts of those that are joined.
fn joined_lines(email: Str) -> List<Text> {
  source = lines.split_lines(email)
  var joined = List<Text>()
  for at, change in plan_repairs(source).edits {
    if change is :join(_) { joined.push(source[at].text.utf8_lossy()) }
  }

  joined
}

const orders = """
  > > Order  Customer           Qty    Total  Status
  > > 1001   Acme Ltd             2    10.00  Not sent
  > > 1002   Bolt and Sons       15   112.50
  Backordered
  > > 1003   Cogs                 1     3.00
  > Undeliverable

  """

const both: List<Text> = ["Backordered", "Undeliverable"]
const unfinished = "> > 1004   Dynamo             120  1300.00"
const last_row = "> > 1009   Zed                  1     3.00  Sent\n"

test "unfinished rows take strays of any level" { expect joined_lines(orders) == both }

test "one row can't take strays by itself, however many" {
  expect joined_lines(orders.replace("\n> Un", "\n> > Un")) == ["Undeliverable"]
  expect joined_lines(orders.replace("\n> Undeliverable", "  Sent").replace("   112", "\n112"))
    == []
}

test "a stray doesn't lengthen a last cell, though a line with all its marks does" {
  expect joined_lines("{orders}{unfinished}  Held at\n> the border\n{last_row}") == both
  expect joined_lines("{orders}{unfinished}  Held at\n> > the border\n{last_row}")
    == both + ["the border"]
}

test "nor are such strays made a column of their own" {
  expect joined_lines("""
    > Order  Customer           Qty    Total  Order
    status
    > 1001   Acme Ltd             2    10.00  Charged
    twice
    > 1002   Bolt and Sons       15   112.50  Refund
    requested
    > 1003   Cogs                 1     3.00  Charged
    twice
    > 1004   Dynamo               1     3.00  Not sent
    """)
    == []
}

test "a row that one stray has finished takes no other" {
  expect joined_lines("{orders}> for now\n{last_row}") == both
}

test "nothing is joined to a stray that's left" {
  expect joined_lines("{orders}{unfinished[2..]}\n{each("", "> ", "> > ")}Backordered\n{last_row}")
    == both
}

test "a cell keeps the sign that looks like its quotation mark" {
  email = "{orders}{unfinished}\n>1000000ms\n{last_row}"
  expect joined_lines(email.replace(">1", "> 1")) == both + ["1000000ms"]
  expect joined_lines(email) == both
  expect joined_lines(email.replace("\n> Un", "\nUn").replace("> > ", "> ")) == both
}

test "a stray needs no space after its marks if its row has none" {
  expect joined_lines(orders.replace("> ", ">")) == both
}

test "a stray that's a remark stays, even where the rows end as sentences do" {
  errors = """
    > Code  Host                  Module          Message
    > 1001  web-01.example.net    billing         Disk full.
    > 1002  web-02.example.net    search
    Unreachable.
    > 1003  web-03.example.net    login
    Connections were refused.
    > 1004  web-04.example.net    checkout
    Unauthorized.
    > 1005  web-05.example.net    search          Timed out.
    """
  expect joined_lines(errors) == ["Unreachable.", "Unauthorized."]
  expect joined_lines(errors.replace("\nConn", "\n> Conn")).size == 3
}

test "a stray can lengthen a last cell up to its closing border" {
  expect joined_lines("""
    > | Order | Customer      |  Total | Status of it  |
    > | 1001  | Acme Ltd      |  10.00 | Charged
    twice |
    > | 1002  | Bolt and Sons | 112.50 | Not
    received  |
    """)
    == ["twice |", "received  |"]
}

test "replies don't become a column beyond the closing border" {
  replies = """
    > | Order | Customer           |  Total | Status |
    Answer
    > | 1001  | Acme Ltd           |  10.00 | Sent   |
    ok
    > | 1002  | Bolt and Sons      | 112.50 | Lost   |
    ok
    """
  expect joined_lines(replies.replace("> ", "")).size == 3
  expect joined_lines(replies) == []
}

test "the last column is the heading's, though some row goes further" {
  replies = """
    > Order  Customer           Qty    Total  Status
    > 1001   Acme Ltd             2    10.00  Sent    wrong
    > 1002   Bolt and Sons       15   112.50  Lost
    reimbursed
    > 1003   Cogs                 1     3.00  Lost
    reimbursed
    > 1004   Dynamo             120  1300.00  Sent    wrong
    """
  expect joined_lines(replies.replace("> ", "")).size == 2
  expect joined_lines(replies) == []
}

test "rows that were cut at a fixed width take strays only before their last column" {
  cut = """
    > Order  Customer          Total  Status of it
    em      Qty
    > 1001   Acme Ltd          10.00  Held back by
     us       2
    > 1002   Bolt and Sons    112.50  Lost at sea{" "}
    in May   15
    """
  expect joined_lines(cut).size == 3
  expect joined_lines(cut.replace("      Qty", "").replace("       2", "").replace("   15", ""))
    == []
}
