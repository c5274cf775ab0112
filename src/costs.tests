import ./lines

fn orders() -> Layout {
  text = """
    Item     Price  Paid  Status
    Widget   10.00  yes   Left at the door
    Gadget    2.50  no    Lost
    """
  all_lines = lines.split_lines(text)
  Layout(shapes.measure(all_lines))
}

fn cost_of(row: Str) -> Int {
  shape = Shape(row, 0)
  pattern = orders()
  row_cost(pattern, pattern.cells(shape.words), false)
}

test "the less a row is like the intact ones, the more it costs" {
  expect cost_of("Nut       1.00  yes   Sent") == 0
  expect cost_of("Nut       1.00  yes") == 2
  expect cost_of("Nut       1.0   yes   Sent") == 2
  expect cost_of("Nut       free  yes   Sent") == 3
  expect cost_of("Nut       1.00000000  Sent") == 12
}

test "a phrase is likelier to go on than a single word" {
  shape = Shape("more", 0)
  expect continuation_cost(orders().columns[3].contents, shape.words[0], false)
    < continuation_cost(orders().columns[2].contents, shape.words[0], false)
}

test "a label is likelier to stand alone than a column's value" {
  label = lone_line_cost(orders(), Shape("Spares", 0), true)
  expect label < lone_line_cost(orders(), Shape(each("Lost", "3.50", "door"), 0), true)
}

test "sentences and sign-offs read as prose" {
  expect reads_as_prose(Shape(each("Thanks", "cheers!", "Any ideas?", "Let me know if it is"), 0))
  expect not reads_as_prose(Shape(each("Lost", "the door.", "Yes.   No."), 0))
}

test "a value that a column already holds is unlikely to stand alone" {
  expect lone_line_cost(orders(), Shape("door", 0), false)
    > lone_line_cost(orders(), Shape("bob", 0), false)
}
