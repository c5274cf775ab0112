import ./lines

fn layout_of(text: Str) -> Layout {
  all_lines = lines.split_lines(text)
  Layout(shapes.measure(all_lines))
}

const orders = """
  Item       Unit price  Status
  Widget          10.00  Left at the door
  Big gadget       2.50  Lost
  """

test "columns are learned with their alignment and contents" {
  columns = layout_of(orders).columns
  expect columns.map(column => (column.start, column.end)) == [(0, 10), (11, 21), (23, 39)]
  expect columns.map(column => column.alignment) == [:left, :right, :left]
  expect columns.map(column => column.contents.numbers) == [0, 2, 0]
  expect columns.map(column => column.contents.phrases) == [1, 0, 1]
  expect columns.map(column => column.contents.widths.keys()) == [[6, 10], [5, 4], [16, 4]]
  expect columns.map(column => column.contents.vocabulary.size) == [3, 2, 5]
}

test "borders are columns too" {
  columns = layout_of("+----+---+\n| id | n |\n|1000|  2|").columns
  expect columns.map(column => column.is_border) == [true, false, true, false, true]
}

fn columns_of(row: Str) -> List<Int?> {
  shape = Shape(row, 0)
  layout_of(orders).cells(shape.words).map(cell => cell.column)
}

test "a cell falls in a column, or in none" {
  expect columns_of("Nut              1.00  On its way to the depot") == [0, 1, 2]
  expect columns_of("Long bolts 1000000.00") == [0, 1]
  expect columns_of("Nut                    Lost") == [0, 2]
  expect columns_of("Thanks for nothing at all") == [0, none]
  expect columns_of("Nut                                          Lost") == [0, none]
}

test "a character of no width makes no column" {
  expect layout_of("\u{200b}  a  b\n  c  d").columns.size == 2
}

test "a cell that's aligned on the right may begin in the gutter" {
  heading = Shape("Item   Unit price", 0)
  expect layout_of("Nut          1.00\nBolt        12.00").cells(heading.words).size == 2
}
