test "a title with a digit only passes the looser tests" {
  line = Shape(each("Region  Q1  Q2", "Region  2025  2026"), 0)
  expect not could_be_heading(line) and could_be_heading_with_digits(line)
  expect not could_be_heading_with_digits(Shape("A1001  Cogs  Open", 0))
}

test "a message with no digit is no heading over other sentences" {
  line = Shape("billing  The disk is full.", 0)
  expect could_be_heading(line) and not could_head_sentences(line)
  expect could_head_sentences(Shape("Module  Message", 0))
}

fn sets_last_column(text: Str) -> Bool {
  line = Shape(text, 0)
  could_set_last_column(line, layout.Layout([line]).cells(line.words))
}

test "a number keeps a row from setting the last column, and a code doesn't" {
  expect sets_last_column("Region  Q1  Q2") and not sets_last_column("Region  2025  2026")
}

test "a line of years sets the count of cells only as a top row with no heading above it" {
  years = Line("Region  2025  2026")
  is_under_heading = each(false, true)
  is_top_row = each(false, true)
  expect could_set_cell_count(years, is_under_heading, is_top_row)
    == (is_top_row and not is_under_heading)
}
