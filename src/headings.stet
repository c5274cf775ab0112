// Says whether a table has a heading. That's its top row, horizontal rules aside, if it reads as
// titles. The usual test is `could_be_heading`, and each of the others says why it differs.
import ./evidence { Evidence }
import ./layout { Cell }
import ./lines { Line }
import ./rows { Row }
import ./shapes { Shape, ends_in_mark }

// Titles seldom have a digit, and most rows do.
pub fn could_be_heading(line: Shape) -> Bool { not line.has_digit() }

pub fn has_heading(table_lines: [Shape]) -> Bool {
  table_lines.first_where(line => not line.is_rule) is some(top) and could_be_heading(top)
}

// A row is judged by its first line, since the rest may have been wrongly joined.
pub fn heading_of(reading: [Row]) -> read Row? {
  top = try reading.first_where(row => not row.is_rule())
  if could_be_heading(top.pieces[0]) { top } else { none }
}

// The same question, for one row that isn't in a reading.
pub fn is_heading(evidence: Evidence, row: Row) -> Bool {
  evidence.is_top_row(row.first) and could_be_heading(row.pieces[0])
}

// Stricter, for rule 9. An error message needn't have a digit, but it ends as a sentence does.
pub fn could_head_sentences(line: Shape) -> Bool {
  could_be_heading(line) and not ends_in_mark(line.text)
}

// Looser, for rules 5, 10 and 15, which have to hold under a title such as "Q1" too. It only looks
// at the first word, where a row would have its code or its date.
pub fn could_be_heading_with_digits(line: Shape) -> Bool { not line.has_digit_in_first_word() }

// For rule 10, where the heading says which column is the last. "Q1" can be a title, but a number
// is likelier to be a row's, and a row may stop short of that column.
pub fn could_set_last_column(line: Shape, cells: [Cell]) -> Bool {
  could_be_heading_with_digits(line) and not cells.any(cell => cell.is_number())
}

// For rule 5, where the heading says how many cells a row may have. It holds past replies, so only
// another table's top row replaces it. With no heading above it, even a line of years is one.
pub fn could_set_cell_count(line: Line, is_under_heading: Bool, is_top_row: Bool) -> Bool {
  if is_under_heading and not is_top_row { return false }
  shape = Shape(line.text, 0)
  if shape.is_rule or shape.cell_count() < 2 { return false }
  could_be_heading(shape)
    or (is_top_row and not is_under_heading and could_be_heading_with_digits(shape))
}
