// Estimates the widths at which a table was wrapped, and judges line breaks by them. A mail program
// only breaks a line where the next word would have passed its width.
import ./shapes { Shape }

// Mail programs wrap at 60 to 80 columns, less the prefix. Half of that is hard to believe.
const narrowest_likely_width = 36

pub data Widths {
  last: Int,  // the narrowest wrap was at least this wide, since it spared a line this long
}

// How well the widths account for a line break.
pub table Break | cost: Int {
  explained     | 0
  possible      | 2
  narrow        | 5
  unexplained   | 7
}

pub fn Widths.new(table_lines: [Shape]) -> Widths {
  var last = 0
  for line in table_lines {
    if line.is_breakable() and line.cell_count() > 1 { last = max(last, line.end) }
  }

  Widths { last }
}

// `pieces` are the lines of a row, each moved to its place. This judges the break before the last.
pub fn Widths.judge(self, pieces: [Shape]) -> Break {
  require pieces.size >= 2

  fragment = pieces[pieces.size - 1]
  reach = fragment.start + fragment.first_word_width()
  if reach <= @last { return :unexplained }
  if reach <= narrowest_likely_width { return :narrow }
  line_start = if pieces.size == 2 { 0 } else { pieces[pieces.size - 2].start }
  if reach - line_start > @last { :explained } else { :possible }
}
