// Guesses where a table's last row ends, and the text under it begins.
import ./costs
import ./evidence { Evidence }
import ./rows { Row }

// A line under the table is compared with this many of its rows.
const rows_compared = 12

// Whether the row's fragments have given it its last cell, so that the line under it mustn't push
// them aside. If a line below ends as the rows do, it takes more to be sure.
pub fn has_its_last_cell(evidence: Evidence, row: Row) -> Bool {
  last_column = evidence.pattern.columns.size - 1
  if not row.is_joined() or row.columns.last() != last_column { return false }
  if every at in row.end()..evidence.found.end { not ends_like_a_row(evidence, at) } { return true }
  whole = row.shape()
  cells = evidence.pattern.cells(whole.words)
  added = cells[cells.partition_point(cell => cell.start() < row.pieces[0].end) - 1..]
  added[0].column == last_column - (added.size - 1)
    and costs.is_like_others(evidence.pattern.columns[last_column].contents, added[added.size - 1])
}

// Whether the line is a rule, or has several cells, or one like the last of some earlier row.
pub fn ends_like_a_row(evidence: Evidence, at: Int) -> Bool {
  line = evidence.passage[at]
  line.is_rule
    or line.cell_count() > 1
    or evidence.found.anchors[1..].last_items(rows_compared).any(next_row => {
      above = evidence.passage[next_row - 1].words
      above.find_last_where(word => word.opens_cell) is some(start)
        and costs.could_share_column(above[start..], line.words)
    })
}

// Leaves out the lines under the last row's first fragment, unless they end as the rows do.
pub fn end_of_rows(evidence: Evidence) -> Int {
  var end = evidence.found.end
  while end > evidence.found.last + 2 and not ends_like_a_row(evidence, end - 1) { end -= 1 }
  end
}
