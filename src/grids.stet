// Judges a whole table, once its rows have been put together.
import ./headings { could_be_heading }
import ./layout { Cell, Layout }
import ./shapes { Shape }

// Whether each cell is lined up in a column of its own, and any heading has a title over each.
pub fn is_grid(rows: [Shape]) -> Bool {
  written = rows.filter(row => not row.is_rule)
  top = written.first() else return false
  pattern = Layout(written)
  titles = pattern.cells(top.words)
  if could_be_heading(top) and titles.count(title => title.column != 0) < pattern.columns.size - 1 {
    return false
  }

  written.all(row => has_own_columns(pattern.cells(row.words)))
    and written[1..].all(row => pattern.cells(row.words).all(cell => is_lined_up(pattern, cell)))
}

fn has_own_columns(cells: [Cell]) -> Bool {
  cells.all(cell => cell.column is not none) and every at in 1..cells.size {
    cells[at].column != cells[at - 1].column and are_apart(cells[at - 1], cells[at])
  }
}

fn are_apart(left: Cell, right: Cell) -> Bool {
  right.words[0].opens_cell or right.start() - left.end() >= 2
}

pub fn is_lined_up(pattern: Layout, cell: Cell) -> Bool {
  column = pattern.columns[cell.column else return false]
  match column.alignment {
    :left => cell.start() == column.usual_start
    :right => cell.end() == column.usual_end
    :unknown => cell.start() == column.usual_start or cell.end() == column.usual_end
  }
}
