// Tries joining a line with the ones below it, at each distance that could restore the alignment.
import ./costs
import ./layout { Cell, Layout }
import ./shapes { Shape }
import ./tables { Table, max_fragments }
import ./widths { Break, Widths }

// The search keeps this many of the best ways to place each fragment, among this many columns.
const beam_width = 6
const columns_ahead = 12

// What's known about a table.
pub data Evidence { passage: [Shape], found: read Table, pattern: Layout, wraps: Widths }

// Consecutive lines, read as one row.
pub data Row {
  first: Int,
  pieces: List<Shape>,  // its lines, each moved to its place in the row
  breaks: List<Break> = [],
  columns: List<Int?> = [],  // of its cells
  cost: Int = 0,
}

pub fn Row.end(self) -> Int { @first + @pieces.size }
pub fn Row.is_joined(self) -> Bool { @pieces.size > 1 }
pub fn Row.width(self) -> Int { @pieces[@pieces.size - 1].end }

pub fn Row.shape(self) -> Shape {
  var whole = copy @pieces[0]
  for piece in @pieces[1..] { whole.append(piece) }
  whole
}

// Holds, for each line in turn, the rows that could begin there. One of them is the line alone.
pub type Choices = List<List<Row>>

pub fn Evidence.choices(self, start: Int, end: Int) -> Choices {
  List.filled_by(end - start, offset => @rows_from(start + offset, end))
}

// Returns the rows that could begin with line `first` and end before line `limit`.
fn Evidence.rows_from(self, first: Int, limit: Int) -> List<Row> {
  var rows: List<Row> = [Row { first, pieces: [@passage[first]], cost: @cost_alone(first) }]
  var beam = copy rows
  for next in first + 1..min(first + 1 + max_fragments, limit) {
    if beam.is_empty() or not @could_continue(first, next) { break }
    beam = beam.flat_map(row => @extensions(row, @passage[next]))
    beam.sort_by(row => (row.cost, row.width()))
    beam.truncate(beam_width)
    rows.extend(beam)
  }

  rows
}

fn Evidence.cost_alone(self, at: Int) -> Int {
  line = @passage[at]
  if line.words.is_empty() { return 0 }
  cells = @pattern.cells(line.words)
  as_row = costs.row_cost(@pattern, cells, @is_heading(at))
  if line.cell_count() > 1 { return as_row }
  if line.is_rule or line.start >= @pattern.columns[0].end { return 0 }
  as_stray = costs.stray_cost(@pattern, line, @found.first < at < @found.last)
  if fills_columns(cells) { min(as_row, as_stray) } else { as_stray }
}

// A row of long cells has only single spaces, and is told from prose by where those are.
fn fills_columns(cells: [Cell]) -> Bool {
  cells.size > 1 and cells.all(cell => cell.column is not none)
}

fn Evidence.is_heading(self, at: Int) -> Bool {
  at <= @found.first or (at <= @found.last and @passage[@found.first..at].all(is_border))
}

fn is_border(line: Shape) -> Bool { line.is_rule or line.text.size <= 2 }

fn Evidence.could_continue(self, first: Int, next: Int) -> Bool {
  head = @passage[first]
  fragment = @passage[next]
  if @found.is_anchor(next) or head.words.is_empty() or fragment.words.is_empty() { return false }
  if head.is_rule or fragment.is_rule { return head.is_rule and fragment.is_rule }
  if not (@found.first < next < @found.last) and costs.reads_as_prose(fragment) { return false }
  @found.is_anchor(first) or @could_begin_row(head, @passage[first + 1])
}

fn Evidence.could_begin_row(self, head: Shape, fragment: Shape) -> Bool {
  cells = @pattern.cells(head.words)
  if head.cell_count() > 1 {
    return cells[1..].any(cell => {
      cell.column is some(at) and at > 0 and costs.alignment_cost(@pattern.columns[at], cell) <= 1
    })
  }

  if costs.reads_as_prose(head) or cells.any(cell => cell.column is none) { return false }

  // "Total" is all that's left of its line when the wrap comes in the long gap after it.
  cells.size > 2
    or fragment.cell_count() > 1
    or (fragment.words.size == 1 and fragment.words[0].kind is :number)
}

fn Evidence.extensions(self, row: Row, fragment: Shape) -> List<Row> {
  // A fragment can only be indented like its row, or by what's left of the gap before it. Any more
  // was put there by the author, as for the second line of a cell.
  least_gap = if fragment.start > row.pieces[0].start { fragment.start } else { 1 }
  starts = @starts_to_try(row.width(), fragment).filter(start => start >= row.width() + least_gap)
  starts.filter_map(start => @extended(row, fragment.moved_to(start)))
}

// The fragment either goes on with the last cell, or has one of its first cells at a column's edge.
fn Evidence.starts_to_try(self, width: Int, fragment: Shape) -> List<Int> {
  var starts: List<Int> = [width + 1]
  cells = fragment.moved_to(0).cells()
  for column in @pattern.columns[@pattern.first_column_past(width)..].first_items(columns_ahead) {
    for cell in cells.first_items(2) {
      starts.push_unique(column.usual_start - cell.start)
      starts.push_unique(column.usual_end - cell.end)
    }
  }

  starts
}

// Returns none if the piece doesn't fall in the columns.
fn Evidence.extended(self, row: Row, piece: Shape) -> Row? {
  var longer = copy row
  longer.pieces.push(piece)
  longer.breaks.push(@wraps.judge(longer.pieces))
  whole = longer.shape()
  cells = @pattern.cells(whole.words)
  if cells.any(cell => cell.end() > piece.start and cell.column is none) { return none }
  longer.columns = cells.map(cell => cell.column)
  longer.cost = costs.row_cost(@pattern, cells, @is_heading(row.first))
    + longer.breaks.sum(line_break => line_break.cost)
    + longer.pieces[1..].sum(joined => @seam_cost(cells, joined, @is_heading(row.first)))
  longer
}

fn Evidence.seam_cost(self, cells: [Cell], piece: Shape, is_heading: Bool) -> Int {
  word = piece.words[0]
  cell = cells.first_where(each => each.start() < word.start < each.end()) else return 0
  column = cell.column else return 0
  costs.continuation_cost(@pattern.columns[column].contents, word, is_heading)
}
