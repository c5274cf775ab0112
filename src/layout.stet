// Learns a table's columns from its rows, and says which column each cell of a line falls in.
import ./shapes { Shape, Span, Word }

pub type Alignment = left | right | unknown

// What the cells of a column hold, below the heading.
pub data Contents {
  cells: Int = 0,
  numbers: Int = 0,
  running_text: Int = 0,  // cells that begin with a plain word in lowercase
  phrases: Int = 0,       // cells of several words
  single_words: Int = 0,  // cells of one word, not counting those that a wrap may have broken
  has_inner_capitals: Bool = false,
  widths: Set<Int> = Set(),
  vocabulary: Set<List<u8>> = Set(),
  notations: Set<List<u8>> = Set(),
}

pub data Column {
  start: Int,
  end: Int,
  usual_start: Int,
  usual_end: Int,
  alignment: Alignment,
  is_border: Bool,
  contents: Contents,
}

pub data Layout { columns: List<Column> }

// The column is none if the cell is outside all of them, or straddles two.
pub data Cell { words: [Word], column: Int? } where words.size > 0

pub fn Cell.start(self) -> Int { @words[0].start }
pub fn Cell.end(self) -> Int { @words[@words.size - 1].end }
pub fn Cell.is_number(self) -> Bool { @words[0].kind is :number }

// What's around the digits tells a date from a price, and both from a count or a code.
pub fn Cell.notation(self) -> List<u8> {
  @words[0].text.filter(byte => not byte.is_digit() and byte != ',')
}

// The first row that isn't a rule is taken to be the heading. `open_ended` has the indexes of the
// rows whose last cells may go on in a fragment.
pub fn Layout.new(rows: [Shape], open_ended: Set<Int> = Set()) -> Layout {
  spans = column_spans(rows)
  heading = rows.find_where(row => not row.is_rule)
  var cells = List.filled(spans.size, List<Cell>()), contents = List.filled(spans.size, Contents {})
  for at, row in rows {
    for words in row.words.chunks_by(word => span_of(spans, word.start)) {
      column = span_of(spans, words[0].start)
      cell = Cell { words, column }
      is_whole = cell.end() < row.end or not open_ended.has(at)
      if at != heading and not row.is_rule { contents[column].add(cell, is_whole) }
      cells[column].push(cell)
    }
  }

  Layout { columns: List.filled_by(spans.size, at => Column(spans[at], cells[at], contents[at])) }
}

fn span_of(spans: [Span], position: Int) -> Int {
  spans.partition_point(span => span.start <= position) - 1
}

// Columns part where no row has ink, provided that some row has a cell on each side. Otherwise it's
// only a space inside a cell, or between a heading on the left and numbers on the right.
fn column_spans(rows: [Shape]) -> List<Span> {
  runs = inked_runs(rows)
  var nearest_cell_end = List.filled(runs.size, 0)
  for row in rows {
    cells = row.cells()
    for at in 1..cells.size {
      edit nearest = nearest_cell_end[span_of(runs, cells[at].start)]
      nearest = max(nearest, cells[at - 1].end)
    }
  }

  var spans = List<Span>()
  for at, run in runs {
    if at == 0 or nearest_cell_end[at] > spans[spans.size - 1].start { spans.push(run) }
    spans[spans.size - 1].end = run.end
  }

  spans
}

fn inked_runs(rows: [Shape]) -> List<Span> {
  words = rows.flat_map(row => row.words.map(word => Span { start: word.start, end: word.end }))
  var runs = List<Span>()
  for word in words.sorted_by(each => each.start) {
    if runs.last() is some(run) and word.start < run.end {
      runs[runs.size - 1].end = max(run.end, word.end)
    } else {
      runs.push(word)
    }
  }

  runs
}

fn Contents.add(edit self, cell: Cell, is_whole: Bool) {
  @cells += 1
  if cell.is_number() { @numbers += 1 }
  if cell.words[0].is_running_text() { @running_text += 1 }
  if cell.words[0].text.any(byte => byte.is_digit()) { @notations.add(cell.notation()) }
  if cell.words.size > 1 {
    @phrases += 1
  } else if is_whole or cell.is_number() {
    @single_words += 1
  }

  if cell.words[1..].any(word => word.kind is :capital) { @has_inner_capitals = true }
  @widths.add(cell.end() - cell.start())
  for word in cell.words { @vocabulary.add(word.text) }
}

fn Column.new(span: Span, cells: [Cell], contents: Contents) -> Column {
  (usual_start, left_votes) = commonest(cells.map(cell => cell.start()).sorted())
  (usual_end, right_votes) = commonest(cells.map(cell => cell.end()).sorted().reversed())
  alignment: Alignment = if left_votes > right_votes {
    :left
  } else if left_votes < right_votes {
    :right
  } else {
    :unknown
  }

  is_border = cells.all(cell => cell.words[0].kind is :bar)
  Column {
    start: span.start,
    end: span.end,
    usual_start,
    usual_end,
    alignment,
    is_border,
    contents,
  }
}

// Returns the value and its count. In a tie, the first one wins.
fn commonest(values: [Int]) -> (Int, Int) {
  var counts = Map<Int, Int>()
  for value in values { counts.increment(value) }
  entries = counts.entry_list()
  winner = entries.max_by(entry => entry.value) else panic("a column comes from at least one cell")
  (winner.key, winner.value)
}

pub fn Layout.end(self) -> Int { @columns[@columns.size - 1].end }
pub fn Layout.last_column_start(self) -> Int { @columns[@columns.size - 1].start }
pub fn Layout.has_borders(self) -> Bool { @columns.any(column => column.is_border) }

pub fn Layout.add_phrases_to_last_column(edit self, count: Int) {
  @columns[@columns.size - 1].contents.phrases += count
}

// The space to leave before a new column.
pub fn Layout.gutter(self) -> Int {
  gutters = List.filled_by(@columns.size - 1, at => @columns[at + 1].start - @columns[at].end)
  if @has_borders() { 1 } else { max(gutters.min() else 2, 2) }
}

// Groups a row's words into cells. A single space parts two cells if a column begins after it.
pub fn Layout.cells(self, words: [Word]) -> List<Cell> {
  var cells = List<Cell>(), from = 0
  for at in 1..=words.size {
    if at == words.size or words[at].opens_cell or @begins_column(words[from..at], words[at]) {
      cells.push(Cell { words: words[from..at], column: @column_holding(words[from..at]) })
      from = at
    }
  }

  cells
}

fn Layout.begins_column(self, cell_so_far: [Word], word: Word) -> Bool {
  at = @first_column_past(word.start)
  column = @columns.get(at) else return false
  @first_column_past(cell_so_far[0].start) < at
    and cell_so_far[cell_so_far.size - 1].end <= column.start
    and ([column.start, column.usual_start].has(word.start) or word.end == column.usual_end)
}

pub fn Layout.first_column_past(self, position: Int) -> Int {
  @columns.partition_point(column => column.end <= position)
}

fn Layout.column_holding(self, words: [Word]) -> Int? {
  end = words[words.size - 1].end
  at = @first_column_past(words[0].start)
  column = try @columns.get(at)
  if end <= column.start or (column.is_border and words[0].kind is not :bar) { return none }
  if @columns.get(at + 1) is some(next) and end > next.start { return none }
  at
}
