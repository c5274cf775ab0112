// A stray can look just like an inline reply. A table is read as if its strays had their marks, and
// only then are some of those joins refused. A search that knew the refusals would get around them,
// as by making a new column of the words that only lengthen the last one.
import ./evidence { Evidence }
import ./headings { could_set_last_column }
import ./layout { Layout }
import ./lines { Line, is_stray, lacks_marks }
import ./rows { Row, covers, end_of }
import ./rules { is_fair_reading, takes_only_plausible_strays, takes_strays_while_unfinished }
import ./shapes { Shape }

pub fn without_refused_strays(
  source: [Line],
  evidence: Evidence,
  take reading: List<Row>,
) -> List<Row> {
  proved require is_fair_reading(evidence.passage, evidence.found, reading)
  claim is_fair_reading(evidence.passage, evidence.found, result)
  claim rules.heeds_refusals(source, evidence, result)

  if not reading.any(row => touches_stray(source, row)) { return reading }
  passage = evidence.passage

  // Under a row that's quoted once, ">500ms" isn't even a stray.
  is_spaced =
    evidence.found.anchors.all(at => is_stray(source, at) or source[at].has_space_after_marks())
  plausible = shortened(
    evidence,
    reading,
    reading.map(row => plausible_pieces(source, passage, row, is_spaced)),
  )
  finish = find_finish(source, evidence, plausible)
  allowed = shortened(evidence, plausible, plausible.map(row => needed_pieces(source, row, finish)))
  prove every row in allowed { takes_only_plausible_strays(source, passage, row) }
  prove every row in allowed { takes_strays_while_unfinished(source, evidence.pattern, row) }
  if allowed.count(row => takes_stray(source, row)) >= 2 { return allowed }
  shortened(evidence, reading, reading.map(row => pieces_before_stray(source, row)))
}

fn takes_stray(source: [Line], row: Row) -> Bool {
  claim result == rules.takes_stray(source, row)

  any at in row.first + 1..row.end() { is_stray(source, at) }
}

fn touches_stray(source: [Line], row: Row) -> Bool {
  takes_stray(source, row) or (row.is_joined() and is_stray(source, row.first))
}

// How many of the row's pieces come before one that's refused for how it looks.
fn plausible_pieces(source: [Line], passage: [Shape], row: Row, is_spaced: Bool) -> Int {
  require row.pieces.size > 0
  claim 1 <= result <= row.pieces.size
  claim takes_only_plausible_strays(source, passage, Row { ..row, pieces: row.pieces[..result] })

  if is_stray(source, row.first) { return 1 }
  for piece in 1..row.pieces.size {
    at = row.first + piece
    has_sign = may_begin_with_sign(source[row.first], source[at])
    if has_sign and is_spaced { return piece }
    if is_stray(source, at) and (has_sign or passage[at].is_remark) { return piece }
  }

  row.pieces.size
}

// Whether the line's last `>` could mean "more than".
fn may_begin_with_sign(row: Line, line: Line) -> Bool {
  line.depth() > 0 and row.has_space_after_marks() and not line.has_space_after_marks()
}

// How many of the row's pieces come before a stray that it's finished without.
fn needed_pieces(source: [Line], row: Row, finish: Finish) -> Int {
  require row.pieces.size > 0
  claim 1 <= result <= row.pieces.size
  claim every piece in 1..result {
    if lacks_marks(source, row.first + piece) { row.pieces[piece - 1].end <= finish.start }
  }

  for piece in 1..row.pieces.size {
    if is_stray(source, row.first + piece) and finish.is_reached_by(row.pieces[..piece]) {
      return piece
    }
  }

  row.pieces.size
}

fn pieces_before_stray(source: [Line], row: Row) -> Int {
  require row.pieces.size > 0
  claim 1 <= result <= row.pieces.size
  claim result == 1 or every at in row.first..row.first + result { not lacks_marks(source, at) }

  for piece in 0..row.pieces.size {
    if is_stray(source, row.first + piece) { return max(piece, 1) }
  }

  row.pieces.size
}

// Each row keeps as many pieces as `sizes` says, and its other lines become rows by themselves.
pub fn shortened(evidence: Evidence, reading: [Row], sizes: [Int]) -> List<Row> {
  from evidence, reading
  proved require is_fair_reading(evidence.passage, evidence.found, reading)
  proved require sizes.size == reading.size
  proved require every position, row in reading { 1 <= sizes[position] <= row.pieces.size }
  claim is_fair_reading(evidence.passage, evidence.found, result)
  claim every row in result { is_shortened(row, reading, sizes) }

  var shorter = List<Row>()
  for position, row in reading {
    invariant covers(
      shorter,
      reading[0].first,
      if position == 0 { reading[0].first } else { end_of(reading[position - 1]) },
    )
    invariant every done in shorter {
      rows.is_fair(evidence.passage, done)
        and rows.spares_protected_lines(evidence.passage, evidence.found, done)
    }

    shorter.append(split_row(evidence.passage, row, sizes[position]))
  }

  shorter
}

spec fn is_shortened(row: Row, reading: [Row], sizes: [Int]) -> Bool {
  row.pieces.size == 1 or any position, whole in reading {
    row.first == whole.first
      and sizes.get(position) == row.pieces.size
      and row.pieces == whole.pieces.first_items(row.pieces.size)
  }
}

fn split_row(passage: [Shape], row: Row, size: Int) -> List<Row> {
  from passage, row
  proved require 1 <= size <= row.pieces.size and rows.is_fair(passage, row)
  claim result.size > 0 and covers(result, row.first, end_of(row))
  claim every each in result {
    rows.is_fair(passage, each)
      and (each.pieces.size == 1 or (each.first == row.first and each.pieces == row.pieces[..size]))
  }

  var parts: List<Row> = [Row { first: row.first, pieces: row.pieces[..size] }]
  for at in row.first + size..row.end() { parts.push(Row { first: at, pieces: [passage[at]] }) }

  parts
}

// Where a table's rows are finished.
data Finish {
  start: Int,            // of the closing border, or else of the last column
  borders: Int? = none,  // how many a row has with the closing one, however narrow its cells are
}

fn Finish.is_reached_by(self, pieces: [Shape]) -> Bool {
  pieces[pieces.size - 1].end > @start
    or (@borders is some(all_borders) and count_borders(pieces) >= all_borders)
}

fn count_borders(pieces: [Shape]) -> Int {
  pieces.sum(piece => piece.words.count(word => word.kind is :bar))
}

fn find_finish(source: [Line], evidence: Evidence, reading: [Row]) -> Finish {
  claim any column in evidence.pattern.columns { column.start == result.start }

  own = reading.filter(
    row => evidence.found.is_member(row.first) and not is_stray(source, row.first)
  )
  pattern = evidence.pattern
  if closing_border(pattern, own) is some(start) {
    return Finish { start, borders: own.map(row => count_borders(row.pieces)).max() }
  }

  Finish { start: last_title_start(pattern, own) else pattern.last_column_start() }
}

// Replies can pass for a column beyond the closing border, but no line runs on into that.
fn closing_border(pattern: Layout, table_rows: [Row]) -> Int? {
  border = try pattern.columns.last_where(column => column.is_border)
  if border.end == pattern.end() { return border.start }
  is_crossed = table_rows.any(row => {
    row.pieces.any(piece => piece.start <= border.start and border.end < piece.end)
  })

  if pattern.columns[0].is_border and not is_crossed { border.start } else { none }
}

// Where the column of the heading's last title starts, or none if there's no heading.
fn last_title_start(pattern: Layout, table_rows: [Row]) -> Int? {
  top = try table_rows.first_where(row => not row.is_rule())
  heading = top.shape()
  cells = pattern.cells(heading.words)
  if not could_set_last_column(heading, cells) { return none }
  pattern.columns.get(pattern.first_column_past(cells[cells.size - 1].start()))?.start
}
