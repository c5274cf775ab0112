// Tries joining a line with the ones below it, at each distance that could restore the alignment.
import ./costs
import ./evidence { Evidence }
import ./fragments
import ./layout { Cell }
import ./remarks { is_set_apart }
import ./rows { Row, end_of, is_fair, is_protected, spares_protected_lines }
import ./shapes { Shape }
import ./table_ends { end_of_rows, has_its_last_cell }
import ./tables { max_fragments }

// The search keeps this many of the best ways to place each fragment, among this many columns.
const beam_width = 6
const columns_ahead = 12

// Holds, for each line in turn, the rows that could begin there. The first is the line alone.
pub type Choices = List<List<Row>>

// Each row begins at its own line, and ends within them all.
pub spec fn are_choices_from(start: Int, choices: Choices) -> Bool {
  every at, rivals in choices {
    every row in rivals {
      row.first == start + at and 1 <= row.pieces.size <= choices.size - at
    }
  }
}

// It costs more than a rival that leaves out its last line.
pub spec fn is_undercut(row: Row, rivals: [Row]) -> Bool {
  rivals.any(rival => rival.pieces.size == row.pieces.size - 1 and rival.cost < row.cost)
}

// A row that takes in a protected line is only offered so that a near miss can be noted.
spec fn may_offer(evidence: Evidence, row: Row, rivals: [Row]) -> Bool {
  spares_protected_lines(evidence.passage, evidence.found, row)
    or (is_protected(evidence.passage, evidence.found, end_of(row) - 1)
      and is_undercut(row, rivals))
}

// Its last line costs nothing alone, so the row can't be in the best reading.
pub spec fn must_lose(choices: Choices, at: Int, row: Row) -> Bool {
  choices.get(at) is some(rivals)
    and is_undercut(row, rivals)
    and choices.get(at + row.pieces.size - 1) is some(next)
    and next.any(alone => alone.pieces.size == 1 and alone.cost == 0)
}

pub fn find_choices(evidence: Evidence, start: Int, end: Int) -> Choices {
  claim result.size == end - start and are_choices_from(start, result)
  claim every rivals in result {
    every row in rivals { is_fair(evidence.passage, row) }
  }

  claim every rivals in result { rivals.size > 0 and rivals[0].pieces.size == 1 }
  claim every at, rivals in result {
    every row in rivals {
      spares_protected_lines(evidence.passage, evidence.found, row) or must_lose(result, at, row)
    }
  }

  List.filled_by(end - start, offset => rows_from(evidence, start + offset, end))
}

// Returns the rows that could begin with line `first` and end before line `limit`.
fn rows_from(evidence: Evidence, first: Int, limit: Int) -> List<Row> {
  claim result.size > 0 and result[0].pieces.size == 1
  claim every row in result {
    row.first == first and end_of(row) <= max(limit, first + 1) and is_fair(evidence.passage, row)
  }

  claim every row in result { may_offer(evidence, row, result) }
  claim if is_protected(evidence.passage, evidence.found, first) { result[0].cost == 0 }

  var rows: List<Row> = [
    Row { first, pieces: [evidence.passage[first]], cost: cost_alone(evidence, first) },
  ]
  var beam = copy rows
  for next in first + 1..min(first + 1 + max_fragments, limit) {
    invariant every row in beam {
      row.first == first and end_of(row) == next and is_fair(evidence.passage, row)
    }

    invariant every row in rows {
      row.first == first and end_of(row) <= max(limit, first + 1) and is_fair(evidence.passage, row)
    }

    invariant every row in beam { rows.has(row) }
    invariant every row in rows { may_offer(evidence, row, rows) }
    invariant every at in first..next - 1 { not is_protected(evidence.passage, evidence.found, at) }

    if beam.is_empty() or not could_continue(evidence, first, next) { break }
    if next > evidence.found.last and has_its_last_cell(evidence, beam[0]) { beam.truncate(1) }
    beam = cheapest(beam.flat_map(row => extensions(evidence, row, evidence.passage[next])))
    rows.extend(beam)
  }

  rows
}

fn cheapest(take rows: List<Row>) -> List<Row> {
  rows.sort_by(row => (row.cost, row.width()))
  rows.truncate(beam_width)
  rows
}

fn cost_alone(evidence: Evidence, at: Int) -> Int {
  line = evidence.passage[at]
  if line.words.is_empty() or stands_alone(evidence, at) { return 0 }
  cells = evidence.pattern.cells(line.words)
  as_row = costs.row_cost(evidence.pattern, cells, evidence.is_top_row(at))
  if line.cell_count() > 1 { return as_row }
  if line.is_rule or line.start >= evidence.pattern.columns[0].end { return 0 }
  as_lone_line = costs.lone_line_cost(evidence.pattern, line, evidence.found.is_between_rows(at))
  if fills_columns(cells) { min(as_row, as_lone_line) } else { as_lone_line }
}

// A row of long cells has only single spaces, and is told from prose by where those are.
fn fills_columns(cells: [Cell]) -> Bool {
  cells.size > 1 and cells.all(cell => cell.column is not none)
}

fn could_continue(evidence: Evidence, first: Int, next: Int) -> Bool {
  head = evidence.passage[first]
  fragment = evidence.passage[next]
  if evidence.found.is_anchor(next) or not fragments.could_follow(head, fragment) { return false }
  if not evidence.found.is_between_rows(next) and costs.is_closing(fragment) { return false }
  if stands_alone(evidence, next - 1) or fragments.is_next_row(evidence.passage, next) {
    return false
  }

  evidence.found.is_anchor(first) or could_begin_row(evidence, first)
}

// Whether the line is a section's label, a remark, or the prose around the table.
fn stands_alone(evidence: Evidence, at: Int) -> Bool {
  if is_set_apart(evidence.passage, evidence.found, at) { return true }
  if evidence.has_labels and costs.could_be_label(evidence.pattern, evidence.passage[at]) {
    return true
  }

  not evidence.found.is_between_rows(at) and costs.reads_as_prose(evidence.passage[at])
}

fn could_begin_row(evidence: Evidence, first: Int) -> Bool {
  head = evidence.passage[first]
  fragment = evidence.passage[first + 1]
  cells = evidence.pattern.cells(head.words)

  // Past the rows, a line that doesn't wholly fit may belong to a neighboring table.
  if not evidence.found.is_between_rows(first) and cells.any(cell => cell.column is none) {
    return false
  }

  if head.cell_count() > 1 {
    return cells[1..].any(cell => {
      cell.column is some(at)
        and at > 0
        and costs.alignment_cost(evidence.pattern.columns[at], cell) <= 1
    })
  }

  if costs.reads_as_prose(head) or cells.any(cell => cell.column is none) { return false }

  if cells.size > 2 { return true }

  // "Total" is all that's left of its line when the wrap comes in the long gap after it.
  first > evidence.found.first
    and head.words[0].kind is :capital | :lowercase
    and fragment.words[0].kind is :number
    and fragment.words.size == fragment.cell_count()
}

spec fn extends(evidence: Evidence, longer: Row, row: Row) -> Bool {
  longer.first == row.first
    and longer.pieces.size == row.pieces.size + 1
    and (row.pieces.size == 0 or longer.pieces[0] == row.pieces[0])
    and (not is_protected(evidence.passage, evidence.found, end_of(row)) or longer.cost > row.cost)
}

fn extensions(evidence: Evidence, row: Row, fragment: Shape) -> List<Row> {
  claim every longer in result { extends(evidence, longer, row) }

  placed = placements(evidence, row, fragment, starts_to_try(evidence, row, fragment))
  var fitting = placed.filter(longer => not longer.overhangs)

  // The width may choose a cell's column, but only alignment chooses its place there. Otherwise a
  // cell would be nudged to the right, just to explain the break.
  fitting.sort_by(longer => (longer.cost - longer.breaks.sum(each => each.cost), longer.cost))
  var best = List<Row>()
  for longer in take fitting {
    if not best.any(kept => kept.columns == longer.columns) { best.push(longer) }
  }

  best
}

fn placements(evidence: Evidence, row: Row, fragment: Shape, starts: [Int]) -> List<Row> {
  from evidence, row, fragment
  claim every longer in result { extends(evidence, longer, row) }

  // A fragment can only be indented like its row, or by what's left of the gap before it. Any more
  // was put there by the author, as for the second line of a cell.
  least_gap = if fragment.start > row.pieces[0].start { fragment.start } else { row.least_gap() }
  possible = starts.filter(start => start >= row.width() + least_gap)
  possible.filter_map(start => extended(evidence, row, fragment.moved_to(start)))
}

// The fragment either goes on with the last cell, or has one of its first cells at a column's edge.
fn starts_to_try(evidence: Evidence, row: Row, fragment: Shape) -> List<Int> {
  width = row.width()
  var starts: List<Int> = [width + row.least_gap()]
  starts.push_unique(width + 1)
  cells = fragment.moved_to(0).cells()
  later_columns = evidence.pattern.columns[evidence.pattern.first_column_past(width)..]
  for column in later_columns.first_items(columns_ahead) {
    for cell in cells.first_items(2) {
      starts.push_unique(column.usual_start - cell.start)
      if not row.pieces[0].is_tabbed() { starts.push_unique(column.usual_end - cell.end) }
    }
  }

  starts
}

// Returns none if the piece straddles columns, falls between them or has nothing to speak for it.
fn extended(evidence: Evidence, row: Row, piece: Shape) -> Row? {
  claim if result is some(made) { extends(evidence, made, row) }

  var longer = copy row
  longer.pieces.push(piece)
  longer.breaks.push(evidence.wraps.judge(longer.pieces))
  whole = longer.shape()
  all_cells = evidence.pattern.cells(whole.words)
  edge = max(evidence.pattern.end(), row.pieces[0].end)
  cells = all_cells[..all_cells.partition_point(cell => cell.start() < edge)]
  longer.overhangs = cells.size < all_cells.size
  if cells.any(cell => cell.end() > piece.start and cell.column is none) { return none }
  if not longer.overhangs and not has_support(evidence, longer, cells) { return none }
  if is_line_of_its_own(evidence, longer, cells) { return none }
  longer.columns = cells.map(cell => cell.column)
  longer.cost = costs.row_cost(evidence.pattern, cells, evidence.is_top_row(row.first))
  for at in 1..longer.pieces.size {
    longer.cost += longer.breaks[at - 1].cost + seam_cost(evidence, longer, at, cells)
    if evidence.found.is_member(row.first + at) {
      longer.cost += costs.row_like_cost(longer.breaks[at - 1])
    }

    if evidence.passage[row.first + at].start > 1 { longer.cost += costs.indented_fragment }
  }

  // Joining such a line must always lose, but it stays a choice so that a near miss is noted.
  if stands_alone(evidence, row.end()) { longer.cost = max(longer.cost, row.cost + 1) }
  longer
}

// The last piece must put a cell under a column, unless it only finishes one that the wrap broke.
fn has_support(evidence: Evidence, row: Row, cells: [Cell]) -> Bool {
  piece = row.pieces[row.pieces.size - 1]
  first_new = cells.find_where(cell => cell.start() >= piece.start)
    else return row.breaks.last() != :unexplained and evidence.passage[row.end() - 1].start <= 1

  for at in max(first_new, 1)..cells.size {
    column = cells[at].column else continue
    is_aligned = costs.alignment_cost(evidence.pattern.columns[column], cells[at]) <= 1
    if is_aligned and column != cells[at - 1].column { return true }
  }

  false
}

// Whether the last piece is a row with only its first cell, or a sentence that would run on from a
// cell. A sentence can still be a cell by itself, and anything can follow a word such as "for".
fn is_line_of_its_own(evidence: Evidence, row: Row, cells: [Cell]) -> Bool {
  line = evidence.passage[row.end() - 1]
  if row.overhangs or line.cell_count() > 1 or evidence.passage[row.end() - 2].ends_with_link() {
    return false
  }

  last = cells.last() else return false
  at = last.column else return false
  runs_on = last.start() < row.pieces[row.pieces.size - 1].start
  contents = evidence.pattern.columns[at].contents

  // Amounts, dates and codes don't run on into what's under the table.
  is_past_value = not evidence.passage[row.end() - 2].may_end_mid_word()
    and row.end() - 1 > evidence.found.last
    and contents.phrases == 0
    and not last.words[0].is_plain()
  (runs_on and (is_past_value or costs.is_whole_sentence(line)))
    or costs.is_bare_row(evidence.pattern, line, at)
}

// The cost of how the row's piece number `at` meets the one before it.
fn seam_cost(evidence: Evidence, row: Row, at: Int, cells: [Cell]) -> Int {
  above = row.pieces[at - 1]
  if above.end == row.pieces[at].start { return 0 }
  previous = above.words[above.words.size - 1]
  word = row.pieces[at].words[0]
  if cells.first_where(cell => cell.start() < word.start < cell.end())?.column is some(column) {
    if costs.ends_address(previous, word) { return costs.misfit }
    return costs.continuation_cost(
      evidence.pattern.columns[column].contents,
      word,
      evidence.is_top_row(row.first),
    )
  }

  filled = cells.first_where(cell => cell.start() == word.start)?.column
  reply_cost = if filled is some(known) and row.breaks[at - 1] is :unexplained {
    costs.reply_cost(evidence.pattern.columns[known].contents, row.pieces[at])
  } else {
    0
  }

  costs.gap_cost(previous, word) + reply_cost
}

// Returns ways to rebuild a row that reach past the known columns.
pub fn sketches_from(evidence: Evidence, first: Int, limit: Int) -> List<Row> {
  var sketches = List<Row>(), beam: List<Row> = [Row { first, pieces: [evidence.passage[first]] }]
  for next in first + 1..min(first + 1 + max_fragments, limit) {
    if not could_continue(evidence, first, next)
        or is_set_apart(evidence.passage, evidence.found, next) {
      break
    }

    beam =
      cheapest(beam.flat_map(row => sketched_extensions(evidence, row, evidence.passage[next])))
    sketches.extend(beam.filter(row => row.overhangs))
  }

  sketches
}

fn sketched_extensions(evidence: Evidence, row: Row, fragment: Shape) -> List<Row> {
  var starts = starts_to_try(evidence, row, fragment)
  starts.push_unique(new_column_start(evidence, row, fragment))
  placements(evidence, row, fragment, starts)
}

fn new_column_start(evidence: Evidence, row: Row, fragment: Shape) -> Int {
  start = max(row.width(), evidence.pattern.end()) + evidence.pattern.gutter()
  own_width = leading_number_width(fragment) else return start

  // Numbers align on the right, so leave room for the widest.
  var widest = own_width
  for at in evidence.found.first..end_of_rows(evidence) {
    if leading_number_width(evidence.passage[at]) is some(width)
        and not evidence.found.is_anchor(at) {
      widest = max(widest, width)
    }
  }

  start + widest - own_width
}

fn leading_number_width(line: Shape) -> Int? {
  word = try line.words.first()
  if word.kind is :number { word.end - word.start } else { none }
}
