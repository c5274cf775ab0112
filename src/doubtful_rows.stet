// Finds the rows that a person should check, in a table that's read as wrapped.
import ./costs
import ./doubts { Doubt, Reason }
import ./evidence { Evidence }
import ./headings { has_heading, is_heading }
import ./layout { Cell, Layout }
import ./lines { Line, is_stray }
import ./readings
import ./rows { Row }
import ./seams { SuspectedCut, may_break_in_word, suspect_cut }
import ./search { Choices }
import ./shapes { Word }
import ./table_ends { ends_like_a_row }
import ./tables { Table }

// A rival reading that costs at most this much more is a real possibility.
const close_call = 2

// A line that costs this much by itself is neither a row nor a label.
const out_of_place = 7

pub fn doubts_about(
  source: [Line],
  evidence: Evidence,
  choices: Choices,
  reading: [Row],
) -> List<Doubt> {
  var doubts = doubts_about_rows(source, evidence, choices, reading)
  joined = reading.filter(row => row.is_joined())
  if evidence.is_guessed and joined.first() is some(top) and joined.last() is some(bottom) {
    doubts.push(Doubt { first: top.first, end: bottom.end(), reason: :no_intact_row })
  }

  doubts
}

fn doubts_about_rows(
  source: [Line],
  evidence: Evidence,
  choices: Choices,
  reading: [Row],
) -> List<Doubt> {
  facts = TableFacts(source, evidence, reading)
  margins = readings.margins(choices)
  reading.filter_map(chosen => {
    at = chosen.first - evidence.found.start

    // Refusing strays keeps just a row's pieces, so its breaks and its cost come from the choices.
    row = choices[at].first_where(rival => rival.pieces == chosen.pieces)
      else panic("a row's first pieces are a choice too")
    reason = if row.is_joined() {
      why_doubt_join(evidence, facts, row, choices[at], margins[at + 1..at + row.pieces.size])
    } else {
      why_doubt_lone_line(source, evidence.found, facts, row, margins[at])
    }

    Doubt { first: row.first, end: row.end(), reason: try reason }
  })
}

// What the whole table says about each of its rows.
data TableFacts {
  was_wrapped: Bool,
  has_sure_wrap: Bool,  // whether some piece can't be a label
  could_be_labeled: Bool,  // whether all the pieces could be labels
  lacks_titles: Bool,  // whether only fragments show the last columns, with no heading over them
  endings: Set<List<u8>>,  // the last cells of the rows that needed no repair
  suspected_cut: SuspectedCut?,
}

fn TableFacts.new(source: [Line], evidence: Evidence, reading: [Row]) -> TableFacts {
  TableFacts {
    was_wrapped: shows_wrapping(evidence, reading),
    has_sure_wrap: has_sure_wrap(reading),
    could_be_labeled: could_be_labeled(evidence, reading),
    lacks_titles: evidence.is_guessed and not has_heading(evidence.passage[evidence.found.first..]),
    endings: intact_endings(evidence, reading),
    suspected_cut: suspect_cut(source, evidence, reading),
  }
}

// A row gets just one of these notes, so their order picks its wording, but not whether it's named.
fn why_doubt_join(
  evidence: Evidence,
  facts: TableFacts,
  row: Row,
  rivals: [Row],
  margins: [Int?],
) -> Reason? {
  // What the search itself found comes first, since it tells the reader most about what to check.
  if fits_other_columns(row, rivals) { return :maybe_other_column }
  if row.breaks.has(:unexplained) { return :unexplained_break }

  // Next is whether the lines belong together at all.
  if margins.any(is_close) or could_be_shorter(evidence, facts, row) { return :maybe_separate }

  // Only if they do does it matter how they meet.
  if may_break_in_word(evidence.passage, row, facts.suspected_cut) { return :maybe_mid_word }
  if may_split_phrase(evidence, row, facts.lacks_titles) { return :maybe_other_column }
  none
}

fn why_doubt_lone_line(
  source: [Line],
  found: Table,
  facts: TableFacts,
  row: Row,
  margin: Int?,
) -> Reason? {
  if is_close(margin) { return :maybe_fragment }
  could_be_piece = found.first < row.first <= found.last + 1 and not found.is_anchor(row.first)
  if not facts.was_wrapped or not could_be_piece or row.cost < out_of_place { return none }

  // A stray may have been refused, however well it fitted.
  if is_stray(source, row.first) and margin is not none { :maybe_fragment } else { :fits_nowhere }
}

fn is_close(margin: Int?) -> Bool { margin is some(size) and size <= close_call }

// Whether the same lines make nearly as good a row with some cell under another column.
fn fits_other_columns(row: Row, rivals: [Row]) -> Bool {
  rivals.any(rival => {
    rival.end() == row.end() and rival.columns != row.columns and rival.cost < row.cost + close_call
  })
}

// Whether some piece could be a line of its own, for a reason that the costs don't weigh.
fn could_be_shorter(evidence: Evidence, facts: TableFacts, row: Row) -> Bool {
  facts.could_be_labeled
    or could_end_sooner(evidence.pattern, facts, row)
    or ends_oddly(evidence, row)
    or may_take_row(evidence, row)
}

// Whether the row is whole without its last pieces, which could as well be a label or a sentence.
// The costs can't tell, since any two such lines seem to confirm a wrap width.
fn could_end_sooner(pattern: Layout, facts: TableFacts, row: Row) -> Bool {
  whole = row.shape()
  cells = pattern.cells(whole.words)
  last = cells[cells.size - 1]
  row.pieces[1..].any(piece => {
    earlier = last.words[..last.words.partition_point(word => word.start < piece.start)]
    goes_on = facts.has_sure_wrap
      and piece.words[0].is_running_text()
      and not facts.endings.has(phrase(earlier))
    not earlier.is_empty() and not piece.is_rule and not goes_on
  })
}

// A line under the table can pass for a cell that the last row left empty.
fn ends_oddly(evidence: Evidence, row: Row) -> Bool {
  [.., above, piece] = row.pieces else return false
  row.end() - 1 > evidence.found.last
    and piece.start > above.end + 1
    and not ends_like_a_row(evidence, row.end() - 1)
}

// Whether some piece could be a row with empty cells. It has a digit under a heading, or a code
// like the first column's. Or it lines up as the rows do, and has such a date or follows their
// overflow.
fn may_take_row(evidence: Evidence, row: Row) -> Bool {
  is_in_heading = is_heading(evidence, row)
  any at in row.first + 1..row.end() {
    line = evidence.passage[at]
    first = Cell { words: line.words[..1], column: none }
    has_key = costs.could_be_key(evidence.pattern, first)
    is_under_overflow = at > row.first + 1 and evidence.passage[at - 1].cell_count() > 1
    (is_in_heading and line.has_digit())
      or (has_key and not first.is_number())
      or (evidence.found.is_member(at) and (has_key or is_under_overflow))
  }
}

// A word that was made a cell could as well be the rest of the words before it, unless it suits
// its column. In lowercase, that takes a title too, if only fragments show the column.
fn may_split_phrase(evidence: Evidence, row: Row, lacks_titles: Bool) -> Bool {
  if is_heading(evidence, row) { return false }
  pattern = evidence.pattern
  for at in 1..row.pieces.size {
    piece = row.pieces[at]
    word = piece.words[0]
    follows_words =
      row.pieces[at - 1].words.last() is some(last) and last.text.any(byte => byte.is_letter())
    if not word.is_plain() or not follows_words or piece.start < row.pieces[at - 1].end + 2 {
      continue
    }

    contents = pattern.columns.get(pattern.first_column_past(piece.start))?.contents else continue
    is_odd = if word.is_running_text() {
      lacks_titles or contents.running_text < contents.cells
    } else {
      contents.numbers * 2 > contents.cells
    }

    if is_odd { return true }
  }

  false
}

// A table may be too badly broken for any join, and then many of its lines are out of place.
fn shows_wrapping(evidence: Evidence, reading: [Row]) -> Bool {
  found = evidence.found
  misfits = reading.count(row => {
    row.cost >= out_of_place and found.is_between_rows(row.first) and not found.is_anchor(row.first)
  })

  reading.any(row => row.is_joined()) or misfits * 3 >= found.anchors.size
}

// Labels can also pass for a last column that no intact row has. They're few, or never repeat.
fn could_be_labeled(evidence: Evidence, reading: [Row]) -> Bool {
  if not evidence.is_guessed { return false }
  fragments = reading.flat_map(row => copy row.pieces[1..])
  distinct = Set.of(fragments.map(fragment => copy fragment.text))
  fragments.all(fragment => fragment.cell_count() == 1)
    and (fragments.size <= 3 or distinct.size == fragments.size)
    and reading.any(row => is_intact(evidence, row))
}

// Whether some fragment can't be a label, whatever its case: it adds a cell, is tied to the line
// above by a word such as "for", or has a twin.
fn has_sure_wrap(reading: [Row]) -> Bool {
  var seen = Set<List<u8>>()
  for row in reading {
    if row.is_joined() and row.shape().cell_count() > row.pieces[0].cell_count() { return true }
    for at in 1..row.pieces.size {
      piece = row.pieces[at]
      is_tied = piece.begins_phrase() or row.pieces[at - 1].ends_with_link()
      if is_tied or seen.has(piece.text) { return true }
      seen.add(piece.text)
    }
  }

  false
}

fn is_intact(evidence: Evidence, row: Row) -> Bool {
  not row.is_joined() and not row.is_rule() and evidence.found.is_anchor(row.first)
}

fn intact_endings(evidence: Evidence, reading: [Row]) -> Set<List<u8>> {
  var endings = Set<List<u8>>()
  for row in reading {
    if not is_intact(evidence, row) { continue }
    cells = evidence.pattern.cells(row.pieces[0].words)
    endings.add(phrase(cells[cells.size - 1].words))
  }

  endings
}

fn phrase(words: [Word]) -> List<u8> { words.flat_map(word => copy word.text) }
