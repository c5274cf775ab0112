// Finds the rows that a person should check, in a table that's read as wrapped.
import ./costs
import ./doubts { Doubt, Reason }
import ./headings { has_heading, is_heading }
import ./layout { Cell, Layout }
import ./lines { Line, is_stray }
import ./readings
import ./rows { Choices, Evidence, Row }
import ./seams { may_break_in_word, suspect_cut }
import ./shapes { Word }

// A rival reading that costs at most this much more is a real possibility.
const close_call = 2

// A line that costs this much by itself is neither a row nor a label.
const out_of_place = 7

pub fn doubts_about(
  source: [Line],
  evidence: Evidence,
  choices: Choices,
  reading: [Row],
) -> List<Doubt> {
  var doubts = doubts_about_rows(source, evidence, choices, reading)
  joined = reading.filter(row => row.is_joined())
  if evidence.is_guessed and joined.first() is some(top) and joined.last() is some(bottom) {
    doubts.push(Doubt { first: top.first, end: bottom.end(), reason: :no_intact_row })
  }

  doubts
}

fn doubts_about_rows(
  source: [Line],
  evidence: Evidence,
  choices: Choices,
  reading: [Row],
) -> List<Doubt> {
  start = evidence.found.start
  margins = readings.margins(choices)
  was_wrapped = shows_wrapping(evidence, reading)
  endings = intact_endings(evidence, reading)
  could_be_intact = could_be_labeled(evidence, reading)
  is_wrap_sure = has_sure_wrap(reading)
  suspected_cut = suspect_cut(source, evidence, reading)
  lacks_titles = evidence.is_guessed and not has_heading(evidence.passage[evidence.found.first..])
  reading.filter_map(chosen => {
    at = chosen.first - start

    // Refusing strays keeps just a row's pieces, so its breaks and its cost come from the choices.
    row = choices[at].first_where(rival => rival.pieces == chosen.pieces)
      else panic("a row's first pieces are a choice too")
    reason = if row.is_joined() {
      could_be_shorter = could_be_intact
        or could_end_sooner(evidence.pattern, endings, row, is_wrap_sure)
        or ends_oddly(evidence, row)
        or may_take_row(evidence, row)
      doubt_of_join(row, choices[at], margins[at + 1..row.end() - start], could_be_shorter)
        else if may_break_in_word(evidence.passage, row, suspected_cut) {
          Reason.maybe_mid_word
        } else {
          doubt_of_phrase(evidence, row, lacks_titles)
        }
    } else {
      is_inside = evidence.found.first < row.first <= evidence.found.last + 1
      doubt_of_line(
        row,
        margins[at],
        was_wrapped and is_inside and not evidence.found.is_anchor(row.first),
        is_stray(source, row.first),
      )
    }

    Doubt { first: row.first, end: row.end(), reason: try reason }
  })
}

// A table may be too badly broken for any join, and then many of its lines are out of place.
fn shows_wrapping(evidence: Evidence, reading: [Row]) -> Bool {
  found = evidence.found
  strays = reading.count(row => {
    row.cost >= out_of_place and found.is_between_rows(row.first) and not found.is_anchor(row.first)
  })

  reading.any(row => row.is_joined()) or strays * 3 >= found.anchors.size
}

fn is_close(margin: Int?) -> Bool { margin is some(size) and size <= close_call }

fn doubt_of_join(row: Row, rivals: [Row], margins: [Int?], could_be_shorter: Bool) -> Reason? {
  is_ambiguous = rivals.any(rival => {
    rival.end() == row.end() and rival.columns != row.columns and rival.cost < row.cost + close_call
  })

  if is_ambiguous { return :maybe_other_column }
  if row.breaks.has(:unexplained) { return :unexplained_break }
  if margins.any(is_close) or could_be_shorter { :maybe_separate } else { none }
}

// A word that was made a cell could as well be the rest of the words before it, unless it suits
// its column. In lowercase, that takes a title too, if only fragments show the column.
fn doubt_of_phrase(evidence: Evidence, row: Row, lacks_titles: Bool) -> Reason? {
  if is_heading(evidence, row) { return none }
  pattern = evidence.pattern
  for at in 1..row.pieces.size {
    piece = row.pieces[at]
    word = piece.words[0]
    follows_words =
      row.pieces[at - 1].words.last() is some(last) and last.text.any(byte => byte.is_letter())
    if not word.is_plain() or not follows_words or piece.start < row.pieces[at - 1].end + 2 {
      continue
    }

    contents = pattern.columns.get(pattern.first_column_past(piece.start))?.contents else continue
    is_odd = if word.is_running_text() {
      lacks_titles or contents.running_text < contents.cells
    } else {
      contents.numbers * 2 > contents.cells
    }

    if is_odd { return :maybe_other_column }
  }

  none
}

// Whether the row is whole without its last pieces, which could as well be a label or a sentence.
// The costs can't tell, since any two such lines seem to confirm a wrap width.
fn could_end_sooner(pattern: Layout, endings: Set<List<u8>>, row: Row, is_wrap_sure: Bool) -> Bool {
  whole = row.shape()
  cells = pattern.cells(whole.words)
  last = cells[cells.size - 1]
  row.pieces[1..].any(piece => {
    earlier = last.words[..last.words.partition_point(word => word.start < piece.start)]
    goes_on = is_wrap_sure and piece.words[0].is_running_text() and not endings.has(phrase(earlier))
    not earlier.is_empty() and not piece.is_rule and not goes_on
  })
}

// A line under the table can pass for a cell that the last row left empty.
fn ends_oddly(evidence: Evidence, row: Row) -> Bool {
  [.., above, piece] = row.pieces else return false
  row.end() - 1 > evidence.found.last
    and piece.start > above.end + 1
    and not evidence.ends_like_a_row(row.end() - 1)
}

// Whether some piece could be a row with empty cells. It has a digit under a heading, or a code
// like the first column's. Or it lines up as the rows do, and has such a date or follows their
// overflow.
fn may_take_row(evidence: Evidence, row: Row) -> Bool {
  is_in_heading = is_heading(evidence, row)
  any at in row.first + 1..row.end() {
    line = evidence.passage[at]
    first = Cell { words: line.words[..1], column: none }
    has_key = costs.could_be_key(evidence.pattern, first)
    is_under_overflow = at > row.first + 1 and evidence.passage[at - 1].cell_count() > 1
    (is_in_heading and line.has_digit())
      or (has_key and not first.is_number())
      or (evidence.found.is_member(at) and (has_key or is_under_overflow))
  }
}

// Labels can also pass for a last column that no intact row has. They're few, or never repeat.
fn could_be_labeled(evidence: Evidence, reading: [Row]) -> Bool {
  if not evidence.is_guessed { return false }
  fragments = reading.flat_map(row => copy row.pieces[1..])
  distinct = Set.of(fragments.map(fragment => copy fragment.text))
  fragments.all(fragment => fragment.cell_count() == 1)
    and (fragments.size <= 3 or distinct.size == fragments.size)
    and reading.any(row => is_intact(evidence, row))
}

// Whether some fragment can't be a label, whatever its case: it adds a cell, is tied to the line
// above by a word such as "for", or has a twin.
fn has_sure_wrap(reading: [Row]) -> Bool {
  var seen = Set<List<u8>>()
  for row in reading {
    if row.is_joined() and row.shape().cell_count() > row.pieces[0].cell_count() { return true }
    for at in 1..row.pieces.size {
      piece = row.pieces[at]
      is_tied = piece.begins_phrase() or row.pieces[at - 1].ends_with_link()
      if is_tied or seen.has(piece.text) { return true }
      seen.add(piece.text)
    }
  }

  false
}

fn is_intact(evidence: Evidence, row: Row) -> Bool {
  not row.is_joined() and not row.is_rule() and evidence.found.is_anchor(row.first)
}

// The last cells of the rows that needed no repair.
fn intact_endings(evidence: Evidence, reading: [Row]) -> Set<List<u8>> {
  var endings = Set<List<u8>>()
  for row in reading {
    if not is_intact(evidence, row) { continue }
    cells = evidence.pattern.cells(row.pieces[0].words)
    endings.add(phrase(cells[cells.size - 1].words))
  }

  endings
}

fn phrase(words: [Word]) -> List<u8> { words.flat_map(word => copy word.text) }

fn doubt_of_line(row: Row, margin: Int?, is_among_fragments: Bool, lacks_marks: Bool) -> Reason? {
  if is_close(margin) { return :maybe_fragment }
  if not is_among_fragments or row.cost < out_of_place { return none }

  // A stray may have been refused, however well it fitted.
  if lacks_marks and margin is not none { :maybe_fragment } else { :fits_nowhere }
}
