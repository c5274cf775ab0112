// Says when a row is named because one of its breaks may have been inside a word:
// - In a table that's taken for cut, `doubts_about_cut_rows` decides.
// - In a table that's read as wrapped, `may_break_in_word` does.
// - Once all the joins are made, `doubts_about_run_words` adds any row that rule 5 still asks for.
import ./doubts { Doubt }
import ./evidence { Evidence }
import ./lines { Line }
import ./rewrite { Edit, Gap, end_of_row }
import ./rows { Row }
import ./rules { names_join }
import ./shapes { Shape }

fn mid_word_doubt(first: Int, end: Int) -> Doubt { Doubt { first, end, reason: :maybe_mid_word } }

// Names every joined row of a cut that isn't sure.
pub fn doubts_about_cut_rows(passage: [Shape], reading: [Row], is_sure: Bool) -> List<Doubt> {
  cut_rows = reading.filter(row => row.is_joined())

  // Where prefixes differ, a fragment's first space could as well be the one between two words.
  is_mixed = reading.any(row => not passage[row.first].has_spaced_prefix)
  doubtful = cut_rows.filter(row => {
    not is_sure
      or (is_mixed and passage[row.first + 1..row.end()].any(line => line.has_spaced_prefix))
  })

  doubtful.map(row => mid_word_doubt(row.first, row.end()))
}

// A cut that a table may have had, though it's read as wrapped.
pub data SuspectedCut {
  width: Int,
  indents_a_piece: Bool,  // which a wrap doesn't do
}

pub fn suspect_cut(source: [Line], evidence: Evidence, reading: [Row]) -> SuspectedCut? {
  if not could_be_cut(source, evidence, reading) { return none }
  indents_a_piece =
    reading.any(row => row.is_joined() and evidence.passage[row.first + 1].start > 0)
  SuspectedCut { width: evidence.wraps.last, indents_a_piece }
}

// A wrap moves a whole word down, so one that belongs before the width shows that nothing was cut.
// After a hyphen, its place is only a guess.
fn could_be_cut(source: [Line], evidence: Evidence, reading: [Row]) -> Bool {
  may_be_trimmed = has_half_word(reading, evidence.wraps.last)
  reading.all(row => {
    [head, fragment, ..] = row.pieces else return true

    // A cut would have kept the space before a whole word, unless that was left at a line's end.
    has_space = (may_be_trimmed and head.end < evidence.wraps.last)
      or source[row.first].trailer.starts_with(" ")
      or evidence.passage[row.first + 1].start > 0
    if fragment.begins_phrase() and not has_space { return false }
    fragment.start >= evidence.wraps.last or head.may_end_mid_word()
  })
}

// Whether some row breaks at the width, after a word that the table has nowhere else.
fn has_half_word(reading: [Row], width: Int) -> Bool {
  last_words = reading.filter_map(row => {
    if row.is_joined() and row.pieces[0].end == width { row.pieces[0].words.last() } else { none }
  })

  if last_words.is_empty() { return false }
  others = reading.flat_map(row => row.shape().words.filter(word => word.end != width))
  vocabulary = Set.of(others.map(word => copy word.text))
  last_words.any(word => not vocabulary.has(word.text))
}

pub fn may_break_in_word(passage: [Shape], row: Row, suspected: SuspectedCut?) -> Bool {
  has_unclear_space(row, suspected?.width)
    or (suspected is some(cut) and may_make_cells_of_halves(passage, row, cut))
}

// Nothing shows whether there was a space after a hyphen, or at the width of a cut.
fn has_unclear_space(row: Row, cut_width: Int?) -> Bool {
  for at in 1..row.pieces.size {
    above = row.pieces[at - 1]
    piece = row.pieces[at]
    if piece.is_rule or piece.start > above.end + 1 { continue }
    if above.words.last()?.kind == :bar or piece.words[0].kind is :bar { continue }
    if above.may_end_mid_word() or (above.end == cut_width and not piece.begins_phrase()) {
      return true
    }
  }

  false
}

// Where the cut indents some pieces, one that it doesn't could be the rest of the word at the
// width, even if it was made a cell.
fn may_make_cells_of_halves(passage: [Shape], row: Row, cut: SuspectedCut) -> Bool {
  fragment = passage[row.first + 1]
  cut.indents_a_piece
    and row.pieces[0].end == cut.width
    and fragment.start == 0
    and fragment.words[0].is_running_text()
}

// Where lines are joined with no space, two words become one. That's a guess unless a cut shows.
// Leaves out the rows that are already named in `earlier`.
pub fn doubts_about_run_words(
  passage: [Shape],
  edits: [Edit],
  in_shown_cuts: Set<Int>,
  earlier: [Doubt],
) -> List<Doubt> {
  require passage.size == edits.size
  claim every doubt in result { doubt.reason is :maybe_mid_word }
  claim every at in 0..passage.size {
    if rules.runs_words_together(passage, edits, at) and not in_shown_cuts.has(at) {
      names_join(result, at) or names_join(earlier, at)
    }
  }

  about_rows = earlier.filter(doubt => doubt.reason.subject is :joined_row)
  named = Set.of(about_rows.map(doubt => (doubt.first, doubt.end)))
  var found = List<Doubt>(), first = 0
  while first < edits.size {
    end = end_of_row(edits, first)
    is_guess = any at in first + 1..end {
      runs_words_together(passage, edits, at) and not in_shown_cuts.has(at)
    }

    if is_guess and not named.has((first, end)) { found.push(mid_word_doubt(first, end)) }

    first = end
  }

  found
}

fn runs_words_together(passage: [Shape], edits: [Edit], at: Int) -> Bool {
  claim result == rules.runs_words_together(passage, edits, at)

  above = passage[at - 1]
  edits[at] == :join(Gap {})
    and not above.is_rule
    and above.words.last()?.kind != :bar
    and passage[at].words.first()?.kind != :bar
}
