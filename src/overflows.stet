// Rule 6: a table is never changed on the strength of one line that would only lengthen a last
// cell.
import ./evidence { Evidence }
import ./rows { Row, is_own }
import ./rules { ReadTable }

// Returns the table's only fragment, if it would just lengthen a row's last cell. Nothing tells
// that from a shell's prompt under a listing, or an exception in a log.
pub fn lone_overflow(evidence: Evidence, reading: [Row]) -> Int? {
  claim if result is none { not ReadTable { evidence, reading }.rests_on_one_overflow() }

  joined = reading.filter(row => row.is_joined())
  own = joined.filter(row => is_own(evidence.found, row))
  [only] = (if own.is_empty() { joined } else { own }) else return none
  if only.pieces.size == 2 and not gains_cell(evidence, only) { only.first + 1 } else { none }
}

// A border counts as a cell.
fn gains_cell(evidence: Evidence, row: Row) -> Bool {
  claim if result { not rules.just_lengthens_last_cell(evidence, row) }

  head_cells = evidence.pattern.cells(row.pieces[0].words)
  whole = row.shape()
  cells = evidence.pattern.cells(whole.words)
  last = cells[cells.size - 1]
  if last.start() >= row.pieces[1].start and last.column != head_cells[head_cells.size - 1].column {
    return true
  }

  // The layout misses a column that's always a single space after a number, as file names are.
  if row.pieces[0].words.last()?.kind != :number { return false }
  others = evidence.found.anchors.filter(at => at != row.first and not evidence.passage[at].is_rule)
  others.size > 1
    and others.all(at => evidence.passage[at].words.any(word => word.start == row.pieces[1].start))
}
