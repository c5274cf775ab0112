// The rules of NOTES.md, in the terms that the claims use. None of this runs.
import ./rewrite { Edit, is_joined }
import ./rows { Evidence, Row, end_of }

// A table that was found, and the rows that it was finally read as.
pub spec data ReadTable { evidence: Evidence, reading: List<Row> }

pub spec fn ReadTable.joins(self, at: Int) -> Bool { @reading.any(row => row.joins(at)) }

// Lines are joined just where the tables' rows say, so a rule about those is one about the output.
pub spec fn follows_tables(edits: [Edit], tables: [ReadTable]) -> Bool {
  every at in 0..edits.size { is_joined(edits, at) == tables.any(each => each.joins(at)) }
}

// Rule 7. A join that's away from the table's rows is no second witness.
pub spec fn ReadTable.rests_on_one_overflow(self) -> Bool {
  found = @evidence.found
  joined = @reading.filter(row => row.pieces.size > 1)
  own = joined.filter(row => end_of(row) >= found.first and row.first <= found.last)
  (joined is [only] and just_lengthens_last_cell(@evidence, only))
    or (own is [only] and just_lengthens_last_cell(@evidence, only))
}

pub spec fn just_lengthens_last_cell(evidence: Evidence, row: Row) -> Bool {
  [head, fragment] = row.pieces else return false
  before = evidence.pattern.cells(head.words).last() else return false
  after = evidence.pattern.cells(row.shape().words).last() else return false
  if after.start() >= fragment.start and after.column != before.column { return false }

  // After a number, a word that all the other rows have too is a cell, as a listing's file name is.
  head.words.last()?.kind != :number or any at in evidence.found.anchors {
    at != row.first
      and evidence.passage.get(at) is some(other)
      and not other.is_rule
      and other.words.all(word => word.start != fragment.start)
  }
}
