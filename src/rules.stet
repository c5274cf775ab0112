// The rules of NOTES.md, in the terms that the claims use. None of this runs.
import ./costs
import ./doubts { Doubt }
import ./evidence { Evidence }
import ./layout { Layout }
import ./leftovers
import ./lines { Line, lacks_marks }
import ./rewrite { Edit, is_joined }
import ./rows { Row, end_of }
import ./shapes { Shape }
import ./tables { Table, words_line_up }

// A table that was found, and the rows that it was finally read as.
pub spec data ReadTable { evidence: Evidence, reading: List<Row> }

pub spec fn ReadTable.joins(self, at: Int) -> Bool { @reading.any(row => row.joins(at)) }

// Lines are joined just where the tables' rows say, so a rule about those is one about the output.
pub spec fn follows_tables(edits: [Edit], all_tables: [ReadTable]) -> Bool {
  every at in 0..edits.size {
    is_joined(edits, at) == all_tables.any(each => each.joins(at))
  }
}

// Rule 6. A join that's away from the table's rows is no second witness.
pub spec fn ReadTable.rests_on_one_overflow(self) -> Bool {
  joined = @reading.filter(row => row.pieces.size > 1)
  own = joined.filter(row => is_among_rows(@evidence.found, row))
  (joined is [only] and just_lengthens_last_cell(@evidence, only))
    or (own is [only] and just_lengthens_last_cell(@evidence, only))
}

spec fn is_among_rows(found: Table, row: Row) -> Bool {
  end_of(row) >= found.first and row.first <= found.last
}

pub spec fn just_lengthens_last_cell(evidence: Evidence, row: Row) -> Bool {
  [head, fragment] = row.pieces else return false
  before = evidence.pattern.cells(head.words).last() else return false
  after = evidence.pattern.cells(row.shape().words).last() else return false
  if after.start() >= fragment.start and after.column != before.column { return false }

  // After a number, a word that all the other rows have too is a cell, as a listing's file name is.
  head.words.last()?.kind != :number or any at in evidence.found.anchors {
    at != row.first
      and evidence.passage.get(at) is some(other)
      and not other.is_rule
      and other.words.all(word => word.start != fragment.start)
  }
}

// Rule 7. Whether the line under the row at `position` is a piece that has to be named, unless it's
// joined after all. That covers the lines between the rows, and the one right under the last.
pub spec fn leaves_piece(evidence: Evidence, reading: [Row], position: Int) -> Bool {
  above = reading.get(position) else return false
  at = end_of(above)
  found = evidence.found
  if not (0 <= found.first < at < evidence.passage.size and above.first <= found.last) {
    return false
  }

  line = reading.get(position + 1)?.shape() else evidence.passage[at]
  could_be_name = line.words is [word] and word.kind is :capital
  if at > found.last and (leftovers.ends_table(evidence, line, at) or could_be_name) {
    return false
  }

  if lines_up_as_row(evidence, line, at) { return false }
  is_mended = reading.any(row => row.pieces.size > 1)
  if at > found.last and is_set_apart(evidence.passage, found, at) and not is_mended {
    return false
  }

  above.shape().end + 1 + line.first_word_width() > evidence.wraps.last
    or (is_mended and above.width() <= evidence.pattern.last_column_start())
}

// Single-spaced text often has a word at one column by chance, so it has to meet two.
spec fn lines_up_as_row(evidence: Evidence, line: Shape, at: Int) -> Bool {
  least_cells = if line.cell_count() > 1 { 2 } else { 3 }
  line.is_rule
    or evidence.found.anchors.has(at)
    or (evidence.passage.get(evidence.found.first) is some(top) and words_line_up(line, top))
    or (evidence.pattern.cells(line.words).size >= least_cells
      and costs.reads_as_row(evidence.pattern, line))
}

pub spec fn ReadTable.leaves(self, at: Int) -> Bool {
  any position, above in @reading {
    end_of(above) == at and leaves_piece(@evidence, @reading, position)
  }
}

// A line that was in no row couldn't be found to be left over.
pub spec fn has_every_line(found: Table, reading: [Row]) -> Bool {
  top = reading.first() else return false
  end = end_of(reading[reading.size - 1])
  top.first <= found.first and found.last < end and rows.covers(reading, top.first, end)
}

// Whether a note names this line and no other, and says that it was left alone.
pub spec fn names_line(all_doubts: [Doubt], at: Int) -> Bool {
  any doubt in all_doubts {
    doubt.first == at and doubt.end == at + 1 and doubt.reason is :maybe_fragment | :fits_nowhere
  }
}

// Rule 3. A table's joins stay within eight lines of its rows, and take neither a sentence that's
// outside them nor a row of an intact table.
pub spec fn ReadTable.spares_the_rest(self, passage: [Shape]) -> Bool {
  found = @evidence.found
  every row in @reading {
    found.first - 8 <= row.first
      and end_of(row) - 1 <= found.last + 8
      and rows.is_fair(passage, row)
      and rows.spares_protected_lines(passage, found, row)
  }
}

// What any reading of a table has to be, however many of its joins are refused.
pub spec fn is_fair_reading(passage: [Shape], found: Table, reading: [Row]) -> Bool {
  has_every_line(found, reading) and every row in reading {
    found.first - 8 <= row.first
      and end_of(row) <= found.end
      and rows.is_fair(passage, row)
      and rows.spares_protected_lines(passage, found, row)
  }
}

// Only a table that had a row joined has prefixes respelled, and never that of plain text or a
// remark.
pub spec fn ReadTable.may_respell(self, passage: [Shape], at: Int) -> Bool {
  found = @evidence.found
  found.first <= at <= found.last
    and @reading.any(row => row.pieces.size > 1 and is_among_rows(found, row))
    and passage.get(at) is some(line)
    and not is_set_apart(passage, found, at)
    and (found.members.has(at) or @joins(at + 1) or not line.is_plain_text())
}

pub spec fn respells_only_rows(passage: [Shape], edits: [Edit], all_tables: [ReadTable]) -> Bool {
  every at, change in edits {
    if change is :respell(_, _) { all_tables.any(each => each.may_respell(passage, at)) }
  }
}

// Three or more lines with as many cells each, where every cell shares an edge with the one above.
pub spec fn is_intact_table(passage: [Shape], start: Int, end: Int) -> Bool {
  0 <= start
    and start + 3 <= end <= passage.size
    and every at in start + 1..end { have_same_columns(passage[at - 1], passage[at]) }
}

// Any row of such a table but its first.
pub spec fn is_aligned_row(passage: [Shape], at: Int) -> Bool {
  opaque
  is_intact_table(passage, at - 2, at + 1) or is_intact_table(passage, at - 1, at + 2)
}

// Three or more lines with as many tabs each, as a spreadsheet's are, whether or not they line up.
pub spec fn is_sheet(passage: [Shape]) -> Bool {
  passage.size >= 3 and every line in passage { line.tab_count() == passage[0].tab_count() > 0 }
}

// Rule 3. Apart from horizontal rules, there are two or more lines, and all have the same bars.
pub spec fn is_barred_table(passage: [Shape]) -> Bool {
  passage.count(line => not line.is_rule) >= 2 and every one in passage {
    every other in passage {
      one.is_rule or other.is_rule or have_same_bars(one.text, other.text)
    }
  }
}

pub spec fn have_same_bars(one: [u8], other: [u8]) -> Bool {
  one.has('|')
    and one.count(byte => byte == '|') == other.count(byte => byte == '|')
    and (one.first() == '|') == (other.first() == '|')
    and (one.last() == '|') == (other.last() == '|')
}

// The line has the same bars as all the others that have any, in the table that it was found in.
pub spec fn is_barred_row(passage: [Shape], at: Int) -> Bool {
  passage.get(at) is some(line) and line.barring is not :unknown
}

// Any row of an aligned table or a spreadsheet but its first, or any whole or barred row.
pub spec fn is_intact_row(passage: [Shape], at: Int) -> Bool {
  opaque
  is_aligned_row(passage, at)
    or (0 < at < passage.size and is_sheet(passage))
    or is_whole_row(passage, at)
    or is_barred_row(passage, at)
}

pub spec fn have_same_columns(above: Shape, below: Shape) -> Bool {
  above.cell_count() >= 2
    and above.cell_count() == below.cell_count()
    and every at, cell in above.cells() {
      below.cells().get(at) is some(other) and (other.start == cell.start or other.end == cell.end)
    }
}

// Rule 8. The line is one of three neighbors that have the same kinds of cells.
pub spec fn is_whole_row(passage: [Shape], at: Int) -> Bool {
  are_whole_rows(passage, at - 2) or are_whole_rows(passage, at - 1) or are_whole_rows(passage, at)
}

pub spec fn are_whole_rows(passage: [Shape], start: Int) -> Bool {
  opaque
  if start < 0 or start + 3 > passage.size { return false }
  top = passage[start]
  cells = top.lettered_cells()
  cells.size >= 3 and cells.has(true) and cells.has(false) and every at in start..start + 3 {
    not passage[at].text.has('|')
      and passage[at].lettered_cells() == cells
      and passage[at].has_digit_in_first_word() == top.has_digit_in_first_word()
  }
}

// The line is one of three neighbors with as many tabs each, whatever is around them.
pub spec fn is_sheet_row(passage: [Shape], at: Int) -> Bool {
  have_equal_tabs(passage, at - 2)
    or have_equal_tabs(passage, at - 1)
    or have_equal_tabs(passage, at)
}

pub spec fn have_equal_tabs(passage: [Shape], start: Int) -> Bool {
  opaque
  0 <= start and start + 3 <= passage.size and is_sheet(passage[start..start + 3])
}

// A row of any of those kinds, or a sentence next to a spreadsheet in a passage that's unchanged.
pub spec fn needs_no_note(passage: [Shape], at: Int, is_unchanged: Bool) -> Bool {
  if is_whole_row(passage, at) or is_sheet_row(passage, at) or is_barred_row(passage, at) {
    return true
  }

  is_unchanged
    and (is_sheet_row(passage, at - 1) or is_sheet_row(passage, at + 1))
    and passage.get(at) is some(line)
    and (line.is_remark or leftovers.resumes_letter(line))
}

// Rule 9. The line is a remark, and out of reach of any table whose rows end in sentences.
pub spec fn is_spared_remark(passage: [Shape], all_tables: [ReadTable], at: Int) -> Bool {
  passage.get(at) is some(line) and line.is_remark and every each in all_tables {
    found = each.evidence.found
    not found.ends_in_sentences or at < found.first - 8 or at > found.last + 8
  }
}

// A line of an intact table with bars, a remark, or any line after one that's under the last row.
pub spec fn is_set_apart(passage: [Shape], found: Table, at: Int) -> Bool {
  opaque
  if passage.get(at)?.barring == :intact { return true }
  not found.ends_in_sentences
    and any above, line in passage { (above == at or found.last < above < at) and line.is_remark }
}

// Nothing is joined from a remark under the last row on.
pub spec fn ReadTable.stops_at_remark(self, passage: [Shape]) -> Bool {
  found = @evidence.found
  found.ends_in_sentences or every at, line in passage {
    if at > found.last and line.is_remark {
      every row in @reading { row.pieces.size == 1 or end_of(row) <= at }
    }
  }
}

// Rules 10 and 11, for one table.
pub spec fn heeds_refusals(source: [Line], evidence: Evidence, reading: [Row]) -> Bool {
  reading.count(row => takes_stray(source, row)) != 1 and every row in reading {
    takes_only_plausible_strays(source, evidence.passage, row)
      and takes_strays_while_unfinished(source, evidence.pattern, row)
  }
}

pub spec fn takes_stray(source: [Line], row: Row) -> Bool {
  any at in row.first + 1..end_of(row) { lacks_marks(source, at) }
}

// A stray is no row's beginning. Nor is one a fragment if it's a remark, or lacks its row's space.
pub spec fn takes_only_plausible_strays(source: [Line], passage: [Shape], row: Row) -> Bool {
  every at in row.first + 1..end_of(row) {
    not lacks_marks(source, row.first)
      and not (lacks_marks(source, at)
        and (passage.get(at)?.is_remark == true or lacks_space(source, row.first, at)))
  }
}

spec fn lacks_space(source: [Line], first: Int, at: Int) -> Bool {
  source.get(first) is some(head)
    and source.get(at) is some(stray)
    and head.depth() > 0
    and stray.depth() > 0
    and head.indent.starts_with(" ")
    and not stray.indent.starts_with(" ")
}

// Before each of its strays, the row hasn't reached some column. A border counts as one.
pub spec fn takes_strays_while_unfinished(source: [Line], pattern: Layout, row: Row) -> Bool {
  every piece in 1..row.pieces.size {
    if lacks_marks(source, row.first + piece) {
      any column in pattern.columns { row.pieces[piece - 1].end <= column.start }
    }
  }
}

// Rule 12. Whether a note says that this line was requoted.
pub spec fn lists_line(all_doubts: [Doubt], at: Int) -> Bool {
  any doubt in all_doubts {
    doubt.reason is :requoted and any offset in doubt.listed { doubt.first + offset == at }
  }
}

// Rule 5. The row has a space after its last `>`, and the piece has a digit right after its own.
pub spec fn may_lose_sign(row: Line, piece: Line) -> Bool {
  row.quote.has('>')
    and row.indent.first() == ' '
    and piece.quote.has('>')
    and piece.indent.size == 0
    and piece.text.first() is some('0'..='9')
}

// Whether the lines after `first`, as far as `last`, are joined to the row that begins there.
pub spec fn is_in_row(edits: [Edit], first: Int, last: Int) -> Bool {
  not is_joined(edits, first) and every at in first + 1..last + 1 { is_joined(edits, at) }
}

// Whether a note about a sign has both lines.
pub spec fn names_sign(all_doubts: [Doubt], first: Int, piece: Int) -> Bool {
  any doubt in all_doubts {
    doubt.reason is :maybe_sign and doubt.first == first and piece < doubt.end
  }
}

// Rule 14. No row has both a horizontal rule and a line that someone wrote on.
pub spec fn ReadTable.keeps_rules_bare(self, passage: [Shape]) -> Bool {
  every row in @reading {
    every rule in row.first..end_of(row) {
      every at in row.first..end_of(row) {
        if passage.get(rule)?.is_rule == true and passage.get(at) is some(line) {
          line.is_rule or not line.has_writing()
        }
      }
    }
  }
}

// Rule 5. The line is joined with no space at all, and it's no border or rule that it meets.
pub spec fn runs_words_together(passage: [Shape], edits: [Edit], at: Int) -> Bool {
  edits.get(at) is some(:join(gap))
    and gap.tabs + gap.spaces == 0
    and passage.get(at - 1) is some(above)
    and not above.is_rule
    and above.words.last()?.kind != :bar
    and passage.get(at)?.words.first()?.kind != :bar
}

// Whether a note about a joined row has this line and the one above.
pub spec fn names_join(all_doubts: [Doubt], at: Int) -> Bool {
  any doubt in all_doubts {
    doubt.reason.subject is :joined_row and doubt.first < at < doubt.end
  }
}

pub spec fn has_no_columns(passage: [Shape]) -> Bool {
  every line in passage { line.cell_count() <= 1 }
}

pub spec fn needs_no_repair(passage: [Shape]) -> Bool {
  has_no_columns(passage) or is_intact_table(passage, 0, passage.size) or is_sheet(passage)
}

pub spec fn are_sound(passage: [Shape], edits: [Edit], all_tables: [ReadTable]) -> Bool {
  follows_tables(edits, all_tables)
    and respells_only_rows(passage, edits, all_tables)
    and every each in all_tables {
      each.spares_the_rest(passage)
        and has_every_line(each.evidence.found, each.reading)
        and not each.rests_on_one_overflow()
    }
}
