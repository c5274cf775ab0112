// Finds the lines of a table that ended up in none of its rows. It doesn't ask how near they came
// to being joined, since a bad guess is just when they have to be named.
import ./costs
import ./evidence { Evidence }
import ./remarks { is_set_apart }
import ./rows { Row, end_of, is_in_order }
import ./rules { ReadTable, leaves_piece }
import ./shapes { Shape }
import ./tables { is_new_heading, words_line_up }
import ./whole_rows { is_sheet_row, looks_whole }

pub fn find_leftovers(evidence: Evidence, reading: [Row]) -> List<Int> {
  spec whole = ReadTable { evidence, reading }
  proved require is_in_order(reading)
  claim every piece in 0..evidence.passage.size {
    if whole.leaves(piece) { result.has(piece) }
  }

  is_mended = reading.any(row => row.is_joined())
  var leftovers = List<Int>()
  for position, above in reading {
    invariant every done in 0..position {
      if leaves_piece(evidence, reading, done) { leftovers.has(end_of(reading[done])) }
    }

    at = above.end()
    if at <= evidence.found.first or at == evidence.passage.size { continue }
    line = reading.get(position + 1)?.shape() else copy evidence.passage[at]
    if at > evidence.found.last and ends_table(evidence, line, at) { break }
    is_last_remark = at > evidence.found.last and is_set_apart(evidence.passage, evidence.found, at)

    // In a table that was wrapped, even a remark could be the rest of the last row.
    if is_last_remark and not is_mended { break }
    if stands_as_row(evidence, above, line, is_mended) { continue }
    is_piece = could_be_rest_of_row(evidence, above, line, is_mended)
    if at <= evidence.found.last {
      if is_piece { leftovers.push(at) }
      continue
    }

    could_sign_off = is_name(line) and is_finished(evidence, reading, above)
    if could_sign_off and leftovers.all(other => looks_whole(evidence.passage, other)) { break }
    if is_piece { leftovers.push(at) }
    may_go_on = line.cell_count() > 1 or (is_piece and is_mended and not is_last_remark)
    if not may_go_on { break }
  }

  leftovers
}

fn stands_as_row(evidence: Evidence, above: Row, line: Shape, is_mended: Bool) -> Bool {
  at = above.end()
  if line.is_rule { return not above.is_rule() or line.end == above.width() }

  if evidence.found.is_anchor(at) { return true }

  // Two short rows could be the halves of one.
  last_column = evidence.pattern.last_column_start()
  if is_mended and max(above.width(), evidence.passage[at].end) <= last_column { return false }
  if words_line_up(line, evidence.passage[evidence.found.first]) { return true }
  cells = evidence.pattern.cells(line.words).size
  (if line.cell_count() > 1 { cells > 1 } else { cells > 2 and line.end > last_column })
    and costs.reads_as_row(evidence.pattern, line)
}

// A mended table was wrapped, perhaps more than once or in a long gap, so there a short line above
// doesn't show that the break was meant. Only a full row with room to spare does.
fn could_be_rest_of_row(evidence: Evidence, above: Row, line: Shape, is_mended: Bool) -> Bool {
  not evidence.wraps.had_room(above.shape(), line)
    or (is_mended and above.width() <= evidence.pattern.last_column_start())
}

pub fn ends_table(evidence: Evidence, line: Shape, at: Int) -> Bool {
  resumes_letter(line) or is_new_heading(evidence.passage, evidence.found.anchors, at)
}

// "Inc." and "Trading Co." end like sentences, but could well be the rest of a cell.
pub fn resumes_letter(line: Shape) -> Bool {
  is_title = line.words.all(word => word.kind is :capital) and line.text.ends_with(".")
  costs.is_closing(line) or (costs.reads_as_prose(line) and not is_title)
}

// Lines that are left over just because rows don't line up. Where something was mended, a sentence
// could still be the rest of a row.
pub fn needs_no_note(passage: [Shape], at: Int, is_unchanged: Bool) -> Bool {
  claim result == rules.needs_no_note(passage, at, is_unchanged)

  if looks_whole(passage, at) { return true }
  is_unchanged
    and (is_sheet_row(passage, at - 1) or is_sheet_row(passage, at + 1))
    and (passage[at].is_remark or resumes_letter(passage[at]))
}

fn is_name(line: Shape) -> Bool {
  line.words is [word] and word.kind is :capital and word.text[1..].all(byte => byte is 'a'..='z')
}

// Whether the row has its last cell, and ends with a number, a border or as an earlier row does.
fn is_finished(evidence: Evidence, reading: [Row], row: Row) -> Bool {
  ending = evidence.passage[row.end() - 1].words.last() else return false
  is_usual = reading.any(other => {
    evidence.found.first <= other.first < row.first
      and evidence.passage[other.end() - 1].words.last()?.text == ending.text
  })

  row.width() > evidence.pattern.last_column_start()
    and (is_usual or (ending.opens_cell and ending.kind is :number | :bar | :stroke))
}
