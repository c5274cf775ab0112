// A customer's remarks among a table's rows belong to no row, however well they would fit.
import ./anchors { without_false_anchors }
import ./costs
import ./headings { could_head_sentences }
import ./rules
import ./shapes { Shape, ends_in_mark }
import ./tables { Table }
import ./widths { Widths }

// Whether the line is a remark, comes after one that ended the table, or is in an intact table.
pub fn is_set_apart(passage: [Shape], found: Table, at: Int) -> Bool {
  claim result == rules.is_set_apart(passage, found, at)

  if passage.get(at)?.barring == :intact { return true }
  not found.ends_in_sentences
    and any above in min(at, found.last + 1)..at + 1 { passage[above].is_remark }
}

// In a table of error messages or questions, the rest of a row often looks like a remark.
pub fn with_row_endings(passage: [Shape], take found: Table) -> Table {
  claim result == Table { ..old found, ends_in_sentences: result.ends_in_sentences }

  found.ends_in_sentences = passage[found.start..found.end].any(line => ends_in_mark(line.text))
    and most_rows_end_in_marks(passage, without_false_anchors(passage, found))
  found
}

table Ending | vote: Int {
  marked     | 3
  unclear    | 1  // what follows could be a remark, or the rest of the row
  unmarked   | -3
}

// Nothing has been joined yet, so a row is taken to have the lines up to the next one.
fn most_rows_end_in_marks(passage: [Shape], found: Table) -> Bool {
  var stretches = List<[Shape]>()
  for position, at in found.anchors {
    end = found.anchors.get(position + 1) else found.end
    if not passage[at].is_rule { stretches.push(passage[at..end]) }
  }

  top = stretches.first() else return false
  has_heading = could_head_sentences(top[0])
  var all_cells = 0
  if has_heading {
    all_cells = top.sum(line => if line.is_rule or line.is_remark { 0 } else { line.cell_count() })
  }

  for stretch in stretches { all_cells = max(all_cells, stretch[0].cell_count()) }
  wraps = Widths(passage[found.first..=found.last])
  body = if has_heading { stretches[1..] } else { stretches[..] }
  endings = body.map(stretch => ending_of(stretch, all_cells, has_heading, wraps))

  // One row can't vouch for itself, nor can one that's unclear break a tie.
  endings.size > 1 and endings.sum(ending => ending.vote) > 1
}

// What looks like a remark only ends a row that's unfinished without it. Otherwise a remark under
// each row would make its own exception.
fn ending_of(stretch: [Shape], all_cells: Int, has_heading: Bool, wraps: Widths) -> Ending {
  // Where rows are too ragged to be found, a remark says little about the few that were.
  hides_a_row = stretch[1..].any(line => line.cell_count() >= all_cells and not line.is_rule)
  var cells = 0, ending = Ending.unmarked
  for at, line in stretch {
    if line.is_remark and hides_a_row { break }
    is_full = at > 0 and cells >= all_cells and not stretch[at - 1].ends_with_link()
    if line.is_rule or (is_full and ending is :marked) { break }
    if is_full and (line.is_remark or costs.reads_as_prose(line)) {
      // With no heading, nothing shows that there isn't one more column.
      could_be_piece = not has_heading or could_run_on(stretch[..at], line, wraps)
      return if could_be_piece { :unclear } else { :unmarked }
    }

    cells += line.cell_count()
    last = line.words.last_where(word => word.kind is not :bar) else continue
    ending = if ends_in_mark(last.text) { :marked } else { :unmarked }
  }

  ending
}

// A second wrap leaves short pieces, so only room on the row's first line tells against it.
fn could_run_on(pieces: [Shape], line: Shape, wraps: Widths) -> Bool {
  line.words[0].kind is :lowercase
    and pieces.last()?.words.last()?.kind is not some(:number | :bar)
    and (pieces.size > 1 or not wraps.had_room(pieces[0], line))
}
