// Decides on the repairs to one passage.
import ./anchors { without_false_anchors }
import ./cuts { undo_cuts }
import ./doubts { Doubt, doubts_about }
import ./inference { gather_evidence }
import ./layout { Layout }
import ./leftovers { find_leftovers }
import ./lines { Line }
import ./readings { best_reading }
import ./rewrite { Edit, Gap }
import ./rows { Evidence, Row }
import ./shapes { Shape, tab_stop }
import ./tables { Table, find_table }
import ./widths { Widths }

pub data Plan { edits: List<Edit>, doubts: List<Doubt> = [] }

pub fn plan_repairs(source: [Line]) -> Plan {
  passage = shapes.measure(source)
  var plan = Plan { edits: List.filled(source.size, Edit.keep) }, from = 0
  var leftovers = List<Int>()
  while find_table(passage, from) is some(found) {
    // The table before looked past its last row, but this one is the judge of its own lines.
    leftovers.truncate(leftovers.partition_point(at => at <= found.first))
    if undo_cuts(source, passage, found) is some(reading) {
      leftovers.append(plan.uncut(source, passage, found, reading))
    } else {
      leftovers.append(plan.unwrap(source, passage, without_false_anchors(passage, found)))
    }

    last_join = plan.edits[found.last..found.end].find_last_where(change => change is :join(_))
    from = found.last + (last_join else 0) + 1
  }

  plan.note_leftovers(leftovers)
  plan
}

// Returns the lines that are left over, in order.
fn Plan.uncut(
  edit self,
  source: [Line],
  passage: [Shape],
  found: Table,
  reading: [Row],
) -> List<Int> {
  @join_rows(source, found, reading)
  pattern = Layout(reading.map(row => row.shape()))
  wraps = Widths(passage[found.first..=found.last])
  find_leftovers(Evidence { passage, found, pattern, wraps }, reading)
}

// Returns the lines that are left over, in order.
fn Plan.unwrap(edit self, source: [Line], passage: [Shape], found: Table) -> List<Int> {
  evidence = gather_evidence(passage, found)
  choices = evidence.choices(found.start, found.end)
  var reading = best_reading(choices)
  refused = lone_overflow(evidence, reading)
  if refused is not none {
    reading = choices.flat_map(rivals => rivals.filter(row => not row.is_joined()))
  }

  @doubts.append(doubts_about(evidence, choices, reading).filter(doubt => doubt.first != refused))
  @join_rows(source, found, reading)
  var leftovers = find_leftovers(evidence, reading)
  if refused is some(at) { leftovers.push_unique(at) }
  leftovers.sorted()
}

fn Plan.note_leftovers(edit self, leftovers: [Int]) {
  noted = Set.of(@doubts.map(doubt => (doubt.first, doubt.end)))
  for at in leftovers {
    if @edits[at] is not :join(_) and not noted.has((at, at + 1)) {
      @doubts.push(Doubt { first: at, end: at + 1, reason: :maybe_fragment })
    }
  }
}

// Returns the table's only fragment, if it would just lengthen a row's last cell. Nothing tells
// that from a shell's prompt under a listing, or an exception in a log.
fn lone_overflow(evidence: Evidence, reading: [Row]) -> Int? {
  joined = reading.filter(row => row.is_joined())
  own = joined.filter(row => is_own(evidence.found, row))
  [only] = (if own.is_empty() { joined } else { own }) else return none
  if only.pieces.size == 2 and not gains_cell(evidence, only) { only.first + 1 } else { none }
}

// A join that's away from the rows may be in a neighboring table, and can't vouch for this one.
fn is_own(found: Table, row: Row) -> Bool { row.end() >= found.first and row.first <= found.last }

// A border counts as a cell.
fn gains_cell(evidence: Evidence, row: Row) -> Bool {
  head_cells = evidence.pattern.cells(row.pieces[0].words)
  if row.columns[row.columns.size - 1] != head_cells[head_cells.size - 1].column { return true }

  // The layout misses a column that's always a single space after a number, as file names are.
  if row.pieces[0].words.last()?.kind != :number { return false }
  others = evidence.found.anchors.filter(at => at != row.first and not evidence.passage[at].is_rule)
  others.size > 1
    and others.all(at => evidence.passage[at].words.any(word => word.start == row.pieces[1].start))
}

fn Plan.join_rows(edit self, source: [Line], found: Table, reading: [Row]) {
  for row in reading {
    for at in 1..row.pieces.size { @edits[row.first + at] = :join(gap_before(row, at)) }
  }

  if reading.any(row => row.is_joined() and is_own(found, row)) {
    @even_out_prefixes(source, found, reading)
  }
}

// Rows wouldn't line up behind a mix of ">>" and "> >". Plain text has nothing to line up.
fn Plan.even_out_prefixes(edit self, source: [Line], found: Table, reading: [Row]) {
  for row in reading {
    at = row.first
    is_row = found.is_member(at) or row.is_joined() or not row.pieces[0].is_plain_text()
    if found.first <= at <= found.last
        and is_row
        and source[at].quote != source[found.first].quote {
      @edits[at] = :requote(found.first)
    }
  }
}

// A row that's laid out with tabs gets tabs, since spaces would line up behind only some prefixes.
fn gap_before(row: Row, piece: Int) -> Gap {
  start = row.pieces[piece - 1].end
  end = row.pieces[piece].start
  tabs = end / tab_stop - start / tab_stop
  if row.pieces[0].is_tabbed() and end % tab_stop == 0 and end - start > 1 {
    Gap { tabs }
  } else {
    Gap { spaces: end - start }
  }
}
