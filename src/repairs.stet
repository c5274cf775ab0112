// Decides on the repairs to one passage.
import ./anchors { without_false_anchors }
import ./cuts { CutTable, undo_cuts }
import ./doubtful_rows { doubts_about }
import ./doubts { Doubt }
import ./inference { gather_evidence }
import ./layout { Layout }
import ./leftovers { find_leftovers, needs_no_note }
import ./lines { Line, is_stray, lacks_marks }
import ./prefixes { measure_past_prefixes }
import ./readings { best_reading }
import ./refusals { shortened, without_refused_strays }
import ./remarks { is_set_apart, with_row_endings }
import ./rewrite { Edit, Gap, Spacing, end_of_row, is_joined }
import ./rows { Evidence, Row, end_of }
import ./rules { ReadTable, follows_tables, names_line }
import ./seams { doubts_about_cut_rows, doubts_about_run_words }
import ./shapes { Shape, Span, tab_stop }
import ./signs { doubts_about_signs }
import ./sparse_rows { with_sparse_rows }
import ./tables { Table, find_table }
import ./widths { Widths }

part proofs/repairs

pub data Plan {
  edits: List<Edit>,
  doubts: List<Doubt> = [],
  extents: List<Span> = [],         // each table's lines, from its first row to the end of its last
  in_shown_cuts: Set<Int> = Set(),  // the pieces of the tables whose cut shows
  tables: ProofOnly<List<ReadTable>> = proof_only([]),
}

pub fn plan_repairs(source: [Line]) -> Plan {
  spec as_written = shapes.measure(source)
  spec measured = measure_past_prefixes(source)
  claim result.edits.size == source.size and follows_tables(result.edits, result.tables)

  // Mending a table leaves the prose and the intact tables around it alone.
  claim every each in result.tables { each.spares_the_rest(measured) }
  claim rules.respells_only_rows(measured, result.edits, result.tables)
  claim every at in 0..source.size {
    if rules.is_intact_row(measured, at) or rules.is_aligned_row(as_written, at) {
      not is_joined(result.edits, at)
    }
  }

  // A whole row is neither joined to the line above it nor noted as a piece, however ragged it is.
  claim every at in 0..source.size {
    if rules.is_whole_row(measured, at) {
      not is_joined(result.edits, at) and not names_line(result.doubts, at)
    }
  }

  // Nor is a spreadsheet's row noted as one.
  claim every at in 0..source.size {
    if rules.is_sheet_row(measured, at) { not names_line(result.doubts, at) }
  }

  // A remark keeps its own line and its prefix, and under the last row it ends the table.
  claim every at in 0..source.size {
    if rules.is_spared_remark(measured, result.tables, at) {
      result.edits[at] is :keep and not is_joined(result.edits, at + 1)
    }
  }

  claim every each in result.tables { each.stops_at_remark(measured) }

  // A line with a letter or a digit is never joined to a horizontal rule.
  claim every each in result.tables { each.keeps_rules_bare(measured) }

  // Where nothing is joined, nothing changes at all.
  claim result.keeps_all() or result.edits.any(change => change is :join(_))
  claim if source.all(line => shapes.is_plain_prose(line.text)) { result.keeps_all() }
  claim if rules.needs_no_repair(as_written) { result.keeps_all() }

  // An intact table with bars is unchanged, padded or not, and none of its lines is noted as a
  // piece.
  claim if rules.is_barred_table(as_written) {
    result.keeps_all() and every at in 0..source.size { not names_line(result.doubts, at) }
  }

  // Nor is such a table touched where it's found among other lines.
  claim every at, line in as_written {
    if line.barring is :intact {
      result.edits[at] is :keep
        and not is_joined(result.edits, at + 1)
        and not names_line(result.doubts, at)
    }
  }

  // A table is never changed on the strength of one line that would only lengthen a last cell.
  claim every each in result.tables { not each.rests_on_one_overflow() }

  // Each piece that's left over has a note of its own.
  claim every each in result.tables { rules.has_every_line(each.evidence.found, each.reading) }
  claim every at in 0..source.size {
    if result.leaves(at) and not rules.needs_no_note(measured, at, result.keeps_all()) {
      is_joined(result.edits, at) or names_line(result.doubts, at)
    }
  }

  // A stray is only joined to an unfinished row, and with a note. Otherwise it's untouched.
  claim result.spares_strays(source, measured) and rewrite.keeps_levels(source, result.edits)
  claim every at in 0..source.size {
    if lacks_marks(source, at) {
      if is_joined(result.edits, at) {
        rules.lists_line(result.doubts, at) and not names_line(result.doubts, at)
      } else {
        result.edits[at] is :keep and not is_joined(result.edits, at + 1)
      }
    }
  }

  // A row is named if a piece that it takes may have lost a "more than" sign.
  claim every piece in 0..source.size {
    every first in 0..piece {
      if rules.is_in_row(result.edits, first, piece)
          and rules.may_lose_sign(source[first], source[piece]) {
        rules.names_sign(result.doubts, first, piece)
      }
    }
  }

  // So is a row in which two words were run together, unless its table's cut shows.
  claim every at in 0..source.size {
    if rules.runs_words_together(measured, result.edits, at) {
      rules.names_join(result.doubts, at) or result.in_shown_cuts.has(at)
    }
  }

  passage = measure_past_prefixes(source)
  var plan = Plan { edits: List.filled(source.size, Edit.keep) }, from = 0
  var leftovers = List<Int>(), latest = List<Int>()
  while find_table(passage, from) is some(next) {
    // Each table leaves the plan sound, and the claims on prose, rows and remarks follow from that.
    invariant plan.edits.size == source.size and plan.is_sound(passage)
    invariant plan.spares_strays(source, passage)  // So do those on strays.
    invariant if rules.has_no_columns(passage) { plan.keeps_all() }
    invariant every at in 0..source.size {
      if plan.leaves(at) { leftovers.has(at) or (latest.has(at) and at <= from) }
    }

    found = with_row_endings(passage, with_sparse_rows(passage, next))

    // The table before looked past its last row, but this one is the judge of its own lines.
    leftovers.append(latest.filter(at => at <= found.first))
    spec before = plan
    prove every at in 0..source.size {
      if before.leaves(at) { leftovers.has(at) }
    }

    latest = if undo_cuts(source, passage, found) is some(cut) {
      plan.uncut(source, passage, found, cut)
    } else {
      plan.unwrap(source, passage, without_false_anchors(passage, found))
    }

    prove plan.lists_new_pieces(before, found, latest)
    from = end_of_last_row(plan.edits, found)
    plan.extents.push(Span { start: found.first, end: from })
  }

  proof edits_need_joins(plan, passage)
  proof spares_intact_tables(plan, passage)
  proof rows_are_aligned(as_written)
  proof spares_remarks(plan, passage)
  proof spares_barred_rows(plan, passage)
  proof spares_left_strays(plan, source, passage)
  plan.note_leftovers(leftovers + latest)
  plan.drop_needless_notes(passage)
  plan.note_joined_strays(source)
  plan.doubts.append(doubts_about_run_words(passage, plan.edits, plan.in_shown_cuts, plan.doubts))
  plan.doubts.append(doubts_about_signs(source, plan.edits))
  plan
}

fn end_of_last_row(edits: [Edit], found: Table) -> Int {
  claim result > found.last and every at in result..found.end { not is_joined(edits, at) }

  last_join = edits[found.last..found.end].find_last_where(change => change is :join(_))
  found.last + (last_join else 0) + 1
}

pub spec fn Plan.leaves(self, at: Int) -> Bool { @tables.any(each => each.leaves(at)) }

// The list has the pieces of the table that was added since `before`, which come before the next
// one.
spec fn Plan.lists_new_pieces(self, before: Plan, found: Table, pieces: [Int]) -> Bool {
  every at in 0..@edits.size {
    if @leaves(at) and not before.leaves(at) {
      pieces.has(at) and (at <= found.last + 1 or (at <= found.end and is_joined(@edits, at - 1)))
    }
  }
}

pub fn Plan.keeps_all(self) -> Bool { @edits.all(change => change is :keep) }

pub fn Plan.joins_stray(self, source: [Line], at: Int) -> Bool {
  @edits.get(at) is some(:join(_)) and is_stray(source, at)
}

pub fn Plan.joined_strays(self, source: [Line]) -> List<Int> {
  claim every at in 0..@edits.size {
    result.has(at) == (is_joined(@edits, at) and lacks_marks(source, at))
  }

  var strays = List<Int>()
  for at in 0..@edits.size {
    if @joins_stray(source, at) { strays.push(at) }
  }

  strays
}

// The position in `extents` of the table that joined this line.
pub fn Plan.table_of(self, at: Int) -> Int { @extents.partition_point(extent => extent.end <= at) }

// The first line of the row that this line ends up in.
pub fn Plan.row_start(self, at: Int) -> Int {
  @edits[..=at].find_last_where(change => change is not :join(_))
    else panic("a passage's first line is never joined")
}

spec fn Plan.is_sound(self, passage: [Shape]) -> Bool { rules.are_sound(passage, @edits, @tables) }

spec fn Plan.spares_strays(self, source: [Line], passage: [Shape]) -> Bool {
  rewrite.respells_no_stray(source, @edits) and every each in @tables {
    identical(each.evidence.passage, passage)
      and rules.heeds_refusals(source, each.evidence, each.reading)
  }
}

// Returns the lines that are left over.
fn Plan.uncut(
  edit self,
  source: [Line],
  passage: [Shape],
  found: Table,
  cut: CutTable,
) -> List<Int> {
  proved require cuts.are_cut_rows(passage, found, cut.reading) and found.has_sane_bounds()
  claim @edits.size == (old @edits).size and @lists_new_pieces(old self, found, result)
  claim if (old self).is_sound(passage) { @is_sound(passage) }
  claim if (old self).spares_strays(source, passage) { @spares_strays(source, passage) }

  reading = cut.reading
  pattern = Layout(reading.map(row => row.shape()))
  evidence = Evidence { passage, found, pattern, wraps: Widths(passage[found.first..=found.last]) }
  var allowed = without_refused_strays(source, evidence, reading)
  if lone_overflow(evidence, allowed) is not none {
    allowed = shortened(evidence, reading, reading.map(_ => 1))
  }

  if cut.shows {
    for row in allowed {
      for at in row.first + 1..row.end() { @in_shown_cuts.add(at) }
    }
  }

  @doubts.append(doubts_about_cut_rows(passage, allowed, cut.is_sure))
  @adopt(source, evidence, allowed)
}

// Returns the lines that are left over.
fn Plan.unwrap(edit self, source: [Line], passage: [Shape], found: Table) -> List<Int> {
  proved require found.has_sane_bounds()
  claim @edits.size == (old @edits).size and @lists_new_pieces(old self, found, result)
  claim if (old self).is_sound(passage) { @is_sound(passage) }
  claim if (old self).spares_strays(source, passage) { @spares_strays(source, passage) }

  evidence = gather_evidence(passage, found)
  choices = evidence.choices(found.start, found.end)
  var reading = without_refused_strays(source, evidence, best_reading(choices))
  refused = lone_overflow(evidence, reading)
  if refused is not none { reading = choices.map(rivals => copy rivals[0]) }
  @doubts.append(
    doubts_about(source, evidence, choices, reading).filter(doubt => doubt.first != refused)
  )
  prove if (old self).is_sound(passage) { @is_sound(evidence.passage) }
  var leftovers = @adopt(source, evidence, reading)
  if refused is some(at) { leftovers.push_unique(at) }
  leftovers
}

fn Plan.note_leftovers(edit self, leftovers: [Int]) {
  claim identical(self, Plan { ..old self, doubts: @doubts })
  claim every at in leftovers { is_joined(@edits, at) or names_line(@doubts, at) }

  left_alone = @doubts.filter(doubt => doubt.is_about_piece())
  noted = Set.of(left_alone.map(doubt => (doubt.first, doubt.end)))
  for done, at in leftovers {
    invariant every doubt in left_alone { @doubts.has(doubt) }
    invariant every each in leftovers[..done] {
      is_joined(@edits, each) or names_line(@doubts, each)
    }

    if @edits[at] is not :join(_) and not noted.has((at, at + 1)) {
      @doubts.push(Doubt { first: at, end: at + 1, reason: :maybe_fragment })
    }
  }
}

fn Plan.drop_needless_notes(edit self, passage: [Shape]) {
  claim identical(self, Plan { ..old self, doubts: @doubts })
  claim every at in 0..passage.size {
    names_line(@doubts, at)
      == (names_line(old @doubts, at) and not rules.needs_no_note(passage, at, @keeps_all()))
  }

  is_unchanged = @keeps_all()
  @doubts = @doubts.filter(
    doubt => not (doubt.is_about_piece() and needs_no_note(passage, doubt.first, is_unchanged))
  )
}

fn Plan.note_joined_strays(edit self, source: [Line]) {
  claim identical(self, Plan { ..old self, doubts: @doubts })
  claim every at in 0..@edits.size {
    if is_joined(@edits, at) and lacks_marks(source, at) {
      rules.lists_line(@doubts, at) and not names_line(@doubts, at)
    } else {
      names_line(@doubts, at) == names_line(old @doubts, at)
    }
  }

  // The table above may have doubted a line that the next one joined.
  @doubts =
    @doubts.filter(doubt => not (doubt.is_about_piece() and @joins_stray(source, doubt.first)))
  joined = @joined_strays(source)
  by_table = joined.chunks_by(at => @table_of(at))
  prove by_table.flat_map(strays => strays) == joined
  lists = by_table.map(strays => @list_strays(strays))
  prove every at in joined { rules.lists_line(lists, at) }
  @doubts.append(lists)
}

fn Plan.list_strays(self, strays: [Int]) -> Doubt {
  claim result.reason is :requoted
  claim every at in strays {
    any offset in result.listed { result.first + offset == at }
  }

  first = @row_start(strays[0])
  end = end_of_row(@edits, strays[strays.size - 1])
  Doubt { first, end, reason: :requoted, listed: strays.map(at => at - first) }
}

// Returns the table's only fragment, if it would just lengthen a row's last cell. Nothing tells
// that from a shell's prompt under a listing, or an exception in a log.
fn lone_overflow(evidence: Evidence, reading: [Row]) -> Int? {
  claim if result is none { not ReadTable { evidence, reading }.rests_on_one_overflow() }

  joined = reading.filter(row => row.is_joined())
  own = joined.filter(row => is_own(evidence.found, row))
  [only] = (if own.is_empty() { joined } else { own }) else return none
  if only.pieces.size == 2 and not gains_cell(evidence, only) { only.first + 1 } else { none }
}

// A join that's away from the rows may be in a neighboring table, and can't vouch for this one.
fn is_own(found: Table, row: Row) -> Bool { row.end() >= found.first and row.first <= found.last }

// A border counts as a cell.
fn gains_cell(evidence: Evidence, row: Row) -> Bool {
  claim if result { not rules.just_lengthens_last_cell(evidence, row) }

  head_cells = evidence.pattern.cells(row.pieces[0].words)
  whole = row.shape()
  cells = evidence.pattern.cells(whole.words)
  last = cells[cells.size - 1]
  if last.start() >= row.pieces[1].start and last.column != head_cells[head_cells.size - 1].column {
    return true
  }

  // The layout misses a column that's always a single space after a number, as file names are.
  if row.pieces[0].words.last()?.kind != :number { return false }
  others = evidence.found.anchors.filter(at => at != row.first and not evidence.passage[at].is_rule)
  others.size > 1
    and others.all(at => evidence.passage[at].words.any(word => word.start == row.pieces[1].start))
}

// Every edit is made here, so each way of reading a table has to meet these conditions.
// Returns the lines that are left over.
fn Plan.adopt(edit self, source: [Line], evidence: Evidence, reading: [Row]) -> List<Int> {
  spec adopted = ReadTable { evidence, reading }
  spec passage = evidence.passage
  proved require not adopted.rests_on_one_overflow() and adopted.spares_the_rest(passage)
  proved require rules.has_every_line(evidence.found, reading)
  proved require rules.heeds_refusals(source, evidence, reading)
  proved require every row in reading { end_of(row) <= evidence.found.end }
  claim @edits.size == (old @edits).size and @lists_new_pieces(old self, evidence.found, result)
  claim if (old self).is_sound(passage) { @is_sound(passage) }
  claim if (old self).spares_strays(source, passage) { @spares_strays(source, passage) }

  join_rows(edit @edits, reading)
  if reading.any(row => row.is_joined() and is_own(evidence.found, row)) {
    even_out_prefixes(edit @edits, source, evidence, reading)
  }

  @tables = proof_only(@tables + [adopted])
  find_leftovers(evidence, reading)
}

fn join_rows(edit edits: [Edit], reading: [Row]) {
  claim every at in 0..edits.size {
    if reading.any(row => row.joins(at)) {
      is_joined(edits, at)
    } else {
      edits[at] == (old edits)[at]
    }
  }

  for row in reading { join_row(edit edits, row) }
}

fn join_row(edit edits: [Edit], row: Row) {
  claim every at in 0..edits.size {
    if row.joins(at) { is_joined(edits, at) } else { edits[at] == (old edits)[at] }
  }

  for piece in 1..row.pieces.size { edits[row.first + piece] = :join(gap_before(row, piece)) }
}

// Rows wouldn't line up behind a mix of ">>" and "> >". Plain text has nothing to line up.
fn even_out_prefixes(edit edits: [Edit], source: [Line], evidence: Evidence, reading: [Row]) {
  spec mended = ReadTable { evidence, reading }
  proved require every row in reading { rows.is_fair(evidence.passage, row) }
  proved require reading.any(row => row.is_joined() and is_own(evidence.found, row))
  claim every at in 0..edits.size { is_joined(edits, at) == is_joined(old edits, at) }
  claim every at, change in edits {
    change == (old edits)[at] or mended.may_respell(evidence.passage, at)
  }

  claim if rewrite.respells_no_stray(source, old edits) { rewrite.respells_no_stray(source, edits) }

  found = evidence.found
  top = found.members.first_where(at => not is_stray(source, at)) else return
  for row in reading {
    at = row.first
    if at < found.first or at > found.last or edits[at] is not :keep { continue }
    if is_set_apart(evidence.passage, found, at) or is_stray(source, at) { continue }
    is_row = found.is_member(at) or row.is_joined() or not row.pieces[0].is_plain_text()
    spacing =
      respacing(evidence.passage[at].has_spaced_prefix, evidence.passage[top].has_spaced_prefix)
    if is_row and (source[at].quote != source[top].quote or spacing is not :same) {
      edits[at] = :respell(top, spacing)
    }
  }
}

table respacing(has_space: Bool, needs_space: Bool) -> Spacing {
  false | true  => :add_space
  true  | false => :drop_space
  _     | _     => :same
}

// A row that's laid out with tabs gets tabs, since spaces would line up behind only some prefixes.
fn gap_before(row: Row, piece: Int) -> Gap {
  start = row.pieces[piece - 1].end
  end = row.pieces[piece].start
  tabs = end / tab_stop - start / tab_stop
  if row.pieces[0].is_tabbed() and end % tab_stop == 0 and end - start > 1 {
    Gap { tabs }
  } else {
    Gap { spaces: end - start }
  }
}
