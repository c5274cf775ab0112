// Decides on the repairs to one passage.
import ./anchors { without_false_anchors }
import ./cuts { CutTable, undo_cuts }
import ./doubtful_rows { doubts_about }
import ./doubts { Doubt }
import ./evidence { Evidence }
import ./inference { gather_evidence }
import ./layout { Layout }
import ./leftovers { find_leftovers }
import ./lines { Line, is_stray, lacks_marks }
import ./overflows { lone_overflow }
import ./plan_doubts { drop_needless_notes, note_joined_strays, note_leftovers }
import ./prefixes { measure_past_prefixes }
import ./readings { best_reading }
import ./refusals { shortened, without_refused_strays }
import ./remarks { with_row_endings }
import ./respelling { even_out_prefixes }
import ./rewrite { Edit, Gap, is_joined }
import ./rows { Row, end_of, is_own }
import ./rules { ReadTable, follows_tables, names_line }
import ./seams { doubts_about_cut_rows, doubts_about_run_words }
import ./search { find_choices }
import ./shapes { Shape, Span, tab_stop }
import ./signs { doubts_about_signs }
import ./sparse_rows { with_sparse_rows }
import ./tables { Table, find_table }
import ./widths { Widths }

part proofs/repairs

pub data Plan {
  edits: List<Edit>,
  doubts: List<Doubt> = [],
  extents: List<Span> = [],         // each table's lines, from its first row to the end of its last
  in_shown_cuts: Set<Int> = Set(),  // the pieces of the tables whose cut shows
  tables: ProofOnly<List<ReadTable>> = proof_only([]),
}

pub fn plan_repairs(source: [Line]) -> Plan {
  spec as_written = shapes.measure(source)
  spec measured = measure_past_prefixes(source)
  claim result.edits.size == source.size and follows_tables(result.edits, result.tables)

  // Mending a table leaves the prose and the intact tables around it alone.
  claim every each in result.tables { each.spares_the_rest(measured) }
  claim rules.respells_only_rows(measured, result.edits, result.tables)
  claim every at in 0..source.size {
    if rules.is_intact_row(measured, at) or rules.is_aligned_row(as_written, at) {
      not is_joined(result.edits, at)
    }
  }

  // A whole row is neither joined to the line above it nor noted as a piece, however ragged it is.
  claim every at in 0..source.size {
    if rules.is_whole_row(measured, at) {
      not is_joined(result.edits, at) and not names_line(result.doubts, at)
    }
  }

  // Nor is a spreadsheet's row noted as one.
  claim every at in 0..source.size {
    if rules.is_sheet_row(measured, at) { not names_line(result.doubts, at) }
  }

  // A remark keeps its own line and its prefix, and under the last row it ends the table.
  claim every at in 0..source.size {
    if rules.is_spared_remark(measured, result.tables, at) {
      result.edits[at] is :keep and not is_joined(result.edits, at + 1)
    }
  }

  claim every each in result.tables { each.stops_at_remark(measured) }

  // A line with a letter or a digit is never joined to a horizontal rule.
  claim every each in result.tables { each.keeps_rules_bare(measured) }

  // Where nothing is joined, nothing changes at all.
  claim result.keeps_all() or result.edits.any(change => change is :join(_))
  claim if source.all(line => shapes.is_plain_prose(line.text)) { result.keeps_all() }
  claim if rules.needs_no_repair(as_written) { result.keeps_all() }

  // An intact table with bars is unchanged, padded or not, and none of its lines is noted as a
  // piece.
  claim if rules.is_barred_table(as_written) {
    result.keeps_all() and every at in 0..source.size { not names_line(result.doubts, at) }
  }

  // Nor is such a table touched where it's found among other lines.
  claim every at, line in as_written {
    if line.barring is :intact {
      result.edits[at] is :keep
        and not is_joined(result.edits, at + 1)
        and not names_line(result.doubts, at)
    }
  }

  // A table is never changed on the strength of one line that would only lengthen a last cell.
  claim every each in result.tables { not each.rests_on_one_overflow() }

  // Each piece that's left over has a note of its own.
  claim every each in result.tables { rules.has_every_line(each.evidence.found, each.reading) }
  claim every at in 0..source.size {
    if result.leaves(at) and not rules.needs_no_note(measured, at, result.keeps_all()) {
      is_joined(result.edits, at) or names_line(result.doubts, at)
    }
  }

  // A stray is only joined to an unfinished row, and with a note. Otherwise it's untouched.
  claim result.spares_strays(source, measured) and rewrite.keeps_levels(source, result.edits)
  claim every at in 0..source.size {
    if lacks_marks(source, at) {
      if is_joined(result.edits, at) {
        rules.lists_line(result.doubts, at) and not names_line(result.doubts, at)
      } else {
        result.edits[at] is :keep and not is_joined(result.edits, at + 1)
      }
    }
  }

  // A row is named if a piece that it takes may have lost a "more than" sign.
  claim every piece in 0..source.size {
    every first in 0..piece {
      if rules.is_in_row(result.edits, first, piece)
          and rules.may_lose_sign(source[first], source[piece]) {
        rules.names_sign(result.doubts, first, piece)
      }
    }
  }

  // So is a row in which two words were run together, unless its table's cut shows.
  claim every at in 0..source.size {
    if rules.runs_words_together(measured, result.edits, at) {
      rules.names_join(result.doubts, at) or result.in_shown_cuts.has(at)
    }
  }

  passage = measure_past_prefixes(source)
  var plan = Plan { edits: List.filled(source.size, Edit.keep) }, from = 0
  var leftovers = List<Int>(), latest = List<Int>()
  while find_table(passage, from) is some(next) {
    // Each table leaves the plan sound, and the claims on prose, rows and remarks follow from that.
    invariant plan.edits.size == source.size and plan.is_sound(passage)
    invariant plan.spares_strays(source, passage)  // So do those on strays.
    invariant if rules.has_no_columns(passage) { plan.keeps_all() }
    invariant every at in 0..source.size {
      if plan.leaves(at) { leftovers.has(at) or (latest.has(at) and at <= from) }
    }

    found = with_row_endings(passage, with_sparse_rows(passage, next))

    // The table before looked past its last row, but this one is the judge of its own lines.
    leftovers.append(latest.filter(at => at <= found.first))
    spec before = plan
    prove every at in 0..source.size {
      if before.leaves(at) { leftovers.has(at) }
    }

    latest = if undo_cuts(source, passage, found) is some(cut) {
      plan.uncut(source, passage, found, cut)
    } else {
      plan.unwrap(source, passage, without_false_anchors(passage, found))
    }

    prove plan.lists_new_pieces(before, found, latest)
    from = end_of_last_row(plan.edits, found)
    plan.extents.push(Span { start: found.first, end: from })
  }

  proof edits_need_joins(plan, passage)
  proof spares_intact_tables(plan, passage)
  proof rows_are_aligned(as_written)
  proof spares_remarks(plan, passage)
  proof spares_barred_rows(plan, passage)
  proof spares_left_strays(plan, source, passage)
  note_leftovers(edit plan, leftovers + latest)
  drop_needless_notes(edit plan, passage)
  note_joined_strays(edit plan, source)
  plan.doubts.append(doubts_about_run_words(passage, plan.edits, plan.in_shown_cuts, plan.doubts))
  plan.doubts.append(doubts_about_signs(source, plan.edits))
  plan
}

fn end_of_last_row(edits: [Edit], found: Table) -> Int {
  claim result > found.last and every at in result..found.end { not is_joined(edits, at) }

  last_join = edits[found.last..found.end].find_last_where(change => change is :join(_))
  found.last + (last_join else 0) + 1
}

pub spec fn Plan.leaves(self, at: Int) -> Bool { @tables.any(each => each.leaves(at)) }

// The list has the pieces of the table that was added since `before`, which come before the next
// one.
spec fn Plan.lists_new_pieces(self, before: Plan, found: Table, pieces: [Int]) -> Bool {
  every at in 0..@edits.size {
    if @leaves(at) and not before.leaves(at) {
      pieces.has(at) and (at <= found.last + 1 or (at <= found.end and is_joined(@edits, at - 1)))
    }
  }
}

pub fn Plan.keeps_all(self) -> Bool { @edits.all(change => change is :keep) }

pub fn Plan.joins_stray(self, source: [Line], at: Int) -> Bool {
  @edits.get(at) is some(:join(_)) and is_stray(source, at)
}

pub fn Plan.joined_strays(self, source: [Line]) -> List<Int> {
  claim every at in 0..@edits.size {
    result.has(at) == (is_joined(@edits, at) and lacks_marks(source, at))
  }

  var strays = List<Int>()
  for at in 0..@edits.size {
    if @joins_stray(source, at) { strays.push(at) }
  }

  strays
}

// The position in `extents` of the table that joined this line.
pub fn Plan.table_of(self, at: Int) -> Int { @extents.partition_point(extent => extent.end <= at) }

// The first line of the row that this line ends up in.
pub fn Plan.row_start(self, at: Int) -> Int {
  @edits[..=at].find_last_where(change => change is not :join(_))
    else panic("a passage's first line is never joined")
}

spec fn Plan.is_sound(self, passage: [Shape]) -> Bool { rules.are_sound(passage, @edits, @tables) }

spec fn Plan.spares_strays(self, source: [Line], passage: [Shape]) -> Bool {
  rewrite.respells_no_stray(source, @edits) and every each in @tables {
    identical(each.evidence.passage, passage)
      and rules.heeds_refusals(source, each.evidence, each.reading)
  }
}

// Returns the lines that are left over.
fn Plan.uncut(
  edit self,
  source: [Line],
  passage: [Shape],
  found: Table,
  cut: CutTable,
) -> List<Int> {
  proved require cuts.are_cut_rows(passage, found, cut.reading) and found.has_sane_bounds()
  claim @edits.size == (old @edits).size and @lists_new_pieces(old self, found, result)
  claim if (old self).is_sound(passage) { @is_sound(passage) }
  claim if (old self).spares_strays(source, passage) { @spares_strays(source, passage) }

  reading = cut.reading
  pattern = Layout(reading.map(row => row.shape()))
  evidence = Evidence { passage, found, pattern, wraps: Widths(passage[found.first..=found.last]) }
  var allowed = without_refused_strays(source, evidence, reading)
  if lone_overflow(evidence, allowed) is not none {
    allowed = shortened(evidence, reading, reading.map(_ => 1))
  }

  if cut.shows {
    for row in allowed {
      for at in row.first + 1..row.end() { @in_shown_cuts.add(at) }
    }
  }

  @doubts.append(doubts_about_cut_rows(passage, allowed, cut.is_sure))
  @adopt(source, evidence, allowed)
}

// Returns the lines that are left over.
fn Plan.unwrap(edit self, source: [Line], passage: [Shape], found: Table) -> List<Int> {
  proved require found.has_sane_bounds()
  claim @edits.size == (old @edits).size and @lists_new_pieces(old self, found, result)
  claim if (old self).is_sound(passage) { @is_sound(passage) }
  claim if (old self).spares_strays(source, passage) { @spares_strays(source, passage) }

  evidence = gather_evidence(passage, found)
  choices = find_choices(evidence, found.start, found.end)
  var reading = without_refused_strays(source, evidence, best_reading(choices))
  refused = lone_overflow(evidence, reading)
  if refused is not none { reading = choices.map(rivals => copy rivals[0]) }
  @doubts.append(
    doubts_about(source, evidence, choices, reading).filter(doubt => doubt.first != refused)
  )
  prove if (old self).is_sound(passage) { @is_sound(evidence.passage) }
  var leftovers = @adopt(source, evidence, reading)
  if refused is some(at) { leftovers.push_unique(at) }
  leftovers
}

// Every edit is made here, so each way of reading a table has to meet these conditions.
// Returns the lines that are left over.
fn Plan.adopt(edit self, source: [Line], evidence: Evidence, reading: [Row]) -> List<Int> {
  spec adopted = ReadTable { evidence, reading }
  spec passage = evidence.passage
  proved require not adopted.rests_on_one_overflow() and adopted.spares_the_rest(passage)
  proved require rules.has_every_line(evidence.found, reading)
  proved require rules.heeds_refusals(source, evidence, reading)
  proved require every row in reading { end_of(row) <= evidence.found.end }
  claim @edits.size == (old @edits).size and @lists_new_pieces(old self, evidence.found, result)
  claim if (old self).is_sound(passage) { @is_sound(passage) }
  claim if (old self).spares_strays(source, passage) { @spares_strays(source, passage) }

  join_rows(edit @edits, reading)
  if reading.any(row => row.is_joined() and is_own(evidence.found, row)) {
    even_out_prefixes(edit @edits, source, evidence, reading)
  }

  @tables = proof_only(@tables + [adopted])
  find_leftovers(evidence, reading)
}

fn join_rows(edit edits: [Edit], reading: [Row]) {
  claim every at in 0..edits.size {
    if reading.any(row => row.joins(at)) {
      is_joined(edits, at)
    } else {
      edits[at] == (old edits)[at]
    }
  }

  for row in reading { join_row(edit edits, row) }
}

fn join_row(edit edits: [Edit], row: Row) {
  claim every at in 0..edits.size {
    if row.joins(at) { is_joined(edits, at) } else { edits[at] == (old edits)[at] }
  }

  for piece in 1..row.pieces.size { edits[row.first + piece] = :join(gap_before(row, piece)) }
}

// A row that's laid out with tabs gets tabs, since spaces would line up behind only some prefixes.
fn gap_before(row: Row, piece: Int) -> Gap {
  start = row.pieces[piece - 1].end
  end = row.pieces[piece].start
  tabs = end / tab_stop - start / tab_stop
  if row.pieces[0].is_tabbed() and end % tab_stop == 0 and end - start > 1 {
    Gap { tabs }
  } else {
    Gap { spaces: end - start }
  }
}
