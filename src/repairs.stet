// Decides on the repairs to one passage.
import ./cuts { undo_cuts }
import ./doubts { Doubt, doubts_about }
import ./inference { gather_evidence }
import ./lines { Line }
import ./readings { best_reading }
import ./rewrite { Edit, Gap }
import ./rows { Row }
import ./shapes { Shape, tab_stop }
import ./tables { Table, find_table }

pub data Plan { edits: List<Edit>, doubts: List<Doubt> = [] }

pub fn plan_repairs(source: [Line]) -> Plan {
  passage = shapes.measure(source)
  var plan = Plan { edits: List.filled(source.size, Edit.keep) }, from = 0
  while find_table(passage, from) is some(found) {
    if undo_cuts(source, passage, found) is some(cut_rows) {
      plan.join_rows(source, found, cut_rows)
    } else {
      plan.unwrap(source, passage, found)
    }

    last_join = plan.edits[found.last..found.end].find_last_where(change => change is :join(_))
    from = found.last + (last_join else 0) + 1
  }

  plan
}

fn Plan.unwrap(edit self, source: [Line], passage: [Shape], found: Table) {
  evidence = gather_evidence(passage, found)
  choices = evidence.choices(found.start, found.end)
  reading = best_reading(choices)
  @doubts.append(doubts_about(evidence, choices, reading))
  @join_rows(source, found, reading)
}

fn Plan.join_rows(edit self, source: [Line], found: Table, reading: [Row]) {
  for row in reading {
    for at in 1..row.pieces.size { @edits[row.first + at] = :join(gap_before(row, at)) }
  }

  if reading.any(row => row.is_joined()) { @even_out_prefixes(source, found) }
}

// Rows wouldn't line up behind a mix of ">>" and "> >".
fn Plan.even_out_prefixes(edit self, source: [Line], found: Table) {
  for at in found.first..=found.last {
    if @edits[at] is :keep and source[at].quote != source[found.first].quote {
      @edits[at] = :requote(found.first)
    }
  }
}

// A row that's laid out with tabs gets tabs, since spaces would line up behind only some prefixes.
fn gap_before(row: Row, piece: Int) -> Gap {
  start = row.pieces[piece - 1].end
  end = row.pieces[piece].start
  tabs = end / tab_stop - start / tab_stop
  if row.pieces[0].is_tabbed() and end % tab_stop == 0 and end - start > 1 {
    Gap { tabs }
  } else {
    Gap { spaces: end - start }
  }
}
