// Decides on the repairs to one passage.
import ./doubts { Doubt, doubts_about }
import ./inference { gather_evidence }
import ./lines { Line }
import ./readings { best_reading }
import ./rewrite { Edit, Gap }
import ./rows { Row }
import ./shapes { tab_stop }
import ./tables { Table, find_table }

pub data Plan { edits: List<Edit>, doubts: List<Doubt> = [] }

pub fn plan_repairs(source: [Line]) -> Plan {
  passage = shapes.measure(source)
  var plan = Plan { edits: List.filled(source.size, Edit.keep) }, from = 0
  while find_table(passage, from) is some(found) {
    evidence = gather_evidence(passage, found)
    choices = evidence.choices(found.start, found.end)
    reading = best_reading(choices)
    plan.doubts.append(doubts_about(evidence, choices, reading))
    from = found.last + 1
    for row in reading.filter(each => each.is_joined()) {
      from = max(from, row.end())
      for at in 1..row.pieces.size { plan.edits[row.first + at] = :join(gap_before(row, at)) }
    }

    if reading.any(row => row.is_joined()) { plan.even_out_prefixes(source, found) }
  }

  plan
}

// Rows wouldn't line up behind a mix of ">>" and "> >".
fn Plan.even_out_prefixes(edit self, source: [Line], found: Table) {
  for at in found.first..=found.last {
    if @edits[at] is :keep and source[at].quote != source[found.first].quote {
      @edits[at] = :requote(found.first)
    }
  }
}

// A row that's laid out with tabs gets tabs, since spaces would line up behind only some prefixes.
fn gap_before(row: Row, piece: Int) -> Gap {
  start = row.pieces[piece - 1].end
  end = row.pieces[piece].start
  tabs = end / tab_stop - start / tab_stop
  if row.pieces[0].is_tabbed() and end % tab_stop == 0 and end - start > 1 {
    Gap { tabs }
  } else {
    Gap { spaces: end - start }
  }
}
