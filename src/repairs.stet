// Decides on the repairs to one passage.
import ./doubts { Doubt, doubts_about }
import ./inference { gather_evidence }
import ./lines { Line }
import ./readings { best_reading }
import ./rewrite { Edit, Gap }
import ./rows { Row }
import ./shapes
import ./tables { find_table }

pub data Plan { edits: List<Edit>, doubts: List<Doubt> = [] }

pub fn plan_repairs(source: [Line]) -> Plan {
  passage = shapes.measure(source)
  var plan = Plan { edits: List.filled(source.size, Edit.keep) }, from = 0
  while find_table(passage, from) is some(found) {
    evidence = gather_evidence(passage, found)
    choices = evidence.choices(found.start, found.end)
    reading = best_reading(choices)
    plan.doubts.append(doubts_about(evidence, choices, reading))
    from = found.last + 1
    for row in reading.filter(each => each.is_joined()) {
      from = max(from, row.end())
      for at in 1..row.pieces.size { plan.edits[row.first + at] = :join(gap_before(row, at)) }
    }
  }

  plan
}

fn gap_before(row: Row, piece: Int) -> Gap {
  Gap { spaces: row.pieces[piece].start - row.pieces[piece - 1].end }
}
