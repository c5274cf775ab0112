// Settles a plan's doubts about pieces. That has to wait until all the passage's tables are read,
// since one table may join a line that the table above it left.
import ./doubts { Doubt }
import ./leftovers { needs_no_note }
import ./lines { Line, lacks_marks }
import ./repairs { Plan }
import ./rewrite { end_of_row, is_joined }
import ./rules { names_line }
import ./shapes { Shape }

// Names each line that no table joined after all, unless it's named already.
pub fn note_leftovers(edit plan: Plan, leftovers: [Int]) {
  claim identical(plan, Plan { ..old plan, doubts: plan.doubts })
  claim every at in leftovers { is_joined(plan.edits, at) or names_line(plan.doubts, at) }

  left_alone = plan.doubts.filter(doubt => doubt.is_about_piece())
  noted = Set.of(left_alone.map(doubt => (doubt.first, doubt.end)))
  for done, at in leftovers {
    invariant every doubt in left_alone { plan.doubts.has(doubt) }
    invariant every each in leftovers[..done] {
      is_joined(plan.edits, each) or names_line(plan.doubts, each)
    }

    if plan.edits[at] is not :join(_) and not noted.has((at, at + 1)) {
      plan.doubts.push(Doubt { first: at, end: at + 1, reason: :maybe_fragment })
    }
  }
}

pub fn drop_needless_notes(edit plan: Plan, passage: [Shape]) {
  claim identical(plan, Plan { ..old plan, doubts: plan.doubts })
  claim every at in 0..passage.size {
    names_line(plan.doubts, at)
      == (names_line(old plan.doubts, at)
        and not rules.needs_no_note(passage, at, plan.keeps_all()))
  }

  is_unchanged = plan.keeps_all()
  plan.doubts = plan.doubts.filter(
    doubt => not (doubt.is_about_piece() and needs_no_note(passage, doubt.first, is_unchanged))
  )
}

// Gives each table that took strays its one "requoted" note (rule 12).
pub fn note_joined_strays(edit plan: Plan, source: [Line]) {
  claim identical(plan, Plan { ..old plan, doubts: plan.doubts })
  claim every at in 0..plan.edits.size {
    if is_joined(plan.edits, at) and lacks_marks(source, at) {
      rules.lists_line(plan.doubts, at) and not names_line(plan.doubts, at)
    } else {
      names_line(plan.doubts, at) == names_line(old plan.doubts, at)
    }
  }

  // The table above may have doubted a line that the next one joined.
  plan.doubts = plan.doubts.filter(
    doubt => not (doubt.is_about_piece() and plan.joins_stray(source, doubt.first))
  )
  joined = plan.joined_strays(source)
  by_table = joined.chunks_by(at => plan.table_of(at))
  prove by_table.flat_map(strays => strays) == joined
  lists = by_table.map(strays => list_strays(plan, strays))
  prove every at in joined { rules.lists_line(lists, at) }
  plan.doubts.append(lists)
}

fn list_strays(plan: Plan, strays: [Int]) -> Doubt {
  claim result.reason is :requoted
  claim every at in strays {
    any offset in result.listed { result.first + offset == at }
  }

  first = plan.row_start(strays[0])
  end = end_of_row(plan.edits, strays[strays.size - 1])
  Doubt { first, end, reason: :requoted, listed: strays.map(at => at - first) }
}
