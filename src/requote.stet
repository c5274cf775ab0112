// With --requote, a passage goes on past the strays of a table that takes some. To find those
// tables, each stretch of lines is first planned as a whole. All else is split as without the
// option.
import ./lines { Line, have_line_breaks, is_stray }
import ./messages { Passage, first_passage, first_stretch }
import ./repairs { Plan, plan_repairs }
import ./shapes { Shape, Span }

// The passages have just these lines, and each has its plan.
pub spec fn are_planned(all_lines: [Line], passages: [Passage], plans: [Plan]) -> Bool {
  passages.flat_map(passage => passage.lines) == all_lines
    and plans.size == passages.size
    and every at in 0..passages.size - 1 { passages[at].ends_line() }
    and every at, passage in passages { is_plan_of(passage, plans[at]) }
}

pub spec fn is_plan_of(passage: Passage, plan: Plan) -> Bool {
  plan_repairs(passage.lines) returns _
    and plan_repairs(passage.lines).edits == plan.edits
    and plan_repairs(passage.lines).doubts == plan.doubts
}

pub fn plan_with_strays(all_lines: [Line]) -> (List<Passage>, List<Plan>) {
  proved require have_line_breaks(all_lines)
  claim are_planned(all_lines, result.0, result.1)

  sizes = propose_passages(all_lines)
  var passages = List<Passage>(), plans = List<Plan>(), start = 0
  while start < all_lines.size {
    invariant every at, done in passages {
      done.ends_line() or (at == passages.size - 1 and start == all_lines.size)
    }

    (passage, plan) = plan_first_passage(all_lines[start..], sizes.get(start))
    start += passage.lines.size
    passages.push(passage)
    plans.push(plan)
  }

  (passages, plans)
}

fn plan_first_passage(rest: [Line], proposed_size: Int?) -> (Passage, Plan) {
  proved require have_line_breaks(rest)
  claim result.0.lines.size <= rest.size and result.0.lines == rest[..result.0.lines.size]
  claim is_plan_of(result.0, result.1)

  if proposed_size is some(size) {
    proposed = first_stretch(rest[..size])
    plan = plan_repairs(proposed.lines)
    if not plan.joined_strays(proposed.lines).is_empty() { return (proposed, plan) }
  }

  passage = first_passage(rest)
  (passage, plan_repairs(passage.lines))
}

// Returns the size of each passage that should have strays, by its first line.
fn propose_passages(all_lines: [Line]) -> Map<Int, Int> {
  proved require have_line_breaks(all_lines)

  // A stretch is searched once, and what's left of it may hold tables at lower levels.
  var sizes = Map<Int, Int>(), searched_by_level = Map<Int, Int>(), start = 0
  while start < all_lines.size {
    edit searched = searched_by_level.get_or_insert(all_lines[start].depth(), 0)
    if start >= searched {
      stretch = first_stretch(all_lines[start..]).lines
      searched = start + stretch.size
      for span in passages_with_strays(stretch) {
        sizes[start + span.start] = span.end - span.start
      }
    }

    start += sizes.get(start) else first_passage(all_lines[start..]).lines.size
  }

  sizes
}

// Neighboring lines at the table's level stay in one passage, since some rules look at three of
// them.
fn passages_with_strays(stretch: [Line]) -> List<Span> {
  if not could_take_strays(stretch) { return [] }
  var passages = List<Span>()
  for found in requoted_tables(stretch, plan_repairs(stretch)) {
    var start = found.start, end = found.end
    while start > 0 and not is_stray(stretch, start - 1) { start -= 1 }
    while end < stretch.size and not is_stray(stretch, end - 1) and not is_stray(stretch, end) {
      end += 1
    }

    if passages.last() is some(above) and start < above.end {
      passages[passages.size - 1].end = end
    } else {
      passages.push(Span { start, end })
    }
  }

  passages
}

// It takes two rows, so one must come after a stray.
fn could_take_strays(stretch: [Line]) -> Bool {
  level = stretch[0].depth()
  first_stray = stretch.find_where(line => line.depth() < level) else return false
  stretch[first_stray..].any(line => line.depth() == level)
    and stretch.any(line => line.depth() == level and Shape(line.text, 0).cell_count() > 1)
}

// Returns the lines of each table that takes strays, with any pieces that are left under its last
// row.
pub fn requoted_tables(source: [Line], plan: Plan) -> List<Span> {
  pieces = Set.of(plan.doubts.filter(doubt => doubt.is_about_piece()).map(doubt => doubt.first))
  var found = List<Span>()
  joined = plan.joined_strays(source)
  for strays in joined.chunks_by(at => plan.table_of(at)) {
    position = plan.table_of(strays[0])
    var start = min(plan.extents[position].start, plan.row_start(strays[0]))
    while is_stray(source, start) { start += 1 }
    var end = plan.extents[position].end
    while pieces.has(end) and plan.extents.get(position + 1)?.start != end { end += 1 }
    found.push(Span { start, end: end_at_remark(source, end) })
  }

  found
}

// A remark under the last row ends the table, even if the rest of that reply lines up with it.
fn end_at_remark(source: [Line], end: Int) -> Int {
  var first = end
  while is_stray(source, first - 1) { first -= 1 }
  remark = source[first..end].find_where(line => Shape(line.text, 0).is_remark) else return end
  first + remark + 1
}
