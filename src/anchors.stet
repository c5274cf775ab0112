// Where every row was wrapped, the fragments have many cells, and enough of those can line up by
// chance for one to pass for an anchor. This makes such lines mere members, which may be joined.
import ./costs
import ./layout { Layout }
import ./shapes { Shape }
import ./tables { Table, has_inner_border, keeps_to_columns, words_line_up }
import ./widths { narrowest_likely_width }

pub fn without_false_anchors(passage: [Shape], take found: Table) -> Table {
  claim result == Table { ..old found, anchors: result.anchors }

  // Sparse rows are only added once the anchors are sure.
  if not found.sparse_rows.is_empty() { return found }
  top = found.anchors.first_where(at => not passage[at].is_rule) else return found
  is_narrow = found.anchors.all(at => passage[at].end <= narrowest_likely_width)
  if is_narrow or has_inner_border(passage[top]) { return found }
  found.anchors = anchors_under_heading(passage, found, top)
  found.anchors = anchors_like_sure_ones(passage, found)
  found
}

// A heading can be loosely aligned, so it only counts if it was wrapped and many rows keep to it.
fn anchors_under_heading(passage: [Shape], found: Table, top: Int) -> List<Int> {
  heading = passage[top]
  next = passage.get(top + 1) else return found.anchors
  if next.is_rule or keeps_to_columns(next, heading) { return found.anchors }
  regular = found.anchors.filter(at => at <= top or keeps_to_columns(passage[at], heading))
  if can_set_standard(found, regular) { with_runs(found, regular) } else { found.anchors }
}

fn anchors_like_sure_ones(passage: [Shape], found: Table) -> List<Int> {
  sure = found.anchors.filter(at => is_sure(passage, found, at))
  if not can_set_standard(found, sure) { return found.anchors }
  pattern = Layout(sure.map(at => passage[at]))
  regular = found.anchors.filter(at => {
    is_sure(passage, found, at)
      or words_line_up(passage[at], passage[found.first])
      or costs.reads_as_row(pattern, passage[at])
  })

  with_runs(found, regular)
}

// Three odd anchors together are likelier to be a second table that shares the first columns.
fn with_runs(found: Table, regular: [Int]) -> List<Int> {
  kept = Set.of(regular)
  var anchors = List<Int>()
  for run in found.anchors.chunks_by(at => kept.has(at)) {
    if kept.has(run[0]) or run.size >= 3 { anchors.extend(run) }
  }

  anchors
}

fn can_set_standard(found: Table, some_anchors: [Int]) -> Bool {
  some_anchors.size > 1 and some_anchors.size * 3 >= found.anchors.size
}

// A plain fragment comes between the beginnings of two rows.
fn is_sure(passage: [Shape], found: Table, anchor: Int) -> Bool {
  if anchor == found.first { return true }
  [anchor - 1, anchor + 1].any(at => {
    found.is_between_rows(at)
      and not found.is_anchor(at)
      and passage[at].start <= 1
      and passage[at].cell_count() > 1
      and not words_line_up(passage[at], passage[anchor])
  })
}
