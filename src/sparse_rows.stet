// A row with empty cells can show too little of the pattern to be an anchor, and would then pass
// for a fragment. This makes anchors of such rows.
import ./anchors { without_false_anchors }
import ./costs
import ./grids { is_lined_up }
import ./layout { Layout }
import ./shapes { Shape }
import ./tables { Table, has_inner_border }

pub fn with_sparse_rows(passage: [Shape], take found: Table) -> Table {
  proved require found.has_sane_bounds()
  claim result.has_sane_bounds() and result.start == (old found).start

  if has_inner_border(passage[found.first]) { return found }
  rows = find_sparse_rows(passage, without_false_anchors(passage, found))
  found.anchors = merged(found.anchors, rows)
  found.members = merged(found.members, rows)
  if rows.last() is some(at) and found.last < at < found.end { found.last = at }
  found.sparse_rows = rows
  found
}

fn merged(some_lines: [Int], others: [Int]) -> List<Int> {
  var all_lines = (some_lines + others).sorted()
  all_lines.dedup()
  all_lines
}

// A fragment can keep to the first columns by chance, so it takes one more sign.
fn find_sparse_rows(passage: [Shape], found: Table) -> List<Int> {
  pattern = Layout(found.anchors.map(at => passage[at]))
  first_with_digit = passage[found.first..found.end].find_where(line => line.has_digit())
  var rows = List<Int>()
  for at in found.first + 1..found.end {
    line = passage[at]
    if found.is_anchor(at) or line.is_rule or line.cell_count() < 2 { continue }
    cells = pattern.cells(line.words)
    if not cells.all(cell => is_lined_up(pattern, cell)) or not costs.reads_as_row(pattern, line) {
      continue
    }

    has_key = costs.could_be_key(pattern, cells[0])
    if costs.has_keys(pattern) and cells[0].column == 0 and not has_key { continue }
    skips_column = cells[cells.size - 1].column != cells.size - 1

    // A row's overflow comes right under its beginning, or under a short piece of it.
    is_under_overflow =
      not found.is_member(at - 1) and rows.last() != at - 1 and passage[at - 1].cell_count() > 1
    if (has_key and not cells[0].is_number())
        or ((has_key or skips_column) and cells.size > 2)
        or is_under_overflow
        or first_with_digit == at - found.first {
      rows.push(at)
    }
  }

  rows
}
