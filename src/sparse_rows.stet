// A row with empty cells can show too little of the pattern to be an anchor, and would then pass
// for a fragment. This makes anchors of such rows.
import ./anchors { without_false_anchors }
import ./costs
import ./grids { is_lined_up }
import ./headings { could_be_heading }
import ./layout { Layout }
import ./shapes { Shape }
import ./tables { Table, has_inner_border }

pub fn with_sparse_rows(passage: [Shape], take found: Table) -> Table {
  proved require found.has_sane_bounds()
  claim result.has_sane_bounds() and result.start == (old found).start

  if has_inner_border(passage[found.first]) { return found }
  sure = without_false_anchors(passage, found)
  var rows = rows_of_intact_table(passage, sure)
  if rows.is_empty() { rows = rows_among_fragments(passage, sure) }
  if rows.is_empty() { return found }
  found.anchors = merged(sure.anchors, rows)
  found.members = merged(found.members, rows)
  if found.start <= rows[0] < found.first { found.first = rows[0] }
  if rows.last() is some(at) and found.last < at < found.end { found.last = at }
  found.sparse_rows = rows
  found
}

fn merged(some_lines: [Int], others: [Int]) -> List<Int> {
  var all_lines = (some_lines + others).sorted()
  all_lines.dedup()
  all_lines
}

// Under an inline reply there's no heading to show the columns. But the lines with several cells
// are all rows if they keep to the same ones. Returns those that aren't anchors yet.
fn rows_of_intact_table(passage: [Shape], found: Table) -> List<Int> {
  candidates = List
    .filled_by(found.end - found.start, offset => found.start + offset)
    .filter(at => passage[at].cell_count() > 1 and not passage[at].is_rule)
  if candidates.all(at => found.is_anchor(at)) { return [] }
  var from = candidates.partition_point(at => at < found.first)
  var to = candidates.partition_point(at => at <= found.last)
  if not share_columns(passage, candidates[from..to]) { return [] }
  while to < candidates.size and share_columns(passage, candidates[from..to + 1]) { to += 1 }
  while from > 0 and share_columns(passage, candidates[from - 1..to]) { from -= 1 }
  rows = candidates[from..to].filter(at => not found.is_anchor(at))
  if recur_like_fragments(passage, found, rows) { [] } else { rows }
}

// Fragments are much alike, so if one keeps to the columns by chance, they all may. They're short
// lines under about every other row.
fn recur_like_fragments(passage: [Shape], found: Table, lines: [Int]) -> Bool {
  if lines.size < 2 or lines.size * 2 < found.anchors.size { return false }
  longest = found.anchors.map(at => passage[at].end).max() else panic("a table has an anchor")
  every position, at in lines {
    lines.get(position + 1) != at + 1
      and passage[at].cell_count() == passage[lines[0]].cell_count()
      and passage[at].end * 3 < longest * 2
  }
}

data PlacedCell { start: Int, end: Int, has_letter: Bool, has_digit: Bool }

// Whether the cells that overlap share an edge, and are all words or all numbers. A heading's don't
// count, but its fragment's do.
fn share_columns(passage: [Shape], rows: [Int]) -> Bool {
  top = rows.first() else return false
  body = if could_be_heading(passage[top]) { rows[1..] } else { rows }
  cells = body.flat_map(at => placed_cells(passage[at])).sorted_by(cell => cell.start)
  var from = 0, end = 0
  for at in 0..=cells.size {
    if at > from and (at == cells.size or cells[at].start >= end + 2) {
      if not is_one_column(cells[from..at], from == 0) { return false }
      from = at
    }

    end = max(end, cells.get(at)?.end else 0)
  }

  true
}

fn placed_cells(line: Shape) -> List<PlacedCell> {
  line.cells().map(cell => {
    text = line.words
      .filter(word => cell.start <= word.start < cell.end)
      .flat_map(word => copy word.text)
    PlacedCell {
      start: cell.start,
      end: cell.end,
      has_letter: text.any(byte => byte.is_letter() or byte >= 0x80),
      has_digit: text.any(byte => byte.is_digit()),
    }
  })
}

// Every line begins at the margin, so in the first column, codes and names are told apart too.
fn is_one_column(cells: [PlacedCell], is_first: Bool) -> Bool {
  top = cells[0]
  (cells.all(cell => cell.start == top.start) or cells.all(cell => cell.end == top.end))
    and cells.all(
      cell => cell.has_letter == top.has_letter
        and (not is_first or cell.has_digit == top.has_digit)
    )
}

// A fragment can keep to the first columns by chance, so it takes one more sign.
fn rows_among_fragments(passage: [Shape], found: Table) -> List<Int> {
  pattern = Layout(found.anchors.map(at => passage[at]))
  first_with_digit = passage[found.first..found.end].find_where(line => line.has_digit())
  var rows = List<Int>()
  for at in found.first + 1..found.end {
    line = passage[at]
    if found.is_anchor(at) or line.is_rule or line.cell_count() < 2 { continue }
    cells = pattern.cells(line.words)
    if not cells.all(cell => is_lined_up(pattern, cell)) or not costs.reads_as_row(pattern, line) {
      continue
    }

    has_key = costs.could_be_key(pattern, cells[0])
    if costs.has_keys(pattern) and cells[0].column == 0 and not has_key { continue }
    skips_column = cells[cells.size - 1].column != cells.size - 1

    // A row's overflow comes right under its beginning, or under a short piece of it.
    is_under_overflow =
      not found.is_member(at - 1) and rows.last() != at - 1 and passage[at - 1].cell_count() > 1
    if (has_key and not cells[0].is_number())
        or ((has_key or skips_column) and cells.size > 2)
        or is_under_overflow
        or first_with_digit == at - found.first {
      rows.push(at)
    }
  }

  rows
}
