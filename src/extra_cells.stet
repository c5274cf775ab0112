// Names the joined rows that have more cells than their heading. That takes the whole email, since
// an inline reply puts the rows under it in another passage.
import ./doubts { Doubt }
import ./headings { could_set_cell_count }
import ./lines { Line }
import ./messages { is_authored }
import ./repairs { Plan }
import ./rewrite { Edit, end_of_row }
import ./shapes { Shape }

pub fn doubts_about_extra_cells(all_lines: [Line], plans: [Plan]) -> List<Doubt> {
  if plans.all(plan => plan.keeps_all()) { return [] }
  var found = List<Doubt>(), titles_by_level = Map<Int, Int>(), offset = 0
  for plan in plans {
    source = all_lines[offset..offset + plan.edits.size]
    tops = Set.of(plan.extents.filter_map(extent => top_row(source, extent.start)))
    named = Set.of(
      plan.doubts.filter(doubt => doubt.reason.subject is :joined_row).map(doubt => doubt.first)
    )
    for first, line in source {
      if plan.edits[first] is :join(_) { continue }
      if not is_authored(line) {
        titles_by_level.clear()
        continue
      }

      end = end_of_row(plan.edits, first)
      titles = titles_by_level.get(line.depth())
      if could_set_cell_count(line, titles is not none, tops.has(first)) {
        titles_by_level[line.depth()] = count_cells(source[first..end], plan.edits[first..end])
      } else if titles is some(most)
          and end > first + 1
          and not named.has(first)
          and count_cells(source[first..end], plan.edits[first..end]) > most {
        found.push(Doubt { first: offset + first, end: offset + end, reason: :extra_cells })
      }
    }

    offset += source.size
  }

  found
}

// A table may begin with a border.
fn top_row(source: [Line], start: Int) -> Int? {
  start + try source[start..].find_where(line => not Shape(line.text, 0).is_rule)
}

// Cells are parted by borders or, where there are none, by a tab or any two spaces.
fn count_cells(pieces: [Line], edits: [Edit]) -> Int {
  var text = List<u8>()
  for at, piece in pieces {
    if edits[at] is :join(gap) { text.append(gap.bytes()) }
    text.extend(piece.text)
  }

  row = Shape(text, 0)
  [_, .., _] = row.words else return row.words.size
  inner_borders = row.words[1..row.words.size - 1].count(word => word.kind is :bar)
  if inner_borders > 0 {
    inner_borders + 1
  } else {
    max(row.cell_count(), row.lettered_cells().size)
  }
}
