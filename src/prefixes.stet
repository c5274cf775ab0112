// Where only some lines have a space after their last `>`, it could be part of the prefix, or pad a
// cell as in "> 99" above ">100". Each table is measured in the way that lines its rows up.
import ./anchors { without_false_anchors }
import ./fragments { is_aligned_row }
import ./lines { Line }
import ./rules
import ./shapes { Shape, measure_line }
import ./tables { Table, agreement, find_table, max_fragments }

pub fn measure_past_prefixes(source: [Line]) -> List<Shape> {
  spec standing = shapes.measure(source)
  claim result.size == source.size and every at, line in source { result[at].text == line.text }

  // What's prose or intact as it stands is still so.
  claim if rules.has_no_columns(standing) { rules.has_no_columns(result) }
  claim if rules.is_sheet(standing) { rules.is_sheet(result) }
  claim every at in 0..source.size {
    if rules.is_aligned_row(standing, at) { rules.is_aligned_row(result, at) }
  }

  claim every at, line in result { line.barring == standing[at].barring }

  as_written = shapes.measure(source)
  is_mixed =
    source.any(line => line.has_space_after_marks()) and not shapes.has_spaced_prefixes(source)
  if not is_mixed or as_written.all(line => line.cell_count() <= 1) { return as_written }

  trimmed = List.filled_by(source.size, at => {
    Shape {
      ..measure_line(source[at], source[at].has_space_after_marks()),
      barring: as_written[at].barring,
    }
  })

  to_trim = lines_to_trim(as_written, trimmed)
  chosen = List.filled_by(source.size, at => if to_trim[at] {
    copy trimmed[at]
  } else {
    copy as_written[at]
  })

  if keeps_aligned_rows(as_written, chosen) { chosen } else { as_written }
}

fn keeps_aligned_rows(before: [Shape], after: [Shape]) -> Bool {
  claim if result {
    every at in 0..before.size {
      if rules.is_aligned_row(before, at) { rules.is_aligned_row(after, at) }
    }
  }

  for at in 0..before.size {
    if is_aligned_row(before, at) and not is_aligned_row(after, at) { return false }
  }

  true
}

fn lines_to_trim(as_written: [Shape], trimmed: [Shape]) -> List<Bool> {
  var to_trim = List.filled(trimmed.size, false), from = 0, decided = 0
  while find_table(trimmed, from) is some(found) {
    // The lines between two tables go with the first, whose last row they may belong to.
    start = decided.clamp(found.start, found.first)
    to_trim[start..found.end].fill(
      lines_up_once_trimmed(as_written, trimmed, without_false_anchors(trimmed, found))
    )
    from = found.last + 1
    decided = found.end
  }

  to_trim
}

// Fragments often line up with each other by chance, so only two rows can speak for trimming. A
// pair counts for much more the more edges it shares.
fn lines_up_once_trimmed(as_written: [Shape], trimmed: [Shape], found: Table) -> Bool {
  var gain = 0
  for at in found.anchors {
    for other in max(at - 1 - max_fragments, 0)..min(at + 2 + max_fragments, trimmed.size) {
      if trimmed[at].has_spaced_prefix == trimmed[other].has_spaced_prefix { continue }
      if found.is_anchor(other) {
        if other < at { continue }
        gain += agreement(trimmed[at], trimmed[other]).pow(2)
      }

      gain -= agreement(as_written[at], as_written[other]).pow(2)
    }
  }

  gain > 0
}
