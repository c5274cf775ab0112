// Finds the pieces that fell outside their row's passage. Some mail programs don't quote a line's
// overflow, and a cell such as ">90 days" or "--" looks like the start of another message. Nothing
// tells these from a real reply for certain, so they're noted, and only --requote joins any.
import ./bars { Barring, find_barring }
import ./doubts { Doubt, Reason }
import ./leftovers { resumes_letter }
import ./lines { Line }
import ./messages { is_authored, is_boundary }
import ./shapes { Shape, Span }
import ./tables { line_up }
import ./whole_rows { is_sheet_row, looks_whole }
import ./widths { narrowest_likely_width }

// Two replies leave up to this many fragments under the beginning of a row.
const usual_fragments = 3

// A table that took strays has judged them all as its own lines, and the one under its last row
// too.
pub fn doubts_across_passages(
  all_lines: [Line],
  requoted_tables: [Span],
  may_requote: Bool,
) -> List<Doubt> {
  lost_marks: Reason = if may_requote { :other_level } else { :try_requote }
  if requoted_tables.is_empty() { return find_parted_pieces(all_lines, lost_marks) }
  var restored = copy all_lines, is_judged = List.filled(all_lines.size, false)
  for found in requoted_tables {
    for at in found.start..found.end {
      restored[at] = all_lines[at].with_marks_of(all_lines[found.start])
    }

    if all_lines.get(found.end) is some(next) and is_authored(next) {
      is_judged[found.end] = next.depth() <= all_lines[found.start].depth()
    }
  }

  find_parted_pieces(restored, lost_marks).filter(doubt => not is_judged[doubt.end - 1])
}

fn find_parted_pieces(all_lines: [Line], lost_marks: Reason) -> List<Doubt> {
  var found = List<Doubt>()
  barring = barring_across_levels(all_lines)
  for at in 1..all_lines.size {
    if barring[at] is not :unknown { continue }
    above = all_lines[at - 1]
    line = all_lines[at]
    if line.depth() < above.depth() {
      if is_authored(line) and could_be_piece(line) and is_under_row(all_lines, at) {
        if barring[at - 1] is not :intact and not is_in_sheet(all_lines, at - 1) {
          found.push(Doubt { first: at - 1, end: at + 1, reason: lost_marks })
        } else if not on_screen(line).is_remark {
          found.push(Doubt { first: at, end: at + 1, reason: :maybe_fragment })
        }
      }
    } else if is_deepest(all_lines, at) or is_boundary(line.text) {
      if could_be_piece(line) and is_under_row(all_lines, at) {
        found.push(Doubt { first: at, end: at + 1, reason: :maybe_fragment })
      }
    }
  }

  found.filter(doubt => {
    (nearby, piece) = with_neighbors(all_lines, doubt.end - 1)
    not looks_whole(nearby, piece)
  })
}

// A table's bars are compared without regard to levels, since its pieces may have lost their marks.
fn barring_across_levels(all_lines: [Line]) -> List<Barring> {
  if all_lines.any(line => line.text.has('|')) { return find_barring(all_lines.map(on_screen)) }
  List.filled(all_lines.size, Barring.unknown)
}

// No "left alone" note may name a spreadsheet's row, even as the beginning of a longer one.
fn is_in_sheet(all_lines: [Line], at: Int) -> Bool {
  (nearby, row) = with_neighbors(all_lines, at)
  is_sheet_row(nearby, row)
}

// Returns the line with two on each side, and its index among them.
fn with_neighbors(all_lines: [Line], at: Int) -> (List<Shape>, Int) {
  above = all_lines[..at].last_items(2)
  ((above + all_lines[at..].first_items(3)).map(on_screen), above.size)
}

// A line that only goes back to the level of one just above it continues that message.
fn is_deepest(all_lines: [Line], at: Int) -> Bool {
  depth = all_lines[at].depth()
  all_lines[..at].last_items(usual_fragments + 1).all(line => line.depth() < depth)
}

fn could_be_piece(line: Line) -> Bool {
  if line.text.is_empty() { return false }
  if is_authored(line) { return not resumes_letter(Shape(line.text, 0)) }
  is_signature = line.text == "--".bytes and line.trailer.starts_with(" ")
  not (is_signature or line.text.ends_with(":") or line.text.ends_with("---"))
}

// Whether the line is under the beginning of a row, or under what could be that row's fragments.
fn is_under_row(all_lines: [Line], at: Int) -> Bool {
  for above in reverse max(at - 1 - usual_fragments, 0)..at {
    line = all_lines[above]
    if line.depth() != all_lines[at - 1].depth() { break }
    if could_have_overflowed(all_lines, above) { return true }
    if not is_authored(line) or not could_be_piece(line) { break }
  }

  false
}

// A short line, or one with a single wide space, is a row only if it lines up with one nearby.
fn could_have_overflowed(all_lines: [Line], at: Int) -> Bool {
  if not is_authored(all_lines[at]) { return false }
  row = on_screen(all_lines[at])
  if row.cell_count() < 2 { return false }
  if row.cell_count() > 2 and row.end > narrowest_likely_width { return true }
  nearby = all_lines[..at].last_items(usual_fragments + 1)
    + all_lines[at + 1..].first_items(usual_fragments + 1)
  nearby.map(on_screen)
    .any(other => max(row.end, other.end) > narrowest_likely_width and line_up(other, row))
}

pub fn on_screen(line: Line) -> Shape { Shape(line.text, line.quote.size + line.indent.size) }
