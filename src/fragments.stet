// Rules out the lines that can't be the rest of a row, whatever the columns are. Pasted code, logs
// and lists often have a few lines that line up, and these rules keep them as they are.
import ./rules
import ./shapes { Shape, is_list_marker }
import ./whole_rows { is_barred_row, is_sheet_row, is_whole_row }

const nearby_lines = 12

pub fn could_follow(head: Shape, line: Shape) -> Bool {
  if head.words.is_empty() or line.words.is_empty() or mixes_rule_and_writing(head, line) {
    return false
  }

  if head.is_rule { return line.is_rule or line.text == "|".bytes }
  not (is_indented_text(line)
    or is_list_item(line)
    or is_punctuation(line)
    or is_statement(line)
    or repeats_tag(head, line))
}

// A horizontal rule only goes on with more of itself, and is the rest of nothing else.
pub fn mixes_rule_and_writing(head: Shape, line: Shape) -> Bool {
  if line.is_rule { not head.is_rule } else { head.is_rule and line.has_writing() }
}

// Whether the line and the one above are two rows, even if a wider table next to them has room for
// both on one line. Two fragments can match by chance, so it takes a third row.
pub fn is_next_row(passage: [Shape], at: Int) -> Bool {
  claim if rules.is_intact_row(passage, at) { result }

  is_next_in_sheet(passage, at)
    or is_whole_row(passage, at)
    or is_aligned_row(passage, at)
    or is_barred_row(passage, at)
}

pub fn is_aligned_row(passage: [Shape], at: Int) -> Bool {
  claim result == rules.is_aligned_row(passage, at)

  matches_above(passage, at) and (matches_above(passage, at - 1) or matches_above(passage, at + 1))
}

// A spreadsheet's rows needn't line up, but its full ones have equally many tabs. Two lines with
// more than that between them can't be one row.
fn is_next_in_sheet(passage: [Shape], at: Int) -> Bool {
  claim if 0 < at < passage.size and rules.is_sheet(passage) { result }

  if not (0 < at < passage.size) or passage[at].tab_count() == 0 { return false }
  if is_in_sheet_of_its_own(passage, at) { return true }
  nearby = passage[max(at - nearby_lines, 0)..min(at + nearby_lines, passage.size)]
  counts = nearby.map(line => line.tab_count())
  full = counts.max() else panic("the line itself is nearby")
  if passage[at - 1].tab_count() + passage[at].tab_count() <= full { return false }
  if counts.all(count => count == 0 or count == full) { return true }

  // A row may have lost the tabs of its empty last cells. But a wrapped row has lost some too, so
  // this takes a full line that isn't padded with tabs, and that plainly has a row under it.
  any next in 1..nearby.size {
    counts[next - 1] == full
      and not nearby[next - 1].text.contains("\t\t")
      and (counts[next] == full or (nearby[next].has_digit() and not nearby[next - 1].has_digit()))
  }
}

// What's past a remark may be another sheet, with more columns.
fn is_in_sheet_of_its_own(passage: [Shape], at: Int) -> Bool {
  above = passage[..at].last_items(nearby_lines)
  below = passage[at..].first_items(nearby_lines)
  start = above.find_last_where(line => line.is_remark) else 0
  end = below.find_where(line => line.is_remark) else below.size
  tabs = passage[at].tab_count()
  is_sheet_row(passage, at)
    and passage[at - 1].tab_count() == tabs
    and passage[at - above.size + start..at + end].all(line => [0, tabs].has(line.tab_count()))
}

fn matches_above(passage: [Shape], at: Int) -> Bool {
  0 < at < passage.size and are_matching_rows(passage[at - 1], passage[at])
}

fn are_matching_rows(above: Shape, below: Shape) -> Bool {
  claim result == rules.have_same_columns(above, below)

  if above.cell_count() < 2 or above.cell_count() != below.cell_count() { return false }
  ours = above.cells()
  theirs = below.cells()
  every at in 0..ours.size {
    ours[at].start == theirs[at].start or ours[at].end == theirs[at].end
  }
}

// A wrap starts the overflow at the margin. Only what's plainly cells gets the benefit of the
// doubt.
fn is_indented_text(line: Shape) -> Bool { line.start > 1 and not line.is_terse() }

fn is_list_item(line: Shape) -> Bool {
  line.cell_count() == 1 and line.words.size > 2 and is_list_marker(line.words[0].text)
}

// Such as "..." or "}". A dash or a bar can be part of a row.
fn is_punctuation(line: Shape) -> Bool {
  line.text.all(byte => byte < 0x80 and not byte.is_letter() and byte is not '0'..='9' | '-' | '|')
}

// Code with aligned comments looks like a table, and its other lines like fragments.
fn is_statement(line: Shape) -> Bool {
  is_call = line.words[0].text[1..].has('(') and line.text.ends_with(")")
  line.cell_count() == 1 and (is_call or line.text.last() is some(';' | '{' | '}'))
}

// Such as the "#" before each line of a comment.
fn repeats_tag(head: Shape, line: Shape) -> Bool {
  tag = head.words[0]
  tag.kind is not :bar and not tag.text[0].is_digit() and tag.text == line.words[0].text
}
