// Rules out the lines that can't be the rest of a row, whatever the columns are. Pasted code, logs
// and lists often have a few lines that line up, and these rules keep them as they are.
import ./rules
import ./shapes { Shape, is_list_marker }

pub fn could_follow(head: Shape, line: Shape) -> Bool {
  if head.words.is_empty() or line.words.is_empty() { return false }
  if head.is_rule or line.is_rule {
    return head.is_rule and (line.is_rule or line.text == "|".bytes)
  }

  not (is_indented_text(line)
    or is_list_item(line)
    or is_punctuation(line)
    or is_statement(line)
    or repeats_tag(head, line))
}

// Whether the line and the one above are two rows, even if a wider table next to them has room for
// both on one line. Two fragments can match by chance, so it takes a third row.
pub fn is_next_row(passage: [Shape], at: Int) -> Bool {
  claim result == rules.is_intact_row(passage, at)

  matches_above(passage, at) and (matches_above(passage, at - 1) or matches_above(passage, at + 1))
}

fn matches_above(passage: [Shape], at: Int) -> Bool {
  0 < at < passage.size and are_matching_rows(passage[at - 1], passage[at])
}

fn are_matching_rows(above: Shape, below: Shape) -> Bool {
  claim result == rules.have_same_columns(above, below)

  if above.cell_count() < 2 or above.cell_count() != below.cell_count() { return false }
  ours = above.cells()
  theirs = below.cells()
  every at in 0..ours.size {
    ours[at].start == theirs[at].start or ours[at].end == theirs[at].end
  }
}

// A wrap starts the overflow at the margin. Only what's plainly cells gets the benefit of the
// doubt.
fn is_indented_text(line: Shape) -> Bool { line.start > 1 and not line.is_terse() }

fn is_list_item(line: Shape) -> Bool {
  line.cell_count() == 1 and line.words.size > 2 and is_list_marker(line.words[0].text)
}

// Such as "..." or "}". A dash or a bar can be part of a row.
fn is_punctuation(line: Shape) -> Bool {
  line.text.all(byte => byte < 0x80 and not byte.is_letter() and byte is not '0'..='9' | '-' | '|')
}

// Code with aligned comments looks like a table, and its other lines like fragments.
fn is_statement(line: Shape) -> Bool {
  is_call = line.words[0].text[1..].has('(') and line.text.ends_with(")")
  line.cell_count() == 1 and (is_call or line.text.last() is some(';' | '{' | '}'))
}

// Such as the "#" before each line of a comment.
fn repeats_tag(head: Shape, line: Shape) -> Bool {
  tag = head.words[0]
  tag.kind is not :bar and not tag.text[0].is_digit() and tag.text == line.words[0].text
}
