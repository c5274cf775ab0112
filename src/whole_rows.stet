// Tells whole rows by what's in their cells, wherever those fall. The rest of the mender goes by
// alignment, to which a ragged row looks like a piece of the one above.
import ./rules
import ./shapes { Shape }

pub fn is_whole_row(passage: [Shape], at: Int) -> Bool {
  claim result == rules.is_whole_row(passage, at)

  begins_three_alike(passage, at - 2)
    or begins_three_alike(passage, at - 1)
    or begins_three_alike(passage, at)
}

fn begins_three_alike(passage: [Shape], start: Int) -> Bool {
  claim result == rules.are_whole_rows(passage, start)

  if start < 0 or start + 3 > passage.size { return false }
  are_alike(passage[start], passage[start + 1]) and are_alike(passage[start], passage[start + 2])
}

fn are_alike(a: Shape, b: Shape) -> Bool {
  if a.text.has('|') or b.text.has('|') { return false }
  if a.has_digit_in_first_word() != b.has_digit_in_first_word() { return false }
  cells = a.lettered_cells()
  cells.size >= 3 and cells.has(true) and cells.has(false) and cells == b.lettered_cells()
}
