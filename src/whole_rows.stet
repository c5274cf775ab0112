// Tells whole rows by what's in their cells, wherever those fall. The rest of the mender goes by
// alignment, to which a ragged row looks like a piece of the one above.
import ./rules
import ./shapes { Shape }

// Such a line is never noted as a piece. But equal tabs don't stop a join, since the halves of a
// row that's padded with tabs often have them.
pub fn looks_whole(passage: [Shape], at: Int) -> Bool {
  is_whole_row(passage, at) or is_sheet_row(passage, at) or is_barred_row(passage, at)
}

pub fn is_barred_row(passage: [Shape], at: Int) -> Bool {
  claim result == rules.is_barred_row(passage, at)

  passage.get(at)?.barring is some(:whole | :intact)
}

pub fn is_sheet_row(passage: [Shape], at: Int) -> Bool {
  claim result == rules.is_sheet_row(passage, at)

  begins_sheet(passage, at - 2) or begins_sheet(passage, at - 1) or begins_sheet(passage, at)
}

fn begins_sheet(passage: [Shape], start: Int) -> Bool {
  claim result == rules.have_equal_tabs(passage, start)

  if start < 0 or start + 3 > passage.size { return false }
  tabs = passage[start].tab_count()
  tabs > 0 and passage[start + 1].tab_count() == tabs and passage[start + 2].tab_count() == tabs
}

pub fn is_whole_row(passage: [Shape], at: Int) -> Bool {
  claim result == rules.is_whole_row(passage, at)

  begins_three_alike(passage, at - 2)
    or begins_three_alike(passage, at - 1)
    or begins_three_alike(passage, at)
}

fn begins_three_alike(passage: [Shape], start: Int) -> Bool {
  claim result == rules.are_whole_rows(passage, start)

  if start < 0 or start + 3 > passage.size { return false }
  have_same_kinds_of_cells(passage[start], passage[start + 1])
    and have_same_kinds_of_cells(passage[start], passage[start + 2])
}

fn have_same_kinds_of_cells(a: Shape, b: Shape) -> Bool {
  if a.text.has('|') or b.text.has('|') { return false }
  if a.has_digit_in_first_word() != b.has_digit_in_first_word() { return false }
  cells = a.lettered_cells()
  cells.size >= 3 and cells.has(true) and cells.has(false) and cells == b.lettered_cells()
}
