// A doubt is a finding that some lines need a note, with the reason that gives the note its words.

pub type Subject = joined_row | left_line | whole_table

pub table Reason     | subject: Subject | message: Str {
  maybe_separate     | :joined_row      | "joined, but these could be separate lines"
  maybe_other_column | :joined_row      | "joined, but a fragment fits another column too"
  maybe_mid_word     | :joined_row      | "joined, but it's unclear whether the break was inside a word"
  unexplained_break  | :joined_row      | "joined by alignment alone, since no wrap width explains the break"
  extra_cells        | :joined_row      | "joined, but it has more cells than the heading"
  maybe_sign         | :joined_row      | "joined, but a piece's > may have meant \"more than\""
  no_intact_row      | :whole_table     | "no full row was intact, so the last columns' spacing is inferred"
  maybe_fragment     | :left_line       | "left alone, but could belong to the row above"
  other_level        | :left_line       | "left alone: this could be one row, but its lines are quoted at different levels"
  try_requote        | :left_line       | "left alone: this could be one row, but its lines are quoted at different levels (try --requote)"
  fits_nowhere       | :left_line       | "left alone, since it fits neither the columns nor the row above"
  requoted           | :whole_table     | "requoted input lines "
}

// About the lines `first..end` of the input.
pub data Doubt {
  first: Int,
  end: Int,
  reason: Reason,
  listed: List<Int> = [],  // the lines to name after the message, counted from `first`
}

pub fn Doubt.is_about_piece(self) -> Bool { @reason is :maybe_fragment | :fits_nowhere }
