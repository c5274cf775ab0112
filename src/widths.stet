// Estimates the widths at which a table was wrapped, and judges line breaks by them. A mail program
// only breaks a line where the next word would have passed its width.
import ./shapes { Shape }

// Mail programs wrap at 60 to 80 columns, less the prefix. Half of that is hard to believe.
pub const narrowest_likely_width = 36

pub data Widths {
  last: Int,  // the narrowest wrap was at least this wide, since it spared a line this long
  votes: List<Int> = [],  // for each wider width, the evidence that an earlier reply wrapped at it
  is_confirmed: Bool = true,  // whether more than one row was wrapped
}

// How well the widths account for a line break.
pub table Break | cost: Int {
  explained     | 0
  untested      | 1  // by an earlier wrap, before there are any votes
  possible      | 2
  unlikely      | 5
  unexplained   | 7
}

pub fn Widths.new(table_lines: [Shape]) -> Widths {
  var last = 0
  for line in table_lines {
    if line.is_breakable() { last = max(last, line.end) }
  }

  Widths { last }
}

// Learns from a first reading of the table, given as each row's pieces.
pub fn Widths.learn(edit self, rows: [List<Shape>]) {
  @is_confirmed = rows.count(pieces => pieces.size > 1) > 1
  widest = rows.map(pieces => pieces[pieces.size - 1].end).max() else 0
  @votes = List.filled(widest, 0)
  for pieces in rows {
    for at in 1..pieces.size {
      if not @explains_by_last_wrap(pieces[..=at]) {
        for width in pieces[at - 1].end..reach(pieces[at]) { @votes[width] += 1 }
      }

      // A wrap at any of these widths would have broken the piece.
      for width in reach(pieces[at])..pieces[at].end { @votes[width] -= 2 }
    }
  }
}

// Where the piece's first word ends.
fn reach(piece: Shape) -> Int { piece.start + piece.first_word_width() }

// Whether the last piece's first word was too much for the line before it.
fn Widths.explains_by_last_wrap(self, pieces: [Shape]) -> Bool {
  line_start = if pieces.size == 2 { 0 } else { pieces[pieces.size - 2].start }
  reach(pieces[pieces.size - 1]) - line_start > @last
}

// `pieces` are the lines of a row, each moved to its place. This judges the break before the last.
pub fn Widths.judge(self, pieces: [Shape]) -> Break {
  require pieces.size >= 2

  word_end = reach(pieces[pieces.size - 1])
  if word_end <= @last { return :unexplained }
  if word_end <= narrowest_likely_width { return :unlikely }
  if @explains_by_last_wrap(pieces) {
    return if @is_confirmed { :explained } else { :possible }
  }

  // The line before is short, so an earlier reply must have wrapped the row at a wider width.
  if @votes.is_empty() { return :untested }
  between = @votes.first_items(word_end)
  most_votes = between[min(pieces[pieces.size - 2].end, between.size)..].max() else 0
  if most_votes >= 2 { :explained } else if most_votes >= 0 { :possible } else { :unlikely }
}

// Whether the first word of `next` would have fitted at the end of `line`.
pub fn Widths.had_room(self, line: Shape, next: Shape) -> Bool {
  line.end + 1 + next.first_word_width() <= @last
}
