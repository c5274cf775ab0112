// A row is some lines read as one, and a reading divides a table's lines into rows.
import ./costs
import ./fragments
import ./rules
import ./shapes { Shape }
import ./tables { Table }
import ./widths { Break }

// Consecutive lines, read as one row.
pub data Row {
  first: Int,
  pieces: List<Shape>,  // its lines, each moved to its place in the row
  breaks: List<Break> = [],
  columns: List<Int?> = [],  // of its cells
  overhangs: Bool = false,   // whether a fragment has cells past the last column
  cost: Int = 0,
}

pub fn Row.end(self) -> Int { @first + @pieces.size }
pub fn Row.is_joined(self) -> Bool { @pieces.size > 1 }
pub fn Row.is_rule(self) -> Bool { @pieces[0].is_rule }
pub fn Row.width(self) -> Int { @pieces[@pieces.size - 1].end }

pub fn Row.least_gap(self) -> Int {
  if @pieces[@pieces.size - 1].may_end_mid_word() { 0 } else { 1 }
}

pub fn Row.shape(self) -> Shape {
  var whole = copy @pieces[0]
  for piece in @pieces[1..] { whole.append(piece) }
  whole
}

// A join that's away from the rows may be in a neighboring table, and can't vouch for this one.
pub fn is_own(found: Table, row: Row) -> Bool {
  row.end() >= found.first and row.first <= found.last
}

pub fn without_rules(reading: [Row]) -> List<Row> { reading.filter(row => not row.is_rule()) }

// Each of the lines `start..end` is in just one of the rows, which are in order.
pub spec fn covers(reading: [Row], start: Int, end: Int) -> Bool {
  (if reading.size == 0 {
    start == end
  } else {
    reading[0].first == start and end_of(reading[reading.size - 1]) == end
  })
    and is_in_order(reading)
    and every row in reading { start <= row.first < end_of(row) <= end }
    and every at in 1..reading.size { reading[at].first == end_of(reading[at - 1]) }
}

pub spec fn is_in_order(reading: [Row]) -> Bool {
  every later in 0..reading.size {
    every earlier in 0..later { end_of(reading[earlier]) <= reading[later].first }
  }
}

pub spec fn end_of(row: Row) -> Int { row.first + row.pieces.size }

// Whether the row has the line `at` as a fragment.
pub spec fn Row.joins(self, at: Int) -> Bool { @first < at < end_of(self) }

// The row begins with its own line, swallows no row of an intact table, and keeps rules bare.
pub spec fn is_fair(passage: [Shape], row: Row) -> Bool {
  0 <= row.first < end_of(row) <= passage.size
    and row.pieces[0] == passage[row.first]
    and every at in row.first + 1..end_of(row) {
      not rules.is_intact_row(passage, at)
        and not fragments.mixes_rule_and_writing(passage[row.first], passage[at])
    }
}

// A line that the table may not join:
// - a remark, or any line after one that's under the last row
// - a line of an intact table with bars
// - a sentence, a sign-off or a count, above the first row or under the last
pub spec fn is_protected(passage: [Shape], found: Table, at: Int) -> Bool {
  if rules.is_set_apart(passage, found, at) { return true }
  (at < found.first or at > found.last)
    and passage.get(at) is some(line)
    and costs.reads_as_prose(line)
}

pub spec fn spares_protected_lines(passage: [Shape], found: Table, row: Row) -> Bool {
  row.pieces.size == 1
    or every at in row.first..end_of(row) { not is_protected(passage, found, at) }
}
