// Some gateways cut every long line at one width, even inside a word. Such a cut loses at most the
// spaces at a line's end, so each piece goes back just where it was.
import ./anchors { without_false_anchors }
import ./costs
import ./cut_signs { cut_shows }
import ./doubts { Doubt }
import ./fragments { is_next_row, mixes_rule_and_writing }
import ./grids { could_be_heading, is_grid }
import ./inference { gather_evidence }
import ./layout { Layout }
import ./lines { Line }
import ./readings { best_reading }
import ./remarks { is_set_apart }
import ./rows { Row, covers, end_of }
import ./rules { has_every_line }
import ./shapes { Shape, Word }
import ./tables { Table }

const pieces_under_table = 3
const usual_gap = 2

pub spec fn are_cut_rows(passage: [Shape], found: Table, reading: [Row]) -> Bool {
  reading.filter(row => row.pieces.size > 1).size >= 3
    and has_every_line(found, reading)
    and every row in reading { is_row_of(passage, found, row) }
}

spec fn is_row_of(passage: [Shape], found: Table, row: Row) -> Bool {
  found.first <= row.first <= found.last
    and end_of(row) <= found.end
    and rows.is_fair(passage, row)
    and every at in row.first..end_of(row) { not rows.is_prose(passage, found, at) }
}

pub data CutTable {
  reading: List<Row>,
  is_sure: Bool,  // whether a word that reaches the width is known to go on without a space
}

// Returns none if the table wasn't cut in this way.
pub fn undo_cuts(source: [Line], passage: [Shape], found: Table) -> CutTable? {
  from passage
  proved require found.has_sane_bounds()
  claim if result is some(cut) { are_cut_rows(passage, found, cut.reading) }

  cut = try read_as_cut(source, passage, found)
  if cut_shows(source, passage, cut.reading) or adds_cells(passage, cut.reading) {
    cut
  } else {
    none
  }
}

// Whether some piece would do more than lengthen the last cell above it, as a label or a wrapped
// word would. This goes by the longest row, since any wider cut is only a guess.
fn adds_cells(passage: [Shape], reading: [Row]) -> Bool {
  written = reading.filter(row => not row.pieces[0].is_rule)
  longest = written.map(row => row.pieces[0].end).max() else return false
  written.any(row => any at in row.first + 1..row.end() {
    passage[at - 1].end + usual_gap <= longest
      or passage[at].cell_count() > 1
      or passage[at - 1].words.last()?.kind == :bar
      or passage[at].words.first()?.kind == :bar
  })
}

fn read_as_cut(source: [Line], passage: [Shape], found: Table) -> CutTable? {
  from passage
  proved require found.has_sane_bounds()
  claim if result is some(cut) { are_cut_rows(passage, found, cut.reading) }

  if passage[found.first..found.end].any(line => line.text.has('\t')) { return none }
  width = try found.anchors.map(at => full_width(source[at], passage[at])).max()
  is_full = List.filled_by(found.end - found.first, offset => {
    full_width(source[found.first + offset], passage[found.first + offset]) == width
  })

  exact = rows_cut_at(passage, found, width, is_full)
  if exact is some(reading) and is_partly_padded(reading.filter(row => row.is_joined())) {
    return CutTable { reading, is_sure: true }
  }

  if undo_trimmed_cuts(source, passage, without_false_anchors(passage, found), width) is some(cut) {
    return cut
  }

  reading = try exact
  if splits_a_title(try reading.first_where(row => row.is_joined())) {
    CutTable { reading, is_sure: false }
  } else {
    none
  }
}

// Lines that lost their trailing spaces don't show where they were cut. The longest may fall short
// of the width too, if that was in a gap.
fn undo_trimmed_cuts(source: [Line], passage: [Shape], found: Table, longest: Int) -> CutTable? {
  from passage
  proved require found.has_sane_bounds()
  claim if result is some(cut) { are_cut_rows(passage, found, cut.reading) }

  // Only a cut leaves a fragment indented.
  has_indent = any at in found.first + 1..found.end {
    passage[at].start > 0 and not begins_row(passage, found, at)
  }

  for width in longest..=longest + (if has_indent { usual_gap } else { 0 }) {
    reading = grid_cut_at(passage, found, width) else continue

    // The indent may be a prefix's or a signature's, and a wider cut makes a cell of any label.
    could_be_labeled = width > longest and reading.any(row => not row.is_joined())
    if could_be_labeled and not cut_shows(source, passage, reading) { return none }
    if is_plainly_cut_at(reading, width) { return CutTable { reading, is_sure: true } }
    may_split = reading.any(splits_word)
    if not may_split and not has_indent { return none }
    has_split_title = heading_of(reading) is some(heading) and splits_a_title(heading)
    if not has_split_title and unwraps_neatly(passage, found, reading) { return none }
    return CutTable { reading, is_sure: not may_split }
  }

  none
}

// Each line that begins no row is put at the width, and the columns have to bear that out.
fn grid_cut_at(passage: [Shape], found: Table, width: Int) -> List<Row>? {
  from passage
  proved require found.has_sane_bounds()
  claim if result is some(all_rows) { are_cut_rows(passage, found, all_rows) }

  end = min(found.end, found.last + 1 + pieces_under_table)
  var goes_on = List.filled_by(end - found.first, offset => {
    next = found.first + offset + 1
    is_long = passage[next - 1].end * 2 > width or found.is_member(next - 1)
    next < end and is_long and not begins_row(passage, found, next)
  })

  // The lines under the table are given up one by one, since they may not be the last row's.
  for last in reverse found.last..end {
    goes_on[last - found.first] = false
    reading = rows_cut_at(passage, found, width, goes_on) else continue
    if reading.any(joins_unlike_words) or crowds_titles(reading) { continue }
    if is_grid(reading.map(with_whole_words)) { return reading }
  }

  none
}

fn begins_row(passage: [Shape], found: Table, at: Int) -> Bool {
  if passage[at].is_rule { return not passage[at - 1].is_rule }
  found.is_anchor(at) or (found.is_member(at) and not found.is_anchor(at - 1))
}

fn touches(row: Row, at: Int) -> Bool { row.pieces.get(at)?.start == row.pieces[at - 1].end }

fn splits_word(row: Row) -> Bool {
  not row.pieces[0].is_rule and any at in 1..row.pieces.size {
    are_one_word(row.pieces[at - 1].words.last(), row.pieces[at].words.first())
  }
}

fn are_one_word(left: Word?, right: Word?) -> Bool {
  left is some(a)
    and right is some(b)
    and a.end == b.start
    and a.kind is not :bar
    and b.kind is not :bar
}

// A capital or a digit seldom follows a small letter, as it would in "Paid" and "Bob".
fn joins_unlike_words(row: Row) -> Bool {
  any at in 1..row.pieces.size {
    touches(row, at)
      and row.pieces[at - 1].text.last() is some('a'..='z')
      and row.pieces[at].text.first() is some('A'..='Z' | '0'..='9')
  }
}

// A word that was split keeps the text of its first half.
fn with_whole_words(row: Row) -> Shape {
  whole = row.shape()
  var words = List<Word>()
  for word in whole.words {
    if are_one_word(words.last(), word) {
      words[words.size - 1].end = word.end
    } else {
      words.push(word)
    }
  }

  Shape { ..whole, words }
}

// Two titles that are a single space apart make their columns look like one.
fn crowds_titles(reading: [Row]) -> Bool {
  heading_of(reading) is some(heading)
    and heading.pieces is [head, rest, ..]
    and rest.start == head.end + 1
    and head.words.last()?.kind == :capital
    and rest.words.first()?.kind == :capital
}

// The width could be a column further on, with a space where the lines meet. But not if they meet
// under one title, and either its rule runs across or the cells are amounts, dates or codes.
fn is_plainly_cut_at(reading: [Row], width: Int) -> Bool {
  split = reading.filter(splits_word)
  heading = heading_of(reading) else return not split.is_empty() and split.all(splits_at_separator)
  if splits_word(heading) and not splits_a_title(heading) { return false }
  written = reading.filter(row => not row.pieces[0].is_rule).map(with_whole_words)
  pattern = Layout(written)
  column = pattern.first_column_past(width)
  cells = written.flat_map(row => pattern.cells(row.words).filter(cell => cell.column == column))
  if not cells.any(cell => cell.start() < width) or cells[0].words.size > 1 { return false }
  if reading.any(row => row.pieces[0].is_rule and touches(row, 1)) { return true }
  cells.all(cell => cell.words.size == 1)
    and split.any(row => row.pieces[0].words.last() is some(word) and not word.is_plain())
}

// As in "89." and "35".
fn splits_at_separator(row: Row) -> Bool {
  [head, rest, ..] = row.pieces else return false
  (head.text.last(), rest.text.first()) is (some('.' | ','), some('0'..='9'))
    | (some('0'..='9'), some('.' | ','))
}

fn heading_of(reading: [Row]) -> read Row? {
  top = try reading.first_where(row => not row.pieces[0].is_rule)
  if could_be_heading(top.pieces[0]) { top } else { none }
}

// Whether the table is just as orderly if it was wrapped at its spaces.
fn unwraps_neatly(passage: [Shape], found: Table, cut: [Row]) -> Bool {
  choices = gather_evidence(passage, found).choices(found.first, cut[cut.size - 1].end())
  reading = best_reading(choices)
  is_grid(reading.map(row => row.shape())) and not crowds_titles(reading)
}

// `goes_on` says, for each line from the table's first, whether the next one is more of it.
fn rows_cut_at(passage: [Shape], found: Table, width: Int, goes_on: [Bool]) -> List<Row>? {
  from passage
  proved require found.has_sane_bounds()
  claim if result is some(all_rows) { are_cut_rows(passage, found, all_rows) }

  var reading = List<Row>(), at = found.first
  while at <= found.last {
    // The rows so far have just the lines before `at`, and none that must be spared.
    invariant covers(reading, found.first, at)
    invariant every done in reading { is_row_of(passage, found, done) and end_of(done) <= at }

    // Any other fragment shows that the lines were wrapped at their spaces.
    if not (found.is_member(at) or passage[at].is_rule) or is_set_apart(passage, found, at) {
      return none
    }

    var row = Row { first: at, pieces: [passage[at]] }
    while goes_on[at - found.first] {
      at += 1
      if at == found.end or found.is_anchor(at) or is_next_row(passage, at) { return none }
      if mixes_rule_and_writing(row.pieces[0], passage[at]) { return none }
      if at > found.last and costs.reads_as_prose(passage[at]) { return none }
      if is_set_apart(passage, found, at) or row.width() > row.pieces.size * width { return none }
      row.pieces.push(passage[at].moved_to(row.pieces.size * width + passage[at].start))
    }

    at += 1
    reading.push(row)
  }

  if reading.count(row => row.is_joined()) < 3 { none } else { reading }
}

fn full_width(line: Line, shape: Shape) -> Int {
  shape.end + line.trailer.count(byte => byte == ' ')
}

// A column of even width also ends every line at one place. But only a cut leaves some lines padded
// to that place with spaces, and others ending in a word.
fn is_partly_padded(cut_rows: [Row]) -> Bool {
  in_words = cut_rows.count(row => row.pieces[0].end == row.pieces[1].start)
  0 < in_words < cut_rows.size
    and cut_rows.any(row => row.pieces[0].end != cut_rows[0].pieces[0].end)
}

// As in "Stat" and "us", in a heading whose other words all have capitals.
fn splits_a_title(row: Row) -> Bool {
  head = row.pieces[0]
  head.words.all(word => word.kind is :capital | :bar)
    and row.pieces.get(1)?.words.first() is some(rest)
    and rest.kind is :lowercase
    and rest.start == head.end
}

// A split title could also be "Item" and "name", over a column of equally long words.
pub fn doubts_about_cuts(passage: [Shape], reading: [Row], is_sure: Bool) -> List<Doubt> {
  cut_rows = reading.filter(row => row.is_joined())

  // Where prefixes differ, a fragment's first space could as well be the one between two words.
  is_mixed = reading.any(row => not passage[row.first].has_spaced_prefix)
  doubtful = cut_rows.filter(row => {
    not is_sure
      or (is_mixed and passage[row.first + 1..row.end()].any(line => line.has_spaced_prefix))
  })

  doubtful.map(row => Doubt { first: row.first, end: row.end(), reason: :maybe_mid_word })
}
