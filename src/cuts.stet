// Some gateways cut every long line at one width, even inside a word. Such a cut loses at most the
// spaces at a line's end, so each piece goes back just where it was.
//
// A table is taken for cut if both of these hold:
// - Three or more rows fit a cut at one width, in one of the ways that `read_as_cut` tries.
// - The cut shows, or some piece adds a cell (rule 15).
//
// seams.stet says which of its rows are then named.
import ./anchors { without_false_anchors }
import ./costs
import ./fragments { is_next_row, mixes_rule_and_writing }
import ./grids { is_grid }
import ./headings { could_be_heading_with_digits, heading_of }
import ./inference { gather_evidence }
import ./layout { Layout }
import ./lines { Line }
import ./readings { best_reading }
import ./remarks { is_set_apart }
import ./rows { Row, covers, end_of, without_rules }
import ./rules { has_every_line }
import ./search { find_choices }
import ./shapes { Shape, Word }
import ./tables { Table }

const pieces_under_table = 3
const usual_gap = 2

pub spec fn are_cut_rows(passage: [Shape], found: Table, reading: [Row]) -> Bool {
  reading.filter(row => row.pieces.size > 1).size >= 3
    and has_every_line(found, reading)
    and every row in reading { is_within_table(passage, found, row) }
}

spec fn is_within_table(passage: [Shape], found: Table, row: Row) -> Bool {
  found.first <= row.first <= found.last
    and end_of(row) <= found.end
    and rows.is_fair(passage, row)
    and every at in row.first..end_of(row) { not rows.is_protected(passage, found, at) }
}

pub data CutTable {
  reading: List<Row>,  // with each piece where the cut would put it
  shows: Bool,         // whether it has one of rule 15's signs
  is_sure: Bool,       // whether a word that reaches the width is known to go on without a space
}

fn CutTable.new(
  source: [Line],
  passage: [Shape],
  take reading: List<Row>,
  is_sure: Bool,
) -> CutTable {
  from reading

  shows = cut_shows(source, passage, reading)
  CutTable { reading, shows, is_sure }
}

// Returns none if the table isn't taken for cut.
pub fn undo_cuts(source: [Line], passage: [Shape], found: Table) -> CutTable? {
  from passage
  proved require found.has_sane_bounds()
  claim if result is some(cut) { are_cut_rows(passage, found, cut.reading) }

  cut = try read_as_cut(source, passage, found)
  if cut.shows or adds_cells(passage, cut.reading) { cut } else { none }
}

// Tries three ways, the most telling first.
fn read_as_cut(source: [Line], passage: [Shape], found: Table) -> CutTable? {
  from passage
  proved require found.has_sane_bounds()
  claim if result is some(cut) { are_cut_rows(passage, found, cut.reading) }

  if passage[found.first..found.end].any(line => line.text.has('\t')) { return none }
  width = try found.anchors.map(at => full_width(source[at], passage[at])).max()
  is_full = List.filled_by(found.end - found.first, offset => {
    full_width(source[found.first + offset], passage[found.first + offset]) == width
  })

  // 1. Every broken line is as wide as the cut, and some need their trailing spaces for that.
  exact = rows_cut_at(passage, found, width, is_full)
  if exact is some(reading) and is_partly_padded(reading.filter(row => row.is_joined())) {
    return CutTable(source, passage, reading, is_sure: true)
  }

  // 2. The lines lost those spaces, but the columns line up once the pieces are put at the width.
  if read_trimmed_cut(source, passage, without_false_anchors(passage, found), width) is some(cut) {
    return cut
  }

  // 3. Every broken line is as wide as the cut, and the first seems to end inside a title. That
  // could also be "Item" and "name", over a column of equally long words.
  reading = try exact
  if not splits_capitalized_title(try reading.first_where(row => row.is_joined())) { return none }
  CutTable(source, passage, reading, is_sure: false)
}

// Lines that lost their trailing spaces don't show where they were cut. The longest may fall short
// of the width too, if that was in a gap, which leaves some piece indented.
fn read_trimmed_cut(source: [Line], passage: [Shape], found: Table, longest: Int) -> CutTable? {
  from passage
  proved require found.has_sane_bounds()
  claim if result is some(cut) { are_cut_rows(passage, found, cut.reading) }

  has_indent = has_indented_piece(passage, found)
  widest = if has_indent { longest + usual_gap } else { longest }
  (width, reading) = try narrowest_grid(passage, found, longest, widest)
  cut = CutTable(source, passage, reading, is_sure: false)

  // The indent may be a prefix's or a signature's, and a wider cut makes a cell of any label.
  could_be_labeled = width > longest and cut.reading.any(row => not row.is_joined())
  if could_be_labeled and not cut.shows { return none }
  if is_plainly_cut_at(cut.reading, width) { return CutTable { ..cut, is_sure: true } }

  // Otherwise it has to differ from a wrap, and be the better explanation.
  may_split = cut.reading.any(splits_word)
  if (may_split or has_indent) and is_likelier_than_wrap(passage, found, cut.reading) {
    CutTable { ..cut, is_sure: not may_split }
  } else {
    none
  }
}

// A wrap starts each piece at the margin.
fn has_indented_piece(passage: [Shape], found: Table) -> Bool {
  any at in found.first + 1..found.end {
    passage[at].start > 0 and not starts_afresh(passage, found, at)
  }
}

// A column of even width also ends every line at one place. But only a cut leaves some lines padded
// to that place with spaces, and others ending in a word.
fn is_partly_padded(cut_rows: [Row]) -> Bool {
  in_words = cut_rows.count(row => row.pieces[0].end == row.pieces[1].start)
  0 < in_words < cut_rows.size
    and cut_rows.any(row => row.pieces[0].end != cut_rows[0].pieces[0].end)
}

// The width could be a column further on, with a space where the lines meet. But not if they meet
// under one title, and either its rule runs across or the cells are amounts, dates or codes.
fn is_plainly_cut_at(reading: [Row], width: Int) -> Bool {
  split = reading.filter(splits_word)
  heading =
    heading_of(reading) else return not split.is_empty() and split.all(breaks_beside_separator)
  if splits_word(heading) and not splits_capitalized_title(heading) { return false }
  written = without_rules(reading).map(with_whole_words)
  pattern = Layout(written)
  column = pattern.first_column_past(width)
  cells = written.flat_map(row => pattern.cells(row.words).filter(cell => cell.column == column))
  if not cells.any(cell => cell.start() < width) or cells[0].words.size > 1 { return false }
  if reading.any(row => splits_rule(row, 1)) { return true }
  cells.all(cell => cell.words.size == 1)
    and split.any(row => row.pieces[0].words.last() is some(word) and not word.is_plain())
}

// It is if it splits a title, or if the table would be out of order had it wrapped at its spaces.
fn is_likelier_than_wrap(passage: [Shape], found: Table, cut: [Row]) -> Bool {
  if heading_of(cut) is some(heading) and splits_capitalized_title(heading) { return true }
  choices = find_choices(gather_evidence(passage, found), found.first, cut[cut.size - 1].end())
  unwrapped = best_reading(choices)
  not is_grid(unwrapped.map(row => row.shape())) or crowds_titles(unwrapped)
}

// Whether some piece would do more than lengthen the last cell above it, as a label or a wrapped
// word would. This goes by the longest row, since any wider cut is only a guess.
fn adds_cells(passage: [Shape], reading: [Row]) -> Bool {
  written = without_rules(reading)
  longest = written.map(row => row.pieces[0].end).max() else return false
  written.any(row => any at in row.first + 1..row.end() {
    passage[at - 1].end + usual_gap <= longest
      or passage[at].cell_count() > 1
      or passage[at - 1].words.last()?.kind == :bar
      or passage[at].words.first()?.kind == :bar
  })
}

// The signs of a cut

// Rule 15. Without one of these signs, lines that fit a cut could as well be labels, or words that
// wrapped.
fn cut_shows(source: [Line], passage: [Shape], reading: [Row]) -> Bool {
  margin = if is_prefix_space_measured(source, passage, reading) { 1 } else { 0 }
  splits_any_title(reading) or reading.any(row => {
    any at in 1..row.pieces.size {
      line = row.first + at
      ends_with_space(source[line - 1], passage[line - 1])
        or first_word_start(passage[line]) > margin
        or splits_rule(row, at)
        or splits_number(row, at)
    }
  })
}

// The space after the marks is measured as text if another line of the passage lacks it.
fn is_prefix_space_measured(source: [Line], passage: [Shape], reading: [Row]) -> Bool {
  reading.all(row => every at in row.first..row.end() {
    source[at].has_space_after_marks() and not passage[at].has_spaced_prefix
  })
}

// A no-break space is part of a line's text, but of none of its words.
fn ends_with_space(line: Line, shape: Shape) -> Bool {
  line.trailer.has(' ') or (shape.words.last()?.end else 0) < shape.end
}

fn first_word_start(shape: Shape) -> Int { shape.words.first()?.start else shape.end }

// A rule that only wrapped at one of its gaps doesn't meet its piece.
fn splits_rule(row: Row, at: Int) -> Bool { row.pieces[at - 1].is_rule and touches(row, at) }

// As in "89." and "35". It takes a digit on each side of the separator, since this alone can show
// a cut.
fn splits_number(row: Row, at: Int) -> Bool {
  touches(row, at) and match (row.pieces[at - 1].text, row.pieces[at].text) {
    ([.., '0'..='9', '.' | ','], ['0'..='9', ..]) => true
    ([.., '0'..='9'], ['.' | ',', '0'..='9', ..]) => true
    else => false
  }
}

// Looser than `splits_number`, so "No." and "35" pass too. It's only trusted if it holds of every
// row that splits a word, at its first break.
fn breaks_beside_separator(row: Row) -> Bool {
  [head, rest, ..] = row.pieces else return false
  (head.text.last(), rest.text.first()) is (some('.' | ','), some('0'..='9'))
    | (some('0'..='9'), some('.' | ','))
}

// As in "Stat" and "us", at the first break of a row whose words so far all have capitals. This
// chooses a cut over a wrap, so the lowercase piece has to be unlike the other titles.
fn splits_capitalized_title(row: Row) -> Bool {
  head = row.pieces[0]
  head.words.all(word => word.kind is :capital | :bar)
    and row.pieces.get(1)?.words.first() is some(rest)
    and rest.kind is :lowercase
    and rest.start == head.end
}

// Rule 15's sign, at any break of a heading in any case. It can be that much wider, since it's only
// asked of a table that already reads as cut.
fn splits_any_title(reading: [Row]) -> Bool {
  written = without_rules(reading)
  [heading, ..] = written else return false
  if not could_be_heading_with_digits(heading.pieces[0]) or are_labeled_numbers(written[1..]) {
    return false
  }

  any at in 1..heading.pieces.size {
    heading.pieces[at - 1].words.last() is some(start)
      and heading.pieces[at].words.first() is some(rest)
      and are_one_title(start, rest)
  }
}

// As in "Stat" and "us", or "STAT" and "US". But "January" and "2024" begin afresh.
fn are_one_title(start: Word, rest: Word) -> Bool {
  text = start.text + rest.text
  rest.start == start.end
    and start.kind is not :bar
    and rest.kind is not :bar
    and not text.any(byte => byte.is_digit())
    and (rest.kind is not :capital or not text.any(byte => byte is 'a'..='z'))
}

// "Total" and "hardware" look like a split title too. But then every row ends in a number without
// its piece, and only some have words under them, so those aren't units.
fn are_labeled_numbers(body: [Row]) -> Bool {
  body.all(row => ends_in_number(row.pieces[0]))
    and body.any(row => not row.is_joined())
    and body.any(row => row.pieces.get(1) is some(piece) and piece.lettered_cells().has(true))
}

fn ends_in_number(line: Shape) -> Bool {
  line.words.last()?.kind == :number and line.text.last() is some('0'..='9')
}

// Putting the pieces back

// Returns the first width from `narrowest` to `widest` that gives a grid, and its rows.
fn narrowest_grid(
  passage: [Shape],
  found: Table,
  narrowest: Int,
  widest: Int,
) -> (Int, List<Row>)? {
  from passage
  proved require found.has_sane_bounds()
  claim if result is some((_, all_rows)) { are_cut_rows(passage, found, all_rows) }

  for width in narrowest..=widest {
    if grid_cut_at(passage, found, width) is some(reading) { return (width, reading) }
  }

  none
}

// Each line that begins no row is put at the width, and the columns have to bear that out.
fn grid_cut_at(passage: [Shape], found: Table, width: Int) -> List<Row>? {
  from passage
  proved require found.has_sane_bounds()
  claim if result is some(all_rows) { are_cut_rows(passage, found, all_rows) }

  end = min(found.end, found.last + 1 + pieces_under_table)
  var goes_on = List.filled_by(end - found.first, offset => {
    next = found.first + offset + 1
    is_long = passage[next - 1].end * 2 > width or found.is_member(next - 1)
    next < end and is_long and not starts_afresh(passage, found, next)
  })

  // The lines under the table are given up one by one, since they may not be the last row's.
  for last in reverse found.last..end {
    goes_on[last - found.first] = false
    reading = rows_cut_at(passage, found, width, goes_on) else continue
    if reading.any(joins_unlike_words) or crowds_titles(reading) { continue }
    if is_grid(reading.map(with_whole_words)) { return reading }
  }

  none
}

// `goes_on` says, for each line from the table's first, whether the next one is more of it.
fn rows_cut_at(passage: [Shape], found: Table, width: Int, goes_on: [Bool]) -> List<Row>? {
  from passage
  proved require found.has_sane_bounds()
  claim if result is some(all_rows) { are_cut_rows(passage, found, all_rows) }

  var reading = List<Row>(), at = found.first
  while at <= found.last {
    // The rows so far have just the lines before `at`, and none that must be spared.
    invariant covers(reading, found.first, at)
    invariant every done in reading { is_within_table(passage, found, done) and end_of(done) <= at }

    // Any other fragment shows that the lines were wrapped at their spaces.
    if not (found.is_member(at) or passage[at].is_rule) or is_set_apart(passage, found, at) {
      return none
    }

    var row = Row { first: at, pieces: [passage[at]] }
    while goes_on[at - found.first] {
      at += 1
      if at == found.end or found.is_anchor(at) or is_next_row(passage, at) { return none }
      if mixes_rule_and_writing(row.pieces[0], passage[at]) { return none }
      if at > found.last and costs.reads_as_prose(passage[at]) { return none }
      if is_set_apart(passage, found, at) or row.width() > row.pieces.size * width { return none }
      row.pieces.push(passage[at].moved_to(row.pieces.size * width + passage[at].start))
    }

    at += 1
    reading.push(row)
  }

  if reading.count(row => row.is_joined()) < 3 { none } else { reading }
}

fn starts_afresh(passage: [Shape], found: Table, at: Int) -> Bool {
  if passage[at].is_rule { return not passage[at - 1].is_rule }
  found.is_anchor(at) or (found.is_member(at) and not found.is_anchor(at - 1))
}

fn full_width(line: Line, shape: Shape) -> Int {
  shape.end + line.trailer.count(byte => byte == ' ')
}

fn touches(row: Row, at: Int) -> Bool { row.pieces.get(at)?.start == row.pieces[at - 1].end }

fn splits_word(row: Row) -> Bool {
  not row.is_rule() and any at in 1..row.pieces.size {
    are_one_word(row.pieces[at - 1].words.last(), row.pieces[at].words.first())
  }
}

fn are_one_word(left: Word?, right: Word?) -> Bool {
  left is some(a)
    and right is some(b)
    and a.end == b.start
    and a.kind is not :bar
    and b.kind is not :bar
}

// A capital or a digit seldom follows a small letter, as it would in "Paid" and "Bob".
fn joins_unlike_words(row: Row) -> Bool {
  any at in 1..row.pieces.size {
    touches(row, at)
      and row.pieces[at - 1].text.last() is some('a'..='z')
      and row.pieces[at].text.first() is some('A'..='Z' | '0'..='9')
  }
}

// A word that was split keeps the text of its first half.
fn with_whole_words(row: Row) -> Shape {
  whole = row.shape()
  var words = List<Word>()
  for word in whole.words {
    if are_one_word(words.last(), word) {
      words[words.size - 1].end = word.end
    } else {
      words.push(word)
    }
  }

  Shape { ..whole, words }
}

// Two titles that are a single space apart make their columns look like one.
fn crowds_titles(reading: [Row]) -> Bool {
  heading_of(reading) is some(heading)
    and heading.pieces is [head, rest, ..]
    and rest.start == head.end + 1
    and head.words.last()?.kind == :capital
    and rest.words.first()?.kind == :capital
}
