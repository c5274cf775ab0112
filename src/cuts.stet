// Some gateways cut every long line at one width, even inside a word. Such a cut loses nothing, so
// the pieces go back together with just the spaces that they still have.
import ./costs
import ./doubts { Doubt }
import ./fragments { is_next_row }
import ./lines { Line }
import ./remarks { is_set_apart }
import ./rows { Row, covers, end_of }
import ./rules { has_every_line }
import ./shapes { Shape }
import ./tables { Table }

pub spec fn are_cut_rows(passage: [Shape], found: Table, reading: [Row]) -> Bool {
  reading.filter(row => row.pieces.size > 1).size >= 3
    and has_every_line(found, reading)
    and every row in reading { is_row_of(passage, found, row) }
}

spec fn is_row_of(passage: [Shape], found: Table, row: Row) -> Bool {
  found.first <= row.first <= found.last
    and end_of(row) <= found.end
    and rows.is_fair(passage, row)
    and every at in row.first..end_of(row) { not rows.is_prose(passage, found, at) }
}

// Returns the table's rows, or none if it wasn't cut in this way.
pub fn undo_cuts(source: [Line], passage: [Shape], found: Table) -> List<Row>? {
  from passage
  proved require found.has_sane_bounds()
  claim if result is some(all_rows) { are_cut_rows(passage, found, all_rows) }

  if passage[found.first..found.end].any(line => line.text.has('\t')) { return none }
  width = try found.anchors.map(at => full_width(source[at], passage[at])).max()
  var reading = List<Row>(), at = found.first
  while at <= found.last {
    // The rows so far have just the lines before `at`, and none that must be spared.
    invariant covers(reading, found.first, at)
    invariant every done in reading { is_row_of(passage, found, done) and end_of(done) <= at }

    // Any other fragment shows that the lines were wrapped at their spaces.
    if not found.is_member(at) or is_set_apart(passage, found, at) { return none }
    var row = Row { first: at, pieces: [passage[at]] }
    while full_width(source[at], passage[at]) == width {
      invariant end_of(row) == at + 1 and is_row_of(passage, found, row)

      at += 1
      if at == found.end or found.is_anchor(at) or is_next_row(passage, at) { return none }
      if at > found.last and costs.reads_as_prose(passage[at]) { return none }
      if is_set_apart(passage, found, at) { return none }
      row.pieces.push(passage[at].moved_to(row.pieces.size * width + passage[at].start))
    }

    at += 1
    reading.push(row)
  }

  cut_rows = reading.filter(row => row.is_joined())
  if cut_rows.size < 3 { return none }
  if shows_cutting(cut_rows) or splits_a_title(cut_rows[0]) { reading } else { none }
}

fn full_width(line: Line, shape: Shape) -> Int {
  shape.end + line.trailer.count(byte => byte == ' ')
}

// A column of even width also ends every line at one place. But only a cut leaves some lines padded
// to that place with spaces, and others ending in a word.
fn shows_cutting(cut_rows: [Row]) -> Bool {
  in_words = cut_rows.count(row => row.pieces[0].end == row.pieces[1].start)
  0 < in_words < cut_rows.size
    and cut_rows.any(row => row.pieces[0].end != cut_rows[0].pieces[0].end)
}

// As in "Stat" and "us", in a heading whose other words all have capitals.
fn splits_a_title(row: Row) -> Bool {
  head = row.pieces[0]
  head.words.all(word => word.kind is :capital | :bar)
    and row.pieces[1].words.first() is some(rest)
    and rest.kind is :lowercase
    and rest.start == head.end
}

// A split title could also be "Item" and "name", over a column of equally long words.
pub fn doubts_about_cuts(passage: [Shape], reading: [Row]) -> List<Doubt> {
  cut_rows = reading.filter(row => row.is_joined())
  is_sure = shows_cutting(cut_rows)

  // Where prefixes differ, a fragment's first space could as well be the one between two words.
  is_mixed = reading.any(row => not passage[row.first].has_spaced_prefix)
  doubtful = cut_rows.filter(row => {
    not is_sure
      or (is_mixed and passage[row.first + 1..row.end()].any(line => line.has_spaced_prefix))
  })

  doubtful.map(row => Doubt { first: row.first, end: row.end(), reason: :maybe_mid_word })
}
