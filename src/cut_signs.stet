// Tells whether a cut shows. Without one of these signs, lines that fit a cut could as well be
// labels, or words that wrapped.
import ./lines { Line }
import ./rows { Row }
import ./shapes { Shape, Word }

// `reading` has each piece where the cut would put it.
pub fn cut_shows(source: [Line], passage: [Shape], reading: [Row]) -> Bool {
  margin = if is_prefix_space_measured(source, passage, reading) { 1 } else { 0 }
  has_split_title(reading) or reading.any(row => {
    any at in 1..row.pieces.size {
      line = row.first + at
      ends_with_space(source[line - 1], passage[line - 1])
        or first_word_start(passage[line]) > margin
        or splits_rule_or_number(row.pieces[at - 1], row.pieces[at])
    }
  })
}

// The space after the marks is measured as text if another line of the passage lacks it.
fn is_prefix_space_measured(source: [Line], passage: [Shape], reading: [Row]) -> Bool {
  reading.all(row => every at in row.first..row.end() {
    source[at].has_space_after_marks() and not passage[at].has_spaced_prefix
  })
}

// A no-break space is part of a line's text, but of none of its words.
fn ends_with_space(line: Line, shape: Shape) -> Bool {
  line.trailer.has(' ') or (shape.words.last()?.end else 0) < shape.end
}

fn first_word_start(shape: Shape) -> Int { shape.words.first()?.start else shape.end }

// A rule that only wrapped at one of its gaps doesn't meet its piece.
fn splits_rule_or_number(above: Shape, piece: Shape) -> Bool {
  if above.end != piece.start { return false }
  if above.is_rule { return true }
  match (above.text, piece.text) {
    ([.., '0'..='9', '.' | ','], ['0'..='9', ..]) => true
    ([.., '0'..='9'], ['.' | ',', '0'..='9', ..]) => true
    else => false
  }
}

fn has_split_title(reading: [Row]) -> Bool {
  written = reading.filter(row => not row.pieces[0].is_rule)
  [heading, ..] = written else return false
  if heading.pieces[0].has_digit_in_first_word() or are_labeled_numbers(written[1..]) {
    return false
  }

  any at in 1..heading.pieces.size {
    heading.pieces[at - 1].words.last() is some(start)
      and heading.pieces[at].words.first() is some(rest)
      and are_one_title(start, rest)
  }
}

// As in "Stat" and "us", or "STAT" and "US". But "January" and "2024" begin afresh.
fn are_one_title(start: Word, rest: Word) -> Bool {
  text = start.text + rest.text
  rest.start == start.end
    and start.kind is not :bar
    and rest.kind is not :bar
    and not text.any(byte => byte.is_digit())
    and (rest.kind is not :capital or not text.any(byte => byte is 'a'..='z'))
}

// "Total" and "hardware" look like a split title too. But then every row ends in a number without
// its piece, and only some have words under them, so those aren't units.
fn are_labeled_numbers(body: [Row]) -> Bool {
  body.all(row => ends_in_number(row.pieces[0]))
    and body.any(row => not row.is_joined())
    and body.any(row => row.pieces.get(1) is some(piece) and piece.lettered_cells().has(true))
}

fn ends_in_number(line: Shape) -> Bool {
  line.words.last()?.kind == :number and line.text.last() is some('0'..='9')
}
