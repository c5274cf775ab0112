// Tells an intact table by its `|` bars. The rest of the mender goes by alignment, to which an
// unpadded row looks like a piece of the one above.
import ./headings { could_be_heading }
import ./leftovers { resumes_letter }
import ./rules
import ./shapes { Shape }
import ./tables { max_fragments }

// What the bars of a line's table show about it.
pub type Barring =
  | unknown
  | whole   // it's no fragment, though a line with no bar could be its overflow
  | intact  // it has no overflow either

pub fn find_barring(passage: [Shape]) -> List<Barring> {
  claim result.size == passage.size
  claim if rules.is_barred_table(passage) {
    every barring in result { barring is :intact }
  }

  var found = List<Barring>()
  while found.size < passage.size {
    rest = passage[found.size..]
    if is_drawn(rest[0]) {
      found.append(judge_table(rest[..table_size(rest)]))
    } else {
      found.push(:unknown)
    }
  }

  found
}

fn has_bars(line: Shape) -> Bool { not line.is_rule and line.text.has('|') }

fn is_drawn(line: Shape) -> Bool { line.is_rule or has_bars(line) }

fn is_sentence(line: Shape) -> Bool { line.is_remark or resumes_letter(line) }

// A table goes on past a few lines with no bar, since those could be pieces of its rows.
fn table_size(rest: [Shape]) -> Int {
  require rest.size > 0
  claim 1 <= result <= rest.size
  claim if rest.all(is_drawn) { result == rest.size }

  var end = 1
  for at in 1..rest.size {
    if at == end and is_drawn(rest[at]) {
      end += 1
    } else if has_bars(rest[at]) {
      if parts_tables(rest[..end], rest[end], rest[at..]) { break }
      end = at + 1
    } else if at - end >= max_fragments or rest[at].words.is_empty() {
      break
    }
  }

  end
}

// Another table has other bars. It begins with a heading, or after a sentence under whole rows.
fn parts_tables(above: [Shape], between: Shape, below: [Shape]) -> Bool {
  at = above.find_last_where(has_bars) else return true
  last = above[at]
  next = below[0]
  if have_same_bars(last, next) { return false }
  is_new_heading = could_be_heading(next) and not could_be_heading(last)
  if is_new_heading and matches(next, below[1..].first_where(has_bars)) { return true }

  // An empty last cell is no sign of another table.
  is_sentence(between)
    and matches(last, above[..at].last_where(has_bars))
    and (count_bars(last) != count_bars(next) or last.text[0] == '|' or next.text[0] == '|')
}

fn matches(row: Shape, neighbor: Shape?) -> Bool {
  neighbor is some(other) and have_same_bars(row, other)
}

fn judge_table(table_lines: [Shape]) -> List<Barring> {
  claim result.size == table_lines.size
  claim if rules.is_barred_table(table_lines) {
    every barring in result { barring is :intact }
  }

  barred = table_lines.filter(has_bars)
  others = table_lines.count(line => not is_drawn(line) and not is_sentence(line))

  // A row that was wrapped twice can leave two halves with the same bars, and a piece between them.
  is_wrapped = others * 3 > barred.size
  if barred.size < 2 or is_wrapped or not barred.all(row => have_same_bars(row, barred[0])) {
    return List.filled(table_lines.size, Barring.unknown)
  }

  // Nothing can follow a closing border.
  is_closed = barred[0].text.starts_with("|") and barred[0].text.ends_with("|")
  table_lines.map(line => barring_of(is_drawn(line), line.is_rule, is_closed or others == 0))
}

table barring_of(is_drawn: Bool, is_rule: Bool, is_in_intact_table: Bool) -> Barring {
  true | _     | true  => :intact
  true | false | false => :whole
  _    | _     | _     => :unknown
}

fn have_same_bars(one: Shape, other: Shape) -> Bool {
  count_bars(one) == count_bars(other)
    and (one.text.first() == '|') == (other.text.first() == '|')
    and (one.text.last() == '|') == (other.text.last() == '|')
}

fn count_bars(line: Shape) -> Int { line.text.count(byte => byte == '|') }
