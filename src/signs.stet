// The `>` of a piece such as ">500ms" is read as a quotation mark, and goes when that's joined.
import ./doubts { Doubt }
import ./lines { Line }
import ./rewrite { Edit, end_of_row }
import ./rules { is_in_row, may_lose_sign, names_sign }

pub fn doubts_about_signs(source: [Line], edits: [Edit]) -> List<Doubt> {
  require source.size == edits.size
  claim every doubt in result { doubt.reason is :maybe_sign }
  claim every first in 0..source.size {
    every piece in first + 1..source.size {
      if is_in_row(edits, first, piece) and may_lose_sign(source[first], source[piece]) {
        names_sign(result, first, piece)
      }
    }
  }

  var found = List<Doubt>()
  for first, row in source {
    if edits[first] is :join(_) or not row.has_space_after_marks() { continue }
    end = end_of_row(edits, first)
    if source[first + 1..end].any(has_digit_after_marks) {
      found.push(Doubt { first, end, reason: :maybe_sign })
    }
  }

  found
}

fn has_digit_after_marks(line: Line) -> Bool {
  line.depth() > 0 and line.indent.is_empty() and line.text.first() is some('0'..='9')
}
