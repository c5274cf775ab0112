// Numbers the rows of the whole email, to tell whether two notes are about neighboring ones. The
// plans' tables can't tell that, since each row whose overflow lost its marks is its own passage.
import ./doubts { Doubt }
import ./lines { Line }
import ./messages { is_authored }
import ./repairs { Plan }
import ./shapes { Shape }
import ./strays { on_screen }
import ./tables { has_edges_of, max_fragments, words_line_up }

// For each line, the number of the row that it begins or lies under. A number is skipped wherever a
// table would end.
pub fn number_rows(all_lines: [Line], plans: [Plan], all_doubts: [Doubt]) -> List<Int> {
  left_alone = all_doubts.filter(doubt => doubt.reason.subject is :left_line)
  noted_pieces = Set.of(left_alone.map(doubt => doubt.end - 1))
  var numbers = List<Int>(), number = 0, row_start = 0, is_piece = false
  var row = Shape("", 0)
  for plan in plans {
    for position, change in plan.edits {
      at = numbers.size
      line = all_lines[at]

      // Of a row's strays, only the first may have a note. A reply's table has doubts of its own.
      is_later_stray =
        is_piece and line.depth() < all_lines[row_start].depth() and plan.doubts.is_empty()
      takes_piece = plan.edits.get(position + 1) is some(:join(_))
      is_piece = change is :join(_) or noted_pieces.has(at)
      if not is_piece {
        shape = on_screen(line)
        if not is_authored(line) {
          number += 2
        } else if not is_later_stray and gets_own_number(shape, row, takes_piece) {
          number += 1
          row_start = at
          row = shape
        } else if at - row_start > max_fragments {
          number += 2
        } else {
          is_piece = is_later_stray
        }
      }

      numbers.push(number)
    }
  }

  numbers
}

// A listing's row may be single-spaced, and then only the row above tells it from a label.
fn gets_own_number(line: Shape, row_above: Shape, takes_piece: Bool) -> Bool {
  if line.is_rule or line.words.is_empty() { return false }
  if takes_piece or line.cell_count() > 1 { return true }
  words_line_up(line, row_above) or has_edges_of(row_above, line)
}
