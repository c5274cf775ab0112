// What's known about a table, which inference.stet gathers.
import ./layout { Layout }
import ./shapes { Shape }
import ./tables { Table, max_fragments }
import ./widths { Widths }

pub data Evidence {
  passage: [Shape],
  found: read Table,
  pattern: Layout,
  wraps: Widths,
  has_labels: Bool = false,  // whether some lines between the rows are plainly section labels
  is_guessed: Bool = false,  // whether the last columns come from fragments alone
}

// Whether a row that begins at this line is where the heading would be, whatever it says. The top
// border and its fragments may come before it.
pub fn Evidence.is_top_row(self, at: Int) -> Bool {
  lowest = min(@found.last, @found.first + max_fragments + 1)
  at <= @found.first or (at <= lowest and @passage[@found.first..at].all(is_border))
}

fn is_border(line: Shape) -> Bool { line.is_rule or line.text.size <= 2 }
