fn row_of_width(width: Int) -> Text { "a  " + "b".repeat(width - 3) }

fn judged(widest: Int, head_width: Int, fragment: Str) -> Break {
  other = row_of_width(widest)
  head = row_of_width(head_width)
  Widths([Shape(other, 0)]).judge([Shape(head, 0), Shape(fragment, head_width + 1)])
}

test "a break is explained only if the next word wouldn't have fitted" {
  expect judged(70, 65, "seven more") == :explained
  expect judged(70, 65, "four more") == :unexplained
  expect judged(20, 20, "seven") == :narrow
}

test "a line that couldn't be broken says nothing about the width" {
  expect Widths([Shape("+-----+-----+", 0), Shape("| a   |", 0)]).last == 7
}
