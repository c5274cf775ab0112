fn row_of_width(width: Int) -> Text { "a  " + "b".repeat(width - 3) }

fn judged(widest: Int, head_width: Int, fragment: Str) -> Break {
  other = row_of_width(widest)
  head = row_of_width(head_width)
  Widths([Shape(other, 0)]).judge([Shape(head, 0), Shape(fragment, head_width + 1)])
}

test "a break is explained only if the next word wouldn't have fitted" {
  expect judged(70, 65, "seven more") == :explained
  expect judged(70, 65, "four more") == :unexplained
  expect judged(20, 20, "seven") == :unlikely
}

test "a line that couldn't be broken says nothing about the width" {
  expect Widths([Shape("+-----+-----+", 0), Shape("| a   |", 0)]).last == 7
}

test "one wrapped row alone doesn't establish a width" {
  head = row_of_width(70)
  row: List<Shape> = [Shape(head, 0), Shape("more", 71)]
  var wraps = Widths(row[..1])
  wraps.learn([row])
  expect wraps.judge(row) == :possible
  wraps.learn([row, row])
  expect wraps.judge(row) == :explained
}

test "an earlier, wider wrap is learned from the rows that it broke" {
  head = row_of_width(66)
  twice: List<Shape> = [Shape(head, 0), Shape("short", 67), Shape("and the rest of it", 73)]
  elsewhere: List<Shape> = [Shape(head, 0), Shape("a longer one", 67), Shape("Bob", 80)]
  var wraps = Widths(twice[..1])
  expect wraps.judge(twice) == :untested
  wraps.learn([twice, twice])
  expect wraps.judge(twice) == :explained
  expect wraps.judge(elsewhere) == :unlikely
}
