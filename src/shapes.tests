fn cell_starts(shape: Shape) -> List<Int> {
  shape.words.filter(word => word.opens_cell).map(word => word.start)
}

test "two spaces, a tab or a bar separate cells" {
  expect cell_starts(Shape("ab cd  ef   g", 0)) == [0, 7, 12]
  expect cell_starts(Shape("abcdefg\th\ti", 0)) == [0, 8, 16]
  expect cell_starts(Shape("|a b│ c", 0)) == [0, 1, 4, 6]
  expect cell_starts(Shape("a\u{a0} b", 0)) == [0, 3]
}

test "the wide spaces of prose don't" {
  expect Shape(each("It broke.  Why?  No idea", "1.   First", "-   item"), 0).cell_count() == 1
}

test "positions are columns on the screen" {
  expect cell_starts(Shape("東京  é  e\u{301}  x", 0)) == [0, 6, 9, 12]
  latin1: List<u8> = [0xe9, 0xe9, ' ', ' ', 'x']
  expect cell_starts(Shape(latin1, 0)) == [0, 4]
}

test "a rule has the cells of the rows that it borders" {
  rule = Shape(each("+-----+---+", "├─────┼───┤"), 0)
  expect rule.is_rule
  expect cell_starts(rule) == cell_starts(Shape("| abc | d |", 0))
  expect cell_starts(Shape("-----+---", 0)) == cell_starts(Shape("abc | d", 1))
  expect not Shape(each("-", "|   |", "│", "-5"), 0).is_rule
}

test "a line that moves keeps its spaces, and its tabs find new stops" {
  expect cell_starts(Shape("a  b", 0).moved_to(7)) == [7, 10]
  expect cell_starts(Shape("a\tb", 0).moved_to(9)) == [9, 16]
}

test "the prefix isn't measured" {
  quoted = lines.split_lines(each("> > a\n>>   b\n", ">a\n>  b\n", "a\n  b\n"))
  expect measure(quoted).map(shape => shape.start) == [0, 2]
}

test "every byte that isn't UTF-8 takes one column" {
  text: List<u8> = ['a', u8(each(0x80..0x100)), 'b']
  expect Shape(text, 0).end == 3
}

test "a question of two words is a remark, and so is a sentence of three" {
  text = each("any ideas?", "Still Open?", "Sent in March.", "Über die Hälfte!", "See these 2:")
  expect Shape(text, 0).is_remark
}

test "what's shorter, all capitalized, unfinished or in cells isn't" {
  text = each("Why?", "Not sent.", "Acme Trading Co.", "sent in March.", "Sent in March")
  expect not Shape(text, 0).is_remark
  expect not Shape("2{each("  ", "\t")}Is it paid?", 0).is_remark
}
