test "a line is split into its four parts" {
  line = Line("> >   a > b \r\n")
  expect line.quote == "> >".bytes
  expect line.indent == "   ".bytes
  expect line.text == "a > b".bytes
  expect line.trailer == " \r\n".bytes
}

test "the depth doesn't depend on how the marks are spaced" {
  expect Line(each(">>a", ">> a", "> > a", " >  > a", "> >\n")).depth() == 2
  expect Line(each("", "a > b", "  a")).depth() == 0
}

test "the last line needs no line break" {
  expect split_lines("").is_empty()
  expect split_lines("a\n\nb").map(line => line.text.utf8_lossy()) == ["a", "", "b"]
  expect split_lines("a\n").size == 1
}
