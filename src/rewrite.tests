fn rewritten(email: Str, edits: [Edit]) -> Text {
  all_lines = lines.split_lines(email)
  passages = messages.split_passages(all_lines)
  rewrite(passages[0], edits).utf8_lossy()
}

test "a join replaces the line break and the prefix with the gap" {
  edits: List<Edit> = [:keep, :join(Gap { spaces: 3 }), :join(Gap { tabs: 1 }), :keep]
  expect rewritten("> a \r\n>  b > c\r\n>d \r\n> e", edits) == "> a   b > c\td \r\n> e"
}
