import ./mend { mend }

test "a row is named if its piece's mark may have meant more than" {
  broken = """
    > Host                Region     Checks  Failures  Last seen         Ping
    > web-01.example.net  eu-west-1     120         2  2026-12-01 10:00  9ms
    > web-02.example.net  eu-west-1     118         0  2026-12-01 10:01
    >500ms
    > web-03.example.net  us-east-2     120        14  2026-12-01 10:02  4ms
    """
  result = mend(broken)
  expect result.text.utf8_lossy() == broken.replace("\n>5", "  5")
  expect result.notes is [note] and note.starts_with("line 3 (input lines 3-4): joined")
  expect result.notes.all(note => note.contains("\"more than\""))
}

test "a piece's mark is no sign if its row has no space after its own" {
  broken = """
    >Host                Region     Checks  Failures  Last seen         Ping
    >web-01.example.net  eu-west-1     120         2  2026-12-01 10:00  9ms
    >web-02.example.net  eu-west-1     118         0  2026-12-01 10:01
    >500ms
    >web-03.example.net  us-east-2     120        14  2026-12-01 10:02  4ms
    """
  result = mend(broken)
  expect result.text.utf8_lossy() == broken.replace("\n>5", "  5")
  expect result.notes.is_empty()
}
