fn passage_sizes(email: Str) -> List<Int> {
  all_lines = lines.split_lines(email)
  split_passages(all_lines).map(passage => Int(passage.lines.size))
}

test "a passage ends where the quoting level changes" {
  expect passage_sizes("a\nb\n> c\n> > d\n>> e\n>>f\n> g\n") == [2, 1, 3, 1]
}

test "a passage ends at a blank line, quoted or not" {
  expect passage_sizes("a\n\nb\n> c\n>\n> d\n") == [1, 1, 1, 1, 1, 1]
}

test "a passage ends where another message begins at the same level" {
  boundary = each(
    "-----Original Message-----",
    "---------- Forwarded message ---------",
    "Begin forwarded message:",
    "From: Ann <ann@example.com>",
    "From ann@example.com Mon May  3 10:00:00 2027",
    "SUBJECT: totals",
    "De : Anne",
    "On Mon, 3 May 2027, Ann wrote:",
    "On Mon, 3 May 2027 at 10:00, Ann <ann@example.com>",
    "wrote:",
    "Am 03.05.2027 um 10:00 schrieb Ann <ann@example.com>:",
    "-- ",
    "Ann> shipped",
  )
  expect passage_sizes("> a\n> b\n> {boundary}\n> c\n") == [2, 1, 1]
}

test "what a table holds is no boundary" {
  expect not is_boundary(each("On hold", "From    To", "Date    10:30", "-----", "a -> b", "-"))
}

test "an attribution is a boundary wherever its verb is, and in any language if it has an address" {
  sender = each("Ann", "ann@example.com", "Ann <ann@example.com>")
  expect is_boundary(
    each(
      "Am 03.05.27 um 10:00 schrieb {sender}:",
      "{sender} schrieb am 03.05.2027:",
      "Op 3 mei 2027 schreef {sender}:",
      "Den 3 maj 2027 skrev {sender}:",
      "{sender} ha scritto:",
      "{sender} escreveu:",
      "{sender} a écrit\u{a0}:",
      "{sender} wrote on 3 May:",
      "W dniu 3.05.2027 o 10:00, {sender} pisze:",
      "ann@example.com kirjoitti:",
      "ann@example.com 写道：",
      "2027/5/3 Ann <ann@example.com>",
    )
  )
}

test "a header is a boundary in bold too, and so is a line that's quoted by any name" {
  name = each("From", "De", "Van", "Da", "Från", "Fra", "Od")
  expect is_boundary(each("{name}: Ann", "*{name}:* Ann", "{name}\u{a0}: Ann", "José> shipped"))
}

test "a label or a row is no boundary, even with a colon or an address" {
  expect not is_boundary(
    each(
      "Orders for 2026:",
      "These came later:",
      "1001  Ann <ann@example.com>",
      "10:00\tAnn\tsaid:",
    )
  )
}
