import ./lines { split_lines }
import ./messages { split_passages }
import ./repairs { plan_repairs }
import ./strays { doubts_across_passages }

// Only the first passage may have doubts of its own.
fn numbered(text: [Text]) -> List<Int> {
  email = text.join("\n")
  all_lines = split_lines(email)
  plans = split_passages(all_lines).map(passage => plan_repairs(passage.lines))
  number_rows(all_lines, plans, plans[0].doubts + doubts_across_passages(all_lines, [], false))
}

const row = "> INV-20001  2026-05-04  Acme Ltd           Docking station  120.00"

test "a rule, a label or a remark is no row" {
  between = each("> ---------  ----------", "> Hardware", "> Was this one paid?", "Is it late?")
  expect numbered([row, between, row]) == [1, 1, 2]
}

test "nor is a line with no words" {
  expect numbered([row, each("> \u{a0}", "> \u{200b}"), row]) == [1, 1, 2]
  expect numbered([each("\u{a0}", "\u{200b}"), row]) == [0, 1]
}

test "nor is a piece, whether it's joined or left" {
  expect numbered([row, row[..35], "> Docking station  120.00", row]) == [1, 2, 2, 3]
  expect numbered([row, each("Overdue", "Overdue  12", "> >90 days", "> --"), row]) == [1, 1, 2]
}

test "a row's later strays belong to it, though they have cells and no note" {
  expect numbered([row, "Overdue  12", "By courier   Ann", row]) == [1, 1, 1, 2]
}

test "a listing's single-spaced row is a row" {
  expect numbered([
    "-rw-r--r-- 1 root root   71 Jan 18 10:26 a.txt",
    "-rw-r--r-- 1 root root 8550 Jan 18 10:26 b.txt",
  ]) == [1, 2]
}

test "rows aren't neighbors across a blank line, a boundary or more than eight other lines" {
  expect numbered([row, each("", ">", "> Ann wrote:"), row]) == [1, 3, 4]
  remarks = List<Text>.filled(9, "> Was this one paid?")
  expect numbered([row, remarks[..8].join("\n"), row]).last() == 2
  expect numbered([row, remarks.join("\n"), row]).last() == 4
}
