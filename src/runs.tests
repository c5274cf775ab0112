table reason_for(letter: u8) -> Reason {
  'x'  => :unexplained_break
  'y'  => :maybe_other_column
  'l'  => :maybe_fragment
  'r'  => :requoted
  else => :no_intact_row
}

// Each word is a row of one line, with a letter for each of its doubts, or "-" for none.
fn runs_in(rows: Str) -> Text {
  words = rows.words().list()
  var all_doubts = List<Doubt>()
  for at, word in words {
    for letter in word.trim_chars("-").bytes {
      listed: List<Int> = if letter == 'r' { [0] } else { [] }
      all_doubts.push(Doubt { first: at, end: at + 1, reason: reason_for(letter), listed })
    }
  }

  find_runs(all_doubts, List.filled_by(words.size, at => at)).map(describe).join(", ")
}

fn describe(run: Run) -> Text {
  letter = "xylrn".bytes.first_where(each => reason_for(each) == run.doubt.reason)
    else panic("a run keeps its reason")
  "{run.count()}{Char(letter)} {run.doubt.first + 1}-{run.doubt.end}"
}

test "two doubts are enough for a run, if they have the same reason" {
  expect runs_in("") == ""
  expect runs_in("x x") == "2x 1-2"
  expect runs_in("x y") == "1x 1-1, 1y 2-2"
  expect runs_in("ll") == "2l 1-1"
}

test "a row with no doubt ends a run, even if its table has one" {
  expect runs_in("x x - x - x x x") == "2x 1-2, 1x 4-4, 3x 6-8"
  expect runs_in("x y - y x") == "1x 1-1, 1y 2-2, 1y 4-4, 1x 5-5"
  expect runs_in("x n x") == "1x 1-1, 1n 2-2, 1x 3-3"
}

test "other doubts in between don't end it, and it stands where its first stood" {
  expect runs_in("xr x x") == "3x 1-3, 1r 1-1"
  expect runs_in("x y y l x") == "2x 1-5, 2y 2-3, 1l 4-4"
  expect runs_in("xl xl xl") == "3x 1-3, 3l 1-3"
  expect runs_in("x y l y x") == "2x 1-5, 2y 2-4, 1l 3-3"
}

test "doubts that are scattered through a run still name their own rows" {
  expect runs_in("x y x y x x y x") == "5x 1-8, 1y 2-2, 1y 4-4, 1y 7-7"
  expect runs_in("xl x xl x x xl") == "6x 1-6, 1l 1-1, 1l 3-3, 1l 6-6"
}

test "doubts about whole tables are never in a run" {
  expect runs_in("nr nr") == "1n 1-1, 1r 1-1, 1n 2-2, 1r 2-2"
}

test "lines that were left alone have no run across one that was requoted" {
  expect runs_in("l xr l") == "1l 1-1, 1x 2-2, 1r 2-2, 1l 3-3"
  expect runs_in("y xr y") == "2y 1-3, 1x 2-2, 1r 2-2"
}
