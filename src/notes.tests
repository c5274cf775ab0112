import random
import ./mend { mend }
import ./messages { split_passages }
import ./testing/drawn_tables { Style, draw_invoices, draw_shipments }
import ./testing/mailers { after_replies, as_email, draw_widths }
import ./testing/read_notes { named_pieces, read_note }

const statement = """
  > Invoice    Date        Customer           Item              Total
  Status
  > INV-20001  2026-05-04  Acme Ltd           Docking station  120.00
  Overdue
  > INV-20002  2026-06-04  Contoso            Toner cartridge   99.00
  Charged twice
  > INV-20003  2026-07-04  Northwind Traders  Support plan     900.00
  Refund requested

  """

const hosts = """
  > Host                  Region      Checks   Failures   Last seen          Latency
  > web-01.example.net    eu-west-1      120          2   2026-12-01 10:00      80ms
  > web-02.example.net    eu-west-1      118          0   2026-12-01 10:01
  > 500ms
  > web-03.example.net    us-east-2      120         14   2026-12-01 10:02
  > 340ms
  > web-04.example.net    us-east-2      119          1   2026-12-01 10:03
  > 95ms

  """

const try_requote =
  "left alone: this could be one row, but its lines are quoted at different levels (try --requote)"

const by_alignment = "joined by alignment alone, since no wrap width explains the break"
const left_alone = "left alone, but could belong to the row above"

test "a table whose every row lost its marks gets one note" {
  email = "Which of these are still open?\n\nOn 6 Jan 2027, Support wrote:\n{statement}"
  expect mend(email).text.utf8_lossy() == email
  expect mend(email).notes == ["lines 4-11 (input lines 4-11), 4 times: {try_requote}"]
}

test "a run's note gives its lines in the output and in the input" {
  expect mend(hosts).notes == ["lines 3-5 (input lines 3-8), 3 times: {by_alignment}"]
}

test "it stands where the run's first stood, and another note doesn't break the run" {
  email = hosts.replace("> 500", "500").replace("> 340", "340").replace("> 95", "95")
  mended = mend(email, may_requote: true)
  expect mended.text == mend(hosts).text
  expect mended.notes == [
    "lines 3-5 (input lines 3-8), 3 times: {by_alignment}",
    "lines 3-5 (input lines 3-8): requoted input lines 4, 6, 8",
  ]
}

test "two notes are enough" {
  email = """
    > > Invoice    Date        Customer           Item              Total  Status
    > > INV-20001  2026-05-04  Acme Ltd           Docking station  120.00  Paid
    > > INV-20002  2026-06-04  Contoso            Toner cartridge   99.00
    > Charged twice
    > > INV-20003  2026-07-04  Northwind Traders  Support plan     900.00
    > Overdue

    """
  expect mend(email).notes == ["lines 3-6 (input lines 3-6), 2 times: {try_requote}"]
}

test "a note that isn't repeated has no count" {
  orders = """
    > > Order  Customer           Qty    Total  Status
    > > 1001   Acme Ltd             2    10.00  Not sent
    > > 1002   Bolt and Sons       15   112.50
    > > Backordered
    > > 1003   Cogs                 1     3.00
    > > Spares
    > > 1004   Dynamo             120  1300.00  Held at
    > > the border
    """
  expect mend("{orders}\n\n{statement}").notes == [
    "line 5 (input line 6): {left_alone}",
    "lines 8-15 (input lines 10-17), 4 times: {try_requote}",
  ]
}

test "two tables get a note each" {
  expect mend("{statement}{each("", ">", "> Ann wrote:")}\n{statement}").notes == [
    "lines 1-8 (input lines 1-8), 4 times: {try_requote}",
    "lines 10-17 (input lines 10-17), 4 times: {try_requote}",
  ]
}

test "a rule, a label or a remark doesn't end a run, but a sound row does" {
  between = each("> ---------  ----------", "> Hardware", "Was this one paid?")
  expect mend(statement.replace("Overdue", "Overdue\n{between}")).notes
    == ["lines 1-9 (input lines 1-9), 4 times: {try_requote}"]
  sound = "> INV-20009  2026-05-04  Acme Ltd           Docking station  120.00  OK"
  expect mend(statement.replace("Overdue", "Overdue\n{sound}")).notes == [
    "lines 1-4 (input lines 1-4), 2 times: {try_requote}",
    "lines 6-9 (input lines 6-9), 2 times: {try_requote}",
  ]
}

test "a run lists its pieces only where its range wouldn't name them" {
  row = "{statement.lines()[2]}\n> --\n"
  expect mend(row.repeat(2)).notes == ["lines 2-4 (input lines 2-4), 2 times: {left_alone}"]
  expect mend(row.repeat(3)).notes
    == ["lines 2-6 (input lines 2-6), 3 times: {left_alone} (at input lines 2, 4, 6)"]
  pieces = "1.00     2.00    3.00  4\n10.00000000  2.00000000000  3\n1.0000  2.000000000000  3.0"
  expect mend("Name  Port  Rack\n{pieces}\nweb   80    A\n").notes
    == ["lines 2-4 (input lines 2-4), 3 times: {doubts.Reason.fits_nowhere.message}"]
}

// The notes as they would be without runs.
fn single_notes(email: Str, may_requote: Bool) -> List<Text> {
  all_lines = lines.split_lines(email)
  plans = if may_requote {
    requote.plan_with_strays(all_lines).1
  } else {
    split_passages(all_lines).map(passage => repairs.plan_repairs(passage.lines))
  }

  output_lines = number_output_lines(plans)
  gather_doubts(all_lines, plans, may_requote)
    .map(doubt => write_note(Run { doubt, starts: [doubt.first] }, output_lines))
}

test "each note stands for the next so many of its wording, and no piece goes unnamed" (
  seed: u32,
  may_requote: Bool,
) {
  set_time_limit(120s)
  var rng = random.new(seed)
  widths = draw_widths(edit rng)
  var text = draw_invoices(edit rng).first_items(5).flat_map(row => after_replies(row, widths))
  odd_lines: List<Text> = [
    "",
    "> --",
    "> Spares",
    "> > Spares",
    "> > > > 90 days",
    "late",
    "\u{a0}",
  ]
  for line in rng.sample(odd_lines, rng.below(4)) { text.insert(rng.below(text.size), line) }

  notes = mend(as_email(text), may_requote).notes
  singles = single_notes(as_email(text), may_requote)
  expect Set.of(named_pieces(notes)) == Set.of(named_pieces(singles))
  var unsaid = singles.map(read_note)
  for note in notes.map(read_note) {
    first = unsaid.remove(0)
    var last = copy first
    for _ in 1..note.count {
      next = unsaid.find_where(other => other.wording == first.wording)
        else panic("the count is too high")
      last = unsaid.remove(next)
    }

    expect note.wording.cut_text(" (at input").0 == first.wording
    expect note.input_lines[0] == first.input_lines[0]
      and note.input_lines.last() == last.input_lines.last()
    expect note.output_lines[0] == first.output_lines[0]
      and note.output_lines.last() == last.output_lines.last()
  }

  expect unsaid.is_empty()
}

test "the rows that lost their marks get one note for each stretch of them, after any replies" {
  set_time_limit(120s)
  style = each(Style.all)
  var whole_tables = 0
  for seed in 0..100 {
    var rng = random.new(seed), text = List<Text>(), row_lines = List<Int>()
    widths = draw_widths(edit rng)
    for row in draw_shipments(edit rng, style) {
      if not row.contains("---") { row_lines.push(text.size + 1) }
      text += after_replies(row, widths)
    }

    email = as_email(text)
    troubled = lost_marks_notes(single_notes(email, false)).flat_map(note => copy note.input_lines)
    stretches =
      row_lines.chunks_by(line => troubled.has(line)).filter(rows => troubled.has(rows[0]))
    covered = lost_marks_notes(mend(email).notes)
      .map(note => row_lines.filter(line => note.input_lines.has(line)))
    expect covered.filter(rows => not rows.is_empty()) == stretches.map(rows => copy rows)
    if row_lines.all(line => troubled.has(line)) { whole_tables += 1 }
  }

  expect whole_tables >= 30
}

fn lost_marks_notes(notes: [Text]) -> List<read_notes.Note> {
  notes.map(read_note).filter(note => note.wording == try_requote)
}
