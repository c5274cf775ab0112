// Tries the mender on drawn threads, whose mail programs quote first and wrap afterwards.
import random
import ./mend { mend }
import ./testing/drawn_tables { draw_invoices, draw_shipments }
import ./testing/mailers { after_replies, as_email, draw_widths }
import ./testing/outcomes { line_starts }
import ./testing/read_notes { read_note }

fn with_marks(email: Str, level: Int) -> Text {
  as_email(email.lines().map(line => "> ".repeat(level) + line.replace("> ", "")))
}

fn listed_lines(notes: [Text]) -> List<Int> {
  var listed = List<Int>()
  for note in notes {
    (_, some(list)) = note.cut_text("requoted input lines ") else continue
    listed.append(list.split_text(", ").filter_map(number => number.to_int()))
  }

  listed
}

// Whether a piece only lengthens the last cell, which begins at that column.
fn is_broken_past(column: Int, row: Str, pieces: [Text]) -> Bool {
  line_starts(as_email(pieces)).any(start => start > row[..column].replace(" ", "").size)
}

test "a thread is mended as it would be with its marks put back by hand" {
  set_time_limit(120s)
  is_boxed = each(false, true)
  var compared = 0
  for seed in 0..80 {
    var rng = random.new(seed)
    rows = if is_boxed { draw_shipments(edit rng, :boxed) } else { draw_invoices(edit rng) }
    widths = draw_widths(edit rng)
    broken = rows.map(row => after_replies(row, widths))
    if broken.count(pieces => pieces.size > 1) < 2 { continue }
    status = rows[0].size - "Status".size
    if not is_boxed and any at, row in rows { is_broken_past(status, row, broken[at]) } { continue }
    email = broken.map(pieces => as_email(pieces)).join("")
    by_hand = mend(with_marks(email, widths.size))
    if by_hand.text.count(byte => byte == '\n') != rows.size { continue }
    mended = mend(email, may_requote: true)
    expect mended.text.utf8_lossy() == by_hand.text.utf8_lossy()
    expect mended.notes.filter(note => not note.contains("requoted")) == by_hand.notes
    expect mended.notes.size == by_hand.notes.size + 1
    compared += 1
  }

  expect compared >= 30
}

const replies: List<Text> = [
  "ok",
  "refunded today",
  "not ours",
  "Approved",
  "Paid",
  "INV-10001",
  "120.00",
  "Was this one paid?",
  "We never ordered this one.",
]

test "replies to a table's full rows are never joined, and the option then changes only the hint" {
  set_time_limit(120s)
  rows_per_reply = each(1, 3)
  for seed in 0..80 {
    var rng = random.new(seed), email = ""
    rows = if seed % 2 == 0 { draw_shipments(edit rng, :boxed) } else { draw_invoices(edit rng) }
    for at, row in rows {
      email += "> > {row}\n"
      if at > 0 and rng.below(rows_per_reply) == 0 {
        email += "{"> ".repeat(rng.below(2))}{replies[rng.below(replies.size)]}\n"
      }
    }

    mended = mend(email, may_requote: true)
    expect mended.text.utf8_lossy() == email
    expect mended.notes == mend(email).notes.map(note => note.replace(" (try --requote)", ""))
  }
}

const interruptions: List<Text> = ["", "--", ">500ms", "> > > > ok", "Ann wrote:", "|", "\u{200b}"]

test "the notes list just the lines that changed level, and none as left alone" (seed: u32) {
  set_time_limit(120s)
  var rng = random.new(seed), text = List<Text>()
  for _ in 0..2 {
    widths = draw_widths(edit rng)
    text += draw_invoices(edit rng)[..3].flat_map(row => after_replies(row, widths))
  }

  for line in rng.sample(replies + interruptions, rng.below(4)) {
    text.insert(rng.below(text.size), line)
  }

  mended = mend(as_email(text), may_requote: true)
  output = mended.text.utf8_lossy()
  output_starts = line_starts(output)
  var changed = List<Int>()
  for at, start in line_starts(as_email(text)) {
    level = output.lines()[output_starts.partition_point(each => each <= start) - 1].count(">")
    if text[at].is_empty() or level == text[at].count(">") { continue }
    expect level > text[at].count(">")
    expect not mended.notes.any(note => is_left_alone_by(note, at + 1))
    changed.push(at + 1)
  }

  expect listed_lines(mended.notes) == changed
}

fn is_left_alone_by(text: Str, line: Int) -> Bool {
  note = read_note(text)
  note.wording.starts_with("left alone") and note.input_lines.has(line)
}
