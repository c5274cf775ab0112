// Tries the mender on drawn invoices, intact or wrapped, with other lines among their rows.
import random { Rng }
import ./mend { mend }
import ./testing/drawn_tables { Field, draw_invoices, draw_value, invoice_fields }
import ./testing/mailers { cut_at, quoted, wrap_at_each }
import ./testing/outcomes { line_starts }
import ./testing/read_notes { named_pieces, read_note }

// The mender guesses, so these tests hold it to a fixed set of tables.
test "two or more rows that wrapped inside their last cells all come back" {
  set_time_limit(120s)
  for seed in 0..150 {
    var rng = random.new(seed)
    rows = draw_invoices(edit rng)
    width = rows[0].size + 1 + rng.below(6)
    wrapped = wrap_at_each(rows, [width])
    if width >= 50 and wrapped.size >= rows.size + 2 {
      expect mend(quoted(wrapped)).text.utf8_lossy() == quoted(rows)
    }
  }
}

fn kinds_of_cells(line: Str) -> (Bool, List<Bool>) {
  (first_word, _) = line.cut(' ')
  cells = line.split_text("  ").filter(cell => not cell.is_blank())
  (
    first_word.bytes.any(byte => byte.is_digit()),
    cells.map(cell => cell.bytes.any(byte => byte.is_letter())),
  )
}

fn looks_like_whole_row(text: [Text], at: Int) -> Bool {
  kinds = kinds_of_cells(text[at])
  if kinds.1.size < 3 or not kinds.1.has(true) or not kinds.1.has(false) { return false }
  any start in max(at - 2, 0)..min(at + 1, text.size - 2) {
    text[start..start + 3].all(line => kinds_of_cells(line) == kinds)
  }
}

test "a piece that's left over has a note with its own line number" {
  set_time_limit(120s)
  replies = each(1, 2, 3)
  for seed in 0..150 {
    var rng = random.new(seed)
    rows = draw_invoices(edit rng)
    first_width = rng.between(60, 78)
    wrapped = wrap_at_each(rows, List.filled_by(replies, reply => first_width - 4 * reply))
    longest = wrapped.filter(line => line.has(' ')).map(line => line.size).max() else 0
    mended = mend(quoted(wrapped))
    row_starts = line_starts(quoted(rows))
    output_starts = line_starts(mended.text.utf8_lossy())
    for at, start in line_starts(quoted(wrapped)) {
      if row_starts.has(start) or not output_starts.has(start) { continue }
      if looks_like_whole_row(wrapped, at) { continue }
      (first_word, _) = wrapped[at].cut(' ')
      if mended.has_repairs or wrapped[at - 1].size + 1 + first_word.size > longest {
        expect named_pieces(mended.notes).has(at + 1)
      }
    }
  }
}

const labels: List<Text> = [
  "Credit notes", "Hardware", "Overdue", "EMEA", "Older than 90 days", "2026 orders", "[archived]",
  "hardware", "older items", "credit notes",
]

// Whether a note says that this line of the input, counted from 1, may be wrongly joined.
fn doubts_join(text: Str, line: Int) -> Bool {
  note = read_note(text)
  note.wording.starts_with("joined") and note.input_lines[1..].has(line)
}

test "a section's label stays on its own line, or its row is named" {
  set_time_limit(120s)
  label_count = each(2, 3)
  for seed in 0..250 {
    var rng = random.new(seed)
    var rows = draw_invoices(edit rng)
    for label in rng.sample(labels, label_count) {
      rows.insert(1 + rng.below(rows.size - 1), label)
    }

    mended = mend(quoted(rows))
    output_starts = line_starts(mended.text.utf8_lossy())
    for at, start in line_starts(quoted(rows)) {
      expect output_starts.has(start) or mended.notes.any(note => doubts_join(note, at + 1))
    }
  }
}

const sentences: List<Text> = [
  "These ones are already paid.",
  "And here are the rest:",
  "Can you check the others as well?",
]

test "a sentence and an intact table are untouched, right next to a table that's mended" {
  set_time_limit(120s)
  is_intact_first = each(false, true)
  var mended_count = 0
  for seed in 0..100 {
    var rng = random.new(seed)
    broken = quoted(wrap_at_each(draw_invoices(edit rng), [rng.between(60, 78)]))
    intact = quoted(draw_invoices(edit rng))
    sentence = quoted(rng.sample(sentences, 1))
    mended =
      mend(if is_intact_first { intact + sentence + broken } else { broken + sentence + intact })
    if is_intact_first {
      expect mended.text.starts_with(intact + sentence)
    } else {
      expect mended.text.ends_with("\n{sentence}{intact}")
    }

    if mended.has_repairs { mended_count += 1 }
  }

  expect mended_count >= 85
}

test "a note's two line numbers name the same text, in any passage" (seed: u32) {
  set_time_limit(120s)
  var rng = random.new(seed), email = ""
  for _ in 0..2 {
    email += "Hello\n" + quoted(wrap_at_each(draw_invoices(edit rng)[..4], [60]) + labels[..1])
  }

  mended = mend(email)
  input_starts = line_starts(email)
  output_starts = line_starts(mended.text.utf8_lossy())
  for note in mended.notes {
    [in_output, in_input] =
      note.split_text("(input ").map(first_number) else panic("a note has two parts")
    start = input_starts[in_input - 1]
    expect output_starts.find_last_where(each => each <= start) == in_output - 1
  }
}

// As in "lines 3-4".
fn first_number(line_names: Str) -> Int {
  numbers = line_names.split_in(ascii_set(" -)")).filter_map(part => part.to_int())
  numbers[0]
}

test "a spreadsheet is untouched, even with empty cells and prose around it" {
  set_time_limit(120s)
  for seed in 0..150 {
    var rng = random.new(seed)
    fields = rng.sample(invoice_fields, rng.between(2, 8))
    var rows: List<Text> = ["Here they are:", fields.map(field => field.heading).join("\t")]
    for _ in 0..rng.between(3, 10) {
      var row = draw_value(edit rng, fields[0]) + "\t" + draw_value(edit rng, fields[1])
      for field in fields[2..] {
        row += "\t" + (if rng.below(6) == 0 { "" } else { draw_value(edit rng, field) })
      }

      rows.push(row.trim_end())
    }

    email = quoted(rows + sentences[..1])
    expect mend(email).text.utf8_lossy() == email
  }
}

test "an intact table is untouched, however close its columns are" {
  set_time_limit(120s)
  for seed in 0..600 {
    var rng = random.new(seed)
    email = quoted(draw_invoices(edit rng, least_gutter: 1))
    expect mend(email).text.utf8_lossy() == email
  }
}

test "whatever parts a row's last piece from its message, a note names it" {
  set_time_limit(120s)
  piece = each("> >90 days", "> > 1000", "> --", "> Received: no", "> x>5", "late", "Trading Co.")
  for seed in 0..25 {
    var rng = random.new(seed)
    rows = draw_invoices(edit rng)
    end = 2 + rng.below(rows.size - 1)
    above = wrap_at_each(rows[..end], [76])
    notes = mend("{quoted(above)}{piece}\n{quoted(wrap_at_each(rows[end..], [76]))}").notes
    if rows[end - 1].size > 40 {
      expect named_pieces(notes).has(above.size + 1)
        or notes.any(note => note.contains("{above.size + 1}): left alone"))
    }
  }
}

test "a line with a word that nobody wrote has a note, alone or in a run" {
  set_time_limit(120s)
  is_cut = each(false, true)
  for seed in 0..150 {
    var rng = random.new(seed)
    rows = draw_invoices(edit rng)
      .map(row => row.replace("Refund", "Grade-").replace("Damaged", "Damage-"))
    width = rows[0].size + rng.between(-12, 4)
    if width < 50 { continue }
    broken = quoted(if is_cut { cut_at(rows, width) } else { wrap_at_each(rows, [width]) })
    mended = mend(broken)
    original = quoted(rows)
    written = original.words().list()
    text = mended.text.utf8_lossy()
    for at, line in text.lines() {
      if broken.lines().has(line) or line.words().all(word => written.has(word)) { continue }
      expect mended.notes.map(read_note).any(
        note => note.output_lines.has(at + 1) and (note.output_lines.size == 1 or note.count > 1)
      )
    }
  }
}

test "an intact table is untouched, with any sentences and bare rows among its rows" {
  set_time_limit(120s)
  for seed in 0..300 {
    var rng = random.new(seed)
    var rows = draw_invoices(edit rng)
    for line in rng.sample(sentences + ["INV-10001", "INV-10002"], rng.between(2, 3)) {
      rows.insert(2 + rng.below(rows.size - 2), line)
    }

    expect mend(quoted(rows)).text.utf8_lossy() == quoted(rows)
  }
}

test "two tables with a sentence between them are mended as each would be alone" {
  set_time_limit(120s)
  for seed in 0..100 {
    var rng = random.new(seed)
    first = quoted(
      wrap_at_each(draw_invoices(edit rng), [rng.between(60, 78)]) + rng.sample(sentences, 1)
    )
    second = quoted(draw_invoices(edit rng)).replace("Invoice", "Receipt")
    expect mend(first + second).text.utf8_lossy() == mend(first).text.utf8_lossy() + second
  }
}

test "whole rows are untouched and get no note, however wide their gaps are" {
  set_time_limit(120s)
  spread = each(1, 3, 9)
  for seed in 0..100 {
    var rng = random.new(seed), email = ""
    var fields =
      rng.sample(invoice_fields, rng.between(0, 4)) + [Field.invoice_status, Field.invoice_total]
    rng.shuffle(edit fields)

    // Whole rows' first words all have a digit or none does, which isn't so of the items.
    fields = rng.sample(invoice_fields.filter(field => field is not :billed_item), 1) + fields
    for row in 0..rng.between(4, 10) {
      email += if rng.below(4) == 0 { ">" } else { "> " }
      for at, field in fields {
        if at > 0 { email += " ".repeat(2 + rng.below(spread)) }
        email += if row == 0 { field.heading } else { draw_value(edit rng, field) }
      }

      email += "\n"
    }

    mended = mend(email)
    expect mended.text.utf8_lossy() == email and mended.notes == []
  }
}

const remarks: List<Text> = [
  "The next ones were sent in March.",
  "Why was this one charged twice?",
  "any ideas?",
  "Still open?",
  "This one is wrong!",
  "These are from 2026:",
  "Please refund INV-10001.",
  "2 more?",
]

test "a remark among wrapped rows comes out byte for byte, as does what follows the last" {
  set_time_limit(120s)
  rows_per_remark = each(1, 4)
  for seed in 0..100 {
    var rng = random.new(seed), email = "", added = List<Text>()
    rows = draw_invoices(edit rng)
    width = rng.between(56, 78)
    for at, row in rows {
      email += quoted(wrap_at_each([row], [width])).replace(">", "> >")
      is_last = at == rows.size - 1
      if at == 0 or (rng.below(rows_per_remark) > 0 and not is_last) { continue }
      remark = ">> {remarks[rng.below(remarks.size)]} \n{if is_last { ">> bob\n" } else { "" }}"
      email += remark
      added.push(remark)
    }

    text = mend(email).text.utf8_lossy()
    for remark in added { expect text.count(remark) == email.count(remark) }
  }
}

test "a table is mended the same, whichever of its lines have a space after their marks" {
  set_time_limit(120s)
  (usual, other) = each(("> ", ">"), (">", "> "))
  for seed in 0..75 {
    var rng = random.new(seed), alike = "", mixed = ""
    rows = draw_invoices(edit rng)
    width = rng.between(56, 78)
    odd_row = 1 + rng.below(rows.size - 1)
    for at, row in rows {
      for line in wrap_at_each([row], [width]) {
        is_odd = at == odd_row or (not mixed.is_empty() and rng.below(2) == 0)
        alike += "{usual}{line}\n"
        mixed += "{if is_odd { other } else { usual }}{line}\n"
      }
    }

    expected = mend(alike)
    mended = mend(mixed)
    expect mended.text.utf8_lossy()
      == if expected.has_repairs { expected.text.utf8_lossy() } else { mixed }
    expect mended.notes.filter(note => not note.contains("\"more than\"")) == expected.notes
  }
}

test "a space that lines up a first column of numbers isn't taken for part of the prefix" {
  set_time_limit(120s)
  for seed in 0..100 {
    var rng = random.new(seed)
    var rows = draw_invoices(edit rng)
    first = 99 - rng.below(rows.size - 1)
    for at in 0..rows.size {
      number = if at == 0 { "No" } else { "{first + at}" }
      rows[at] = "{number.pad_start(3)}  {rows[at]}"
    }

    wrapped = wrap_at_each(rows, [rng.between(56, 78)]).join("\n")
    expect mend(">{wrapped.replace("\n", "\n>")}").text
      == ">".bytes + mend(wrapped).text.replace("\n", "\n>")
  }
}

fn draw_sheet(edit rng: Rng) -> List<Text> {
  fields = rng.sample(invoice_fields, rng.between(2, 8))
  var rows: List<Text> = [fields.map(field => field.heading).join("\t")]
  for _ in 0..rng.between(2, 10) {
    rows.push(fields.map(field => draw_value(edit rng, field)).join("\t"))
  }

  rows
}

test "a spreadsheet gets no note, with any sentences right above and below it" {
  set_time_limit(120s)
  for seed in 0..200 {
    var rng = random.new(seed)
    rows = draw_sheet(edit rng)
    above = rng.sample(sentences + remarks, rng.below(2))
    below = rng.sample(sentences + remarks, rng.below(2))
    email = quoted(above + rows + below)
    mended = mend(email)
    expect mended.text.utf8_lossy() == email and mended.notes == []
  }
}

test "two spreadsheets with a remark between them are untouched and get no note" {
  set_time_limit(120s)
  for seed in 0..200 {
    var rng = random.new(seed)
    var rows = draw_sheet(edit rng)
    rows += rng.sample(remarks, 1)
    rows += draw_sheet(edit rng)
    mended = mend(quoted(rows))
    expect mended.text.utf8_lossy() == quoted(rows) and mended.notes == []
  }
}
