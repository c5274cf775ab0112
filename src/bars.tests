import random { Rng }
import ./mend { mend }
import ./testing/drawn_tables { draw_orders, lines_under }
import ./testing/mailers { quoted, wrap_at_each }
import ./testing/outcomes { untouched }
import ./testing/read_notes { read_note }

test "the rows of an unpadded table aren't joined in pairs" {
  email = """
    > | Order | Region | Tax |
    > |---|---|---|
    > | A1001 | us-east-2 | 108.20 |
    > | A1002 | us-east-2 | 22.13 |
    > | A1003 | eu-west-1 | 873.94 |
    > | A1004 | eu-west-1 | 6,939.20 |

    And the other export:

    Qty|Price|Total
    12|354.69|3,615.36
    250|471.48|9,669.00
    12|616.59|1,970.35
    1|37.30|1,036.54

    """
  expect mend(email) == untouched(email)
}

fn draw_barred_table(edit rng: Rng) -> List<Text> {
  drawn = draw_orders(edit rng, rng.between(2, 6))
  var rows = if rng.below(4) == 0 { drawn.padded() } else { drawn.rows }
  if rng.below(2) == 0 { rows.insert(1, rows[0].map(_ => "---")) }
  bar = ["|", " | "][rng.below(2)]
  outer = ["", bar][rng.below(2)]
  rows.map(row => {
    line = "{outer}{row.join(bar)}{outer}"
    copy line.trim()
  })
}

test "an intact table with bars is untouched and has no note, whatever is around it" (seed: u32) {
  var rng = random.new(seed), email = "", table_lines = List<Int>()
  for _ in 0..rng.between(1, 3) {
    email += quoted(rng.sample(["Here they are:", "These came later."], 1))
    for row in draw_barred_table(edit rng) {
      email += quoted([row])
      table_lines.push(email.count("\n"))
    }
  }

  for line in rng.sample(lines_under, rng.below(3)) {
    email += "{["> ", ""][rng.below(2)]}{line}\n"
  }

  mended = mend(email, may_requote: each(false, true))
  output = mended.text.utf8_lossy()
  for line in table_lines {
    expect output.lines().get(line - 1) == email.lines()[line - 1]
    expect not mended.notes.any(note => read_note(note).input_lines.has(line))
  }
}

test "rows that were wrapped twice aren't intact, though their halves have the same bars" {
  intact: List<Text> = [
    "| Order | Customer          | Host                 |    Total | Region    |    Tax | Item  |",
    "|-------|-------------------|----------------------|----------|-----------|--------|-------|",
    "| A1001 | Globex            | cache-38.example.net |    31.19 | eu-west-1 | 919.63 | Toner |",
    "| A1002 | Northwind Traders | db-14.example.net    | 6,723.80 | us-east-2 |   2.88 | Ink   |",
    "| A1003 | Cogs              | cache-02.example.net |   113.13 | eu-west-1 | 126.02 | Toner |",
  ]
  expect mend(quoted(wrap_at_each(intact, [61, 57]))).text.utf8_lossy() == quoted(intact)
}

test "a label doesn't get an unpadded table's rows joined" {
  email = "Qty|Price|Total\n12|354.69|3,615.36\n250|471.48|9,669.00\nSpares\n12|616.59|1,970.35\n"
    + "1|37.30|1,036.54\n"
  expect mend(email).text.utf8_lossy() == email
}
