// Runs the mender, and finds what became of each line. Nothing here shares code with the mender.
import ../mend { Mended, mend }
import ./mailers { quoted }
import ./read_notes { is_named }

pub fn mended(email: Str) -> Text { mend(email).text.utf8_lossy() }

// The result for an email that comes out as it went in, with no note.
pub fn untouched(email: Str) -> Mended {
  Mended { text: email.bytes, has_repairs: false, notes: [] }
}

// A line is known by how much was written before it, which no repair changes.
pub fn line_starts(text: Str) -> List<Int> {
  var starts = List<Int>(), written = 0
  for line in text.lines() {
    starts.push(written)
    written += ink(line)
  }

  starts
}

fn ink(line: Str) -> Int { line.bytes.count(byte => byte is not ' ' | '>') }

pub fn cells_of(line: Str) -> List<Text> {
  line.split_text("  ").filter(cell => not cell.is_blank()).map(cell => copy cell.trim())
}

// The rows that didn't come back with their own cells, and that no note names.
pub fn silently_wrong(rows: [Text], mended: Mended) -> List<Text> {
  text = mended.text.utf8_lossy()
  output_starts = line_starts(text)
  row_starts = line_starts(quoted(rows + ["end"]))
  var wrong = List<Text>()
  for at, row in rows {
    first = output_starts.partition_point(start => start <= row_starts[at]) - 1
    end = output_starts.partition_point(start => start < row_starts[at + 1])
    if cells_of(text.lines()[first]) == cells_of("> {row}") { continue }
    if every line in first..end { not is_named(mended.notes, line + 1) } { wrong.push(row) }
  }

  wrong
}
