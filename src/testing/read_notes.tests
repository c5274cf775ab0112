// Reads a note as a person would. Nothing here shares code with the mender.

// The two ranges are spelled out, a line at a time.
pub data Note { output_lines: List<Int>, input_lines: List<Int>, count: Int, wording: Text }

pub fn read_note(note: Str) -> Note {
  (place, some(wording)) = note.cut_text(": ") else panic("a note has a wording")
  [in_output, in_input, times] =
    place.split_in(ascii_set("()")).map(numbers_in) else panic("a note has two ranges")
  Note {
    output_lines: spelled_out(in_output),
    input_lines: spelled_out(in_input),
    count: times.first() else 1,
    wording,
  }
}

fn numbers_in(text: Str) -> List<Int> {
  text.split_in(ascii_set(" -,)")).filter_map(word => word.to_int())
}

fn spelled_out(ends: [Int]) -> List<Int> {
  List.filled_by(ends[ends.size - 1] - ends[0] + 1, at => ends[0] + at)
}

// The input lines that are named as pieces that were left, once for each time.
pub fn named_pieces(notes: [Text]) -> List<Int> {
  notes.map(read_note).flat_map(note => {
    range = note.input_lines
    if not note.wording.starts_with("left alone,") { return List<Int>() }
    if note.count == 2 { return [range[0], range[range.size - 1]] }
    listed = numbers_in(note.wording)
    if listed.is_empty() and range.size <= note.count { range } else { listed }
  })
}

// Any note but these two, which sound tables get too.
pub fn is_named(notes: [Text], output_line: Int) -> Bool {
  notes.map(read_note).any(note => {
    note.output_lines.has(output_line)
      and not note.wording.starts_with("no full row")
      and not note.wording.starts_with("requoted")
  })
}
