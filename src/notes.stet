// Words the doubts as notes, which name lines by their numbers in the output and the input.
import ./doubts { Doubt }
import ./extra_cells { doubts_about_extra_cells }
import ./lines { Line }
import ./repairs { Plan }
import ./requote { requoted_tables }
import ./row_numbers { number_rows }
import ./runs { Run, find_runs }
import ./shapes { Span }
import ./strays { doubts_across_passages }

// Whether a note gives the doubt, alone or in a run. The doubt is about a passage that has `offset`
// lines above it.
pub spec fn has_note(notes: [Text], offset: Int, doubt: Doubt) -> Bool {
  any run: Run {
    run.covers(offset, doubt) and notes.any(note => note.bytes.ends_with(note_ending(run)))
  }
}

spec fn note_ending(run: Run) -> [u8] {
  doubt = run.doubt
  " (input ".bytes
    + line_names(doubt.first + 1, doubt.end)
    + ")".bytes
    + (if run.count() == 1 {
      []
    } else {
      ", ".bytes + signed_decimal(run.count()) + " times".bytes
    })
    + ": ".bytes
    + doubt.reason.message.bytes
    + line_list(doubt.first + 1, doubt.listed)
    + (if run.needs_list() {
      " (at input lines ".bytes + line_list(1, run.starts) + ")".bytes
    } else {
      []
    })
}

spec fn line_list(first: Int, offsets: [Int]) -> [u8] {
  last = offsets.last() else return []
  if offsets.size == 1 { return signed_decimal(first + last) }
  line_list(first, offsets[..offsets.size - 1]) + ", ".bytes + signed_decimal(first + last)
}

spec fn line_names(first: Int, last: Int) -> [u8] {
  if first == last { return "line ".bytes + signed_decimal(first) }
  "lines ".bytes + signed_decimal(first) + "-".bytes + signed_decimal(last)
}

pub spec fn lines_above(plans: [Plan], at: Int) -> Int {
  plans.first_items(max(at, 0)).sum(plan => plan.edits.size)
}

pub fn write_notes(all_lines: [Line], plans: [Plan], may_requote: Bool) -> List<Text> {
  claim every at, plan in plans {
    every doubt in plan.doubts { has_note(result, lines_above(plans, at), doubt) }
  }

  all_doubts = gather_doubts(all_lines, plans, may_requote)
  if all_doubts.is_empty() { return [] }
  output_lines = number_output_lines(plans)
  all_runs = find_runs(all_doubts, number_rows(all_lines, plans, all_doubts))
  all_runs.map(run => write_note(run, output_lines))
}

fn gather_doubts(all_lines: [Line], plans: [Plan], may_requote: Bool) -> List<Doubt> {
  claim every at, plan in plans { has_moved(result, lines_above(plans, at), plan.doubts) }

  placed = place_doubts(plans)
  across = doubts_across_passages(all_lines, place_requoted_tables(all_lines, plans), may_requote)
  (across + doubts_about_extra_cells(all_lines, plans) + placed).sorted_by(doubt => doubt.first)
}

// Returns the plans' doubts, with their lines counted from the top of the email.
fn place_doubts(plans: [Plan]) -> List<Doubt> {
  claim every at, plan in plans { has_moved(result, lines_above(plans, at), plan.doubts) }

  var placed = List<Doubt>(), offset = 0
  for done, plan in plans {
    invariant offset == lines_above(plans, done)

    placed.append(plan.doubts.map(doubt => {
      Doubt { ..doubt, first: offset + doubt.first, end: offset + doubt.end }
    }))

    offset += plan.edits.size
  }

  placed
}

fn place_requoted_tables(all_lines: [Line], plans: [Plan]) -> List<Span> {
  var placed = List<Span>(), offset = 0
  for plan in plans {
    for found in requoted_tables(all_lines[offset..offset + plan.edits.size], plan) {
      placed.push(Span { start: offset + found.start, end: offset + found.end })
    }

    offset += plan.edits.size
  }

  placed
}

spec fn has_moved(placed: [Doubt], offset: Int, originals: [Doubt]) -> Bool {
  every doubt in originals {
    any moved in placed {
      moved.first == offset + doubt.first
        and moved.end == offset + doubt.end
        and moved.reason == doubt.reason
        and moved.listed == doubt.listed
    }
  }
}

// For each line of the input, the line of the output that it's on.
fn number_output_lines(plans: [Plan]) -> List<Int> {
  var output_lines = List<Int>(), output_line = 0
  for plan in plans {
    for change in plan.edits {
      if change is not :join(_) { output_line += 1 }
      output_lines.push(output_line)
    }
  }

  output_lines
}

fn write_note(run: Run, output_lines: [Int]) -> Text {
  claim result.bytes.ends_with(note_ending(run))

  doubt = run.doubt
  in_output = name_lines(output_lines[doubt.first], output_lines[doubt.end - 1])
  in_input = name_lines(doubt.first + 1, doubt.end)
  times = if run.count() == 1 { "" } else { ", {run.count()} times" }
  listed = list_lines(doubt.first + 1, doubt.listed)
  pieces = if run.needs_list() { " (at input lines {list_lines(1, run.starts)})" } else { "" }
  "{in_output} (input {in_input}){times}: {doubt.reason.message}{listed}{pieces}"
}

fn list_lines(first: Int, offsets: [Int]) -> Text {
  claim result.bytes == line_list(first, offsets)

  var list = ""
  for done, offset in offsets {
    if done > 0 { list.add(", ") }
    list.add_int(first + offset)
  }

  list
}

fn name_lines(first: Int, last: Int) -> Text {
  claim result.bytes == line_names(first, last)

  if first == last { "line {first}" } else { "lines {first}-{last}" }
}
