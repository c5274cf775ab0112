// Why no edits can change what was written.
part of rewrite

proof fn keeps_source(all_lines: [Line], edits: [Edit], end: Int) {
  require 0 <= end <= all_lines.size == edits.size
  claim if edits.all(change => change is :keep) {
    rewritten_up_to(all_lines, edits, end) == source_of(all_lines[..end])
  }

  if end > 0 { keeps_source(all_lines, edits, end - 1) }
}

proof fn joins_take_breaks(all_lines: [Line], edits: [Edit], end: Int) {
  require 0 <= end <= all_lines.size == edits.size
  require lines.have_line_breaks(all_lines), not is_joined(edits, 0)

  spec joins =
    edits[..end].count(change => change is :join(_)) + (if is_joined(edits, end) { 1 } else { 0 })
  claim line_breaks(rewritten_up_to(all_lines, edits, end)) + joins
    <= line_breaks(source_of(all_lines[..end]))

  if end > 0 {
    joins_take_breaks(all_lines, edits, end - 1)
    line = all_lines[end - 1]
    prove line_breaks(opening_of(all_lines, line, edits[end - 1])) == 0
    prove end == edits.size or line_breaks(line.trailer) >= 1
  }
}

// Any edits leave the same writing, and the source is what's left by edits that keep every line.
proof fn keeps_writing(passage: Passage, edits: [Edit]) {
  require edits.size == passage.lines.size, not is_joined(edits, 0)
  require keeps_levels(passage.lines, edits)
  claim has_writing_of(rewritten(passage.lines, edits), passage, edits)

  no_edits = edits.map(_ => Edit.keep)
  keeps_source(passage.lines, no_edits, edits.size)
  scan_lines(passage, no_edits, edits.size)
  scan_lines(passage, edits, edits.size)
  differs_in_levels_alone(passage, edits, no_edits, edits.size)
}

proof fn differs_in_levels_alone(passage: Passage, edits: [Edit], others: [Edit], end: Int) {
  require 0 <= end <= passage.lines.size

  spec ours = written_up_to(passage.lines, edits, end)
  spec theirs = written_up_to(passage.lines, others, end)
  claim bytes_of(ours) == bytes_of(theirs)
  claim if passage.has_one_level() { ours == theirs }

  if end > 0 {
    differs_in_levels_alone(passage, edits, others, end - 1)
    line = passage.lines[end - 1]
    writing.bytes_at_any_depth(line.text, line.depth(), passage.lines[0].depth())
  }
}

spec fn scan_before(passage: Passage, edits: [Edit], at: Int) -> Scan {
  written = written_up_to(passage.lines, edits, at)
  if not is_joined(edits, at) { return line_start(written) }
  Scan { written, depth: passage.lines[0].depth(), is_in_prefix: false }
}

proof fn scan_lines(passage: Passage, edits: [Edit], end: Int) {
  require 0 <= end <= edits.size == passage.lines.size, not is_joined(edits, 0)
  require keeps_levels(passage.lines, edits)

  spec after = scan(line_start([]), rewritten_up_to(passage.lines, edits, end))
  claim after.written == written_up_to(passage.lines, edits, end)
  claim end == edits.size or after == scan_before(passage, edits, end)

  if end > 0 {
    scan_lines(passage, edits, end - 1)
    scan_line(passage, edits, end - 1)
    above = rewritten_up_to(passage.lines, edits, end - 1)
    writing.scan_joined(line_start([]), above, rewritten_line(passage.lines, edits, end - 1))
  }
}

proof fn scan_line(passage: Passage, edits: [Edit], at: Int) {
  require 0 <= at < edits.size == passage.lines.size, keeps_levels(passage.lines, edits)

  spec before = scan_before(passage, edits, at)
  spec after = scan(before, rewritten_line(passage.lines, edits, at))
  claim after.written == written_up_to(passage.lines, edits, at + 1)
  claim at + 1 == edits.size or after == scan_before(passage, edits, at + 1)

  line = passage.lines[at]
  opening = opening_of(passage.lines, line, edits[at])
  scan_opening(passage, edits, at)
  writing.scan_text(scan(before, opening), line.text)
  after_text = scan(before, opening + line.text)
  prove after_text.written == written_up_to(passage.lines, edits, at + 1)
  if not is_joined(edits, at + 1) {
    writing.scan_joined(before, opening + line.text, line.trailer)
    writing.scan_trailer(after_text, line.trailer)
  }
}

proof fn scan_opening(passage: Passage, edits: [Edit], at: Int) {
  require 0 <= at < edits.size == passage.lines.size, keeps_levels(passage.lines, edits)

  spec line = passage.lines[at]
  spec before = scan_before(passage, edits, at)
  claim scan(before, opening_of(passage.lines, line, edits[at]))
    == Scan { ..before, depth: passage.lines[if is_joined(edits, at) { 0 } else { at }].depth() }

  opening = opening_of(passage.lines, line, edits[at])
  if is_joined(edits, at) {
    writing.scan_blanks(before, opening)
  } else {
    writing.scan_prefix(before.written, opening)
  }
}
