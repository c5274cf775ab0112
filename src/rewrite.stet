// Writes a passage back out. Whoever decides on repairs can only ask for an Edit, and no Edit can
// lose or reorder what was written.
import ./lines { Line, lacks_marks, source_of }
import ./messages { Passage }
import ./writing { Scan, Written, at_depth, bytes_of, line_breaks, line_start, scan, writing_in }

part proofs/rewrite

pub data Gap { tabs: Size = 0, spaces: Size = 0 }

// What happens right after a line's last `>`.
pub type Spacing = same | add_space | drop_space

// What happens to one line.
pub type Edit =
  | keep
  | respell(like: Size, Spacing)  // spell its prefix as that line of the passage does
  | join(Gap)                     // to the end of the line above

pub spec fn is_joined(edits: [Edit], at: Int) -> Bool { edits.get(at) is some(:join(_)) }

// The line after the last one that's joined to this one.
pub fn end_of_row(edits: [Edit], at: Int) -> Int {
  require 0 <= at < edits.size
  claim at < result <= edits.size and not is_joined(edits, result)
  claim every piece in at + 1..result { is_joined(edits, piece) }

  var end = at + 1
  while edits.get(end) is some(:join(_)) { end += 1 }
  end
}

pub spec fn respells_no_stray(all_lines: [Line], edits: [Edit]) -> Bool {
  every at, change in edits {
    if change is :respell(like, _) {
      not lacks_marks(all_lines, at) and not lacks_marks(all_lines, like)
    }
  }
}

// With such edits, the only lines that change level are the strays that are joined.
pub spec fn keeps_levels(all_lines: [Line], edits: [Edit]) -> Bool {
  respells_no_stray(all_lines, edits) and every at in 0..edits.size {
    if lacks_marks(all_lines, at) and is_joined(edits, at + 1) { is_joined(edits, at) }
  }
}

// The writing of the lines before `end`. One that's joined is at the passage's level, and any other
// at its own.
pub spec fn written_up_to(all_lines: [Line], edits: [Edit], end: Int) -> [Written] {
  line = all_lines.get(end - 1) else return []
  depth = if is_joined(edits, end - 1) { all_lines[0].depth() } else { line.depth() }
  written_up_to(all_lines, edits, end - 1) + at_depth(line.text, depth)
}

// What becomes of one line, for claims about the output.
pub spec fn rewritten_line(all_lines: [Line], edits: [Edit], at: Int) -> [u8] {
  line = all_lines.get(at) else return []
  opening_of(all_lines, line, edits.get(at) else :keep)
    + line.text
    + (if is_joined(edits, at + 1) { [] } else { line.trailer })
}

spec fn opening_of(all_lines: [Line], line: Line, change: Edit) -> [u8] {
  match change {
    :join(gap) => repeated_byte('\t', gap.tabs) + repeated_byte(' ', gap.spaces)
    :respell(like, :add_space) if like < all_lines.size =>
      all_lines[like].quote + " ".bytes + line.indent
    :respell(like, :drop_space) if like < all_lines.size and line.indent.first() == ' ' =>
      all_lines[like].quote + line.indent[1..]
    :respell(like, _) if like < all_lines.size => all_lines[like].quote + line.indent
    else => line.quote + line.indent
  }
}

pub spec fn rewritten(all_lines: [Line], edits: [Edit]) -> [u8] {
  rewritten_up_to(all_lines, edits, all_lines.size)
}

spec fn rewritten_up_to(all_lines: [Line], edits: [Edit], end: Int) -> [u8] {
  if end <= 0 { return [] }
  rewritten_up_to(all_lines, edits, end - 1) + rewritten_line(all_lines, edits, end - 1)
}

fn respaced(indent: [u8], spacing: Spacing) -> List<u8> {
  match spacing {
    :add_space => " ".bytes + indent
    :drop_space if indent.first() == ' ' => indent[1..]
    else => indent
  }
}

pub fn Gap.bytes(self) -> List<u8> {
  claim result == repeated_byte('\t', @tabs) + repeated_byte(' ', @spaces)

  List.filled(@tabs, u8('\t')) + List.filled(@spaces, u8(' '))
}

fn rewrite_line(all_lines: [Line], edits: [Edit], at: Int) -> List<u8> {
  require 0 <= at < all_lines.size == edits.size
  claim result == rewritten_line(all_lines, edits, at)

  line = all_lines[at]
  opening: List<u8> = match edits[at] {
    :keep => line.quote + line.indent
    :respell(like, spacing) => all_lines[like].quote + respaced(line.indent, spacing)
    :join(gap) => gap.bytes()
  }

  closing = if edits.get(at + 1) is some(:join(_)) { line.trailer[..0] } else { line.trailer }
  opening + line.text + closing
}

pub spec fn has_writing_of(text: [u8], passage: Passage, edits: [Edit]) -> Bool {
  original = writing_in(source_of(passage.lines))
  writing_in(text) == written_up_to(passage.lines, edits, passage.lines.size)
    and bytes_of(writing_in(text)) == bytes_of(original)
    and (not passage.has_one_level() or writing_in(text) == original)
}

pub fn rewrite(passage: Passage, edits: [Edit]) -> List<u8> {
  require edits.size == passage.lines.size, edits[0] is not :join(_)
  proved require keeps_levels(passage.lines, edits)
  claim result == rewritten(passage.lines, edits)
  claim has_writing_of(result, passage, edits)
  claim if edits.all(change => change is :keep) { result == source_of(passage.lines) }
  claim line_breaks(result) + edits.count(change => change is :join(_))
    <= line_breaks(source_of(passage.lines))

  // The last line keeps its line break, so the passage can't run into the next one.
  claim result.ends_with(passage.lines[edits.size - 1].trailer)

  proof keeps_writing(passage, edits)
  proof keeps_source(passage.lines, edits, edits.size)
  proof joins_take_breaks(passage.lines, edits, edits.size)
  var output = List<u8>()
  for at in 0..edits.size { output.append(rewrite_line(passage.lines, edits, at)) }

  output
}
