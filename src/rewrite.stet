// Writes a passage back out. Whoever decides on repairs can only ask for an Edit, and no Edit can
// harm what was written.
import ./lines { Line, source_of }
import ./messages { Passage }
import ./writing { Scan, Written, at_depth, line_breaks, line_start, scan, writing_in }

part proofs/rewrite

pub data Gap { tabs: Size = 0, spaces: Size = 0 }

// What happens right after a line's last `>`.
pub type Spacing = same | add_space | drop_space

// What happens to one line.
pub type Edit =
  | keep
  | respell(like: Size, Spacing)  // spell its prefix as that line of the passage does
  | join(Gap)                     // to the end of the line above

pub spec fn is_joined(edits: [Edit], at: Int) -> Bool { edits.get(at) is some(:join(_)) }

// What becomes of one line, for claims about the output.
pub spec fn rewritten_line(all_lines: [Line], edits: [Edit], at: Int) -> [u8] {
  line = all_lines.get(at) else return []
  opening_of(all_lines, line, edits.get(at) else :keep)
    + line.text
    + (if is_joined(edits, at + 1) { [] } else { line.trailer })
}

spec fn opening_of(all_lines: [Line], line: Line, change: Edit) -> [u8] {
  match change {
    :join(gap) => repeated_byte('\t', gap.tabs) + repeated_byte(' ', gap.spaces)
    :respell(like, :add_space) if like < all_lines.size =>
      all_lines[like].quote + " ".bytes + line.indent
    :respell(like, :drop_space) if like < all_lines.size and line.indent.first() == ' ' =>
      all_lines[like].quote + line.indent[1..]
    :respell(like, _) if like < all_lines.size => all_lines[like].quote + line.indent
    else => line.quote + line.indent
  }
}

pub spec fn rewritten(all_lines: [Line], edits: [Edit]) -> [u8] {
  rewritten_up_to(all_lines, edits, all_lines.size)
}

spec fn rewritten_up_to(all_lines: [Line], edits: [Edit], end: Int) -> [u8] {
  if end <= 0 { return [] }
  rewritten_up_to(all_lines, edits, end - 1) + rewritten_line(all_lines, edits, end - 1)
}

fn respaced(indent: [u8], spacing: Spacing) -> List<u8> {
  match spacing {
    :add_space => " ".bytes + indent
    :drop_space if indent.first() == ' ' => indent[1..]
    else => indent
  }
}

fn Gap.bytes(self) -> List<u8> {
  claim result == repeated_byte('\t', @tabs) + repeated_byte(' ', @spaces)

  List.filled(@tabs, u8('\t')) + List.filled(@spaces, u8(' '))
}

fn rewrite_line(all_lines: [Line], edits: [Edit], at: Int) -> List<u8> {
  require 0 <= at < all_lines.size == edits.size
  claim result == rewritten_line(all_lines, edits, at)

  line = all_lines[at]
  opening: List<u8> = match edits[at] {
    :keep => line.quote + line.indent
    :respell(like, spacing) => all_lines[like].quote + respaced(line.indent, spacing)
    :join(gap) => gap.bytes()
  }

  closing = if edits.get(at + 1) is some(:join(_)) { line.trailer[..0] } else { line.trailer }
  opening + line.text + closing
}

pub fn rewrite(passage: Passage, edits: [Edit]) -> List<u8> {
  require edits.size == passage.lines.size, edits[0] is not :join(_)
  claim result == rewritten(passage.lines, edits)
  claim writing_in(result) == writing_in(source_of(passage.lines))
  claim if edits.all(change => change is :keep) { result == source_of(passage.lines) }
  claim line_breaks(result) + edits.count(change => change is :join(_))
    <= line_breaks(source_of(passage.lines))

  // The last line keeps its line break, so the passage can't run into the next one.
  claim result.ends_with(passage.lines[edits.size - 1].trailer)

  proof keeps_writing(passage, edits)
  proof keeps_source(passage.lines, edits, edits.size)
  proof joins_take_breaks(passage.lines, edits, edits.size)
  var output = List<u8>()
  for at in 0..edits.size { output.append(rewrite_line(passage.lines, edits, at)) }

  output
}
