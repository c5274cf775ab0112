// Writes a passage back out. Whoever decides on repairs can only ask for an Edit, and no Edit can
// harm what was written.
import ./lines { Line, is_whitespace }
import ./messages { Passage }

pub data Gap { tabs: Size = 0, spaces: Size = 0 }

// What happens to one line.
pub type Edit =
  | keep
  | requote(like: Size)  // spell its prefix as that line of the passage does
  | join(Gap)            // to the end of the line above

pub spec fn visible(bytes: [u8]) -> [u8] { bytes.filter(byte => not is_whitespace(byte)) }

pub spec fn wording(bytes: [u8]) -> [u8] {
  bytes.filter(byte => not is_whitespace(byte) and byte != '>')
}

// A `>` inside the text always stays, unlike those of the prefix.
spec fn survivors(all_lines: [Line], line: Line, change: Edit) -> [u8] {
  match change {
    :join(_) => visible(line.text)
    :requote(like) if like < all_lines.size => visible(all_lines[like].quote) + visible(line.text)
    else => visible(line.quote) + visible(line.text)
  }
}

fn Gap.bytes(self) -> List<u8> {
  claim every byte in result { is_whitespace(byte) }

  List.filled(@tabs, u8('\t')) + List.filled(@spaces, u8(' '))
}

fn rewrite_line(all_lines: [Line], edits: [Edit], at: Int) -> List<u8> {
  require 0 <= at < all_lines.size == edits.size
  claim visible(result) == survivors(all_lines, all_lines[at], edits[at])
  claim wording(result) == wording(all_lines[at].source())
  claim if edits.all(change => change is :keep) { result == all_lines[at].source() }
  claim if at == edits.size - 1 { result.ends_with(all_lines[at].trailer) }

  line = all_lines[at]
  opening: List<u8> = match edits[at] {
    :keep => line.quote + line.indent
    :requote(like) => all_lines[like].quote + line.indent
    :join(gap) => gap.bytes()
  }

  closing = if edits.get(at + 1) is some(:join(_)) { line.trailer[..0] } else { line.trailer }
  opening + line.text + closing
}

pub fn rewrite(passage: Passage, edits: [Edit]) -> List<u8> {
  require edits.size == passage.lines.size, edits[0] is not :join(_)
  claim visible(result) == range_list(0, edits.size)
    .flat_map(at => survivors(passage.lines, passage.lines[at], edits[at]))
  claim wording(result) == wording(passage.lines.flat_map(line => line.source()))
  claim if edits.all(change => change is :keep) {
    result == passage.lines.flat_map(line => line.source())
  }

  // The last line keeps its line break, so the passage can't run into the next one.
  claim result.ends_with(passage.lines[edits.size - 1].trailer)

  var output = List<u8>()
  for at in 0..edits.size {
    invariant wording(output) == wording(passage.lines[..at].flat_map(line => line.source()))
    invariant if edits.all(change => change is :keep) {
      output == passage.lines[..at].flat_map(line => line.source())
    }

    output.append(rewrite_line(passage.lines, edits, at))
  }

  output
}
