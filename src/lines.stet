// Splits an email into lines, and each line into its quotation prefix and what its author wrote.
// It works on bytes, so that mail in any ASCII-based encoding passes through unharmed.

pub fn is_whitespace(byte: u8) -> Bool { byte is ' ' | '\t' | '\r' | '\n' }

// The four parts of a line, in order. Any of them may be empty.
pub type Line {
  pub readonly quote: [u8],  // up to the last of the leading `>` marks
  pub readonly indent: [u8],
  pub readonly text: [u8],
  pub readonly trailer: [u8],  // trailing whitespace, with the line break
}
  claim every byte in @quote { byte is '>' | ' ' | '\t' | '\r' }
  claim every byte in @indent { byte is ' ' | '\t' | '\r' }
  claim every byte in @text { byte != '\n' }
  claim every byte in @trailer { is_whitespace(byte) }
  // No mark of the prefix is mistaken for text, so the depth counts them all.
  claim if @text.first() is some(byte) { byte != '>' and not is_whitespace(byte) }

pub spec fn Line.source(self) -> [u8] { @quote + @indent + @text + @trailer }

pub spec fn source_of(lines: [Line]) -> [u8] { lines.flat_map(line => line.source()) }

// How many times the line has been quoted.
pub fn Line.depth(self) -> Int { @quote.count(byte => byte == '>') }

pub fn Line.has_space_after_marks(self) -> Bool { @depth() > 0 and @indent.starts_with(" ") }

pub fn Line.with_marks_of(self, other: Line) -> Line { Line { ..self, quote: other.quote } }

// Whether the line lacks some of the marks of its passage, whose level is that of its first line.
pub spec fn lacks_marks(passage: [Line], at: Int) -> Bool {
  passage.get(at) is some(line) and line.depth() != passage[0].depth()
}

pub fn is_stray(passage: [Line], at: Int) -> Bool {
  claim result == lacks_marks(passage, at)

  0 <= at < passage.size and passage[at].depth() != passage[0].depth()
}

pub fn Line.new(source: [u8]) -> Line {
  proved require every at in 0..source.size - 1 { source[at] != '\n' }
  claim result.source() == source
  claim if source.ends_with("\n") { result.trailer.ends_with("\n") }

  end = end_of_visible(source)
  start = source[..end].find_where(byte => byte != '>' and not is_whitespace(byte)) else end
  quote_end = end_of_visible(source[..start])
  Line {
    quote: source[..quote_end],
    indent: source[quote_end..start],
    text: source[start..end],
    trailer: source[end..],
  }
}

fn end_of_visible(bytes: [u8]) -> Size {
  claim result <= bytes.size
  claim every at in result..bytes.size { is_whitespace(bytes[at]) }

  last = bytes.find_last_where(byte => not is_whitespace(byte)) else return 0
  last + 1
}

pub spec fn have_line_breaks(lines: [Line]) -> Bool {
  every at in 0..lines.size - 1 { lines[at].trailer.ends_with("\n") }
}

pub fn split_lines(email: [u8]) -> List<Line> {
  claim source_of(result) == email

  // No line runs on into the next, which may be another message's.
  claim have_line_breaks(result)

  var lines = List<Line>(), start = 0
  while start < email.size {
    invariant every at in 0..lines.size {
      lines[at].trailer.ends_with("\n") or (at == lines.size - 1 and start == email.size)
    }

    end = if email[start..].find('\n') is some(at) { start + at + 1 } else { email.size }
    lines.push(Line(email[start..end]))
    start = end
  }

  lines
}
