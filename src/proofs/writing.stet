// What scanning does with each part of a line.
part of writing

pub proof fn scan_joined(start: Scan, first: [u8], second: [u8]) {
  claim scan(start, first + second) == scan(scan(start, first), second)

  if second.size > 0 { scan_joined(start, first, second[..second.size - 1]) }
}

pub proof fn scan_prefix(written: [Written], prefix: [u8]) {
  require every byte in prefix { byte is '>' | ' ' | '\t' | '\r' }
  claim scan(line_start(written), prefix)
    == Scan { written, depth: prefix.count(byte => byte == '>'), is_in_prefix: true }

  if prefix.size > 0 { scan_prefix(written, prefix[..prefix.size - 1]) }
}

pub proof fn scan_blanks(start: Scan, blanks: [u8]) {
  require every byte in blanks { byte is ' ' | '\t' | '\r' }
  claim scan(start, blanks) == start

  if blanks.size > 0 { scan_blanks(start, blanks[..blanks.size - 1]) }
}

pub proof fn scan_trailer(start: Scan, trailer: [u8]) {
  require every byte in trailer { byte is ' ' | '\t' | '\r' | '\n' }
  claim scan(start, trailer).written == start.written

  if trailer.size > 0 { scan_trailer(start, trailer[..trailer.size - 1]) }
}

pub spec fn at_depth(text: [u8], depth: Int) -> [Written] {
  last = text.last() else return []
  before = at_depth(text[..text.size - 1], depth)
  if last is ' ' | '\t' | '\r' { before } else { before + [Written { byte: last, depth }] }
}

pub proof fn bytes_at_any_depth(text: [u8], one: Int, other: Int) {
  claim bytes_of(at_depth(text, one)) == bytes_of(at_depth(text, other))

  if text.size > 0 { bytes_at_any_depth(text[..text.size - 1], one, other) }
}

pub proof fn scan_text(start: Scan, text: [u8]) {
  require every byte in text { byte != '\n' }
  require text.first() is not some('>' | ' ' | '\t' | '\r')
  claim scan(start, text) == Scan {
    written: start.written + at_depth(text, start.depth),
    depth: start.depth,
    is_in_prefix: start.is_in_prefix and text.size == 0,
  }

  if text.size > 0 { scan_text(start, text[..text.size - 1]) }
}

proof fn scan_after(written: [Written], bytes: [u8]) {
  claim scan(line_start(written), bytes)
    == Scan { ..scan(line_start([]), bytes), written: written + writing_in(bytes) }

  if bytes.size > 0 { scan_after(written, bytes[..bytes.size - 1]) }
}

pub proof fn writing_of_lines(first: [u8], second: [u8]) {
  require is_whole_lines(first)
  claim writing_in(first + second) == writing_in(first) + writing_in(second)

  scan_joined(line_start([]), first, second)
  scan_after(writing_in(first), second)
}

pub proof fn bytes_of_lines(first: [u8], second: [u8]) {
  require is_whole_lines(first)
  claim bytes_of(writing_in(first + second))
    == bytes_of(writing_in(first)) + bytes_of(writing_in(second))

  writing_of_lines(first, second)
}
