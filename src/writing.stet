// Says what an email's authors wrote, for the claims that none of it changes. It reads one byte at
// a time, and shares no code with the mender.
part proofs/writing

// A byte that someone wrote, and how many times its line has been quoted.
pub spec data Written { byte: u8, depth: Int }

// Every byte but whitespace and the `>` marks that begin a line.
pub spec fn writing_in(bytes: [u8]) -> [Written] { scan(line_start([]), bytes).written }

// The same, whatever its levels.
pub spec fn bytes_of(written: [Written]) -> [u8] {
  opaque
  written.map(each => each.byte)
}

pub spec fn line_breaks(bytes: [u8]) -> Int { bytes.count(byte => byte == '\n') }

pub spec fn is_whole_lines(bytes: [u8]) -> Bool { bytes.size == 0 or bytes.last() == '\n' }

pub spec data Scan { written: List<Written>, depth: Int, is_in_prefix: Bool }

pub spec fn line_start(written: [Written]) -> Scan {
  Scan { written, depth: 0, is_in_prefix: true }
}

pub spec fn scan(start: Scan, bytes: [u8]) -> Scan {
  last = bytes.last() else return start
  scan_byte(scan(start, bytes[..bytes.size - 1]), last)
}

spec fn scan_byte(before: Scan, byte: u8) -> Scan {
  depth = before.depth
  match byte {
    '\n' => line_start(before.written)
    ' ' | '\t' | '\r' => before
    '>' if before.is_in_prefix => Scan { ..before, depth: depth + 1 }
    else => Scan { written: before.written + [Written { byte, depth }], depth, is_in_prefix: false }
  }
}
