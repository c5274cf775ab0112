// Separates the messages of a thread. Everything after this works on one passage at a time, so it
// has no way to join lines of different messages, unless --requote gives a passage strays.
import ./lines { Line, have_line_breaks }

const header_names: List<Text> = [
  "from", "sent", "date", "to", "cc", "bcc", "subject", "reply-to", "received", "message-id",
  "von", "gesendet", "betreff", "de", "envoyé", "objet", "enviado", "asunto", "van", "da", "från",
  "fra", "od",
]

const attribution_endings: List<Text> = [
  "wrote:", "writes:", "schrieb:", "écrit :", "escribió:", ">:", "forwarded message:",
]

const attribution_verbs: List<Text> = [
  "wrote", "schrieb", "schreef", "skrev", "scritto", "escreveu", "écrit",
]

// Whether a mail program wrote this line, to show where a message begins or ends.
pub fn is_boundary(text: [u8]) -> Bool {
  is_header(text) or is_attribution(text) or is_separator(text) or is_quoted_by_name(text)
}

fn is_header(text: [u8]) -> Bool {
  if text.starts_with("From ") and text.has('@') { return true }
  (before, some(_)) = text.cut(':') else return false
  bare = before.strip_suffix("\u{a0}") else before
  header_names.any(name => bare.trim_chars("*").trim().equals_no_case_ascii(name))
}

// "On 3 May, Ann wrote:" is often wrapped itself, so either half counts.
fn is_attribution(text: [u8]) -> Bool {
  if attribution_endings.any(ending => text.ends_with(ending)) { return true }
  if text.contains("  ") or text.has('\t') { return false }
  if text.starts_with("On ") and text.has(',') and text.any(byte => byte.is_digit()) { return true }

  // As in "2027/5/3 Ann <ann@example.com>".
  if text.ends_with(">") { return text[0].is_digit() and text.has('@') }
  (text.ends_with(":") or text.ends_with("："))
    and (text.has('@') or has_time(text) or attribution_verbs.any(verb => text.contains(verb)))
}

fn has_time(text: [u8]) -> Bool {
  any at in 2..text.size {
    text[at - 2].is_digit() and text[at - 1] == ':' and text[at].is_digit()
  }
}

// A signature's "--", or a title between dashes such as "-----Original Message-----".
fn is_separator(text: [u8]) -> Bool {
  text == "--".bytes
    or (text.starts_with("---") and text.ends_with("---") and text.any(byte => byte.is_letter()))
}

// As in "Ann> some text".
fn is_quoted_by_name(text: [u8]) -> Bool {
  (name, some(_)) = text.cut('>') else return false
  name.all(byte => byte.is_letter() or byte >= 0x80)
}

pub fn is_authored(line: Line) -> Bool { not line.text.is_empty() and not is_boundary(line.text) }

spec fn are_one_message(above: Line, below: Line) -> Bool {
  above.depth() == below.depth() and is_authored(above) and is_authored(below)
}

// Neighboring lines of one message, with any strays. A blank line or a boundary is a passage by
// itself.
pub type Passage { pub readonly lines: [Line] }
  claim @lines.size > 0 and have_line_breaks(@lines)
  claim every line in @lines { line.depth() <= @lines[0].depth() }
  claim @lines.size == 1 or every line in @lines { is_authored(line) }

pub spec fn Passage.ends_line(self) -> Bool { @lines[@lines.size - 1].trailer.ends_with("\n") }

pub spec fn Passage.has_one_level(self) -> Bool {
  every line in @lines { line.depth() == @lines[0].depth() }
}

pub fn first_passage(lines: [Line]) -> Passage {
  require lines.size > 0
  proved require have_line_breaks(lines)
  claim result.lines.size <= lines.size and result.lines == lines[..result.lines.size]
  claim result.has_one_level()

  // It goes as far as it can.
  claim if lines.get(result.lines.size) is some(next) { not are_one_message(lines[0], next) }

  if not is_authored(lines[0]) { return Passage { lines: lines[..1] } }
  depth = lines[0].depth()
  end = lines.find_where(line => line.depth() != depth or not is_authored(line)) else lines.size
  Passage { lines: lines[..end] }
}

// Like the first passage, but it goes on through lines that have fewer marks than its first.
pub fn first_stretch(lines: [Line]) -> Passage {
  require lines.size > 0
  proved require have_line_breaks(lines)
  claim result.lines.size <= lines.size and result.lines == lines[..result.lines.size]

  if not is_authored(lines[0]) { return Passage { lines: lines[..1] } }
  depth = lines[0].depth()
  end = lines.find_where(line => line.depth() > depth or not is_authored(line)) else lines.size
  Passage { lines: lines[..end] }
}

pub fn split_passages(lines: [Line]) -> List<Passage> {
  proved require have_line_breaks(lines)
  claim result.flat_map(passage => passage.lines) == lines
  claim every at in 0..result.size - 1 { result[at].ends_line() }
  claim every passage in result { passage.has_one_level() }

  var passages = List<Passage>(), start = 0
  while start < lines.size {
    passage = first_passage(lines[start..])
    start += passage.lines.size
    passages.push(passage)
  }

  passages
}
