// Wraps, cuts and quotes lines as mail programs do. Nothing here shares code with the mender.
import random { Rng }

// Breaks each long line at the last space that fits, and drops the spaces there.
pub fn wrap(text: [Text], width: Int) -> List<Text> {
  var wrapped = List<Text>()
  for line in text {
    var rest: Str = line
    while rest.size > width and rest[..=width].find_last(' ') is some(space) {
      wrapped.push(rest[..space].trim_end())
      rest = rest[space..].trim_start()
    }

    wrapped.push(rest)
  }

  wrapped
}

pub fn wrap_at_each(text: [Text], widths: [Int]) -> List<Text> {
  var wrapped = copy text
  for width in widths { wrapped = wrap(wrapped, width) }
  wrapped
}

// Breaks each long line at the width, even inside a word, and drops nothing.
pub fn cut_at(text: [Text], width: Int) -> List<Text> {
  text.flat_map(line => line.bytes.chunks(width).map(piece => piece.utf8_lossy()))
}

pub fn quoted(text: [Text]) -> Text { text.map(line => "> {line}\n").join("") }

pub fn as_email(text: [Text]) -> Text { text.map(line => "{line}\n").join("") }

pub fn draw_widths(edit rng: Rng) -> List<Int> {
  List.filled_by(rng.between(1, 3), _ => rng.between(64, 78))
}

// Each reply quotes the row first and wraps it afterwards, so its overflow lacks marks.
pub fn after_replies(row: Str, widths: [Int]) -> List<Text> {
  var pieces: List<Text> = [row]
  for width in widths {
    pieces = pieces.map(piece => "> {piece}")

    // A rule has no space to break at, and no mail program breaks it from its prefix.
    if row.has(' ') { pieces = wrap_at_each(pieces, [width]) }
  }

  pieces
}
