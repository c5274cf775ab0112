// Measures where a line's words fall on the screen, and which of them begin a cell.
import unicode
import ./bars { Barring, find_barring }
import ./lines { Line, is_stray }
import ./rules

pub const tab_stop = 8

pub type Kind =
  | bar     // a vertical border, or a junction in a rule
  | stroke  // a stretch of a rule
  | number
  | capital
  | lowercase
  | other

// Positions are screen columns, counted from the end of the quotation prefix.
pub data Word { text: [u8], kind: Kind, start: Int, end: Int, opens_cell: Bool }

// A label, a host or a shell's prompt isn't. The last character may be punctuation.
pub fn Word.is_running_text(self) -> Bool {
  @kind is :lowercase and @text[..@text.size - 1].all(byte => byte.is_letter() or byte >= 0x80)
}

// An amount, a date, a code or an address isn't.
pub fn Word.is_plain(self) -> Bool { @text.all(byte => byte.is_letter() or byte >= 0x80) }

const links: List<Text> = [
  "a", "and", "at", "by", "for", "from", "in", "of", "on", "the", "to", "with",
]

// A word that belongs in the middle of a phrase. "or" is too often the end of a cut "for".
pub fn Word.is_link(self) -> Bool { links.any(link => @text == link.bytes) }

pub data Shape {
  text: [u8],
  words: List<Word>,
  start: Int,
  end: Int,
  is_rule: Bool,  // a horizontal line, such as "+----+--+"
  is_remark: Bool,  // a question or a sentence, such as a customer writes among the rows
  has_spaced_prefix: Bool = false,  // whether the prefix is taken to end with a space
  barring: Barring = :unknown,
}

// Printable ASCII with no `|`, and with one space at a time.
spec fn is_single_spaced(text: [u8]) -> Bool {
  every at, byte in text {
    ' ' <= byte <= '~' and byte != '|' and not (byte == ' ' and text.get(at + 1) == ' ')
  }
}

// What's prose by its bytes alone, however lines are measured.
pub spec fn is_plain_prose(text: [u8]) -> Bool {
  is_single_spaced(text) and text.any(byte => byte is 'a'..='z' | 'A'..='Z')
}

pub fn Shape.new(text: [u8], start: Int) -> Shape {
  claim if is_plain_prose(text) { result.cell_count() <= 1 }

  is_rule = draws_rule(text)
  words = find_words(text, start, is_rule)
  is_remark = reads_as_remark(text, words)
  Shape { text, words, start, end: advance(text, start), is_rule, is_remark }
}

// The space that follows the `>` marks belongs to the prefix if every line has it. A stray may have
// lost it along with its marks.
pub fn has_spaced_prefixes(passage: [Line]) -> Bool {
  every at, line in passage { line.has_space_after_marks() or is_stray(passage, at) }
}

pub fn measure(passage: [Line]) -> List<Shape> {
  has_spaced_prefix = has_spaced_prefixes(passage)
  with_barring(passage.map(line => measure_line(line, has_spaced_prefix)))
}

fn with_barring(take passage: List<Shape>) -> List<Shape> {
  claim result.size == (old passage).size
    and every at, line in result { line == Shape { ..(old passage)[at], barring: line.barring } }

  claim if rules.is_barred_table(result) {
    every line in result { line.barring is :intact }
  }

  for at, barring in find_barring(passage) { passage[at].barring = barring }
  passage
}

pub fn measure_line(line: Line, has_spaced_prefix: Bool) -> Shape {
  has_space = has_spaced_prefix and line.has_space_after_marks()
  indent = if has_space { line.indent[1..] } else { line.indent }
  Shape { ..Shape(line.text, advance(indent, 0)), has_spaced_prefix }
}

pub data Span { start: Int, end: Int }

pub fn Shape.cells(self) -> List<Span> {
  var cells = List<Span>()
  for word in @words {
    if word.opens_cell { cells.push(Span { start: word.start, end: word.end }) }
    cells[cells.size - 1].end = word.end
  }

  cells
}

pub fn Shape.cell_count(self) -> Int { @words.count(word => word.opens_cell) }

pub fn Shape.has_digit(self) -> Bool { @text.any(byte => byte.is_digit()) }
pub fn Shape.tab_count(self) -> Int { @text.count(byte => byte == '\t') }

pub fn Shape.has_digit_in_first_word(self) -> Bool {
  @words.first() is some(word) and word.text.any(byte => byte.is_digit())
}

// For each cell, whether it has a letter. Here any two spaces part cells, and nothing else does.
pub fn Shape.lettered_cells(self) -> List<Bool> {
  var cells: List<Bool> = [false], spaces = 0, at = 0
  while at < @text.size {
    (c, size) = char_at(@text, at)
    at += size
    if ink(c) is :blank and c != '\t' {
      spaces += 1
      continue
    }

    if spaces >= 2 { cells.push(false) }
    if unicode.is_letter(c) { cells[cells.size - 1] = true }
    spaces = 0
  }

  cells
}

pub fn Shape.ends_with_link(self) -> Bool { @words.last() is some(word) and word.is_link() }

// As "for courier" does, and the "on" of "station" doesn't.
pub fn Shape.begins_phrase(self) -> Bool {
  @words is [first, second, ..] and first.is_link() and not second.opens_cell
}

// Whether the line is one run of words at the margin, as prose and labels are.
pub fn Shape.is_plain_text(self) -> Bool { @cell_count() <= 1 and @start <= 1 and not @is_rule }

// Whether the cells are short, as most tables' are.
pub fn Shape.is_terse(self) -> Bool { @words.size <= 2 * @cell_count() }

// Whether tabs alone lay the line out, so that all its cells are aligned on the left.
pub fn Shape.is_tabbed(self) -> Bool { @text.has('\t') and not @text.contains("  ") }

// Whether a mail program could have wrapped this line further.
pub fn Shape.is_breakable(self) -> Bool { @text.any(lines.is_whitespace) }

// Mail programs may break a word after a hyphen, and a rule that's too long for a line anywhere.
pub fn Shape.may_end_mid_word(self) -> Bool {
  if @is_rule { return not @is_breakable() }
  @words.last() is some(word) and word.kind is not :other and word.text.ends_with("-")
}

// The width of what a mail program would have had to fit on the line above.
pub fn Shape.first_word_width(self) -> Int {
  advance(@text[..@text.find_where(lines.is_whitespace) else @text.size], 0)
}

pub fn Shape.moved_to(self, start: Int) -> Shape {
  if @text.has('\t') { return Shape(@text, start) }
  shift = start - @start
  words = @words.map(word => Word { ..word, start: word.start + shift, end: word.end + shift })
  Shape { text: @text, words, start, end: @end + shift, is_rule: @is_rule, is_remark: @is_remark }
}

// Adds the words of a piece that has been moved past this line's end. `text` stays the first
// piece's.
pub fn Shape.append(edit self, piece: Shape) {
  from piece

  is_touching = piece.start == @end
  @end = piece.end
  if piece.words.is_empty() { return }
  seam = @words.size
  @words.extend(piece.words)
  @words[seam].opens_cell =
    opens_cell_after(@words[..seam], piece.words[0].kind, piece.words[0].start)
  if is_touching and @words[seam - 1].kind is :stroke and @words[seam].kind is :stroke {
    @words[seam - 1].end = @words.remove(seam).end
  }
}

// A byte that isn't UTF-8 is read as Latin-1. Where that has control codes, Windows has signs.
fn char_at(text: [u8], at: Int) -> (Char, Size) {
  claim if text.get(at) is some(byte) and byte < 0x80 { result == (Char(byte), 1) }

  text.decode_char(at) else (if 0x80 <= text[at] < 0xa0 { '¤' } else { Char(text[at]) }, 1)
}

fn step(position: Int, c: Char) -> Int {
  claim if ' ' <= c <= '~' { result == position + 1 }

  if c == '\t' { (position + 1).round_up(tab_stop) } else { position + unicode.char_width(c) }
}

fn advance(text: [u8], start: Int) -> Int {
  claim if text.all(byte => ' ' <= byte <= '~') { result == start + text.size }

  var position = start, at = 0
  while at < text.size {
    (c, size) = char_at(text, at)
    position = step(position, c)
    at += size
  }

  position
}

type Ink = blank | upright | junction | flat | writing

table ink(c: Char) -> Ink {
  ' ' or '\t' or '\u{a0}' or '\u{3000}' => :blank
  '|' or '│' or '┃' or '║'              => :upright
  '-' or '=' or '_' or ':' or '─' or '━' or '═' => :flat
  '+' or '┌'..='╰'                      => :junction
  else                                  => :writing
}

// Whether the line has anything but spaces and what rules are drawn with.
pub fn Shape.has_writing(self) -> Bool {
  claim if @text.any(byte => byte is 'a'..='z' | 'A'..='Z' | '0'..='9') { result }

  @text.any(byte => byte.is_letter() or byte.is_digit())
    or @text.utf8_lossy().chars.any(c => ink(c) is :writing)
}

// A dash or two by themselves are a cell's way of saying "nothing".
fn draws_rule(text: [u8]) -> Bool {
  claim if is_plain_prose(text) { not result }

  if text.any(byte => byte.is_letter()) { return false }
  inks = text.utf8_lossy().chars.map(ink)
  not inks.has(:writing)
    and inks.count(each => each is :flat) >= if inks.has(:junction) { 1 } else { 3 }
}

fn find_words(text: [u8], start: Int, is_rule: Bool) -> List<Word> {
  spec is_prose = is_single_spaced(text) and not is_rule
  claim if is_prose { result.count(word => word.opens_cell) <= 1 }

  var words = List<Word>(), at = 0, blanks_from = 0, position = start
  while at < text.size {
    invariant 0 <= blanks_from <= at <= text.size
    invariant if is_prose { words.count(word => word.opens_cell) <= 1 }
    invariant if is_prose { words.all(word => word.kind is not :bar) }
    invariant if is_prose and words.last() is some(word) {
      position == word.end or (position == word.end + 1 and text.get(at - 1) == ' ')
    }

    (c, size) = char_at(text, at)
    if ink(c) is :blank {
      position = step(position, c)
      at += size
      continue
    }

    letters = text[at..if is_bar(c, is_rule) { at + size } else { word_end(text, at, is_rule) }]
    kind: Kind = if is_bar(c, is_rule) {
      :bar
    } else if is_rule {
      :stroke
    } else {
      kind_of(letters)
    }

    opens_cell = text[blanks_from..at].has('\t') or opens_cell_after(words, kind, position)
    end = advance(letters, position)
    if end > position {
      words.push(Word { text: letters, kind, start: position, end, opens_cell })
    }

    position = end
    at += letters.size
    blanks_from = at
  }

  if is_rule { pad_strokes(edit words) }
  words
}

fn is_bar(c: Char, is_rule: Bool) -> Bool {
  ink(c) is :upright or (is_rule and ink(c) is :junction)
}

fn word_end(text: [u8], start: Int, is_rule: Bool) -> Int {
  var at = start
  while at < text.size {
    (c, size) = char_at(text, at)
    if ink(c) is :blank or is_bar(c, is_rule) { break }
    at += size
  }

  at
}

fn kind_of(word: [u8]) -> Kind {
  (first, _) = char_at(word, 0)
  if unicode.is_upper(first) { return :capital }
  if unicode.is_lower(first) { return :lowercase }
  if word.any(byte => byte.is_digit()) { :number } else { :other }
}

// Prose has wide spaces too: two after a sentence, and any number after a list's marker.
fn opens_cell_after(earlier: [Word], kind: Kind, start: Int) -> Bool {
  previous = earlier.last() else return true
  if previous.kind is :bar or kind is :bar | :stroke { return true }
  if earlier.size == 1 and is_list_marker(previous.text) { return false }
  start - previous.end >= if ends_clause(previous.text) { 3 } else { 2 }
}

pub fn ends_clause(text: [u8]) -> Bool {
  text.last_where(byte => byte is not '"' | '\'' | ')') is some('.' | ',' | ';' | ':' | '?' | '!')
}

pub fn ends_in_mark(text: [u8]) -> Bool { text.last() is some('.' | '?' | '!' | ':') }

fn reads_as_remark(text: [u8], words: [Word]) -> Bool {
  if not ends_in_mark(text) or text.contains("  ") or text.has('\t') { return false }
  if text.ends_with("?") { return words.size >= 2 }
  words.size >= 3 and words[0].kind is :capital and words.any(word => word.kind is :lowercase)
}

const marker_punctuation = ascii_set(".()[]")

pub fn is_list_marker(word: [u8]) -> Bool {
  if ["-", "*", "+", "o", "•"].any(bullet => word == bullet.bytes) { return true }
  label = word.trim_chars(marker_punctuation)
  label.size < word.size
    and (label.size == 1 or label.all(byte => byte is '0'..='9' | 'i' | 'v' | 'x'))
}

// "+-----+" spans "| abc |", so between junctions a stroke stands for a cell that's narrower.
fn pad_strokes(edit words: List<Word>) {
  for at in 0..words.size {
    touches_bar =
      words.get(at - 1)?.end == words[at].start or words.get(at + 1)?.start == words[at].end
    if touches_bar and words[at].end - words[at].start > 2 {
      words[at].start += 1
      words[at].end -= 1
    }
  }
}
