// Scores one way of reading some lines as a row. A cost measures surprise: 0 is a row just like the
// intact ones, 2 is an oddity such as an empty cell, and 8 is something that rows don't do.
import ./layout { Cell, Column, Contents, Layout }
import ./shapes { Shape, Word, ends_clause }
import ./widths { Break }

const oddity = 2
pub const misfit = 8

pub const indented_fragment = oddity
pub const untitled_cell = 2 * oddity

// One fault, such as a cell that pushes the others aside, shouldn't be counted once for each cell.
const max_alignment_cost = 12
pub const max_vacancy_cost = 6

// The top row may be a heading, so its cells needn't be like the others in their columns.
pub fn row_cost(pattern: Layout, cells: [Cell], is_top_row: Bool) -> Int {
  var filled = 0, previous: Int? = none
  for cell in cells {
    if cell.column is some(at) and at != previous {
      filled += 1
      previous = at
    }
  }

  vacancies = (pattern.columns.size - filled) * oddity
  cells_cost(pattern, cells, is_top_row) + min(vacancies, max_vacancy_cost)
}

fn cells_cost(pattern: Layout, cells: [Cell], is_top_row: Bool) -> Int {
  var alignment = 0, contents = 0, previous: Int? = none
  for cell in cells {
    at = cell.column else {
      alignment += misfit
      continue
    }

    if at == previous {
      alignment += 2 * oddity
      continue
    }

    previous = at
    alignment += alignment_cost(pattern.columns[at], cell)
    if not is_top_row {
      contents += contents_cost(pattern.columns[at].contents, cell)
    }
  }

  min(alignment, max_alignment_cost) + contents
}

// A row may lack any of its cells, but those that it has must suit their columns. A line that stops
// short, as a fragment does, is allowed no oddity.
pub fn reads_as_row(pattern: Layout, line: Shape) -> Bool {
  limit = if line.end > pattern.last_column_start() { 2 * oddity } else { oddity }
  cells_cost(pattern, pattern.cells(line.words), false) < limit
}

pub fn alignment_cost(column: Column, cell: Cell) -> Int {
  starts_right = cell.start() == column.usual_start
  ends_right = cell.end() == column.usual_end

  // A heading on the left says nothing about the numbers below it.
  alignment = if column.contents.cells == 0 and cell.is_number() {
    :right
  } else {
    column.alignment
  }

  is_aligned = match alignment {
    :left => starts_right
    :right => ends_right
    :unknown => if cell.is_number() or column.contents.numbers > 0 {
      ends_right
    } else {
      starts_right
    }
  }

  if is_aligned { 0 } else if cell.start() == column.start or ends_right { 1 } else { oddity }
}

fn contents_cost(contents: Contents, cell: Cell) -> Int {
  if contents.cells == 0 or cell.words[0].kind is :bar | :stroke | :other { return 0 }
  is_wrong_kind = contents.numbers == if cell.is_number() { 0 } else { contents.cells }
  is_wordy = contents.phrases == 0 and cell.words.size > 2
  if is_wrong_kind or is_wordy { return oddity + 1 }
  if cell.is_number() and not contents.notations.has(cell.notation()) { 1 } else { 0 }
}

// Whether the column has this word, or another amount, date or code that's written like it.
pub fn is_like_others(contents: Contents, cell: Cell) -> Bool {
  word = cell.words[0].text
  contents.vocabulary.has(word)
    or (word.any(byte => byte.is_digit()) and contents.notations.has(cell.notation()))
}

// Whether two cells could be of one column, going by how they begin.
pub fn could_share_column(one: [Word], other: [Word]) -> Bool {
  if one.is_empty() or other.is_empty() { return false }
  ours = Cell { words: one, column: none }
  theirs = Cell { words: other, column: none }
  if ours.is_number() and theirs.is_number() {
    return ours.notation() == theirs.notation() and (one.size == 1) == (other.size == 1)
  }

  one[0].kind == other[0].kind and one[0].is_plain() == other[0].is_plain()
}

// The cost of a line break inside a cell, before `word`.
pub fn continuation_cost(contents: Contents, word: Word, is_top_row: Bool) -> Int {
  if is_top_row {
    return if word.kind is :capital { 5 } else { oddity }
  }

  // Dates and codes don't run on.
  is_formulaic = contents.numbers == contents.cells or contents.single_words == contents.cells
  if contents.cells >= 3 and contents.widths.size == 1 and is_formulaic { return misfit }
  ratio = contents.single_words / (1 + 2 * contents.phrases)
  base = min(1 + ratio, if contents.phrases == 0 { 6 } else { 3 })
  if word.kind is :capital and not contents.has_inner_capitals { base + oddity } else { base }
}

// A name or a number doesn't carry on from a host or a mail address.
pub fn ends_address(previous: Word, word: Word) -> Bool {
  previous.kind is :lowercase
    and previous.text[..previous.text.size - 1].has('.')
    and word.kind is :capital | :number
}

// The cost of a line break between two cells.
pub fn gap_cost(previous: Word, word: Word) -> Int {
  is_tight = word.start - previous.end < 2 and previous.kind is not :bar and word.kind is not :bar
  if is_tight { 1 } else { 0 }
}

// The cost of filling an empty cell with what could be a reply, where the row had room for it.
pub fn reply_cost(contents: Contents, line: Shape) -> Int {
  is_lowercase = line.cell_count() == 1 and line.words[0].is_running_text()
  if is_lowercase and contents.cells > 0 and contents.running_text == 0 { 2 * oddity } else { 0 }
}

// The cost of joining a line that also lines up with the first columns where it stands.
pub fn row_like_cost(line_break: Break) -> Int {
  if line_break is :unexplained | :unlikely { max_vacancy_cost } else { oddity }
}

// The cost of leaving a line of one cell where it is. Between rows it could be a section's label,
// and outside them it could be the text around the table.
pub fn lone_line_cost(pattern: Layout, line: Shape, is_between_rows: Bool) -> Int {
  word = line.words[0]
  if word.kind is :bar { return max_alignment_cost }
  if line.text.ends_with(":") { return 0 }
  if word.kind is :number and line.words.size <= 2 { return misfit }
  if not is_between_rows and line.words.size > 3 { return oddity }
  base = match (word.kind, is_between_rows) {
    (:capital, false) => 1
    (:capital, true) | (_, false) => 5
    else => 7
  }

  is_value = is_familiar(pattern, word) and (word.kind is :capital or line.words.size == 1)
  if is_value { base + oddity } else { base }
}

// Whether the later columns are known to hold this word.
fn is_familiar(pattern: Layout, word: Word) -> Bool {
  pattern.columns[1..].any(column => column.contents.vocabulary.has(word.text))
}

pub fn could_be_label(pattern: Layout, line: Shape) -> Bool {
  line.cell_count() == 1
    and line.words[0].kind is :capital
    and not is_familiar(pattern, line.words[0])
}

// Whether the line is a date or a code like the first column's, and unlike those of column `rival`.
pub fn is_bare_row(pattern: Layout, line: Shape, rival: Int) -> Bool {
  if line.words.size != 1 or not line.has_digit() { return false }
  notation = Cell { words: line.words, column: 0 }.notation()
  first = pattern.columns[0].contents
  other = pattern.columns[rival].contents
  first.notations.has(notation)
    and first.widths.has(line.end - line.start)
    and other.cells > 0
    and not other.notations.has(notation)
}

// Whether the first column holds dates or codes of one width.
pub fn has_keys(pattern: Layout) -> Bool {
  first = pattern.columns[0].contents
  first.widths.size == 1 and not first.notations.is_empty()
}

pub fn could_be_key(pattern: Layout, cell: Cell) -> Bool {
  first = pattern.columns[0].contents
  has_keys(pattern)
    and first.notations.has(cell.notation())
    and first.widths.has(cell.end() - cell.start())
}

pub fn is_whole_sentence(line: Shape) -> Bool {
  line.cell_count() == 1
    and line.words.size > 2
    and line.words[0].kind is :capital
    and line.words[line.words.size - 1].kind is :lowercase
    and line.text.last() is some('.' | '?' | '!' | ':')
}

const sign_offs: List<Text> = ["thanks", "thank", "thx", "regards", "cheers", "best", "sincerely"]
const punctuation = ascii_set(".,!?")

// A sign-off, or a database's count of the rows. Outside the rows, it's never a fragment.
pub fn is_closing(line: Shape) -> Bool {
  if line.cell_count() != 1 { return false }
  first = line.words[0]
  if first.kind is :number {
    return line.words.get(1) is some(word) and word.text.starts_with("row")
  }

  // As in "Kind regards".
  is_sign_off(first) or (first.kind is :capital and line.words is [_, last] and is_sign_off(last))
}

fn is_sign_off(word: Word) -> Bool {
  sign_offs.any(sign_off => word.text.trim_chars(punctuation).equals_no_case_ascii(sign_off))
}

// Outside the rows, such a line is never joined, however well it would fit.
pub fn reads_as_prose(line: Shape) -> Bool {
  if line.cell_count() != 1 { return false }
  is_sentence = line.words[0].kind is :capital and (ends_clause(line.text) or line.words.size > 4)
  is_sentence or is_closing(line) or (line.words.size > 3 and line.words.any(is_personal))
}

// Letters speak of "I" and "you", and tables seldom do.
fn is_personal(word: Word) -> Bool {
  bare = word.text.trim_chars(punctuation)
  ["i", "me", "my", "we", "you", "your", "please"].any(
    pronoun => bare.equals_no_case_ascii(pronoun)
  )
}
