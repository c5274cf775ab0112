// Finds the tables in a passage, by looking for nearby lines whose cells line up.
import ./costs
import ./headings { could_be_heading }
import ./shapes { Shape }

// How many fragments may come between two lines that line up.
pub const max_fragments = 8

// This many words in a row seldom line up by chance.
const telling_words = 4

// Nor do the wide spaces of this many lines of prose.
const telling_rows = 3

// Lines are named by their indexes in the passage.
pub data Table {
  anchors: List<Int>,  // lines that show so much of the pattern that each must begin a row
  members: List<Int>,  // those, and the lines that show a little of it
  first: Int,
  last: Int,
  // The lines to look at go further, since a heading may be too loosely aligned to have been found,
  // and the last row may have fragments.
  start: Int,
  end: Int,
  sparse_rows: List<Int> = [],  // the anchors that have too many empty cells to be a good example
  ends_in_sentences: Bool = false,  // whether most rows do, so that a piece can look like a remark
}

pub spec fn Table.has_sane_bounds(self) -> Bool {
  @first - max_fragments <= @start <= @first <= @last < @end <= @last + 1 + max_fragments
}

pub fn Table.is_anchor(self, at: Int) -> Bool { has_sorted(@anchors, at) }
pub fn Table.is_member(self, at: Int) -> Bool { has_sorted(@members, at) }

pub fn Table.is_example(self, at: Int) -> Bool {
  @is_anchor(at) and not has_sorted(@sparse_rows, at)
}

pub fn Table.is_between_rows(self, at: Int) -> Bool { @first < at < @last }

fn has_sorted(indexes: [Int], at: Int) -> Bool {
  indexes.get(indexes.partition_point(index => index < at)) == at
}

// Returns the first table that begins at line `from` or later.
pub fn find_table(passage: [Shape], from: Int) -> Table? {
  claim if result is some(next) { from <= next.start and next.has_sane_bounds() }
  claim result is none or passage.any(line => line.cell_count() > 1)

  for seed in from..passage.size {
    if gap_count(passage[seed]) > 0 and grow_table(passage, from, seed) is some(found) {
      return found
    }
  }

  none
}

fn gap_count(line: Shape) -> Int { line.cell_count() - 1 }

fn grow_table(passage: [Shape], from: Int, seed: Int) -> Table? {
  proved require from <= seed < passage.size
  claim if result is some(found) { from <= found.start and found.has_sane_bounds() }

  var anchors: List<Int> = [seed], members: List<Int> = [seed], fullest = seed
  var limit = passage.size
  for at in seed + 1..passage.size {
    if at - members[members.size - 1] > max_fragments + 1 { break }
    line = passage[at]
    if is_new_heading(passage, anchors, at) {
      limit = at
      break
    }

    if members.last() == at - 1 and are_one_listing(passage[seed], line) {
      members.push(at)
      anchors.push(at)
      continue
    }

    mates =
      ([seed, fullest] + anchors.last_items(3)).filter(anchor => line_up(passage[anchor], line))
    if mates.is_empty() { continue }
    members.push(at)
    if not mates.any(mate => mostly_agrees(line, passage[mate])) { continue }

    // A rule without spaces escapes the wrap, so the rows can't be expected to be as long.
    has_standard = passage[fullest].is_breakable()
    if has_standard and not is_full_enough(line, passage[fullest]) { continue }
    anchors.push(at)
    if not has_standard or (line.is_breakable() and gap_count(line) > gap_count(passage[fullest])) {
      fullest = at
    }
  }

  if not is_convincing(passage, anchors, members.size) { return none }
  last = members[members.size - 1]
  start = max(from, seed - max_fragments)
  Table { anchors, members, first: seed, last, start, end: min(limit, last + 1 + max_fragments) }
}

// Two tables can share columns, but then the second heading follows a sentence, or begins as the
// first does. One that's only repeated for a new page has nothing but rows and fragments before it.
pub fn is_new_heading(passage: [Shape], anchors: [Int], at: Int) -> Bool {
  heading = passage[anchors[0]]
  line = passage[at]
  if gap_count(line) < 1 or line.words[0].kind is not :capital | :lowercase { return false }
  previous = anchors[anchors.size - 1]
  row = passage[previous]
  if anchors.size < 2 or could_be_heading(row) { return false }
  if not could_be_heading(heading) or not could_be_heading(line) { return false }
  if line.words[0].kind is :capital and costs.is_whole_sentence(passage[at - 1]) { return true }
  line.words[0].text == heading.words[0].text
    and row.words[0].text != heading.words[0].text
    and shares_later_word(line, heading)
    and (line.text != heading.text or passage[previous + 1..at].any(costs.reads_as_prose))
}

// A fragment may well begin with one of the heading's words, but seldom has two.
fn shares_later_word(line: Shape, heading: Shape) -> Bool {
  titles = Set.of(heading.words[1..].map(word => copy word.text))
  line.words[1..].any(word => word.kind is :capital | :lowercase and titles.has(word.text))
}

// A fragment can match the first columns, above all where they're equally wide, but seldom most of
// them.
fn is_full_enough(member: Shape, fullest: Shape) -> Bool {
  gaps = gap_count(member)
  is_sparse_row =
    gaps >= 2 and shared_edges(member, fullest) == gaps and is_nearly_as_long(member, fullest)
  is_sparse_row or gaps * 3 >= gap_count(fullest) * 2
}

fn is_nearly_as_long(line: Shape, other: Shape) -> Bool { line.end * 3 >= other.end * 2 }

pub fn has_inner_border(line: Shape) -> Bool { line.words[1..].any(word => word.kind is :bar) }

fn mostly_agrees(member: Shape, anchor: Shape) -> Bool {
  if has_inner_border(member) and has_inner_border(anchor) { return true }
  comparable = member.words[1..].count(word => word.opens_cell and word.start < anchor.end)
  if shared_edges(member, anchor) * 2 > comparable { return true }

  // Headings may be single spaces apart, and then only their words show the columns.
  is_nearly_as_long(member, anchor)
    and confirmed_gaps(member, anchor) is some(confirmed)
    and confirmed >= 3
    and confirmed * 2 > comparable
}

// How many cell edges the lines share, or 0 unless one keeps to the other's columns.
pub fn agreement(a: Shape, b: Shape) -> Int {
  if not line_up(a, b) or (a.start != b.start and a.cells()[0].end != b.cells()[0].end) { return 0 }
  if keeps_to_columns(a, b) or keeps_to_columns(b, a) { shared_edges(a, b) } else { 0 }
}

// Wide spaces can line up by chance, so the fewer the rows, the more like a table they must be.
fn is_convincing(passage: [Shape], anchors: [Int], member_count: Int) -> Bool {
  if is_paragraph(passage, anchors) { return false }
  terse = anchors.filter(at => passage[at].is_terse())
  match anchors.size {
    1 => member_count > 1 and terse.any(at => gap_count(passage[at]) >= 2)
    2 => not terse.is_empty()
    else => true
  }
}

// Running text has wide spaces when it's justified or loosely typed. But it's mostly lowercase
// words, a line's spaces are much alike, and the wide ones are scattered.
fn is_paragraph(passage: [Shape], anchors: [Int]) -> Bool {
  if anchors.any(at => is_padded(passage[at])) { return false }
  text = passage[anchors[0]..=anchors[anchors.size - 1]]
  running = text.sum(line => line.words.count(word => word.is_running_text()))
  if running * 2 <= text.sum(line => line.words.size) { return false }
  starts = anchors.flat_map(at => passage[at].cells()[1..].map(cell => cell.start))
  starts.size < Set.of(starts).size * telling_rows
}

// Whether one of the line's gaps is much wider than another, or has a tab or a border.
fn is_padded(line: Shape) -> Bool {
  words = line.words
  gaps = List.filled_by(words.size - 1, at => words[at + 1].start - words[at].end).sorted()
  has_inner_border(line) or line.tab_count() > 0 or gaps.any(gap => gap > gaps[0] + 2)
}

// Either line may be the shorter, since a wrapped row has only the first of the columns.
pub fn line_up(a: Shape, b: Shape) -> Bool {
  if gap_count(a) < 1 or gap_count(b) < 1 { return false }
  if not borders_agree(a, b) or not borders_agree(b, a) { return false }
  confirmed_in_a = confirmed_gaps(a, b) else return false
  confirmed_in_b = confirmed_gaps(b, a) else return false
  (confirmed_in_a * 2 > gap_count(a) or confirmed_in_b * 2 > gap_count(b))
    and shared_edges(a, b) > 0
}

// Whether the line has several cells, and each is at a column of the heading, as far as that goes.
pub fn keeps_to_columns(line: Shape, heading: Shape) -> Bool {
  if words_line_up(line, heading) { return true }
  cells = line.cells()
  cells.size > 1
    and confirmed_gaps(line, heading) == cells[1..].count(cell => cell.start < heading.end)
}

// In a listing whose columns are single spaces apart, the gaps differ from row to row, and only the
// words show that two lines are alike.
pub fn words_line_up(line: Shape, other: Shape) -> Bool {
  line.words.size > telling_words and line.words[1..=telling_words].all(word => meets(other, word))
}

// Whether the line has an edge at most of the other's words, as far as it goes. That allows for
// empty cells, and cells of several words. Tabs and borders meet too easily by chance.
pub fn has_edges_of(line: Shape, other: Shape) -> Bool {
  if other.tab_count() > 0 or has_inner_border(other) { return false }
  reached = other.words[1..].filter(word => word.start < line.end)
  met = reached.count(word => meets(line, word))
  met >= 3 and met * 3 >= reached.size * 2
}

fn meets(line: Shape, word: shapes.Word) -> Bool {
  word_over(line, word.start)?.start == word.start or word_over(line, word.end - 1)?.end == word.end
}

// Where all columns are equally wide, a fragment's words line up too, but only after wide gaps.
fn are_one_listing(a: Shape, b: Shape) -> Bool {
  words_line_up(a, b)
    and words_line_up(b, a)
    and a.words[1..=telling_words].any(word => not word.opens_cell)
}

fn borders_agree(line: Shape, other: Shape) -> Bool {
  if not other.words.any(word => word.kind is :bar) { return true }
  line.words.all(word => {
    word.kind is not :bar
      or word.start >= other.end
      or word_over(other, word.start)?.end == word.end
  })
}

// Counts the gaps of `line` that lead to a cell with an edge where a word of `other` has one.
// Words count, since a column's widest cell may be a single space from its neighbor. Returns none
// if a word of `other` runs right across a gap.
fn confirmed_gaps(line: Shape, other: Shape) -> Int? {
  cells = line.cells()
  var confirmed = 0
  for at in 1..cells.size {
    cell = cells[at]
    gap_start = min(cells[at - 1].end, cell.start - 1)
    if word_over(other, gap_start) is some(word)
        and word.end > max(cells[at - 1].end, cell.start - 1) {
      return none
    }

    if word_over(other, cell.start)?.start == cell.start
        or word_over(other, cell.end - 1)?.end == cell.end {
      confirmed += 1
    }
  }

  confirmed
}

fn word_over(line: Shape, position: Int) -> shapes.Span? {
  word = try line.words.get(line.words.partition_point(each => each.end <= position))
  if word.start <= position { shapes.Span { start: word.start, end: word.end } } else { none }
}

// Every line begins at the margin, so the first cells show nothing.
fn shared_edges(a: Shape, b: Shape) -> Int {
  ours = a.cells()
  theirs = b.cells()
  ours[1..].count(cell => {
    at = theirs.partition_point(each => each.end <= cell.start)
    at > 0
      and theirs.get(at) is some(other)
      and (other.start == cell.start or other.end == cell.end)
  })
}
