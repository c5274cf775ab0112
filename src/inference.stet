// Gathers the evidence about a table. If no row reaches its last columns intact, this rebuilds one
// row in each plausible way, and keeps the columns under which the other rows read best.
import ./costs
import ./fragments { could_follow }
import ./layout { Layout }
import ./readings { best_reading }
import ./remarks { is_set_apart }
import ./rows { Evidence, Row }
import ./shapes { Shape }
import ./tables { Table, has_edges_of }
import ./widths { Widths }

// Each guess is tried on this many rows.
const sample_rows = 12

pub fn gather_evidence(passage: [Shape], found: Table) -> Evidence {
  claim identical(result.passage, passage) and identical(result.found, found)

  var evidence = Evidence {
    passage,
    found,
    pattern: Layout(found.anchors.map(at => passage[at]), cut_anchors(found)),
    wraps: Widths(passage[found.first..=found.last]),
  }

  // A row that escaped the wrap has a short last cell, so those alone are a biased sample.
  run_ons = found.anchors.count(at => runs_on(evidence, at))
  if run_ons > 1 { evidence.pattern.add_phrases_to_last_column(run_ons) }

  if guess_wider_layout(evidence) is some(guess) {
    evidence.pattern = guess
    evidence.pattern = layout_as_mended(evidence)
    evidence.is_guessed = true
  }

  Lessons { wraps, has_labels } = learn_from_first_reading(evidence)
  evidence.wraps = wraps
  evidence.has_labels = has_labels

  // A single mended row would only vouch for itself.
  if evidence.wraps.is_confirmed { evidence.pattern = layout_as_mended(evidence) }
  evidence
}

// The positions in `found.anchors` of those that something other than a row follows.
fn cut_anchors(found: Table) -> Set<Int> {
  var cut = Set<Int>()
  for position, at in found.anchors {
    if at + 1 < found.end and not found.is_member(at + 1) { cut.add(position) }
  }

  cut
}

// Whether the row's last cell seems to go on in the next line, with a word that it had no room for.
fn runs_on(evidence: Evidence, anchor: Int) -> Bool {
  row = evidence.passage[anchor]
  next = evidence.passage.get(anchor + 1) else return false
  row.end > evidence.pattern.last_column_start()
    and next.cell_count() == 1
    and next.words[0].is_running_text()
    and could_follow(row, next)
    and not evidence.wraps.had_room(row, next)
}

fn guess_wider_layout(evidence: Evidence) -> Layout? {
  sample = evidence.found.anchors.first_items(sample_rows)
  end = evidence.found.anchors.get(sample_rows) else evidence.end_of_rows()
  choices = evidence.choices(evidence.found.first, end)
  var best: Layout? = none, least_cost = best_reading(choices).sum(row => row.cost)
  cut = cut_anchors(evidence.found)
  var tried = Set<List<(Int, Int)>>()
  for anchor in sample {
    for sketch in evidence.sketches_from(anchor, end) {
      guess = Layout(
        sample.map(at => if at == anchor { sketch.shape() } else { evidence.passage[at] }),
        cut,
      )
      edges = guess.columns.map(column => (column.start, column.end))
      if not adds_columns(evidence.pattern, guess) or tried.has(edges) { continue }
      tried.add(edges)
      if cost_of_guess(evidence, guess, end) is some(cost) and cost < least_cost {
        best = guess
        least_cost = cost
      }
    }
  }

  best
}

// In a table with borders, a new column comes with a border.
fn adds_columns(known: Layout, guess: Layout) -> Bool {
  count = known.columns.size
  if guess.columns.size <= count { return false }
  not known.has_borders() or guess.columns[count - 1].is_border or guess.columns[count].is_border
}

// Returns none unless the heading and other rows reach the new columns, since one rebuilt row
// always agrees with itself.
fn cost_of_guess(evidence: Evidence, guess: Layout, end: Int) -> Int? {
  supposed = Evidence { ..evidence, pattern: guess }
  choices = supposed.choices(evidence.found.first, end)
  reading = best_reading(choices)
  known = evidence.pattern.columns.size
  reaching = reading.filter(row => row.columns.last() is some(some(at)) and at >= known)
  needed = if known > 2 { 2 } else { 3 }
  if reaching.size < needed or not evidence.is_heading(reaching[0].first) { return none }
  if reaching.count(row => swallows_a_row(evidence, row)) * 2 >= reaching.size { return none }
  if are_labels(evidence, reading, reaching) { return none }

  // The extra point for each row makes a last column of running text the likelier explanation.
  reading.sum(row => row.cost) + reaching.size
}

// Loosely aligned rows, joined in pairs, can pass for a table that's twice as wide.
fn swallows_a_row(evidence: Evidence, row: Row) -> Bool {
  top = evidence.passage[evidence.found.first]
  for at in 1..row.pieces.size {
    if has_edges_of(evidence.passage[row.first + at], top) { return true }
    is_as_full = row.pieces[at].cell_count() >= row.pieces[0].cell_count()
    is_unlike_heading = has_numbers(row.pieces[at]) and not has_numbers(row.pieces[0])
    if (is_as_full or is_unlike_heading) and evidence.found.is_member(row.first + at) {
      return true
    }
  }

  false
}

fn has_numbers(line: Shape) -> Bool { line.words.any(word => word.kind is :number) }

// Section labels can pass for a last column, but they never repeat, and many rows have none.
fn are_labels(evidence: Evidence, reading: [Row], reaching: [Row]) -> Bool {
  fragments = reaching.flat_map(row => copy row.pieces[1..])
  row_count = reading.count(row => evidence.found.is_anchor(row.first))
  fragments.all(fragment => costs.could_be_label(evidence.pattern, fragment))
    and Set.of(fragments.map(fragment => copy fragment.text)).size == fragments.size
    and reaching.size * 4 <= row_count * 3
}

// The mended rows show the alignment and the contents of the columns that were cut off.
fn layout_as_mended(evidence: Evidence) -> Layout {
  choices = evidence.choices(evidence.found.first, evidence.found.end)
  reading = best_reading(choices)
  anchored = reading.filter(row => evidence.found.is_anchor(row.first))
  Layout(anchored.map(row => row.shape()))
}

data Lessons { wraps: Widths, has_labels: Bool }

// What holds of the table as a whole helps to settle its close calls.
fn learn_from_first_reading(evidence: Evidence) -> Lessons {
  choices = evidence.choices(evidence.found.start, evidence.found.end)
  reading = best_reading(choices)
  var wraps = copy evidence.wraps
  wraps.learn(reading.map(row => row.pieces))
  has_labels = reading.any(row => {
    evidence.found.is_between_rows(row.first)
      and not row.is_joined()
      and costs.could_be_label(evidence.pattern, row.pieces[0])
      and not is_set_apart(evidence.passage, evidence.found, row.first)
      and is_break_deliberate(evidence, row.first)
  })

  Lessons { wraps, has_labels }
}

// The line above has all its cells, and wasn't too long.
fn is_break_deliberate(evidence: Evidence, at: Int) -> Bool {
  above = evidence.passage[at - 1]
  is_full = evidence.found.is_anchor(at - 1) and above.end > evidence.pattern.last_column_start()
  above.is_rule
    or (is_full
      and (evidence.is_heading(at - 1) or evidence.wraps.had_room(above, evidence.passage[at])))
}
