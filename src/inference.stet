// Gathers the evidence about a table. If no row reaches its last columns intact, this rebuilds one
// row in each plausible way, and keeps the columns under which the other rows read best.
import ./costs
import ./evidence { Evidence }
import ./fragments { could_follow }
import ./headings { heading_of }
import ./layout { Layout }
import ./readings { best_reading }
import ./remarks { is_set_apart }
import ./rows { Row, without_rules }
import ./search { find_choices, sketches_from }
import ./shapes { Shape, Span }
import ./table_ends { end_of_rows }
import ./tables { Table, has_edges_of }
import ./widths { Widths }

// Each guess is tried on this many rows.
const sample_rows = 12
const extra_sample_rows = 4

pub fn gather_evidence(passage: [Shape], found: Table) -> Evidence {
  claim identical(result.passage, passage) and identical(result.found, found)

  var evidence = Evidence {
    passage,
    found,
    pattern: Layout(found.anchors.map(at => passage[at]), open_ended_anchors(found)),
    wraps: Widths(passage[found.first..=found.last]),
  }

  // A row that escaped the wrap has a short last cell, so those alone are a biased sample.
  run_ons = found.anchors.count(at => runs_on(evidence, at))
  if run_ons > 1 { evidence.pattern.add_phrases_to_last_column(run_ons) }

  if guess_columns(evidence) is some(guess) {
    evidence.pattern = guess
    evidence.is_guessed = true
  }

  Lessons { wraps, has_labels } = learn_from_first_reading(evidence)
  evidence.wraps = wraps
  evidence.has_labels = has_labels

  // A single mended row would only vouch for itself.
  if evidence.wraps.is_confirmed { evidence.pattern = layout_of(evidence, read_all(evidence)) }
  evidence
}

// The positions in `found.anchors` of those that something other than a row follows.
fn open_ended_anchors(found: Table) -> Set<Int> {
  var open_ended = Set<Int>()
  for position, at in found.anchors {
    if at + 1 < found.end and not found.is_member(at + 1) { open_ended.add(position) }
  }

  open_ended
}

// Whether the row's last cell seems to go on in the next line, with a word that it had no room for.
fn runs_on(evidence: Evidence, anchor: Int) -> Bool {
  row = evidence.passage[anchor]
  next = evidence.passage.get(anchor + 1) else return false
  row.end > evidence.pattern.last_column_start()
    and next.cell_count() == 1
    and next.words[0].is_running_text()
    and could_follow(row, next)
    and not evidence.wraps.had_room(row, next)
}

// The first guess is tried again if it leaves cells with no title, as when it splits one that
// wrapped between its words, or if a row further down needs more room than the first ones left.
fn guess_columns(evidence: Evidence) -> Layout? {
  sample = List.filled_by(min(sample_rows, evidence.found.anchors.size), at => at)
  guessed = Evidence {
    ..evidence,
    pattern: try guess_wider_layout(evidence, sample, untitled_cost: 0),
  }

  reading = read_all(guessed)
  first = layout_of(evidence, reading)
  misfits = worst_rows_past_sample(evidence, reading)
  if misfits.is_empty() and count_untitled(reading) == 0 { return first }
  larger = sample + misfits
  guess = guess_wider_layout(evidence, larger, costs.untitled_cell) else return first
  second = layout_of(evidence, read_all(Evidence { ..evidence, pattern: guess }))
  stretches = stretches_of(evidence, larger)
  if trouble_with(evidence, second, stretches) < trouble_with(evidence, first, stretches) {
    second
  } else {
    first
  }
}

fn trouble_with(evidence: Evidence, pattern: Layout, stretches: [Span]) -> Int {
  supposed = Evidence { ..evidence, pattern }
  reading = read_sample(supposed, stretches)
  reading.sum(row => row.cost) + count_untitled(reading) * costs.untitled_cell
}

// How many cells of the joined rows are in columns that a joined heading has no title for.
fn count_untitled(reading: [Row]) -> Int {
  heading = heading_of(reading) else return 0
  if not heading.is_joined() { return 0 }
  written = without_rules(reading)
  written.sum(row => row.columns.count(column => column != 0 and not heading.columns.has(column)))
}

// Returns their positions in `found.anchors`, in order.
fn worst_rows_past_sample(evidence: Evidence, reading: [Row]) -> List<Int> {
  anchors = evidence.found.anchors
  var row_costs = List.filled(anchors.size, 0)
  for row in reading {
    could_be_label = not row.is_joined() and row.pieces[0].cell_count() < 2
    if row.first < anchors[0] or could_be_label { continue }
    row_costs[anchors.partition_point(at => at <= row.first) - 1] += row.cost
  }

  misfits = List
    .filled_by(anchors.size, at => at)
    .filter(at => at >= sample_rows and row_costs[at] > costs.max_vacancy_cost)
  misfits.sorted_by(at => -row_costs[at]).first_items(extra_sample_rows).sorted()
}

// Goes by the rows at those positions in `found.anchors`.
fn guess_wider_layout(evidence: Evidence, positions: [Int], untitled_cost: Int) -> Layout? {
  anchors = evidence.found.anchors
  stretches = stretches_of(evidence, positions)
  var best: Layout? = none, least_cost = read_sample(evidence, stretches).sum(row => row.cost)
  all_open_ended = open_ended_anchors(evidence.found)
  open_ended =
    Set.of(List.filled_by(positions.size, at => at).filter(at => all_open_ended.has(positions[at])))
  sample = positions.map(position => anchors[position])
  var tried = Set<List<(Int, Int)>>()
  for anchor in sample {
    end = stretches.first_where(stretch => stretch.end > anchor)?.end
      else panic("each row is in a stretch")
    for sketch in sketches_from(evidence, anchor, end) {
      guess = Layout(
        sample.map(at => if at == anchor { sketch.shape() } else { evidence.passage[at] }),
        open_ended,
      )
      edges = guess.columns.map(column => (column.start, column.end))
      if not adds_columns(evidence.pattern, guess) or tried.has(edges) { continue }
      tried.add(edges)
      if cost_of_guess(evidence, guess, stretches, untitled_cost) is some(cost)
          and cost < least_cost {
        best = guess
        least_cost = cost
      }
    }
  }

  best
}

// The lines of those rows, with neighbors in one stretch.
fn stretches_of(evidence: Evidence, positions: [Int]) -> List<Span> {
  anchors = evidence.found.anchors
  var stretches = List<Span>()
  for position in positions {
    start = if position == 0 { evidence.found.first } else { anchors[position] }
    end = anchors.get(position + 1) else end_of_rows(evidence)
    if stretches.last()?.end == start {
      stretches[stretches.size - 1].end = end
    } else {
      stretches.push(Span { start, end })
    }
  }

  stretches
}

fn read_sample(evidence: Evidence, stretches: [Span]) -> List<Row> {
  stretches.flat_map(stretch => best_reading(find_choices(evidence, stretch.start, stretch.end)))
}

// In a table with borders, a new column comes with a border.
fn adds_columns(known: Layout, guess: Layout) -> Bool {
  count = known.columns.size
  if guess.columns.size <= count { return false }
  not known.has_borders() or guess.columns[count - 1].is_border or guess.columns[count].is_border
}

// Returns none unless the heading and other rows reach the new columns, since one rebuilt row
// always agrees with itself.
fn cost_of_guess(evidence: Evidence, guess: Layout, stretches: [Span], untitled_cost: Int) -> Int? {
  supposed = Evidence { ..evidence, pattern: guess }
  reading = read_sample(supposed, stretches)
  known = evidence.pattern.columns.size
  reaching = reading.filter(row => row.columns.last() is some(some(at)) and at >= known)
  needed = if known > 2 { 2 } else { 3 }
  if reaching.size < needed or not evidence.is_top_row(reaching[0].first) { return none }
  if reaching.count(row => swallows_a_row(evidence, row)) * 2 >= reaching.size { return none }
  if are_labels(evidence, reading, reaching) { return none }

  // The extra point for each row makes a last column of running text the likelier explanation.
  reading.sum(row => row.cost) + reaching.size + count_untitled(reading) * untitled_cost
}

// Loosely aligned rows, joined in pairs, can pass for a table that's twice as wide.
fn swallows_a_row(evidence: Evidence, row: Row) -> Bool {
  top = evidence.passage[evidence.found.first]
  for at in 1..row.pieces.size {
    if has_edges_of(evidence.passage[row.first + at], top) { return true }
    is_as_full = row.pieces[at].cell_count() >= row.pieces[0].cell_count()
    is_unlike_heading = has_numbers(row.pieces[at]) and not has_numbers(row.pieces[0])
    if (is_as_full or is_unlike_heading) and evidence.found.is_member(row.first + at) {
      return true
    }
  }

  false
}

fn has_numbers(line: Shape) -> Bool { line.words.any(word => word.kind is :number) }

// Section labels can pass for a last column, but they never repeat, and many rows have none.
fn are_labels(evidence: Evidence, reading: [Row], reaching: [Row]) -> Bool {
  fragments = reaching.flat_map(row => copy row.pieces[1..])
  row_count = reading.count(row => evidence.found.is_example(row.first))
  fragments.all(fragment => costs.could_be_label(evidence.pattern, fragment))
    and Set.of(fragments.map(fragment => copy fragment.text)).size == fragments.size
    and reaching.size * 4 <= row_count * 3
}

fn read_all(evidence: Evidence) -> List<Row> {
  best_reading(find_choices(evidence, evidence.found.first, evidence.found.end))
}

// The mended rows show the alignment and the contents of the columns that the wrap took away.
fn layout_of(evidence: Evidence, reading: [Row]) -> Layout {
  anchored = reading.filter(row => evidence.found.is_example(row.first))
  Layout(anchored.map(row => row.shape()))
}

data Lessons { wraps: Widths, has_labels: Bool }

// What holds of the table as a whole helps to settle its close calls.
fn learn_from_first_reading(evidence: Evidence) -> Lessons {
  choices = find_choices(evidence, evidence.found.start, evidence.found.end)
  reading = best_reading(choices)
  var wraps = copy evidence.wraps
  wraps.learn(reading.map(row => row.pieces))
  has_labels = reading.any(row => {
    evidence.found.is_between_rows(row.first)
      and not row.is_joined()
      and costs.could_be_label(evidence.pattern, row.pieces[0])
      and not is_set_apart(evidence.passage, evidence.found, row.first)
      and is_break_deliberate(evidence, row.first)
  })

  Lessons { wraps, has_labels }
}

// The line above has all its cells, and wasn't too long.
fn is_break_deliberate(evidence: Evidence, at: Int) -> Bool {
  above = evidence.passage[at - 1]
  is_full = evidence.found.is_anchor(at - 1) and above.end > evidence.pattern.last_column_start()
  above.is_rule
    or (is_full
      and (evidence.is_top_row(at - 1) or evidence.wraps.had_room(above, evidence.passage[at])))
}
