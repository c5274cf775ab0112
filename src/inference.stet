// Gathers the evidence about a table. If no row reaches its last columns intact, this rebuilds one
// row in each plausible way, and keeps the columns under which the other rows read best.
import ./layout { Layout }
import ./readings { best_reading }
import ./rows { Evidence }
import ./shapes { Shape }
import ./tables { Table }
import ./widths { Widths }

// Each guess is tried on this many rows.
const sample_rows = 12

pub fn gather_evidence(passage: [Shape], found: Table) -> Evidence {
  var evidence = Evidence {
    passage,
    found,
    pattern: Layout(found.anchors.map(at => passage[at]), cut_anchors(found)),
    wraps: Widths(passage[found.first..=found.last]),
  }

  if guess_wider_layout(evidence) is some(guess) {
    evidence.pattern = guess
    evidence.pattern = layout_as_mended(evidence)
    evidence.is_guessed = true
  }

  evidence.wraps = widths_as_mended(evidence)
  evidence
}

// The positions in `found.anchors` of those that something other than a row follows.
fn cut_anchors(found: Table) -> Set<Int> {
  var cut = Set<Int>()
  for position, at in found.anchors {
    if at + 1 < found.end and not found.is_member(at + 1) { cut.add(position) }
  }

  cut
}

fn guess_wider_layout(evidence: Evidence) -> Layout? {
  sample = evidence.found.anchors.first_items(sample_rows)
  end = evidence.found.anchors.get(sample_rows) else evidence.found.end
  choices = evidence.choices(evidence.found.first, end)
  var best: Layout? = none, least_cost = best_reading(choices).sum(row => row.cost)
  cut = cut_anchors(evidence.found)
  var tried = Set<List<(Int, Int)>>()
  for anchor in sample {
    for sketch in evidence.sketches_from(anchor, end) {
      guess = Layout(
        sample.map(at => if at == anchor { sketch.shape() } else { evidence.passage[at] }),
        cut,
      )
      edges = guess.columns.map(column => (column.start, column.end))
      if not adds_columns(evidence.pattern, guess) or tried.has(edges) { continue }
      tried.add(edges)
      if cost_of_guess(evidence, guess, end) is some(cost) and cost < least_cost {
        best = guess
        least_cost = cost
      }
    }
  }

  best
}

// In a table with borders, a new column comes with a border.
fn adds_columns(known: Layout, guess: Layout) -> Bool {
  count = known.columns.size
  if guess.columns.size <= count { return false }
  not known.has_borders() or guess.columns[count - 1].is_border or guess.columns[count].is_border
}

// Returns none unless the heading and another row reach the new columns, since one rebuilt row
// always agrees with itself.
fn cost_of_guess(evidence: Evidence, guess: Layout, end: Int) -> Int? {
  supposed = Evidence { ..evidence, pattern: guess }
  choices = supposed.choices(evidence.found.first, end)
  reading = best_reading(choices)
  known = evidence.pattern.columns.size
  reaching = reading.filter(row => row.columns.last() is some(some(at)) and at >= known)
  if reaching.size < 2 or not evidence.is_heading(reaching[0].first) { return none }

  // The extra point for each row makes a last column of running text the likelier explanation.
  reading.sum(row => row.cost) + reaching.size
}

// One rebuilt row shows where the columns are, but it takes all of them to show their alignment.
fn layout_as_mended(evidence: Evidence) -> Layout {
  choices = evidence.choices(evidence.found.first, evidence.found.end)
  reading = best_reading(choices)
  anchored = reading.filter(row => evidence.found.is_anchor(row.first))
  Layout(anchored.map(row => row.shape()))
}

fn widths_as_mended(evidence: Evidence) -> Widths {
  choices = evidence.choices(evidence.found.start, evidence.found.end)
  reading = best_reading(choices)
  var wraps = copy evidence.wraps
  wraps.learn(reading.map(row => row.pieces))
  wraps
}
