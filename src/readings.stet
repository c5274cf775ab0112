// Chooses among the possible rows: a reading divides some lines into rows, and the cheapest wins.
import ./rows { Choices, Row }

pub fn best_reading(choices: Choices) -> List<Row> {
  remaining = costs_to_end(choices)
  var reading = List<Row>(), at = 0
  while at < choices.size {
    // In a tie, the lines stay apart.
    row = choices[at].min_by(
      each => (each.cost + remaining[at + each.pieces.size], each.pieces.size)
    ) else panic("a line can always stay alone")
    at += row.pieces.size
    reading.push(row)
  }

  reading
}

// The cost of the best reading of the lines from each one on.
fn costs_to_end(choices: Choices) -> List<Int> {
  var remaining = List.filled(choices.size + 1, 0)
  for at in reverse 0..choices.size {
    totals = choices[at].map(row => row.cost + remaining[at + row.pieces.size])
    remaining[at] = totals.min() else panic("a line can always stay alone")
  }

  remaining
}
