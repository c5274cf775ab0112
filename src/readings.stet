// Chooses among the possible rows: a reading divides some lines into rows, and the cheapest wins.
import ./rows { Row, covers }
import ./search { Choices, are_choices_from, must_lose }

pub fn best_reading(choices: Choices) -> List<Row> {
  spec start = start_of(choices)
  claim if are_choices_from(start, choices) { covers(result, start, start + choices.size) }
  claim if are_choices_from(start, choices) {
    every row in result { may_win(choices, row) }
  }

  remaining = costs_to_end(choices)
  var reading = List<Row>(), at = 0
  while at < choices.size {
    // The rows so far have just the lines before `at`.
    invariant if are_choices_from(start, choices) {
      at <= choices.size and covers(reading, start, start + at)
    }

    invariant if are_choices_from(start, choices) {
      every chosen in reading { may_win(choices, chosen) }
    }

    // In a tie, the lines stay apart.
    row = choices[at].min_by(
      each => (each.cost + remaining[at + each.pieces.size], each.pieces.size)
    ) else panic("a line can always stay alone")
    at += row.pieces.size
    reading.push(row)
  }

  reading
}

spec fn may_win(choices: Choices, row: Row) -> Bool {
  any at, rivals in choices { rivals.has(row) and not must_lose(choices, at, row) }
}

spec fn start_of(choices: Choices) -> Int { choices.first()?.first()?.first else 0 }

// The cost of the best reading of the lines from each one on.
fn costs_to_end(choices: Choices) -> List<Int> {
  claim result.size == choices.size + 1
  claim every at, rivals in choices { is_least(result, at, rivals) }

  var remaining = List.filled(choices.size + 1, 0)
  for at in reverse 0..choices.size {
    totals = choices[at].map(row => row.cost + remaining[at + row.pieces.size])
    remaining[at] = totals.min() else panic("a line can always stay alone")
  }

  remaining
}

spec fn is_least(remaining: [Int], at: Int, rivals: [Row]) -> Bool {
  every row in rivals {
    if 0 <= at < at + row.pieces.size < remaining.size {
      remaining[at] <= row.cost + remaining[at + row.pieces.size]
    }
  }
}

// For each line, how far apart the best reading that joins it to the line above and the best one
// that doesn't are in cost. It's none if no reading joins it.
pub fn margins(choices: Choices) -> List<Int?> {
  remaining = costs_to_end(choices)
  var spent = List<Int?>.filled(choices.size + 1, none), joined = copy spent, found = List<Int?>()
  spent[0] = 0
  for at, candidates in choices {
    so_far = spent[at] else panic("the line above can always stay alone")
    found.push(joined[at].map(total => (total - so_far - remaining[at]).abs()))
    for row in candidates {
      end = at + row.pieces.size
      lower(edit spent[end], so_far + row.cost)
      for fragment in at + 1..end {
        lower(edit joined[fragment], so_far + row.cost + remaining[end])
      }
    }
  }

  found
}

fn lower(edit least: Int?, cost: Int) { least = min(least else cost, cost) }
