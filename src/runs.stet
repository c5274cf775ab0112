// Gathers the doubts that repeat for row after row, so that each such run gets one note.
import ./doubts { Doubt, Reason }

// Doubts that have one reason.
pub data Run {
  doubt: Doubt,       // the first, stretched to the end of the last
  starts: List<Int>,  // the first line of each
}

pub fn Run.count(self) -> Int { @starts.size }

// Rule 7 has each piece named. A range does that for its two ends, or if it's all pieces.
pub fn Run.needs_list(self) -> Bool {
  @doubt.is_about_piece()
    and @count() > 2
    and any at in 1..@count() { @starts[at] - @starts[at - 1] > 1 }
}

// Whether the doubt, moved down by `offset` lines, is one of the run's.
pub spec fn Run.covers(self, offset: Int, doubt: Doubt) -> Bool {
  first = offset + doubt.first
  end = offset + doubt.end
  if @doubt.reason != doubt.reason or not @starts.has(first) { return false }
  if @count() == 1 {
    return @doubt.first == first and @doubt.end == end and @doubt.listed == doubt.listed
  }

  doubt.reason is not :requoted | :no_intact_row and @doubt.first <= first and end <= @doubt.end
}

// Whether this run is the other, or the other with more doubts.
spec fn Run.includes(self, other: Run) -> Bool {
  self == other
    or (@doubt.reason == other.doubt.reason
      and @doubt.reason is not :requoted | :no_intact_row
      and @starts.size > other.starts.size
      and @doubt.first <= other.doubt.first
      and other.doubt.end <= @doubt.end
      and every start in other.starts { @starts.has(start) })
}

// A doubt about a whole table singles out none of its rows.
spec fn is_about_row(doubt: Doubt, row_numbers: [Int], row: Int) -> Bool {
  top = row_numbers.get(doubt.first) else return false
  bottom = row_numbers.get(doubt.end - 1) else return false
  doubt.reason is not :requoted | :no_intact_row and top <= row <= bottom
}

spec fn has_row(runs: [Run], row_numbers: [Int], row: Int) -> Bool {
  any run in runs { is_about_row(run.doubt, row_numbers, row) }
}

spec fn are_in_order(runs: [Run]) -> Bool {
  every at, run in runs {
    run.starts.size > 0 and every above in 0..at { runs[above].doubt.first <= run.doubt.first }
  }
}

// `row_numbers` has one for each line.
pub fn find_runs(all_doubts: [Doubt], row_numbers: [Int]) -> List<Run> {
  proved require every at, doubt in all_doubts {
    every above in 0..at { all_doubts[above].first <= doubt.first }
  }

  claim every doubt in all_doubts {
    any run in result { run.covers(0, doubt) }
  }

  claim result.sum(run => run.starts.size) == all_doubts.size

  // A doubtful row is never hidden among sound ones: each row in a run's range has a doubt.
  claim every row: Int {
    if has_row(result, row_numbers, row) {
      any doubt in all_doubts { is_about_row(doubt, row_numbers, row) }
    }
  }

  requoted = requoted_lines(all_doubts)
  singles = all_doubts.map(doubt => Run { doubt, starts: [doubt.first] })

  // Neighbors go first, since a run can only pass over another that lies wholly inside it.
  unbroken = merge_runs(singles, row_numbers, requoted, may_pass_over: false)
  merge_runs(unbroken, row_numbers, requoted, may_pass_over: true)
}

fn requoted_lines(all_doubts: [Doubt]) -> Set<Int> {
  Set.of(all_doubts.flat_map(doubt => doubt.listed.map(offset => doubt.first + offset)))
}

fn merge_runs(
  runs: [Run],
  row_numbers: [Int],
  requoted: Set<Int>,
  may_pass_over: Bool,
) -> List<Run> {
  proved require are_in_order(runs)
  claim are_in_order(result)
  claim every run in runs {
    any whole in result { whole.includes(run) }
  }

  claim result.sum(run => run.starts.size) == runs.sum(run => run.starts.size)
  claim every row: Int {
    if has_row(result, row_numbers, row) { has_row(runs, row_numbers, row) }
  }

  var merged = List<Run>(), latest = Map<Reason, Int>()
  for done, run in runs {
    invariant every reason, at in latest {
      0 <= at < merged.size and merged[at].doubt.reason == reason
    }

    invariant are_in_order(merged)
    invariant every whole in merged {
      every at in done..runs.size { whole.doubt.first <= runs[at].doubt.first }
    }

    invariant every at in 0..done {
      any whole in merged { whole.includes(runs[at]) }
    }

    doubt = run.doubt
    passable = if may_pass_over { merged.size } else { 0 }
    if latest.get(doubt.reason) is some(at)
        and may_share_note(merged[at].doubt, doubt, requoted)
        and skips_no_row(merged[at].doubt, doubt, merged[..passable], row_numbers) {
      merged[at].doubt.end = max(merged[at].doubt.end, doubt.end)
      merged[at].starts.extend(run.starts)
    } else {
      latest[doubt.reason] = merged.size
      merged.push(run)
    }
  }

  merged
}

fn may_share_note(above: Doubt, below: Doubt, requoted: Set<Int>) -> Bool {
  match below.reason.subject {
    :joined_row => true
    :left_line => every at in above.end..below.first { not requoted.has(at) }
    :whole_table => false
  }
}

// Whether each row between the two is in a passable run that lies between them too. Otherwise a
// range and a count wouldn't tell the reader which rows are meant.
fn skips_no_row(above: Doubt, below: Doubt, passable: [Run], row_numbers: [Int]) -> Bool {
  claim if result {
    every row in row_numbers[above.end - 1] + 1..row_numbers[below.first] {
      has_row(passable, row_numbers, row)
    }
  }

  top = row_numbers[above.end - 1]
  bottom = row_numbers[below.first]
  var reached = top
  for other in passable[passable.partition_point(run => row_numbers[run.doubt.first] <= top)..] {
    invariant every row in top + 1..reached + 1 { has_row(passable, row_numbers, row) }

    if row_numbers[other.doubt.first] > reached + 1 { break }
    last = row_numbers[other.doubt.end - 1]
    if last < bottom and other.doubt.reason.subject is not :whole_table {
      reached = max(reached, last)
    }
  }

  bottom <= reached + 1
}
