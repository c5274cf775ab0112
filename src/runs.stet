// Gathers the doubts that repeat for row after row, so that each such run gets one note.
import ./doubts { Doubt, Reason }

// `count` doubts with one reason, and the lines from the first of them to the end of the last.
pub data Run { doubt: Doubt, count: Int = 1 }

// The doubts are in the order of their first lines, and `row_numbers` has one for each line.
pub fn find_runs(all_doubts: [Doubt], row_numbers: [Int]) -> List<Run> {
  requoted = requoted_lines(all_doubts)
  singles = all_doubts.map(doubt => Run { doubt })

  // Neighbors go first, since a run can only pass over another that lies wholly inside it.
  unbroken = merge_runs(singles, row_numbers, requoted, may_pass_over: false)
  merge_runs(unbroken, row_numbers, requoted, may_pass_over: true)
}

fn requoted_lines(all_doubts: [Doubt]) -> Set<Int> {
  Set.of(all_doubts.flat_map(doubt => doubt.listed.map(offset => doubt.first + offset)))
}

fn merge_runs(
  runs: [Run],
  row_numbers: [Int],
  requoted: Set<Int>,
  may_pass_over: Bool,
) -> List<Run> {
  var merged = List<Run>(), latest = Map<Reason, Int>()
  for run in runs {
    doubt = run.doubt
    passable = if may_pass_over { merged.size } else { 0 }
    if latest.get(doubt.reason) is some(at)
        and may_share_note(merged[at].doubt, doubt, requoted)
        and skips_no_row(merged[at].doubt, doubt, merged[..passable], row_numbers) {
      merged[at].doubt.end = max(merged[at].doubt.end, doubt.end)
      merged[at].count += run.count
    } else {
      latest[doubt.reason] = merged.size
      merged.push(run)
    }
  }

  merged
}

fn may_share_note(above: Doubt, below: Doubt, requoted: Set<Int>) -> Bool {
  match below.reason.subject {
    :joined_row => true
    :left_line => every at in above.end..below.first { not requoted.has(at) }
    :whole_table => false
  }
}

// Whether each row between the two is in a passable run that lies between them too. Otherwise a
// range and a count wouldn't tell the reader which rows are meant.
fn skips_no_row(above: Doubt, below: Doubt, passable: [Run], row_numbers: [Int]) -> Bool {
  top = row_numbers[above.end - 1]
  bottom = row_numbers[below.first]
  var reached = top
  for other in passable[passable.partition_point(run => row_numbers[run.doubt.first] <= top)..] {
    if row_numbers[other.doubt.first] > reached + 1 { break }
    last = row_numbers[other.doubt.end - 1]
    if last < bottom and other.doubt.reason.subject is not :whole_table {
      reached = max(reached, last)
    }
  }

  bottom <= reached + 1
}
