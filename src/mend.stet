// Mends a whole email, one passage at a time.
import ./lines { split_lines }
import ./messages { split_passages }
import ./repairs { plan_repairs }
import ./rewrite { wording }

pub fn mend(email: [u8]) -> List<u8> {
  claim wording(result) == wording(email)

  all_lines = split_lines(email)
  passages = split_passages(all_lines)
  var output = List<u8>()
  for at, passage in passages {
    invariant wording(output)
      == wording(passages[..at].flat_map(done => done.lines).flat_map(line => line.source()))

    output.append(rewrite.rewrite(passage, plan_repairs(passage.lines).edits))
  }

  output
}
