// Mends a whole email, one passage at a time.
import ./lines { Line, source_of, split_lines }
import ./messages { Passage, split_passages }
import ./notes { has_note, write_notes }
import ./repairs { Plan, plan_repairs }
import ./requote { plan_with_strays }
import ./rewrite
import ./rules { needs_no_repair }
import ./shapes
import ./writing { bytes_of, is_whole_lines, line_breaks, writing_in }

pub data Mended { text: List<u8>, has_repairs: Bool, notes: List<Text> }

pub fn mend(email: [u8], may_requote: Bool = false) -> Mended {
  // Every byte that anyone wrote stays in its order, and without the option at its quoting level.
  claim bytes_of(writing_in(result.text)) == bytes_of(writing_in(email))
  claim may_requote or writing_in(result.text) == writing_in(email)

  // An email that comes out with as many lines as it had is unchanged.
  claim result.has_repairs == (line_breaks(result.text) < line_breaks(email))
  claim result.has_repairs or result.text == email

  spec parts = plan_passages(split_lines(email), may_requote).0
  claim source(parts) == email
  claim may_requote or parts == split_passages(split_lines(email))

  // What becomes of a passage depends on its own lines alone, whatever is mended elsewhere.
  claim result.text == parts.flat_map(passage => mended_passage(passage))

  // Messages never run together: a passage keeps just its own writing, and the line break after it.
  claim every passage in parts { keeps_to_itself(passage) }

  // A passage of prose, or of one intact table, comes out byte for byte.
  claim every passage in parts {
    if passage.lines.all(line => shapes.is_plain_prose(line.text))
        or needs_no_repair(shapes.measure(passage.lines))
        or rules.is_barred_table(shapes.measure(passage.lines)) {
      mended_passage(passage) == source_of(passage.lines)
    }
  }

  // Every doubt becomes a note, with its lines' numbers in the whole input.
  claim every at, passage in parts {
    every doubt in plan_repairs(passage.lines).doubts {
      has_note(result.notes, parts[..at].sum(above => above.lines.size), doubt)
    }
  }

  // Only a joined stray changes level. It goes deeper, and one of those doubts lists it.
  claim every passage in parts {
    every at, line in passage.lines {
      if lines.lacks_marks(passage.lines, at)
          and rewrite.is_joined(plan_repairs(passage.lines).edits, at) {
        line.depth() < passage.lines[0].depth()
          and rules.lists_line(plan_repairs(passage.lines).doubts, at)
      }
    }
  }

  all_lines = split_lines(email)
  (passages, plans) = plan_passages(all_lines, may_requote)
  prove every at in 0..plans.size {
    notes.lines_above(plans, at) == passages[..at].sum(above => above.lines.size)
  }

  Mended {
    text: write_passages(passages, plans),
    has_repairs: not plans.all(plan => plan.keeps_all()),
    notes: write_notes(all_lines, plans, may_requote),
  }
}

fn plan_passages(all_lines: [Line], may_requote: Bool) -> (List<Passage>, List<Plan>) {
  proved require lines.have_line_breaks(all_lines)
  claim requote.are_planned(all_lines, result.0, result.1)
  claim may_requote or result.0 == split_passages(all_lines)
  claim may_requote or every passage in result.0 { passage.has_one_level() }

  if may_requote { return plan_with_strays(all_lines) }
  passages = split_passages(all_lines)
  plans = passages.map(passage => plan_repairs(passage.lines))
  (passages, plans)
}

// The claims on `plan_repairs` say which edits these can be.
spec fn mended_passage(passage: Passage) -> [u8] {
  rewrite.rewritten(passage.lines, plan_repairs(passage.lines).edits)
}

spec fn source(passages: [Passage]) -> [u8] {
  source_of(passages.flat_map(passage => passage.lines))
}

spec fn keeps_to_itself(passage: Passage) -> Bool {
  rewrite.has_writing_of(mended_passage(passage), passage, plan_repairs(passage.lines).edits)
    and (not passage.ends_line() or mended_passage(passage).ends_with("\n"))
    and (not plan_repairs(passage.lines).keeps_all()
      or mended_passage(passage) == source_of(passage.lines))
}

fn write_passages(passages: [Passage], plans: [Plan]) -> List<u8> {
  proved require every at in 0..passages.size - 1 { passages[at].ends_line() }
  proved require plans.size == passages.size
  proved require every plan in plans {
    plan.keeps_all() or plan.edits.any(change => change is :join(_))
  }

  proved require every at, passage in passages {
    plan_repairs(passage.lines) returns _ and plan_repairs(passage.lines).edits == plans[at].edits
  }

  spec has_no_strays = every passage in passages { passage.has_one_level() }
  claim bytes_of(writing_in(result)) == bytes_of(writing_in(source(passages)))
  claim if has_no_strays { writing_in(result) == writing_in(source(passages)) }
  claim if plans.all(plan => plan.keeps_all()) { result == source(passages) }
  claim plans.all(plan => plan.keeps_all()) or line_breaks(result) < line_breaks(source(passages))
  claim result == passages.flat_map(passage => mended_passage(passage))
  claim every passage in passages { keeps_to_itself(passage) }

  var output = List<u8>()
  for at, passage in passages {
    invariant bytes_of(writing_in(output)) == bytes_of(writing_in(source(passages[..at])))
    invariant if has_no_strays { writing_in(output) == writing_in(source(passages[..at])) }
    invariant at == passages.size or is_whole_lines(output)
    invariant at == passages.size or is_whole_lines(source(passages[..at]))
    invariant if plans.all(plan => plan.keeps_all()) { output == source(passages[..at]) }
    invariant line_breaks(output) + plans[..at].count(plan => not plan.keeps_all())
      <= line_breaks(source(passages[..at]))
    invariant output == passages[..at].flat_map(done => mended_passage(done))
    invariant every done in passages[..at] { keeps_to_itself(done) }

    text = rewrite.rewrite(passage, plans[at].edits)
    prove source(passages[..at + 1]) == source(passages[..at]) + source_of(passage.lines)
    proof writing.writing_of_lines(output, text)
    proof writing.writing_of_lines(source(passages[..at]), source_of(passage.lines))

    // The same holds with the levels left out, which takes a long search without these steps.
    proof writing.bytes_of_lines(output, text)
    proof writing.bytes_of_lines(source(passages[..at]), source_of(passage.lines))
    output.append(text)
  }

  output
}
