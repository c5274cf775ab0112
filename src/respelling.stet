// Spells the prefixes of a mended table's rows like its first row's.
import ./evidence { Evidence }
import ./lines { Line, is_stray }
import ./remarks { is_set_apart }
import ./rewrite { Edit, Spacing, is_joined }
import ./rows { Row, is_own }
import ./rules { ReadTable }

// Rows wouldn't line up behind a mix of ">>" and "> >". Plain text has nothing to line up.
pub fn even_out_prefixes(edit edits: [Edit], source: [Line], evidence: Evidence, reading: [Row]) {
  spec mended = ReadTable { evidence, reading }
  proved require every row in reading { rows.is_fair(evidence.passage, row) }
  proved require reading.any(row => row.is_joined() and is_own(evidence.found, row))
  claim every at in 0..edits.size { is_joined(edits, at) == is_joined(old edits, at) }
  claim every at, change in edits {
    change == (old edits)[at] or mended.may_respell(evidence.passage, at)
  }

  claim if rewrite.respells_no_stray(source, old edits) { rewrite.respells_no_stray(source, edits) }

  found = evidence.found
  top = found.members.first_where(at => not is_stray(source, at)) else return
  for row in reading {
    at = row.first
    if at < found.first or at > found.last or edits[at] is not :keep { continue }
    if is_set_apart(evidence.passage, found, at) or is_stray(source, at) { continue }
    needs_lining_up = found.is_member(at) or row.is_joined() or not row.pieces[0].is_plain_text()
    spacing =
      respacing(evidence.passage[at].has_spaced_prefix, evidence.passage[top].has_spaced_prefix)
    if needs_lining_up and (source[at].quote != source[top].quote or spacing is not :same) {
      edits[at] = :respell(top, spacing)
    }
  }
}

table respacing(has_space: Bool, needs_space: Bool) -> Spacing {
  false | true  => :add_space
  true  | false => :drop_space
  _     | _     => :same
}
