// Where lines are joined with no space, two words become one. That's a guess unless a cut shows.
import ./doubts { Doubt }
import ./rewrite { Edit, Gap, end_of_row }
import ./rules { names_join }
import ./shapes { Shape }

// Leaves out the rows that are already named in `earlier`.
pub fn doubts_about_seams(
  passage: [Shape],
  edits: [Edit],
  in_shown_cuts: Set<Int>,
  earlier: [Doubt],
) -> List<Doubt> {
  require passage.size == edits.size
  claim every doubt in result { doubt.reason is :maybe_mid_word }
  claim every at in 0..passage.size {
    if rules.runs_words_together(passage, edits, at) and not in_shown_cuts.has(at) {
      names_join(result, at) or names_join(earlier, at)
    }
  }

  about_rows = earlier.filter(doubt => doubt.reason.subject is :joined_row)
  named = Set.of(about_rows.map(doubt => (doubt.first, doubt.end)))
  var found = List<Doubt>(), first = 0
  while first < edits.size {
    end = end_of_row(edits, first)
    is_guess = any at in first + 1..end {
      runs_words_together(passage, edits, at) and not in_shown_cuts.has(at)
    }

    if is_guess and not named.has((first, end)) {
      found.push(Doubt { first, end, reason: :maybe_mid_word })
    }

    first = end
  }

  found
}

fn runs_words_together(passage: [Shape], edits: [Edit], at: Int) -> Bool {
  claim result == rules.runs_words_together(passage, edits, at)

  above = passage[at - 1]
  edits[at] == :join(Gap {})
    and not above.is_rule
    and above.words.last()?.kind != :bar
    and passage[at].words.first()?.kind != :bar
}
