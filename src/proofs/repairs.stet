// What follows for a whole passage, from what's known of each of its tables.
part of repairs

proof fn edits_need_joins(plan: Plan, passage: [Shape]) {
  require plan.edits.size == passage.size <= Size.max_items(), plan.is_sound(passage)
  claim plan.keeps_all() or plan.edits.any(change => change is :join(_))

  prove every each in plan.tables {
    every row in each.reading {
      if row.pieces.size > 1 {
        each.joins(row.first + 1) and is_joined(plan.edits, row.first + 1)
      }
    }
  }
}

proof fn spares_intact_tables(plan: Plan, passage: [Shape]) {
  require plan.edits.size == passage.size <= Size.max_items(), plan.is_sound(passage)
  claim every at in 0..passage.size {
    if rules.is_intact_row(passage, at) { not is_joined(plan.edits, at) }
  }

  claim if rules.is_intact_table(passage, 0, passage.size) {
    every at in 0..passage.size { not is_joined(plan.edits, at) }
  }
}

proof fn rows_are_aligned(passage: [Shape]) {
  claim if rules.is_intact_table(passage, 0, passage.size) {
    every at in 1..passage.size { rules.is_aligned_row(passage, at) }
  }
}

proof fn spares_remarks(plan: Plan, passage: [Shape]) {
  require plan.edits.size == passage.size <= Size.max_items(), plan.is_sound(passage)
  claim every each in plan.tables { each.stops_at_remark(passage) }
  claim every at in 0..passage.size {
    if rules.is_spared_remark(passage, plan.tables, at) {
      plan.edits[at] is :keep and not is_joined(plan.edits, at + 1)
    }
  }

  prove every each in plan.tables {
    each.stops_at_remark(passage) and joins_no_remark(each, passage)
  } by {
    table_spares_remarks(each, passage)
  }
}

spec fn joins_no_remark(read_table: ReadTable, passage: [Shape]) -> Bool {
  found = read_table.evidence.found
  every at, line in passage {
    if line.is_remark and (read_table.joins(at) or read_table.joins(at + 1)) {
      found.ends_in_sentences and found.first - 8 <= at <= found.last + 8
    }
  }
}

proof fn table_spares_remarks(read_table: ReadTable, passage: [Shape]) {
  require passage.size <= Size.max_items(), read_table.spares_the_rest(passage)
  claim read_table.stops_at_remark(passage) and joins_no_remark(read_table, passage)
}

proof fn spares_barred_rows(plan: Plan, passage: [Shape]) {
  require plan.edits.size == passage.size <= Size.max_items(), plan.is_sound(passage)
  claim every at, line in passage {
    if line.barring is :intact {
      plan.edits[at] is :keep and not is_joined(plan.edits, at + 1)
    }
  }
}

proof fn spares_left_strays(plan: Plan, source: [Line], passage: [Shape]) {
  require plan.edits.size == source.size <= Size.max_items()
  require follows_tables(plan.edits, plan.tables), plan.spares_strays(source, passage)
  claim rewrite.keeps_levels(source, plan.edits)
}
