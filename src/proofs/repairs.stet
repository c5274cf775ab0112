// What follows for a whole passage, from what's known of each of its tables.
part of repairs

proof fn edits_need_joins(plan: Plan, passage: [Shape]) {
  require plan.edits.size == passage.size <= Size.max_items(), plan.is_sound(passage)
  claim plan.keeps_all() or plan.edits.any(change => change is :join(_))

  prove every each in plan.tables {
    every row in each.reading {
      if row.pieces.size > 1 {
        each.joins(row.first + 1) and is_joined(plan.edits, row.first + 1)
      }
    }
  }
}

proof fn spares_intact_tables(plan: Plan, passage: [Shape]) {
  require plan.edits.size == passage.size <= Size.max_items(), plan.is_sound(passage)
  claim every at in 0..passage.size {
    if rules.is_intact_row(passage, at) { not is_joined(plan.edits, at) }
  }

  claim if rules.is_intact_table(passage, 0, passage.size) {
    every at in 0..passage.size { not is_joined(plan.edits, at) }
  }
}
