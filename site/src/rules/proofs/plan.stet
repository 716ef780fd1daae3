part of plan

pub proof fn members_agree(plan: Plan, id: Id, member: Id) {
  claim if plan.piece(id).has(member) { plan.piece(member) == plan.piece(id) }

  numbers = plan.glue.piece_numbers()
  if plan.piece(id).has(member) {
    filter_same(
      plan.outline.fragments(),
      other => numbers[other] == numbers[member],
      other => numbers[other] == numbers[id],
    )
  }
}

proof fn rows_follow_the_list(plan: Plan, id: Id) {
  claim plan.rows().count(row => plan.row_has(row, id)) == plan.outline.times_listed(id)

  outline.has_no_repeats(plan.outline)
  if plan.outline.times_listed(id) == 1 {
    each_fragment_has_one_row(plan, id)
  } else {
    prove not plan.outline.fragments().has(id)
  }
}

proof fn listed_in_pieces(used: Glue, marks: [Mark], first: Id, id: Id) {
  claim used.stuck_to(first, outline.fragments_in(marks))
      .map(member => Mark.fragment(member))
      .count(mark => mark == :fragment(id))
    == if used.holds(first, id) { marks.count(mark => mark == :fragment(id)) } else { 0 }
}

proof fn listed_in_rows(plan: Plan, rows: [Mark], id: Id) {
  claim rows.flat_map(row => plan.marks_in(row)).count(mark => mark == :fragment(id))
    == rows.count(row => plan.row_has(row, id))

  last = rows.last() else return
  outline.has_no_repeats(plan.outline)
  listed_in_rows(plan, rows[..rows.size - 1], id)
  if last is :fragment(first) { listed_in_pieces(plan.glue, plan.outline.marks, first, id) }
  prove plan.marks_in(last).count(mark => mark == :fragment(id)) == Int(plan.row_has(last, id))
}
