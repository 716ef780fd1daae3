part of plan

pub proof fn members_agree(plan: Plan, id: Id, member: Id) {
  claim if plan.piece(id).has(member) { plan.piece(member) == plan.piece(id) }

  numbers = plan.glue.piece_numbers()
  if plan.piece(id).has(member) {
    filter_same(
      plan.outline.fragments(),
      other => numbers[other] == numbers[member],
      other => numbers[other] == numbers[id],
    )
  }
}

pub proof fn held_only_if_listed(plan: Plan, one: Id, other: Id) {
  require plan.is_valid() and one != other and plan.glue.holds(one, other)
  claim plan.outline.times_listed(one) > 0 and plan.outline.times_listed(other) > 0

  if plan.outline.times_listed(one) == 0 { glue.apart_unless_glued(plan.glue, [one]) }
  if plan.outline.times_listed(other) == 0 { glue.apart_unless_glued(plan.glue, [other]) }
}

proof fn rows_follow_the_list(plan: Plan, id: Id) {
  claim plan.rows().count(row => plan.row_has(row, id)) == plan.outline.times_listed(id)

  outline.has_no_repeats(plan.outline)
  if plan.outline.times_listed(id) == 1 {
    each_fragment_has_one_row(plan, id)
  } else {
    prove not plan.outline.fragments().has(id)
  }
}

proof fn listed_in_rows(plan: Plan, rows: [Mark], id: Id) {
  claim rows.flat_map(row => plan.marks_in(row)).count(mark => mark == :fragment(id))
    == rows.count(row => plan.row_has(row, id))

  last = rows.last() else return
  outline.has_no_repeats(plan.outline)
  listed_in_rows(plan, rows[..rows.size - 1], id)
  prove plan.marks_in(last).count(mark => mark == :fragment(id)) == Int(plan.row_has(last, id))
}

// A mark that's hidden is in the row of its piece's first fragment.
proof fn some_row_has(plan: Plan, mark: Mark) {
  require plan.outline.marks.has(mark)
  claim any row in plan.rows() { plan.marks_in(row).has(mark) }

  if plan.is_shown(mark) {
    prove plan.rows().has(mark) and plan.marks_in(mark).has(mark)
    return
  }

  if mark is :fragment(id) { hidden_in_piece(plan, mark, id) }
  if mark is :start(group) | :end(group) {
    hidden_in_piece(plan, mark, plan.outline.contents(group)[0])
  }
}

proof fn hidden_in_piece(plan: Plan, mark: Mark, member: Id) {
  require plan.outline.marks.has(mark) and plan.is_inside(mark, plan.piece(member))
  claim any row in plan.rows() { plan.marks_in(row).has(mark) }

  first = plan.piece(member)[0]
  members_agree(plan, member, first)
  prove plan.rows().has(:fragment(first)) and plan.marks_in(:fragment(first)).has(mark)
}

proof fn rows_show_themselves(plan: Plan, rows: [Mark]) {
  require every row in rows { plan.outline.marks.has(row) and plan.is_shown(row) }
  claim rows.flat_map(row => plan.marks_in(row)).filter(mark => plan.is_shown(mark)) == rows

  last = rows.last() else return
  rows_show_themselves(plan, rows[..rows.size - 1])
  row_shows_itself(plan, last)
}

proof fn row_shows_itself(plan: Plan, row: Mark) {
  require plan.outline.marks.has(row) and plan.is_shown(row)
  claim plan.marks_in(row).filter(mark => plan.is_shown(mark)) == [row]

  :fragment(id) = row else return
  outline.has_no_repeats(plan.outline)
  prove every mark in plan.marks_in(row) { plan.is_shown(mark) == (mark == row) } by {
    if mark is :fragment(member) { members_agree(plan, id, member) }
    if mark is :start(group) | :end(group) {
      members_agree(plan, id, plan.outline.contents(group)[0])
    }
  }

  prove plan.outline.times_listed(id) == 1 and plan.row_has(row, id)
  prove plan.marks_in(row).count(mark => mark == :fragment(id)) == 1
}

proof fn moves_alone(plan: Plan, id: Id) {
  require plan.piece(id) == [id]
  claim plan.marks_in(:fragment(id)) == [Mark.fragment(id)]

  outline.has_no_repeats(plan.outline)
  prove plan.piece(id).has(id)
  prove every mark in plan.marks_in(:fragment(id)) { mark == :fragment(id) }
  prove plan.marks_in(:fragment(id)).count(mark => mark == :fragment(id)) == 1
}
