part of outline

spec fn depth(marks: [Mark], at: Int) -> Int {
  require 0 <= at <= marks.size
  decreases at
  claim result >= 0

  if opening(marks, at) == 0 { 0 } else { depth(marks, opening(marks, at) - 1) + 1 }
}

proof fn brackets_pair_up(marks: [Mark], tray: Size) {
  require is_well_nested(marks) and marks.find(:tray) == tray
  claim opening(marks, tray) == 0
  claim every at in 0..tray {
    if marks[at] is :end(_) { opening(marks, at) > 0 }
  }

  prove every at in 0..tray + 1 {
    is_well_nested.given(marks).after(at).open.size == depth(marks, at)
  }
}

pub proof fn has_no_repeats(listed: Outline) {
  claim every id: Id { listed.times_listed(id) <= 1 }

  prove Set.of(listed.marks).size == listed.marks.size
}
