import ./manual { steps_of }
import ./notation { read_join, read_specimen }

// Each fragment touches the next, and J touches A too.
fn last_instruction(order: Str, glued: Int, dissolved: [Str]) -> Text {
  var work = read_specimen(order, "AB BC CD DE EF FG GH HI IJ AJ")
  for at in 0..glued { work.mark_glued(steps_of(work.plan)[at]) }
  for join in dissolved { work.dissolve(read_join(join)) }
  steps = steps_of(work.plan)
  instruction(work, steps, steps[steps.size - 1])
}

test last_instruction {
  // Eight fragments keep their letters.
  "ABCDEFGHI|", 0, []      => "Glue Chip (I) to A+B+C+D+E+F+G+H."
  "(ABCDEFGH)I|", 0, []    => "Glue Chip (I) to Group (A+B+C+D+E+F+G+H)."
  // Nine go by their subassembly, on either side.
  "(ABCDEFGHI)J|", 0, []   => "Glue Chip (J) to Group."
  "J(ABCDEFGHI)|", 0, []   => "Glue Group to Chip (J)."
  // Or else they go by their step, which may be glued, and needn't be the one before.
  "ABCDEFGHI(JK)|", 0, []  => "Glue Group (J+K) to the piece from step 8."
  "ABCDEFGHIJ|", 9, []     => "Glue Chip (J) to the piece from step 8."
  // Only J holds A on now, so no step makes that side.
  "ABCDEFGHIJ|", 9, ["AB"] => "Glue Chip (J) to A+B+C+D+E+F+G+H+I."
}
