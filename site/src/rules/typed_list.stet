// Reads the letters that are typed for a new subassembly, as in "d, f, e" or "F+G+E".
import ./bench { Bench }
import ./fragment { Id }

pub type Mistake =
  | not_a_letter(Char)
  | unknown(Id)
  | repeated(Id)
  // This fragment is glued to others, which weren't typed.
  | part_of_piece(typed: Id, missing: List<Id>)

fn id_of(typed: Char) -> Id? {
  match typed {
    'A'..='Z' => Int(typed) - 65
    'a'..='z' => Int(typed) - 97
    else => none
  }
}

// Returns the fragments in the order typed, or fails with the first mistake.
pub fn read_letters(text: Str, work: Bench) -> List<Id> {
  var ids = List<Id>()
  for typed in text.char_list() {
    if typed is ' ' | ',' | '+' { continue }
    id = id_of(typed) else fail Mistake.not_a_letter(typed)
    if not work.fragments.has(id) { fail Mistake.unknown(id) }
    if ids.has(id) { fail Mistake.repeated(id) }
    ids.push(id)
  }

  // A piece moves as one, so part of it would bring fragments that she didn't ask for.
  for id in ids {
    missing = work.plan.piece(id).filter(other => not ids.has(other))
    if not missing.is_empty() { fail Mistake.part_of_piece(id, missing) }
  }

  ids
}
