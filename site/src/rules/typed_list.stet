// Reads the letters that are typed for a new subassembly, as in "d, f, e" or "F+G+E".
import ./bench { Bench }
import ./fragment { Id }

pub type Mistake =
  | not_a_letter(Char)
  | unknown(Id)
  | repeated(Id)
  // This fragment is glued to others, which weren't typed.
  | part_of_piece(typed: Id, missing: List<Id>)

fn id_of(typed: Char) -> Id? {
  claim every id: Id {
    (result == id) == (Int(typed.upper_ascii()) == Int('A') + id)
  }

  match typed {
    'A'..='Z' => Int(typed) - 65
    'a'..='z' => Int(typed) - 97
    else => none
  }
}

// What's wrong with the character at this place, if anything is.
spec fn mistake_at(chars: [Char], at: Int, work: Bench) -> Mistake? {
  require 0 <= at < chars.size

  if chars[at] == ' ' or chars[at] == ',' or chars[at] == '+' { return none }
  id = id_of(chars[at]) else return :not_a_letter(chars[at])
  if not work.fragments.has(id) { return :unknown(id) }
  if any earlier in 0..at { id_of(chars[earlier]) == id } { :repeated(id) } else { none }
}

spec fn is_clear(chars: [Char], to: Int, work: Bench) -> Bool {
  require 0 <= to <= chars.size

  every at in 0..to { mistake_at(chars, at, work) is none }
}

// Returns the fragments in the order typed, or fails with the first mistake.
pub fn read_letters(text: Str, work: Bench) -> List<Id> {
  spec chars = text.char_list()
  spec named = chars.filter_map(id_of)
  claim succeeds == (is_clear(chars, chars.size, work) and work.plan.are_whole_pieces(named))
  claim if succeeds { result == named }
  claim if succeeds {
    every id in result { work.fragments.has(id) and result.count_of(id) == 1 }
  }

  claim every at in 0..chars.size {
    if is_clear(chars, at, work) and mistake_at(chars, at, work) is some(first) {
      fails found and found == first
    }
  }

  var ids = List<Id>()
  for at, typed in text.char_list() {
    invariant ids == chars[..at].filter_map(id_of) and is_clear(chars, at, work)

    if typed is ' ' | ',' | '+' { continue }
    id = id_of(typed) else fail Mistake.not_a_letter(typed)
    if not work.fragments.has(id) { fail Mistake.unknown(id) }
    if ids.has(id) { fail Mistake.repeated(id) }
    ids.push(id)
  }

  // A piece moves as one, so part of it would bring fragments that she didn't ask for.
  for at, id in ids {
    invariant every done in ids[..at] { work.plan.piece(done).all(other => ids.has(other)) }

    missing = work.plan.piece(id).filter(other => not ids.has(other))
    if not missing.is_empty() { fail Mistake.part_of_piece(id, missing) }
  }

  ids
}
