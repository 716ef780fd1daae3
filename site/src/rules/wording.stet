// The sentences of the manual.
import ./advice { Advice }
import ./bench { Bench }
import ./fragment { Id, are_the_same, letter, letters }
import ./glue { Bond }
import ./manual { Step }
import ./notes { Contact, Trap }
import ./outline { Mark, fragments_in, span_in }
import ./typed_list { Mistake }
import ./warnings { Problem }

const most_letters = 8

pub fn fragment_name(work: Bench, id: Id) -> Text { "{work.fragments[id].name} ({letter(id)})" }

// As in "A, B and C".
pub fn in_words(items: [Text]) -> Text {
  if items.size < 2 { return items.join("") }
  "{items[..items.size - 1].join(", ")} and {items[items.size - 1]}"
}

// Each subassembly's name, and the fragments of the rows that are in it. Outer ones come first.
fn subassemblies(work: Bench) -> List<(Text, List<Id>)> {
  seen = work.plan.as_seen()
  work.plan.outline.groups()
    .map(group => (work.plan.outline.name_of(group), fragments_in(span_in(seen, group))))
}

// Joined fragments go by the name of their subassembly, if they make up a whole one. If they have
// too many letters to read, the step that makes them will do instead.
fn side_name(work: Bench, steps: [Step], ids: [Id]) -> Text {
  if ids is [only] { return fragment_name(work, only) }
  is_large = ids.size > most_letters
  for (name, contents) in subassemblies(work) {
    if are_the_same(contents, ids) {
      return if is_large { name } else { "{name} ({letters(ids)})" }
    }
  }

  if is_large and steps.find_where(step => are_the_same(step.fragments(), ids)) is some(at) {
    return "the piece from step {at + 1}"
  }

  letters(ids)
}

// Names the innermost subassembly that a step belongs to.
pub fn section(work: Bench, step: Step) -> Text {
  for (name, contents) in reverse subassemblies(work) {
    if step.fragments().all(id => contents.has(id)) { return name }
  }

  is_loose = step.fragments().all(id => work.plan.outline.loose_fragments().has(id))
  if is_loose { "Loose tray" } else { "Whole bone" }
}

pub fn instruction(work: Bench, steps: [Step], step: Step) -> Text {
  "Glue {side_name(work, steps, step.added)} to {side_name(work, steps, step.base)}."
}

pub fn break_names(breaks: [Bond]) -> Text {
  breaks.map(bond => "{letter(bond.base)}–{letter(bond.added)}").join(", ")
}

pub fn contact_name(contact: Contact) -> Text { "{letter(contact.first)}–{letter(contact.second)}" }

// Finishes a sentence that begins with a step, as in "Step 3 shuts out…".
pub fn complaint(work: Bench, step: Step, problem: Problem) -> Text {
  match problem {
    :lockout(trap) if step.join is none => "shuts out {fragment_name(work, trap.piece)}"
    :lockout(trap) => "has shut out {fragment_name(work, trap.piece)}"
    :no_shared_break => "joins pieces with no shared break"
  }
}

pub fn trap_rule(trap: Trap) -> Text {
  pair = "{letter(trap.first)} and {letter(trap.second)}"
  "{letter(trap.piece)} can't go in once {pair} are joined."
}

pub fn explanation(step: Step, problem: Problem) -> Text {
  match problem {
    :lockout(trap) => "{trap_rule(trap)} {trap.remark}".trim()
    :no_shared_break =>
      "No fitting note says that {letters(step.added)} touches {letters(step.base)}."
  }
}

pub fn row_name(work: Bench, row: Mark) -> Text {
  match row {
    :fragment(id) if work.plan.glue.is_on(id) => letters(work.plan.piece(id))
    :fragment(id) => fragment_name(work, id)
    :start(group) | :end(group) => work.plan.outline.name_of(group)
    :tray => "Loose tray"
  }
}

pub fn suggestion(work: Bench, move: Advice) -> Text {
  place = match move.before {
    :fragment(_) | :start(_) => "just above {row_name(work, move.before)}"
    :end(_) => "to the bottom of {row_name(work, move.before)}"
    :tray => "to the bottom of the outline"
  }

  "Move {row_name(work, move.row)} {place}."
}

fn loose_rows(work: Bench) -> List<Mark> {
  loose = work.plan.outline.loose_fragments()
  work.plan.rows().filter(row => row is :fragment(id) and loose.has(id))
}

fn subassembly_rows(work: Bench) -> List<Mark> { work.plan.rows().filter(row => row is :start(_)) }

// There's no sentence if there are no rows to name.
fn sentence(start: Str, work: Bench, rows: [Mark], end: Str = ".") -> List<Text> {
  if rows.is_empty() {
    []
  } else {
    ["{start} {in_words(rows.map(row => row_name(work, row)))}{end}"]
  }
}

pub fn left_on_tray(work: Bench) -> List<Text> {
  sentence("It leaves", work, loose_rows(work), end: " on the tray, with no contact to the rest.")
}

// All that a proposed order would do, apart from moving rows.
pub fn changes(work: Bench, proposed: Bench) -> List<Text> {
  (before, after) = (subassembly_rows(work), subassembly_rows(proposed))
  staying = loose_rows(proposed)
  taken = loose_rows(work).filter(row => not staying.has(row))
  sentence("It takes", work, taken, end: " from the tray.")
    + left_on_tray(proposed)
    + sentence("It keeps", work, before.filter(row => after.has(row)))
    + sentence("It breaks up", work, before.filter(row => not after.has(row)))
    + sentence("It adds", proposed, after.filter(row => not before.has(row)))
}

// Why a list of letters was refused.
pub fn refusal(mistake: Mistake) -> Text {
  match mistake {
    :not_a_letter(typed) => "{quoted(typed)} isn't a letter from A to Z."
    :unknown(id) => "No fragment has the letter {letter(id)}."
    :repeated(id) => "{letter(id)} is typed twice."
    :part_of_piece(id, missing) => {
      others = in_words(missing.sorted().map(letter))
      "{letter(id)} is glued to {others}. Type the whole piece, or dissolve the join first."
    }
  }
}

// An unusual character gets its code too, since it may be invisible or look just like a letter.
fn quoted(typed: Char) -> Text {
  if typed is '!'..='~' { "“{typed}”" } else { "“{typed}” (U+{Int(typed).hex(4).upper_ascii()})" }
}
