// Tests write an outline as "A(BC)D|EF", and several fragments as "ABC".
import ../drawing/spots { roomiest_spot }
import ./bench { Bench }
import ./fragment { Fragment, Id, letter }
import ./glue { Bond, Glue, Join }
import ./manual { Step }
import ./notes { Contact, Notes, Trap }
import ./outline { GroupId, Mark, Outline }
import ./plan { Plan }

pub fn ids(text: Str) -> List<Id> { text.bytes.filter_map(byte => Id.of(Int(byte) - 65)) }

pub fn mark(text: Str) -> Mark { :fragment(ids(text)[0]) }

// Subassemblies are numbered from 1, in the order that they open.
pub fn read_outline(text: Str) -> Outline {
  var built = Outline(), open = List<GroupId>()
  built.set_fragments(ids(text))
  for byte in text.cut('|').0.bytes {
    bottom = if open.last() is some(group) { Mark.end(group) } else { Mark.tray }
    match byte {
      '(' => {
        group = built.add_group("Group")
        built.move(built.span(group), bottom)
        open.push(group)
      }
      ')' => _ = open.pop()
      else => built.move([:fragment(Int(byte) - 65)], bottom)
    }
  }

  built
}

pub fn written(marks: [Mark]) -> Text { marks.map(symbol).join("") }

fn symbol(of: Mark) -> Text {
  match of {
    :fragment(id) => letter(id)
    :start(_) => "("
    :end(_) => ")"
    :tray => "|"
  }
}

pub fn spelled(fragments: [Id]) -> Text { fragments.map(letter).join("") }

// Each join is written as its bonds, so "AC BC" glues C to both A and B.
pub fn read_join(text: Str) -> Join {
  Join { bonds: ids(text).chunks(2).map(pair => Bond { base: pair[0], added: pair[1] }) }
}

pub fn read_plan(text: Str, joins: [Str] = []) -> Plan {
  Plan { outline: read_outline(text), glue: Glue { joins: joins.map(join => read_join(join)) } }
}

// Writes steps as in "A=B AB+C", where "=" is a join that has been glued.
pub fn written_steps(steps: [Step]) -> Text {
  steps
    .map(step => {
      sign = if step.join is none { "+" } else { "=" }
      "{spelled(step.base)}{sign}{spelled(step.added)}"
    })
    .join(" ")
}

// Contacts are pairs, as in "AB BC". In a trap such as "BAC", the trapped piece comes first.
pub fn read_notes(contacts: Str, traps: Str = "") -> Notes {
  Notes {
    contacts: ids(contacts).chunks(2).map(pair => Contact { first: pair[0], second: pair[1] }),
    traps: ids(traps)
      .chunks(3)
      .map(trio => Trap { piece: trio[0], first: trio[1], second: trio[2] }),
  }
}

pub fn add_chip(edit work: Bench, id: Id) {
  work.set_fragment(id, Fragment { name: "Chip", spot: roomiest_spot(id, work.fragments) })
}

pub fn read_specimen(text: Str, contacts: Str, traps: Str = "") -> Bench {
  var work = Bench("Specimen"), open: List<Mark> = [:tray]
  for id in ids(text) { add_chip(edit work, id) }
  for row in read_outline(text).marks {
    bottom = open[open.size - 1]
    match row {
      :fragment(_) => work.rearrange(:move(row, bottom))
      :start(group) => {
        work.rearrange(:gather("Group", []))
        work.rearrange(:move(row, bottom))
        open.push(:end(group))
      }
      :end(_) => _ = open.pop()
      :tray => break
    }
  }

  notes = read_notes(contacts, traps: traps)
  for contact in notes.contacts { work.add_contact(contact.first, contact.second) }
  for trap in notes.traps { work.add_trap(trap) }
  work
}
