// What dry fitting showed: which fragments touch, and which can be trapped.
import json { Json }
import ./fragment { Id }

// Two fragments that share a break, with the earlier letter first.
pub data Contact { first: Id, second: Id } where first < second
pub Contact is Json

pub spec fn Contact.across_from(self, id: Id) -> Id? {
  if id == @first { some(@second) } else if id == @second { some(@first) } else { none }
}

// `piece` can't go in once `first` and `second` are joined, directly or through other fragments.
pub data Trap { piece: Id, first: Id, second: Id, remark: Text = "" }
  where first < second and piece != first and piece != second

pub Trap is Json

pub data Notes { contacts: List<Contact> = [], traps: List<Trap> = [] }
pub Notes is Json

// Returns none unless these are three different fragments.
pub fn trap_between(piece: Id, one: Id, other: Id, remark: Str = "") -> Trap? {
  if one == other or piece == one or piece == other { return none }
  Trap { piece, first: min(one, other), second: max(one, other), remark }
}

pub fn Trap.fragments(self) -> [Id; 3] { [@piece, @first, @second] }

pub fn Notes.touches(self, one: Id, other: Id) -> Bool {
  @contacts.any(contact => contact.first == min(one, other) and contact.second == max(one, other))
}

pub fn Notes.set_touching(edit self, one: Id, other: Id, is_touching: Bool) {
  claim @touches(one, other) == (is_touching and one != other)
  claim @traps == old @traps
  claim every contact: Contact {
    (contact.first, contact.second) == (min(one, other), max(one, other))
      or @contacts.has(contact) == (old @contacts).has(contact)
  }

  if one == other or @touches(one, other) == is_touching { return }
  contact = Contact { first: min(one, other), second: max(one, other) }
  if is_touching { @contacts.push(contact) } else { @contacts.retain(noted => noted != contact) }
}

pub fn Notes.has_trap(self, trap: Trap) -> Bool {
  @traps.any(noted => noted.fragments() == trap.fragments())
}

pub fn Notes.add_trap(edit self, trap: Trap) {
  if not @has_trap(trap) { @traps.push(trap) }
}

pub fn Notes.remove_trap(edit self, trap: Trap) { @traps.retain(noted => noted != trap) }

// Whether these are all of the `earlier` notes but those that name this fragment.
pub spec fn Notes.lack_only(self, earlier: Notes, id: Id) -> Bool {
  (every contact: Contact {
    @contacts.has(contact)
      == (earlier.contacts.has(contact) and id != contact.first and id != contact.second)
  })
    and every trap: Trap {
      @traps.has(trap)
        == (earlier.traps.has(trap) and id != trap.piece and id != trap.first and id != trap.second)
    }
}

// Drops every note that names this fragment.
pub fn Notes.forget(edit self, id: Id) {
  claim @lack_only(old self, id)

  @contacts.retain(contact => contact.first != id and contact.second != id)
  @traps.retain(trap => not trap.fragments().has(id))
}
