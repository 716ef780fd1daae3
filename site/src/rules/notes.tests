test "a contact is noted once, whichever way round it's given" {
  var notes = Notes {}
  notes.set_touching(2, 1, true)
  notes.set_touching(1, 2, true)
  notes.set_touching(1, 1, true)
  expect notes.contacts == [Contact { first: 1, second: 2 }]
  notes.set_touching(2, 1, false)
  expect notes.contacts.is_empty()
}

test "a trap needs three different fragments" {
  expect trap_between(0, 2, 1) == Trap { piece: 0, first: 1, second: 2 }
  expect trap_between(0, 1, 1) is none
  expect trap_between(0, 0, 1) is none
  expect trap_between(0, 1, 0) is none
}

test "a trap is noted once, whatever its remark" {
  var notes = Notes {}
  notes.add_trap(Trap { piece: 0, first: 1, second: 2, remark: "Tapers" })
  notes.add_trap(Trap { piece: 0, first: 1, second: 2 })
  expect notes.traps.map(trap => trap.remark) == ["Tapers"]
}

test "forgetting a fragment leaves the notes on the others" {
  (contact, trap) = (Contact { first: 0, second: 2 }, Trap { piece: 0, first: 2, second: 3 })
  var notes = Notes {
    contacts: [Contact { first: 0, second: 1 }, contact, Contact { first: 1, second: 2 }],
    traps: [Trap { piece: 1, first: 0, second: 2 }, trap, Trap { piece: 0, first: 1, second: 2 }],
  }

  notes.forget(1)
  expect notes == Notes { contacts: [contact], traps: [trap] }
}
