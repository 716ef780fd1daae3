import ../rules/sample { femur }

test "a letter can't go off the bone or onto another" {
  fragments = femur().fragments
  expect free_spot(220, 150, 2, fragments) == Spot { x: 220, y: 150 }
  expect free_spot(220, 150, 3, fragments) is none
  expect free_spot(500, 20, 3, fragments) is none
  expect free_spot(-5, 4000, 3, fragments) is none
}

test "there's room for the whole alphabet" {
  var fragments = each(femur().fragments, Map<Id, Fragment>())
  for id in fragments.size..26 {
    spot = roomiest_spot(id, fragments)
    expect free_spot(spot.x, spot.y, id, fragments) == spot
    fragments[id] = Fragment { name: "Chip", spot }
  }
}
