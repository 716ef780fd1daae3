import ../rules/sample { femur }

fn area(polygon: [Point]) -> F64 {
  edges_of(polygon).sum(((from, to)) => from.x * to.y - to.x * from.y) / 2.0
}

test "the sample's fragments fill the bone, and each has its letter inside it" {
  shapes = Sketch(femur().fragments).shapes.values()
  expect (shapes.sum(shape => area(shape.border)) - area(silhouette)).abs() < 0.01
  expect shapes.all(shape => shape.center.is_inside(shape.border))
}

test "the sample is drawn with just the breaks that its notes have" {
  sample = femur()
  for id, shape in Sketch(sample.fragments).shapes {
    noted = sample.ids().filter(other => sample.notes.touches(id, other))
    expect shape.cracks.map(crack => crack.neighbor).sorted() == noted
  }
}
