// Points, boxes and SVG paths.

pub data Point { x: F64 = 0.0, y: F64 = 0.0 }
pub data Frame { left: F64, top: F64, width: F64, height: F64 }

pub fn point(x: Int, y: Int) -> Point { Point { x: F64(x), y: F64(y) } }

pub fn Point.plus(self, other: Point) -> Point { Point { x: @x + other.x, y: @y + other.y } }
pub fn Point.minus(self, other: Point) -> Point { Point { x: @x - other.x, y: @y - other.y } }
pub fn Point.times(self, factor: F64) -> Point { Point { x: @x * factor, y: @y * factor } }
pub fn Point.dot(self, other: Point) -> F64 { @x * other.x + @y * other.y }
pub fn Point.length(self) -> F64 { @dot(self).sqrt() }
pub fn Point.quarter_turn(self) -> Point { Point { x: -@y, y: @x } }

pub fn Point.toward(self, other: Point, share: F64) -> Point {
  @plus(other.minus(self).times(share))
}

// A vector that has no length is taken to point right.
pub fn Point.direction(self) -> Point {
  if @length() == 0.0 { Point { x: 1.0 } } else { @times(1.0 / @length()) }
}

pub fn middle_of(points: [Point]) -> Point {
  require points.size > 0

  Point { x: points.sum(at => at.x), y: points.sum(at => at.y) }.times(1.0 / F64(points.size))
}

// Each corner of a polygon, with the one after it.
pub fn edges_of<T: Copy + Owned>(corners: [T]) -> List<(T, T)> {
  List.filled_by(corners.size, at => (corners[at], corners[(at + 1) % corners.size]))
}

// Rounds a polygon by cutting off each of its corners.
pub fn rounded(corners: [Point]) -> List<Point> {
  edges_of(corners).flat_map(((from, to)) => [from.toward(to, 0.25), from.toward(to, 0.75)])
}

pub fn Point.is_inside(self, polygon: [Point]) -> Bool {
  crossings = edges_of(polygon).count(((from, to)) => {
    (from.y > @y) != (to.y > @y) and from.toward(to, (@y - from.y) / (to.y - from.y)).x > @x
  })

  crossings % 2 == 1
}

// A frame that's `shape` times as wide as it's high, and has a little room around the points.
pub fn frame_around(points: [Point], shape: F64) -> Frame {
  var low = points[0], high = points[0]
  for at in points {
    low = Point { x: min(low.x, at.x), y: min(low.y, at.y) }
    high = Point { x: max(high.x, at.x), y: max(high.y, at.y) }
  }

  width = max(high.x - low.x, (high.y - low.y) * shape) * 1.12
  height = width / shape
  middle = low.toward(high, 0.5)
  Frame { left: middle.x - width / 2.0, top: middle.y - height / 2.0, width, height }
}

pub fn path_through(points: [Point]) -> Text {
  "M" + points.map(at => "{at.x.to_fixed(1)} {at.y.to_fixed(1)}").join("L")
}
