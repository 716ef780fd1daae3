// How a fragment is drawn, in any of the page's pictures.
import ../drawing/geometry { Point, frame_around }
import ../rules/fragment { Id, letter }
import ../workshop

pub view Shard(id: Id, scale: F64 = 1.0, ...g) {
  shape = workshop.drawing.shapes.get(id) else return
  <g class="shard" data-letter={letter(id)} ...>
    <path d={shape.path}/>
    <InkedLetter id={id} at={shape.center} scale={scale}/>
  </g>
}

// Preparators ink a fragment's letter on a dab of white paint.
pub view InkedLetter(id: Id, at: Point, scale: F64) {
  <g class="inked" transform="translate({at.x} {at.y}) scale({scale})">
    <circle r="9"/>
    <text y="4">{letter(id)}</text>
  </g>
}

pub view Thumbnail(ids: [Id]) {
  live shapes = ids.filter_map(id => workshop.drawing.shapes.get(id))

  if @shapes.is_empty() { return }

  frame = frame_around(@shapes.flat_map(shape => shape.border), 1.5)

  <svg
    class="thumbnail shard"
    viewBox="{frame.left} {frame.top} {frame.width} {frame.height}"
    aria-hidden="true"
  >
    for at, shape in @shapes key at { <path d={shape.path}/> }
  </svg>
}
