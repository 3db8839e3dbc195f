// How a shape is put on paper, as SVG path data.
import ./geometry { Bounds, Point, sheet_height, sheet_reach }
import ./tracing { Kind }

pub const view_box = "{-sheet_reach} 0 {2 * sheet_reach} {sheet_height}"
pub const edge_width = 27
pub const line_width = 38

// A smooth path that goes through every one of the points.
pub fn path(points: [Point], kind: Kind) -> Text {
  first = points.first() else return ""
  leaving = tracing.handle(points, 0, 1, kind)
  var data = "M{first.x},{first.y} C{leaving.x},{leaving.y}"
  last = if kind == :filled { points.size } else { points.size - 1 }
  for i in 1..=last {
    (arriving, point) = (tracing.handle(points, i, -1, kind), tracing.neighbour(points, i, kind))
    data.add("{if i == 1 { " " } else { " S" }}{arriving.x},{arriving.y} {point.x},{point.y}")
  }

  if kind == :filled { data.add(" Z") }
  data
}

// How wide the band of hatching is along the side of a shape that's away from the light.
pub fn shade_width(points: [Point]) -> Int {
  bounds = Bounds.around(points)
  min(bounds.width(), bounds.height()) / 11
}

// A shape's edge is stroked a second time, this far off, so that it swells and thins like a
// brush's.
pub fn swell(shade_width: Int) -> Point {
  Point { x: min(shade_width / 4, 14), y: min(shade_width / 3, 18) }
}

test "a path goes through its points, and only a filled one is closed" {
  points = [Point { x: 0, y: 0 }, Point { x: 60, y: 0 }, Point { x: 60, y: 60 }]
  expect path(points, :line) == "M0,0 C10,0 50,-10 60,0 S60,50 60,60"
  expect path(points, :filled) == "M0,0 C0,-10 50,-10 60,0 S70,60 60,60 S0,10 0,0 Z"
}
