// How a shape is put on paper, as SVG path data.
import ./geometry { Bounds, Point, sheet_height, sheet_reach }
import ./outline { Outline }
import ./pose { Shape }
import ./tracing { Kind }

pub const view_box = "{-sheet_reach} 0 {2 * sheet_reach} {sheet_height}"
pub const edge_width = 27
pub const line_width = 38

// Between the drawn angles, a part can swing out past the sheet. This is the sheet's view box,
// widened if it has to be to hold these shapes and their ink. A wobble can take them over the top
// or the bottom too.
pub fn view_box_around(shapes: [Shape], is_wobbly: Bool) -> Text {
  var reach = sheet_reach, margin = 0
  for shape in shapes {
    for point in shape.points {
      reach = max(reach, point.x.abs() + line_width)
      if is_wobbly {
        margin = max(margin, max(-point.y, point.y - sheet_height) + line_width)
      }
    }
  }

  "{-reach} {-margin} {2 * reach} {sheet_height + 2 * margin}"
}

// A path that goes through every one of the points.
pub fn path(points: [Point], kind: Kind, is_smooth: Bool) -> Text {
  if points.is_empty() { return "" }
  data = if is_smooth { curve(points, kind) } else { edges(points) }
  if kind == :filled { data + " Z" } else { data }
}

pub fn outline_path(outline: Outline, kind: Kind) -> Text {
  path(outline.points, kind, outline.is_smooth())
}

fn edges(points: [Point]) -> Text {
  var data = "M{points[0].x},{points[0].y}"
  for point in points[1..] { data.add(" L{point.x},{point.y}") }
  data
}

fn curve(points: [Point], kind: Kind) -> Text {
  first = points[0]
  leaving = tracing.handle(points, 0, 1, kind)
  var data = "M{first.x},{first.y} C{leaving.x},{leaving.y}"
  for i in 1..=tracing.span_count(points.size, kind) {
    (arriving, point) = (tracing.handle(points, i, -1, kind), tracing.neighbour(points, i, kind))
    data.add("{if i == 1 { " " } else { " S" }}{arriving.x},{arriving.y} {point.x},{point.y}")
  }

  data
}

// How wide the band of hatching is along the side of a shape that's away from the light.
pub fn shade_width(points: [Point]) -> Int {
  bounds = Bounds.around(points)
  min(bounds.width(), bounds.height()) / 11
}

// A shape's edge is stroked a second time, this far off, so that it swells and thins like a
// brush's.
pub fn swell(shade_width: Int) -> Point {
  Point { x: min(shade_width / 4, 14), y: min(shade_width / 3, 18) }
}

test "a path goes through its points, and only a filled one is closed" {
  points = [Point { x: 0, y: 0 }, Point { x: 60, y: 0 }, Point { x: 60, y: 60 }]
  expect path(points, :line, true) == "M0,0 C10,0 50,-10 60,0 S60,50 60,60"
  expect path(points, :filled, true) == "M0,0 C0,-10 50,-10 60,0 S70,60 60,60 S0,10 0,0 Z"
  expect path(points, :line, false) == "M0,0 L60,0 L60,60"
  expect path(points, :filled, false) == "M0,0 L60,0 L60,60 Z"
}
