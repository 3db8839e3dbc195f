// Works out what's under the pointer.
import ./drawing { ShapeId }
import ./geometry { Bounds, Point }
import ./outline { Outline, mark_count }
import ./pose { Shape }
import ./tracing { Kind }

// How far from its ink a shape can be picked. A line has nothing else to be picked by.
const line_reach = 70.0
const edge_reach = 20.0

// Returns the shape on top at this point. But the selected shape wins over a larger one that hides
// it, or else a tail that's behind the body could never be dragged.
pub fn pick(shapes: [Shape], point: Point, selected: ShapeId?) -> ShapeId? {
  top = shapes.last_where(shape => is_at(shape, point)) else return none
  is_kept =
    shapes.any(shape => shape.id == selected and is_at(shape, point) and size(shape) <= size(top))
  if is_kept { selected } else { top.id }
}

fn size(shape: Shape) -> Int {
  bounds = Bounds.around(shape.points)
  bounds.width() + bounds.height()
}

fn is_at(shape: Shape, point: Point) -> Bool {
  match shape.kind {
    :line => is_near(shape.points, shape.kind, point, line_reach)
    :filled => encloses(shape.points, point) or is_near(shape.points, shape.kind, point, edge_reach)
  }
}

// Counts how often the outline winds round the point, as SVG does when it fills a shape.
fn encloses(points: [Point], point: Point) -> Bool {
  var windings = 0
  for i, corner in points {
    (from, to) = (corner.minus(point), points[(i + 1) % points.size].minus(point))
    turn = from.x * to.y - to.x * from.y
    if from.y <= 0 < to.y and turn > 0 { windings += 1 }
    if to.y <= 0 < from.y and turn < 0 { windings -= 1 }
  }

  windings != 0
}

fn is_near(points: [Point], kind: Kind, point: Point, reach: F64) -> Bool {
  for i in 0..tracing.span_count(points.size, kind) {
    next = tracing.neighbour(points, i + 1, kind)
    if point.distance_to_edge(points[i], next) <= reach { return true }
  }

  false
}

// The selected shape's outline shows through whatever covers it, and can be dragged from this far.
const grip_reach = 50.0

pub fn can_grip(outline: Outline, kind: Kind, point: Point) -> Bool {
  for mark in 0..tracing.span_count(mark_count, kind) {
    if is_near(tracing.span_of(outline, mark, kind), :line, point, grip_reach) { return true }
  }

  false
}

pub table Corner | is_left: Bool | is_top: Bool {
  top_left       | true          | true
  top_right      | false         | true
  bottom_left    | true          | false
  bottom_right   | false         | false
}

// The handles stand off from a shape, so that they don't bury a small one.
const handle_gap = 60
const handle_reach = 110.0

pub fn handle_at(bounds: Bounds, corner: Corner) -> Point {
  Point {
    x: if corner.is_left { bounds.left - handle_gap } else { bounds.right + handle_gap },
    y: if corner.is_top { bounds.top - handle_gap } else { bounds.bottom + handle_gap },
  }
}

pub fn pick_handle(bounds: Bounds, point: Point) -> Corner? {
  if bounds.has(point) { return none }
  nearest =
    try Corner.all.min_by(corner => handle_at(bounds, corner).distance_to(point).ordered_bits())
  if handle_at(bounds, nearest).distance_to(point) <= handle_reach { nearest } else { none }
}
