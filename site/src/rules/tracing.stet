// Turns what a hand does into outlines.
import json { Json }
import math { tau }
import ./geometry { Bounds, Point, rounded_point }
import ./outline { Outline, mark_count }
import ./route { Route }

// A filled shape is closed, and a line of ink has two ends.
pub type Kind = filled | line
pub Kind is Json

// Spaces an outline's points evenly along the pen's path.
pub fn trace(path: [Point], kind: Kind) -> Outline {
  require path.size > 0

  points = path.map(point => point.nearest_on_sheet())
  route = Route(if kind == :filled { points + [points[0]] } else { points })
  spacing = route.length() / F64(span_count(mark_count, kind))
  Outline.pressed_onto_sheet(List.filled_by(mark_count, i => route.point_at(F64(i) * spacing)))
}

// How many spans it takes to join this many points.
pub fn span_count(points: Int, kind: Kind) -> Int {
  if kind == :filled { points } else { points - 1 }
}

pub fn oval(bounds: Bounds) -> Outline {
  Outline.pressed_onto_sheet(List.filled_by(mark_count, i => {
    turn = tau * F64(i) / F64(mark_count)
    bounds.centre().plus(
      rounded_point(
        F64(bounds.width()) / 2.0 * turn.sin(),
        -F64(bounds.height()) / 2.0 * turn.cos(),
      )
    )
  }))
}

// A smooth curve through these points (a Catmull-Rom spline).
pub fn curve_through(knots: [Point], kind: Kind) -> Outline {
  require knots.size > 1

  var path: List<Point> = [knots[0]]
  for span in 0..span_count(knots.size, kind) { path.extend(along_curve(knots, span, kind, 12)) }
  trace(path, kind)
}

// The ink from this mark to the next, as straight edges. They're within a few units of a curve.
pub fn span_of(outline: Outline, mark: Int, kind: Kind) -> List<Point> {
  points = outline.points
  if outline.marks is some(places) {
    is_last = mark == span_count(mark_count, kind) - 1
    end = if is_last { span_count(points.size, kind) } else { places[mark + 1] }
    return points[places[mark]..end] + [neighbour(points, end, kind)]
  }

  // A straight span has its handles a third of the way along. The farther off, the more edges.
  (from, to) = (points[mark], neighbour(points, mark + 1, kind))
  bend = max(
    handle(points, mark, 1, kind).distance_to(from.toward(to, 1.0 / 3.0)),
    handle(points, mark + 1, -1, kind).distance_to(to.toward(from, 1.0 / 3.0)),
  )

  [from] + along_curve(points, mark, kind, 1 + bend.sqrt().to_int_clamped())
}

// Where each of some steps ends, on the smooth curve from one knot to the next.
fn along_curve(knots: [Point], span: Int, kind: Kind, steps: Int) -> List<Point> {
  (from, to) = (knots[span], neighbour(knots, span + 1, kind))
  (leaving, arriving) = (handle(knots, span, 1, kind), handle(knots, span + 1, -1, kind))
  List.filled_by(steps, step => {
    t = F64(step + 1) / F64(steps)
    middle = leaving.toward(arriving, t)
    early = from.toward(leaving, t).toward(middle, t)
    early.toward(middle.toward(arriving.toward(to, t), t), t)
  })
}

// The Bézier control point that's after a point of a smooth curve, or before it if `way` is -1.
pub fn handle(points: [Point], index: Int, way: Int, kind: Kind) -> Point {
  tangent = neighbour(points, index + way, kind).minus(neighbour(points, index - way, kind))
  neighbour(points, index, kind).plus(Point { x: tangent.x / 6, y: tangent.y / 6 })
}

// An index goes round a filled shape, and stops at the ends of a line.
pub fn neighbour(points: [Point], index: Int, kind: Kind) -> Point {
  match kind {
    :filled => points[index.floor_mod(points.size)]
    :line => points[index.clamp(0, points.size - 1)]
  }
}
