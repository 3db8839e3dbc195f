// Turns what a hand does into outlines.
import json { Json }
import math { tau }
import ./geometry { Bounds, Point, rounded_point }
import ./outline { Outline, point_count }

// A filled shape is closed, and a line of ink has two ends.
pub type Kind = filled | line
pub Kind is Json

// Spaces an outline's points evenly along the pen's path.
pub fn trace(path: [Point], kind: Kind) -> Outline {
  require path.size > 0

  var route = path.map(point => point.nearest_on_sheet())
  if kind == :filled { route.push(route[0]) }
  distances = distances_along(route)
  gaps = if kind == :filled { point_count } else { point_count - 1 }
  spacing = distances[route.size - 1] / F64(gaps)
  Outline.pressed_onto_sheet(List.filled_by(point_count, i => {
    point_at(route, distances, F64(i) * spacing)
  }))
}

fn distances_along(route: [Point]) -> List<F64> {
  var distances: List<F64> = [0.0]
  for i in 1..route.size {
    distances.push(distances[i - 1] + route[i - 1].distance_to(route[i]))
  }

  distances
}

fn point_at(route: [Point], distances: [F64], distance: F64) -> Point {
  next = distances.partition_point(passed => passed <= distance)
  if next == route.size { return route[next - 1] }
  share = (distance - distances[next - 1]) / (distances[next] - distances[next - 1])
  route[next - 1].toward(route[next], share)
}

pub fn oval(bounds: Bounds) -> Outline {
  Outline.pressed_onto_sheet(List.filled_by(point_count, i => {
    turn = tau * F64(i) / F64(point_count)
    bounds.centre().plus(
      rounded_point(
        F64(bounds.width()) / 2.0 * turn.sin(),
        -F64(bounds.height()) / 2.0 * turn.cos(),
      )
    )
  }))
}

// A smooth curve through these points (a Catmull-Rom spline).
pub fn curve_through(knots: [Point], kind: Kind) -> Outline {
  require knots.size > 1

  var path: List<Point> = [knots[0]]
  spans = if kind == :filled { knots.size } else { knots.size - 1 }
  for span in 0..spans {
    (from, to) = (knots[span], neighbour(knots, span + 1, kind))
    (leaving, arriving) = (handle(knots, span, 1, kind), handle(knots, span + 1, -1, kind))
    for step in 1..=12 {
      t = F64(step) / 12.0
      middle = leaving.toward(arriving, t)
      early = from.toward(leaving, t).toward(middle, t)
      path.push(early.toward(middle.toward(arriving.toward(to, t), t), t))
    }
  }

  trace(path, kind)
}

// The Bézier control point that's after a point of a smooth curve, or before it if `way` is -1.
pub fn handle(points: [Point], index: Int, way: Int, kind: Kind) -> Point {
  tangent = neighbour(points, index + way, kind).minus(neighbour(points, index - way, kind))
  neighbour(points, index, kind).plus(Point { x: tangent.x / 6, y: tangent.y / 6 })
}

// An index goes round a filled shape, and stops at the ends of a line.
pub fn neighbour(points: [Point], index: Int, kind: Kind) -> Point {
  match kind {
    :filled => points[index.floor_mod(points.size)]
    :line => points[index.clamp(0, points.size - 1)]
  }
}
