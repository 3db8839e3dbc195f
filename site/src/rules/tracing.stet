// Turns what a hand does into outlines.
import json { Json }
import math { tau }
import ./geometry { Bounds, Point, rounded_point }
import ./outline { Outline, point_count }

// A filled shape is closed, and a line of ink has two ends.
pub type Kind = filled | line
pub Kind is Json

// Spaces an outline's points evenly along the pen's path.
pub fn trace(path: [Point], kind: Kind) -> Outline {
  require path.size > 0

  var route = path.map(point => point.nearest_on_sheet())
  if kind == :filled { route.push(route[0]) }
  distances = distances_along(route)
  gaps = if kind == :filled { point_count } else { point_count - 1 }
  spacing = distances[route.size - 1] / F64(gaps)
  Outline.pressed_onto_sheet(List.filled_by(point_count, i => {
    point_at(route, distances, F64(i) * spacing)
  }))
}

fn distances_along(route: [Point]) -> List<F64> {
  var distances: List<F64> = [0.0]
  for i in 1..route.size {
    distances.push(distances[i - 1] + route[i - 1].distance_to(route[i]))
  }

  distances
}

fn point_at(route: [Point], distances: [F64], distance: F64) -> Point {
  next = distances.partition_point(passed => passed <= distance)
  if next == route.size { return route[next - 1] }
  share = (distance - distances[next - 1]) / (distances[next] - distances[next - 1])
  route[next - 1].toward(route[next], share)
}

pub fn oval(bounds: Bounds) -> Outline {
  Outline.pressed_onto_sheet(List.filled_by(point_count, i => {
    turn = tau * F64(i) / F64(point_count)
    bounds.centre().plus(
      rounded_point(
        F64(bounds.width()) / 2.0 * turn.sin(),
        -F64(bounds.height()) / 2.0 * turn.cos(),
      )
    )
  }))
}
