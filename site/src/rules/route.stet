// A path of straight edges, whose points are found by how far along it they are.
import ./geometry { Point }

pub type Route { points: List<Point>, distances: List<F64> }
  where points.size > 0 and distances.size == points.size

pub fn Route.new(take points: List<Point>) -> Route {
  require points.size > 0

  var distances: List<F64> = [0.0]
  for i in 1..points.size {
    distances.push(distances[i - 1] + points[i - 1].distance_to(points[i]))
  }

  Route { points, distances }
}

pub fn Route.length(self) -> F64 { @distances[@distances.size - 1] }

// The point that is this share of the way along.
pub fn Route.at(self, share: F64) -> Point { @point_at(share * @length()) }

// The shares at which the route turns a corner, in order.
pub fn Route.corners(self) -> List<F64> {
  @distances.filter(distance => 0.0 < distance < @length()).map(distance => distance / @length())
}

// The stretch from one distance along the route to another, with both its ends.
pub fn Route.between(self, start: F64, end: F64) -> List<Point> {
  [@point_at(start)] + @points[@first_after(start)..@first_after(end)] + [@point_at(end)]
}

fn Route.point_at(self, distance: F64) -> Point {
  next = @first_after(distance)
  if next == @points.size { return @points[next - 1] }
  share = (distance - @distances[next - 1]) / (@distances[next] - @distances[next - 1])
  @points[next - 1].toward(@points[next], share)
}

fn Route.first_after(self, distance: F64) -> Size {
  @distances.partition_point(passed => passed <= distance)
}
