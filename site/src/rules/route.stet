// A path of straight edges, whose points are found by how far along it they are.
import ./geometry { Point }

pub type Route { points: List<Point>, distances: List<F64> }
  where points.size > 0 and distances.size == points.size
  claim every point in @points { point.is_near_sheet() }
  claim @distances[0] == 0.0 and every distance in @distances { 0.0 <= distance <= 1e30 }

pub fn Route.new(take points: List<Point>) -> Route {
  require points.size > 0
  proved require every point in points { point.is_near_sheet() }

  var distances: List<F64> = [0.0]
  for i in 1..points.size {
    distances.push(distances[i - 1] + points[i - 1].distance_to(points[i]))
  }

  Route { points, distances }
}

// Goes on along a leg that starts where this route ends. The leg counts as this long, whatever its
// real length is.
pub fn Route.extend(edit self, leg: Route, length: F64) {
  proved require 0.0 <= length <= 30_000.0
  claim never panics

  passed = @length()
  for share in leg.corners() + [1.0] {
    @points.push(leg.at(share))
    @distances.push(passed + share * length)
  }
}

pub fn Route.length(self) -> F64 { @distances[@distances.size - 1] }

// The point that is this share of the way along.
pub fn Route.at(self, share: F64) -> Point {
  require 0.0 <= share <= 1.0
  claim never panics
  claim result.is_near_sheet()

  @point_at(share * @length())
}

// The shares at which the route turns a corner, in order.
pub fn Route.corners(self) -> List<F64> {
  claim result.size <= @points.size and every share in result { 0.0 <= share <= 1.0 }

  @distances.filter(distance => 0.0 < distance < @length()).map(distance => distance / @length())
}

// The stretch from one distance along the route to another, with both its ends.
pub fn Route.between(self, start: F64, end: F64) -> List<Point> {
  claim every point in result { point.is_near_sheet() }

  [@point_at(start)] + @points[@first_after(start)..@first_after(end)] + [@point_at(end)]
}

fn Route.point_at(self, distance: F64) -> Point {
  require distance >= 0.0
  claim never panics
  claim result.is_near_sheet()

  next = @first_after(distance)
  if next == @points.size { return @points[next - 1] }
  prove 0.0 <= @distances[next - 1] <= distance < @distances[next] <= 1e30
  share = (distance - @distances[next - 1]) / (@distances[next] - @distances[next - 1])
  prove 0.0 <= share <= 1.0
  @points[next - 1].toward(@points[next], share)
}

fn Route.first_after(self, distance: F64) -> Size {
  @distances.partition_point(passed => passed <= distance)
}
