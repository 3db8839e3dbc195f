// Decides which point of one outline should turn into which point of another. Without this, two
// strokes that began in different places, or ran in opposite directions, would knot halfway.
import ./geometry { Point }
import ./outline { Outline, point_count }
import ./tracing { Kind }

// Returns the points of `to`, starting and running so that they lie closest to those of `from`.
pub fn matched(from: Outline, to: Outline, kind: Kind) -> List<Point> {
  claim result.size == point_count

  backward = to.points.reversed()
  if kind == :line {
    return if agreement(from.points, to.points) < 0 { backward } else { to.points }
  }

  loop_points = if is_clockwise(from) == is_clockwise(to) { to.points } else { backward }
  start = best_start(from.points, loop_points)
  List.filled_by(point_count, i => loop_points[(start + i) % point_count])
}

// This is negative if two lines run in roughly opposite directions.
fn agreement(first: [Point], second: [Point]) -> Int {
  var total = 0
  for i in 0..point_count / 2 {
    a = first[point_count - 1 - i].minus(first[i])
    b = second[point_count - 1 - i].minus(second[i])
    total += a.dot(b)
  }

  total
}

fn best_start(from: [Point], to: [Point]) -> Int {
  var best = 0, most = closeness(from, to, 0)
  for start in 1..point_count {
    found = closeness(from, to, start)
    if found > most { (best, most) = (start, found) }
  }

  best
}

// This is greatest for the start with the least sum of squared distances, and is quicker to find.
// Moving an outline adds the same to it for every start, so its position doesn't matter.
fn closeness(from: [Point], to: [Point], start: Int) -> Int {
  var total = 0
  for i in 0..point_count { total += from[i].dot(to[(start + i) % point_count]) }
  total
}

fn is_clockwise(outline: Outline) -> Bool { doubled_area(outline.points) >= 0 }

// This is negative for points that run counterclockwise.
fn doubled_area(points: [Point]) -> Int {
  var total = 0
  for i, point in points {
    next = points[(i + 1) % points.size]
    total += point.x * next.y - next.x * point.y
  }

  total
}
