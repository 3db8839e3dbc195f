// Turns what a hand does into outlines.
import json { Json }
import math { tau }
import ./geometry { Bounds, Point, rounded_point }
import ./outline { Outline, mark_count, max_points, max_span_edges }
import ./route { Route }

// A filled shape is closed, and a line of ink has two ends.
pub type Kind = filled | line
pub Kind is Json

// A corner is kept if the ink would otherwise miss it by more than this. That's under a pixel, but
// more than the stairs that a pointer makes along a slope.
const tolerance = 8.0

// Spaces an outline's marks evenly along the pen's path, and keeps the corners between them.
pub fn trace(path: [Point], kind: Kind) -> Outline {
  require path.size > 0

  spans = spans_along(path, kind)
  var points = List<Point>(), marks = List<Size>()
  for span in spans {
    marks.push(points.size)
    points.extend(corners(span) else evenly_spaced(span))
  }

  if kind == :line {
    marks.push(points.size)
    points.push(path[path.size - 1])
  }

  Outline.pressed_onto_sheet(points, marks: marks)
}

// A stroke of up to this length is always inked within 15 units of the pen's path.
const faithful_length = 30_000.0

// Whether a stroke is both too long and too intricate for its outline to be sure of that.
pub fn is_simplified(path: [Point], kind: Kind) -> Bool {
  Route(path.map(point => point.nearest_on_sheet())).length() > faithful_length
    and spans_along(path, kind).any(span => corners(span) is none)
}

// Cuts the pen's path into spans of equal length. Each has both of its ends.
fn spans_along(path: [Point], kind: Kind) -> List<List<Point>> {
  claim every span in result {
    every point in span { point.is_near_sheet() }
  }

  points = path.map(point => point.nearest_on_sheet())
  route = Route(if kind == :filled { points + [points[0]] } else { points })
  count = span_count(mark_count, kind)
  spacing = route.length() / F64(count)
  List.filled_by(count, i => route.between(F64(i) * spacing, F64(i + 1) * spacing))
}

// Returns where each edge should start, or none if that takes too many. An edge is split at the
// point that's farthest from it, until it's near enough to them all (Douglas and Peucker's method).
fn corners(span: [Point]) -> List<Point>? {
  var starts = List<Point>(), ends: List<Int> = [span.size - 1], start = 0
  while ends.last() is some(end) {
    if starts.size + ends.size > max_span_edges { return none }
    var farthest = start, most = tolerance
    for i in start + 1..end {
      distance = span[i].distance_to_edge(span[start], span[end])
      if distance > most { (farthest, most) = (i, distance) }
    }

    if farthest == start {
      starts.push(span[start])
      start = end
      _ = ends.pop()
    } else {
      ends.push(farthest)
    }
  }

  starts
}

// Whatever the pen did between two of these points, it stayed within half their spacing of one. A
// stroke of faithful_length, closed right across the sheet, has them under 27 units apart. So even
// with rounding, the ink is within 15.
fn evenly_spaced(span: [Point]) -> List<Point> {
  proved require every point in span { point.is_near_sheet() }

  route = Route(span)
  List.filled_by(max_span_edges, i => route.at(F64(i) / F64(max_span_edges)))
}

// How many spans it takes to join this many points.
pub fn span_count(points: Int, kind: Kind) -> Int {
  if kind == :filled { points } else { points - 1 }
}

pub fn oval(bounds: Bounds) -> Outline {
  Outline.pressed_onto_sheet(List.filled_by(mark_count, i => {
    turn = tau * F64(i) / F64(mark_count)
    bounds.centre().plus(
      rounded_point(
        F64(bounds.width()) / 2.0 * turn.sin(),
        -F64(bounds.height()) / 2.0 * turn.cos(),
      )
    )
  }))
}

// A smooth curve through these points (a Catmull-Rom spline).
pub fn curve_through(knots: [Point], kind: Kind) -> Outline {
  require knots.size > 1, knots.all(knot => knot.is_on_sheet())

  var path: List<Point> = [knots[0]]
  for span in 0..span_count(knots.size, kind) { path.extend(Arc(knots, span, kind).walk(12)) }
  Outline { points: trace(path, kind).marked_points() }
}

// The ink from this mark to the next, as straight edges. They're within a few units of a curve.
pub fn span_of(outline: Outline, mark: Int, kind: Kind) -> List<Point> {
  require 0 <= mark < span_count(mark_count, kind)
  claim never panics
  claim 2 <= result.size <= max_points + 1 and every point in result { point.is_near_sheet() }

  points = outline.points
  if outline.marks is some(places) {
    is_last = mark == span_count(mark_count, kind) - 1
    end = if is_last { span_count(points.size, kind) } else { places[mark + 1] }
    return points[places[mark]..end] + [neighbour(points, end, kind)]
  }

  arc = Arc(points, mark, kind)
  [arc.from] + arc.walk(arc.edges_needed())
}

// A smooth curve can swing wide of its points, and even off the sheet.
pub fn curve_bounds(outline: Outline, kind: Kind) -> Bounds {
  if not outline.is_smooth() { return outline.bounds() }
  var points = List<Point>()
  for mark in 0..span_count(mark_count, kind) { points.append(span_of(outline, mark, kind)) }
  Bounds.around(points)
}

// The smooth curve from one knot to the next, with its two Bézier handles.
type Arc { from: Point, leaving: Point, arriving: Point, to: Point }
  claim @from.is_near_sheet() and @leaving.is_near_sheet()
  claim @arriving.is_near_sheet() and @to.is_near_sheet()

fn Arc.new(knots: [Point], span: Int, kind: Kind) -> Arc {
  require 0 <= span < knots.size
  proved require every knot in knots { knot.is_on_sheet() }
  claim never panics

  Arc {
    from: knots[span],
    leaving: handle(knots, span, 1, kind),
    arriving: handle(knots, span + 1, -1, kind),
    to: neighbour(knots, span + 1, kind),
  }
}

// A straight arc has its handles a third of the way along. The farther off, the more edges.
fn Arc.edges_needed(self) -> Int {
  claim never panics
  claim 1 <= result <= max_arc_edges

  bend = max(
    @leaving.distance_to(@from.toward(@to, 1.0 / 3.0)),
    @arriving.distance_to(@to.toward(@from, 1.0 / 3.0)),
  )

  1 + whole_root(bend)
}

const max_arc_edges = 200

fn whole_root(distance: F64) -> Int {
  proved require 0.0 <= distance <= 30_000.0
  claim 0 <= result < max_arc_edges

  distance.sqrt().to_int_clamped()
}

// Where each of some steps along the arc ends.
fn Arc.walk(self, steps: Int) -> List<Point> {
  require 1 <= steps <= max_arc_edges
  claim never panics
  claim result.size == steps and every point in result { point.is_near_sheet() }

  List.filled_by(steps, step => {
    t = F64(step + 1) / F64(steps)
    prove 0.0 <= t <= 1.0
    middle = @leaving.toward(@arriving, t)
    early = @from.toward(@leaving, t).toward(middle, t)
    early.toward(middle.toward(@arriving.toward(@to, t), t), t)
  })
}

// The Bézier control point that's after a point of a smooth curve, or before it if `way` is -1.
pub fn handle(points: [Point], index: Int, way: Int, kind: Kind) -> Point {
  tangent = neighbour(points, index + way, kind).minus(neighbour(points, index - way, kind))
  neighbour(points, index, kind).plus(Point { x: tangent.x / 6, y: tangent.y / 6 })
}

// An index goes round a filled shape, and stops at the ends of a line.
pub fn neighbour(points: [Point], index: Int, kind: Kind) -> Point {
  match kind {
    :filled => points[index.floor_mod(points.size)]
    :line => points[index.clamp(0, points.size - 1)]
  }
}
