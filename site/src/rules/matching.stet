// Decides which point of one outline should turn into which point of another. Without this, two
// strokes that began in different places, or ran in opposite directions, would knot halfway.
import ./geometry { Bounds, Point }
import ./outline { Outline, mark_count }
import ./route { Route }
import ./tracing { Kind }

// Pairs each point of `from` with the point of `to` that it turns into. Unless both are smooth, the
// points are the ends of straight edges, and there's a pair for every corner of either outline.
pub fn matched(from: Outline, to: Outline, kind: Kind) -> List<(Point, Point)> {
  claim never panics
  claim terminates
  claim result.size >= mark_count
  claim every (start, end) in result { start.is_near_sheet() and end.is_near_sheet() }

  partners = matched_marks(from.marked_points(), to.marked_points(), kind)
  var pairs = List<(Point, Point)>()
  if from.is_smooth() and to.is_smooth() {
    for mark, partner in partners { pairs.push((from.points[mark], to.points[partner])) }
    return pairs
  }

  for mark in 0..tracing.span_count(mark_count, kind) {
    invariant pairs.size >= mark + if kind == :line and mark == mark_count - 1 { 1 } else { 0 }

    own = Route(tracing.span_of(from, mark, kind))
    other = Route(span_between(to, partners[mark], partners[(mark + 1) % mark_count], kind))
    var shares = [0.0] + own.corners() + other.corners()

    // A span's end is the next one's start, except at the end of a line.
    if kind == :line and mark == mark_count - 2 { shares.push(1.0) }
    shares.sort_with((a, b) => a < b)
    spec before = pairs.size
    prove shares.has(0.0) and if kind == :line and mark == mark_count - 2 { shares.has(1.0) }
    for i, share in shares {
      invariant pairs.size >= before + min(i, 1)
      invariant pairs.size >= before + 2 or every done in 0..i { shares[done] == shares[0] }

      if i == 0 or share != shares[i - 1] { pairs.push((own.at(share), other.at(share))) }
    }
  }

  pairs
}

// The marks are neighbours, in either order.
fn span_between(outline: Outline, start: Int, end: Int, kind: Kind) -> List<Point> {
  require 0 <= start < mark_count, 0 <= end < mark_count
  require kind == :filled or end == start + 1 or end == start - 1
  claim never panics
  claim result.size > 0 and every point in result { point.is_near_sheet() }

  if end == (start + 1) % mark_count { return tracing.span_of(outline, start, kind) }
  tracing.span_of(outline, end, kind).reversed()
}

// Numbers the marks of `to`, starting and running so that they lie closest to those of `from`.
pub fn matched_marks(from: [Point], to: [Point], kind: Kind) -> List<Int> {
  proved require are_marks(from), are_marks(to)
  claim never panics
  claim result.size == mark_count and every mark in result { 0 <= mark < mark_count }
  claim if kind == :line {
    (every i, mark in result { mark == i })
      or (every i, mark in result { mark == mark_count - 1 - i })
  }

  is_backward = if kind == :line { agreement(from, to) < 0 } else { runs_backward(from, to) }
  order = List.filled_by(mark_count, i => if is_backward { mark_count - 1 - i } else { i })
  if kind == :line { return order }
  start = best_start(from, order.map(mark => to[mark]))
  order[start..] + order[..start]
}

// The dot product of two points on the sheet, or of two steps across it, is never more than this.
const max_product = 40_000_000

fn are_marks(points: [Point]) -> Bool {
  points.size == mark_count and points.all(point => point.is_on_sheet())
}

// This is negative if two lines run in roughly opposite directions.
fn agreement(first: [Point], second: [Point]) -> Int {
  proved require are_marks(first), are_marks(second)
  claim never panics

  var total = 0
  for i in 0..mark_count / 2 {
    invariant -i * max_product <= total <= i * max_product

    a = first[mark_count - 1 - i].minus(first[i])
    b = second[mark_count - 1 - i].minus(second[i])
    total += a.dot(b)
  }

  total
}

// Two closed outlines are made to wind the same way, or a shape would turn inside out. But a stroke
// that crosses itself winds both ways, so the other direction is taken if it fits far better.
fn runs_backward(from: [Point], to: [Point]) -> Bool {
  proved require are_marks(from), are_marks(to)
  claim never panics

  is_opposite = is_clockwise(from) != is_clockwise(to)
  (first, second) = (stretched_to_square(from), stretched_to_square(to))

  // There's no doubt about outlines that enclose half of their squares on average, and most do.
  mean_area = (doubled_area(first).abs() + doubled_area(second).abs()) / 4
  if mean_area >= square_width * square_width / 2 { return is_opposite }

  (forward, backward) = (misfit(first, second), misfit(first, second.reversed()))
  if is_opposite { not is_far_better(forward, backward) } else { is_far_better(backward, forward) }
}

// A fit is far better than another if its misfit is under two thirds of that one's. A closer call
// is left to the winding, since a plain but lopsided shape may fit a little better inside out.
fn is_far_better(own_misfit: Int, other_misfit: Int) -> Bool { 3 * own_misfit < 2 * other_misfit }

const square_width = 1000

// Two views are compared at one size, so that a narrower view of a shape still fits it.
fn stretched_to_square(marks: [Point]) -> List<Point> {
  proved require are_marks(marks)
  claim never panics
  claim are_marks(result)

  square = Bounds { left: 0, top: 0, right: square_width, bottom: square_width }
  Outline { points: marks }.stretched(square).points
}

// The least sum of squared distances between two outlines' marks, wherever the second is started.
fn misfit(from: [Point], to: [Point]) -> Int {
  proved require are_marks(from), are_marks(to)
  claim never panics

  closeness(from, from, 0) + closeness(to, to, 0) - 2 * closeness(from, to, best_start(from, to))
}

fn best_start(from: [Point], to: [Point]) -> Int {
  proved require are_marks(from), are_marks(to)

  var best = 0, most = closeness(from, to, 0)
  for start in 1..mark_count {
    found = closeness(from, to, start)
    if found > most { (best, most) = (start, found) }
  }

  best
}

// This is greatest for the start with the least sum of squared distances, and is quicker to find.
// Moving an outline adds the same to it for every start, so its position doesn't matter.
fn closeness(from: [Point], to: [Point], start: Int) -> Int {
  proved require are_marks(from), are_marks(to), 0 <= start < mark_count
  claim never panics
  claim result.abs() <= mark_count * max_product

  var total = 0
  for i in 0..mark_count {
    invariant -i * max_product <= total <= i * max_product

    total += from[i].dot(to[(start + i) % mark_count])
  }

  total
}

fn is_clockwise(points: [Point]) -> Bool { doubled_area(points) >= 0 }

// This is negative for points that run counterclockwise.
fn doubled_area(points: [Point]) -> Int {
  claim if are_marks(points) { result.abs() <= mark_count * max_product }

  var total = 0
  for i, point in points {
    invariant if are_marks(points) { -i * max_product <= total <= i * max_product }

    next = points[(i + 1) % points.size]
    total += point.x * next.y - next.x * point.y
  }

  total
}
