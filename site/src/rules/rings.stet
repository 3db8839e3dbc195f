// A ring is a line whose ends are close together. It's lined up as a filled shape is, and not end
// to end, so it doesn't matter where the pen began.
import ./angle { one }
import ./geometry { Point }
import ./matching
import ./outline { Outline, mark_count }
import ./route { Route }
import ./tracing

// The ends are no farther apart than a quarter of the width or the height, whichever is greater.
pub fn is_ring(line: Outline) -> Bool {
  claim never panics

  bounds = line.bounds()
  size = max(bounds.width(), bounds.height())
  gap = line.points[line.points.size - 1].minus(line.points[0])
  16 * gap.dot(gap) <= size * size
}

// Pairs each point of `from` with the point of `to` that it turns into, for the ink that shows when
// the blend has gone this share of `one`. The points are the ends of straight edges.
pub fn matched(from: Outline, to: Outline, share: Int) -> List<(Point, Point)> {
  require 0 <= share <= one
  claim never panics
  claim terminates
  claim result.size >= mark_count
  claim every (start, end) in result { start.is_near_sheet() and end.is_near_sheet() }

  (own, other) = (Loop(from), Loop(to))
  partners = matching.matched_marks(own.marks(), other.marks(), :filled)
  offset = partners[0] * mark_spacing
  way = if partners[1] == (partners[0] + 1) % mark_count { 1 } else { -1 }

  // Gaps that line up stay open. Otherwise the first has closed by halfway, and then the second
  // opens, so the ink is never broken anywhere else.
  (middle, half_gap) = if offset == 0 {
    (0, (own.half_gap * (one - share) + other.half_gap * share) / one)
  } else if 2 * share < one {
    (0, own.half_gap * (one - 2 * share) / one)
  } else {
    (-way * offset, other.half_gap * (2 * share - one) / one)
  }

  (start, length) = (middle + half_gap, lap - 2 * half_gap)
  corners: List<Int> = own.corners() + other.corners().map(place => way * (place - offset))
  var steps = List.filled_by(mark_count, i => length * i / (mark_count - 1))
    + corners.map(place => (place - start).floor_mod(lap)).filter(step => step < length)
  prove -lap <= length <= lap and every step in steps { -lap <= step <= lap }
  steps.sort()
  steps.map(step => (own.at(start + step), other.at(offset + way * (start + step))))
}

// Places on a loop are counted from the middle of its gap, finely enough to find any corner.
const mark_spacing = 1 << 24
const lap = mark_count * mark_spacing

type Place = Int where 0 <= it <= lap

fn place_at(share: F64) -> Place { (share * F64(lap)).round().to_int_clamped(0, lap) }

// A ring that's closed by a straight edge, as Shape would close it. That edge is its gap, even if
// the ends overlap.
type Loop { route: Route, half_gap: Place }

// The spans count alike, however they've been stretched, just as those of a filled shape do.
fn Loop.new(ring: Outline) -> Loop {
  claim never panics

  (first, last) = (ring.points[0], ring.points[ring.points.size - 1])
  middle = first.toward(last, 0.5)
  half_gap = first.distance_to(last) / 2.0 / max(Route(ring.points).length(), 1.0)
  var route = Route([middle])
  route.extend(Route([middle, first]), half_gap)
  for mark in 0..mark_count - 1 {
    route.extend(Route(tracing.span_of(ring, mark, :line)), 1.0 / F64(mark_count - 1))
  }

  route.extend(Route([last, middle]), half_gap)
  Loop { route, half_gap: place_at(half_gap / route.length()) }
}

// The place may be any number of laps away.
fn Loop.at(self, place: Int) -> Point {
  claim never panics
  claim result.is_near_sheet()

  @route.at(F64(place.floor_mod(lap)) / F64(lap))
}

// Ends that meet may make a corner too.
fn Loop.corners(self) -> List<Place> { ([0.0] + @route.corners()).map(place_at) }

fn Loop.marks(self) -> List<Point> {
  List.filled_by(mark_count, i => @at(i * mark_spacing).nearest_on_sheet())
}
