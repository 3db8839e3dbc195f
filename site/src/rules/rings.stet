// A ring is a line whose ends are close together. It's lined up as a filled shape is, and not end
// to end, so it doesn't matter where the pen began.
import ./angle { one }
import ./geometry { Point }
import ./matching
import ./outline { Outline, mark_count }
import ./route { Route }
import ./tracing

// The ends are no farther apart than a quarter of the width or the height, whichever is greater.
pub fn is_ring(line: Outline) -> Bool {
  claim never panics

  bounds = line.bounds()
  size = max(bounds.width(), bounds.height())
  gap = line.points[line.points.size - 1].minus(line.points[0])
  16 * gap.dot(gap) <= size * size
}

// Pairs each point of `from` with the point of `to` that it turns into, for the ink that shows when
// the blend has gone this share of `one`. The points are the ends of straight edges.
pub fn matched(from: Outline, to: Outline, share: Int) -> List<(Point, Point)> {
  require 0 <= share <= one
  claim never panics
  claim terminates
  claim result.size >= mark_count
  claim every (start, end) in result { start.is_near_sheet() and end.is_near_sheet() }

  (own, other) = (Loop(from), Loop(to))
  alignment = Alignment(own, other)
  corners: List<Int> = own.corners() + other.corners().map(place => alignment.to_first(place))
  inked_places(gap_at(own, other, alignment, share), corners)
    .map(place => (own.at(place), other.at(alignment.to_second(place))))
}

// How two loops line up. The first one's place 0 is at `offset` on the second, and `direction` is
// -1 if the second runs the other way round.
type Alignment { offset: Place, direction: Int }
  claim @direction == 1 or @direction == -1

fn Alignment.new(first: Loop, second: Loop) -> Alignment {
  claim never panics

  partners = matching.matched_marks(first.marks(), second.marks(), :filled)
  Alignment {
    offset: partners[0] * mark_spacing,
    direction: if partners[1] == (partners[0] + 1) % mark_count { 1 } else { -1 },
  }
}

fn Alignment.to_first(self, place: Place) -> Int { @direction * (place - @offset) }

fn Alignment.to_second(self, place: Int) -> Int { @offset + @direction * place }

// The stretch of the first loop that has no ink.
type Gap { middle: Int, half: Place }
  claim -lap <= @middle <= lap

// Gaps that line up stay open. Otherwise the first has closed by halfway, and then the second
// opens, so the ink is never broken anywhere else.
fn gap_at(first: Loop, second: Loop, alignment: Alignment, share: Int) -> Gap {
  proved require 0 <= share <= one
  claim never panics

  if alignment.offset == 0 {
    Gap { middle: 0, half: (first.half_gap * (one - share) + second.half_gap * share) / one }
  } else if 2 * share < one {
    Gap { middle: 0, half: first.half_gap * (one - 2 * share) / one }
  } else {
    Gap { middle: alignment.to_first(0), half: second.half_gap * (2 * share - one) / one }
  }
}

// The places that the ink goes through, in order from one side of the gap round to the other. Some
// are evenly spaced, and the rest are the corners that aren't in the gap.
fn inked_places(gap: Gap, corners: [Int]) -> List<Int> {
  proved require every corner in corners { -lap <= corner <= lap }
  claim never panics
  claim result.size >= mark_count and every place in result { -3 * lap <= place <= 3 * lap }

  (start, length) = (gap.middle + gap.half, lap - 2 * gap.half)
  var places = List.filled_by(mark_count, i => start + length * i / (mark_count - 1))
  for corner in corners {
    onward = (corner - start).floor_mod(lap)
    if onward < length { places.push(start + onward) }
  }

  places.sort()
  places
}

// Places on a loop are counted from the middle of its gap, finely enough to find any corner.
const mark_spacing = 1 << 24
const lap = mark_count * mark_spacing

type Place = Int where 0 <= it <= lap

fn place_at(share: F64) -> Place { (share * F64(lap)).round().to_int_clamped(0, lap) }

// A ring that's closed by a straight edge, as Shape would close it. That edge is its gap, even if
// the ends overlap.
type Loop { route: Route, half_gap: Place }

// The spans count alike, however they've been stretched, just as those of a filled shape do.
fn Loop.new(ring: Outline) -> Loop {
  claim never panics

  (first, last) = (ring.points[0], ring.points[ring.points.size - 1])
  middle = first.toward(last, 0.5)
  half_gap = first.distance_to(last) / 2.0 / max(Route(ring.points).length(), 1.0)
  var route = Route([middle])
  route.extend(Route([middle, first]), half_gap)
  for mark in 0..mark_count - 1 {
    route.extend(Route(tracing.span_of(ring, mark, :line)), 1.0 / F64(mark_count - 1))
  }

  route.extend(Route([last, middle]), half_gap)
  Loop { route, half_gap: place_at(half_gap / route.length()) }
}

// The place may be any number of laps away.
fn Loop.at(self, place: Int) -> Point {
  claim never panics
  claim result.is_near_sheet()

  @route.at(F64(place.floor_mod(lap)) / F64(lap))
}

// Ends that meet may make a corner too.
fn Loop.corners(self) -> List<Place> { ([0.0] + @route.corners()).map(place_at) }

fn Loop.marks(self) -> List<Point> {
  List.filled_by(mark_count, i => @at(i * mark_spacing).nearest_on_sheet())
}
