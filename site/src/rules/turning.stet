// Turns one shape to any angle. Its pin goes round the bear's spine, while its outline blends
// from one key view to the next.
import ./angle {
  Angle, Progress, cosine, cosine_of, half_turn, one, onward, quarter_turn, sine, sine_of, sweep,
}
import ./depth { Solid }
import ./geometry { Bounds, Point }
import ./matching
import ./outline { Outline, mark_count }
import ./rings

// The back and the far side are the two drawn views in a mirror.
fn key_outline(solid: Solid, quarter: Int) -> Outline {
  match quarter % 4 {
    0 => solid.front
    1 => solid.side
    2 => solid.front.mirrored()
    else => solid.side.mirrored()
  }
}

// Returns how far the pin is to the right in a key view, and how near it is to the viewer.
fn key_position(solid: Solid, quarter: Int) -> (Int, Int) {
  match quarter % 4 {
    0 => (solid.pin.x, solid.pin.z)
    1 => (solid.pin.z, -solid.pin.x)
    2 => (-solid.pin.x, -solid.pin.z)
    else => (-solid.pin.z, solid.pin.x)
  }
}

// A greater depth is nearer to the viewer. This isn't rounded, so equal pins always tie.
pub fn depth_at(solid: Solid, turned: Angle) -> Int {
  claim if turned == angle.front { result == solid.pin.z * one }
  claim if turned == angle.side { result == -solid.pin.x * one }
  claim result == solid.pin.z * cosine_of(turned) - solid.pin.x * sine_of(turned)

  depth_within(solid, turned / quarter_turn, turned % quarter_turn)
}

fn depth_within(solid: Solid, quarter: Int, progress: Progress) -> Int {
  (across, near) = key_position(solid, quarter)
  near * cosine(progress) - across * sine(progress)
}

pub fn points_at(solid: Solid, turned: Angle) -> List<Point> {
  claim never panics
  claim result.size >= mark_count
  claim if turned == angle.front { result == solid.front.points }
  claim if turned == angle.side { result == solid.side.points }
  claim if turned == angle.back { result == solid.front.mirrored().points }
  claim if turned == angle.far_side { result == solid.side.mirrored().points }

  (quarter, progress) = (turned / quarter_turn, turned % quarter_turn)
  passed = key_outline(solid, quarter)
  if progress == 0 { return passed.points }
  next = key_outline(solid, quarter + 1)
  pairs = if turns_as_ring(solid) {
    rings.matched(passed, next, share_at(progress))
  } else {
    matching.matched(passed, next, solid.kind)
  }

  blended(solid, quarter, progress, pairs)
}

fn turns_as_ring(solid: Solid) -> Bool {
  solid.kind == :line and rings.is_ring(solid.front) and rings.is_ring(solid.side)
}

// With the sine squared, an outline eases out of one key view and into the next.
fn share_at(progress: Progress) -> Int {
  claim 0 <= result <= one

  sine(progress) * sine(progress) / one
}

// Where each point is on its way from this quarter's key view to the next.
fn blended(solid: Solid, quarter: Int, progress: Progress, pairs: [(Point, Point)]) -> List<Point> {
  // A quarter turn later, what's near has come round to the right.
  (across, near) = key_position(solid, quarter)
  pin_x = (across * cosine(progress) + near * sine(progress)) / one
  share = share_at(progress)
  pairs.map(((from, to)) => {
    Point { x: pin_x + mix(from.x - across, to.x - near, share), y: mix(from.y, to.y, share) }
  })
}

// How far from the spine a shape can get in a whole turn, if it's drawn within these bounds. It's
// enough to follow their right edge, since half a turn makes that the left one.
pub fn widest_swing(solid: Solid, front: Bounds, side: Bounds) -> Int {
  edges = [front.right, side.right, -front.left, -side.left].map(x => Point { x, y: 0 })
  var widest = 0
  for quarter, edge in edges {
    pairs = [(edge, edges[(quarter + 1) % 4])]
    for progress in 0..quarter_turn by 10 {
      widest = max(widest, blended(solid, quarter, progress, pairs)[0].x)
    }
  }

  widest
}

// Whether those points are joined by a smooth curve, or else by straight edges.
pub fn is_smooth_at(solid: Solid, turned: Angle) -> Bool {
  match turned % half_turn {
    angle.front => solid.front.is_smooth()
    angle.side => solid.side.is_smooth()
    else => solid.front.is_smooth() and solid.side.is_smooth() and not turns_as_ring(solid)
  }
}

fn mix(from: Int, to: Int, share: Int) -> Int { from + (to - from) * share / one }

// Whether `over` is painted on top of `under`. The nearer one is, or else the one drawn later.
pub spec fn covers(over: Solid, under: Solid, turned: Angle) -> Bool {
  depth_at(over, turned) > depth_at(under, turned)
    or (depth_at(over, turned) == depth_at(under, turned) and over.order > under.order)
}

// Nothing flickers: from any angle, two shapes that swap don't swap back in less than half a turn.
pub proof fn layers_swap_at_most_once(a: Solid, b: Solid, start: Angle, middle: Angle, end: Angle) {
  require onward(start, middle) <= onward(start, end) < half_turn
  claim if covers(a, b, start) and covers(a, b, end) { covers(a, b, middle) }

  spec (x, z) = (a.pin.x - b.pin.x, a.pin.z - b.pin.z)
  lead_is_kept(x, z, start, middle, end)
}

// How much nearer one shape is than another, given how their pins differ.
spec fn lead(x: Int, z: Int, turned: Angle) -> Int { z * cosine_of(turned) - x * sine_of(turned) }

// In less than half a turn, a lead that's there at both ends is there all along.
proof fn lead_is_kept(x: Int, z: Int, start: Angle, middle: Angle, end: Angle) {
  require onward(start, middle) <= onward(start, end) < half_turn

  spec (first, second, third) = (lead(x, z, start), lead(x, z, middle), lead(x, z, end))
  claim if first > 0 and third > 0 { second > 0 }
  claim if first >= 0 and third >= 0 { second >= 0 }

  // The lead in the middle is a sum of those at the ends, with weights that aren't negative.
  prove sweep(start, end) * second == sweep(middle, end) * first + sweep(start, middle) * third
  angle.sweeps_onward(start, middle)
  angle.sweeps_onward(middle, end)
  angle.sweeps_onward(start, end)
}

// So in a whole turn they swap twice at most: they're never over, under, over and under again.
pub proof fn layers_swap_at_most_twice(
  a: Solid,
  b: Solid,
  first: Angle,
  second: Angle,
  third: Angle,
  fourth: Angle,
) {
  require first < second < third < fourth, a.order != b.order
  claim if covers(a, b, first) == covers(a, b, third)
      and covers(a, b, second) == covers(a, b, fourth) {
    covers(a, b, first) == covers(a, b, second)
  }

  swaps_at_most_once_between(a, b, first, second, third, fourth)
  swaps_at_most_once_between(a, b, second, third, fourth, first)
}

// Two angles cut the turn in two. If the same shape is on top at both, it's on top all through the
// shorter way round, unless they're exactly opposite and the shapes tie there.
proof fn swaps_at_most_once_between(
  a: Solid,
  b: Solid,
  start: Angle,
  one_way: Angle,
  end: Angle,
  other_way: Angle,
) {
  require 0 < onward(start, one_way) < onward(start, end) < onward(start, other_way)
  require a.order != b.order
  claim if covers(a, b, start) == covers(a, b, end) {
    covers(a, b, start) == covers(a, b, one_way)
      or covers(a, b, start) == covers(a, b, other_way)
      or covers(a, b, start) == (a.order > b.order)
  }

  if onward(start, end) < half_turn {
    // Either shape may be the one on top.
    layers_swap_at_most_once(a, b, start, one_way, end)
    layers_swap_at_most_once(b, a, start, one_way, end)
  } else if onward(start, end) > half_turn {
    // The same holds going on from the end, which is the shorter way here.
    layers_swap_at_most_once(a, b, end, other_way, start)
    layers_swap_at_most_once(b, a, end, other_way, start)
  } else {
    // Half a turn reverses every depth, so only a tie leaves the same shape on top.
    prove sine_of(end) == -sine_of(start) and cosine_of(end) == -cosine_of(start)
  }
}

// Shapes that are pinned to the same place keep their drawing order through the whole turn.
pub proof fn ties_follow_drawing_order(a: Solid, b: Solid, turned: Angle) {
  require a.pin == b.pin
  claim covers(a, b, turned) == (a.order > b.order)
}
