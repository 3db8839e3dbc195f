// Turns one shape to any angle. Its anchor goes round the bear's spine, while its outline blends
// from one key view to the next.
import ./angle { Angle, Progress, cosine, half_turn, one, quarter_turn, sine }
import ./depth { Solid }
import ./geometry { Point }
import ./matching
import ./outline { Outline, mark_count }

// The back and the far side are the two drawn views in a mirror.
fn key_outline(solid: Solid, quarter: Int) -> Outline {
  match quarter % 4 {
    0 => solid.front
    1 => solid.side
    2 => solid.front.mirrored()
    else => solid.side.mirrored()
  }
}

// Returns how far the anchor is to the right in a key view, and how near it is to the viewer.
fn key_position(solid: Solid, quarter: Int) -> (Int, Int) {
  match quarter % 4 {
    0 => (solid.anchor.x, solid.anchor.z)
    1 => (solid.anchor.z, -solid.anchor.x)
    2 => (-solid.anchor.x, -solid.anchor.z)
    else => (-solid.anchor.z, solid.anchor.x)
  }
}

// A greater depth is nearer to the viewer. This isn't rounded, so equal anchors always tie.
pub fn depth_at(solid: Solid, turned: Angle) -> Int {
  claim if turned == angle.front { result == solid.anchor.z * one }
  claim if turned == angle.side { result == -solid.anchor.x * one }

  depth_within(solid, turned / quarter_turn, turned % quarter_turn)
}

fn depth_within(solid: Solid, quarter: Int, progress: Progress) -> Int {
  (across, near) = key_position(solid, quarter)
  near * cosine(progress) - across * sine(progress)
}

pub fn points_at(solid: Solid, turned: Angle) -> List<Point> {
  claim never panics
  claim result.size >= mark_count
  claim if turned == angle.front { result == solid.front.points }
  claim if turned == angle.side { result == solid.side.points }
  claim if turned == angle.back { result == solid.front.mirrored().points }
  claim if turned == angle.far_side { result == solid.side.mirrored().points }

  (quarter, progress) = (turned / quarter_turn, turned % quarter_turn)
  passed = key_outline(solid, quarter)
  if progress == 0 { return passed.points }
  pairs = matching.matched(passed, key_outline(solid, quarter + 1), solid.kind)

  // A quarter turn later, what's near has come round to the right.
  (across, near) = key_position(solid, quarter)
  anchor_x = (across * cosine(progress) + near * sine(progress)) / one

  // With the sine squared, an outline eases out of one key view and into the next.
  share = sine(progress) * sine(progress) / one
  pairs.map(((from, to)) => {
    prove from.is_near_sheet() and to.is_near_sheet() and 0 <= share <= one
    Point { x: anchor_x + mix(from.x - across, to.x - near, share), y: mix(from.y, to.y, share) }
  })
}

// Whether those points are joined by a smooth curve, or else by straight edges.
pub fn is_smooth_at(solid: Solid, turned: Angle) -> Bool {
  match turned % half_turn {
    angle.front => solid.front.is_smooth()
    angle.side => solid.side.is_smooth()
    else => solid.front.is_smooth() and solid.side.is_smooth()
  }
}

fn mix(from: Int, to: Int, share: Int) -> Int { from + (to - from) * share / one }

// Whether `over` is painted on top of `under`. The nearer one is, or else the one drawn later.
pub spec fn covers(over: Solid, under: Solid, turned: Angle) -> Bool {
  depth_at(over, turned) > depth_at(under, turned)
    or (depth_at(over, turned) == depth_at(under, turned) and over.order > under.order)
}

// Nothing flickers: between one key view and the next, two shapes that swap never swap back.
pub proof fn layers_swap_at_most_once(a: Solid, b: Solid, start: Angle, middle: Angle, end: Angle) {
  require start <= middle <= end, start / quarter_turn == end / quarter_turn
  claim if covers(a, b, start) and covers(a, b, end) { covers(a, b, middle) }

  (first, second, third) = (start % quarter_turn, middle % quarter_turn, end % quarter_turn)
  (a_across, a_near) = key_position(a, start / quarter_turn)
  (b_across, b_near) = key_position(b, start / quarter_turn)
  (across, near) = (a_across - b_across, a_near - b_near)
  prove depth_at(a, start) - depth_at(b, start) == lead(across, near, first)
  prove depth_at(a, middle) - depth_at(b, middle) == lead(across, near, second)
  prove depth_at(a, end) - depth_at(b, end) == lead(across, near, third)
  lead_is_kept(across, near, first, second, third)
}

// How much nearer one shape is than another, given how their anchors differ in the last key view.
spec fn lead(across: Int, near: Int, progress: Progress) -> Int {
  near * cosine(progress) - across * sine(progress)
}

// Within a quarter turn, a lead only shrinks, only grows, or never changes its sign.
proof fn lead_is_kept(across: Int, near: Int, first: Progress, second: Progress, third: Progress) {
  require first <= second <= third < quarter_turn

  spec (start, middle, end) =
    (lead(across, near, first), lead(across, near, second), lead(across, near, third))
  claim if start > 0 and end > 0 { middle > 0 }
  claim if start >= 0 and end >= 0 { middle >= 0 }

  angle.sine_never_falls(first, second)
  angle.sine_never_falls(second, third)
  angle.sine_never_falls(quarter_turn - second, quarter_turn - first)
  angle.sine_never_falls(quarter_turn - third, quarter_turn - second)

  // These four cases are the whole argument, so they stay even though the prover needs only two.
  prove if near >= 0 and across >= 0 { middle >= end }
  prove if near <= 0 and across <= 0 { middle >= start }
  prove if near > 0 and across < 0 { middle > 0 }
  prove if near < 0 and across > 0 { start < 0 }
}

// Shapes that are pinned to the same place keep their drawing order through the whole turn.
pub proof fn ties_follow_drawing_order(a: Solid, b: Solid, turned: Angle) {
  require a.anchor == b.anchor
  claim covers(a, b, turned) == (a.order > b.order)
}
