// Turns one shape to any angle. Its anchor goes round the bear's spine, while its outline blends
// from one key view to the next.
import ./angle { Angle, Progress, cosine, one, quarter_turn, sine }
import ./depth { Solid }
import ./geometry { Point }
import ./matching
import ./outline { Outline, point_count }

// The back and the far side are the two drawn views in a mirror.
fn key_outline(solid: Solid, quarter: Int) -> Outline {
  match quarter % 4 {
    0 => solid.front
    1 => solid.side
    2 => solid.front.mirrored()
    else => solid.side.mirrored()
  }
}

// Returns how far the anchor is to the right in a key view, and how near it is to the viewer.
fn key_position(solid: Solid, quarter: Int) -> (Int, Int) {
  match quarter % 4 {
    0 => (solid.anchor.x, solid.anchor.z)
    1 => (solid.anchor.z, -solid.anchor.x)
    2 => (-solid.anchor.x, -solid.anchor.z)
    else => (-solid.anchor.z, solid.anchor.x)
  }
}

// A greater depth is nearer to the viewer. This isn't rounded, so equal anchors always tie.
pub fn depth_at(solid: Solid, turned: Angle) -> Int {
  claim if turned == angle.front { result == solid.anchor.z * one }
  claim if turned == angle.side { result == -solid.anchor.x * one }

  depth_within(solid, turned / quarter_turn, turned % quarter_turn)
}

fn depth_within(solid: Solid, quarter: Int, progress: Progress) -> Int {
  (across, near) = key_position(solid, quarter)
  near * cosine(progress) - across * sine(progress)
}

pub fn points_at(solid: Solid, turned: Angle) -> List<Point> {
  claim if turned == angle.front { result == solid.front.points }
  claim if turned == angle.side { result == solid.side.points }

  (quarter, progress) = (turned / quarter_turn, turned % quarter_turn)
  from = key_outline(solid, quarter)
  to = matching.matched(from, key_outline(solid, quarter + 1), solid.kind)

  // A quarter turn later, what's near has come round to the right.
  (across, near) = key_position(solid, quarter)
  anchor_x = (across * cosine(progress) + near * sine(progress)) / one

  // With the sine squared, an outline eases out of one key view and into the next.
  share = sine(progress) * sine(progress) / one
  List.filled_by(point_count, i => Point {
    x: anchor_x + mix(from.points[i].x - across, to[i].x - near, share),
    y: mix(from.points[i].y, to[i].y, share),
  })
}

fn mix(from: Int, to: Int, share: Int) -> Int { from + (to - from) * share / one }
