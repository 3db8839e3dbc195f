// Makes outlines waver from frame to frame, as if each frame had been traced by hand.
import math { tau }
import ./angle { Angle, full_turn, quarter_turn }
import ./depth { Solid }
import ./drawing { PartId }
import ./geometry { Bounds, Point, rounded_point }
import ./pose { Shape }
import ./straying { are_near, handle_at, is_near_at, is_wobble_of, spot }
import ./tracing { handle }

// No outline strays farther than this, or than a tenth of its size.
pub const max_stray = 40

// How far each of the two waves pushes. Together they leave a little room for curves and rounding.
const max_swing = 26

// The wobble dies away this near to a drawn angle, which is half of the animation's step.
const fade_span = 45

// The bear as the bed, the turnaround and the animation show it.
pub fn posed(solids: [Solid], turned: Angle, is_wobbly: Bool) -> List<Shape> {
  spec steady = pose.pose(solids, turned)
  claim if not is_wobbly or turned == angle.front or turned == angle.side { result == steady }
  claim result.size == steady.size and every i, shape in steady { is_wobble_of(result[i], shape) }

  shapes = pose.pose(solids, turned)
  if is_wobbly { shapes.map(shape => wobbled(shape, turned)) } else { shapes }
}

fn wobbled(shape: Shape, turned: Angle) -> Shape {
  claim is_wobble_of(result, shape)
  claim if turned == angle.front or turned == angle.side { result == shape }

  bounds = Bounds.around(shape.points)
  size = max(bounds.width(), bounds.height())
  limit = min(max_stray, size / 10)
  wanted = min(max_swing, size / 32) * strength(turned) / angle.one

  // A curve through points that are far apart can swing wider than they do, so it may get less.
  for swing in reverse 1..=wanted {
    points = shape.points.map(point => {
      point.plus(push(point.minus(bounds.centre()), size, shape.id.part, turned, swing))
    })

    if stays_near(points, shape, limit) { return Shape { ..shape, points } }
  }

  shape
}

// How much of the wobble there is at this angle, as a fraction of `angle.one`. At the two drawn
// angles there's none, since every part has to look exactly as it was drawn.
fn strength(turned: Angle) -> Int {
  nearest = min(min(turned, full_turn - turned), (turned - angle.side).abs())
  angle.sine(min(nearest, fade_span) * quarter_turn / fade_span)
}

// One wave runs down the shape and pushes across, and another runs across it and pushes down. They
// go by where a point is, and not by its place in the outline, so a thin shape keeps its thickness
// and fur doesn't turn to fuzz. They're slanted and unequal, so that no two sides look alike.
fn push(from_centre: Point, size: Int, part: PartId, turned: Angle, swing: Int) -> Point {
  // A small shape gets fewer bumps than a large one, or it would look crumpled.
  scale = F64(size + min(size, 500))
  (x, y) = (F64(from_centre.x) / scale, F64(from_centre.y) / scale)

  // Each wave drifts a whole number of times in a turn, so the roll joins up with its start.
  turn = F64(turned) / F64(full_turn)
  across = 2.2 * y - 0.6 * x + 9.0 * turn + 0.38 * F64(part)
  down = 2.5 * x + 0.8 * y - 7.0 * turn + 0.29 * F64(part)
  rounded_point(F64(swing) * (tau * across).sin(), F64(swing) * (tau * down).sin())
}

// Whether the ink through these points is everywhere within the limit of the shape's own. A curve
// moves no farther than its ends and its handles do.
fn stays_near(points: [Point], shape: Shape, limit: Int) -> Bool {
  proved require points.size == shape.points.size
  claim if result {
    every i in 0..points.size { is_near_at(points, shape, i, limit) }
  }

  for i, point in points {
    invariant every done in 0..i { is_near_at(points, shape, done, limit) }

    if not is_within(point, shape.points[i], limit) { return false }
    if shape.is_smooth
        and not (is_handle_within(points, shape, i, 1, limit)
          and is_handle_within(points, shape, i, -1, limit)) {
      return false
    }
  }

  true
}

fn is_handle_within(points: [Point], shape: Shape, index: Int, way: Int, limit: Int) -> Bool {
  proved require 0 <= index < points.size, points.size == shape.points.size, way == 1 or way == -1
  claim result == are_near(
    handle_at(points, index, way, shape.kind),
    handle_at(shape.points, index, way, shape.kind),
    limit,
  )

  steady = handle(shape.points, index, way, shape.kind)
  is_within(handle(points, index, way, shape.kind), steady, limit)
}

fn is_within(point: Point, other: Point, limit: Int) -> Bool {
  claim result == are_near(spot(point), spot(other), limit)

  step = point.minus(other)
  step.dot(step) <= limit * limit
}
