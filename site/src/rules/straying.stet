// What it means for a wobbling outline to keep its limit. None of this runs.
import ./geometry { Bounds, Point }
import ./pose { Shape }
import ./tracing { Kind }

// It's the same shape, and neither a point nor a handle of its curve has strayed too far.
pub spec fn is_wobble_of(wobbly: Shape, steady: Shape) -> Bool {
  (wobbly.id, wobbly.kind, wobbly.colour) == (steady.id, steady.kind, steady.colour)
    and wobbly.is_smooth == steady.is_smooth
    and wobbly.points.size == steady.points.size
    and every i in 0..steady.points.size { is_near_at(wobbly.points, steady, i, allowance(steady)) }
}

// That's 40, or a tenth of the greater of the shape's width and its height if that's less.
pub spec fn allowance(steady: Shape) -> Int {
  bounds = Bounds.around(steady.points)
  min(40, max(bounds.right - bounds.left, bounds.bottom - bounds.top) / 10)
}

pub spec fn is_near_at(points: [Point], steady: Shape, i: Int, limit: Int) -> Bool {
  (own, kind) = (steady.points, steady.kind)
  are_near(spot(points[i]), spot(own[i]), limit)
    and if steady.is_smooth {
      are_near(handle_at(points, i, 1, kind), handle_at(own, i, 1, kind), limit)
        and are_near(handle_at(points, i, -1, kind), handle_at(own, i, -1, kind), limit)
    }
}

// A point whose numbers can be of any size.
pub spec data Spot { x: Int, y: Int }

pub spec fn spot(point: Point) -> Spot { Spot { x: point.x, y: point.y } }

pub spec fn are_near(a: Spot, b: Spot, limit: Int) -> Bool {
  (a.x - b.x) * (a.x - b.x) + (a.y - b.y) * (a.y - b.y) <= limit * limit
}

// The handle that `tracing.handle` finds, and so the one that's inked.
pub spec fn handle_at(points: [Point], i: Int, way: Int, kind: Kind) -> Spot {
  (ahead, behind) = (point_at(points, i + way, kind), point_at(points, i - way, kind))
  Spot { x: points[i].x + (ahead.x - behind.x) / 6, y: points[i].y + (ahead.y - behind.y) / 6 }
}

spec fn point_at(points: [Point], i: Int, kind: Kind) -> Point {
  last = points.size - 1
  if i < 0 {
    return points[if kind == :filled { last } else { 0 }]
  }

  if i > last {
    points[if kind == :filled { 0 } else { last }]
  } else {
    points[i]
  }
}

// The ink keeps the limit all the way from one point to the next, and not just at the points.
pub proof fn ink_keeps_its_limit(wobbly: Shape, steady: Shape, from: Size, to: Size, share: Share) {
  require is_wobble_of(wobbly, steady), from < steady.points.size, to < steady.points.size

  spec limit = allowance(steady)
  spec scale = if steady.is_smooth {
    share.steps() * share.steps() * share.steps()
  } else {
    share.steps()
  }

  claim are_near(ink_at(wobbly, from, to, share), ink_at(steady, from, to, share), limit * scale)

  spec (new, own) = (span(wobbly, from, to), span(steady, from, to))
  if steady.is_smooth {
    curves_stay_near(new, own, share, limit)
  } else {
    mixes_stay_near(new.start, new.end, own.start, own.end, share, limit)
  }
}

// Any place on the way from one point to another, as so many equal steps done and so many left.
pub data Share { done: Size, left: Size }

spec fn Share.steps(self) -> Int { @done + @left }

// To keep to whole numbers, this is too large by a factor of `steps`.
spec fn Share.mix(self, a: Spot, b: Spot) -> Spot {
  Spot { x: @left * a.x + @done * b.x, y: @left * a.y + @done * b.y }
}

spec data Span { start: Spot, leaving: Spot, arriving: Spot, end: Spot }

spec fn span(shape: Shape, from: Int, to: Int) -> Span {
  Span {
    start: spot(shape.points[from]),
    leaving: handle_at(shape.points, from, 1, shape.kind),
    arriving: handle_at(shape.points, to, -1, shape.kind),
    end: spot(shape.points[to]),
  }
}

spec fn ink_at(shape: Shape, from: Int, to: Int, share: Share) -> Spot {
  ink = span(shape, from, to)
  if shape.is_smooth { ink.curve_at(share) } else { share.mix(ink.start, ink.end) }
}

// A Bézier curve is three rounds of mixing (de Casteljau's method).
spec fn Span.curve_at(self, share: Share) -> Spot {
  share.mix(share.bend(@start, @leaving, @arriving), share.bend(@leaving, @arriving, @end))
}

spec fn Share.bend(self, a: Spot, b: Spot, c: Spot) -> Spot { @mix(@mix(a, b), @mix(b, c)) }

proof fn curves_stay_near(new: Span, own: Span, share: Share, limit: Int) {
  require are_near(new.start, own.start, limit), are_near(new.leaving, own.leaving, limit)
  require are_near(new.arriving, own.arriving, limit), are_near(new.end, own.end, limit)

  spec steps = share.steps()
  claim are_near(new.curve_at(share), own.curve_at(share), limit * steps * steps * steps)

  bends_stay_near(
    new.start, new.leaving, new.arriving, own.start, own.leaving, own.arriving, share, limit,
  )
  bends_stay_near(
    new.leaving, new.arriving, new.end, own.leaving, own.arriving, own.end, share, limit,
  )
  mixes_stay_near(
    share.bend(new.start, new.leaving, new.arriving),
    share.bend(new.leaving, new.arriving, new.end),
    share.bend(own.start, own.leaving, own.arriving),
    share.bend(own.leaving, own.arriving, own.end),
    share,
    limit * steps * steps,
  )
}

proof fn bends_stay_near(
  a: Spot,
  b: Spot,
  c: Spot,
  p: Spot,
  q: Spot,
  r: Spot,
  share: Share,
  limit: Int,
) {
  require are_near(a, p, limit), are_near(b, q, limit), are_near(c, r, limit)
  claim are_near(share.bend(a, b, c), share.bend(p, q, r), limit * share.steps() * share.steps())

  mixes_stay_near(a, b, p, q, share, limit)
  mixes_stay_near(b, c, q, r, share, limit)
  mixes_stay_near(
    share.mix(a, b),
    share.mix(b, c),
    share.mix(p, q),
    share.mix(q, r),
    share,
    limit * share.steps(),
  )
}

// If the ends of two straight edges are near each other, so is all that's between them.
proof fn mixes_stay_near(a: Spot, b: Spot, p: Spot, q: Spot, share: Share, limit: Int) {
  require are_near(a, p, limit), are_near(b, q, limit)
  claim are_near(share.mix(a, b), share.mix(p, q), limit * share.steps())

  discs_are_convex(a.x - p.x, a.y - p.y, b.x - q.x, b.y - q.y, share.done, share.left, limit)
}

proof fn discs_are_convex(x1: Int, y1: Int, x2: Int, y2: Int, done: Int, left: Int, radius: Int) {
  require done >= 0, left >= 0
  require x1 * x1 + y1 * y1 <= radius * radius, x2 * x2 + y2 * y2 <= radius * radius

  spec (x, y, reach) = (left * x1 + done * x2, left * y1 + done * y2, radius * (done + left))
  claim x * x + y * y <= reach * reach
}
