// Outlines that look alike keep their look between the views, however the pen went about them.
import math { tau }
import random
import ./angle { Angle, quarter_turn }
import ./drawing { Part }
import ./fixtures { arc, at, ink_at, oddity, part, wander }
import ./geometry { Bounds, rounded_point }
import ./ruler

fn size_of(points: [Point]) -> F64 {
  bounds = Bounds.around(points)
  F64(max(bounds.width(), bounds.height()))
}

// The corners of a closed figure that's the same in a mirror, and has a clear top and bottom.
fn blob(seed: u64, across: Int) -> List<Point> {
  var rng = random.new(seed), half = List<Point>()
  (count, radius) = (1 + rng.below(6), F64(150 + rng.below(800)))
  for i in 0..count {
    (turn, reach) = (tau * (F64(i) + 0.5) / F64(2 * count), radius * (0.6 + 0.4 * rng.float()))
    half.push(rounded_point(reach * turn.sin(), -reach * turn.cos()))
  }

  (top, bottom) = (rounded_point(0.0, -radius), rounded_point(0.0, 0.8 * radius))
  corners = [top] + half + [bottom] + half.reversed().map(point => point.mirrored())
  corners.map(point => point.plus(at(across, 2200)))
}

// A stroke round the figure, from anywhere and either way. It stops short or goes too far, by up to
// this share of the figure's size.
fn stroke_round(figure: [Point], seed: u64, slack: F64) -> List<Point> {
  var rng = random.new(seed)
  lap: List<Point> = if rng.below(2) == 0 { figure } else { figure.reversed() }
  laps = Route(lap + lap + lap + [lap[0]])
  (length, miss) = (laps.length() / 3.0, slack * size_of(figure) * (2.0 * rng.float() - 1.0))
  start = length * rng.float()
  laps.between(start, start + length + miss)
}

// An early file's outlines are smooth curves.
fn traced(path: [Point], kind: Kind, is_early: Bool) -> Outline {
  outline = tracing.trace(path, kind)
  if is_early { Outline { points: outline.marked_points() } } else { outline }
}

test "a ring turns as it would if drawn with Shape, wherever the pen began and whichever way it ran" (
  seeds: (u64, u64, u64),
  is_guessed: Bool,
  is_early: Bool,
  is_twin: Bool,
  start: Angle,
) {
  set_time_limit(120s)
  figure = blob(seeds.0, 900)
  (first, second) = (stroke_round(figure, seeds.1, 0.2), stroke_round(figure, seeds.2, 0.2))
  [ring, shape] = [Kind.line, :filled].map(kind => {
    side = if is_guessed { none } else { some(traced(second, kind, is_early)) }
    Part { ..part(traced(first, kind, is_early), side: side, is_mirrored: true), kind }
  }) else never

  // Each is lined up by 64 marks, which can be a mark's spacing out. Only the ring has a gap.
  spacing = ruler.length(ruler.closed(ruler.spots(figure))) / 64.0
  for quarter in 0..4 {
    turned = start + quarter * quarter_turn
    line = ink_at(ring, turned, is_twin: is_twin)
    edge = ink_at(shape, turned, is_twin: is_twin)
    expect ruler.stray(line, edge) <= spacing
    expect ruler.stray(edge, line) <= spacing + 0.1 * size_of(figure)
  }
}

test "in a degree, a ring's gap or overlap moves its ink by at most a hundredth of its size" (
  seeds: (u64, u64, u64),
  is_early: Bool,
  start: Angle,
) {
  set_time_limit(120s)
  figure = blob(seeds.0, 0)
  [front, side] = [seeds.1, seeds.2].map(
    seed => traced(stroke_round(figure, seed, 0.24), :line, is_early)
  ) else never

  ring = Part { ..part(front, side: side), kind: :line }
  for turned in [start, 440, 450, 1345] {
    expect ruler.gap(ink_at(ring, turned), ink_at(ring, turned + 10))
      <= size_of(figure) / 100.0 + 3.0
  }
}

// A scribble that comes back to near its start, or an outline that only a file could hold.
fn any_ring(seed: u64) -> Outline {
  if seed % 3 == 0 {
    var odd = oddity(seed)
    var points = copy odd.points
    points[points.size - 1] = points[0]
    return Outline { ..odd, points }
  }

  path = wander(seed, 600, 8000)
  end = path[0].plus(at(0, Int(seed % 200))).nearest_on_sheet()
  traced(path + [end], :line, seed % 3 == 1)
}

fn longest_span(line: Outline) -> F64 {
  var longest = 0.0
  for mark in 0..mark_count - 1 {
    longest = max(longest, ruler.length(ruler.spots(tracing.span_of(line, mark, :line))))
  }

  longest
}

test "however unlike two rings are, the ink doesn't jump at a key view or halfway between two" (
  seeds: (u64, u64),
) {
  set_time_limit(300s)
  (front, side) = (any_ring(seeds.0), any_ring(seeds.1))
  ring = Part { ..part(front, side: side), kind: :line }
  key = each(0..4) * quarter_turn
  for step in [-1, 1] {
    expect ruler.gap(ink_at(ring, key), ink_at(ring, key + step)) <= 8.0
  }

  // Halfway, the ink may be crossing the whole sheet, which takes it 16 in a tenth of a degree. An
  // end may also go a 4000th of the way round, which is at most 72 spans with the gap.
  limit = 16.0 + max(longest_span(front), longest_span(side)) * 72.0 / 4000.0
  for turned in key + 450..key + 452 {
    expect ruler.gap(ink_at(ring, turned), ink_at(ring, turned + 1)) <= limit
  }
}

// A square's outline, from the middle of its top and back to this far short of it.
fn open_square(gap: Int) -> List<Point> {
  [at(0, 1500), at(500, 1500), at(500, 2500), at(-500, 2500), at(-500, 1500), at(-gap, 1500)]
}

test "a line is a ring if its ends are a quarter of its size apart, and not if they're any farther" {
  (front_gap, side_gap) = (each(250, 251), each(250, 251))
  upside_down = open_square(side_gap).map(point => at(-point.x, 4000 - point.y))
  (front, side) = (tracing.trace(open_square(front_gap), :line), tracing.trace(upside_down, :line))
  halfway = ink_at(Part { ..part(front, side: side), kind: :line }, 450)
  is_square = ruler.gap(halfway, ruler.spots(open_square(0))) <= 30.0
  expect is_square == (front_gap == 250 and side_gap == 250)
}

test "a ring that's closed in both views never opens" {
  set_time_limit(120s)
  [front, side] =
    [0, 102].map(start => tracing.trace(arc(at(0, 2200), 1900, start, 360), :line)) else never
  ink = ink_at(Part { ..part(front, side: side), kind: :line }, each(0..40) * 90)
  expect ink[0] == ink[ink.size - 1]
}

test "ends that meet at a corner don't jump halfway, when the line comes to begin somewhere else" {
  corners = [at(0, 1000), at(700, 3000), at(-700, 3000)]
  [front, side] = [0, 1].map(i => tracing.trace(corners[i..] + corners[..i + 1], :line)) else never
  ring = Part { ..part(front, side: side), kind: :line }
  expect ruler.gap(ink_at(ring, 450), ink_at(ring, 451)) <= 2.0
}

test "a gap that's in the same place in both views stays open" {
  front = tracing.trace(arc(at(0, 2200), 500, 12, 336), :line)
  side = each(front, tracing.trace(arc(at(0, 2200), 500, -12, -336), :line))
  ring = Part { ..part(front, side: side), kind: :line }
  expect ruler.gap(ink_at(ring, each(0..8) * 450), ink_at(ring, 0)) <= 5.0
}

// The corners of a figure that's the same in a mirror, and usually crosses itself. If it's twisted,
// each loop winds the other way from its mirror image, as a bow tie's wings do.
fn tangle(seed: u64, is_twisted: Bool) -> List<Point> {
  var rng = random.new(seed), half = List<Point>()
  for _ in 0..2 + rng.below(3) {
    half.push(at(rng.below(2001) - 1000, 1200 + rng.below(2001)))
  }

  other = half.map(point => point.mirrored())
  half + if is_twisted { other } else { other.reversed() }
}

// No hand draws a figure twice just the same.
fn roughly(figure: [Point], seed: u64) -> List<Point> {
  var rng = random.new(seed), corners = List<Point>()
  for corner in figure {
    (across, down) = (rng.float() - 0.5, rng.float() - 0.5)
    corners.push(
      corner.plus(rounded_point(across * size_of(figure) / 25.0, down * size_of(figure) / 25.0))
    )
  }

  corners
}

test "a shape or a ring that's nearly alike in every view keeps its look, even if it crosses itself" (
  seeds: (u64, u64, u64),
  is_twisted: Bool,
  kind: Kind,
  is_guessed: Bool,
  is_early: Bool,
) {
  set_time_limit(120s)
  figure = tangle(seeds.0, is_twisted)
  [front, side] = [seeds.1, seeds.2].map(
    seed => traced(stroke_round(roughly(figure, seed), seed, 0.0), kind, is_early)
  ) else never

  drawn = Part { ..part(front, side: if is_guessed { none } else { some(side) }), kind }
  look = ruler.closed(ruler.spots(figure))
  for quarter in 0..4 {
    halfway = ink_at(drawn, quarter * quarter_turn + 450)
    expect ruler.gap(halfway, look) <= size_of(figure) / 25.0 + 1.5 * ruler.length(look) / 64.0
  }
}

test "a bow tie keeps its height however narrow its side is, and whichever wing is larger" {
  (reach, is_backward) = (each(60, 300, 900), each(false, true))
  front = [at(-600, 1700), at(700, 2350), at(700, 1650), at(-600, 2300)]
  side = [at(-reach, 1650), at(reach, 2300), at(reach, 1700), at(-reach, 2350)]
  tie = part(
    tracing.trace(front, :filled),
    side: tracing.trace(if is_backward { side.reversed() } else { side }, :filled),
  )
  ink = ink_at(tie, each(0..8) * 450)
  expect ink.any(spot => spot.y < 1750.0) and ink.any(spot => spot.y > 2250.0)
}

// Its corners go once round a point, so it never crosses itself, however lopsided it is.
fn splash(seed: u64) -> List<Point> {
  var rng = random.new(seed), corners = List<Point>()
  count = 4 + rng.below(12)
  for i in 0..count {
    (turn, reach) =
      (tau * (F64(i) + rng.float()) / F64(count), 200.0 + 1800.0 * rng.float().powi(3))
    corners.push(rounded_point(reach * turn.sin(), 2200.0 - reach * turn.cos()))
  }

  corners
}

test "a shape that doesn't cross itself is never turned inside out" (seeds: (u64, u64)) {
  crescent = arc(at(0, 2200), 900, 0, 180) + arc(at(-480, 2200), 1020, 150, -120)
  from = tracing.trace(each(splash(seeds.0), crescent), :filled)
  to = each(from.mirrored(), tracing.trace(splash(seeds.1), :filled))
  pairs = matched(from, to, :filled)
  expect is_clockwise(pairs.map(pair => pair.0)) == is_clockwise(pairs.map(pair => pair.1))
}
