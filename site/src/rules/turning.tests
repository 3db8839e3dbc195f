import ./fixtures { at, cornered, disc, drawing_of, fur, ink_at, oddity, part, scribble, wander }
import ./drawing { Part }
import ./geometry { Bounds }
import ./ruler
import ./tracing { Kind }

fn solid_of(part: Part) -> Solid { depth.solids(drawing_of([part]))[0] }

test "a ball goes round the spine in a circle, and stays a ball" {
  degrees = each(0..360)
  ball = solid_of(part(disc(600, 1000, 200), side: disc(800, 1000, 200)))
  bounds = Bounds.around(points_at(ball, degrees * 10))
  turn = F64(degrees).to_radians()
  expect F64(bounds.centre().x).is_near(600.0 * turn.cos() + 800.0 * turn.sin(), 4.0)
  expect F64(depth_at(ball, degrees * 10) / one)
    .is_near(800.0 * turn.cos() - 600.0 * turn.sin(), 4.0)
  expect bounds.width() == 400 and bounds.height() == 400
}

test "halfway round, an outline is halfway between the two that were drawn" {
  thin = tracing.oval(Bounds { left: -100, top: 400, right: 100, bottom: 2000 })
  bounds = Bounds.around(points_at(solid_of(part(disc(0, 1000, 500), side: thin)), 450))
  expect (bounds.width() - 600).abs() <= 4 and (bounds.height() - 1300).abs() <= 4
}

test "it doesn't matter where a stroke began, or which way it ran" {
  start = each(0, 9, 32, 63)
  round = disc(0, 1000, 500)
  backward = Outline { points: (round.points[start..] + round.points[..start]).reversed() }
  expect points_at(solid_of(part(round, side: backward)), 450) == round.points
}

test "a line that's redrawn from its other end doesn't shrink to a dot halfway" {
  front = tracing.trace([at(-315, 900), at(315, 900)], :line)
  side = tracing.trace([at(315, 900), at(-315, 900)], :line)
  expect points_at(solid_of(Part { ..part(front, side: side), kind: :line }), 450) == front.points
}

test "no outline jumps as it passes a key view" (
  first: List<(i8, u8)>,
  second: List<(i8, u8)>,
  kind: Kind,
) {
  quarter = each(0..4)
  drawn = part(tracing.trace(scribble(first), kind), side: tracing.trace(scribble(second), kind))
  solid = solid_of(Part { ..drawn, kind })
  at_key = points_at(solid, quarter * quarter_turn)
  for step in [-1, 1] {
    beside = points_at(solid, angle.wrapped(quarter * quarter_turn + step))
    expect at_key.all(point => beside.any(other => point.distance_to(other) <= 8.0))
  }
}

test "the ink doesn't jump at a key view, whether each outline is smooth or has corners" (
  first: (u64, Bool),
  second: (u64, Bool),
  kind: Kind,
) {
  set_time_limit(120s)
  outlines = [first, second].map(((seed, is_smooth)) => {
    path = wander(seed, 600, 40_000)
    if is_smooth { Outline { points: path[..64] } } else { cornered(path) }
  })

  drawn = Part { ..part(outlines[0], side: outlines[1]), kind }
  key = each(0..4) * quarter_turn
  for step in [-1, 1] {
    expect ruler.gap(ink_at(drawn, key), ink_at(drawn, key + step)) <= 8.0
  }
}

test "nor does it jump for outlines that only a file could hold" (seeds: (u64, u64), kind: Kind) {
  set_time_limit(300s)
  drawn = Part { ..part(oddity(seeds.0), side: oddity(seeds.1)), kind }
  key = each(0..4) * quarter_turn
  for step in [-1, 1] {
    expect ruler.gap(ink_at(drawn, key), ink_at(drawn, key + step)) <= 8.0
  }
}

test "fur grows evenly out of a smooth ball, wherever it began and whichever way it ran" {
  (start, is_backward) = (each(0, 1, 37), each(false, true))
  tufts = fur(50)[start..] + fur(50)[..start]
  side = cornered(if is_backward { tufts.reversed() } else { tufts })
  halfway = ink_at(part(disc(0, 2200, 1000), side: side), 450)
  reaches = halfway.map(spot => spot.x.hypot(spot.y - 2200.0))
  expect reaches.all(reach => 945.0 <= reach <= 1055.0)
  for level in [955.0, 1045.0] {
    var rises = 0
    for i in 1..reaches.size {
      if reaches[i - 1] < level <= reaches[i] { rises += 1 }
    }

    expect rises == 50
  }
}
