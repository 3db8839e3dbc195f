import ./drawing { Drawing, Part, ShapeId, max_parts }
import ./fixtures { any_outline, at, ball_and_dot, cornered, disc, drawing_of, fur, ink_of, part }
import ./outline { Outline }
import ./ruler { Spot }
import ./samples
import ./tracing { Kind }

fn first_at(drawing: Drawing, turned: Int, is_wobbly: Bool = true) -> Shape {
  posed(depth.solids(drawing), angle.wrapped(turned), is_wobbly)[0]
}

// How far README.md says that an outline may stray, measured on its ink.
fn allowed(line: [Spot]) -> F64 {
  var least = line[0], most = line[0]
  for spot in line {
    least = Spot { x: min(least.x, spot.x), y: min(least.y, spot.y) }
    most = Spot { x: max(most.x, spot.x), y: max(most.y, spot.y) }
  }

  min(40.0, max(most.x - least.x, most.y - least.y) / 10.0)
}

fn keeps_its_limit(shape: Shape, steady: Shape) -> Bool {
  shape == Shape { ..steady, points: shape.points }
    and ruler.gap(ink_of(shape), ink_of(steady)) <= allowed(ink_of(steady))
}

// The animation's angles, apart from the two that were drawn.
fn frames() -> List<Int> {
  List.filled_by(40, i => i * 90).filter(turned => turned is not 0 | 900)
}

test "in every frame, the sample bears keep their shapes and layers, and each outline wavers" {
  set_time_limit(120s)
  solids = depth.solids(each(samples.brown_bear(), samples.panda()))
  for turned in frames().map(turned => angle.wrapped(turned)) {
    (shapes, steady) = (posed(solids, turned, true), posed(solids, turned, false))
    expect steady == pose.pose(solids, turned) and shapes.size == steady.size
    for i, shape in shapes {
      expect keeps_its_limit(shape, steady[i])
      expect ruler.gap(ink_of(shape), ink_of(steady[i])) >= allowed(ink_of(steady[i])) / 4.0
    }
  }
}

test "no outline of any form or size strays past its limit" (
  seeds: (u64, u64),
  size: u8,
  is_shrunk: Bool,
  kind: Kind,
  turned: Angle,
) {
  set_time_limit(300s)
  small = Bounds { left: 0, top: 0, right: Int(size) * 2, bottom: Int(size) }
  outlines = [seeds.0, seeds.1].map(seed => {
    if is_shrunk { any_outline(seed, kind).stretched(small) } else { any_outline(seed, kind) }
  })

  drawing = drawing_of([Part { ..part(outlines[0], side: outlines[1]), kind }])
  expect keeps_its_limit(first_at(drawing, turned), first_at(drawing, turned, is_wobbly: false))
}

test "a curve whose points are far apart is held to the limit between them too" {
  corners = [at(-2000, 0), at(1300, 100), at(2000, 4400), at(-900, 3000)]
  leaping = Outline { points: List.filled_by(64, i => corners[i % 4]) }
  drawing = drawing_of([part(leaping, side: leaping)])
  for turned in frames() {
    (shape, steady) = (first_at(drawing, turned), first_at(drawing, turned, is_wobbly: false))
    expect keeps_its_limit(shape, steady) and shape != steady
  }
}

test "a speck that's too small to wobble is left as it is" {
  speck = disc(0, 500, each(0, 1, 4))
  drawing = drawing_of([part(speck, side: speck)])
  expect first_at(drawing, 450) == first_at(drawing, 450, is_wobbly: false)
}

// How far each point of the ball is outside its true circle.
fn bumps(ball: Shape) -> List<F64> {
  ball.points.map(point => point.distance_to(at(0, 2200)) - 1000.0)
}

test "whichever part it is, a ball has a few gentle bumps, stays put, and differs in each frame" {
  set_time_limit(120s)
  steady = first_at(ball_and_dot(), 450, is_wobbly: false)
  ball = Shape { ..steady, id: ShapeId { part: each(0..max_parts) } }
  seen = frames().map(turned => bumps(wobbled(ball, angle.wrapped(turned))))
  for frame, heights in seen {
    expect heights.all(height => height.abs() < 40.0) and heights.any(height => height.abs() > 20.0)
    var rises = 0, drift = Spot { x: 0.0, y: 0.0 }
    for i, height in heights {
      before = heights[(i + 63) % 64]
      if before < 0.0 <= height { rises += 1 }
      expect (height - before).abs() < 20.0

      // A ball that had slid whole would be high on one side and low on the other.
      bearing = tau * F64(i) / 64.0
      drift.x += height * bearing.cos() / 32.0
      drift.y += height * bearing.sin() / 32.0
    }

    expect 3 <= rises <= 7 and drift.x.hypot(drift.y) < 12.0
    for other in seen[..frame] {
      expect List.filled_by(64, i => (heights[i] - other[i]).abs()).any(gap => gap >= 10.0)
    }
  }
}

test "a straight line bends, whichever way it runs" {
  end = each(at(900, 0), at(0, 900), at(900, 900), at(-900, 900))
  line = tracing.trace([at(0, 2200).minus(end), at(0, 2200).plus(end)], :line)
  drawing = drawing_of([Part { ..part(line, side: line), kind: :line }])
  for turned in [90, 270, 450, 810] {
    bent = ink_of(first_at(drawing, turned))
    expect ruler.stray(bent, [bent[0], bent[bent.size - 1]]) >= 10.0
  }
}

test "points that are close together move together, however many there are" {
  drawing = drawing_of([part(cornered(fur(600)), side: cornered(fur(600)))])
  (shape, steady) = (first_at(drawing, 1800), first_at(drawing, 1800, is_wobbly: false))
  steps = List.filled_by(1200, i => shape.points[i].minus(steady.points[i]))
  expect steps.any(step => step.x.abs() > 20)
  for i in 2..1200 { expect steps[i].distance_to(steps[i - 2]) <= 3.0 }
}

test "only the two drawn angles are left exactly as they are" {
  solids = depth.solids(samples.brown_bear())
  for degrees in 0..360 {
    turned = angle.wrapped(degrees * 10)
    expect (posed(solids, turned, true) == pose.pose(solids, turned)) == (degrees is 0 | 90)
  }
}

test "no wobbling outline jumps at a key view, or where the turn joins up" {
  set_time_limit(120s)
  furry = drawing_of([part(cornered(fur(50)), side: disc(0, 2200, 1000))])
  solids = depth.solids(each(samples.brown_bear(), furry))
  key = each(0..4) * quarter_turn
  for shape in posed(solids, angle.wrapped(key), true) {
    for step in [-1, 1] {
      beside = posed(solids, angle.wrapped(key + step), true)
          .first_where(other => other.id == shape.id)
        else panic("a shape has gone")
      expect ruler.gap(ink_of(shape), ink_of(beside)) <= 8.0
    }
  }
}
