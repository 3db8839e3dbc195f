import json
import ./fixtures { disc, drawing_of, ink_of, oddity, part }
import ./geometry { Bounds, rounded_point }
import ./inking

fn order_at(parts: [Part], turned: Angle) -> List<Text> {
  pose(depth.solids(drawing_of(parts)), turned)
    .map(shape => { "{shape.id.part}{if shape.id.is_twin { "'" } else { "" }}" })
}

test "the tail is behind the body from the front, and the near paw is on top from the side" {
  body = part(disc(0, 2000, 900), side: disc(0, 2000, 900))
  paws = part(disc(800, 2000, 200), side: disc(200, 2000, 200), is_mirrored: true)
  tail = part(disc(0, 2600, 200), side: disc(-900, 2600, 200))
  expect order_at([body, paws, tail], 0) == ["2", "0", "1", "1'"]
  expect order_at([body, paws, tail], 900) == ["1", "0", "2", "1'"]
  expect order_at([body, paws, tail], 1800) == ["1", "1'", "0", "2"]
  expect order_at([body, paws, tail], 2700) == ["1'", "0", "2", "1"]
}

test "in a whole turn, two parts swap twice or never" (first: (i8, i8), second: (i8, i8)) {
  parts = [first, second].map(((x, z)) => {
    part(disc(Int(x) * 10, 900, 100), side: disc(Int(z) * 10, 900, 100))
  })

  solids = depth.solids(drawing_of(parts))
  var swaps = 0, bottom = layered(solids, 3599)[0].order
  for turned in 0..angle.full_turn {
    now = layered(solids, turned)[0].order
    if now != bottom { swaps += 1 }
    bottom = now
  }

  expect swaps == if solids[0].pin == solids[1].pin { 0 } else { 2 }
}

test "the back and the far side are the two drawings in a mirror, in the part's own colour" {
  ear = Part { ..part(disc(600, 500, 200), side: disc(-300, 700, 100)), colour: :moss }
  (turned, centre) =
    each((0, (600, 500)), (900, (-300, 700)), (1800, (-600, 500)), (2700, (300, 700)))
  [shape] = pose(depth.solids(drawing_of([ear])), angle.wrapped(turned)) else panic("not one shape")
  found = Bounds.around(shape.points).centre()
  expect (found.x, found.y) == centre and shape.colour == :moss and shape.kind == :filled
}

test "whatever outlines a file holds, it opens, and every shape is inked through all its points" (
  seeds: (u64, u64),
  kind: Kind,
  is_guessed: Bool,
  turned: Angle,
) {
  side = if is_guessed { none } else { some(oddity(seeds.1)) }
  odd = Part { ..part(oddity(seeds.0), side: side, is_mirrored: true), kind }
  opened = json.decode<Drawing>(json.encode(drawing_of([odd])))
  shapes = pose(depth.solids(opened), turned)
  expect shapes.size == 2
  for shape in shapes {
    ink = Set.of(ink_of(shape).map(spot => rounded_point(spot.x, spot.y)))
    expect shape.points.all(point => ink.has(point))
    expect inking.shade_width(shape.points) >= 0
  }
}
