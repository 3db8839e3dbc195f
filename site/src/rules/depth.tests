import ./fixtures { at, disc, drawing_of, part }

fn pins(parts: [Part]) -> List<(Int, Int)> {
  solids(drawing_of(parts)).map(solid => (solid.pin.x, solid.pin.z))
}

test "the front view gives x, the side view gives z, and a twin is across the centre line" {
  ear = part(disc(600, 500, 200), side: disc(-300, 500, 100), is_mirrored: true)
  expect pins([ear]) == [(600, -300), (-600, -300)]
}

test "a part that's a little off the centre line is pinned to it" {
  expect pins([part(disc(70, 900, 600), side: disc(-90, 900, 600))]) == [(0, 0)]
  expect pins([part(disc(130, 900, 600), side: disc(-170, 900, 600))]) == [(150, -150)]
}

test "an eye is guessed to be on the head's surface, and follows when the head is moved" {
  // The surface is at 800 where x is 600, and the eye sinks 30 into it.
  eye = part(disc(600, 1500, 80))
  expect pins([part(disc(0, 1500, 1000)), eye]) == [(0, 0), (600, 750)]
  head = part(disc(0, 1500, 1000), side: disc(500, 1500, 1000))
  expect pins([head, eye]) == [(0, 500), (600, 1250)]
  guess = solids(drawing_of([head, eye]))[1].side
  expect guess.bounds() == Bounds { left: 1210, top: 1420, right: 1290, bottom: 1580 }
}

test "a head that only touches the body is guessed to be round, and level with it" {
  found = solids(drawing_of([part(disc(0, 2500, 1000)), part(disc(0, 1000, 700))]))
  expect found[1].pin.z == 0 and found[1].side == disc(0, 1000, 700)
}

test "a part whose twin is drawn over something is guessed to be in front of it" {
  pot = part(disc(-900, 2000, 200), side: disc(700, 2000, 200))
  paws = part(disc(900, 2000, 300), is_mirrored: true)
  expect pins([pot, paws]) == [(-900, 700), (900, 700), (-900, 700)]
}

test "a guess is raised by a part that it touches, on any side, and not by one that it misses" {
  pot = part(disc(0, 2000, 200), side: disc(700, 2000, 200))
  (x, y) = each((1, 0), (-1, 0), (0, 1), (0, -1))
  expect pins([pot, part(disc(x * 500, 2000 + y * 500, 300))])[1].1 == 700
  expect pins([pot, part(disc(x * 501, 2000 + y * 501, 300))])[1].1 == 0
}

test "pins are pulled to the centre line from 100 away, and halves are rounded outward" {
  expect [100, 101, 124, 125, 2000].map(snapped) == [0, 100, 100, 150, 2000]
  expect [-100, -101, -124, -125, -2000].map(snapped) == [0, -100, -100, -150, -2000]
}

test "a side is guessed for a mere dot, and for a part that fills the sheet" {
  dot = Outline { points: List.filled(64, at(2000, 4400)) }
  whole = tracing.oval(Bounds { left: -2000, top: 0, right: 2000, bottom: 4400 })
  expect pins([part(dot), part(dot), part(whole)]) == [(2000, 0), (2000, 0), (0, 0)]
  expect pins([part(whole, side: dot), part(disc(0, 2200, 50))]) == [(0, 2000), (0, 2000)]
}

test "a guess that's 100 from the centre line keeps its depth when it's only lowered" {
  z = each(110, -110)
  head = part(disc(0, 1500, 1000), side: tracing.oval(Bounds {
    left: z,
    top: 500,
    right: z,
    bottom: 2500,
  }))

  eye = part(disc(0, 1500, 8))
  guess = solids(drawing_of([head, eye]))[1]
  lowered = Part { ..eye, side: guess.side.moved(at(0, 20)) }
  expect guess.pin.z.abs() == 100 and pins([head, lowered])[1].1 == guess.pin.z
}
