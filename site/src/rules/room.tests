import ./angle { Angle }
import ./drawing { Part }
import ./fixtures { any_outline, disc, drawing_of, ink_of, part }
import ./inking
import ./tracing { Kind }

test "a ball needs just the room of its circle round the spine, and its ink" {
  ball = part(disc(600, 1000, 200), side: disc(800, 1200, 200))
  room = needed_by(depth.solids(drawing_of([ball])), false)
  expect (room.across - 1228).abs() <= 2 and room.down == 1400
  wobbling = needed_by(depth.solids(drawing_of([ball])), true)
  expect wobbling == Room { across: room.across + 40, down: 1440 }
}

test "at any angle, the ink of any shape is within the room that it asked for" (
  seeds: (u64, u64),
  kind: Kind,
  is_guessed: Bool,
  start: Angle,
) {
  set_time_limit(120s)
  side = if is_guessed { none } else { some(any_outline(seeds.1, kind)) }
  solids = depth.solids(drawing_of([Part { ..part(any_outline(seeds.0, kind), side: side), kind }]))
  is_wobbly = each(false, true)
  room = needed_by(solids, is_wobbly)
  for onward in 0..angle.full_turn by 300 {
    shape = wobble.posed(solids, angle.wrapped(start + onward), is_wobbly)[0]
    for spot in ink_of(shape) {
      expect spot.x.abs() + F64(inking.line_width / 2) <= F64(room.across)

      // The page and the ruler each cut a curve into edges, so they can differ by a few units.
      expect (spot.y - 2200.0).abs() <= F64(room.down + 3)
    }
  }
}
