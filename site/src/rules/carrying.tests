import random
import ./fixtures { at, drawing_of, oval, part }
import ./geometry { sheet_height, sheet_reach }

fn any_oval(edit rng: random.Rng) -> Outline {
  (left, top) = (rng.below(3400) - 2000, rng.below(3800))
  oval(left, top, left + rng.below(600), top + rng.below(600))
}

// Up to seven parts, attached in any order. Most are mirrored, or else few moves could go sideways.
fn any_drawing(edit rng: random.Rng) -> Drawing {
  var drawing = Drawing()
  count = 1 + rng.below(7)
  for _ in 0..count {
    (front, side) = (any_oval(edit rng), any_oval(edit rng))
    _ = drawing.add(
      part(front, side: if rng.below(3) == 0 { none } else { side }, is_mirrored: rng.below(3) > 0)
    )
  }

  for _ in 0..2 * count { drawing.attach(rng.below(count), rng.below(count)) }
  drawing
}

fn any_hand(edit rng: random.Rng, drawing: Drawing, sheet: Sheet) -> Hand {
  solids = depth.solids(drawing)
  Hand { sheet, solid: solids[rng.below(solids.size)] }
}

// A slow model from the ticket's words, which works down from the hand, a shape at a time. A shape
// has a sign of -1 if it follows the twin of the one in hand, and 0 if it keeps to the centre line.
fn signs(drawing: Drawing, hand: Hand) -> Map<ShapeId, Int> {
  var found = Map<ShapeId, Int>()
  found[hand.solid.id] = 1
  if drawing.has(hand.solid.id.other()) { found[hand.solid.id.other()] = -1 }
  for _ in drawing.parts {
    for follower in drawing.parts {
      leader = follower.attached_to else continue
      sign = copy (found.get(leader) else continue)
      drawn = ShapeId { part: follower.id }
      found[drawn] = sign
      if not follower.is_mirrored { continue }
      if found.get(leader.other()) is some(other) {
        found[drawn.other()] = copy other
      } else {
        found[drawn] = 0
        found[drawn.other()] = 0
      }
    }
  }

  found
}

fn shifted(outline: Outline, across: Int, down: Int) -> List<Point> {
  outline.points.map(point => at(point.x + across, point.y + down))
}

test "any move takes all that's carried as far as the model says, and leaves the rest" (
  seed: u64,
  sheet: Sheet,
) {
  set_time_limit(120s)
  var rng = random.new(seed)
  before = any_drawing(edit rng)
  hand = any_hand(edit rng, before, sheet)
  step = at(rng.below(2001) - 1000, rng.below(2001) - 1000)
  (shown, taken) = (depth.solids(before), signs(before, hand))

  // The step is shortened a unit at a time, until nothing crosses an edge.
  var gone = copy step
  if sheet == :front and taken.any((_, sign) => sign == 0) { gone.x = 0 }
  for solid in shown {
    sign = if sheet == :side and taken.has(solid.id) {
      1
    } else {
      taken.get(solid.id) else continue
    }

    for point in sheet.outline(solid).points {
      while (point.x + sign * gone.x).abs() > sheet_reach { gone.x -= gone.x.sign() }
    }

    for point in sheet.outline(solid).points + solid.side.points {
      while not (0 <= point.y + gone.y <= sheet_height) { gone.y -= gone.y.sign() }
    }
  }

  var after = copy before
  expect hand.move(edit after, step) == gone
  for solid in shown {
    (was, now) = (before.parts[solid.id.part], after.parts[solid.id.part])
    if taken.get(solid.id) is some(sign) {
      expect now == Part { ..was, front: now.front, side: now.side }
      if sheet == :front {
        expect now.front_outline(solid.id.is_twin).points
          == shifted(solid.front, sign * gone.x, gone.y)
        expect now.side?.points == was.side.map(side => shifted(side, 0, gone.y))
      } else {
        expect now.front == was.front and now.side?.points == shifted(solid.side, gone.x, gone.y)
      }
    } else {
      expect now == was
    }
  }
}
