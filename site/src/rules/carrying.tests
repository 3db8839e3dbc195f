import random
import ./drawing { max_parts }
import ./fixtures { at, densest, disc, drawing_of, ears, oval, part }
import ./geometry { sheet_height, sheet_reach }
import ./gesture
import ./outline

fn after_dragging_twin(step: Point) -> Part {
  var drawing = ears()
  Hand { sheet: :front, solid: depth.solids(drawing)[1] }.move(edit drawing, step)
  drawing.parts[0]
}

test "dragging a twin outward and down takes both outward and down, on both sheets" {
  ear = after_dragging_twin(at(-150, 40))
  expect ear.front_outline(true).bounds().centre() == at(-750, 540)
  expect ear.front_outline(false) == disc(750, 540, 200)
  expect ear.side == disc(-100, 540, 100)
}

test "the side outline rises only as far as the front one could" {
  expect after_dragging_twin(at(0, -900)).side == disc(-100, 200, 100)
}

test "an outline that's pushed off the sheet stops at the edge, whole" (sheet: Sheet) {
  var drawing = drawing_of([part(disc(0, 1000, 300), side: disc(0, 1000, 300))])
  Hand { sheet, solid: depth.solids(drawing)[0] }.move(edit drawing, at(9000, -9000))
  expect shown(drawing, sheet, ShapeId { part: 0 }) == disc(1700, 300, 300)
}

fn any_oval(edit rng: random.Rng) -> Outline {
  (left, top) = (rng.below(3400) - 2000, rng.below(3800))
  oval(left, top, left + rng.below(600), top + rng.below(600))
}

// Up to seven parts, attached in any order. Most are mirrored, or else few moves could go sideways.
fn any_drawing(edit rng: random.Rng) -> Drawing {
  var drawing = Drawing()
  count = 1 + rng.below(7)
  for _ in 0..count {
    (front, side) = (any_oval(edit rng), any_oval(edit rng))
    _ = drawing.add(
      part(front, side: if rng.below(3) == 0 { none } else { side }, is_mirrored: rng.below(3) > 0)
    )
  }

  for _ in 0..2 * count { drawing.attach(rng.below(count), rng.below(count)) }
  drawing
}

fn any_hand(edit rng: random.Rng, drawing: Drawing, sheet: Sheet) -> Hand {
  solids = depth.solids(drawing)
  Hand { sheet, solid: solids[rng.below(solids.size)], is_alone: rng.below(8) == 0 }
}

// A slow model of the rule in README.md. It works down from the hand, a shape at a time. A shape
// has a sign of -1 if it follows the twin of the one in hand, and 0 if it keeps to the centre line.
fn signs(drawing: Drawing, hand: Hand) -> Map<ShapeId, Int> {
  var found = Map<ShapeId, Int>()
  found[hand.solid.id] = 1
  if drawing.has(hand.solid.id.other()) { found[hand.solid.id.other()] = -1 }
  if hand.is_alone { return found }
  for _ in drawing.parts {
    for follower in drawing.parts {
      leader = follower.attached_to else continue
      sign = copy (found.get(leader) else continue)
      drawn = ShapeId { part: follower.id }
      found[drawn] = sign
      if not follower.is_mirrored { continue }
      if found.get(leader.other()) is some(other) {
        found[drawn.other()] = copy other
      } else {
        found[drawn] = 0
        found[drawn.other()] = 0
      }
    }
  }

  found
}

fn shifted(outline: Outline, across: Int, down: Int) -> List<Point> {
  outline.points.map(point => at(point.x + across, point.y + down))
}

test "any move takes all that's carried as far as the model says, and leaves the rest" (
  seed: u64,
  sheet: Sheet,
) {
  set_time_limit(120s)
  var rng = random.new(seed)
  before = any_drawing(edit rng)
  hand = any_hand(edit rng, before, sheet)
  step = at(rng.below(2001) - 1000, rng.below(2001) - 1000)
  (solids, taken) = (depth.solids(before), signs(before, hand))

  // The step is shortened a unit at a time, until nothing crosses an edge.
  var gone = copy step
  if sheet == :front and taken.any((_, sign) => sign == 0) { gone.x = 0 }
  for solid in solids {
    sign = if sheet == :side and taken.has(solid.id) {
      1
    } else {
      taken.get(solid.id) else continue
    }

    for point in sheet.outline(solid).points {
      while (point.x + sign * gone.x).abs() > sheet_reach { gone.x -= gone.x.sign() }
    }

    for point in sheet.outline(solid).points + solid.side.points {
      while not (0 <= point.y + gone.y <= sheet_height) { gone.y -= gone.y.sign() }
    }
  }

  var after = copy before
  expect hand.move(edit after, step) == gone
  for solid in solids {
    (was, now) = (before.parts[solid.id.part], after.parts[solid.id.part])
    if taken.get(solid.id) is some(sign) {
      expect now == Part { ..was, front: now.front, side: now.side }
      if sheet == :front {
        expect now.front_outline(solid.id.is_twin).points
          == shifted(solid.front, sign * gone.x, gone.y)
        expect now.side?.points == was.side.map(side => shifted(side, 0, gone.y))
      } else {
        expect now.front == was.front and now.side?.points == shifted(solid.side, gone.x, gone.y)
      }
    } else {
      expect now == was
    }
  }
}

// Where a place goes when the span `from` is stretched onto the span `to`.
fn ideal(place: Int, from: (Int, Int), to: (Int, Int)) -> F64 {
  F64(to.0) + F64(place - from.0) * F64(to.1 - to.0) / F64(from.1 - from.0)
}

test "any resize stretches all that's carried in proportion, and is cut short only at an edge" (
  seed: u64,
  sheet: Sheet,
  corner: Corner,
) {
  set_time_limit(120s)
  var rng = random.new(seed)
  before = any_drawing(edit rng)
  hand = any_hand(edit rng, before, sheet)
  step = at(rng.below(2001) - 1000, rng.below(2001) - 1000)
  (held, taken) = (hand.solid.id, signs(before, hand))
  var after = copy before, loose = copy before
  hand.resize(edit after, corner, step)
  for part in before.parts { loose.attach(part.id, none) }
  hand.resize(edit loose, corner, step)
  from = sheet.outline(hand.solid).bounds()
  (to, free) = (shown(after, sheet, held).bounds(), shown(loose, sheet, held).bounds())

  // A flat line has no proportions, and has a test of its own.
  if from.width() == 0 or from.height() == 0 { return }
  var gap_across = sheet_reach, gap_down = sheet_height
  for solid in depth.solids(before) {
    (was, now) = (before.parts[solid.id.part], after.parts[solid.id.part])
    sign = taken.get(solid.id) else {
      expect now == was
      continue
    }

    expect now
      == if sheet == :front {
        Part { ..was, front: now.front }
      } else {
        Part { ..was, side: now.side else never }
      }

    stretched = shown(after, sheet, solid.id)
    for i, point in sheet.outline(solid).points {
      x = match if sheet == :side { 1 } else { sign } {
        0 => ideal(point.x, (0, from.width()), (0, to.width()))
        1 => ideal(point.x, (from.left, from.right), (to.left, to.right))
        else => ideal(point.x, (-from.right, -from.left), (-to.right, -to.left))
      }

      y = ideal(point.y, (from.top, from.bottom), (to.top, to.bottom))
      found = stretched.points[i]
      expect (F64(found.x) - x).abs() <= 2.0 and (F64(found.y) - y).abs() <= 2.0
      if solid.id.part != held.part {
        gap_across = min(gap_across, sheet_reach - found.x.abs())
        gap_down = min(gap_down, min(found.y, sheet_height - found.y))
      }
    }
  }

  // One more unit of growth in hand moves a distant point by this much, at most.
  expect to.width() == free.width() or gap_across <= 2 * sheet_reach / from.width() + 2
  expect to.height() == free.height() or gap_down <= sheet_height / from.height() + 2
  expect to.width() <= free.width() and to.height() <= free.height()
}

fn shown(drawing: Drawing, sheet: Sheet, shape: ShapeId) -> Outline {
  sheet.outline(gesture.find(depth.solids(drawing), shape) else panic("no such shape"))
}

test "what a flat line carries keeps its size and its distance, and stops it at the edge" {
  var drawing = drawing_of([part(oval(500, 1000, 500, 2000)), part(oval(600, 1000, 800, 1200))])
  drawing.attach(1, 0)
  Hand { sheet: :front, solid: depth.solids(drawing)[0] }.resize(
    edit drawing,
    :bottom_right,
    at(400, 1000),
  )
  expect drawing.parts[0].front.bounds()
    == Bounds { left: 700, top: 1000, right: 700, bottom: 3000 }
  expect drawing.parts[1].front.bounds()
    == Bounds { left: 800, top: 1000, right: 1000, bottom: 1400 }
  Hand { sheet: :front, solid: depth.solids(drawing)[1] }.move(edit drawing, at(900, 0))
  Hand { sheet: :front, solid: depth.solids(drawing)[0] }.resize(
    edit drawing,
    :bottom_right,
    at(900, 0),
  )
  expect drawing.parts.map(part => part.front.bounds().right) == [800, 2000]
}

test "the largest drawing is moved and resized as one chain, on both sheets" (sheet: Sheet) {
  set_time_limit(120s)
  var chain = drawing_of(List.filled(max_parts, part(densest(), is_mirrored: true)))
  for id in 1..max_parts { chain.attach(id, id - 1) }
  last = ShapeId { part: max_parts - 1 }
  was = shown(chain, sheet, last)
  Hand { sheet, solid: depth.solids(chain)[0] }.move(edit chain, at(100, 100))
  expect shown(chain, sheet, last).points == shifted(was, 100, 100)
  Hand { sheet, solid: depth.solids(chain)[0] }.resize(edit chain, :bottom_right, at(0, 500))
  expect shown(chain, sheet, last).bounds().bottom == was.bounds().bottom + 600
}
