import ./depth
import ./drawing { Part }
import ./fixtures { at, disc, drawing_of, part, scribble }
import ./geometry { rounded_point }
import ./inking
import ./ruler
import ./tracing { Kind }

const body = ShapeId { part: 0 }
const belly = ShapeId { part: 1 }
const tail = ShapeId { part: 2 }
const whisker = ShapeId { part: 3 }

fn shapes() -> List<Shape> {
  drawing = drawing_of([
    part(disc(0, 2000, 1000)),
    part(disc(0, 2000, 500)),
    part(disc(0, 2700, 150), side: disc(-900, 2700, 150)),
    Part { ..part(tracing.trace([at(-1900, 300), at(1900, 300)], :line)), kind: :line },
  ])

  pose.pose(depth.solids(drawing), 0)
}

test "the shape on top is picked, and the corner of its bounds isn't part of it" {
  expect pick(shapes(), at(0, 2100), none) == belly
  expect pick(shapes(), at(0, 2100), body) == belly
  expect pick(shapes(), at(450, 2450), none) == body
  expect pick(shapes(), at(900, 2900), body) is none
}

test "a hidden shape can be picked once it's selected" {
  expect pick(shapes(), at(0, 2700), none) == body
  expect pick(shapes(), at(0, 2700), tail) == tail
}

test "a line is picked from a little way off" {
  expect pick(shapes(), at(0, 365), none) == whisker
  expect pick(shapes(), at(0, 380), none) is none
}

test "the handles of a tiny shape leave it free to be dragged" {
  bounds = disc(0, 500, 15).bounds()
  expect pick_handle(bounds, at(0, 500)) is none
  expect pick_handle(bounds, at(60, 560)) == :bottom_right
  expect pick_handle(bounds, at(300, 560)) is none
}

test "a shape is picked by the outer half of its ink, just where the pen came back to its start" {
  square = tracing.trace([at(0, 100), at(1600, 100), at(1600, 1700), at(0, 1700)], :filled)
  expect pick(pose.pose(depth.solids(drawing_of([part(square)])), 0), at(-12, 150), none) == body
}

test "any shape is picked by a press anywhere on its ink" (numbers: List<(i8, u8)>, kind: Kind) {
  drawn = Part { ..part(tracing.trace(scribble(numbers[..min(numbers.size, 5)]), kind)), kind }
  shapes = pose.pose(depth.solids(drawing_of([drawn])), 0)
  ink = ruler.read(inking.outline_path(drawn.front, kind))
  for i in 1..ink.size {
    middle = rounded_point((ink[i - 1].x + ink[i].x) / 2.0, (ink[i - 1].y + ink[i].y) / 2.0)
    for step in [at(13, 0), at(-13, 0), at(0, 13), at(0, -13)] {
      expect pick(shapes, middle.plus(step), none) == ShapeId { part: 0 }
    }
  }
}
