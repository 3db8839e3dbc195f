import json
import math { tau }
import random
import ./angle { Angle }
import ./fixtures { any_outline, at, disc, drawing_of, ink_of, part, scribble, wander }
import ./geometry { rounded_point }
import ./inking
import ./ruler

const head = ShapeId { part: 0 }
const left_ear = ShapeId { part: 1, is_twin: true }

fn bear() -> Drawing {
  drawing_of([part(disc(0, 1500, 800)), part(disc(800, 700, 200), is_mirrored: true)])
}

fn after(sheet: Sheet, tool: Tool, selected: ShapeId?, path: [Point]) -> Drawing {
  var drawing = bear()
  solids = depth.solids(drawing)
  begun = Gesture.begin(solids, sheet, tool, :honey, selected, path[0]) else return drawing
  _ = Gesture { ..begun, path }.apply(edit drawing)
  drawing
}

test "a shape that's drawn off to one side gets a twin, and one that straddles the line doesn't" {
  paw = after(:front, :oval, none, [at(-900, 3000), at(-500, 3400)]).parts[2]
  expect paw.is_mirrored and paw.front == disc(-700, 3200, 200) and paw.colour == :honey
  expect not after(:front, :oval, none, [at(-700, 2200), at(1100, 4000)]).parts[2].is_mirrored
}

test "a click changes nothing, whatever the tool" (sheet: Sheet, tool: Tool) {
  expect after(sheet, tool, head, [at(0, 1500), at(10, 1510)]) == bear()
}

test "a finger's tap reaches 8 pixels, or 30 units on a sheet so large that that's farther" {
  expect [13.0, 4.0, 3.0].map(tap_reach) == [104.0, 32.0, 30.0]
}

test "on the side sheet a pen redraws the selected part, and does nothing without one" {
  path = [at(-400, 500), at(0, 900)]
  expect after(:side, :oval, left_ear, path).parts[1].side == disc(-200, 700, 200)
  expect after(:side, :oval, none, path) == bear()
}

test "a twin's handle resizes both, and the opposite corner stays put" {
  ear = after(:front, :move, left_ear, [at(-1060, 440), at(-1160, 240)]).parts[1]
  expect ear.front.bounds() == Bounds { left: 600, top: 300, right: 1100, bottom: 900 }
}

test "working on a twin is the same as working on its part in a mirror" (numbers: List<(i8, u8)>) {
  tool = each(Tool.move, :bend, :redraw)
  path = [at(-900, 600)] + scribble(numbers[..min(numbers.size, 4)])
  edited = after(:front, tool, left_ear, path)
  expect edited.parts[0] == bear().parts[0] and edited.parts[1] != bear().parts[1]
  expect edited == after(:front, tool, left_ear.other(), path.map(point => at(-point.x, point.y)))
}

test "a part on the centre line stays on it as it's resized, and can't be turned inside out" {
  wider = after(:front, :move, head, [at(860, 2360), at(960, 2360)]).parts[0]
  expect wider.front.bounds() == Bounds { left: -900, top: 700, right: 900, bottom: 2300 }
  crushed = after(:front, :move, head, [at(860, 2360), at(-1900, 0)]).parts[0]
  expect crushed.front.bounds() == Bounds { left: -15, top: 700, right: 15, bottom: 730 }
}

test "nothing done on the side sheet changes a front outline" (
  tool: Tool,
  numbers: List<(i8, u8)>,
) {
  drawing = after(:side, tool, left_ear, [at(0, 700)] + scribble(numbers))
  expect drawing.parts.map(part => part.front) == bear().parts.map(part => part.front)
}

test "whatever is scribbled, the bear can be posed at any angle" (
  sheet: Sheet,
  tool: Tool,
  numbers: List<(i8, u8)>,
  turned: Angle,
) {
  drawing = after(sheet, tool, head, scribble(numbers))
  expect pose.pose(depth.solids(drawing), turned).size >= 3
}

test "wherever the pen strays, the ink follows the pencil line that was shown" (
  numbers: List<(i8, u8)>,
) {
  path = [at(-2500, 700)] + scribble(numbers[..min(numbers.size, 3)])
  stroke = Gesture { sheet: :front, tool: :line, aim: :add(:ink), path }
  ink = ruler.read(inking.outline_path(after(:front, :line, none, path).parts[2].front, :line))
  expect ruler.gap(ink, ruler.spots(stroke.pencil_line())) <= 15.0
}

type Pen = Tool where it is :shape | :line | :redraw

fn is_simplified(sheet: Sheet, tool: Tool, path: [Point]) -> Bool {
  begun = Gesture.begin(depth.solids(bear()), sheet, tool, :honey, head, path[0]) else return false
  Gesture { ..begun, path }.is_simplified()
}

test "only a freehand stroke of over 30,000 units is said to be simplified" (
  sheet: Sheet,
  tool: Tool,
) {
  // There are too many teeth to keep, and the last one takes the stroke past that length.
  teeth = List.filled_by(1997, i => at(i - 1000, 1500 + i % 2 * 15))
  expect not is_simplified(sheet, tool, teeth[..1996])
  expect is_simplified(sheet, tool, teeth) == (tool is :shape | :line | :redraw)
}

test "at its drawn angle, a stroke is inked within 15 of the pen's path, or is long and said to be simplified" (
  sheet: Sheet,
  pen: Pen,
  is_on_twin: Bool,
  seed: u64,
) {
  set_time_limit(120s)
  path = wander(seed, each(30, 300, 3000), each(4000, 30_000, 100_000))
  if ruler.length(ruler.spots(path)) > 30_000.0 and is_simplified(sheet, pen, path) { return }
  selected = if is_on_twin { left_ear } else { head }
  is_new = sheet == :front and pen != :redraw
  drawn = if is_new { ShapeId { part: 2 } } else { selected }
  shapes = pose.pose(depth.solids(after(sheet, pen, selected, path)), sheet.turned)
  shape = shapes.first_where(shape => shape.id == drawn) else panic("nothing was drawn")
  pencil = if is_new and pen == :line { ruler.spots(path) } else { ruler.closed(ruler.spots(path)) }
  expect ruler.gap(ink_of(shape), pencil) <= 15.0
}

test "whatever is drawn, with any tool and at any length, reads back from its file" (
  sheet: Sheet,
  tool: Tool,
  seed: u64,
) {
  set_time_limit(120s)
  drawing = after(sheet, tool, head, [at(0, 1500)] + wander(seed, 300, each(0, 4000, 400_000)))
  expect json.try_decode<Drawing>(json.encode(drawing)) == drawing
}

test "a drag from within 50 of any selected outline takes it, and any other takes what's picked" (
  seed: u64,
  kind: Kind,
  sheet: Sheet,
  is_twin: Bool,
) {
  set_time_limit(120s)
  drawn = part(any_outline(seed, kind), side: any_outline(seed +% 1, kind), is_mirrored: true)
  selected = ShapeId { part: 0, is_twin }
  outline = if sheet == :front { drawn.front_outline(is_twin) } else { drawn.side else never }
  ink = ruler.read(inking.outline_path(outline, kind))
  var rng = random.new(seed)
  for _ in 0..10 {
    (spot, turn, off) = (ink[rng.below(ink.size)], tau * rng.float(), 100.0 * rng.float())
    press = rounded_point(spot.x + off * turn.cos(), spot.y + off * turn.sin())

    // A speck lies under the pointer, as near to the viewer as it can be.
    speck = disc(press.x, press.y, 5)
    cover = match sheet {
      :front => part(speck, side: disc(2000, 100, 5))
      :side => part(disc(-2000, 100, 5), side: speck)
    }

    solids = depth.solids(drawing_of([Part { ..drawn, kind }, cover]))
    picked = picking.pick(pose.pose(solids, sheet.turned), press, selected)
    distance = ruler.stray(ruler.spots([press]), ink)
    for tool in [Tool.move, :bend] {
      begun = Gesture.begin(solids, sheet, tool, :fur, selected, press)

      // The page and the ruler each cut a curve into edges, so they can differ by a few units.
      if tool == :move and picking.pick_handle(outline.bounds(), press) is not none {
        expect begun?.aim is some(:resize(_, _))
      } else if distance <= 47.0 {
        expect begun?.target() == selected
      } else if distance >= 53.0 {
        expect begun?.target() == if tool == :bend { some(picked else selected) } else { picked }
      }
    }
  }
}

test "the selected outline is taken from exactly 50 away, and no farther" {
  expect after(:front, :move, head, [at(0, 2350), at(0, 2450)]).parts[0].front == disc(0, 1600, 800)
  expect after(:front, :move, head, [at(0, 2351), at(0, 2451)]) == bear()
}
