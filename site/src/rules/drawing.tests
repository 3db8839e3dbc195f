import json
import ./fixtures { at, cornered, disc, drawing_of, fur, part }

const twin = ShapeId { part: 0, is_twin: true }

fn ears() -> Drawing {
  drawing_of([part(disc(600, 500, 200), side: disc(-100, 500, 100), is_mirrored: true)])
}

test "dragging a twin outward and down takes both outward and down, on both sheets" {
  var drawing = ears()
  drawing.change(twin, :move_front(at(-150, 40)))
  ear = drawing.parts[0]
  expect ear.front_outline(true).bounds().centre() == at(-750, 540)
  expect ear.front_outline(false) == disc(750, 540, 200)
  expect ear.side == disc(-100, 540, 100)
}

test "the side outline rises only as far as the front one could" {
  var drawing = ears()
  drawing.change(twin, :move_front(at(0, -900)))
  expect drawing.parts[0].side == disc(-100, 200, 100)
}

test "only a mirrored part has a twin" {
  var drawing = ears()
  expect drawing.has(twin)
  drawing.change(twin, :mirror(false))
  expect not drawing.has(twin) and drawing.has(twin.other())
}

test "a full drawing refuses a part, until one is removed" {
  dot = part(disc(0, 500, 50))
  var drawing = drawing_of(List.filled(max_parts, dot))
  expect drawing.parts.size == max_parts
  expect drawing.add(dot) is none
  drawing.remove(7)
  expect drawing.add(dot) == 7
}

test "a part can be moved earlier or later in the drawing order" {
  var drawing = drawing_of(List.filled(3, part(disc(0, 500, 50))))
  drawing.reorder(0, 2)
  expect drawing.parts.map(part => Int(part.id)) == [1, 2, 0]
  drawing.reorder(2, 0)
  expect drawing.parts.map(part => Int(part.id)) == [2, 1, 0]
}

test "saved text reads back, unless it breaks a rule" {
  text = json.encode(drawing_of([part(disc(600, 500, 200)), part(disc(0, 900, 50))]))
  expect json.try_decode<Drawing>(text)?.parts.size == 2
  expect json.try_decode<Drawing>(text.replace(`"id":1`, `"id":0`)) is none
  expect json.try_decode<Drawing>(text.replace(`"x":600`, `"x":60000`)) is none
}

test "corners read back, unless their marks are missing, out of order or past the end" {
  furry = drawing_of([part(cornered(fur(64)))])
  text = json.encode(furry)
  expect json.try_decode<Drawing>(text) == furry
  (good, bad) = each(
    ("marks", "marx"),
    ("[0,2,", "[0,"),
    ("[0,2,", "[1,2,"),
    (",4,6,", ",6,4,"),
    (",126]", ",128]"),
  )

  expect json.try_decode<Drawing>(text.replace(good, bad)) is none
}
