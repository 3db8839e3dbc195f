import json
import ./fixtures {
  at, attached_bear, bear_with_bow, body_id, bow_id, cornered, disc, drawing_of, ear_id, ears, fur,
  head_id, inner_ear_id, nose_id, part,
}

const twin = ShapeId { part: 0, is_twin: true }

test "only a mirrored part has a twin" {
  var drawing = ears()
  expect drawing.has(twin)
  drawing.change(twin, :mirror(false))
  expect not drawing.has(twin) and drawing.has(twin.other())
}

test "a full drawing refuses a part, until one is removed" {
  dot = part(disc(0, 500, 50))
  var drawing = drawing_of(List.filled(max_parts, dot))
  expect drawing.parts.size == max_parts
  expect drawing.add(dot) is none
  drawing.remove(7)
  expect drawing.add(dot) == 7
}

test "a part can be moved earlier or later in the drawing order" {
  var drawing = drawing_of(List.filled(3, part(disc(0, 500, 50))))
  drawing.reorder(0, 2)
  expect drawing.parts.map(part => Int(part.id)) == [1, 2, 0]
  drawing.reorder(2, 0)
  expect drawing.parts.map(part => Int(part.id)) == [2, 1, 0]
}

test "saved text reads back, unless it breaks a rule" {
  text = json.encode(drawing_of([part(disc(600, 500, 200)), part(disc(0, 900, 50))]))
  expect json.try_decode<Drawing>(text)?.parts.size == 2
  expect json.try_decode<Drawing>(text.replace(`"id":1`, `"id":0`)) is none
  expect json.try_decode<Drawing>(text.replace(`"x":600`, `"x":60000`)) is none
}

test "corners read back, unless their marks are missing, out of order or past the end" {
  furry = drawing_of([part(cornered(fur(64)))])
  text = json.encode(furry)
  expect json.try_decode<Drawing>(text) == furry
  (good, bad) = each(
    ("marks", "marx"),
    ("[0,2,", "[0,"),
    ("[0,2,", "[1,2,"),
    (",4,6,", ",6,4,"),
    (",126]", ",128]"),
  )

  expect json.try_decode<Drawing>(text.replace(good, bad)) is none
}

const right_ear = ShapeId { part: ear_id }
const left_ear = ShapeId { part: ear_id, is_twin: true }

test "a head carries its ears and what's on them, and can't be attached to any of those" {
  var drawing = attached_bear()
  expect drawing.parts.map(part => drawing.carries(head_id, part.id))
    == [false, false, true, true, true]
  for carrier in [head_id, ear_id, inner_ear_id, nose_id, bow_id] {
    drawing.attach(head_id, PartId(carrier))
    expect drawing == attached_bear()
  }

  drawing.attach(head_id, body_id)
  expect drawing.carries(body_id, inner_ear_id)
  drawing.attach(head_id, none)
  expect drawing == attached_bear()
}

test "a shape follows the nearer twin, or the one that was drawn in a tie" {
  (ear_x, x, is_twin) = each(
    (600, 1, false),
    (600, 0, false),
    (600, -1, true),
    (-600, 0, false),
    (-600, 1, true),
    (0, -900, false),
  )
  var drawing = drawing_of([part(disc(ear_x, 500, 200), is_mirrored: true), part(disc(x, 900, 50))])
  drawing.attach(1, 0)
  expect drawing.parts[1].attached_to == ShapeId { part: 0, is_twin }
}

test "which twin a shape follows is settled again only by either part's Mirrored switch" {
  var drawing = bear_with_bow()
  bow = ShapeId { part: bow_id }
  drawing.change(bow, :draw_front(drawing.parts[bow_id].front.moved(at(1800, 0))))
  drawing.change(ShapeId { part: head_id }, :mirror(true))
  expect drawing.parts[bow_id].attached_to == left_ear
  drawing.change(bow, :mirror(true))
  expect drawing.parts[bow_id].attached_to == right_ear

  // The left ear stays, and becomes the one that was drawn.
  drawing.change(left_ear, :mirror(false))
  expect drawing.parts[inner_ear_id].attached_to == ShapeId { part: ear_id }
  drawing.change(ShapeId { part: ear_id }, :mirror(true))
  expect drawing.parts[inner_ear_id].attached_to == ShapeId { part: ear_id }
  expect drawing.parts[bow_id].attached_to == ShapeId { part: ear_id, is_twin: true }
}

test "a deleted part hands its parts on, and a new part with its id doesn't get them back" {
  var drawing = attached_bear()
  drawing.remove(ear_id)
  expect drawing.add(attached_bear().parts[ear_id]) == ear_id
  expect drawing.parts.map(part => part.carrier()) == [none, none, head_id, head_id, none]
  drawing.remove(head_id)
  expect drawing.parts.all(part => part.attached_to is none)
}

test "a part that's handed on to a mirrored one follows the nearer twin" {
  var drawing = bear_with_bow()
  drawing.attach(bow_id, inner_ear_id)
  expect drawing.parts[bow_id].attached_to == ShapeId { part: inner_ear_id }
  drawing.remove(inner_ear_id)
  expect drawing.part(bow_id)?.attached_to == left_ear
}

fn with_head_on(shape: Str) -> Drawing? {
  text = json.encode(attached_bear()).replace(`"Head",`, `"Head","attached_to":` + shape + ",")
  json.try_decode<Drawing>(text)
}

test "attachments read back, unless they make a loop, or name a part or a twin that isn't there" {
  expect json.try_decode<Drawing>(json.encode(bear_with_bow())) == bear_with_bow()
  expect with_head_on(`{"part":0}`) is some(drawing) and drawing.carries(body_id, nose_id)
  bad = each(
    `{"part":1}`,
    `{"part":2}`,
    `{"part":3}`,
    `{"part":5}`,
    `{"part":60}`,
    `{"part":0,"is_twin":true}`,
  )
  expect with_head_on(bad) is none
}

test "a chain of all 60 parts reads back, and a ring of them doesn't" {
  var chain = drawing_of(List.filled(max_parts, part(disc(0, 500, 50))))
  for id in 1..max_parts { chain.attach(id, id - 1) }
  text = json.encode(chain)
  expect chain.carries(0, 59) and json.try_decode<Drawing>(text) == chain
  expect json.try_decode<Drawing>(text.replace(`"id":0,`, `"id":0,"attached_to":{"part":59},`))
    is none
}
