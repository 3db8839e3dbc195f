// What the cartoonist has drawn, and the ways to change it.
import json { Json }
import ./colours { Colour }
import ./geometry { Point }
import ./outline { Outline }
import ./tracing { Kind }

// Every part is redrawn in each frame of a roll, so there has to be a limit. A sample bear has 18.
pub const max_parts = 60

pub type PartId = Int where 0 <= it < max_parts

// A mirrored part is stored once, and its twin is worked out from it, so the two can't disagree.
pub data Part is Json {
  key id: PartId,
  name: Text,
  kind: Kind,
  colour: Colour,
  is_mirrored: Bool,
  front: Outline,
  side: Outline? = none,  // Until this is drawn, the page guesses it.
}

// A part shows as one shape, or as two if it's mirrored.
pub data ShapeId { part: PartId, is_twin: Bool = false }

pub fn ShapeId.other(self) -> ShapeId { ShapeId { part: @part, is_twin: not @is_twin } }

pub fn Part.title(self) -> Text {
  if @name.is_blank() { "Unnamed part" } else { @name }
}

pub fn Part.shows_as(self, shape: ShapeId) -> Bool {
  @id == shape.part and (@is_mirrored or not shape.is_twin)
}

pub fn Part.front_outline(self, is_twin: Bool) -> Outline {
  claim if is_twin { result.is_mirror_of(@front) } else { result == @front }

  if is_twin { @front.mirrored() } else { @front }
}

// The parts are in drawing order, with the earliest first.
pub type Drawing { pub readonly parts: List<Part> = [] }
  // allow(slow-guard): there are only max_parts ids, so a longer list soon repeats one.
  claim every later in 0..@parts.size {
    every earlier in 0..later { @parts[earlier].id != @parts[later].id }
  }

pub Drawing is Json

pub fn Drawing.new() -> Drawing { Drawing {} }

pub fn Drawing.part(self, id: PartId) -> read Part? { @parts.first_where(part => part.id == id) }

pub fn Drawing.has(self, shape: ShapeId) -> Bool { @parts.any(part => part.shows_as(shape)) }

// Adds a part on top of the others, under an id that's free. Returns none if there's no room.
pub fn Drawing.add(edit self, take part: Part) -> PartId? {
  claim if result is some(id) { @parts == old @parts + [Part { ..old part, id }] }
  claim if result is none { identical(self, old self) }
  claim (result is none) == (old @parts.size >= max_parts)

  proof pigeonhole_in_range(@parts, other => other.id, 0, max_parts)
  for id in 0..max_parts {
    if @parts.all(other => other.id != id) {
      @parts.push(Part { ..part, id })
      return id
    }
  }

  spec taken = @parts.map(other => Int(other.id))
  proof pigeonhole(range_list(0, max_parts), id => id, taken)
  none
}

// A twin goes with its part.
pub fn Drawing.remove(edit self, id: PartId) {
  claim not @has(ShapeId { part: id }) and not @has(ShapeId { part: id, is_twin: true })
  claim @parts == (old @parts).filter(part => part.id != id)

  index = @parts.find_where(part => part.id == id) else return
  _ = @parts.remove(index)
}

// Moves a part to another place in the drawing order.
pub fn Drawing.reorder(edit self, id: PartId, place: Size) {
  claim is_permutation(@parts, old @parts)
  claim every i, part in @parts { part.id != id or i == min(place, @parts.size - 1) }
  claim @parts.filter(part => part.id != id) == (old @parts).filter(part => part.id != id)

  index = @parts.find_where(part => part.id == id) else return
  part = @parts.remove(index)
  spec others = @parts
  prove others == (old @parts).filter(other => other.id != id)
  @parts.insert(min(place, @parts.size), part)
  prove @parts.filter(other => other.id != id) == others
}

pub type Change =
  | rename(Text)
  | paint(Colour)
  | mirror(Bool)
  | draw_front(Outline)
  | move_front(Point)
  | draw_side(Outline)
  | forget_side

// Makes a change to one shape, which may be a twin.
pub fn Drawing.change(edit self, shape: ShapeId, change: Change) {
  // The part with this id takes the change, and no other part is touched.
  claim @parts.size == old @parts.size
  claim every i, before in old @parts {
    @parts[i]
      == if before.id == shape.part { before.changed(shape.is_twin, change) } else { before }
  }

  index = @parts.find_where(part => part.id == shape.part) else return
  @parts[index] = @parts[index].changed(shape.is_twin, change)
}

pub fn Part.changed(self, is_twin: Bool, change: Change) -> Part {
  claim result.id == @id and result.kind == @kind

  // Whichever twin is redrawn gets the new outline, and the other gets its mirror image.
  claim if change is :draw_front(outline) {
    result.front_outline(is_twin) == outline
      and result.front_outline(not is_twin) == outline.mirrored()
      and result == Part { ..self, front: result.front }
  }

  claim if change is :move_front(step) { result.is_dragged(self, is_twin, step) }

  // However far a part is moved, its side stays just as high against its front.
  claim if change is :move_front(_) { result.side_drop() == @side_drop() }

  // A name, a colour or a twin is all that these change.
  claim if change is :rename(name) { result == Part { ..self, name } }
  claim if change is :paint(colour) { result == Part { ..self, colour } }
  claim if change is :mirror(true) { result == Part { ..self, is_mirrored: true } }
  claim if change is :forget_side { result == Part { ..self, side: none } }

  // Work on the side sheet never disturbs the front outline.
  claim if change is :draw_side(outline) { result == Part { ..self, side: outline } }

  // When a pair is parted, the twin that was in hand is the one that stays.
  claim if change is :mirror(false) {
    result == Part { ..self, is_mirrored: false, front: @front_outline(is_twin) }
  }

  match change {
    :rename(name) => Part { ..self, name }
    :paint(colour) => Part { ..self, colour }
    :mirror(true) => Part { ..self, is_mirrored: true }
    :mirror(false) => Part { ..self, is_mirrored: false, front: @front_outline(is_twin) }
    :draw_front(outline) => Part {
      ..self,
      front: if is_twin { outline.mirrored() } else { outline },
    }
    :move_front(step) => @moved(if is_twin { step.mirrored() } else { step })
    :draw_side(outline) => Part { ..self, side: outline }
    :forget_side => Part { ..self, side: none }
  }
}

// How far below the start of the front outline the side one starts, if that has been drawn.
spec fn Part.side_drop(self) -> Int? { (try @side).points[0].y - @front.points[0].y }

// The twin in hand follows the step as far as the sheet allows, and the other goes just as far down
// and just as far the other way. A side outline rises or falls with them, and may stop them sooner.
pub spec fn Part.is_dragged(self, before: Part, is_twin: Bool, step: Point) -> Bool {
  free = before.front_outline(is_twin).room_for(step)
  down = if before.side is some(side) { side.room_for(free).y } else { free.y }
  @front_outline(is_twin).is_shifted(before.front_outline(is_twin), free.x, down)
    and @front_outline(not is_twin).is_shifted(before.front_outline(not is_twin), -free.x, down)
    and match before.side {
      some(was) => @side is some(side) and side.is_shifted(was, 0, down)
      none => @side is none
    }
    and self == Part { ..before, front: @front, side: @side }
}

// A part that's raised or lowered from the front takes its side outline along, so that it doesn't
// slide up and down as the bear turns.
fn Part.moved(self, step: Point) -> Part {
  down = @room_down(step)
  Part {
    ..self,
    front: @front.moved(Point { x: step.x, y: down }),
    side: @side.map(side => side.moved(Point { x: 0, y: down })),
  }
}

// How far down this step can take both outlines. It's negative for a step up.
fn Part.room_down(self, step: Point) -> Int {
  free = @front.room_for(step)
  if @side is some(side) { side.room_for(free).y } else { free.y }
}

// Whether the front outline had room for more of this step than the side one lets it take.
pub fn Part.is_stopped_by_side(self, step: Point) -> Bool {
  @room_down(step) != @front.room_for(step).y
}
