// What the cartoonist has drawn, and the ways to change it.
import json { Json }
import ./ancestry
import ./colours { Colour }
import ./geometry { Point }
import ./outline { Outline }
import ./tracing { Kind }

// Every part is redrawn in each frame of a roll, so there has to be a limit. A sample bear has 18.
pub const max_parts = 60

pub type PartId = Int where 0 <= it < max_parts

// A mirrored part is stored once, and its twin is worked out from it, so the two can't disagree.
pub data Part is Json {
  key id: PartId,
  name: Text,
  kind: Kind,
  colour: Colour,
  is_mirrored: Bool,
  front: Outline,
  side: Outline? = none,         // Until this is drawn, the page guesses it.
  attached_to: ShapeId? = none,  // The shape that it follows. Its twin follows that shape's twin.
}

// A part shows as one shape, or as two if it's mirrored.
pub data ShapeId is Json { part: PartId, is_twin: Bool = false }

pub fn ShapeId.other(self) -> ShapeId { ShapeId { part: @part, is_twin: not @is_twin } }

pub fn Part.title(self) -> Text {
  if @name.is_blank() { "Unnamed part" } else { @name }
}

pub fn Part.shows_as(self, shape: ShapeId) -> Bool {
  @id == shape.part and (@is_mirrored or not shape.is_twin)
}

pub fn Part.front_outline(self, is_twin: Bool) -> Outline {
  claim if is_twin { result.is_mirror_of(@front) } else { result == @front }

  if is_twin { @front.mirrored() } else { @front }
}

// The part that this one is attached to.
pub fn Part.carrier(self) -> PartId? { @attached_to?.part }

// The shape that this part follows when it's attached to that one.
fn Part.hold_on(self, carrier: Part?) -> ShapeId? { (try carrier).nearer_twin(self) }

spec fn Part.attached(self, carrier: Part?) -> Part {
  Part { ..self, attached_to: @hold_on(carrier) }
}

// If this part was attached to `from`, it's now attached to `to`.
spec fn Part.handed_on(self, from: PartId, to: Part?) -> Part {
  if @carrier() == from { @attached(to) } else { self }
}

// The one of this part's shapes whose middle is nearer to the other part's on the front sheet. In a
// tie, it's the one that was drawn.
pub fn Part.nearer_twin(self, other: Part) -> ShapeId {
  claim @shows_as(result)
  claim result.is_twin
    == (@is_mirrored and gap(@front.mirrored(), other.front) < gap(@front, other.front))

  (ours, theirs) = (@front.bounds(), other.front.bounds())
  is_across = (ours.left + ours.right).sign() * (theirs.left + theirs.right).sign() < 0
  ShapeId { part: @id, is_twin: @is_mirrored and is_across }
}

// Twice the distance across from one outline's middle to the other's. Twins are level with each
// other, so that settles which is nearer.
spec fn gap(a: Outline, b: Outline) -> Int {
  (a.bounds().left + a.bounds().right - b.bounds().left - b.bounds().right).abs()
}

// The parts are in drawing order, with the earliest first.
pub type Drawing { pub readonly parts: List<Part> = [] }
  // allow(slow-guard): there are only max_parts ids, so a longer list soon repeats one.
  claim every later in 0..@parts.size {
    every earlier in 0..later { @parts[earlier].id != @parts[later].id }
  }
  // No part is attached to one that's gone, or to a twin that isn't there.
  // allow(slow-guard): the claim above has limited the list to max_parts.
  claim every part in @parts {
    if part.attached_to is some(shape) { @parts.any(other => other.shows_as(shape)) }
  }
  claim ancestry.has_no_loop(@parts)

pub Drawing is Json

pub fn Drawing.new() -> Drawing { Drawing {} }

pub fn Drawing.part(self, id: PartId) -> read Part? { @parts.first_where(part => part.id == id) }

pub fn Drawing.has(self, shape: ShapeId) -> Bool { @parts.any(part => part.shows_as(shape)) }

// A part carries those that are attached to it, and all that they carry.
pub spec fn Drawing.is_carried(self, id: PartId, by: PartId) -> Bool {
  decreases ancestry.ranks_of(@parts)[id]

  carrier = @part(id)?.carrier() else return false
  carrier == by or @is_carried(carrier, by)
}

pub fn Drawing.carries(self, by: PartId, id: PartId) -> Bool {
  claim result == @is_carried(id, by)

  carrier = @part(id)?.carrier() else return false
  carrier == by or @carries(by, carrier)
}

pub proof fn no_part_carries_itself(drawing: Drawing, id: PartId) {
  claim not drawing.is_carried(id, id)

  carrier_ranks_first(drawing, id, id)
}

proof fn carrier_ranks_first(drawing: Drawing, id: PartId, by: PartId) {
  claim if drawing.is_carried(id, by) {
    ancestry.ranks_of(drawing.parts)[by] < ancestry.ranks_of(drawing.parts)[id]
  }

  decreases ancestry.ranks_of(drawing.parts)[id]

  if drawing.part(id)?.carrier() is some(carrier) { carrier_ranks_first(drawing, carrier, by) }
}

pub fn Drawing.can_attach(self, id: PartId, carrier: PartId) -> Bool {
  claim result
    == (@has(ShapeId { part: carrier }) and carrier != id and not @is_carried(carrier, id))

  @part(carrier) is not none and carrier != id and not @carries(id, carrier)
}

// Attaches a part to another, or to nothing. It's left as it was if that would make a loop.
pub fn Drawing.attach(edit self, id: PartId, carrier: PartId?) {
  spec is_allowed = if carrier is some(chosen) { old @can_attach(id, chosen) } else { true }
  claim @parts.size == old @parts.size
  claim every i, before in old @parts {
    @parts[i]
      == if before.id == id and is_allowed {
        before.attached(find(old @parts, carrier))
      } else {
        before
      }
  }

  if carrier is some(chosen) and not @can_attach(id, chosen) { return }
  index = @parts.find_where(part => part.id == id) else return
  spec ranks = @ranks_with_last(id)
  @parts[index].attached_to = @parts[index].hold_on(find(@parts, carrier))
  proof ancestry.ranking_rules_out_loops(@parts, ranks)
}

// Ranks this part, and all that it carries, after every other.
spec fn Drawing.ranks_with_last(self, last: PartId) -> [Int] {
  claim result.size == max_parts
  claim every id: PartId {
    result[id]
      == ancestry.ranks_of(@parts)[id]
        + if id == last or @is_carried(id, last) { max_parts + 1 } else { 0 }
  }

  range_list(0, max_parts).map(
    id => ancestry.ranks_of(@parts)[id]
      + if id == last or @is_carried(id, last) { max_parts + 1 } else { 0 }
  )
}

fn find(parts: [Part], id: PartId?) -> Part? { parts.first_where(part => part.id == id) }

// Adds a part on top of the others, under an id that's free, and attached to nothing. Returns none
// if there's no room.
pub fn Drawing.add(edit self, take part: Part) -> PartId? {
  claim if result is some(id) {
    @parts == old @parts + [Part { ..old part, id, attached_to: none }]
  }

  claim if result is none { identical(self, old self) }
  claim (result is none) == (old @parts.size >= max_parts)

  proof pigeonhole_in_range(@parts, other => other.id, 0, max_parts)
  for id in 0..max_parts {
    if @parts.all(other => other.id != id) {
      @parts.push(Part { ..part, id, attached_to: none })
      proof ancestry.ranking_rules_out_loops(@parts, ancestry.ranks_of(old @parts))
      return id
    }
  }

  spec taken = @parts.map(other => Int(other.id))
  proof pigeonhole(range_list(0, max_parts), id => id, taken)
  none
}

// A twin goes with its part. Those that were attached to it are handed on to its own carrier.
pub fn Drawing.remove(edit self, id: PartId) {
  claim not @has(ShapeId { part: id }) and not @has(ShapeId { part: id, is_twin: true })
  spec others = (old @parts).filter(part => part.id != id)
  spec heir = find(old @parts, (old self).part(id)?.carrier())
  claim @parts.size == others.size
  claim every i, before in others { @parts[i] == before.handed_on(id, heir) }

  index = @parts.find_where(part => part.id == id) else return
  removed = @parts.remove(index)
  carrier = find(@parts, removed.carrier())
  prove @parts == others
  prove (old self).part(id) == removed
  prove removed.carrier() != id
  prove carrier == heir
  hand_on(edit @parts, id, carrier)
  proof ancestry.ranking_rules_out_loops(@parts, ancestry.ranks_of(old @parts))
}

fn hand_on(edit parts: List<Part>, from: PartId, to: Part?) {
  claim parts.size == old parts.size
  claim every i, before in old parts { parts[i] == before.handed_on(from, to) }

  for edit part in parts {
    if part.carrier() == from { part.attached_to = part.hold_on(to) }
  }
}

// Moves a part to another place in the drawing order.
pub fn Drawing.reorder(edit self, id: PartId, place: Size) {
  claim is_permutation(@parts, old @parts)
  claim every i, part in @parts { part.id != id or i == min(place, @parts.size - 1) }
  claim @parts.filter(part => part.id != id) == (old @parts).filter(part => part.id != id)

  index = @parts.find_where(part => part.id == id) else return
  part = @parts.remove(index)
  spec others = @parts
  prove others == (old @parts).filter(other => other.id != id)
  @parts.insert(min(place, @parts.size), part)
  prove @parts.filter(other => other.id != id) == others
  proof ancestry.ranking_rules_out_loops(@parts, ancestry.ranks_of(old @parts))
}

pub type Change =
  | rename(Text)
  | paint(Colour)
  | mirror(Bool)
  | draw_front(Outline)
  | draw_side(Outline)
  | forget_side

// Makes a change to one shape, which may be a twin.
pub fn Drawing.change(edit self, shape: ShapeId, change: Change) {
  spec is_switch = change is :mirror(is_on)
    and (old @parts).any(part => part.id == shape.part and part.is_mirrored != is_on)

  // The part with this id takes the change, and no other part is touched.
  claim @parts.size == old @parts.size
  claim if not is_switch {
    every i, before in old @parts {
      @parts[i]
        == if before.id == shape.part { before.changed(shape.is_twin, change) } else { before }
    }
  }

  // But if its twin comes or goes, it's attached afresh, and so are those attached to it.
  claim if is_switch {
    every i, before in old @parts {
      @parts[i]
        == if before.id == shape.part {
          before.changed(shape.is_twin, change).attached(find(old @parts, before.carrier()))
        } else {
          before.handed_on(shape.part, find(@parts, shape.part))
        }
    }
  }

  index = @parts.find_where(part => part.id == shape.part) else return
  var changed = @parts[index].changed(shape.is_twin, change)
  if changed.is_mirrored != @parts[index].is_mirrored {
    changed.attached_to = changed.hold_on(find(@parts, changed.carrier()))
    hand_on(edit @parts, shape.part, changed)
  }

  @parts[index] = changed
  proof ancestry.ranking_rules_out_loops(@parts, ancestry.ranks_of(old @parts))
}

pub fn Part.changed(self, is_twin: Bool, change: Change) -> Part {
  claim result.id == @id and result.kind == @kind and result.attached_to == @attached_to

  // Whichever twin is redrawn gets the new outline, and the other gets its mirror image.
  claim if change is :draw_front(outline) {
    result.front_outline(is_twin) == outline
      and result.front_outline(not is_twin) == outline.mirrored()
      and result == Part { ..self, front: result.front }
  }

  // A name, a colour or a twin is all that these change.
  claim if change is :rename(name) { result == Part { ..self, name } }
  claim if change is :paint(colour) { result == Part { ..self, colour } }
  claim if change is :mirror(true) { result == Part { ..self, is_mirrored: true } }
  claim if change is :forget_side { result == Part { ..self, side: none } }

  // Work on the side sheet never disturbs the front outline.
  claim if change is :draw_side(outline) { result == Part { ..self, side: outline } }

  // When a pair is parted, the twin that was in hand is the one that stays.
  claim if change is :mirror(false) {
    result == Part { ..self, is_mirrored: false, front: @front_outline(is_twin) }
  }

  match change {
    :rename(name) => Part { ..self, name }
    :paint(colour) => Part { ..self, colour }
    :mirror(true) => Part { ..self, is_mirrored: true }
    :mirror(false) => Part { ..self, is_mirrored: false, front: @front_outline(is_twin) }
    :draw_front(outline) => Part {
      ..self,
      front: if is_twin { outline.mirrored() } else { outline },
    }
    :draw_side(outline) => Part { ..self, side: outline }
    :forget_side => Part { ..self, side: none }
  }
}

// The rest of this file says what a move does to one part, for the claims in carrying.stet.

// How far below the start of the front outline the side one starts, if that has been drawn.
pub spec fn Part.side_drop(self) -> Int? { (try @side).points[0].y - @front.points[0].y }

// The twin in hand follows the step as far as the sheet allows, and the other goes just as far down
// and just as far the other way. A side outline rises or falls with them, and may stop them sooner.
pub spec fn Part.is_dragged(self, before: Part, is_twin: Bool, step: Point) -> Bool {
  free = before.front_outline(is_twin).allowed_step(step)
  down = if before.side is some(side) { side.allowed_step(free).y } else { free.y }
  @has_gone(before, is_twin, free.x, down)
}

// This twin has gone just so far, and the other as far in the mirror. A side that was drawn has
// gone as far down, one that was guessed still is, and nothing else has changed.
pub spec fn Part.has_gone(self, before: Part, is_twin: Bool, across: Int, down: Int) -> Bool {
  @front_outline(is_twin).is_shifted(before.front_outline(is_twin), across, down)
    and @front_outline(not is_twin).is_shifted(before.front_outline(not is_twin), -across, down)
    and match before.side {
      some(was) => @side is some(side) and side.is_shifted(was, 0, down)
      none => @side is none
    }
    and self == Part { ..before, front: @front, side: @side }
}
