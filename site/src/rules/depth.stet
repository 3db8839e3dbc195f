// Finds a position in depth for every shape, from the two views.
import ./colours { Colour }
import ./drawing { Drawing, Part, ShapeId, max_parts }
import ./geometry { Bounds, Point, sheet_reach }
import ./outline { Outline }
import ./tracing { Kind }

// Where a shape is pinned. x is to the right in the front view, and z is toward the viewer, which
// is to the right in the side view.
pub data Pin { x: Offset, z: Offset }

pub type Offset = Int where -sheet_reach <= it <= sheet_reach

// A shape with everything that's needed to turn it.
pub type Solid {
  pub readonly key id: ShapeId,
  pub readonly order: Int,  // Its place in the drawing order.
  pub readonly kind: Kind,
  pub readonly colour: Colour,
  pub readonly front: Outline,
  pub readonly side: Outline,
  pub readonly pin: Pin,
}
  // Even a guessed side is where its pin says, since the first drag makes it a drawn one.
  claim is_pin_for(@pin.z, middle(@side))

// A hand can't centre a head on a body exactly. So pins are rounded, and parts that are nearly
// level tie, which leaves the drawing order to layer them. Outlines are never rounded.
const pin_step = 50
const centre_line_pull = 100

pub fn snapped(position: Int) -> Offset {
  claim if -sheet_reach <= position <= sheet_reach { is_pin_for(result, position) }

  if position.abs() <= centre_line_pull { return 0 }
  rounded = min((position.abs() + pin_step / 2) / pin_step * pin_step, sheet_reach)
  if position < 0 { -rounded } else { rounded }
}

// Within 100 of the centre line, a pin is on it. Otherwise it's at the nearest multiple of 50, or
// the outer one of two that are as near.
spec fn is_pin_for(pin: Int, position: Int) -> Bool {
  if -100 <= position <= 100 { return pin == 0 }
  outward = if position < 0 { position - pin } else { pin - position }
  pin % 50 == 0 and -25 < outward <= 25
}

// Whether any position is pinned here.
spec fn is_pin(pin: Int) -> Bool { pin == 0 or (pin % 50 == 0 and pin.abs() >= 100) }

// Halfway from the outline's leftmost point to its rightmost.
pub spec fn middle(outline: Outline) -> Int { (outline.bounds().left + outline.bounds().right) / 2 }

// A drag on the side sheet never sends a shape the other way in depth, and one that's straight up
// or down leaves its depth alone.
pub proof fn depth_follows_a_drag(before: Solid, after: Solid, step: Point) {
  require after.side == before.side.moved(before.side.allowed_step(step))
  claim if step.x >= 0 { after.pin.z >= before.pin.z }
  claim if step.x <= 0 { after.pin.z <= before.pin.z }
}

// Returns the drawing's shapes in drawing order, with each twin right after its part.
pub fn solids(drawing: Drawing) -> List<Solid> {
  claim never panics
  claim terminates
  claim result.size <= 2 * max_parts
  claim every i, solid in result { solid.order == i }
  claim every solid in result {
    every part in drawing.parts { is_true_to(solid, part) }
  }

  claim every id: ShapeId {
    result.count(solid => solid.id == id) == if drawing.has(id) { 1 } else { 0 }
  }

  claim every a in result {
    every b in result { are_mirrored_if_twins(a, b) }
  }

  claim every a in result {
    every b in result { follow_drawing_order(a, b, drawing) }
  }

  claim every solid in result {
    every under in result {
      every part in drawing.parts { is_guessed_over(solid, under, part) }
    }
  }

  proof pigeonhole_in_range(drawing.parts, part => part.id, 0, max_parts)
  var found = List<Solid>()
  for at, part in drawing.parts {
    invariant every solid in found {
      every later in at..drawing.parts.size { solid.id.part != drawing.parts[later].id }
    }

    // Each shape of the parts so far has been found once. Saying so saves the prover a long search.
    invariant every id: ShapeId {
      found.count(solid => solid.id == id)
        == if drawing.parts[..at].any(done => done.shows_as(id)) { 1 } else { 0 }
    }

    solid = place(part, found)
    found.push(solid)
    if part.is_mirrored { found.push(solid.twin()) }
  }

  found
}

// If the solid is one of this part's shapes, it has its kind and colour and the outlines that were
// drawn for it, and is pinned at the middle of each. A side that's guessed is level with the front.
pub spec fn is_true_to(solid: Solid, part: Part) -> Bool {
  if solid.id.part == part.id {
    (solid.kind, solid.colour) == (part.kind, part.colour)
      and solid.front == if solid.id.is_twin { part.front.mirrored() } else { part.front }
      and is_pin_for(solid.pin.x, middle(solid.front))
      and (part.side is none
        or (part.side == solid.side and is_pin_for(solid.pin.z, middle(solid.side))))
      and (part.side is not none or solid.side.is_level_with(part.front))
  } else {
    true
  }
}

// Twins are pinned straight across the centre line from each other, and look alike from the side,
// even if that's only guessed.
pub spec fn are_mirrored_if_twins(a: Solid, b: Solid) -> Bool {
  if a.id.part == b.id.part and a.id.is_twin != b.id.is_twin {
    a.pin.x == -b.pin.x and a.pin.z == b.pin.z and a.side == b.side
  } else {
    true
  }
}

// The shapes of a part come after those of every part that's before it in the drawing.
pub spec fn follow_drawing_order(a: Solid, b: Solid, drawing: Drawing) -> Bool {
  every later, part in drawing.parts {
    every earlier in 0..later {
      if a.id.part == drawing.parts[earlier].id and b.id.part == part.id { a.order < b.order }
    }
  }
}

// Until its side is drawn, a shape is at least as near as each earlier one that it overlaps.
pub spec fn is_guessed_over(solid: Solid, under: Solid, part: Part) -> Bool {
  if solid.id.part == part.id and part.side is none and under.order < solid.order {
    not solid.front.bounds().overlaps(under.front.bounds()) or solid.pin.z >= under.pin.z
  } else {
    true
  }
}

fn Solid.twin(self) -> Solid {
  Solid {
    ..self,
    id: @id.other(),
    order: @order + 1,
    front: @front.mirrored(),
    pin: Pin { x: -@pin.x, z: @pin.z },
  }
}

fn place(part: Part, earlier: [Solid]) -> Solid {
  claim result.id == ShapeId { part: part.id } and result.order == earlier.size
  claim is_true_to(result, part)

  // Until its side is drawn, a part is never hidden from the front by one that it was drawn over.
  claim if part.side is none {
    every under in earlier {
      if is_drawn_over(part, under) { result.pin.z >= under.pin.z }
    }
  }

  (side, z) = match part.side {
    some(side) => (side, snapped(side.bounds().centre().x))
    none => guess_side(part, earlier)
  }

  Solid {
    id: ShapeId { part: part.id },
    order: earlier.size,
    kind: part.kind,
    colour: part.colour,
    front: part.front,
    side,
    pin: Pin { x: snapped(part.front.bounds().centre().x), z },
  }
}

fn is_drawn_over(part: Part, under: Solid) -> Bool {
  part.front.bounds().overlaps(under.front.bounds())
    or (part.is_mirrored and part.front.mirrored().bounds().overlaps(under.front.bounds()))
}

// A part that's drawn on a larger one, as an eye is on a head, is taken to lie on its surface. Any
// other is taken to be as deep as it's wide.
fn guess_side(part: Part, earlier: [Solid]) -> (Outline, Offset) {
  front = part.front.bounds()
  host: read Solid? = earlier.last_where(solid => lies_on(front, solid))
  reach = if host is none { front.width() / 2 } else { front.width() / 4 }
  var z = if host is some(solid) {
    snapped(surface(solid, front.centre()) - reach * 3 / 4)
  } else {
    0
  }

  for under in earlier {
    if is_drawn_over(part, under) { z = max(z, under.pin.z) }
  }

  (side_at(part.front, z, reach), z)
}

// Makes a side outline out of a front one. It goes `reach` to each side of its pin, or less if the
// sheet's edge is nearer.
fn side_at(front: Outline, pin: Offset, reach: Size) -> Outline {
  proved require is_pin(pin)
  claim is_pin_for(pin, middle(result))
  claim result.is_level_with(front)

  // A middle that was exactly at the limit of the centre line's pull would be pinned to that line.
  centre = if pin.abs() == centre_line_pull { pin + pin.sign() } else { pin }
  half = min(reach, sheet_reach - centre.abs())
  front.stretched(Bounds { ..front.bounds(), left: centre - half, right: centre + half })
}

// Whether the bounds have their middle on this solid, and it's a filled shape that's wider.
fn lies_on(bounds: Bounds, solid: Solid) -> Bool {
  require bounds.is_on_sheet()

  host = solid.front.bounds()
  solid.kind == :filled and host.width() > bounds.width() and bulge(host, bounds.centre()) > 0.0
}

// How near to the viewer the solid's surface is at this point, if it's shaped like an egg.
fn surface(solid: Solid, point: Point) -> Int {
  require point.is_on_sheet()
  claim -sheet_reach <= result <= 2 * sheet_reach

  side = solid.side.bounds()
  height = F64(side.width()) / 2.0 * bulge(solid.front.bounds(), point)
  side.centre().x + height.to_int_clamped()
}

// This is 1 in the middle of the oval that fills the bounds, and 0 from its edge outward.
fn bulge(bounds: Bounds, point: Point) -> F64 {
  require bounds.is_on_sheet(), point.is_on_sheet()
  claim 0.0 <= result <= 1.0

  offset = point.minus(bounds.centre())
  across = 2.0 * F64(offset.x) / F64(max(bounds.width(), 1))
  down = 2.0 * F64(offset.y) / F64(max(bounds.height(), 1))
  max(1.0 - across * across - down * down, 0.0).sqrt()
}
