// Moves or resizes the shape in hand, along with all that its part carries.
import ./ancestry
import ./depth { Solid }
import ./drawing { Drawing, Part, PartId, ShapeId }
import ./geometry { Bounds, Point }
import ./outline { Outline }
import ./picking { Corner }
import ./resizing { Handle, Stretch }
import ./sheets { Sheet }

// A hand that moves its shape alone carries nothing.
pub data Hand { sheet: Sheet, solid: Solid, is_alone: Bool = false }

pub fn Hand.carries(self, drawing: Drawing, id: PartId) -> Bool {
  not @is_alone and drawing.carries(@solid.id.part, id)
}

fn Hand.takes(self, drawing: Drawing, part: Part) -> Bool {
  part.id == @solid.id.part or @carries(drawing, part.id)
}

// How a part goes along with the shape in hand, on the front sheet.
data Following {
  is_opposite: Bool,  // It follows that shape's twin, and so goes the other way across.
  is_centred: Bool,   // It's a mirrored part on a single one, or is carried by such a part.
}

fn Following.passed_on(self, carrier: Part, part: Part) -> Following {
  Following {
    is_opposite: @is_opposite != (part.attached_to?.is_twin == true),
    is_centred: @is_centred or (part.is_mirrored and not carrier.is_mirrored),
  }
}

fn following_of(drawing: Drawing, held: ShapeId, part: Part) -> Following {
  proved require drawing.parts.has(part)
  proved require part.id == held.part or drawing.is_carried(part.id, held.part)
  claim result.is_opposite == is_opposite(drawing, held, part.id)
  claim result.is_centred == is_centred(drawing, held.part, part.id)

  if part.id == held.part {
    return Following { is_opposite: held.is_twin, is_centred: false }
  }

  carrier = drawing.part(part.carrier() else never) else never
  following_of(drawing, held, carrier).passed_on(carrier, part)
}

// Whether the way up from this part to the shape in hand crosses to a twin an odd number of times.
spec fn is_opposite(drawing: Drawing, held: ShapeId, id: PartId) -> Bool {
  decreases ancestry.ranks_of(drawing.parts)[id]

  if id == held.part { return held.is_twin }
  leader = drawing.part(id)?.attached_to else return false
  leader.is_twin != is_opposite(drawing, held, leader.part)
}

// Whether that way goes from a mirrored part to a single one.
spec fn is_centred(drawing: Drawing, held: PartId, id: PartId) -> Bool {
  decreases ancestry.ranks_of(drawing.parts)[id]

  if id == held { return false }
  carrier = drawing.part(id)?.carrier() else return false
  is_pair_on_single(drawing, id) or is_centred(drawing, held, carrier)
}

spec fn is_pair_on_single(drawing: Drawing, id: PartId) -> Bool {
  part = drawing.part(id) else return false
  part.is_mirrored
    and part.attached_to is some(leader)
    and not drawing.has(ShapeId { part: leader.part, is_twin: true })
}

// A part that's in hand or carried. If it goes the opposite way, this is its mirror image, so that
// every piece takes the same step.
data Piece {
  shape: ShapeId,
  outline: Outline,  // As the sheet shows it.
  bounds: Bounds,
  extent: Bounds,  // All that a move has to keep on the sheet.
  is_centred: Bool,
}

// Has an item for each of the drawing's parts, which is none if the part stays behind.
fn Hand.pieces(self, drawing: Drawing) -> List<Piece?> {
  claim result.size == drawing.parts.size
  claim every i, part in drawing.parts { @is_piece_for(result[i], drawing, part) }

  needs_guess =
    @sheet == :side and drawing.parts.any(part => part.side is none and @carries(drawing, part.id))
  guesses: List<Solid> = if needs_guess { depth.solids(drawing) } else { [] }
  var pieces = List<Piece?>()
  for at, part in drawing.parts {
    invariant pieces.size == at
      and every i in 0..at { @is_piece_for(pieces[i], drawing, drawing.parts[i]) }

    pieces.push(
      if @takes(drawing, part) {
        @piece(part, following_of(drawing, @solid.id, part), guesses)
      } else {
        none
      }
    )
  }

  pieces
}

spec fn Hand.is_piece_for(self, item: Piece?, drawing: Drawing, part: Part) -> Bool {
  piece = item else return not @takes(drawing, part)
  is_twin = @sheet == :front and is_opposite(drawing, @solid.id, part.id)
  (across, down) = (@shown(drawing, part).bounds(), @beside(drawing, part).bounds())
  @takes(drawing, part)
    and piece.shape == ShapeId { part: part.id, is_twin }
    and piece.outline == @shown(drawing, part)
    and piece.is_centred == (@sheet == :front and is_centred(drawing, @solid.id.part, part.id))
    and piece.extent == Bounds {
      ..across,
      top: min(across.top, down.top),
      bottom: max(across.bottom, down.bottom),
    }
}

// The part's outline on this sheet, or its mirror image if it goes the opposite way.
spec fn Hand.shown(self, drawing: Drawing, part: Part) -> Outline {
  if @sheet == :front {
    return part.front_outline(is_opposite(drawing, @solid.id, part.id))
  }

  if part.id == @solid.id.part { return @solid.side }
  part.side
    else depth.solids(drawing).first_where(solid => solid.id.part == part.id)?.side
    else part.front
}

// The outline that rises and falls with that one, or else the same one.
spec fn Hand.beside(self, drawing: Drawing, part: Part) -> Outline {
  if @sheet == :front and part.side is some(side) { side } else { @shown(drawing, part) }
}

fn Hand.piece(self, part: Part, following: Following, guesses: [Solid]) -> Piece {
  if @sheet == :side {
    side = if part.id == @solid.id.part {
      @solid.side
    } else {
      part.side else guess_for(part, guesses)
    }

    return Piece {
      shape: ShapeId { part: part.id },
      outline: side,
      bounds: side.bounds(),
      extent: side.bounds(),
      is_centred: false,
    }
  }

  // A drawn side goes up and down too, so it has to stay on its own sheet.
  outline = part.front_outline(following.is_opposite)
  (front, side) = (outline.bounds(), (part.side else outline).bounds())
  Piece {
    shape: ShapeId { part: part.id, is_twin: following.is_opposite },
    outline,
    bounds: front,
    extent: Bounds {
      ..front,
      top: min(front.top, side.top),
      bottom: max(front.bottom, side.bottom),
    },
    is_centred: following.is_centred,
  }
}

fn guess_for(part: Part, guesses: [Solid]) -> Outline {
  (guesses.first_where(solid => solid.id.part == part.id) else panic("every part is pinned")).side
}

// Returns as much of this step as all the pieces can take together. Nothing else stops a move.
fn shared_step(pieces: [Piece?], step: Point) -> Point {
  proved require every item in pieces {
    if item is some(piece) { piece.extent.is_on_sheet() }
  }

  claim is_shared_step(pieces, step, result)

  var gone = step
  for item in pieces {
    piece = item else continue
    gone =
      piece.extent.allowed_step(if piece.is_centred { Point { x: 0, y: gone.y } } else { gone })
  }

  gone
}

spec fn is_toward(step: Point, gone: Point) -> Bool {
  min(step.x, 0) <= gone.x <= max(step.x, 0) and min(step.y, 0) <= gone.y <= max(step.y, 0)
}

spec fn is_shared_step(pieces: [Piece?], step: Point, gone: Point) -> Bool {
  is_toward(step, gone)
    and every item in pieces {
      if item is some(piece) {
        piece.extent.allowed_step(gone) == gone and (gone.x == 0 or not piece.is_centred)
      }
    }
    and (gone.x == step.x or any item in pieces {
      item is some(piece) and (piece.is_centred or piece.extent.allowed_step(step).x == gone.x)
    })
    and (gone.y == step.y or any item in pieces {
      item is some(piece) and piece.extent.allowed_step(step).y == gone.y
    })
}

// Returns how far the shape in hand went.
pub fn Hand.move(self, edit drawing: Drawing, step: Point) -> ignorable Point {
  claim @has_moved(old drawing, drawing, result)
  claim @goes_as_far_as_it_can(old drawing, step, result)

  // However far a part is moved on the front sheet, its side stays just as high against its front.
  claim if @sheet == :front {
    every i, before in old drawing.parts { drawing.parts[i].side_drop() == before.side_drop() }
  }

  pieces = @pieces(drawing)
  gone = shared_step(pieces, step)
  proof can_go_no_farther(self, drawing, pieces, step, gone)
  for at, item in pieces {
    invariant drawing.parts.size == pieces.size and every i, before in old drawing.parts {
      if i < at {
        @has_taken(old drawing, before, drawing.parts[i], gone)
      } else {
        drawing.parts[i] == before
      }
    }

    piece = item else continue
    drawing.change(piece.shape, @sheet.draw(piece.outline.moved(gone)))

    // A drawn side rises and falls with its front, or it would slide as the bear turns.
    if @sheet == :front and drawing.parts[at].side is some(side) {
      drawing.change(piece.shape, :draw_side(side.moved(Point { x: 0, y: gone.y })))
    }
  }

  gone
}

// Every part that's in hand or carried has gone exactly this far, and no other has changed.
pub spec fn Hand.has_moved(self, before: Drawing, after: Drawing, gone: Point) -> Bool {
  after.parts.size == before.parts.size
    and every i, part in before.parts { @has_taken(before, part, after.parts[i], gone) }
}

spec fn Hand.has_taken(self, drawing: Drawing, before: Part, after: Part, gone: Point) -> Bool {
  if not @takes(drawing, before) { return after == before }
  match @sheet {
    :front => after.has_gone(before, is_opposite(drawing, @solid.id, before.id), gone.x, gone.y)
      and (gone.x == 0 or not is_centred(drawing, @solid.id.part, before.id))
    :side => after.side is some(side)
      and side.is_shifted(@shown(drawing, before), gone.x, gone.y)
      and after == Part { ..before, side }
  }
}

// Each way, a move goes as far as the step, or else until one of the outlines touches its edge. But
// on the front sheet, one that carries a mirrored part on a single one goes only up or down.
pub spec fn Hand.goes_as_far_as_it_can(self, drawing: Drawing, step: Point, gone: Point) -> Bool {
  if not is_toward(step, gone) { return false }
  (gone.x == step.x or any part in drawing.parts {
    @takes(drawing, part)
      and (@shown(drawing, part).allowed_step(step).x == gone.x
        or (@sheet == :front and is_centred(drawing, @solid.id.part, part.id)))
  })
    and (gone.y == step.y or any part in drawing.parts {
      @takes(drawing, part)
        and (@shown(drawing, part).allowed_step(step).y == gone.y
          or @beside(drawing, part).allowed_step(step).y == gone.y)
    })
}

proof fn can_go_no_farther(
  hand: Hand,
  drawing: Drawing,
  pieces: [Piece?],
  step: Point,
  gone: Point,
) {
  require pieces.size == drawing.parts.size, is_shared_step(pieces, step, gone)
  require every i, part in drawing.parts { hand.is_piece_for(pieces[i], drawing, part) }
  claim hand.goes_as_far_as_it_can(drawing, step, gone)
}

// A part that carries nothing is stopped by its own outlines alone.
pub proof fn goes_by_itself(
  hand: Hand,
  before: Drawing,
  after: Drawing,
  step: Point,
  gone: Point,
  i: Size,
) {
  require hand.has_moved(before, after, gone), hand.goes_as_far_as_it_can(before, step, gone)
  require every part in before.parts { not hand.carries(before, part.id) }
  require i < before.parts.size, before.parts[i].id == hand.solid.id.part
  claim if hand.sheet == :front {
    after.parts[i].is_dragged(before.parts[i], hand.solid.id.is_twin, step)
  }

  claim if hand.sheet == :side {
    after.parts[i]
      == Part { ..before.parts[i], side: hand.solid.side.moved(hand.solid.side.allowed_step(step)) }
  }

  spec part = before.parts[i]
  spec (shown, beside) = (hand.shown(before, part), hand.beside(before, part))
  prove every other in before.parts {
    if hand.takes(before, other) { other == part }
  }

  prove shown.allowed_step(gone) == gone
  prove beside.allowed_step(gone).y == gone.y
  prove gone.x == shown.allowed_step(step).x
  prove gone.y == beside.allowed_step(shown.allowed_step(step)).y
}

// On the front sheet, a carried shape goes exactly as far as the shape that it follows, twin or
// not, and its side stays just as high against its front.
pub proof fn keeps_up_with_its_leader(
  hand: Hand,
  before: Drawing,
  after: Drawing,
  gone: Point,
  i: Size,
  j: Size,
  is_twin: Bool,
) {
  require hand.sheet == :front, hand.has_moved(before, after, gone)
  require i < before.parts.size, j < before.parts.size

  spec (part, carrier) = (before.parts[i], before.parts[j])

  require hand.carries(before, part.id),
    part.carrier() == carrier.id,
    part.is_mirrored or not is_twin

  spec follows_twin = carrier.is_mirrored and (part.attached_to?.is_twin == true) != is_twin
  spec (from, to) = (
    carrier.front_outline(follows_twin).points[0],
    after.parts[j].front_outline(follows_twin).points[0],
  )
  claim after.parts[i].front_outline(is_twin)
    .is_shifted(part.front_outline(is_twin), to.x - from.x, to.y - from.y)
  claim after.parts[i].side_drop() == part.side_drop()

  proof drawing.no_part_carries_itself(before, part.id)
}

// On the side sheet, each shape that's in hand or carried goes just as far from where it was shown.
pub proof fn goes_from_where_it_was_shown(
  hand: Hand,
  before: Drawing,
  after: Drawing,
  gone: Point,
  i: Size,
  solid: Solid,
) {
  require hand.sheet == :side, hand.has_moved(before, after, gone), i < before.parts.size
  require depth.solids(before).has(hand.solid), depth.solids(before).has(solid)
  require solid.id.part == before.parts[i].id, hand.takes(before, before.parts[i])
  claim after.parts[i].side is some(side) and side.is_shifted(solid.side, gone.x, gone.y)
  claim after.parts[i].front == before.parts[i].front

  spec solids = depth.solids(before)
  prove every other in solids {
    if other.id.part == solid.id.part { other.side == solid.side }
  }

  prove hand.shown(before, before.parts[i]) == solid.side
}

pub fn Hand.resize(self, edit drawing: Drawing, corner: Corner, step: Point) {
  claim drawing.parts.size == old drawing.parts.size
  claim every i, before in old drawing.parts {
    @has_stretched(old drawing, before, drawing.parts[i])
  }

  pieces = @pieces(drawing)
  handle = Handle {
    bounds: @sheet.outline(@solid).bounds(),
    corner,
    grows_both_ways: @sheet == :front and @solid.pin.x == 0,
  }

  stretch = handle.pulled(step, tried => pieces.all(piece => piece?.fits(tried) != false))
  for at, item in pieces {
    invariant drawing.parts.size == pieces.size and every i, before in old drawing.parts {
      if i < at {
        @has_stretched(old drawing, before, drawing.parts[i])
      } else {
        drawing.parts[i] == before
      }
    }

    piece = item else continue
    outline = piece.outline.stretched(stretch.of(piece.bounds, piece.is_centred))
    drawing.change(piece.shape, @sheet.draw(outline))
  }
}

// Only the outline on this sheet changes, and only for a part that's in hand or carried.
spec fn Hand.has_stretched(self, drawing: Drawing, before: Part, after: Part) -> Bool {
  if not @takes(drawing, before) { return after == before }
  @sheet.is_only_one_changed(before, after)
}

fn Piece.fits(self, stretch: Stretch) -> Bool { stretch.of(@bounds, @is_centred).is_on_sheet() }

// A reason why a move falls short, which the outline in hand doesn't show.
pub type Stop = kept_to_line | at_edge(Part) | side_at_edge(Part)

pub fn Hand.stops(self, drawing: Drawing, step: Point) -> List<Stop> {
  pieces = @pieces(drawing)
  held = drawing.parts.find_where(part => part.id == @solid.id.part) else return []
  is_kept_to_line = pieces.any(piece => piece?.is_centred == true)
  (gone, own) = (shared_step(pieces, step), shared_step(pieces[held..held + 1], step))
  var stops = List<Stop>()
  if is_kept_to_line and is_clearly_sideways(step) { stops.push(:kept_to_line) }

  // A carried part is blamed only if it stops the move sooner than the one in hand would.
  limits = pieces.map(piece => piece?.extent.allowed_step(step))
  if not is_kept_to_line
      and gone.x != own.x
      and limits.find_where(limit => limit?.x == gone.x) is some(i) {
    stops.push(:at_edge(drawing.parts[i]))
  }

  stopper = if gone.y == own.y {
    held
  } else {
    limits.find_where(limit => limit?.y == gone.y) else never
  }

  part = drawing.parts[stopper]
  if (pieces[stopper] else never).is_stopped_by_side(step) {
    stops.push(:side_at_edge(part))
  } else if stopper != held and not stops.has(:at_edge(part)) {
    stops.push(:at_edge(part))
  }

  stops
}

// Whether the outline on this sheet could go farther up or down than the side that goes with it.
fn Piece.is_stopped_by_side(self, step: Point) -> Bool {
  @extent.allowed_step(step).y != @bounds.allowed_step(step).y
}

// A hand wanders a little to the side as it drags up or down, and more on a longer way.
fn is_clearly_sideways(step: Point) -> Bool {
  if step.y == 0 { step.x != 0 } else { step.x.abs() > 50 + step.y.abs() / 4 }
}
