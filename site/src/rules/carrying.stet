// Moves or resizes the shape in hand, along with all that its part carries.
import ./depth { Solid }
import ./drawing { Change, Drawing, Part, PartId, ShapeId }
import ./geometry { Bounds, Point }
import ./gesture { Sheet }
import ./outline { Outline }
import ./picking { Corner }
import ./resizing { Handle, Stretch }

// A hand that moves its shape alone carries nothing.
pub data Hand { sheet: Sheet, solid: Solid, is_alone: Bool = false }

pub fn Hand.carries(self, drawing: Drawing, id: PartId) -> Bool {
  not @is_alone and drawing.carries(@solid.id.part, id)
}

// How a part goes along with the shape in hand, on the front sheet.
data Way {
  is_opposite: Bool,  // It follows that shape's twin, and so goes the other way across.
  is_centred: Bool,   // It's a mirrored part on a single one, or is carried by such a part.
}

fn Way.passed_on(self, carrier: Part, part: Part) -> Way {
  Way {
    is_opposite: @is_opposite != (part.attached_to?.is_twin == true),
    is_centred: @is_centred or (part.is_mirrored and not carrier.is_mirrored),
  }
}

// The part has to be in hand, or carried.
fn way_of(drawing: Drawing, held: ShapeId, part: Part) -> Way {
  if part.id == held.part { return Way { is_opposite: held.is_twin, is_centred: false } }
  carrier = drawing.part(part.carrier() else never) else never
  way_of(drawing, held, carrier).passed_on(carrier, part)
}

// A part that's in hand or carried. If it goes the opposite way, this is its mirror image, so that
// every piece takes the same step.
data Piece {
  shape: ShapeId,
  outline: Outline,  // As the sheet shows it.
  bounds: Bounds,
  extent: Bounds,  // All that a move has to keep on the sheet.
  is_centred: Bool,
}

// Has an item for each of the drawing's parts, which is none if the part stays behind.
fn Hand.pieces(self, drawing: Drawing) -> List<Piece?> {
  needs_guess =
    @sheet == :side and drawing.parts.any(part => part.side is none and @carries(drawing, part.id))
  guesses: List<Solid> = if needs_guess { depth.solids(drawing) } else { [] }
  var pieces = List<Piece?>()
  for part in drawing.parts {
    is_taken = part.id == @solid.id.part or @carries(drawing, part.id)
    pieces.push(
      if is_taken { @piece(part, way_of(drawing, @solid.id, part), guesses) } else { none }
    )
  }

  pieces
}

fn Hand.piece(self, part: Part, way: Way, guesses: [Solid]) -> Piece {
  if @sheet == :side {
    side = if part.id == @solid.id.part {
      @solid.side
    } else {
      part.side else guess_for(part, guesses)
    }

    return Piece {
      shape: ShapeId { part: part.id },
      outline: side,
      bounds: side.bounds(),
      extent: side.bounds(),
      is_centred: false,
    }
  }

  // A drawn side rises and falls with its front.
  outline = part.front_outline(way.is_opposite)
  (front, side) = (outline.bounds(), (part.side else outline).bounds())
  Piece {
    shape: ShapeId { part: part.id, is_twin: way.is_opposite },
    outline,
    bounds: front,
    extent: Bounds {
      ..front,
      top: min(front.top, side.top),
      bottom: max(front.bottom, side.bottom),
    },
    is_centred: way.is_centred,
  }
}

fn guess_for(part: Part, guesses: [Solid]) -> Outline {
  (guesses.first_where(solid => solid.id.part == part.id) else panic("every part is pinned")).side
}

// Returns as much of this step as all the pieces can take together.
fn room_for(pieces: [Piece?], step: Point) -> Point {
  var gone = step
  for item in pieces {
    piece = item else continue
    gone = piece.extent.room_for(if piece.is_centred { Point { x: 0, y: gone.y } } else { gone })
  }

  gone
}

// Returns how far the shape in hand went.
pub fn Hand.move(self, edit drawing: Drawing, step: Point) -> ignorable Point {
  pieces = @pieces(drawing)
  gone = room_for(pieces, step)
  for item in pieces {
    piece = item else continue
    change: Change = match @sheet {
      :front => :move_front(gone)
      :side => :draw_side(piece.outline.moved(gone))
    }

    drawing.change(piece.shape, change)
  }

  gone
}

pub fn Hand.resize(self, edit drawing: Drawing, corner: Corner, step: Point) {
  pieces = @pieces(drawing)
  handle = Handle {
    bounds: @sheet.outline(@solid).bounds(),
    corner,
    grows_both_ways: @sheet == :front and @solid.anchor.x == 0,
  }

  stretch = handle.pulled(step, tried => pieces.all(piece => piece?.fits(tried) != false))
  for item in pieces {
    piece = item else continue
    outline = piece.outline.stretched(stretch.of(piece.bounds, piece.is_centred))
    drawing.change(piece.shape, @sheet.draw(outline))
  }
}

fn Piece.fits(self, stretch: Stretch) -> Bool { stretch.of(@bounds, @is_centred).is_on_sheet() }

// A reason why a move falls short, which the outline in hand doesn't show.
pub type Stop = kept_to_line | at_edge(Part) | side_at_edge(Part)

pub fn Hand.stops(self, drawing: Drawing, step: Point) -> List<Stop> {
  pieces = @pieces(drawing)
  held = drawing.parts.find_where(part => part.id == @solid.id.part) else return []
  is_kept_to_line = pieces.any(piece => piece?.is_centred == true)
  (gone, own) = (room_for(pieces, step), room_for(pieces[held..held + 1], step))
  var stops = List<Stop>()
  if is_kept_to_line and is_clearly_sideways(step) { stops.push(:kept_to_line) }

  // A carried part is blamed only if it stops the move sooner than the one in hand would.
  rooms = pieces.map(piece => piece?.extent.room_for(step))
  if not is_kept_to_line
      and gone.x != own.x
      and rooms.find_where(room => room?.x == gone.x) is some(i) {
    stops.push(:at_edge(drawing.parts[i]))
  }

  stopper = if gone.y == own.y {
    held
  } else {
    rooms.find_where(room => room?.y == gone.y) else never
  }

  part = drawing.parts[stopper]
  if @sheet == :front and part.is_stopped_by_side(step) {
    stops.push(:side_at_edge(part))
  } else if stopper != held and not stops.has(:at_edge(part)) {
    stops.push(:at_edge(part))
  }

  stops
}

// A hand wanders a little to the side as it drags up or down, and more on a longer way.
fn is_clearly_sideways(step: Point) -> Bool {
  if step.y == 0 { step.x != 0 } else { step.x.abs() > 50 + step.y.abs() / 4 }
}
