// The whole bear at one angle. Every picture on the page, the two sheets included, is one of these.
import ./angle { Angle }
import ./colours { Colour }
import ./depth { Solid }
import ./drawing { Drawing, Part, ShapeId }
import ./geometry { Point }
import ./outline { Outline, mark_count }
import ./tracing { Kind }
import ./turning { covers }

pub data Shape { key id: ShapeId, kind: Kind, colour: Colour, points: List<Point>, is_smooth: Bool }

// Returns the shapes in the order to paint them, from the back to the front.
pub fn pose(solids: [Solid], turned: Angle) -> List<Shape> {
  claim never panics
  claim terminates
  claim result.size == solids.size
  claim every i, solid in layered(solids, turned) { shows(result[i], solid, turned) }
  claim every id: ShapeId {
    result.count(shape => shape.id == id) == solids.count(solid => solid.id == id)
  }

  stack = layered(solids, turned)
  var shapes = List<Shape>()
  for at, solid in stack {
    invariant shapes.size == at and every i in 0..at { shows(shapes[i], stack[i], turned) }
    invariant every id: ShapeId {
      shapes.count(shape => shape.id == id) == stack[..at].count(done => done.id == id)
    }

    shapes.push(shape_at(solid, turned))
  }

  shapes
}

spec fn shows(shape: Shape, solid: Solid, turned: Angle) -> Bool {
  (shape.id, shape.kind, shape.colour) == (solid.id, solid.kind, solid.colour)
    and shape.points.size >= mark_count
    and (turned != angle.front or shape.looks_like(solid.front))
    and (turned != angle.side or shape.looks_like(solid.side))
    and (turned != angle.back or shape.looks_mirrored(solid.front))
    and (turned != angle.far_side or shape.looks_mirrored(solid.side))
}

spec fn Shape.looks_like(self, outline: Outline) -> Bool {
  @points == outline.points and @is_smooth == outline.is_smooth()
}

spec fn Shape.looks_mirrored(self, outline: Outline) -> Bool {
  @is_smooth == outline.is_smooth()
    and @points.size == outline.points.size
    and every i, point in outline.points { @points[i].x == -point.x and @points[i].y == point.y }
}

fn shape_at(solid: Solid, turned: Angle) -> Shape {
  claim shows(result, solid, turned)

  points = turning.points_at(solid, turned)
  is_smooth = turning.is_smooth_at(solid, turned)
  Shape { id: solid.id, kind: solid.kind, colour: solid.colour, points, is_smooth }
}

fn layered(solids: [Solid], turned: Angle) -> List<Solid> {
  claim is_permutation(result, solids)
  claim every later in 0..result.size {
    every earlier in 0..later { not covers(result[earlier], result[later], turned) }
  }

  solids.sorted_by(solid => (turning.depth_at(solid, turned), solid.order))
}

// A shape always has its part's kind and colour. At the two drawn angles it has exactly the outline
// that was drawn for it, and half a turn from them it has that outline's mirror image.
pub proof fn looks_as_drawn(drawing: Drawing, part: Part, turned: Angle, i: Size) {
  spec shapes = pose(depth.solids(drawing), turned)

  require drawing.parts.has(part), i < shapes.size, shapes[i].id.part == part.id

  spec (shape, is_twin) = (shapes[i], shapes[i].id.is_twin)
  claim shape.kind == part.kind and shape.colour == part.colour
  claim shape.points.size >= mark_count
  claim if turned == angle.front {
    if is_twin { shape.looks_mirrored(part.front) } else { shape.looks_like(part.front) }
  }

  claim if turned == angle.back {
    if is_twin { shape.looks_like(part.front) } else { shape.looks_mirrored(part.front) }
  }

  claim if turned == angle.side and part.side is some(side) { shape.looks_like(side) }
  claim if turned == angle.far_side and part.side is some(side) { shape.looks_mirrored(side) }
}

// At every angle, each part shows once, and has exactly one twin if it's mirrored, or else none.
pub proof fn has_one_twin(drawing: Drawing, part: Part, is_twin: Bool, turned: Angle) {
  require drawing.parts.has(part)

  spec id = ShapeId { part: part.id, is_twin }
  claim pose(depth.solids(drawing), turned).count(shape => shape.id == id)
    == if is_twin and not part.is_mirrored { 0 } else { 1 }

  prove drawing.has(id) == (part.is_mirrored or not is_twin)
}
