// The whole bear at one angle. Every picture on the page, the two sheets included, is one of these.
import ./angle { Angle }
import ./colours { Colour }
import ./depth { Solid, middle }
import ./drawing { Drawing, Part, ShapeId }
import ./geometry { Point }
import ./outline { Outline, mark_count }
import ./tracing { Kind }
import ./turning { covers }

pub data Shape { key id: ShapeId, kind: Kind, colour: Colour, points: List<Point>, is_smooth: Bool }

// Returns the shapes in the order to paint them, from the back to the front.
pub fn pose(solids: [Solid], turned: Angle) -> List<Shape> {
  claim never panics
  claim terminates
  claim result.size == solids.size
  claim every i, solid in layered(solids, turned) { shows(result[i], solid, turned) }
  claim every id: ShapeId {
    result.count(shape => shape.id == id) == solids.count(solid => solid.id == id)
  }

  stack = layered(solids, turned)
  var shapes = List<Shape>()
  for at, solid in stack {
    invariant shapes.size == at and every i in 0..at { shows(shapes[i], stack[i], turned) }
    invariant every id: ShapeId {
      shapes.count(shape => shape.id == id) == stack[..at].count(done => done.id == id)
    }

    shapes.push(shape_at(solid, turned))
  }

  shapes
}

spec fn shows(shape: Shape, solid: Solid, turned: Angle) -> Bool {
  (shape.id, shape.kind, shape.colour) == (solid.id, solid.kind, solid.colour)
    and shape.points.size >= mark_count
    and (turned != angle.front or shape.looks_like(solid.front))
    and (turned != angle.side or shape.looks_like(solid.side))
    and (turned != angle.back or shape.looks_mirrored(solid.front))
    and (turned != angle.far_side or shape.looks_mirrored(solid.side))
}

spec fn Shape.looks_like(self, outline: Outline) -> Bool {
  @points == outline.points and @is_smooth == outline.is_smooth()
}

spec fn Shape.looks_mirrored(self, outline: Outline) -> Bool {
  @is_smooth == outline.is_smooth()
    and @points.size == outline.points.size
    and every i, point in outline.points { @points[i].x == -point.x and @points[i].y == point.y }
}

fn shape_at(solid: Solid, turned: Angle) -> Shape {
  claim shows(result, solid, turned)

  points = turning.points_at(solid, turned)
  is_smooth = turning.is_smooth_at(solid, turned)
  Shape { id: solid.id, kind: solid.kind, colour: solid.colour, points, is_smooth }
}

fn layered(solids: [Solid], turned: Angle) -> List<Solid> {
  claim is_permutation(result, solids)
  claim every later in 0..result.size {
    every earlier in 0..later { not covers(result[earlier], result[later], turned) }
  }

  solids.sorted_by(solid => (turning.depth_at(solid, turned), solid.order))
}

// A shape always has its part's kind and colour. At the two drawn angles it has exactly the outline
// that was drawn for it, and half a turn from them it has that outline's mirror image.
pub proof fn looks_as_drawn(drawing: Drawing, part: Part, turned: Angle, i: Size) {
  spec shapes = pose(depth.solids(drawing), turned)

  require drawing.parts.has(part), i < shapes.size, shapes[i].id.part == part.id

  spec (shape, is_twin) = (shapes[i], shapes[i].id.is_twin)
  claim shape.kind == part.kind and shape.colour == part.colour
  claim shape.points.size >= mark_count
  claim if turned == angle.front {
    if is_twin { shape.looks_mirrored(part.front) } else { shape.looks_like(part.front) }
  }

  claim if turned == angle.back {
    if is_twin { shape.looks_like(part.front) } else { shape.looks_mirrored(part.front) }
  }

  claim if turned == angle.side and part.side is some(side) { shape.looks_like(side) }
  claim if turned == angle.far_side and part.side is some(side) { shape.looks_mirrored(side) }
}

// At every angle, each part shows once, and has exactly one twin if it's mirrored, or else none.
pub proof fn has_one_twin(drawing: Drawing, part: Part, is_twin: Bool, turned: Angle) {
  require drawing.parts.has(part)

  spec id = ShapeId { part: part.id, is_twin }
  claim pose(depth.solids(drawing), turned).count(shape => shape.id == id)
    == if is_twin and not part.is_mirrored { 0 } else { 1 }

  prove drawing.has(id) == (part.is_mirrored or not is_twin)
}

// Of any two shapes in a picture, the one that covers the other is painted later. So what's proved
// of `covers`, such as that nothing flickers, is true of the pictures.
pub proof fn is_painted_in_depth_order(
  drawing: Drawing,
  turned: Angle,
  a: Solid,
  b: Solid,
  i: Size,
  j: Size,
) {
  spec solids = depth.solids(drawing)
  spec shapes = pose(solids, turned)

  require solids.has(a), solids.has(b)
  require i < shapes.size, j < shapes.size, shapes[i].id == a.id, shapes[j].id == b.id

  claim (i > j) == covers(a, b, turned)

  spec stack = layered(solids, turned)
  prove stack[i] == a and stack[j] == b
}

// What the cartoonist sees has to agree with the sheets. From the front, a part that's clearly
// farther right on the side sheet is never hidden by the other. From the side, nor is one that's
// clearly farther left on the front sheet. Rounding the pins makes no difference to that.
pub proof fn is_not_hidden_by_what_is_behind(
  drawing: Drawing,
  turned: Angle,
  near: Part,
  far: Part,
  i: Size,
  j: Size,
) {
  spec shapes = pose(depth.solids(drawing), turned)

  require drawing.parts.has(near), i < shapes.size, shapes[i].id.part == near.id
  require drawing.parts.has(far), j < shapes.size, shapes[j].id.part == far.id

  claim if turned == angle.front and near.side is some(near_side) and far.side is some(far_side) {
    middle(near_side) <= middle(far_side) + 200 or i > j
  }

  claim if turned == angle.side {
    middle(near.front_outline(shapes[i].id.is_twin))
        >= middle(far.front_outline(shapes[j].id.is_twin)) - 200
      or i > j
  }
}

// Parts that were drawn with the same middles tie at every angle, and the later one is on top.
pub proof fn later_part_wins_a_tie(
  drawing: Drawing,
  turned: Angle,
  earlier: Size,
  later: Size,
  i: Size,
  j: Size,
) {
  spec shapes = pose(depth.solids(drawing), turned)

  require earlier < later < drawing.parts.size, i < shapes.size, j < shapes.size

  spec (under, over) = (drawing.parts[earlier], drawing.parts[later])

  require shapes[i].id.part == under.id, shapes[j].id.part == over.id

  claim if under.side is some(under_side)
      and over.side is some(over_side)
      and middle(under_side) == middle(over_side)
      and middle(under.front_outline(shapes[i].id.is_twin))
        == middle(over.front_outline(shapes[j].id.is_twin)) {
    i < j
  }

  spec stack = layered(depth.solids(drawing), turned)
  spec (a, b) = (stack[i], stack[j])
  prove depth.solids(drawing).has(a) and depth.solids(drawing).has(b)
  prove a.id == shapes[i].id and b.id == shapes[j].id
  prove depth.is_true_to(a, under) and depth.is_true_to(b, over)
  prove depth.follow_drawing_order(a, b, drawing) and a.order < b.order
  is_painted_in_depth_order(drawing, turned, b, a, j, i)
}
