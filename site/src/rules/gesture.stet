// What a press, a drag and a release on a sheet do to the drawing. A gesture only records the
// pointer's path, so there's nothing to take back if it's interrupted.
import ./carrying { Hand }
import ./colours { Colour }
import ./depth { Solid }
import ./drawing { Drawing, Part, ShapeId, max_parts }
import ./geometry { Bounds, Point }
import ./outline { Outline }
import ./picking { Corner }
import ./pose
import ./sheets { Sheet }
import ./tracing { Kind }

pub table Tool | label: Str {
  move         | "Move"
  bend         | "Bend"
  redraw       | "Redraw"
  shape        | "Shape"
  oval         | "Oval"
  line         | "Line"
}

pub type Aim = move(Solid) | resize(Solid, Corner) | bend(Solid) | redraw(Solid) | add(Colour)

pub type Path = List<Point> where it.size > 0

pub data Gesture {
  sheet: Sheet,
  tool: Tool,
  aim: Aim,
  path: Path,
  is_alone: Bool = false,
  reach: F64 = click_reach,
}

// A press that stays this near to where it began is a click, and changes nothing.
pub const click_reach = 30.0

// A finger slips, so it's given 8 pixels if that's farther. They're rounded up, since the path's
// points are rounded too.
pub fn tap_reach(units_in_pixel: F64) -> F64 { max((8.0 * units_in_pixel).ceil(), click_reach) }

// Returns none if there's nothing here for the tool to work on.
pub fn Gesture.begin(
  solids: [Solid],
  sheet: Sheet,
  tool: Tool,
  colour: Colour,
  selected: ShapeId?,
  point: Point,
  is_alone: Bool = false,
  reach: F64 = click_reach,
) -> Gesture? {
  in_hand = find(solids, selected)
  picked = if in_hand is some(solid) and picking.can_grip(sheet.outline(solid), solid.kind, point) {
    in_hand
  } else {
    find(solids, picking.pick(pose.pose(solids, sheet.turned), point, selected))
  }

  handle = if in_hand is some(solid) {
    picking.pick_handle(sheet.outline(solid).bounds(), point)
  } else {
    none
  }

  aim: Aim = match tool {
    :move => if handle is some(corner) { :resize(try in_hand, corner) } else { :move(try picked) }
    :bend => :bend(try (if picked is none { in_hand } else { picked }))
    :shape | :oval | :line if sheet == :front => :add(colour)
    :shape | :oval | :line | :redraw => :redraw(try in_hand)
  }

  Gesture { sheet, tool, aim, path: [point], is_alone, reach }
}

pub fn find(solids: [Solid], id: ShapeId?) -> Solid? { solids.first_where(solid => solid.id == id) }

// The shape that's being worked on, which is none for a new one.
pub fn Gesture.target(self) -> ShapeId? {
  match @aim {
    :move(solid) | :resize(solid, _) | :bend(solid) | :redraw(solid) => solid.id
    :add(_) => none
  }
}

// A freehand stroke shows as a pencil line until it's finished. Any other shows its result at once.
pub fn Gesture.is_freehand(self) -> Bool { @tool is :redraw | :shape | :line }

// The line stops at the sheet's edge, since that's where its ink will be.
pub fn Gesture.pencil_line(self) -> List<Point> { @path.map(point => point.nearest_on_sheet()) }

pub fn Gesture.is_click(self) -> Bool { @path.all(point => point.distance_to(@path[0]) <= @reach) }

// Makes the gesture's change, and returns the shape that it changed or added, if any.
pub fn Gesture.apply(self, edit drawing: Drawing) -> ShapeId? {
  claim if result is none { identical(drawing, old drawing) }
  claim (result is none)
    == (@is_click() or (@aim is :add(_) and old drawing.parts.size >= max_parts))

  // A new part goes on top, and leaves the others as they were.
  claim if @aim is :add(_) and result is some(shape) {
    drawing.parts.size == old drawing.parts.size + 1
      and drawing.parts[..drawing.parts.size - 1] == old drawing.parts
      and drawing.parts[drawing.parts.size - 1].id == shape.part
  }

  // Any drag of a shape works on that shape's part, and on no other, unless it's a move or a resize
  // and the other is carried.
  claim if not @is_click()
      and @aim is :move(solid) | :resize(solid, _) | :bend(solid) | :redraw(solid) {
    result == solid.id
      and drawing.parts.size == old drawing.parts.size
      and every i, before in old drawing.parts {
        if before.id == solid.id.part
            or (@aim is :move(_) | :resize(_, _) and @hand(solid).carries(old drawing, before.id)) {
          @aim is :move(_) or @sheet.is_only_one_changed(before, drawing.parts[i])
        } else {
          drawing.parts[i] == before
        }
      }
  }

  // A move takes all that's carried the same way, as far as they can all go.
  claim if not @is_click() and @aim is :move(solid) {
    any gone: Point {
      @hand(solid).has_moved(old drawing, drawing, gone)
        and @hand(solid).goes_as_far_as_it_can(old drawing, @step(), gone)
    }
  }

  if @is_click() { return none }
  step = @step()
  change = match @aim {
    :add(colour) => return ShapeId { part: try drawing.add(@new_part(colour, drawing)) }
    :move(solid) => {
      @hand(solid).move(edit drawing, step)
      return solid.id
    }
    :resize(solid, corner) => {
      @hand(solid).resize(edit drawing, corner, step)
      return solid.id
    }
    :bend(solid) => @sheet.draw(@sheet.outline(solid).bent(@path[0], step))
    :redraw(_) => @sheet.draw(@stroke(@kind()))
  }

  target = try @target()
  drawing.change(target, change)
  target
}

pub fn Gesture.hand(self, solid: Solid) -> Hand {
  Hand { sheet: @sheet, solid, is_alone: @is_alone }
}

fn Gesture.end(self) -> Point { @path[@path.size - 1] }

pub fn Gesture.step(self) -> Point { @end().minus(@path[0]) }

// Whether a freehand stroke's ink will have less detail than its pencil line.
pub fn Gesture.is_simplified(self) -> Bool {
  @is_freehand() and tracing.is_simplified(@pencil_line(), @kind())
}

// A part that's redrawn keeps its kind, whichever pen is used.
fn Gesture.kind(self) -> Kind {
  if @aim is :redraw(solid) { return solid.kind }
  if @tool == :line { :line } else { :filled }
}

fn Gesture.stroke(self, kind: Kind) -> Outline {
  if @tool != :oval { return tracing.trace(@pencil_line(), kind) }
  tracing.oval(Bounds.around([@path[0].nearest_on_sheet(), @end().nearest_on_sheet()]))
}

fn Gesture.new_part(self, colour: Colour, drawing: Drawing) -> Part {
  kind = @kind()
  Part {
    id: 0,
    name: unused_name(drawing, @tool.label),
    kind,
    colour: if kind == :line { :ink } else { colour },
    is_mirrored: @has_twin(),
    front: @stroke(kind),
  }
}

// A new part gets a twin if it's drawn well to one side of the centre line.
pub fn Gesture.has_twin(self) -> Bool {
  match @aim {
    :add(_) => {
      // This is asked at each move of the pen, which is too often to trace a long stroke.
      bounds = if @is_freehand() {
        Bounds.around(@pencil_line())
      } else {
        @stroke(:filled).bounds()
      }

      depth.snapped(bounds.centre().x).abs() > bounds.width() / 4
    }
    else => false
  }
}

fn unused_name(drawing: Drawing, stem: Str) -> Text {
  var number = 1
  while drawing.parts.any(part => part.name == "{stem} {number}") { number += 1 }
  "{stem} {number}"
}
