// The drawing, and what the cartoonist is doing to it.
import widgets/toasts
import ./rules/colours { Colour }
import ./rules/depth { Solid }
import ./rules/drawing { Change, Drawing, PartId, ShapeId, max_parts }
import ./rules/geometry { Point }
import ./rules/gesture { Gesture, Sheet, Tool }
import ./rules/samples

pub var bear = samples.brown_bear()

pub var tool = Tool.move
pub var colour = Colour.fur
var selected: ShapeId? = none

// The gesture that's under way, and the pointer that's making it.
pub var stroke: Gesture? = none
var pointer = 0

pub live solids = depth.solids(@bear)

// The shapes as they would be if the gesture ended now.
pub live previewed = if @stroke is some(stroke) and not stroke.is_freehand() {
  preview(stroke)
} else {
  @solids
}

pub live selection: Solid? = gesture.find(@previewed, @selected)

fn preview(stroke: Gesture) -> List<Solid> {
  var draft = copy @bear
  _ = stroke.apply(edit draft)
  depth.solids(draft)
}

// Every change to the drawing comes through here.
fn commit(take changed: Drawing) {
  cancel()
  @bear = changed
}

pub fn choose_tool(chosen: Tool) {
  cancel()
  @tool = chosen
}

pub fn select(shape: ShapeId?) {
  cancel()
  @selected = shape
}

pub fn press(sheet: Sheet, point: Point, pointer_id: Int) {
  // A second finger doesn't disturb the first.
  if @stroke is not none and pointer_id != @pointer { return }
  @pointer = pointer_id
  @stroke = Gesture.begin(@solids, sheet, @tool, @colour, @selected, point)
  @selected = @stroke?.target()
}

pub fn drag(sheet: Sheet, point: Point, pointer_id: Int) {
  if edit @stroke is some(stroke) and pointer_id == @pointer and stroke.sheet == sheet {
    stroke.path.push(point)
  }
}

pub fn release(pointer_id: Int) {
  if pointer_id != @pointer { return }
  finished = @stroke.take() else return
  if finished.is_click() { return }
  var changed = @bear
  if finished.apply(edit changed) is some(shape) {
    commit(changed)
    @selected = shape
  } else {
    toasts.show("A bear can have {max_parts} parts. Delete one to make room.", kind: :warning)
  }
}

pub fn lose_pointer(pointer_id: Int) {
  if pointer_id == @pointer { cancel() }
}

pub fn cancel() { @stroke = none }

pub fn change_selected(change: Change) {
  shape = @selection?.id else return
  var changed = @bear
  changed.change(shape, change)
  commit(changed)

  // A twin that outlives its pair becomes the part itself.
  if not @bear.has(shape) { @selected = shape.other() }
}

pub fn nudge(sheet: Sheet, step: Point) {
  cancel()
  if @selection is some(solid) { change_selected(sheet.move(solid, step)) }
}

// The colour goes on the selected part, and on the parts that are drawn next.
pub fn paint(chosen: Colour) {
  @colour = chosen
  change_selected(:paint(chosen))
}

pub fn delete_selected() {
  shape = @selection?.id else return
  var changed = @bear
  changed.remove(shape.part)
  commit(changed)
  @selected = none
}

pub fn reorder(part: PartId, place: Size) {
  var changed = @bear
  changed.reorder(part, place)
  commit(changed)
}
