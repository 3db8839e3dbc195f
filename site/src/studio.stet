// The drawing, and what the cartoonist is doing to it.
import router
import storage
import widgets/toasts
import ./history { Run }
import ./rules/carrying { Hand }
import ./rules/colours { Colour }
import ./rules/depth { Solid }
import ./rules/drawing { Change, Drawing, PartId, ShapeId, max_parts }
import ./rules/geometry { Point }
import ./rules/gesture { Gesture, Tool }
import ./rules/picking
import ./rules/pose
import ./rules/samples
import ./rules/sheets { Sheet }
import ./stop_notice

const sample = samples.brown_bear()

live saved = storage.slot("bear", sample, on.outside_change: forget_history())
pub live bear = @saved.value

task guard_unsaved_work {
  run while @saved.has_failed

  await router.ask_before_leaving("Your drawing couldn't be kept in this browser. Leave anyway?")
}

task report_unreadable_work {
  run while @saved.is_unreadable

  toasts.show(
    "The drawing that was kept in this browser couldn't be read, so this is the sample.",
    kind: :error,
    duration: 0s,
  )
}

pub var tool = Tool.move
pub var colour = Colour.fur
pub var moves_alone = false
var selected: ShapeId? = none

// The gesture that's under way, and the pointer that's making it.
pub var stroke: Gesture? = none
var pointer = 0

pub live solids = depth.solids(@bear)

// The shapes as they would be if the gesture ended now.
pub live previewed = if @stroke is some(stroke) and not stroke.is_freehand() {
  preview(stroke)
} else {
  @solids
}

pub live selection: Solid? = gesture.find(@previewed, @selected)

fn preview(stroke: Gesture) -> List<Solid> {
  var draft = copy @bear
  _ = stroke.apply(edit draft)
  depth.solids(draft)
}

// Makes a change that Undo can take back. Returns false if it couldn't be made.
pub fn commit(take changed: Drawing, run: Run? = none) -> ignorable Bool {
  cancel()
  if changed == @bear { return true }
  before = copy @bear
  if not save(changed) { return false }
  history.record(before, run)
  true
}

// Returns false, and catches up, if another tab has saved work that this one hasn't heard of.
fn save(take changed: Drawing) -> ignorable Bool {
  shown = copy @bear
  is_replaced = @saved.change(newest => {
    // The sample stands in when nothing is saved, and is nobody's work.
    may_replace = newest == shown or newest == sample
    if may_replace { newest = copy changed }
    may_replace
  })

  if not is_replaced {
    forget_history()
    report_overtaken()
  }

  is_replaced
}

pub fn report_overtaken() {
  toasts.show("Another tab has changed the drawing, so that wasn't done.", kind: :warning)
}

// In the middle of a gesture, Undo takes back just that.
pub fn undo_step() {
  if @stroke is not none { return cancel() }
  if history.step_back(@bear) is some(earlier) { save(earlier) }
}

pub fn redo_step() {
  cancel()
  if history.step_forward(@bear) is some(later) { save(later) }
}

// Another tab has changed the drawing, and Undo here mustn't erase its work.
fn forget_history() {
  select(none)
  history.forget()
}

pub fn choose_tool(chosen: Tool) {
  cancel()
  @tool = chosen
}

pub fn set_moves_alone(is_on: Bool) {
  cancel()
  @moves_alone = is_on
}

pub fn select(shape: ShapeId?) {
  cancel()
  @selected = shape
}

pub fn press(sheet: Sheet, point: Point, pointer_id: Int, reach: F64 = gesture.click_reach) {
  // A second finger doesn't disturb the first.
  if @stroke is not none and pointer_id != @pointer { return }
  @pointer = pointer_id
  @stroke = Gesture.begin(
    @solids,
    sheet,
    @tool,
    @colour,
    @selected,
    point,
    is_alone: @moves_alone,
    reach: reach,
  )
  if @stroke is some(stroke) { @selected = stroke.target() } else { select_at(sheet, point) }
}

fn select_at(sheet: Sheet, point: Point) {
  @selected = picking.pick(pose.pose(@solids, sheet.turned), point, @selected)
}

pub fn drag(sheet: Sheet, point: Point, pointer_id: Int) {
  if pointer_id != @pointer or @stroke?.sheet != sheet { return }
  if edit @stroke is some(stroke) { stroke.path.push(point) }
  if @stroke is some(stroke) and stroke.aim is :move(solid) and not stroke.is_click() {
    stop_notice.show_any(@bear, stroke.hand(solid), stroke.step())
  }
}

pub fn release(pointer_id: Int) {
  if pointer_id != @pointer { return }
  finished = @stroke.take() else return

  // A click with any tool selects, unless it was on one of the selected part's handles.
  if finished.is_click() {
    if finished.aim is not :resize(_, _) { select_at(finished.sheet, finished.path[0]) }
    return
  }

  var changed = @bear
  if finished.apply(edit changed) is some(shape) {
    if not commit(changed) { return }
    @selected = shape
    if finished.is_simplified() {
      toasts.show(
        "That stroke was too long to keep every detail, so it was simplified.",
        kind: :warning,
      )
    }
  } else {
    toasts.show("A bear can have {max_parts} parts. Delete one to make room.", kind: :warning)
  }
}

pub fn lose_pointer(pointer_id: Int) {
  if pointer_id == @pointer { cancel() }
}

pub fn cancel() { @stroke = none }

pub fn change_selected(change: Change) {
  shape = @selection?.id else return
  var changed = @bear
  changed.change(shape, change)
  run: Run? = if change is :rename(_) { :rename(shape.part) } else { none }
  if not commit(changed, run: run) { return }

  // A twin that outlives its pair becomes the part itself.
  if not @bear.has(shape) { @selected = shape.other() }
}

pub fn nudge(sheet: Sheet, step: Point) {
  cancel()
  solid = @selection else return
  hand = Hand { sheet, solid, is_alone: @moves_alone }
  stop_notice.show_any(@bear, hand, step)
  var changed = @bear
  hand.move(edit changed, step)
  commit(changed, run: :nudge(solid.id))
}

// The colour goes on the selected part, and on the parts that are drawn next.
pub fn paint(chosen: Colour) {
  @colour = chosen
  change_selected(:paint(chosen))
}

pub fn attach_selected(carrier: PartId?) {
  shape = @selection?.id else return
  var changed = @bear
  changed.attach(shape.part, carrier)
  commit(changed, run: :attach(shape.part))
}

pub fn delete_selected() {
  shape = @selection?.id else return
  var changed = @bear
  changed.remove(shape.part)
  commit(changed)
  @selected = none
}

pub fn reorder(part: PartId, place: Size) {
  var changed = @bear
  changed.reorder(part, place)
  commit(changed)
}
