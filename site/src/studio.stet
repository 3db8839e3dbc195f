// The drawing as the page shows it, and the ways to change it.
import ./browser_copy
import ./choices
import ./history { Run }
import ./pointer
import ./rules/colours { Colour }
import ./rules/depth { Solid }
import ./rules/drawing { Change, Drawing, PartId }
import ./rules/gesture { Gesture }

pub live bear = browser_copy.drawing()
pub live solids = depth.solids(@bear)

// The shapes as they would be if the gesture ended now.
pub live previewed = if pointer.gesture is some(gesture) and not gesture.is_freehand() {
  preview(gesture)
} else {
  @solids
}

pub live selection: Solid? = gesture.find(@previewed, choices.selected)

fn preview(gesture: Gesture) -> List<Solid> {
  var draft = copy @bear
  _ = gesture.apply(edit draft)
  depth.solids(draft)
}

// Makes a change that Undo can take back. Returns false if it couldn't be made.
pub fn commit(take changed: Drawing, run: Run? = none) -> ignorable Bool {
  pointer.cancel()
  if changed == @bear { return true }
  before = copy @bear
  if not browser_copy.write(changed) { return false }
  history.record(before, run)
  true
}

// In the middle of a gesture, Undo takes back just that.
pub fn undo_step() {
  if pointer.gesture is not none { return pointer.cancel() }
  if history.step_back(@bear) is some(earlier) { browser_copy.write(earlier) }
}

pub fn redo_step() {
  pointer.cancel()
  if history.step_forward(@bear) is some(later) { browser_copy.write(later) }
}

pub fn change_selected(change: Change) {
  shape = @selection?.id else return
  var changed = @bear
  changed.change(shape, change)
  run: Run? = if change is :rename(_) { :rename(shape.part) } else { none }
  if not commit(changed, run: run) { return }

  // A twin that outlives its pair becomes the part itself.
  if not @bear.has(shape) { choices.select(shape.other()) }
}

// The colour goes on the selected part, and on the parts that are drawn next.
pub fn paint(chosen: Colour) {
  choices.choose_colour(chosen)
  change_selected(:paint(chosen))
}

pub fn attach_selected(carrier: PartId?) {
  shape = @selection?.id else return
  var changed = @bear
  changed.attach(shape.part, carrier)
  commit(changed, run: :attach(shape.part))
}

pub fn delete_selected() {
  shape = @selection?.id else return
  var changed = @bear
  changed.remove(shape.part)
  commit(changed)
  choices.select(none)
}

pub fn reorder(part: PartId, place: Size) {
  var changed = @bear
  changed.reorder(part, place)
  commit(changed)
}
