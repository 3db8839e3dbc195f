// The drawing, and what the cartoonist is doing to it.
import router
import storage
import widgets/toasts
import ./choices
import ./history { Run }
import ./pointer
import ./rules/colours { Colour }
import ./rules/depth { Solid }
import ./rules/drawing { Change, Drawing, PartId }
import ./rules/gesture { Gesture }
import ./rules/samples

const sample = samples.brown_bear()

live saved = storage.slot("bear", sample, on.outside_change: forget_history())
pub live bear = @saved.value

task guard_unsaved_work {
  run while @saved.has_failed

  await router.ask_before_leaving("Your drawing couldn't be kept in this browser. Leave anyway?")
}

task report_unreadable_work {
  run while @saved.is_unreadable

  toasts.show(
    "The drawing that was kept in this browser couldn't be read, so this is the sample.",
    kind: :error,
    duration: 0s,
  )
}

pub live solids = depth.solids(@bear)

// The shapes as they would be if the gesture ended now.
pub live previewed = if pointer.gesture is some(gesture) and not gesture.is_freehand() {
  preview(gesture)
} else {
  @solids
}

pub live selection: Solid? = gesture.find(@previewed, choices.selected)

fn preview(gesture: Gesture) -> List<Solid> {
  var draft = copy @bear
  _ = gesture.apply(edit draft)
  depth.solids(draft)
}

// Makes a change that Undo can take back. Returns false if it couldn't be made.
pub fn commit(take changed: Drawing, run: Run? = none) -> ignorable Bool {
  pointer.cancel()
  if changed == @bear { return true }
  before = copy @bear
  if not save(changed) { return false }
  history.record(before, run)
  true
}

// Returns false, and catches up, if another tab has saved work that this one hasn't heard of.
fn save(take changed: Drawing) -> ignorable Bool {
  shown = copy @bear
  is_replaced = @saved.change(newest => {
    // The sample stands in when nothing is saved, and is nobody's work.
    may_replace = newest == shown or newest == sample
    if may_replace { newest = copy changed }
    may_replace
  })

  if not is_replaced {
    forget_history()
    report_overtaken()
  }

  is_replaced
}

pub fn report_overtaken() {
  toasts.show("Another tab has changed the drawing, so that wasn't done.", kind: :warning)
}

// In the middle of a gesture, Undo takes back just that.
pub fn undo_step() {
  if pointer.gesture is not none { return pointer.cancel() }
  if history.step_back(@bear) is some(earlier) { save(earlier) }
}

pub fn redo_step() {
  pointer.cancel()
  if history.step_forward(@bear) is some(later) { save(later) }
}

// Another tab has changed the drawing, and Undo here mustn't erase its work.
fn forget_history() {
  choices.select(none)
  history.forget()
}

pub fn change_selected(change: Change) {
  shape = @selection?.id else return
  var changed = @bear
  changed.change(shape, change)
  run: Run? = if change is :rename(_) { :rename(shape.part) } else { none }
  if not commit(changed, run: run) { return }

  // A twin that outlives its pair becomes the part itself.
  if not @bear.has(shape) { choices.select(shape.other()) }
}

// The colour goes on the selected part, and on the parts that are drawn next.
pub fn paint(chosen: Colour) {
  choices.choose_colour(chosen)
  change_selected(:paint(chosen))
}

pub fn attach_selected(carrier: PartId?) {
  shape = @selection?.id else return
  var changed = @bear
  changed.attach(shape.part, carrier)
  commit(changed, run: :attach(shape.part))
}

pub fn delete_selected() {
  shape = @selection?.id else return
  var changed = @bear
  changed.remove(shape.part)
  commit(changed)
  choices.select(none)
}

pub fn reorder(part: PartId, place: Size) {
  var changed = @bear
  changed.reorder(part, place)
  commit(changed)
}
