// The steps that Undo and Redo go through, and where each one begins.
import extra/undo
import widgets/toasts
import ./rules/drawing { Drawing, PartId, ShapeId }

// A change is a step of its own, unless it goes on with the same run as the change before it. A run
// is the letters of a name, or the repeats of a key that's held on a sheet or in Attached to.
pub type Run = rename(PartId) | nudge(ShapeId) | attach(PartId)

var steps = undo.History<Drawing>.new(max_steps: 200)
var last_run: Run? = none
var is_key_repeating = false

pub live can_undo = @steps.can_undo()
pub live can_redo = @steps.can_redo()

// Notes a change that has been made to this drawing.
pub fn record(take before: Drawing, run: Run?) {
  goes_on = match run {
    none => false
    some(:rename(_)) => run == @last_run
    some(:nudge(_) | :attach(_)) => run == @last_run and @is_key_repeating
  }

  if not goes_on { @steps.record(before) }
  @last_run = run
}

// Besides any other change, a run is ended by Undo and Redo, and by the focus coming to a sheet or
// to the name field.
pub fn end_run() { @last_run = none }

// The sheets and Attached to report each key before they act on it.
pub fn press_key(key: KeyEvent) {
  @is_key_repeating = key.repeat

  // Even an arrow that moves nothing ends a run of nudges, or its repeats would join that run.
  if not key.repeat and key.key.starts_with("Arrow") and @last_run is some(:nudge(_)) { end_run() }
}

pub fn release_key() { @is_key_repeating = false }

// Returns the drawing as it was a step ago, or none if there's nothing to undo.
pub fn step_back(take drawing: Drawing) -> Drawing? {
  end_run()
  if @steps.undo(edit drawing) { drawing } else { none }
}

pub fn step_forward(take drawing: Drawing) -> Drawing? {
  end_run()
  if @steps.redo(edit drawing) { drawing } else { none }
}

pub fn forget() {
  end_run()
  @steps.clear()
  mention_undo.stop()
}

// Only a toast with a button can be taken away early, which is done by stopping its action.
pub action mention_undo() {
  restart if running

  _ = await toasts.show_with_button("Undo brings your last bear back.", "OK", duration: 5s)
}
