// The copy of the drawing that the browser keeps, and that all its tabs share.
import router
import storage
import widgets/toasts
import ./choices
import ./history
import ./rules/drawing { Drawing }
import ./rules/samples

const sample = samples.brown_bear()

live slot = storage.slot("bear", sample, on.outside_change: yield_to_other_tab())

// If the browser couldn't keep a change, this has it all the same.
pub fn drawing() -> Drawing { @slot.value }

// Returns false, and catches up, if another tab has kept work that this one hasn't heard of.
pub fn write(take changed: Drawing) -> ignorable Bool {
  shown = drawing()
  is_written = @slot.change(newest => {
    // The sample stands in when nothing is kept, and is nobody's work.
    is_up_to_date = newest == shown or newest == sample
    if is_up_to_date { newest = copy changed }
    is_up_to_date
  })

  if not is_written {
    yield_to_other_tab()
    report_overtaken()
  }

  is_written
}

// Another tab has changed the drawing, and Undo here mustn't erase its work.
fn yield_to_other_tab() {
  choices.select(none)
  history.forget()
}

pub fn report_overtaken() {
  toasts.show("Another tab has changed the drawing, so that wasn't done.", kind: :warning)
}

task guard_failed_write {
  run while @slot.has_failed

  await router.ask_before_leaving("Your drawing couldn't be kept in this browser. Leave anyway?")
}

task report_unreadable_copy {
  run while @slot.is_unreadable

  toasts.show(
    "The drawing that was kept in this browser couldn't be read, so this is the sample.",
    kind: :error,
    duration: 0s,
  )
}
