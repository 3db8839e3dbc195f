// Replacing the whole drawing, and whether that would lose work.
import ./choices
import ./history
import ./rules/drawing { Drawing }
import ./rules/samples
import ./studio

const brown_bear = samples.brown_bear()
const panda = samples.panda()

// The drawing in the file that this tab last saved or opened.
var last_filed: Drawing? = none

pub fn mark_as_filed() { @last_filed = copy studio.bear }

// Work is unsaved until it's in a file. The browser's copy doesn't count, since it's replaced too.
pub fn has_unsaved_work() -> Bool {
  bear = studio.bear
  not (bear.parts.is_empty() or bear == brown_bear or bear == panda or bear == @last_filed)
}

// Returns false if the drawing couldn't be replaced.
pub fn start_over(take fresh: Drawing) -> Bool {
  is_loss = fresh != studio.bear and not studio.bear.parts.is_empty()
  if not studio.commit(fresh) { return false }
  choices.select(none)
  choices.choose_tool(if studio.bear.parts.is_empty() { :shape } else { :move })
  if is_loss { history.mention_undo() }
  true
}
