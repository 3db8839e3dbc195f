// What a press, a drag, a release and a nudge on a sheet do to the selection and the drawing.
import widgets/toasts
import ./choices
import ./pointer
import ./rules/carrying { Hand }
import ./rules/drawing { max_parts }
import ./rules/geometry { Point }
import ./rules/gesture { Gesture, click_reach }
import ./rules/picking
import ./rules/pose
import ./rules/sheets { Sheet }
import ./stop_notice
import ./studio

pub fn press(sheet: Sheet, point: Point, pointer_id: Int, reach: F64 = click_reach) {
  if not pointer.can_begin(pointer_id) { return }
  begun = Gesture.begin(
    studio.solids,
    sheet,
    choices.tool,
    choices.colour,
    choices.selected,
    point,
    is_alone: choices.moves_alone,
    reach: reach,
  )

  // Selecting cancels any gesture, so it has to come first.
  if begun is some(gesture) { choices.select(gesture.target()) } else { select_at(sheet, point) }
  pointer.begin(begun, pointer_id)
}

fn select_at(sheet: Sheet, point: Point) {
  choices.select(picking.pick(pose.pose(studio.solids, sheet.turned), point, choices.selected))
}

pub fn drag(sheet: Sheet, point: Point, pointer_id: Int) {
  if not pointer.extend(sheet, point, pointer_id) { return }
  if pointer.gesture is some(gesture) and gesture.aim is :move(solid) and not gesture.is_click() {
    stop_notice.show_any(studio.bear, gesture.hand(solid), gesture.step())
  }
}

pub fn release(pointer_id: Int) {
  finished = pointer.finish(pointer_id) else return

  // A click with any tool selects, unless it was on one of the selected part's handles.
  if finished.is_click() {
    if finished.aim is not :resize(_, _) { select_at(finished.sheet, finished.path[0]) }
    return
  }

  var changed = studio.bear
  if finished.apply(edit changed) is some(shape) {
    if not studio.commit(changed) { return }
    choices.select(shape)
    if finished.is_simplified() {
      toasts.show(
        "That stroke was too long to keep every detail, so it was simplified.",
        kind: :warning,
      )
    }
  } else {
    toasts.show("A bear can have {max_parts} parts. Delete one to make room.", kind: :warning)
  }
}

pub fn nudge(sheet: Sheet, step: Point) {
  pointer.cancel()
  solid = studio.selection else return
  hand = Hand { sheet, solid, is_alone: choices.moves_alone }
  stop_notice.show_any(studio.bear, hand, step)
  var changed = studio.bear
  hand.move(edit changed, step)
  studio.commit(changed, run: :nudge(solid.id))
}
