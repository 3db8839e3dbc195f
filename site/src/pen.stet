// A pointer for the keyboard. It makes the same gestures as a mouse, so every tool works with it.
import ./gesturing
import ./pointer
import ./rules/geometry { Point, sheet_height }
import ./rules/sheets { Sheet }

// No browser gives this id to a pointer.
const pointer_id = -2

// The sheet that the pen is on, if it has been picked up.
pub var sheet: Sheet? = none
pub var place = Point { x: 0, y: sheet_height / 2 }

// Picks the pen up, or else presses it on the sheet, or else lifts it.
pub fn advance(focused: Sheet) {
  if @sheet != focused {
    @sheet = focused
  } else if pointer.gesture is none {
    gesturing.press(focused, @place, pointer_id)
  } else {
    gesturing.release(pointer_id)
  }
}

pub fn move(step: Point) {
  held_over = @sheet else return
  @place = @place.plus(step).nearest_on_sheet()
  gesturing.drag(held_over, @place, pointer_id)
}

// A stroke that's under way is finished, and not lost.
pub fn put_away() {
  gesturing.release(pointer_id)
  @sheet = none
}
