// The gesture that's under way on a sheet, and the pointer that's making it.
import ./rules/geometry { Point }
import ./rules/gesture { Gesture }
import ./rules/sheets { Sheet }

pub var gesture: Gesture? = none
var owner_id = 0

// A second finger doesn't disturb the first.
pub fn can_begin(pointer_id: Int) -> Bool { @gesture is none or pointer_id == @owner_id }

pub fn begin(take begun: Gesture?, pointer_id: Int) {
  @gesture = begun
  @owner_id = pointer_id
}

// Returns false if this pointer isn't making a gesture on this sheet.
pub fn extend(sheet: Sheet, point: Point, pointer_id: Int) -> Bool {
  if pointer_id == @owner_id and edit @gesture is some(gesture) and gesture.sheet == sheet {
    gesture.path.push(point)
    return true
  }

  false
}

// Ends this pointer's gesture, if it has one, and returns it.
pub fn finish(pointer_id: Int) -> Gesture? {
  if pointer_id == @owner_id { @gesture.take() } else { none }
}

pub fn lose(pointer_id: Int) {
  if pointer_id == @owner_id { cancel() }
}

pub fn cancel() { @gesture = none }
