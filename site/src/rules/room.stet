// How much of the bed the bear needs, so that no part of it is cut off at any angle.
import ./depth { Solid }
import ./geometry { sheet_height }
import ./tracing
import ./turning
import ./wobble

// How far the bear reaches from the middle of its sheet, to either side and up or down.
pub data Room { across: Int, down: Int }

// Ink lies up to this far to the side of an outline. The bed has a margin for it above and below.
const ink_reach = 28

// The bed's round corners take no more than this, at the smallest that a bear is shown.
const corner = 350

pub fn needed_by(solids: [Solid], is_wobbly: Bool) -> Room {
  stray = if is_wobbly { wobble.max_stray } else { 0 }
  var room = Room { across: ink_reach, down: ink_reach }
  for solid in solids {
    front = tracing.curve_bounds(solid.front, solid.kind)
    side = tracing.curve_bounds(solid.side, solid.kind)
    clearance = min(min(front.top, side.top), sheet_height - max(front.bottom, side.bottom))

    // The nearer a shape comes to the top or the bottom, the farther it has to keep from the sides.
    // A round corner takes less than that, which leaves room there for a wobble.
    inset = (corner - clearance).clamp(stray, corner)
    room.across = max(room.across, turning.widest_swing(solid, front, side) + ink_reach + inset)
    room.down = max(room.down, sheet_height / 2 - clearance + stray)
  }

  room
}
