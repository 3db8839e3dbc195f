// The bear on the bed: where it is, and what it's doing.
import ./rules/angle { full_turn }
import ./rules/roll { Position, Roll, Way }

const grumbles: List<Text> = [
  "Hmph.",
  "Five more minutes…",
  "Is it spring yet?",
  "Mmm… honey…",
  "Not the ribs!",
  "Wake me in April.",
]

pub var position: Position = 0
pub var squash = 0.0
pub var way = Way.right
pub var is_wobbly = false
var pokes = 0

pub live degrees = @position / 10
pub live turned = angle.wrapped(@position)
pub live grumble = if poke.running { grumbles[(@pokes - 1).floor_mod(grumbles.size)] } else { "" }

pub action poke(push: Way) {
  skip if running

  plan = Roll.after_poke(@position, push)
  is_bouncy = not Window.matches_media("(prefers-reduced-motion: reduce)")
  @way = plan.way()
  @pokes += 1
  var elapsed = 0.0, last_frame = await Window.next_frame()
  while elapsed < F64(roll.duration) {
    now = await Window.next_frame()

    // A hidden tab gets no frames, so a long gap counts as a short one.
    elapsed += (now - last_frame).clamp(0.0, 100.0)
    last_frame = now
    time = elapsed.to_int_clamped(0, roll.duration)
    @position = plan.position_at(time)
    if is_bouncy { @squash = roll.squash_at(time) }
  }
}

pub fn set_wobbly(is_on: Bool) { @is_wobbly = is_on }

// Puts the bear somewhere by hand, which ends any roll. A hand works in whole degrees, so that it
// can find the drawn angles exactly.
pub fn turn_to(wanted_degrees: Int) {
  poke.stop()
  @squash = 0.0
  @position = (wanted_degrees * 10).clamp(-full_turn, full_turn)
}
