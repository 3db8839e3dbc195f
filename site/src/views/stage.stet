// The bear in bed, to poke or to roll by hand.
import icons { Icon }
import page
import ../rules/angle { Angle, full_turn, quarter_turn }
import ../rules/depth { Solid }
import ../rules/geometry { sheet_height, sheet_reach }
import ../rules/inking
import ../rules/roll { Way }
import ../rules/room
import ../rules/wobble
import ../sleeper
import ./bed { Bed }
import ./picture { Picture }

// A press that moves by fewer pixels than this is a poke.
const drag_threshold = 6.0

// On a narrow bed, the bear would spin too fast to follow if it kept up with the finger.
const least_drag_span = 700.0

data Grip { pointer: Int, x: F64 }

pub view Stage(solids: [Solid]) {
  live needed = room.needed_by(solids, sleeper.is_wobbly)

  <section class="stage" aria-label="The bed">
    <div class="bed">
      <Bed/>
      <div
        id="track"
        style.--sheets-across="{F64(@needed.across) / F64(sheet_reach)}"
        style.--sheets-down="{F64(@needed.down) / F64(sheet_height / 2)}"
      >
        if solids.is_empty() {
          <p class="vacant">"The bed is empty. Draw a bear on the front sheet."</p>
        } else {
          <Bear solids={solids}/>
        }
      </div>
    </div>
    <div class="controls">
      <div class="buttons">
        <button class="primary" disabled={solids.is_empty()} on.click={sleeper.poke(sleeper.way)}>
          <Icon name={icons.pointer}/>"Poke"
        </button>
        <label data-tip="Outlines waver as the bear turns, except at the two angles that you drew">
          <input
            type="checkbox"
            role="switch"
            checked={sleeper.is_wobbly}
            on.change={sleeper.set_wobbly(checked)}
          />
          "Wobble"
        </label>
      </div>
      <input
        type="range"
        aria-label="Roll"
        aria-valuetext={describe(sleeper.turned)}
        min={-full_turn / 10}
        max={full_turn / 10}
        value={sleeper.degrees}
        on.input={sleeper.turn_to(value)}
      />
      <p class="reading" class.drawn={sleeper.turned is angle.front | angle.side}>
        {describe(sleeper.turned)}
      </p>
    </div>
  </section>
}

fn describe(turned: Angle) -> Text {
  degrees = "{turned / 10}°"
  if turned % quarter_turn != 0 { return "{degrees} in between" }
  match turned / quarter_turn {
    0 => "{degrees} front, as drawn"
    1 => "{degrees} side, as drawn"
    2 => "{degrees} back"
    else => "{degrees} far side"
  }
}

view Bear(solids: [Solid]) {
  var grip: Grip? = none

  // Where the bear was when the last press became a drag. It may have rolled on until then.
  var dragged_from: Int? = none
  live shapes = wobble.posed(solids, sleeper.turned, sleeper.is_wobbly)

  fn take_hold(event: PointerEvent) {
    if event.button != 0 { return }
    @grip = Grip { pointer: event.id, x: event.client_x }
    @dragged_from = none
  }

  fn drag(event: PointerEvent) {
    held = @grip else return
    moved = event.client_x - held.x
    if event.id != held.pointer or (moved.abs() < drag_threshold and @dragged_from is none) {
      return
    }

    start = @dragged_from else sleeper.degrees
    @dragged_from = start
    span = max(page.rect("#track")?.width else 0.0, least_drag_span)
    sleeper.turn_to(start + (moved / span * 720.0).to_int_clamped(-720, 720))
  }

  fn poke(event: PointerEvent) {
    is_from_keyboard = event.click_count == 0
    if is_from_keyboard {
      sleeper.poke(sleeper.way)
    } else if @dragged_from is none {
      sleeper.poke(if event.x <= event.width / 2.0 { Way.right } else { Way.left })
    }
  }

  <div
    class="sleeper"
    class.on-right={sleeper.position > 0}
    style.left="{50.0 + 50.0 * F64(sleeper.position) / F64(full_turn)}%"
  >
    <button
      class="plain bear"
      aria-label="Poke the bear"
      on.pointerdown={take_hold(event)}
      on.pointermove={drag(event)}
      on.pointerup={@grip = none}
      on.pointercancel={@grip = none}
      on.click={poke(event)}
    >
      <svg
        viewBox={inking.view_box}
        aria-hidden="true"
        preserveAspectRatio="none"
        style.width="{100.0 * (1.0 + sleeper.squash)}%"
        style.height="{100.0 * (1.0 - sleeper.squash)}%"
      >
        <Picture shapes={@shapes} place={:bed}/>
      </svg>
    </button>
    <p class="grumble" role="status">{sleeper.grumble}</p>
    if not sleeper.poke.running {
      <div class="snore" aria-hidden="true"><span>"z"</span><span>"z"</span><span>"Z"</span></div>
    }
  </div>
}
