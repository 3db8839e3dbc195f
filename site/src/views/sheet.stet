// One of the two sheets of paper that the bear is drawn on.
import ../choices
import ../commands
import ../gesturing
import ../history
import ../pen
import ../pointer
import ../rules/depth { Solid }
import ../rules/geometry { Point, rounded_point, sheet_height, sheet_reach }
import ../rules/gesture { Gesture, Tool }
import ../rules/inking
import ../rules/picking { Corner }
import ../rules/pose
import ../rules/sheets { Sheet }
import ../studio
import ./picture { Picture }

// The construction lines stay until there's a part for each of them.
const mannequin_parts = 5

pub view Paper(sheet: Sheet) {
  <figure class="paper {sheet.name}">
    <h2>{sheet.label}</h2>
    <svg
      class="tool-{choices.tool.name}"
      viewBox={inking.view_box}
      role="application"
      aria-label="{sheet.label} sheet"
      tabindex="0"
      on.pointerdown={press(sheet, event)}
      on.pointermove={gesturing.drag(sheet, point_of(event), event.id)}
      on.pointerup={gesturing.release(event.id)}
      on.pointercancel={pointer.lose(event.id)}
      on.keydown={hear(sheet, event)}
      on.keyup={history.release_key()}
      on.focus={history.end_run()}
      on.blur={pen.put_away()}
    >
      <line class="centre-line" y2={sheet_height}/>
      if studio.bear.parts.size < mannequin_parts { <Mannequin sheet={sheet}/> }
      <Picture shapes={pose.pose(studio.previewed, sheet.turned)} place={:sheet(sheet)}/>
      if studio.selection is some(solid) { <Selection sheet={sheet} solid={solid}/> }
      if pointer.gesture is some(gesture) and gesture.sheet == sheet and gesture.is_freehand() {
        <PencilLine stroke={gesture}/>
      }
      if pen.sheet == sheet { <Nib/> }
    </svg>
    <p class="keys">{key_hint(pen.sheet == sheet, pointer.gesture is not none)}</p>
    // Both hints take up room, since a sheet that moved under a press would turn it into a drag.
    <figcaption>
      for has_selection in [false, true] {
        <span class.idle={has_selection != (studio.selection is not none)}>
          {hint(sheet, choices.tool, has_selection)}
        </span>
      }
    </figcaption>
  </figure>
}

table hint(sheet: Sheet, tool: Tool, has_selection: Bool) -> Str {
  :front | :move   | false => "Click a part to select it, or drag it."
  :front | :move   | true  => "Drag the part, or a corner to resize it."
  :side  | :move   | _     => "Drag a part right to bring it forward, or left to send it back."
  _      | :bend   | _     => "Pull on a part near its edge to reshape it."
  :front | :shape  | _     => "Draw round a new part. Off to one side, it gets a twin."
  :front | :oval   | _     => "Drag out a new oval. Off to one side, it gets a twin."
  :front | :line   | _     => "Draw a line of ink, such as a closed eye."
  :front | :redraw | true  => "Draw the selected part again."
  :side  | _       | true  => "Draw the selected part as it looks facing right."
  _      | _       | false => "Click a part, and then redraw it here."
}

table key_hint(has_pen: Bool, is_drawing: Bool) -> Str {
  false | _     => "Enter picks up a pen"
  true  | false => "Arrows aim, Enter presses"
  true  | true  => "Arrows drag, Enter lifts"
}

fn press(sheet: Sheet, event: PointerEvent) {
  if event.button != 0 { return }
  pen.put_away()
  reach = if event.touch { gesture.tap_reach(scale_of(event)) } else { gesture.click_reach }
  gesturing.press(sheet, point_of(event), event.id, reach: reach)
}

fn scale_of(event: PointerEvent) -> F64 { F64(2 * sheet_reach) / max(event.width, 1.0) }

fn point_of(event: PointerEvent) -> Point {
  scale = scale_of(event)
  rounded_point(event.x * scale - F64(sheet_reach), event.y * scale)
}

fn hear(sheet: Sheet, event: KeyEvent) {
  history.press_key(event)
  if event.alt or event.ctrl or event.meta or commands.is_menu_open() { return }
  has_pen = pen.sheet == sheet
  if event.key == "Enter" and not event.repeat { return pen.advance(sheet) }

  // In the middle of a stroke, Escape goes on to cancel that.
  if event.key == "Escape" and has_pen and pointer.gesture is none {
    event.stop_propagation()
    return pen.put_away()
  }

  step = arrow_step(event) else return
  if not has_pen and studio.selection is none { return }
  event.prevent_default()
  if has_pen { pen.move(step) } else { gesturing.nudge(sheet, step) }
}

fn arrow_step(event: KeyEvent) -> Point? {
  distance = if event.shift { 100 } else { 20 }
  match event.key {
    "ArrowLeft" => Point { x: -distance, y: 0 }
    "ArrowRight" => Point { x: distance, y: 0 }
    "ArrowUp" => Point { x: 0, y: -distance }
    "ArrowDown" => Point { x: 0, y: distance }
    else => none
  }
}

view Nib() {
  cross = "M-150,0 H-40 M40,0 H150 M0,-150 V-40 M0,40 V150"

  <g class="nib" transform="translate({pen.place.x} {pen.place.y})">
    <path class="halo" d={cross}/>
    <path d={cross}/>
  </g>
}

// The outline shows through whatever covers it, and so do those that its part carries. The level
// lines come from the other sheet.
view Selection(sheet: Sheet, solid: Solid) {
  live outline = sheet.outline(solid)
  live bounds = @outline.bounds()
  live opposite = if sheet == :front { solid.side.bounds() } else { solid.front.bounds() }

  // From the side, twins have the same outline.
  live carried = studio.previewed.filter(
    other => (sheet == :front or not other.id.is_twin)
      and studio.bear.carries(solid.id.part, other.id.part)
  )

  <g class="selection">
    <path
      class="level"
      d="M{-sheet_reach},{@opposite.top} H{sheet_reach} M{-sheet_reach},{@opposite.bottom} H{sheet_reach}"
    />
    <g class="load" class.left-behind={choices.moves_alone}>
      for other in @carried {
        path = inking.outline_path(sheet.outline(other), other.kind)
        <path class="halo" d={path}/>
        <path class="carried" data-part={other.id.part} d={path}/>
      }
    </g>
    if sheet == :front and gesture.find(studio.previewed, solid.id.other()) is some(twin) {
      <path class="twin" d={inking.outline_path(twin.front, solid.kind)}/>
    }
    <path class="halo" d={inking.outline_path(@outline, solid.kind)}/>
    <path class="chosen" d={inking.outline_path(@outline, solid.kind)}/>
    if choices.tool == :move {
      for corner in Corner.all {
        handle = picking.handle_at(@bounds, corner)
        <circle class="handle {corner.name}" cx={handle.x} cy={handle.y} r="48"/>
      }
    }
  </g>
}

view PencilLine(stroke: Gesture) {
  live points = stroke.pencil_line().map(point => "{point.x},{point.y}").join(" ")

  <polyline class="pencil" points={@points}/>
  if stroke.has_twin() {
    <polyline class="pencil twin" points={@points} transform="scale(-1 1)"/>
  }
}

// Faint construction lines, to help with the first few strokes on a blank sheet.
view Mannequin(sheet: Sheet) {
  <g class="mannequin">
    <ellipse cy="1350" rx="850" ry="720"/>
    <ellipse cy="2850" rx="980" ry="1000"/>
    match sheet {
      :front => {
        <circle cx="740" cy="760" r="260"/>
        <ellipse cx="1100" cy="2550" rx="280" ry="520" transform="rotate(-30 1100 2550)"/>
        <circle cx="680" cy="3820" r="380"/>
      }
      :side => <ellipse cx="800" cy="1620" rx="320" ry="250"/>
    }
  </g>
}
