// A plan of the bear from above its head, which shows the depths that the page has found.
import ../rules/depth { Solid }
import ../rules/drawing { ShapeId }
import ../sleeper
import ../studio

// How far from the spine a pin can be shown. The plan shrinks to bring a farther one in.
const pin_reach = 1500.0

fn scale_to_fit(solids: [Solid]) -> F64 {
  var farthest = pin_reach
  for solid in solids {
    farthest = max(farthest, F64(solid.pin.x).hypot(F64(solid.pin.z)))
  }

  pin_reach / farthest
}

pub view DepthMap() {
  // Seen from above the head, higher parts lie over lower ones.
  live stacked = studio.previewed.sorted_by(solid => -solid.front.bounds().top)
  live scale = scale_to_fit(studio.previewed)

  <figure class="depth-map">
    <svg
      viewBox="-2000 -1650 4000 3700"
      role="img"
      aria-label="The parts' depths, seen from above the head"
    >
      <circle class="orbit" r="1560"/>
      <path class="orbit" d="M0,-1560 V1560"/>
      <g class="plan" transform="rotate({F64(-sleeper.turned) / 10.0}) scale({@scale})">
        for solid in @stacked if solid.kind == :filled { <Footprint solid={solid}/> }
        for solid in studio.previewed {
          <circle
            class="pin"
            class.chosen={is_selected(solid.id)}
            cx={solid.pin.x}
            cy={solid.pin.z}
            r={if is_selected(solid.id) { 90 } else { 34 }}
          />
        }
      </g>
      <path class="eye" d="M-260,1830 Q0,1560 260,1830 Q0,2100 -260,1830z"/>
      <circle class="pin" cy="1830" r="75"/>
    </svg>
    <figcaption>
      "Depth, from above the head. A pin that's nearer your eye covers the rest."
    </figcaption>
  </figure>
}

fn is_selected(shape: ShapeId) -> Bool { studio.selection?.id.part == shape.part }

view Footprint(solid: Solid) {
  <ellipse
    cx={solid.pin.x}
    cy={solid.pin.z}
    rx={solid.front.bounds().width() / 2}
    ry={solid.side.bounds().width() / 2}
    fill={solid.colour.paint}
  />
}
