// Writes the roll as an SVG file that plays by itself. Its frames are laid out in a grid, which
// jumps along behind a window.
import markup
import ./angle { full_turn }
import ./depth { Solid }
import ./drawing { max_parts }
import ./inking
import ./pose { Shape }
import ./wobble

// Markup allows no holes in an animation's values, so the file's text repeats these numbers.
const columns = 8
const rows = 5
const frame_width = 6000
const frame_height = 4800

const jumps: Html = """
  <animateTransform attributeName="transform" type="translate" calcMode="discrete"
    values="0;-6000;-12000;-18000;-24000;-30000;-36000;-42000" dur="0.5s" repeatCount="indefinite"/>
  <animateTransform attributeName="transform" type="translate" calcMode="discrete" additive="sum"
    values="0,0;0,-4800;0,-9600;0,-14400;0,-19200" dur="2.5s" repeatCount="indefinite"/>
  """

pub fn svg(solids: [Solid], is_wobbly: Bool) -> Text {
  frames = List.filled_by(columns * rows, number => frame(solids, number, is_wobbly))
  file: Html = """
    <svg xmlns="http://www.w3.org/2000/svg" viewBox="0 0 {frame_width} {frame_height}" fill="none"
      stroke-width="{inking.edge_width}" stroke-linecap="round" stroke-linejoin="round">
      <title>A sleeping bear rolls over</title>
      <pattern id="hatching" width="52" height="52" patternUnits="userSpaceOnUse" patternTransform="rotate(38)">
        <rect width="52" height="52" fill="#5a2c14" opacity="0.13"/>
        <rect width="13" height="52" fill="#5a2c14" opacity="0.26"/>
      </pattern>
      <svg width="{frame_width}" height="{frame_height}"><g>
        {jumps}
        {frames}
      </g></svg>
    </svg>
    """

  file.xml()
}

fn frame(solids: [Solid], number: Int, is_wobbly: Bool) -> Html {
  turned = angle.wrapped(number * full_turn / (columns * rows))
  var shapes = List<Html>()
  for layer, shape in wobble.posed(solids, turned, is_wobbly) {
    shapes.push(inked(shape, number, layer))
  }

  x = number % columns * frame_width + frame_width / 2
  y = number / columns * frame_height + 200
  """
    <g class="frame" transform="translate({x} {y})">{shapes}</g>
    """
}

// Ids are shared by the whole file, so each frame has its own range of them, one for each layer.
const ids_per_frame = 1000

expect ids_per_frame >= 2 * max_parts

// This is the same ink and paint as in views/picture.stet, but each path is written only once.
fn inked(shape: Shape, frame: Int, layer: Int) -> Html {
  path = inking.path(shape.points, shape.kind, shape.is_smooth)
  (paint, edge) = (shape.colour.paint, shape.colour.edge)
  if shape.kind == :line {
    return """
      <path d="{path}" stroke="{paint}" stroke-width="{inking.line_width}"/>
      """
  }

  id = frame * ids_per_frame + layer
  shade = inking.shade_width(shape.points)
  swell = inking.swell(shade)
  """
    <clipPath id="clip-{id}"><path id="path-{id}" d="{path}"/></clipPath>
    <use href="#path-{id}" x="{swell.x}" y="{swell.y}" stroke="{edge}"/>
    <g clip-path="url(#clip-{id})">
      <use href="#path-{id}" fill="{paint}"/>
      <use href="#path-{id}" fill="url(#hatching)"/>
      <use href="#path-{id}" x="{-shade}" y="{-shade}" fill="{paint}"/>
    </g>
    <use href="#path-{id}" stroke="{edge}"/>
    """
}
