// Draws posed shapes in ink and paint. These views go inside an <svg>.
import ../rules/inking
import ../rules/pose { Shape }
import ../rules/sheets { Sheet }

// Where on the page a picture is.
pub type Place = bed | sheet(Sheet) | turnaround(eighth: Int)

// A shape's clip is found by its id, and ids are shared by the whole page. So each picture has a
// number of its own to put in them. The turnaround's begin at 10 only to stay clear of the others.
fn Place.number(self) -> Int {
  match self {
    :bed => 0
    :sheet(:front) => 1
    :sheet(:side) => 2
    :turnaround(eighth) => 10 + eighth
  }
}

pub view Picture(shapes: [Shape], place: Place) {
  <g class="picture" stroke-width={inking.edge_width}>
    for shape in shapes {
      <InkedShape shape={shape} number={place.number()}/>
    }
  </g>
}

view InkedShape(shape: Shape, number: Int) {
  live path = inking.path(shape.points, shape.kind, shape.is_smooth)
  live slot = shape.id.part * 2 + if shape.id.is_twin { 1 } else { 0 }

  <g
    class="shape"
    data-part={shape.id.part}
    data-twin={shape.id.is_twin}
    stroke={shape.colour.edge}
  >
    match shape.kind {
      :line => <path
        class="outline"
        d={@path}
        stroke={shape.colour.paint}
        stroke-width={inking.line_width}
      />
      :filled => {
        shade = inking.shade_width(shape.points)
        swell = inking.swell(shade)
        <path d={@path} transform="translate({swell.x} {swell.y})"/>
        <clipPath id="clip-{number}-{@slot}"><path d={@path}/></clipPath>
        <g clip-path="url(#clip-{number}-{@slot})" stroke="none">
          <path d={@path} fill={shape.colour.paint}/>
          <path d={@path} fill="url(#hatching)"/>
          <path d={@path} fill={shape.colour.paint} transform="translate({-shade} {-shade})"/>
        </g>
        <path class="outline" d={@path}/>
      }
    }
  </g>
}

// The page draws this once, for every picture to use.
pub view Hatching() {
  <svg class="definitions" aria-hidden="true">
    <pattern
      id="hatching"
      width="52"
      height="52"
      patternUnits="userSpaceOnUse"
      patternTransform="rotate(38)"
    >
      <rect width="52" height="52" fill="#5a2c14" opacity="0.13"/>
      <rect width="13" height="52" fill="#5a2c14" opacity="0.26"/>
    </pattern>
  </svg>
}
