import ./depth
import ./drawing { Drawing, Part, max_parts }
import ./easel { Coat, Element, frames_of }
import ./fixtures { at, cornered, disc, drawing_of, fur, part }
import ./geometry { Point }
import ./ruler
import ./samples

fn film(drawing: Drawing, is_wobbly: Bool = false) -> Element {
  easel.parse(svg(depth.solids(drawing), is_wobbly))
}

// The grid is the group that's animated, and the window is the <svg> that it slides behind.
fn window_of(film: Element) -> Element {
  film.children.first_where(child => child.tag == "svg") else panic("no window")
}

// Plays the grid's animations as a browser does, and returns how far they've moved it.
fn grid_shift(grid: Element, microseconds: Int) -> Point {
  var shift = at(0, 0)
  for jump in grid.children.filter(child => child.tag == "animatetransform") {
    settings = ["attributeName", "type", "calcMode", "repeatCount"].map(name => jump.needs(name))
    if settings != ["transform", "translate", "discrete", "indefinite"] { panic("it isn't a jump") }
    if jump.attributes.size != if jump.get("additive") is none { 6 } else { 7 } {
      panic("an unknown attribute")
    }

    seconds = jump.needs("dur").strip_suffix("s")?.to_float() else panic("no duration")
    period = (seconds * 1e6).round().to_int_clamped()
    values = jump.needs("values").split(';').list().map(value => easel.pair(value))
    value = values[microseconds % period * values.size / period]
    shift = if jump.get("additive") == "sum" { shift.plus(value) } else { value }
  }

  shift
}

test "the animation shows each of its 40 frames in turn, for a sixteenth of a second, and loops" {
  file = film(drawing_of([part(disc(0, 500, 50))]), is_wobbly: each(false, true))
  (window, frames) = (window_of(file), frames_of(file))
  expect file.needs("viewBox") == "0 0 6000 4800" and frames.size == 40
  expect window.attributes == [("width", "6000"), ("height", "4800")]
  [grid] = window.children else panic("not one grid")
  for tick in 0..120 {
    for time in [tick * 62_500, (tick + 1) * 62_500 - 1] {
      places = frames.map(frame => easel.shift_of(frame).plus(grid_shift(grid, time)))

      // The sheet is in the middle of the window, and no other frame is within a window of it.
      expect places[tick % 40] == at(3000, 200)
      expect places.count(place => (place.x - 3000).abs() < 6000 and (place.y - 200).abs() < 4800)
        == 1
    }
  }
}

// A line is one stroke. A filled shape has its swollen edge, its paint, the hatching, more paint
// that leaves only a band of that, and last its edge.
fn expected_coats(shape: Shape) -> List<Coat> {
  path = inking.path(shape.points, shape.kind, shape.is_smooth)
  bare = Coat { path, fill: "none", stroke_width: "27" }
  (paint, edge) = (shape.colour.paint, shape.colour.edge)
  if shape.kind == :line { return [Coat { ..bare, stroke: paint, stroke_width: "38" }] }
  shade = inking.shade_width(shape.points)
  inside = Coat { ..bare, clip: (path, at(0, 0)) }
  [
    Coat { ..bare, stroke: edge, shift: inking.swell(shade) },
    Coat { ..inside, fill: paint },
    Coat { ..inside, fill: "url(#hatching)" },
    Coat { ..inside, fill: paint, shift: at(-shade, -shade) },
    Coat { ..bare, stroke: edge },
  ]
}

test "each frame is 9° on from the last, and paints every shape in its layer and its colours" {
  set_time_limit(120s)
  whisker = Part { ..part(cornered(fur(32)), is_mirrored: true), kind: :line, colour: :berry }
  drawing = each(samples.brown_bear(), drawing_of([whisker, part(cornered(fur(40)))]))
  file = film(drawing)
  for number, frame in frames_of(file) {
    shapes = pose.pose(depth.solids(drawing), angle.wrapped(number * 90))
    expect easel.coats(frame, Coat {}.styled(file))
      == shapes.flat_map(shape => expected_coats(shape))
  }
}

test "no id is used twice, even in the fullest drawing" {
  set_time_limit(120s)
  file = film(drawing_of(List.filled(max_parts, part(disc(900, 500, 50), is_mirrored: true))))
  ids = file.all().filter_map(element => element.get("id"))
  expect ids.size == 40 * 120 * 2 + 1 and Set.of(ids).size == ids.size
}

test "a part in the farthest corner swings out past the sheet, but stays in the window" {
  (top, bottom) = (disc(1990, 10, 10), disc(1990, 4390, 10))
  file = film(drawing_of([part(top, side: top), part(bottom, side: bottom, is_mirrored: true)]))
  coats = frames_of(file).flat_map(frame => easel.coats(frame, Coat {}))
  ink = coats.flat_map(coat => ruler.read(coat.path))
  expect ink.any(spot => spot.x > 2800.0)
  expect ink.all(spot => spot.x.abs() < 2950.0 and -150.0 < spot.y < 4550.0)
}

test "so does a large one that wobbles there" {
  corner = cornered(List.filled_by(64, i => at(2000 - i % 2 * 900, i / 2 * 4400 / 31)))
  file = film(drawing_of([part(corner, side: corner, is_mirrored: true)]), is_wobbly: true)
  coats = frames_of(file).flat_map(frame => easel.coats(frame, Coat {}))
  ink = coats.flat_map(coat => ruler.read(coat.path))
  expect ink.any(spot => spot.y < 0.0)
  expect ink.all(spot => spot.x.abs() < 2950.0 and -150.0 < spot.y < 4550.0)
}
