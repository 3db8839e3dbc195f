// An outline is one stroke, as it lies on a sheet.
import json { Json }
import ./geometry { Bounds, Point, rescale, sheet_height, sheet_reach }

// This many of an outline's points are its marks, by which any two are lined up and blended. The
// stretch from one mark to the next is a span.
pub const mark_count = 64

// This is enough to follow any stroke that isn't too long, as tracing.stet explains.
pub const max_span_edges = 21
pub const max_points = mark_count * max_span_edges

// The places of the marks in an outline's list of points.
pub type Marks = List<Size> where are_in_order(it)

fn are_in_order(marks: [Size]) -> Bool {
  if marks.size != mark_count or marks[0] != 0 { return false }
  for i in 1..mark_count {
    if marks[i - 1] >= marks[i] { return false }
  }

  true
}

// An outline that lists its marks has straight edges, and any corners that it needs between them.
// One that doesn't, such as an oval, is a smooth curve, and all its points are marks.
pub data Outline is Json { points: List<Point>, marks: Marks? = none }
  where is_valid_point_count(marks, points.size) and points.all(point => point.is_on_sheet())

fn is_valid_point_count(marks: Marks?, size: Int) -> Bool {
  match marks {
    some(places) => places[mark_count - 1] < size and mark_count <= size <= max_points
    none => size == mark_count
  }
}

// Points that are off the sheet are pressed against its edge.
pub fn Outline.pressed_onto_sheet(points: [Point], marks: Marks? = none) -> Outline {
  require is_valid_point_count(marks, points.size)
  claim if points.all(point => point.is_on_sheet()) { result.points == points }

  Outline { points: points.map(point => point.nearest_on_sheet()), marks }
}

pub fn Outline.is_smooth(self) -> Bool { @marks is none }

pub fn Outline.marked_points(self) -> List<Point> {
  claim never panics
  claim result.size == mark_count and every point in result { point.is_on_sheet() }

  if @marks is some(places) { places.map(place => @points[place]) } else { @points }
}

pub fn Outline.bounds(self) -> Bounds {
  claim result.is_on_sheet() and every point in @points { result.has(point) }
  claim @points.any(point => point.x == result.left)
    and @points.any(point => point.x == result.right)
  claim @points.any(point => point.y == result.top)
    and @points.any(point => point.y == result.bottom)

  Bounds.around(@points)
}

// Whatever has moved, no point has been lost, and corners haven't turned into curves.
spec fn Outline.has_same_form(self, other: Outline) -> Bool {
  @points.size == other.points.size and @marks == other.marks
}

pub spec fn Outline.is_mirror_of(self, other: Outline) -> Bool {
  @has_same_form(other)
    and every i, point in other.points { @points[i].x == -point.x and @points[i].y == point.y }
}

pub spec fn Outline.is_shifted(self, from: Outline, across: Int, down: Int) -> Bool {
  @has_same_form(from) and every i, point in from.points {
    @points[i].x == point.x + across and @points[i].y == point.y + down
  }
}

pub spec fn Outline.is_level_with(self, other: Outline) -> Bool {
  @has_same_form(other) and every i, point in other.points { @points[i].y == point.y }
}

pub fn Outline.mirrored(self) -> Outline {
  claim result.is_mirror_of(self)

  Outline { ..self, points: @points.map(point => point.mirrored()) }
}

pub spec fn Outline.stays_on_sheet(self, step: Point) -> Bool {
  every point in @points {
    -sheet_reach <= point.x + step.x <= sheet_reach and 0 <= point.y + step.y <= sheet_height
  }
}

// As much of this step as the outline can take without leaving the sheet.
pub spec fn Outline.allowed_step(self, step: Point) -> Point {
  claim @stays_on_sheet(result)
  claim if @stays_on_sheet(step) { result == step }
  claim @follows(step, result)

  @bounds().allowed_step(step)
}

// Each way, the outline goes as far as the step, or else toward it until it touches the edge.
pub spec fn Outline.follows(self, step: Point, gone: Point) -> Bool {
  (gone.x == step.x
      or (0 <= gone.x < step.x and @points.any(point => point.x + gone.x == sheet_reach))
      or (step.x < gone.x <= 0 and @points.any(point => point.x + gone.x == -sheet_reach)))
    and (gone.y == step.y
      or (0 <= gone.y < step.y and @points.any(point => point.y + gone.y == sheet_height))
      or (step.y < gone.y <= 0 and @points.any(point => point.y + gone.y == 0)))
}

// It's for the caller to shorten a step that would take the outline off the sheet.
pub fn Outline.moved(self, step: Point) -> Outline {
  proved require @stays_on_sheet(step)
  claim result.is_shifted(self, step.x, step.y)

  Outline { ..self, points: @points.map(point => point.plus(step)) }
}

// Stretches the outline to fill other bounds. A flat line stays flat, in the middle of them.
pub fn Outline.stretched(self, to: Bounds) -> Outline {
  require to.is_on_sheet()
  claim result.has_same_form(self)
  claim if (to.top, to.bottom) == (@bounds().top, @bounds().bottom) { result.is_level_with(self) }
  claim if @bounds().width() > 0 {
    result.bounds().left == to.left and result.bounds().right == to.right
  } else {
    every point in result.points { point.x == to.left + to.width() / 2 }
  }

  from = @bounds()
  points = @points.map(point => Point {
    x: to.left + rescale(point.x - from.left, from.width(), to.width()),
    y: to.top + rescale(point.y - from.top, from.height(), to.height()),
  })

  prove every point in points { to.has(point) }
  prove from.width() == 0 or points.any(point => point.x == to.left)
  prove from.width() == 0 or points.any(point => point.x == to.right)
  Outline.pressed_onto_sheet(points, marks: @marks)
}

// Pulls the stretch of the outline that's nearest to `grip`, as if it were soft wire.
pub fn Outline.bent(self, grip: Point, step: Point) -> Outline {
  claim result.has_same_form(self)

  held = @points.min_by(point => point.distance_to(grip).ordered_bits()) else grip
  bounds = @bounds()
  reach = max(F64(bounds.width() + bounds.height()) / 4.0, 1.0)
  points = @points.map(point => {
    nearness = max(1.0 - (point.distance_to(held) / reach).powi(2), 0.0)
    point.toward(point.plus(step), nearness * nearness)
  })

  Outline.pressed_onto_sheet(points, marks: @marks)
}
