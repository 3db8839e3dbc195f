// An outline is one stroke, as it lies on a sheet.
import json { Json }
import ./geometry { Bounds, Point, sheet_height, sheet_reach }

// Every outline has this many points, so that any two can be blended point by point.
pub const point_count = 64

pub data Outline is Json { points: List<Point> }
  where points.size == point_count and points.all(point => point.is_on_sheet())

// Points that are off the sheet are pressed against its edge.
pub fn Outline.pressed_onto_sheet(points: [Point]) -> Outline {
  require points.size == point_count

  Outline { points: points.map(point => point.nearest_on_sheet()) }
}

pub fn Outline.bounds(self) -> Bounds { Bounds.around(@points) }

pub fn Outline.mirrored(self) -> Outline {
  claim every i in 0..point_count {
    result.points[i].x == -@points[i].x and result.points[i].y == @points[i].y
  }

  Outline { points: @points.map(point => point.mirrored()) }
}

// Returns as much of this step as the outline can take without leaving the sheet.
pub fn Outline.room_for(self, step: Point) -> Point {
  claim every point in @points { point.plus(result).is_on_sheet() }
  claim if @points.all(point => point.plus(step).is_on_sheet()) { result == step }

  bounds = @bounds()
  Point {
    x: step.x.clamp(-sheet_reach - bounds.left, sheet_reach - bounds.right),
    y: step.y.clamp(-bounds.top, sheet_height - bounds.bottom),
  }
}

// The outline stops at the edge of the sheet, and keeps its shape.
pub fn Outline.moved(self, step: Point) -> Outline {
  claim every i in 0..point_count { result.points[i] == @points[i].plus(@room_for(step)) }

  allowed = @room_for(step)
  Outline { points: @points.map(point => point.plus(allowed)) }
}

// Stretches the outline to fill other bounds. A flat line stays flat, in the middle of them.
pub fn Outline.stretched(self, to: Bounds) -> Outline {
  from = @bounds()
  Outline.pressed_onto_sheet(@points.map(point => Point {
    x: to.left + rescale(point.x - from.left, from.width(), to.width()),
    y: to.top + rescale(point.y - from.top, from.height(), to.height()),
  }))
}

fn rescale(offset: Int, old_size: Int, new_size: Int) -> Int {
  if old_size == 0 { new_size / 2 } else { offset * new_size / old_size }
}

// Pulls the stretch of the outline that's nearest to `grip`, as if it were soft wire.
pub fn Outline.bent(self, grip: Point, step: Point) -> Outline {
  held = @points.min_by(point => point.distance_to(grip).ordered_bits()) else grip
  bounds = @bounds()
  reach = max(F64(bounds.width() + bounds.height()) / 4.0, 1.0)
  Outline.pressed_onto_sheet(@points.map(point => {
    nearness = max(1.0 - (point.distance_to(held) / reach).powi(2), 0.0)
    point.toward(point.plus(step), nearness * nearness)
  }))
}
