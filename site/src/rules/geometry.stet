// Points and boxes. Everything is measured in whole units, about a tenth of a pixel each, so that
// "exactly as drawn" and "at the same depth" are exact. x is 0 on the centre line, and y runs down.
import json { Json }

pub const sheet_reach = 2000  // How far a sheet goes to each side of the centre line.
pub const sheet_height = 4400

pub data Point is Json { x: Int, y: Int }

pub fn Point.is_on_sheet(self) -> Bool {
  -sheet_reach <= @x <= sheet_reach and 0 <= @y <= sheet_height
}

// A curve swings a little way off the sheet, but never this far. No sum on such points overflows.
pub fn Point.is_near_sheet(self) -> Bool { -10_000 <= @x <= 10_000 and -10_000 <= @y <= 10_000 }

pub fn Point.nearest_on_sheet(self) -> Point {
  claim result.is_on_sheet()
  claim if @is_on_sheet() { result == self }

  Point { x: @x.clamp(-sheet_reach, sheet_reach), y: @y.clamp(0, sheet_height) }
}

pub fn Point.mirrored(self) -> Point { Point { x: -@x, y: @y } }

pub fn Point.plus(self, step: Point) -> Point { Point { x: @x + step.x, y: @y + step.y } }

pub fn Point.minus(self, other: Point) -> Point { Point { x: @x - other.x, y: @y - other.y } }

pub fn Point.dot(self, other: Point) -> Int { @x * other.x + @y * other.y }

pub fn Point.distance_to(self, other: Point) -> F64 {
  claim if @is_near_sheet() and other.is_near_sheet() { 0.0 <= result <= 30_000.0 }

  (across, down) = (F64(@x) - F64(other.x), F64(@y) - F64(other.y))
  (across * across + down * down).sqrt()
}

pub fn Point.distance_to_edge(self, from: Point, to: Point) -> F64 {
  along = to.minus(from)
  share = F64(along.dot(@minus(from))) / F64(max(along.dot(along), 1))
  @distance_to(from.toward(to, share.clamp(0.0, 1.0)))
}

// The point that is `share` of the way to `other`.
pub fn Point.toward(self, other: Point, share: F64) -> Point {
  claim if @is_near_sheet() and other.is_near_sheet() and 0.0 <= share <= 1.0 {
    result.is_near_sheet()
  }

  @plus(Point { x: share_of(other.x - @x, share), y: share_of(other.y - @y, share) })
}

fn share_of(length: Int, share: F64) -> Int {
  claim if -20_000 <= length <= 20_000 and 0.0 <= share <= 1.0 {
    min(length, 0) <= result <= max(length, 0)
  }

  (F64(length) * share).round().to_int_clamped()
}

pub fn rounded_point(x: F64, y: F64) -> Point {
  Point { x: x.round().to_int_clamped(), y: y.round().to_int_clamped() }
}

// Where an offset into a length goes when that's stretched. A length of 0, such as a flat line's
// width, has no proportions. It goes to the middle, and an offset keeps its distance from there.
pub fn rescale(offset: Int, old_size: Int, new_size: Int) -> Int {
  claim if new_size == old_size and 0 <= offset <= old_size { result == offset }
  claim if offset == old_size and old_size > 0 { result == new_size }

  if old_size == 0 { new_size / 2 + offset } else { offset * new_size / old_size }
}

pub data Bounds { left: Int, top: Int, right: Int, bottom: Int }

pub fn Bounds.around(points: [Point]) -> Bounds {
  require points.size > 0
  claim every point in points { result.has(point) }
  claim points.any(point => point.x == result.left) and points.any(point => point.x == result.right)
  claim points.any(point => point.y == result.top) and points.any(point => point.y == result.bottom)

  first = points[0]
  var bounds = Bounds { left: first.x, top: first.y, right: first.x, bottom: first.y }
  for point in points {
    bounds.left = min(bounds.left, point.x)
    bounds.top = min(bounds.top, point.y)
    bounds.right = max(bounds.right, point.x)
    bounds.bottom = max(bounds.bottom, point.y)
  }

  bounds
}

pub fn Bounds.is_on_sheet(self) -> Bool {
  -sheet_reach <= @left <= @right <= sheet_reach and 0 <= @top <= @bottom <= sheet_height
}

// Returns as much of this step as the bounds can take without leaving the sheet.
pub fn Bounds.allowed_step(self, step: Point) -> Point {
  Point {
    x: step.x.clamp(-sheet_reach - @left, sheet_reach - @right),
    y: step.y.clamp(-@top, sheet_height - @bottom),
  }
}

pub fn Bounds.width(self) -> Int { @right - @left }

pub fn Bounds.height(self) -> Int { @bottom - @top }

pub fn Bounds.centre(self) -> Point { Point { x: (@left + @right) / 2, y: (@top + @bottom) / 2 } }

pub fn Bounds.has(self, point: Point) -> Bool {
  @left <= point.x <= @right and @top <= point.y <= @bottom
}

pub fn Bounds.overlaps(self, other: Bounds) -> Bool {
  claim every point: Point { result or not (@has(point) and other.has(point)) }

  @left <= other.right and other.left <= @right and @top <= other.bottom and other.top <= @bottom
}
