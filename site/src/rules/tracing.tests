import ./fixtures { at, scribble }
import ./ruler

test "a line keeps both its ends, however unevenly the pen moved" {
  line = trace([at(0, 100), at(3, 100), at(3, 100), at(630, 100)], :line)
  expect line.points == List.filled_by(mark_count, i => at(i * 10, 100))
}

test "a shape that's left open is closed with a straight edge" {
  square = trace([at(0, 0), at(160, 0), at(160, 160), at(0, 160)], :filled)
  expect square.points[16] == at(160, 0) and square.points[48] == at(0, 160)
  expect square.points[63] == at(0, 10)
}

test "any path gives an outline within the path's bounds" (numbers: List<(i8, u8)>, kind: Kind) {
  path = scribble(numbers)
  bounds = Bounds.around(path.map(point => point.nearest_on_sheet()))
  expect trace(path, kind).points.all(point => bounds.has(point))
}

test "an oval touches each side of its bounds" {
  bounds = Bounds { left: -200, top: 100, right: 600, bottom: 400 }
  expect oval(bounds).bounds() == bounds
}

test "a scribble of 30,000 units that's too fine to keep every corner of is still within 15" (
  kind: Kind,
) {
  // Rows of teeth begin in one corner of the sheet, and the pen ends in the far one.
  height = each(9..=32)
  var path: List<Point> = [at(-2000, 0)], length = 0.0
  loop {
    i = path.size
    next = at(-2000 + i * 2 % 3900, i * 2 / 3900 * 100 + i % 2 * height)
    length += path[i - 1].distance_to(next)
    if length + next.distance_to(at(2000, 4400)) > 30_000.0 { break }
    path.push(next)
  }

  path.push(at(2000, 4400))
  (pencil, ink) = (ruler.spots(path), ruler.spots(trace(path, kind).points))
  match kind {
    :line => expect ruler.gap(ink, pencil) <= 15.0
    :filled => expect ruler.gap(ruler.closed(ink), ruler.closed(pencil)) <= 15.0
  }
}
