import ./fixtures { at, scribble }

test "a line keeps both its ends, however unevenly the pen moved" {
  line = trace([at(0, 100), at(3, 100), at(3, 100), at(630, 100)], :line)
  expect line.points == List.filled_by(mark_count, i => at(i * 10, 100))
}

test "a shape that's left open is closed with a straight edge" {
  square = trace([at(0, 0), at(160, 0), at(160, 160), at(0, 160)], :filled)
  expect square.points[16] == at(160, 0) and square.points[48] == at(0, 160)
  expect square.points[63] == at(0, 10)
}

test "any path gives an outline within the path's bounds" (numbers: List<(i8, u8)>, kind: Kind) {
  path = scribble(numbers)
  bounds = Bounds.around(path.map(point => point.nearest_on_sheet()))
  expect trace(path, kind).points.all(point => bounds.has(point))
}

test "an oval touches each side of its bounds" {
  bounds = Bounds { left: -200, top: 100, right: 600, bottom: 400 }
  expect oval(bounds).bounds() == bounds
}
