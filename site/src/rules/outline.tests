import ./fixtures { at, cornered, disc, fur }
import ./tracing

test "stretching fills the new bounds" {
  to = Bounds { left: -100, top: 50, right: 900, bottom: 250 }
  expect disc(0, 1000, 300).stretched(to).bounds() == to
}

test "a flat line can be stretched" {
  line = tracing.trace([at(0, 500), at(400, 500)], :line)
  stretched = line.stretched(Bounds { left: 0, top: 500, right: 800, bottom: 700 })
  expect stretched.bounds() == Bounds { left: 0, top: 600, right: 800, bottom: 600 }
}

test "bending pulls the near edge and leaves the far one" {
  bent = disc(0, 1000, 300).bent(at(280, 1000), at(200, 0))
  expect bent.bounds() == Bounds { left: -300, top: 700, right: 500, bottom: 1300 }
}

test "fur that's stretched keeps every tuft" {
  squat = cornered(fur(50)).stretched(Bounds { left: -1500, top: 0, right: 1500, bottom: 500 })
  from = Bounds.around(fur(50))
  expect not squat.is_smooth()
  for i, corner in fur(50) {
    x = (corner.x - from.left) * 3000 / from.width() - 1500
    expect squat.points[i] == at(x, (corner.y - from.top) * 500 / from.height())
  }
}
