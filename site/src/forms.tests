// A part keeps its form between the drawn angles, wherever it's shown.
import codec
import sha256
import test_tabs { BrowserTab, open_tab }
import ./hands {
  bounds_of, download_animation, draw, front, ink_in, open_with, path_of, reel_of, shape_in, side,
}
import ./rules/brown
import ./rules/drawing { Drawing, Part }
import ./rules/fixtures { arc, at, drawing_of, part }
import ./rules/geometry { Bounds }
import ./rules/samples
import ./rules/tracing

with test_tabs

// The bounds of a part's shapes at each of the animation's angles. The bed, the animation and the
// turnaround have to agree on them.
fn bounds_all_round(tab: BrowserTab, part: Int, twins: [Bool]) -> List<Bounds> {
  frames = reel_of(download_animation(tab)).frames
  var found = List<Bounds>()
  for number in 0..40 {
    tab.type("Roll", "{number * 9}")
    for is_twin in twins {
      shape = shape_in(".bed", part, is_twin: is_twin)
      path = path_of(tab, shape)
      expect frames[number].contains(path)
      if number % 5 == 0 {
        picture = ".turnaround li:nth-child({number / 5 + 1})"
        expect path_of(tab, shape_in(picture, part, is_twin: is_twin)) == path
      }

      found.push(bounds_of(tab, shape))
    }
  }

  found
}

test "a ring that's begun at the top on one sheet and the bottom on the other stays round" {
  set_time_limit(120s)
  (front_sweep, side_sweep) = each((360, 360), (360, -360), (336, 336), (384, 384))
  tab = open_with(Drawing())
  draw(tab, "Line", front, arc(at(0, 2000), 500, 0, front_sweep))
  draw(tab, "Line", side, arc(at(0, 2000), 500, 180, side_sweep))
  for bounds in bounds_all_round(tab, 0, [false]) {
    expect 900 <= bounds.width() <= 1050 and 900 <= bounds.height() <= 1050
  }

  tab.type("Roll", "45")
  expect not path_of(tab, shape_in(".bed", 0)).ends_with("Z")
  expect tab.attribute(shape_in(".bed", 0), "stroke-width") == "38"
}

test "both lenses of the brown bear's spectacles stay round, with their side guessed" {
  set_time_limit(120s)
  tab = open_tab("/")
  draw(tab, "Line", front, arc(at(420, 1340), 260, 90, 360))
  for bounds in bounds_all_round(tab, brown.added, [false, true]) {
    expect 230 <= bounds.width() <= 550 and 470 <= bounds.height() <= 550
  }
}

test "a bow tie whose stroke crosses itself is a bow tie at every angle" {
  set_time_limit(120s)
  tab = open_with(Drawing())
  corners = [at(-600, 1700), at(700, 2350), at(700, 1650), at(-600, 2300)]
  draw(tab, "Shape", front, corners + [corners[0]])
  for bounds in bounds_all_round(tab, 0, [false]) {
    expect bounds.width() >= 1200 and bounds.height() >= 550
  }

  // It still has its knot.
  tab.type("Roll", "135")
  knot = ink_in(tab, ".bed", 0).filter(spot => spot.x.abs() < 100.0)
  expect knot.size > 0 and knot.all(spot => spot.y.is_near(2000.0, 100.0))
}

fn half_circle() -> Drawing {
  drawing_of([Part { ..part(tracing.trace(arc(at(0, 2000), 500, 0, 180), :line)), kind: :line }])
}

// The sums hold each file to the byte. A half circle is a line that isn't a ring.
test "the animations of the sample bears and of a half circle are as they always were" {
  set_time_limit(120s)
  (drawing, sum) = each(
    (samples.brown_bear(), "ea3031a8f28b2232c9b3c8084869adceaa24d5e1ab8bc984781d81d678231244"),
    (samples.panda(), "160d80add19750999ddde413399ac29d028a57be6ab45c1cb53c8208a0bf51ff"),
    (half_circle(), "c68cd3694ebaf29b83a6922d2a42b1f2c132499a5bd375c232ca5a925239a23d"),
  )

  expect codec.hex(sha256.sha256(download_animation(open_with(drawing)))) == sum
}
