import test_tabs { BoundingBox, BrowserTab, css, open_tab, wait }
import ../hands { holds, open_with, path_of, shape_in, start_with }
import ../rules/drawing { Part }
import ../rules/fixtures { at, body, disc, drawing_of, oval, part }
import ../rules/outline { Outline, mark_count }

with test_tabs

fn reading(tab: BrowserTab) -> Text { tab.texts(css(".reading"))[0] }

test "a poke rolls the bear over, and it grumbles until it has settled" {
  set_time_limit(120s)
  tab = open_tab("/")
  expect reading(tab) == "0° front, as drawn"
  tab.click("Poke")
  wait(600ms)
  expect reading(tab).ends_with("in between") and tab.is_visible("Hmph.")
  wait(2s)
  expect reading(tab) == "180° back" and not tab.is_visible("Hmph.")
}

test "the bear has six grumbles, and takes them in turn" {
  set_time_limit(120s)
  tab = open_tab("/")
  tab.set_frame_rate(10)
  for words in [
    "Hmph.", "Five more minutes…", "Is it spring yet?", "Mmm… honey…", "Not the ribs!",
    "Wake me in April.", "Hmph.",
  ] {
    tab.click("Poke")
    wait(600ms)
    expect tab.texts(css(".grumble")) == [words]
    wait(3s)
  }
}

test "a second poke in the middle of a roll is ignored" {
  set_time_limit(120s)
  tab = open_tab("/")
  tab.click("Poke")
  wait(1s)
  tab.click("Poke")
  wait(4s)
  expect tab.value("Roll") == "180"
}

test "the bear turns back at the edge of the bed" {
  set_time_limit(120s)
  tab = open_tab("/")
  tab.set_frame_rate(10)
  for stop in ["180", "360", "180", "0", "-180"] {
    tab.click("Poke")
    wait(3s)
    expect tab.value("Roll") == stop
  }
}

test "the slider takes over from a roll" {
  set_time_limit(120s)
  tab = open_tab("/")
  tab.click("Poke")
  wait(600ms)
  tab.type("Roll", "-270")
  wait(3s)
  expect reading(tab) == "90° side, as drawn"
}

test "the bear rolls away from the side that's poked" {
  set_time_limit(120s)
  tab = open_tab("/")
  tab.point_at("Poke the bear", tab.bounding_box("Poke the bear").width * 0.7, 150.0)
  tab.pointer_down()
  tab.pointer_up()
  wait(3s)
  expect tab.value("Roll") == "-180"
}

test "a bear that's dragged stays where it's let go" {
  set_time_limit(120s)
  tab = open_tab("/")
  span = tab.bounding_box(css("#track")).width
  middle = tab.bounding_box("Poke the bear").width / 2.0
  tab.point_at("Poke the bear", middle, 150.0)
  tab.pointer_down()
  tab.point_at("Poke the bear", middle + span * 45.5 / 720.0, 150.0)
  tab.pointer_up()
  wait(3s)
  expect reading(tab) == "45° in between"
}

test "the bear moves across the bed as it turns" {
  set_time_limit(120s)
  tab = open_tab("/")
  span = tab.bounding_box(css("#track")).width
  start = tab.bounding_box("Poke the bear").x
  tab.type("Roll", "180")
  expect tab.bounding_box("Poke the bear").x.is_near(start + span / 4.0, 1.0)
}

// Presses the bear and holds still, and then drags it as far as it goes in so many degrees.
fn hold_and_drag(tab: BrowserTab, held: Duration, degrees: F64) -> Int {
  (track, bear) = (tab.bounding_box(css("#track")), tab.bounding_box("Poke the bear"))
  x = bear.x + bear.width / 2.0 - track.x
  tab.point_at(css("#track"), x, 150.0)
  tab.pointer_down()
  wait(held)
  caught = tab.value("Roll").to_int() else panic("no angle")
  tab.point_at(css("#track"), x + track.width * degrees / 720.0, 150.0)
  tab.pointer_up()
  caught
}

test "a bear that's caught as it rolls is dragged on from where it has got to" {
  set_time_limit(120s)
  tab = open_tab("/")
  tab.set_frame_rate(10)
  tab.click("Poke")
  wait(600ms)
  caught = hold_and_drag(tab, 600ms, 10.5)
  expect caught > 100 and tab.value("Roll") == "{caught + 10}"
}

test "a bear that's caught as it rolls can be dragged to exactly its side" {
  set_time_limit(120s)
  tab = open_tab("/")
  tab.set_frame_rate(10)
  tab.click("Poke")
  wait(600ms)
  at = tab.value("Roll").to_float() else panic("no angle")
  _ = hold_and_drag(tab, 0s, 90.5 - at)
  expect reading(tab) == "90° side, as drawn"
}

test "whenever the bear is caught, a drag turns it just that far, and to an angle on the slider" {
  set_time_limit(300s)
  tab = open_with(drawing_of([part(disc(1500, 2000, 100))]))
  tab.set_frame_rate(10)
  for rolled in [0ms, 500ms, 1100ms] {
    for held in [0ms, 300ms, 2s] {
      for degrees in [-40, 15] {
        tab.type("Roll", "0")
        tab.click("Poke")
        wait(rolled)
        caught = hold_and_drag(tab, held, F64(degrees) * 1.01)
        wait(200ms)
        expect tab.value("Roll") == "{caught + degrees}"
        dragged = path_of(tab, shape_in(".bed", 0))
        for stop in [0, caught + degrees] { tab.type("Roll", "{stop}") }
        expect path_of(tab, shape_in(".bed", 0)) == dragged
      }
    }
  }
}

// The outlines that cross the bed's border, or lie beyond one of its round corners.
fn cut_off(tab: BrowserTab) -> List<BoundingBox> {
  BoundingBox { x, y, width, height } = tab.bounding_box(css(".bed"))
  inside = BoundingBox { x: x + 2.0, y: y + 2.0, width: width - 4.0, height: height - 4.0 }
  tab.bounding_boxes(css(".bed .outline")).filter(outline => {
    (across, down) = (outline.x + outline.width / 2.0 - x, outline.y + outline.height / 2.0 - y)
    outward =
      (across - across.clamp(18.0, width - 18.0)).hypot(down - down.clamp(18.0, height - 18.0))
    not holds(inside, outline) or outward > 16.0
  })
}

test "a paw from the sheets' far corners stays on a phone's bed" {
  set_time_limit(120s)
  paw = part(disc(1700, 2700, 300), side: disc(-1700, 2700, 300), is_mirrored: true)
  tab = open_with(drawing_of([body(), paw]))
  tab.resize(390, 800)
  for degrees in ["330", "-330"] {
    tab.type("Roll", degrees)
    expect cut_off(tab) == []
  }
}

// These swing widest, reach the bed's corners, fill the sheet, and curve far past its edges.
fn far_flung() -> List<Part> {
  corners = [at(-2000, 0), at(2000, 4400)]
  overshot = Outline { points: List.filled_by(mark_count, i => corners[i / 32]) }
  [
    part(disc(1990, 2200, 10), side: disc(-1990, 2200, 10), is_mirrored: true),
    part(disc(1990, 10, 10), side: disc(0, 10, 10)),
    part(disc(-1990, 4390, 10), side: disc(1990, 4390, 10)),
    part(oval(-2000, 0, 2000, 4400)),
    part(overshot, side: overshot),
  ]
}

test "wherever a part is, it stays on the bed at one scale, in any window and at any angle" {
  set_time_limit(300s)
  tab = open_with(drawing_of([far_flung()[each(0..far_flung().size)]]))
  if each(false, true) { tab.click("Wobble") }
  for (width, height) in [(320, 560), (320, 1300), (390, 800), (820, 1180), (1280, 800)] {
    tab.resize(width, height)
    size = tab.bounding_box(css(".bear svg"))
    for degrees in [-360, -330, -315, -225, -45, 0, 90, 135, 315, 345, 360] {
      tab.type("Roll", "{degrees}")
      expect cut_off(tab) == []
      now = tab.bounding_box(css(".bear svg"))
      expect now.width.is_near(size.width, 0.1) and now.height.is_near(size.width * 1.1, 0.1)
    }
  }
}

test "nor does the bounce of a poke take it off the bed" {
  set_time_limit(300s)
  tab = open_with(drawing_of([far_flung()[each(0..far_flung().size)]]))
  if each(false, true) { tab.click("Wobble") }
  tab.set_frame_rate(10)
  for (width, height) in [(320, 1300), (390, 800)] {
    tab.resize(width, height)
    tab.click("Poke")
    for _ in 0..23 {
      wait(100ms)
      expect cut_off(tab) == []
    }
  }

  expect tab.value("Roll") == "360"
}

test "the sample bears are at full size, and travel as far as a sheet could, in any window" {
  set_time_limit(120s)
  tab = open_tab("/")
  start_with(tab, each("Brown bear", "Panda"))
  for (width, height) in [(320, 560), (320, 1300), (390, 800), (1280, 800)] {
    tab.resize(width, height)
    (bed, bear) = (tab.bounding_box(css(".bed")), tab.bounding_box(css(".bear svg")))
    expect bear.width.is_near(bed.height * 0.87, 0.1) and cut_off(tab) == []
    expect bear.y.is_near(bed.y + 2.0 + (bed.height - 4.0) * 0.02, 0.1)
    travel = (bed.width - 4.0 - bear.width).clamp(0.0, bed.height * 3.4)
    expect tab.bounding_box(css("#track")).width.is_near(travel, 0.1)
  }
}

test "Wobble leaves a sample bear where it is, unless its arms already touch the bed's sides" {
  set_time_limit(120s)
  tab = open_tab("/")
  start_with(tab, each("Brown bear", "Panda"))
  tab.type("Roll", "180")
  for (width, height) in [(320, 560), (320, 1100), (390, 800), (1280, 800), (320, 1300)] {
    tab.resize(width, height)
    steady = tab.bounding_box(css(".bear svg"))
    tab.click("Wobble")
    wobbling = tab.bounding_box(css(".bear svg"))
    expect cut_off(tab) == []
    if height == 1300 {
      expect (wobbling.width / steady.width).is_near(0.975, 0.001)
    } else {
      expect wobbling == steady
    }

    tab.click("Wobble")
  }
}
