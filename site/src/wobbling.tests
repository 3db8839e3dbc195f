// The Wobble switch, as it shows all over the page.
import codec
import sha256
import test_tabs { BoundingBox, BrowserTab, css, open_tab, wait }
import ./hands {
  bed_at, download_animation, download_drawing, holds, ink_in, open_with, path_of, paths_in,
  reel_of, shape_in, start_with,
}
import ./rules/brown
import ./rules/drawing { Part, max_parts }
import ./rules/fixtures { ball_and_dot, densest, drawing_of, oval, part }
import ./rules/ruler { Spot }

with test_tabs

const ball = 0
const dot = 1

fn off_circle(tab: BrowserTab) -> List<F64> {
  ink_in(tab, ".bed", ball).map(spot => (spot.x.hypot(spot.y - 2200.0) - 1000.0).abs())
}

test "the ball wavers within 40 of its circle, and the dot within 10" {
  set_time_limit(120s)
  tab = open_with(ball_and_dot())
  steady = bed_at(tab, 45)
  expect off_circle(tab).all(gap => gap <= 2.0)
  steady_dot = ink_in(tab, ".bed", dot)
  tab.click("Wobble")
  expect off_circle(tab).all(gap => gap <= 40.0) and off_circle(tab).any(gap => gap >= 15.0)
  expect 0.0 < ruler.gap(ink_in(tab, ".bed", dot), steady_dot) <= 10.0
  tab.click("Wobble")
  expect paths_in(tab, ".bed") == steady
}

test "the ball is different at 36°, 45° and 54°" {
  set_time_limit(120s)
  tab = open_with(ball_and_dot())
  tab.click("Wobble")
  var seen = List<List<Spot>>()
  for degrees in [36, 45, 54] {
    tab.type("Roll", "{degrees}")
    line = ink_in(tab, ".bed", ball)
    expect seen.all(other => ruler.stray(line, other) >= 10.0 and ruler.stray(other, line) >= 10.0)
    seen.push(line)
  }
}

test "an angle looks the same at rest, however it's reached, and after a reload" {
  set_time_limit(120s)
  tab = open_with(ball_and_dot())
  tab.set_frame_rate(10)
  steady = bed_at(tab, 45)
  tab.click("Wobble")
  noted = paths_in(tab, ".bed")
  wait(5s)
  expect noted != steady and paths_in(tab, ".bed") == noted
  expect paths_in(tab, ".turnaround li:nth-child(2)") == noted
  expect bed_at(tab, 200) != noted and bed_at(tab, 45) == noted and bed_at(tab, -315) == noted
  tab.reload()
  expect not tab.is_checked("Wobble") and bed_at(tab, 45) == steady
  tab.click("Wobble")
  expect paths_in(tab, ".bed") == noted
}

test "the bear is still exactly as it was drawn at 0° and 90°" {
  set_time_limit(120s)
  tab = open_tab("/")
  tab.click("Wobble")
  for degrees in [-360, 0, 360] { expect bed_at(tab, degrees) == paths_in(tab, ".front") }
  for degrees in [-270, 90] { expect bed_at(tab, degrees) == paths_in(tab, ".side") }
}

test "a saved animation wobbles as the bed does, and is as it always was with the switch off" {
  set_time_limit(120s)
  tab = open_with(ball_and_dot())
  tab.click("Wobble")
  wobbling = reel_of(download_animation(tab))
  expect wobbling.frames.size == 40
  for number in [4, 5, 6] {
    expect bed_at(tab, number * 9).all(path => wobbling.frames[number].contains(`d="` + path + `"`))
  }

  tab.click("Wobble")
  file = download_animation(tab)
  steady = reel_of(file)
  expect steady.heading == wobbling.heading
  for number in 0..40 {
    expect (steady.frames[number] == wobbling.frames[number]) == (number is 0 | 10)
  }

  // The sum holds the steady file to the byte.
  expect codec.hex(sha256.sha256(file))
    == "d24484cb2b9afef0aad6fa4917711fc435aad20a7d71e58ff9bd5fadca908c24"
}

fn thumbnails(tab: BrowserTab) -> List<Text> {
  [1, 2].map(row => path_of(tab, css(".parts li:nth-child({row}) .part svg path")))
}

test "the keyboard turns it on, and the drawing, the sheets, the list and Undo are untouched" {
  set_time_limit(120s)
  tab = open_with(ball_and_dot())
  steady = bed_at(tab, 45)
  before = (paths_in(tab, ".front"), paths_in(tab, ".side"), thumbnails(tab))
  stored = tab.stored(:local, "bear")
  file = download_drawing(tab)
  tab.focus("Poke")
  tab.press("tab")
  tab.press("space")
  expect tab.is_checked("Wobble") and paths_in(tab, ".bed") != steady
  expect download_drawing(tab) == file
  expect (paths_in(tab, ".front"), paths_in(tab, ".side"), thumbnails(tab)) == before
  expect tab.is_disabled("Undo") and tab.stored(:local, "bear") == stored
}

// Each shape on the bed, from the bottom up, with the colours of each of its coats.
fn layers(tab: BrowserTab) -> List<List<Text?>> {
  List.filled_by(tab.count(css(".bed .shape")), layer => {
    shape = ".bed .shape:nth-child({layer + 1})"
    paint = css("{shape} > g > path:first-child")
    ["data-part", "data-twin", "stroke"].map(name => tab.attribute(css(shape), name)) + [
      tab.attribute(css("{shape} .outline"), "stroke"),
      if tab.count(paint) == 1 { tab.attribute(paint, "fill") } else { none },
    ]
  })
}

test "the brown bear keeps its shapes, layers and colours, and its eyes are lines that waver" {
  set_time_limit(120s)
  tab = open_tab("/")
  start_with(tab, "Brown bear")
  tab.type("Roll", each("27", "135", "310"))
  eyes = [false, true].map(is_twin => shape_in(".bed", brown.eye, is_twin: is_twin))
  (steady, steady_eyes) = (layers(tab), eyes.map(eye => path_of(tab, eye)))
  tab.click("Wobble")
  expect layers(tab) == steady and steady.size == 25
  for i, eye in eyes {
    path = path_of(tab, eye)
    expect not path.ends_with("Z") and tab.attribute(eye, "stroke-width") == "38"
    expect ruler.gap(ruler.read(path), ruler.read(steady_eyes[i])) >= 5.0
  }
}

test "the turnaround shows all of a wobbling shape that fills the sheet" {
  set_time_limit(120s)
  full = oval(-2000, 0, 2000, 4400)
  tab = open_with(drawing_of([part(full, side: full)]))
  first = css(".turnaround li:first-child svg")
  expect tab.attribute(first, "viewBox") == "-2038 0 4076 4400"
  tab.click("Wobble")
  view_box = tab.attribute(first, "viewBox") else panic("no view box")
  [left, top, width, height] =
    view_box.split(' ').list().filter_map(word => word.to_float()) else panic("not four numbers")
  for eighth in 1..=8 {
    line = ruler.read(paths_in(tab, ".turnaround li:nth-child({eighth})")[0])
    expect line.all(spot => left < spot.x < left + width and top < spot.y < top + height)
  }
}

test "the sample's turnaround keeps its scale" {
  set_time_limit(120s)
  tab = open_tab("/")
  tab.click("Wobble")
  expect tab.attribute(css(".turnaround li:first-child svg"), "viewBox") == "-2000 0 4000 4400"
}

fn are_apart(a: BoundingBox, b: BoundingBox) -> Bool {
  a.x + a.width <= b.x or b.x + b.width <= a.x or a.y + a.height <= b.y or b.y + b.height <= a.y
}

test "Poke, Wobble and the slider fit any window, and stay put as the bear turns" {
  set_time_limit(120s)
  tab = open_tab("/")
  controls = [".controls button", ".controls label", ".controls > input", ".reading"]
  for width in [320, 390, 641, 1280] {
    tab.resize(width, 700)
    slider = tab.bounding_box("Roll")
    for degrees in [0, 90, 180, 270, 359] {
      tab.type("Roll", "{degrees}")
      boxes = controls.map(control => tab.bounding_box(css(control)))
      for i, box in boxes {
        expect holds(tab.bounding_box(css("main")), box)
        expect boxes[..i].all(other => are_apart(box, other))
      }

      expect tab.bounding_box("Roll") == slider and not tab.overflows_horizontally(css("html"))
    }

    was_on = tab.is_checked("Wobble")
    tab.click("Wobble")
    expect tab.is_checked("Wobble") != was_on
  }
}

test "Help explains the switch" {
  set_time_limit(120s)
  tab = open_tab("/")
  tab.click("Help")
  expect tab.has_text(css("dialog"), "Turn on Wobble")
}

test "the largest drawing wobbles on the bed and in the turnaround" {
  set_time_limit(300s)
  heavy = Part { ..part(densest(), side: densest(), is_mirrored: true), kind: :line }
  tab = open_with(drawing_of(List.filled(max_parts, heavy)))
  tab.type("Roll", "45")
  last = shape_in(".bed", max_parts - 1, is_twin: true)
  steady = path_of(tab, last)
  tab.click("Wobble")
  wobbling = path_of(tab, last)
  expect 15.0 <= ruler.gap(ruler.read(wobbling), ruler.read(steady)) <= 40.0
  expect wobbling
    == path_of(tab, shape_in(".turnaround li:nth-child(2)", max_parts - 1, is_twin: true))
}
