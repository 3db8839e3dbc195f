// What's drawn freehand looks like the pencil line, wherever it's shown.
import test_tabs { BrowserTab, css, open_tab }
import ./hands {
  bed_at, blank_sheets, download_animation, download_drawing, draw, front, ink_in, open_file,
  part_count, path_of, reel_of, shape_in, side, stroke,
}
import ./rules/fixtures { at, fur, star }
import ./rules/geometry { Point }
import ./rules/ruler { Spot, closed, gap }

with test_tabs

const notice = "That stroke was too long to keep every detail, so it was simplified."

fn draw_furry_body(tab: BrowserTab) -> List<Spot> {
  corners = fur(32)
  draw(tab, "Shape", front, [corners[0].toward(corners[1], 0.5)] + corners[1..] + [corners[0]])
}

fn zigzag(points: Int, step: Int, top: Int, bottom: Int) -> List<Point> {
  List.filled_by(points, i => at((i - points / 2) * step, if i % 2 == 0 { top } else { bottom }))
}

test "fur keeps its tufts on the front sheet, the bed and the turnaround" {
  set_time_limit(120s)
  tab = blank_sheets()
  pencil = closed(draw_furry_body(tab))
  for picture in [".front", ".bed", ".turnaround li:nth-child(1)"] {
    expect gap(ink_in(tab, picture, 0), pencil) <= 15.0
  }
}

test "an oval whose side is redrawn as fur blends from one to the other" {
  set_time_limit(120s)
  tab = blank_sheets()
  tab.click("Oval")
  stroke(tab, front, [(-1000, 1200), (1000, 3200)])
  oval = ink_in(tab, ".front", 0)
  pencil = closed(draw(tab, "Redraw", side, fur(30)))
  [at_0, at_1, at_89, at_90] =
    [0, 1, 89, 90].map(degrees => ruler.read(bed_at(tab, degrees)[0])) else never
  expect gap(at_90, pencil) <= 15.0
  expect ink_in(tab, ".turnaround li:nth-child(3)", 0) == at_90
  expect at_0 == oval
  expect gap(at_1, oval) <= 15.0
  expect gap(at_89, at_90) <= 15.0
}

test "a triangle has three sharp tips and straight edges" {
  set_time_limit(120s)
  tab = blank_sheets()
  pencil = draw(tab, "Shape", front, [at(0, 600), at(900, 2200), at(-900, 2200)])
  expect gap(ink_in(tab, ".front", 0), closed(pencil)) <= 15.0
}

test "a zigzag reaches every point, and stays open" {
  set_time_limit(120s)
  tab = blank_sheets()
  pencil = draw(tab, "Line", front, zigzag(25, 75, 2000, 2300))
  expect gap(ink_in(tab, ".front", 0), pencil) <= 15.0
}

test "a star's twin is its mirror image, and both stay sharp when it's dragged" {
  set_time_limit(120s)
  tab = blank_sheets()
  pencil = draw(tab, "Shape", front, star(at(1100, 900), 5, 400, 150))
  drawn = ink_in(tab, ".front", 0)
  expect gap(drawn, closed(pencil)) <= 15.0 and tab.count(css(".front .shape")) == 2
  expect ink_in(tab, ".front", 0, is_twin: true) == drawn.map(spot => Spot { ..spot, x: -spot.x })

  tab.click("Move")
  stroke(tab, front, [(-1100, 900), (-1100, 1400)])
  drop = ink_in(tab, ".front", 0)[0].y - drawn[0].y
  lowered = drawn.map(spot => Spot { ..spot, y: spot.y + drop })
  expect drop.is_near(500.0, 15.0) and ink_in(tab, ".front", 0) == lowered
  expect ink_in(tab, ".front", 0, is_twin: true) == lowered.map(spot => Spot { ..spot, x: -spot.x })
}

test "fur is the same after undoing, reloading, saving and opening, and in the animation" {
  set_time_limit(120s)
  tab = blank_sheets()
  pencil = closed(draw_furry_body(tab))
  body = shape_in(".bed", 0)
  drawn = path_of(tab, body)
  expect gap(ruler.read(drawn), pencil) <= 15.0
  tab.click("Delete part")
  tab.click("Undo")
  expect path_of(tab, body) == drawn
  tab.reload()
  expect path_of(tab, body) == drawn

  other = open_tab("/", browser: "friend")
  open_file(other, download_drawing(tab))
  expect path_of(other, body) == drawn
  expect reel_of(download_animation(tab)).frames[0].contains(drawn)
}

test "a very long zigzag with few corners is kept whole" {
  set_time_limit(120s)
  tab = blank_sheets()
  pencil = draw(tab, "Line", front, zigzag(31, 100, 1000, 3000))
  expect gap(ink_in(tab, ".front", 0), pencil) <= 15.0 and not tab.is_visible(notice)
}

test "the page says so when it simplifies a stroke" {
  set_time_limit(120s)
  tab = blank_sheets()

  // Long sweeps make every span long, and then the teeth at the end all fall in the last one.
  draw(
    tab,
    "Line",
    front,
    zigzag(41, 90, 100, 4300)
      + zigzag(31, 30, 100, 160).map(point => point.plus(at(1400, 0))).reversed(),
  )
  expect tab.is_visible(notice) and part_count(tab) == 1
}

test "a stroke that strays off the sheet is inked as the pencil showed it" {
  set_time_limit(120s)
  tab = blank_sheets()
  pencil = draw(tab, "Line", front, [at(1000, 1000), at(2600, 2000), at(1000, 3000)])
  expect gap(ink_in(tab, ".front", 0), pencil) <= 15.0
}
