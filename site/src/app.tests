import test_tabs { BrowserTab, css, open_tab }
import ./hands { holds, open_with, path_of, shape_in }
import ./rules/brown
import ./rules/fixtures { disc, drawing_of, part }

with test_tabs

test "the turnaround shows what the bed does at each of its eight angles" {
  set_time_limit(120s)
  tab = open_tab("/")
  for eighth in 0..8 {
    frame = ".turnaround li:nth-child({eighth + 1})"
    tab.type("Roll", "{eighth * 45}")
    expect tab.texts(css(frame)) == ["{eighth * 45}°"]
    expect path_of(tab, shape_in(frame, brown.arm)) == path_of(tab, shape_in(".bed", brown.arm))
  }
}

test "the page fits a phone, even with the bear at the edge of the bed" {
  set_time_limit(120s)
  tab = open_tab("/")
  tab.resize(360, 740)
  tab.type("Roll", "360")
  expect not tab.overflows_horizontally(css("html"))
  expect tab.bounding_box("Help").y < tab.bounding_box("Undo").y + 10.0
}

test "random clicking and typing never breaks the page" {
  set_time_limit(120s)
  tab = open_tab("/")
  tab.set_frame_rate(10)
  tab.run_random_steps(60)
}

// Where the sheets are, and how tall the page is, at widths from a small phone's to a laptop's.
fn layouts(tab: BrowserTab) -> List<(Int, List<F64>, F64)> {
  var found = List<(Int, List<F64>, F64)>()
  for width in 280..1300 by 20 {
    tab.resize(width, 740)
    page = tab.bounding_box(css("main"))
    tops = tab.bounding_boxes(css(".paper > svg")).map(sheet => (sheet.y - page.y).round())
    found.push((width, tops, page.height.round()))
  }

  found
}

test "selecting a part never moves a sheet, or changes how far the page can scroll" {
  set_time_limit(300s)
  ball = disc(0, 500, 100)
  tab = open_with(drawing_of([part(ball), part(ball, side: ball)]))
  for tool in ["Move", "Redraw", "Oval"] {
    tab.click(tool)
    tab.press("escape")
    unselected = layouts(tab)
    for row in 1..=2 {
      tab.click(css(".parts li:nth-child({row}) .part"))
      for i, layout in layouts(tab) { expect layout == unselected[i] }
    }
  }
}

fn open_with_ball(x: Int, z: Int, radius: Int) -> BrowserTab {
  open_with(drawing_of([part(disc(x, 2000, radius), side: disc(z, 2000, radius))]))
}

test "a paw that's held out and forward is in the turnaround at 45°" {
  set_time_limit(120s)
  tab = open_with_ball(1600, 1600, 300)
  frame = ".turnaround li:nth-child(2) svg"
  expect holds(tab.bounding_box(css(frame)), tab.bounding_box(shape_in(frame, 0)))
}

test "a tail that's far back has its pin on the depth map" {
  set_time_limit(120s)
  tab = open_with_ball(0, -1850, 100)
  expect holds(tab.bounding_box(css(".depth-map svg")), tab.bounding_box(css(".plan .pin")))
}

test "wherever a part is, the turnaround shows all of it, and the map its pin, at every angle" {
  set_time_limit(300s)
  (x, z, radius) = each(
    (1990, 1990, 10),
    (-1990, 1990, 10),
    (0, -1990, 10),
    (1990, 0, 10),
    (1000, -1000, 1000),
    (0, 0, 2000),
  )

  tab = open_with_ball(x, z, radius)
  tab.click("Select Part")
  for eighth in 0..8 {
    frame = ".turnaround li:nth-child({eighth + 1}) svg"
    expect holds(tab.bounding_box(css(frame)), tab.bounding_box(shape_in(frame, 0)))
    tab.type("Roll", "{eighth * 45}")
    expect holds(tab.bounding_box(css(".depth-map svg")), tab.bounding_box(css(".plan .pin")))
  }
}
