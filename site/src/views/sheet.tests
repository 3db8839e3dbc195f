import test_tabs { BrowserTab, css, open_tab, wait }
import ../hands {
  begin_stroke, blank_sheets, bounds_of, draw_oval, front, has_selection, is_about, kept, messages,
  open_with, path_of, shape_in, side, stroke,
}
import ../rules/brown
import ../rules/drawing { Drawing, Part }
import ../rules/fixtures { body_and_belly, drawing_of, oval, part }

with test_tabs

test "an oval that's drawn to one side shows with its twin, on the sheet and on the bed" {
  set_time_limit(120s)
  tab = open_tab("/")
  tab.click("Oval")
  stroke(tab, front, [(1400, 3200), (1800, 3800)])
  for picture in [".front", ".bed"] {
    expect is_about(bounds_of(tab, shape_in(picture, brown.added)), 1400, 3200, 1800, 3800)
    expect is_about(
      bounds_of(tab, shape_in(picture, brown.added, is_twin: true)),
      -1800,
      3200,
      -1400,
      3800,
    )
  }
}

test "a part that's redrawn from the side looks just like that on the bed at 90°" {
  set_time_limit(120s)
  tab = open_tab("/")
  before = path_of(tab, shape_in(".front", brown.belly))
  stroke(tab, front, [(0, 2800)])
  tab.click("Redraw")
  stroke(tab, side, [(600, 2200), (1500, 2200), (1500, 3300), (600, 3300)])
  expect is_about(bounds_of(tab, shape_in(".side", brown.belly)), 600, 2200, 1500, 3300)
  expect path_of(tab, shape_in(".bed", brown.belly)) == before
  tab.type("Roll", "90")
  expect path_of(tab, shape_in(".bed", brown.belly)) == path_of(tab, shape_in(".side", brown.belly))
}

test "dragging a twin moves both arms" {
  set_time_limit(120s)
  tab = open_tab("/")
  was = bounds_of(tab, shape_in(".front", brown.arm))
  stroke(tab, front, [(-1200, 2700), (-1500, 2500)])
  now = bounds_of(tab, shape_in(".front", brown.arm))
  expect is_about(now, was.left + 300, was.top - 200, was.right + 300, was.bottom - 200)
  expect bounds_of(tab, shape_in(".front", brown.arm, is_twin: true)).left == -now.right
}

test "dragging the belly to the back puts it behind the body" {
  set_time_limit(120s)
  tab = open_tab("/")
  belly_over_body = css(".bed .shape[data-part='{brown.body}'] ~ .shape[data-part='{brown.belly}']")
  expect tab.count(belly_over_body) == 1
  stroke(tab, side, [(750, 2800), (-750, 2800)])
  expect tab.count(belly_over_body) == 0
  tab.type("Roll", "180")
  expect tab.count(belly_over_body) == 1
}

test "a drag shows on the bed as it goes, and a touch that's cancelled leaves no trace" {
  set_time_limit(120s)
  tab = open_tab("/")
  before = path_of(tab, shape_in(".bed", brown.belly))
  tab.finger_down(front, 0.0, 2800.0)
  tab.finger_move(front, -1000.0, 2800.0)
  expect path_of(tab, shape_in(".bed", brown.belly)) != before
  tab.cancel_touch()
  expect path_of(tab, shape_in(".bed", brown.belly)) == before
}

test "a second finger doesn't disturb the first one's stroke" {
  set_time_limit(120s)
  tab = open_tab("/")
  tab.click("Oval")
  tab.finger_down(front, -200.0, 200.0)
  tab.finger_down(front, -1700.0, 900.0, finger: 2)
  tab.finger_move(front, 200.0, 600.0)
  tab.finger_move(front, -1900.0, 1500.0, finger: 2)
  tab.finger_up(finger: 2)
  tab.finger_up()
  expect is_about(bounds_of(tab, shape_in(".front", brown.added)), -200, 200, 200, 600)
  expect tab.count(shape_in(".front", brown.added + 1)) == 0
}

test "a freehand stroke shows its mirror image while it's being drawn" {
  set_time_limit(120s)
  tab = open_tab("/")
  tab.click("Line")
  begin_stroke(tab, front, [(300, 1100), (500, 1050), (600, 1150)])
  expect tab.count(css(".pencil")) == 2
  tab.pointer_up()
  expect tab.count(css(".pencil")) == 0
    and tab.count(shape_in(".bed", brown.added, is_twin: true)) == 1
}

test "the arrow keys nudge the selected part" {
  set_time_limit(120s)
  tab = open_tab("/")
  was = bounds_of(tab, shape_in(".side", brown.belly))
  stroke(tab, front, [(0, 2800)])
  tab.press_in(side, "shift+right")
  tab.press_in(side, "left")
  expect bounds_of(tab, shape_in(".side", brown.belly)).left == was.left + 80
}

test "the arrow keys move a selected twin the way that they point, and its part the other way" {
  set_time_limit(120s)
  tab = open_tab("/")
  (part, twin) = (shape_in(".front", brown.arm), shape_in(".front", brown.arm, is_twin: true))
  (part_was, twin_was) = (bounds_of(tab, part), bounds_of(tab, twin))
  stroke(tab, front, [(-1200, 2700)])
  tab.press_in(front, "shift+left")
  expect bounds_of(tab, twin).left == twin_was.left - 100
  expect bounds_of(tab, part).left == part_was.left + 100
}

test "a click with any tool selects the part under it, and a click on bare paper lets it go" {
  set_time_limit(120s)
  tab = open_tab("/")
  for tool in ["Move", "Bend", "Redraw", "Oval"] {
    tab.click(tool)
    stroke(tab, side, [(750, 2800)])
    expect tab.value("Name") == "Belly"
    stroke(tab, side, [(-1700, 2000)])
    expect not has_selection(tab) and tab.is_disabled("Undo")
  }
}

test "the selected part can be bent from just outside its edge" {
  set_time_limit(120s)
  tab = open_tab("/")
  was = bounds_of(tab, shape_in(".side", brown.belly))
  tab.click("Select Belly")
  tab.click("Bend")
  stroke(tab, side, [(1020, 2900), (1420, 2900)])
  now = bounds_of(tab, shape_in(".side", brown.belly))
  expect (now.right - was.right - 400).abs() <= 15 and (now.left - was.left).abs() <= 15
}

test "a mask that's drawn over the nose stays over it when it's nudged forward" {
  set_time_limit(120s)
  tab = open_tab("/")
  tab.click("Oval")
  stroke(tab, front, [(-1200, 300), (1200, 2200)])
  mask_over_nose = css(".bed .shape[data-part='{brown.nose}'] ~ .shape[data-part='{brown.added}']")
  expect tab.count(mask_over_nose) == 1
  tab.press_in(side, "right")
  expect tab.count(mask_over_nose) == 1
}

// The hand slips a pixel to the right on the glass, whatever the page does under it meanwhile.
fn shaky_click(tab: BrowserTab, sheet: Str, x: F64, y: F64) {
  tab.point_at(sheet, x, y)
  before = tab.bounding_box(sheet)
  tab.pointer_down()
  wait(200ms)
  (after, scale) = (tab.bounding_box(sheet), 4000.0 / before.width)
  tab.point_at(sheet, x + scale, y + (before.y - after.y) * scale)
  tab.pointer_up()
}

test "a click on a part doesn't move it, on a tablet that's scrolled to the end or a narrow phone" {
  set_time_limit(120s)
  (width, scrolled) = each((1133, 3000.0), (300, 0.0))
  tab = open_tab("/")
  tab.resize(width, 740)
  tab.scroll_by(css("h1"), 0.0, scrolled)
  before = path_of(tab, shape_in(".side", brown.belly))
  shaky_click(tab, side, 750.0, 2800.0)
  expect tab.value("Name") == "Belly"
  expect tab.is_disabled("Undo") and path_of(tab, shape_in(".side", brown.belly)) == before
}

test "a sheet shows one hint, which follows the selection" {
  set_time_limit(120s)
  tab = open_tab("/")
  expect tab.texts(css(".front figcaption")) == ["Click a part to select it, or drag it."]
  tab.click("Select Belly")
  expect tab.texts(css(".front figcaption")) == ["Drag the part, or a corner to resize it."]
}

// Its side is taller than its front, and so is the first to reach the top or the bottom.
fn ear(across: Int = 0, down: Int = 0) -> Drawing {
  drawing_of([
    part(
      oval(500 + across, 1000 + down, 900 + across, 1400 + down),
      side: oval(-200, 600 + down, 200, 1700 + down),
      is_mirrored: true,
    ),
  ])
}

const side_stops = "The side outline has reached the edge of its sheet."

test "an ear that's nudged to the top stops with its side, says so once, and comes back level" {
  set_time_limit(120s)
  tab = open_with(ear())
  tab.click("Select Part")
  for _ in 0..10 { tab.press_in(front, "shift+up") }
  expect kept(tab) == ear(down: -600)
  expect messages(tab) == [side_stops]
  for _ in 0..6 { tab.press("shift+down") }
  expect kept(tab) == ear()
}

test "either ear is dragged up or down until its side stops it, and still goes sideways" {
  set_time_limit(120s)
  tab = open_with(ear())
  stroke(tab, front, [(700, 1200), (1000, 50)])
  expect kept(tab) == ear(across: 300, down: -600)
  expect messages(tab) == [side_stops]
  tab.click("Undo")
  stroke(tab, front, [(-700, 1200), (-700, 4350)])
  expect kept(tab) == ear(down: 2700)
  expect messages(tab) == [side_stops]
}

test "the pen is stopped by the side too, and the page says so before it lifts" {
  set_time_limit(120s)
  tab = open_with(ear(down: 1000))
  tab.press_in(front, "enter")
  for _ in 0..7 { tab.press("shift+left") }
  tab.press("enter")
  for _ in 0..16 { tab.press("shift+up") }
  expect messages(tab) == []
  for _ in 0..3 { tab.press("shift+up") }
  expect messages(tab) == [side_stops]
  tab.press("enter")
  expect kept(tab) == ear(down: -600)
}

test "each stop has just one notice, however long after the last, and is no step to undo" {
  set_time_limit(120s)
  tab = open_with(ear(down: -600))
  tab.click("Select Part")
  for pause in [1s, 3s, 3s, 4s, 20s] {
    tab.press_in(front, "up")
    expect messages(tab) == [side_stops]
    wait(pause)
  }

  expect messages(tab) == [] and tab.is_disabled("Undo")
}

test "the side isn't blamed for a stop on its own sheet, or one that the front would make anyway" {
  set_time_limit(120s)
  corner = oval(1600, 0, 2000, 400)
  tab = open_with(drawing_of([part(corner, side: oval(-200, 150, 200, 550))]))
  tab.click("Select Part")
  for sheet in [front, side, side, front] { tab.press_in(sheet, "shift+up") }
  tab.press_in(front, "right")
  expect kept(tab) == drawing_of([part(corner, side: oval(-200, 0, 200, 400))])
  expect messages(tab) == []
}

// The tail is longer than the head and the trunk, which together hide it from the front.
fn hidden_tail(across: Int = 0) -> Drawing {
  tail = part(oval(across - 100, 1000, across + 100, 3400), side: oval(-900, 1000, -700, 3400))
  (head, trunk) = (oval(-500, 900, 500, 2300), oval(-500, 2100, 500, 3500))
  drawing_of([
    Part { ..tail, name: "Tail" },
    Part { ..part(head, side: head), name: "Head" },
    Part { ..part(trunk, side: trunk), name: "Trunk" },
  ])
}

test "a hidden tail that's selected is dragged by its outline, but a click there selects the head" {
  set_time_limit(120s)
  tab = open_with(hidden_tail())
  tab.click("Select Tail")
  stroke(tab, front, [(87, 1600), (1087, 1600)])
  expect tab.value("Name") == "Tail" and kept(tab) == hidden_tail(across: 1000)
  tab.click("Undo")
  stroke(tab, front, [(87, 1600)])
  expect tab.value("Name") == "Head" and kept(tab) == hidden_tail()
}

test "the belly is dragged by its middle while the body is selected" {
  set_time_limit(120s)
  tab = open_with(body_and_belly())
  tab.click("Select Body")
  stroke(tab, front, [(0, 2800), (0, 3000)])
  expect kept(tab).parts[0] == body_and_belly().parts[0]
  expect kept(tab).parts[1].front == oval(-500, 2500, 500, 3500)
}

test "a click on bare paper lets the selected part go, even just beside its outline" {
  set_time_limit(120s)
  tab = open_with(body_and_belly())
  tab.click("Select Body")
  stroke(tab, front, [(1040, 2800)])
  expect not has_selection(tab)
}

fn mannequins(tab: BrowserTab) -> List<Int> {
  [".front", ".side"].map(sheet => tab.count(css("{sheet} .mannequin")))
}

test "both sheets show their construction lines for as long as there are fewer than five parts" {
  set_time_limit(120s)
  tab = blank_sheets()
  for number in 0..4 { draw_oval(tab, number) }
  expect mannequins(tab) == [1, 1]
  draw_oval(tab, 4)
  expect mannequins(tab) == [0, 0]
  tab.click("Undo")
  expect mannequins(tab) == [1, 1]
}

test "a click on a handle keeps the part selected, but only Move has handles" {
  set_time_limit(120s)
  tab = open_tab("/")
  tab.click("Select Arm")
  expect tab.count(css(".front .handle")) == 4
  [x, y] = ["cx", "cy"].filter_map(name => tab.attribute(css(".front .top_right"), name)?.to_int())
    else panic("the handle has no place")
  stroke(tab, front, [(x, y)])
  expect tab.value("Name") == "Arm" and tab.is_disabled("Undo")
  tab.click("Bend")
  expect tab.count(css(".handle")) == 0 and has_selection(tab)
  stroke(tab, front, [(x, y)])
  expect not has_selection(tab)
}
