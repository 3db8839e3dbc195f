import json
import test_tabs { BrowserTab, css, open_tab }
import ./hands { blank_sheets, bounds_of, front, keep, part_count, shape_in, stroke }
import ./rules/depth
import ./rules/drawing { ShapeId }
import ./rules/fixtures { at, disc, drawing_of, part }
import ./rules/geometry { Bounds }
import ./rules/gesture { Gesture, Tool }

with test_tabs

fn press_keys(tab: BrowserTab, keys: Str) {
  for key in keys.split(' ') { tab.press(key) }
}

test "an oval can be drawn with only the keyboard" {
  set_time_limit(120s)
  tab = blank_sheets()
  tab.focus(front)
  press_keys(tab, "o enter enter shift+right shift+down shift+down enter")
  expect part_count(tab) == 1
  expect bounds_of(tab, shape_in(".front", 0))
    == Bounds { left: 0, top: 2200, right: 100, bottom: 2400 }
}

test "with every tool and on both sheets, the keys do just what a pointer does on the same path" {
  set_time_limit(300s)
  tab = open_tab("/")
  ears = drawing_of([part(disc(100, 2200, 40), side: disc(-100, 2200, 40), is_mirrored: true)])
  on_twin = ("shift+left", at(-100, 2200))
  for (sheet, on_handle) in [
    (Sheet.front, ("shift+right shift+right shift+down", at(200, 2300))),
    (Sheet.side, ("shift+down", at(0, 2300))),
  ] {
    for (tool, (keys, start)) in Tool.all.map(tool => (tool, on_twin)) + [(Tool.move, on_handle)] {
      keep(tab, ears)
      tab.reload()
      tab.click("Select Part")
      tab.click(tool.label)
      tab.focus("{sheet.label} sheet")
      press_keys(tab, "enter {keys} enter shift+right shift+up left enter")

      path = [at(0, 0), at(100, 0), at(100, -100), at(80, -100)].map(step => start.plus(step))
      begun = Gesture.begin(depth.solids(ears), sheet, tool, :fur, ShapeId { part: 0 }, start)
        else panic("nothing to work on")
      var expected = copy ears
      _ = Gesture { ..begun, path }.apply(edit expected)
      expect expected != ears and tab.stored(:local, "bear") == json.encode(expected)
    }
  }
}

test "Escape cancels the stroke, then puts the pen away, and then the arrows nudge again" {
  set_time_limit(120s)
  tab = blank_sheets()
  tab.focus(front)
  press_keys(tab, "o enter enter shift+right shift+down enter")
  press_keys(tab, "v up up left left enter shift+down escape")
  expect tab.count(css(".nib")) == 1
  press_keys(tab, "escape right")
  expect tab.count(css(".nib")) == 0
  expect bounds_of(tab, shape_in(".front", 0))
    == Bounds { left: 20, top: 2200, right: 120, bottom: 2300 }
}

test "a stroke is kept when the focus leaves its sheet, or a mouse takes over" {
  set_time_limit(120s)
  tab = blank_sheets()
  tab.focus(front)
  press_keys(tab, "l enter enter shift+down tab")
  expect part_count(tab) == 1 and tab.count(css(".nib")) == 0
  tab.focus(front)
  press_keys(tab, "enter enter shift+down")
  stroke(tab, front, [(0, 500), (0, 900)])
  expect part_count(tab) == 3 and tab.count(css(".nib")) == 0
}
