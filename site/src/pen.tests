import test_tabs { BrowserTab, css, open_tab }
import ./hands { bounds_of, front, path_of, shape_in, side, stroke }
import ./rules/geometry { Bounds }

with test_tabs

fn blank_sheets() -> BrowserTab {
  tab = open_tab("/")
  tab.click("New bear")
  tab.click("Blank sheets")
  tab
}

fn press_keys(tab: BrowserTab, keys: Str) {
  for key in keys.split(' ') { tab.press(key) }
}

test "an oval can be drawn with only the keyboard" {
  set_time_limit(120s)
  tab = blank_sheets()
  tab.focus(front)
  press_keys(tab, "o enter enter shift+right shift+down shift+down enter")
  expect tab.count(css(".part")) == 1
  expect bounds_of(tab, shape_in(".front", 0))
    == Bounds { left: 0, top: 2200, right: 100, bottom: 2400 }
}
