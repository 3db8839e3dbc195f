// A key that's held is one step to undo, as a drag is.
import test_tabs { BrowserTab, css, open_tab }
import ./hands { bounds_of, front, shape_in }

with test_tabs

fn repeat(tab: BrowserTab, key: Str, times: Int) {
  for _ in 0..times { tab.key_repeat(key) }
}

test "a held arrow key is one step to undo, and each fresh press is another" {
  set_time_limit(120s)
  tab = open_tab("/")
  nose = shape_in(".front", 13)
  top = bounds_of(tab, nose).top
  tab.click("Select Nose")
  tab.focus(front)
  tab.key_down("down")
  repeat(tab, "down", 9)
  expect bounds_of(tab, nose).top == top + 200
  repeat(tab, "down", 20)
  tab.key_up("down")
  expect bounds_of(tab, nose).top == top + 600
  tab.click("Undo")
  expect bounds_of(tab, nose).top == top and tab.is_disabled("Undo")
  tab.click("Redo")
  expect bounds_of(tab, nose).top == top + 600
  for _ in 0..3 { tab.press_in(front, "down") }
  expect bounds_of(tab, nose).top == top + 660
  tab.click("Undo")
  expect bounds_of(tab, nose).top == top + 640
}
