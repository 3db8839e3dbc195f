import test_tabs { css, open_tab, role, wait }
import ./hands { begin_stroke, front, kept, open_with, path_of, shape_in }
import ./rules/fixtures { body_and_belly }

with test_tabs

test "each tool has its key" {
  set_time_limit(120s)
  tab = open_tab("/")
  for (key, label) in [
    ("b", "Bend"), ("r", "Redraw"), ("s", "Shape"), ("o", "Oval"), ("l", "Line"), ("v", "Move"),
  ] {
    tab.press(key)
    expect tab.texts(css(".tools [aria-pressed=true]")) == [label]
  }
}

test "the keys delete, undo, redo and poke" {
  set_time_limit(120s)
  tab = open_tab("/")
  tab.click("Select Brim")
  for (key, parts) in [("delete", 17), ("ctrl+z", 18), ("ctrl+shift+z", 17)] {
    tab.press(key)
    expect tab.count(css(".part")) == parts
  }

  tab.press("p")
  wait(3s)
  expect tab.value("Roll") == "180"
}

test "Backspace in the name field doesn't delete the part" {
  set_time_limit(120s)
  tab = open_tab("/")
  tab.click("Select Brim")
  tab.press_in("Name", "backspace")
  expect tab.count(css(".part")) == 18
}

test "a key that interrupts a drag puts the part back, and letting go does nothing" {
  set_time_limit(120s)
  key = each("escape", "ctrl+z", "o")
  tab = open_tab("/")
  before = path_of(tab, shape_in(".bed", 2))
  begin_stroke(tab, front, [(0, 2800), (600, 2800)])
  expect path_of(tab, shape_in(".bed", 2)) != before
  tab.press(key)
  tab.pointer_up()
  expect path_of(tab, shape_in(".bed", 2)) == before and tab.is_disabled("Undo")
}

test "the help opens and closes" {
  set_time_limit(120s)
  tab = open_tab("/")
  tab.click("Help")
  expect tab.is_visible("Cancel or deselect")
  tab.click("Got it")
  expect not tab.is_visible("Cancel or deselect")
}

test "the keys don't delete or undo behind an open menu, and Escape only closes it" {
  set_time_limit(120s)
  tab = open_with(body_and_belly())
  tab.click("Select Belly")
  tab.click("Cream")
  before = kept(tab)
  tab.click(each("Save", "New bear"))
  for key in ["backspace", "delete", "ctrl+z"] {
    tab.press(key)
    expect kept(tab) == before and tab.is_visible(role(:menu))
  }

  tab.press("escape")
  expect not tab.is_visible(role(:menu)) and tab.value("Name") == "Belly"
  tab.press("backspace")
  expect tab.texts(css(".part")) == ["Body"]
}
