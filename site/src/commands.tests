import test_tabs { css, open_tab, role, wait }
import ./hands {
  begin_stroke, chosen_tool, front, kept, open_with, part_count, path_of, shape_in, stroke,
}
import ./rules/brown
import ./rules/fixtures { body_and_belly }

with test_tabs

test "each tool has its key" {
  set_time_limit(120s)
  tab = open_tab("/")
  for (key, label) in [
    ("b", "Bend"), ("r", "Redraw"), ("s", "Shape"), ("o", "Oval"), ("l", "Line"), ("v", "Move"),
  ] {
    tab.press(key)
    expect chosen_tool(tab) == label
  }
}

test "the keys delete, undo, redo and poke" {
  set_time_limit(120s)
  tab = open_tab("/")
  tab.click("Select Brim")
  for (key, deleted) in [("delete", 1), ("ctrl+z", 0), ("ctrl+shift+z", 1)] {
    tab.press(key)
    expect part_count(tab) == brown.part_count - deleted
  }

  tab.press("p")
  wait(3s)
  expect tab.value("Roll") == "180"
}

test "Backspace in the name field doesn't delete the part" {
  set_time_limit(120s)
  tab = open_tab("/")
  tab.click("Select Brim")
  tab.press_in("Name", "backspace")
  expect part_count(tab) == brown.part_count
}

test "a key that interrupts a drag puts the part back, and letting go does nothing" {
  set_time_limit(120s)
  key = each("escape", "ctrl+z", "o")
  tab = open_tab("/")
  before = path_of(tab, shape_in(".bed", brown.belly))
  begin_stroke(tab, front, [(0, 2800), (600, 2800)])
  expect path_of(tab, shape_in(".bed", brown.belly)) != before
  tab.press(key)
  tab.pointer_up()
  expect path_of(tab, shape_in(".bed", brown.belly)) == before and tab.is_disabled("Undo")
}

test "the help opens and closes" {
  set_time_limit(120s)
  tab = open_tab("/")
  tab.click("Help")
  expect tab.is_visible("Cancel or deselect")
  tab.click("Got it")
  expect not tab.is_visible("Cancel or deselect")
}

test "the keys don't delete or undo behind an open menu, and Escape only closes it" {
  set_time_limit(120s)
  tab = open_with(body_and_belly())
  tab.click("Select Belly")
  tab.click("Cream")
  before = kept(tab)
  tab.click(each("Save", "New bear"))
  for key in ["backspace", "delete", "ctrl+z"] {
    tab.press(key)
    expect kept(tab) == before and tab.is_visible(role(:menu))
  }

  tab.press("escape")
  expect not tab.is_visible(role(:menu)) and tab.value("Name") == "Belly"
  tab.press("backspace")
  expect tab.texts(css(".part")) == ["Body"]
}

test "no shortcut does anything while any menu is open, wherever the focus is" {
  set_time_limit(300s)
  tab = open_with(body_and_belly())

  // There's a step to undo and one to redo, and typing that the browser itself could undo.
  stroke(tab, front, [(0, 2800)])
  tab.press_in("Name", "x")
  tab.click("Cream")
  tab.click("Undo")
  keys = (commands + synonyms)
    .map(command => command.keys.replace("mod", "ctrl"))
    .filter(key => key != "escape")
  labels = tab.texts(css("[aria-haspopup=menu]"))
  expect labels.size >= 2
  for label in labels {
    for focused in [role(:menu), front] {
      before = (kept(tab), tab.screen())
      tab.click(label)
      for key in keys + ["up", "shift+down", "left"] { tab.press_in(focused, key) }
      if focused == front { tab.press("enter") }
      expect tab.is_visible(role(:menu)) and tab.count(css(".nib")) == 0
      tab.press("escape")
      tab.focus(label)
      expect tab.screen() == before.1 and kept(tab) == before.0
    }
  }
}

test "a menu's own keys still work" {
  set_time_limit(120s)
  tab = open_with(body_and_belly())
  tab.press_in("New bear", "enter")
  for key in each("down down enter", "end space", "p enter").split(' ') { tab.press(key) }
  tab.click("Replace")
  expect tab.is_visible("Select Eye patch") and not tab.is_visible("Hmph.")
}
