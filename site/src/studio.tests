import test_tabs { open_tab }
import ./hands {
  blank_sheets, bounds_of, front, open_with, part_count, path_of, shape_in, side, stroke,
}
import ./rules/brown
import ./rules/drawing { Part, max_parts }
import ./rules/fixtures { disc, drawing_of, part }

with test_tabs

test "a drag is one step to undo, and a click is none" {
  set_time_limit(120s)
  tab = open_tab("/")
  belly = shape_in(".bed", brown.belly)
  before = path_of(tab, belly)
  stroke(tab, side, [(750, 2800)])
  expect tab.is_disabled("Undo")
  stroke(tab, front, [(0, 2800), (200, 2800), (400, 2700)])
  after = path_of(tab, belly)
  tab.click("Undo")
  expect path_of(tab, belly) == before and tab.is_disabled("Undo")
  tab.click("Redo")
  expect path_of(tab, belly) == after and after != before
}

test "typing a name is one step to undo" {
  set_time_limit(120s)
  tab = open_tab("/")
  tab.click("Select Brim")
  for name in ["B", "Ba", "Band"] { tab.type("Name", name) }
  tab.click("Undo")
  expect tab.value("Name") == "Brim" and tab.is_disabled("Undo")
}

test "each visit to the name field is its own step to undo, whatever comes between" {
  set_time_limit(120s)
  between = each("Select Tail", "Poke", "Bend", front)
  tab = open_tab("/")
  tab.click("Select Brim")
  tab.type("Name", "Band")
  tab.click(between)
  tab.click("Select Band")
  tab.type("Name", "Hat")
  tab.click("Undo")
  expect tab.value("Name") == "Band"
}

test "Undo goes back 200 steps, and no farther" {
  set_time_limit(300s)
  tab = open_with(drawing_of([Part { ..part(disc(0, 100, 50)), kind: :line }]))
  tab.click("Select Part")
  tab.press_in(front, "down")
  after_first = tab.stored(:local, "bear")
  for _ in 0..200 { tab.press("down") }
  expect bounds_of(tab, shape_in(".front", 0)).top == 50 + 201 * 20
  for _ in 0..200 { tab.press("ctrl+z") }
  expect tab.stored(:local, "bear") == after_first and tab.is_disabled("Undo")
}

test "starting over can be undone" {
  set_time_limit(120s)
  tab = blank_sheets()
  expect part_count(tab) == 0 and tab.is_disabled("Poke")
  expect tab.is_visible("The bed is empty. Draw a bear on the front sheet.")
  tab.click("Undo")
  expect part_count(tab) == brown.part_count
}

test "a full drawing says so, and takes no more parts" {
  set_time_limit(120s)
  tab = open_with(drawing_of(List.filled(max_parts, part(disc(0, 500, 100)))))
  tab.click("Oval")
  stroke(tab, front, [(0, 2000), (600, 2600)])
  expect tab.is_visible("A bear can have 60 parts. Delete one to make room.")
  expect part_count(tab) == 60
}
