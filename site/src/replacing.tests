// New bear and Open ask before they replace unsaved work.
import json
import test_tabs { BrowserTab, css, open_tab, role, wait }
import ./hands { kept }
import ./rules/drawing { Drawing }
import ./rules/fixtures { ball_and_dot }
import ./rules/samples

with test_tabs

const undo_message = "Undo brings your last bear back."

fn start_with(tab: BrowserTab, choice: Str) {
  tab.click("New bear")
  tab.click(choice)
}

fn open_file(tab: BrowserTab, text: Str) {
  tab.add_file("bear.json", "application/json", text.bytes)
  tab.type("Open", "bear.json")
  wait(1s)
}

fn save(tab: BrowserTab, choice: Str) {
  tab.click("Save")
  tab.click(choice)
}

fn paint_nose(tab: BrowserTab, colour: Str) {
  tab.click("Select Nose")
  tab.click(colour)
}

fn is_asking(tab: BrowserTab) -> Bool { tab.has_text(css("body"), "Save keeps a copy") }

test "a recoloured panda is kept until it's been saved, and only the drawing's file counts" {
  set_time_limit(120s)
  tab = open_tab("/")
  start_with(tab, "Panda")
  expect not is_asking(tab) and kept(tab) == samples.panda()
  paint_nose(tab, "Moss")
  mine = kept(tab)
  start_with(tab, "Blank sheets")
  expect is_asking(tab)
  tab.press("backspace")
  tab.press("escape")
  expect not is_asking(tab) and kept(tab) == mine and tab.value("Name") == "Nose"
  tab.click("Undo")
  expect kept(tab) == samples.panda()
  tab.click("Redo")

  save(tab, "Animation, to show a friend")
  file = json.encode(ball_and_dot())
  open_file(tab, file)
  expect is_asking(tab)
  tab.click("Cancel")
  open_file(tab, file[..file.size / 2])
  expect tab.is_visible("That file isn't a drawing that was saved from this page.")
  expect not is_asking(tab) and kept(tab) == mine

  save(tab, "Drawing, to open later")
  start_with(tab, "Blank sheets")
  expect not is_asking(tab) and kept(tab) == Drawing()
  tab.click("Undo")
  expect kept(tab) == mine
}

test "work from before a reload is asked about, and the message about Undo goes when Undo does" {
  set_time_limit(120s)
  tab = open_tab("/")
  paint_nose(tab, "Moss")
  tab.reload()
  start_with(tab, "Panda")
  expect is_asking(tab)
  tab.click("Replace")
  expect kept(tab) == samples.panda() and tab.is_visible(undo_message) and tab.is_enabled("Undo")
  paint_nose(open_tab("/"), "Sky")
  expect tab.is_disabled("Undo") and not tab.is_visible(undo_message)
}
