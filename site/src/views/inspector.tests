import test_tabs { BrowserTab, css, open_tab }
import ../hands {
  bed_at, chosen_tool, draw, draw_oval, front, kept, open_with, part_count, path_of, shape_in,
  stroke,
}
import ../rules/brown
import ../rules/fixtures { at, attached_bear, body_id, head_id, inner_ear_id }

with test_tabs

const choice = "Attached to"

// The paths on the bed, at every eighth of a turn and at an odd angle.
fn looks(tab: BrowserTab) -> List<Text> {
  [0, 20, 45, 90, 135, 180, 225, 270, 315].flat_map(degrees => bed_at(tab, degrees))
}

test "the head is offered only Nothing and Body, and attaching it changes nothing on the bed" {
  set_time_limit(120s)
  tab = open_with(attached_bear())
  before = looks(tab)
  tab.click("Select Head")
  expect tab.texts(css("option")) == ["Nothing", "Body"]
  expect not tab.has_text("Select Head", "attached")
  tab.type(choice, "Body")
  expect tab.has_text("Select Head", "attached to Body") and looks(tab) == before
  tab.click("Undo")
  expect kept(tab) == attached_bear() and tab.value(choice) == "" and tab.is_disabled("Undo")
}

test "a deleted ear's inner ears stay, attached to the head, until one Undo" {
  set_time_limit(120s)
  tab = open_with(attached_bear())
  inner_ears = [false, true].map(is_twin => shape_in(".front", inner_ear_id, is_twin: is_twin))
  before = inner_ears.map(shape => path_of(tab, shape))
  tab.click("Select Ear")
  tab.click("Delete part")
  expect inner_ears.map(shape => path_of(tab, shape)) == before
  expect tab.has_text("Select Inner ear", "attached to Head")
  tab.click("Undo")
  expect tab.has_text("Select Inner ear", "attached to Ear") and kept(tab) == attached_bear()
}

test "a part is attached and detached by the arrow keys, or by typing a name" {
  set_time_limit(120s)
  tab = open_with(attached_bear())
  tab.click("Select Head")
  tab.focus(choice)
  tab.press(each("down", "b"))
  expect kept(tab).parts[head_id].carrier() == body_id and tab.is_focused(choice)
  expect chosen_tool(tab) == "Move"
  tab.press("backspace")
  tab.press("up")
  expect kept(tab) == attached_bear()
}

test "a new part is attached to nothing, even if it's drawn on the selected one" {
  set_time_limit(120s)
  tab = open_with(attached_bear())
  tab.click("Select Nose")
  expect tab.value(choice) == "{head_id}"
  tab.click("Oval")
  stroke(tab, front, [(-50, 1550), (50, 1650)])
  expect tab.value("Name") == "Oval 1" and tab.value(choice) == ""
}

test "the keys undo and redo an attachment while its choice still has the focus" {
  set_time_limit(120s)
  tab = open_with(attached_bear())
  tab.click("Select Head")
  tab.press_in(choice, "down")
  tab.press("ctrl+z")
  expect kept(tab) == attached_bear() and tab.value(choice) == ""
  tab.press("ctrl+shift+z")
  expect tab.value(choice) == "{body_id}"
}

fn newest_colour(tab: BrowserTab) -> Colour? { kept(tab).parts.last()?.colour }

test "a new shape has the paint that was last chosen, even for another part, but a line is Ink" {
  set_time_limit(120s)
  tab = open_tab("/")
  tab.click("Moss")
  expect tab.is_disabled("Undo")
  draw_oval(tab, 0)
  expect newest_colour(tab) == Colour.moss
  draw(tab, "Line", front, [at(-500, 3000), at(500, 3000)])
  expect newest_colour(tab) == Colour.ink
  for button in ["Select Nose", "Berry"] { tab.click(button) }
  draw_oval(tab, 5)
  expect newest_colour(tab) == Colour.berry and part_count(tab) == brown.part_count + 3
}
