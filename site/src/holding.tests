// A key that's held is one step to undo, as a drag is.
import test_tabs { BrowserTab, open_tab }
import ./hands { bounds_of, front, kept, open_with, shape_in, side, stroke }
import ./rules/brown
import ./rules/drawing { Drawing }
import ./rules/fixtures {
  attached_bear, ball_and_dot, body_id, ear_id, head_id, inner_ear_id, nose_id,
}

with test_tabs

fn repeat(tab: BrowserTab, key: Str, times: Int) {
  for _ in 0..times { tab.key_repeat(key) }
}

test "a held arrow key is one step to undo, and each fresh press is another" {
  set_time_limit(120s)
  tab = open_tab("/")
  nose = shape_in(".front", brown.nose)
  top = bounds_of(tab, nose).top
  tab.click("Select Nose")
  tab.focus(front)
  tab.key_down("down")
  repeat(tab, "down", 9)
  expect bounds_of(tab, nose).top == top + 200
  repeat(tab, "down", 20)
  tab.key_up("down")
  expect bounds_of(tab, nose).top == top + 600
  tab.click("Undo")
  expect bounds_of(tab, nose).top == top and tab.is_disabled("Undo")
  tab.click("Redo")
  expect bounds_of(tab, nose).top == top + 600
  for _ in 0..3 { tab.press_in(front, "down") }
  expect bounds_of(tab, nose).top == top + 660
  tab.click("Undo")
  expect bounds_of(tab, nose).top == top + 640
}

// Every drawing that Undo goes back through, from the one that's there now.
fn undo_all(tab: BrowserTab) -> List<Drawing> {
  var found: List<Drawing> = [kept(tab)]
  while tab.is_enabled("Undo") {
    tab.click("Undo")
    found.push(kept(tab))
  }

  found
}

type Break = fresh_press | other_arrow | paint | drag | undo | redo | other_part | other_sheet

test "whatever breaks into a hold, on either sheet, the repeats after it are one new step" {
  set_time_limit(300s)
  (sheet, other_sheet) = each((front, side), (side, front))
  for event in Break.all {
    tab = open_with(ball_and_dot(), browser: event.name)
    tab.click("Select Dot")
    tab.focus(sheet)
    tab.key_down("down")
    repeat(tab, "down", 2)
    var steps: List<Drawing> = [ball_and_dot(), kept(tab)]
    match event {
      :fresh_press => {
        tab.key_up("down")
        tab.key_down("down")
      }
      :other_arrow => tab.key_down("left")
      :paint => {
        tab.click("Moss")
        tab.focus(sheet)
      }
      :drag => stroke(tab, sheet, [(0, 610), (300, 610)])
      :undo => tab.press("ctrl+z")
      :redo => for key in ["ctrl+z", "ctrl+y"] { tab.press(key) }
      :other_part => stroke(tab, sheet, [(0, 2200)])
      :other_sheet => tab.focus(other_sheet)
    }

    if event is :paint | :drag { steps.push(kept(tab)) }
    if event == :undo { _ = steps.pop() }
    repeat(tab, if event == :other_arrow { "left" } else { "down" }, 3)
    tab.key_up("down")
    if event == :other_arrow { tab.key_up("left") }
    steps.push(kept(tab))
    expect undo_all(tab) == steps.reversed()
    tab.close()
  }
}

test "a hold that began with a press that moved nothing doesn't join the step before" {
  set_time_limit(120s)
  tab = open_with(ball_and_dot())
  tab.click("Select Dot")
  tab.press_in(front, "down")
  nudged = kept(tab)
  if each(false, true) {
    tab.focus("Poke")
    tab.key_down("down")
    tab.focus(front)
  } else {
    tab.key_down("alt")
    tab.key_down("down")
    tab.key_up("alt")
  }

  repeat(tab, "down", 3)
  tab.key_up("down")
  expect undo_all(tab)[1..] == [nudged, ball_and_dot()]
}

test "Shift speeds up a hold, which is still one step" {
  set_time_limit(120s)
  tab = open_with(ball_and_dot())
  tab.click("Select Dot")
  tab.focus(front)
  tab.key_down("down")
  tab.key_down("shift")
  repeat(tab, "down", 2)
  for key in ["shift", "down"] { tab.key_up(key) }
  expect undo_all(tab).map(drawing => drawing.parts[1].front.bounds().top) == [720, 500]
}

test "an arrow key that's held in Attached to is one step too, and any other choice is its own" {
  set_time_limit(120s)
  tab = open_with(attached_bear())
  tab.click("Select Body")

  // The select's own keys need a real browser, which this question brings in.
  _ = tab.bounding_box("Attached to")
  tab.focus("Attached to")
  tab.key_down("down")
  repeat(tab, "down", 2)
  tab.key_up("down")
  for name in ["Head", "Nose"] { tab.type("Attached to", name) }
  tab.press_in("Attached to", "down")
  expect undo_all(tab).map(drawing => drawing.parts[body_id].carrier())
    == [inner_ear_id, nose_id, head_id, ear_id, none]
}

test "a key that's still held from a sheet doesn't join two choices of Attached to" {
  set_time_limit(120s)
  tab = open_with(attached_bear())
  tab.click("Select Body")
  tab.focus(front)
  tab.key_down("down")
  repeat(tab, "down", 2)
  for name in ["Head", "Nose"] { tab.type("Attached to", name) }
  expect undo_all(tab).map(drawing => drawing.parts[body_id].carrier())
    == [nose_id, head_id, none, none]
}
