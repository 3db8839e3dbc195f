// New bear and Open ask before they replace unsaved work.
import json
import random
import test_tabs { BrowserTab, css, open_tab, wait }
import ./hands {
  chosen_tool, download_animation, download_drawing, has_selection, keep, kept, messages, open_file,
  open_with, start_with,
}
import ./rules/drawing { Drawing }
import ./rules/fixtures { ball_and_dot, body_and_belly }
import ./rules/samples

with test_tabs

const undo_message = "Undo brings your last bear back."

fn paint_nose(tab: BrowserTab, colour: Str) {
  tab.click("Select Nose")
  tab.click(colour)
}

fn is_asking(tab: BrowserTab) -> Bool { tab.has_text(css("body"), "Save keeps a copy") }

test "a recoloured panda is kept until it's been saved, and only the drawing's file counts" {
  set_time_limit(120s)
  tab = open_tab("/")
  start_with(tab, "Panda")
  expect not is_asking(tab) and kept(tab) == samples.panda()
  paint_nose(tab, "Moss")
  mine = kept(tab)
  start_with(tab, "Blank sheets")
  expect is_asking(tab)
  tab.press("backspace")
  tab.press("escape")
  expect not is_asking(tab) and kept(tab) == mine and tab.value("Name") == "Nose"
  tab.click("Undo")
  expect kept(tab) == samples.panda()
  tab.click("Redo")

  download_animation(tab)
  file = json.encode(ball_and_dot())
  open_file(tab, file)
  expect is_asking(tab)
  tab.click("Cancel")
  open_file(tab, file[..file.size / 2])
  expect tab.is_visible("That file isn't a drawing that was saved from this page.")
  expect not is_asking(tab) and kept(tab) == mine

  download_drawing(tab)
  start_with(tab, "Blank sheets")
  expect not is_asking(tab) and kept(tab) == Drawing()
  tab.click("Undo")
  expect kept(tab) == mine
}

test "work from before a reload is asked about, and the message about Undo goes when Undo does" {
  set_time_limit(120s)
  tab = open_tab("/")
  paint_nose(tab, "Moss")
  tab.reload()
  start_with(tab, "Panda")
  expect is_asking(tab)
  tab.click("Replace")
  expect kept(tab) == samples.panda() and tab.is_visible(undo_message) and tab.is_enabled("Undo")
  paint_nose(open_tab("/"), "Sky")
  expect tab.is_disabled("Undo") and not tab.is_visible(undo_message)
}

type Step = paint | undo | save_drawing | save_animation | reload | other_tab | new_bear | open

test "whatever came before, the page asks just when there's unsaved work, and does as it's told" {
  set_time_limit(300s)
  var rng = random.new(each(1, 2, 3)), filed: Drawing? = none
  choices = [
    ("Blank sheets", Drawing()), ("Brown bear", samples.brown_bear()), ("Panda", samples.panda()),
  ]
  files = [ball_and_dot(), body_and_belly()]
  tab = open_with(files[0])
  for _ in 0..60 {
    before = kept(tab)
    is_blank = before.parts.is_empty()
    step = (Step.all[..] + [Step.paint, :new_bear, :open])[rng.below(Step.all.size + 3)]
    var fresh: Drawing? = none
    match step {
      :paint => if not is_blank {
        tab.click(css(".parts li:first-child .part"))
        tab.click(["Moss", "Sky"][rng.below(2)])
      }
      :undo => if tab.is_enabled("Undo") { tab.click("Undo") }
      :save_drawing => if not is_blank {
        download_drawing(tab)
        filed = copy before
      }
      :save_animation => if not is_blank { download_animation(tab) }
      :reload => {
        tab.reload()
        filed = none
      }
      :other_tab => keep(tab, files[rng.below(2)])
      :new_bear => {
        (label, drawing) = choices[rng.below(3)]
        start_with(tab, label)
        fresh = drawing
      }
      :open => {
        file = files[rng.below(2)]
        open_file(tab, json.encode(file))
        fresh = file
      }
    }

    wanted = fresh else continue
    is_unsaved = before != filed and choices.all(((_, drawing)) => drawing != before)
    expect is_asking(tab) == is_unsaved
    if is_unsaved {
      expect kept(tab) == before
      answer = ["Replace", "Replace", "Cancel", "escape"][rng.below(4)]
      if answer == "escape" { tab.press(answer) } else { tab.click(answer) }
      if answer != "Replace" {
        expect kept(tab) == before and not is_asking(tab)
        continue
      }
    }

    expect kept(tab) == wanted
    if step == :open { filed = wanted }
  }
}

test "no key changes the drawing while the question is open, wherever the focus has gone" {
  set_time_limit(120s)
  tab = open_with(body_and_belly())

  // There's a step to undo and one to redo, and typing that the browser itself could undo.
  tab.click("Select Belly")
  tab.press_in("Name", "x")
  for button in ["Cream", "Undo"] { tab.click(button) }
  before = kept(tab)
  start_with(tab, "Panda")
  for clicked in [none, some(4.0), some(-60.0)] {
    if clicked is some(x) {
      tab.point_at(css("dialog"), x, 30.0)
      tab.pointer_down()
      tab.pointer_up()
    }

    for key in ["backspace", "delete", "ctrl+z", "ctrl+shift+z", "ctrl+y", "down", "o", "p"] {
      tab.press(key)
      expect is_asking(tab) and kept(tab) == before
    }
  }

  tab.press("escape")
  expect tab.value("Name") == before.parts[1].name and tab.is_enabled("Redo")
  expect chosen_tool(tab) == "Move"
}

test "nor does a key that's pressed on a message, which can still take the focus" {
  set_time_limit(120s)
  tab = open_tab("/")
  start_with(tab, "Panda")
  paint_nose(tab, "Moss")
  before = kept(tab)
  start_with(tab, "Blank sheets")
  tab.press("F8")
  expect tab.is_focused("OK")
  for is_dismissed in [false, true] {
    if is_dismissed { tab.click("Dismiss") }
    for key in ["backspace", "ctrl+z"] {
      tab.press(key)
      expect is_asking(tab) and kept(tab) == before
    }
  }

  tab.press("escape")
  expect not is_asking(tab) and kept(tab) == before and tab.value("Name") == "Nose"
}

test "Replace doesn't take away what another tab drew while the question was open" {
  set_time_limit(120s)
  tab = open_with(body_and_belly())
  start_with(tab, "Panda")
  keep(tab, ball_and_dot(), is_heard: each(true, false))
  tab.click("Replace")
  expect kept(tab) == ball_and_dot() and not tab.is_visible(undo_message)
  expect tab.is_visible("Another tab has changed the drawing, so that wasn't done.")
}

test "the message about Undo also goes when the tab finds that it has missed a change" {
  set_time_limit(120s)
  tab = open_tab("/")
  start_with(tab, "Panda")
  expect tab.is_visible(undo_message)
  keep(tab, ball_and_dot(), is_heard: false)
  tab.click("Undo")
  expect kept(tab) == ball_and_dot() and not tab.is_visible(undo_message)
}

test "a new bear faces the front and has its tool, and Undo is mentioned only if a bear was lost" {
  set_time_limit(120s)
  tab = open_tab("/")
  tab.type("Roll", "45")
  tab.click("Bend")
  start_with(tab, "Brown bear")
  expect tab.value("Roll") == "0" and chosen_tool(tab) == "Move"
  expect tab.is_disabled("Undo") and messages(tab) == []

  start_with(tab, "Blank sheets")
  expect chosen_tool(tab) == "Shape" and tab.is_disabled("Save") and messages(tab) == [undo_message]
  tab.press("p")
  wait(10s)
  expect tab.value("Roll") == "0" and messages(tab) == []

  start_with(tab, "Panda")
  expect kept(tab) == samples.panda() and chosen_tool(tab) == "Move" and messages(tab) == []
}

test "Cancel keeps the angle, the tool and the selection, and Replace starts them afresh" {
  set_time_limit(120s)
  tab = open_tab("/")
  paint_nose(tab, "Moss")
  tab.click("Bend")
  tab.type("Roll", "45")
  start_with(tab, "Panda")
  tab.click("Cancel")
  expect tab.value("Roll") == "45" and chosen_tool(tab) == "Bend" and tab.value("Name") == "Nose"
  start_with(tab, "Panda")
  tab.click("Replace")
  expect tab.value("Roll") == "0" and chosen_tool(tab) == "Move" and not has_selection(tab)
}
