import json
import test_tabs { BrowserTab, css, open_tab, wait }
import ./hands {
  begin_stroke, front, has_selection, open_file, part_count, side, start_with, stroke,
}
import ./rules/brown
import ./rules/fixtures { disc, drawing_of, part }

with test_tabs

const panda_parts = 14

test "the drawing is still there after a reload" {
  set_time_limit(120s)
  tab = open_tab("/")
  start_with(tab, "Panda")
  tab.reload()
  expect part_count(tab) == panda_parts and tab.is_visible("Select Eye patch")
}

test "a damaged save gives the sample bear, and the page says why" {
  set_time_limit(120s)
  notice = "The drawing that was kept in this browser couldn't be read, so this is the sample."
  tab = open_tab("/")
  expect not tab.is_visible(notice)
  tab.store(:local, "bear", `{"parts":[{"id":0}]}`)
  tab.reload()
  expect part_count(tab) == brown.part_count and tab.is_visible(notice)
}

test "drawing goes on when the browser's storage is full" {
  set_time_limit(120s)
  tab = open_tab("/")
  tab.set_storage_full(true)
  start_with(tab, "Panda")
  expect part_count(tab) == panda_parts
}

test "another tab's change ends a drag here, and can't be erased by Undo" {
  set_time_limit(120s)
  tab = open_tab("/")
  start_with(tab, "Panda")
  panda = tab.stored(:local, "bear")
  start_with(tab, "Brown bear")
  begin_stroke(tab, front, [(0, 2800), (600, 2800)])
  tab.store(:local, "bear", panda)
  wait(1s)
  tab.pointer_up()
  expect part_count(tab) == panda_parts
    and tab.is_disabled("Undo")
    and tab.stored(:local, "bear") == panda
}

test "two tabs take turns at one drawing" {
  set_time_limit(120s)
  (first, second) = (open_tab("/"), open_tab("/"))
  first.click("Select Brim")
  first.click("Delete part")
  second.click("Select Pompom")
  second.click("Delete part")
  expect part_count(first) == brown.part_count - 2 and part_count(second) == brown.part_count - 2
}

test "a tab that missed another's change doesn't save over it" {
  set_time_limit(120s)
  tab = open_tab("/")
  tab.click("Select Brim")
  theirs = json.encode(drawing_of([part(disc(0, 500, 100))]))
  tab.store(:local, "bear", theirs, is_heard: false)
  tab.click("Moss")
  expect tab.stored(:local, "bear") == theirs
}

const overtaken = "Another tab has changed the drawing, so that wasn't done."

type Edit =
  | paint
  | rename
  | mirror
  | attach
  | delete
  | nudge
  | drag
  | draw
  | reorder
  | undo
  | redo
  | start_over
  | open

fn make(tab: BrowserTab, change: Edit) {
  match change {
    :paint => tab.click("Sky")
    :rename => tab.type("Name", "B")
    :mirror => tab.click("Mirrored")
    :attach => tab.type("Attached to", "Part")
    :delete => tab.click("Delete part")
    :nudge => tab.press_in(side, "left")
    :drag => stroke(tab, front, [(0, 2000), (600, 2000)])
    :draw => {
      tab.click("Oval")
      stroke(tab, front, [(0, 3000), (600, 3600)])
    }
    :reorder => {
      tab.focus(css(".parts li:first-child button:not(.part)"))
      for key in ["space", "down", "space"] { tab.press(key) }
    }
    :undo => tab.click("Undo")
    :redo => tab.click("Redo")
    :start_over => {
      start_with(tab, "Blank sheets")
      tab.click("Replace")
    }
    :open => {
      open_file(tab, json.encode(drawing_of([part(disc(0, 900, 300))])))
      tab.click("Replace")
    }
  }
}

test "no change of any kind erases work that a tab hasn't heard of, and the tab catches up" {
  set_time_limit(300s)
  tab = open_tab("/")
  ours = json.encode(drawing_of([part(disc(0, 500, 100)), part(disc(0, 2000, 300))]))
  theirs = json.encode(drawing_of(List.filled(3, part(disc(0, 500, 100)))))
  for change in Edit.all {
    tab.store(:local, "bear", ours)
    tab.click(css(".parts li:first-child .part"))
    for button in ["Move", "Moss", "Rose", "Undo"] { tab.click(button) }
    tab.store(:local, "bear", theirs, is_heard: false)
    make(tab, change)
    expect tab.stored(:local, "bear") == theirs and part_count(tab) == 3
    expect tab.is_disabled("Undo") and tab.is_disabled("Redo")
    expect not has_selection(tab)
    expect tab.is_visible(overtaken) and not tab.is_visible("Undo brings your last bear back.")
    wait(10s)
  }
}

test "a tab that couldn't save keeps its own work, and doesn't erase what another saved meanwhile" {
  set_time_limit(120s)
  tab = open_tab("/")
  tab.set_storage_full(true)
  start_with(tab, "Panda")
  tab.set_storage_full(false)
  theirs = json.encode(drawing_of([part(disc(0, 500, 100))]))
  tab.store(:local, "bear", theirs)
  tab.click("Select Nose")
  tab.click("Delete part")
  expect part_count(tab) == panda_parts - 1 and tab.stored(:local, "bear") == theirs
}

test "if the browser's storage is wiped, the next change saves the whole drawing again" {
  set_time_limit(120s)
  tab = open_tab("/")
  start_with(tab, "Panda")
  tab.click("Select Nose")
  tab.store(:local, "bear", none, is_heard: false)
  tab.click("Delete part")
  tab.reload()
  expect part_count(tab) == panda_parts - 1
}

test "the browser asks before the page is left, but only while it couldn't keep the drawing" {
  set_time_limit(120s)
  tab = open_tab("/")
  tab.set_storage_full(true)
  start_with(tab, "Panda")
  tab.set_storage_full(false)
  start_with(tab, "Blank sheets")
  tab.reload()
  expect tab.browser_messages() == []
  tab.set_storage_full(true)
  start_with(tab, "Panda")
  tab.reload()
  expect tab.browser_messages() == ["Leave site?"]
}
