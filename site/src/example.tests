// Follows "Your first bear" in README.md, a step at a time.
import test_tabs { css, wait }
import ./hands {
  blank_sheets, bounds_of, download_animation, front, messages, part_names, paths_in, reel_of,
  shape_in, side, stroke,
}

with test_tabs

const head = 1
const ear = 2
const muzzle = 3

test "the README's example goes from blank sheets to a bear that rolls, and its animation" {
  set_time_limit(120s)
  tab = blank_sheets()
  expect tab.count(css(".front .mannequin")) == 1
  expect messages(tab) == ["Undo brings your last bear back."]

  tab.click("Oval")
  stroke(tab, front, [(-980, 1850), (980, 3850)])
  stroke(tab, front, [(-850, 630), (850, 2070)])
  stroke(tab, front, [(480, 500), (1000, 1020)])
  expect tab.count(shape_in(".front", ear, is_twin: true)) == 1

  stroke(tab, front, [(-320, 1370), (320, 1870)])
  tab.click("Cream")
  expect part_names(tab) == ["Oval 4", "Oval 3", "Oval 2", "Oval 1"]
  expect tab.count(css(".bed .shape:has(path[fill='#f8e2b8'])")) == 1
  expect paths_in(tab, ".side").size == 5 and tab.has_text("Select Oval 4", "guessed")

  tab.click("Move")
  middle = bounds_of(tab, shape_in(".side", muzzle)).centre()
  stroke(tab, side, [(middle.x, middle.y), (middle.x + 200, middle.y)])
  expect bounds_of(tab, shape_in(".side", muzzle)).right
    > bounds_of(tab, shape_in(".side", head)).right
  expect not tab.has_text("Select Oval 4", "guessed")

  tab.click("Poke")
  wait(3s)
  expect tab.texts(css(".reading")) == ["180° back"]
  expect tab.count(css(".bed .shape[data-part='{muzzle}'] ~ .shape[data-part='{head}']")) == 1

  frames = reel_of(download_animation(tab)).frames
  expect tab.downloads()[0].name == "rolling-bear.svg" and frames.size == 40
  expect paths_in(tab, ".bed").all(path => frames[20].contains(path))
}
