// Moves and resizes attached parts on the page.
import json
import test_tabs { BrowserTab, css, open_tab, wait }
import ./hands {
  bounds_of, download_drawing, front, kept, messages, open_file, open_with, part_count, path_of,
  shape_in, side, start_with, stroke,
}
import ./rules/brown
import ./rules/drawing { Drawing, Part }
import ./rules/fixtures {
  at, attached_bear, bear_with_bow, body_id, bow_id, ear_id, early_bear, head_id, inner_ear_id,
  nose_id, oval,
}
import ./rules/geometry { Bounds }
import ./rules/samples

with test_tabs

fn press_times(tab: BrowserTab, sheet: Str, key: Str, times: Int) {
  for _ in 0..times { tab.press_in(sheet, key) }
}

const kept_to_line =
  "Head only goes up or down, since it carries a mirrored part that can't follow it sideways."

const ear_stops = "Ear has reached the edge of the side sheet."
const nose_stops = "Nose has reached the edge of the sheet."

// The left and right of a shape on the front sheet.
fn span(tab: BrowserTab, part: Int, is_twin: Bool = false) -> (Int, Int) {
  bounds = bounds_of(tab, shape_in(".front", part, is_twin: is_twin))
  (bounds.left, bounds.right)
}

fn with_head_lowered(down: Int) -> List<Part> {
  attached_bear().parts.map(part => if part.id == body_id {
    part
  } else {
    Part { ..part, front: part.front.moved(at(0, down)), side: part.side?.moved(at(0, down)) }
  })
}

test "a head that's dragged down and sideways takes its face straight down, in one step to undo" {
  set_time_limit(120s)
  tab = open_with(attached_bear())
  stroke(tab, front, [(0, 1200), (150, 1350), (300, 1500)])
  expect kept(tab).parts == with_head_lowered(300) and messages(tab) == [kept_to_line]
  tab.click("Undo")
  expect kept(tab) == attached_bear() and tab.is_disabled("Undo")
}

test "a head that's nudged up stops when the ear's side does, and comes back exactly" {
  set_time_limit(120s)
  tab = open_with(attached_bear())
  tab.click("Select Head")
  press_times(tab, front, "shift+up", 8)
  expect kept(tab).parts == with_head_lowered(-500) and messages(tab) == [ear_stops]
  expect bounds_of(tab, shape_in(".side", ear_id)).top == 0
  press_times(tab, front, "shift+down", 5)
  expect kept(tab) == attached_bear()
}

test "the keyboard's pen carries the face too" {
  set_time_limit(120s)
  tab = open_with(attached_bear())
  tab.press_in(front, "enter")
  press_times(tab, front, "shift+up", 10)
  for key in ["enter", "shift+down", "shift+right", "shift+down", "enter"] { tab.press(key) }
  expect kept(tab).parts == with_head_lowered(200) and messages(tab) == [kept_to_line]
}

fn add_bow(tab: BrowserTab) {
  tab.click("Oval")
  stroke(tab, front, [(-1000, 500), (-800, 700)])
  tab.type("Name", "Bow")
  tab.click("Mirrored")
  tab.type("Attached to", "Ear")
  tab.click("Move")
}

fn expect_bow_to_follow_left_ear(tab: BrowserTab) {
  stroke(tab, front, [(850, 800), (1050, 800)])
  expect span(tab, ear_id) == (700, 1100) and span(tab, ear_id, is_twin: true) == (-1100, -700)
  expect span(tab, inner_ear_id, is_twin: true) == (750, 950)
    and span(tab, inner_ear_id) == (-950, -750)
  expect span(tab, bow_id) == (-1200, -1000) and tab.has_text("Select Bow", "guessed")
  expect kept(tab).parts[head_id] == attached_bear().parts[head_id]
  tab.click("Undo")
  press_times(tab, front, "shift+left", 10)
  expect span(tab, ear_id) == (-500, -100)
    and span(tab, inner_ear_id, is_twin: true) == (-450, -250)
  expect span(tab, bow_id) == (0, 200)
}

test "a bow follows its own ear, even across the centre line" {
  set_time_limit(120s)
  tab = open_with(attached_bear())
  add_bow(tab)
  expect_bow_to_follow_left_ear(tab)
}

test "attachments outlast a file and a reload, and a file with a loop or a missing part is refused" {
  set_time_limit(120s)
  tab = open_with(attached_bear())
  file = download_drawing(tab)
  start_with(tab, "Blank sheets")
  open_file(tab, file)
  tab.reload()
  add_bow(tab)
  expect_bow_to_follow_left_ear(tab)
  (before, missing_id) = (kept(tab), 17)
  for carrier in [inner_ear_id, missing_id] {
    wait(10s)
    open_file(tab, file.replace(`"Head",`, "\"Head\",\"attached_to\":\{\"part\":{carrier}},"))
    expect tab.is_visible("That file isn't a drawing that was saved from this page.")
    expect kept(tab) == before and part_count(tab) == 6
  }
}

test "on the side sheet the nose stops the head, and a guessed nose goes from where it was shown" {
  set_time_limit(120s)
  tab = open_with(attached_bear())
  stroke(tab, side, [(-400, 1500), (1200, 1600)])
  expect messages(tab) == [nose_stops]
  parts = kept(tab).parts
  expect parts[head_id].side == oval(200, 900, 1800, 2300)
  expect parts[ear_id].side == oval(800, 600, 1200, 1100)
  expect parts[nose_id].side == oval(1700, 1600, 2000, 1800)
  expect parts.map(part => part.front) == attached_bear().parts.map(part => part.front)
  for button in ["Undo", "Select Nose", "Guess the side", "Select Head"] { tab.click(button) }
  was = bounds_of(tab, shape_in(".side", nose_id))
  tab.press_in(side, "shift+right")
  expect bounds_of(tab, shape_in(".side", nose_id))
    == Bounds { ..was, left: was.left + 100, right: was.right + 100 }
  expect not tab.has_text("Select Nose", "guessed")
}

test "a drag that only wanders sideways gets no message, and a sideways nudge gets one" {
  set_time_limit(120s)
  tab = open_with(attached_bear())
  stroke(tab, front, [(0, 1200), (40, 1230), (60, 1400), (120, 1900)])
  expect kept(tab).parts == with_head_lowered(700) and messages(tab) == []
  tab.click("Undo")
  press_times(tab, front, "left", 3)
  expect messages(tab) == [kept_to_line] and tab.is_disabled("Undo")
}

test "a new reason for stopping replaces the last, and two at once share a message" {
  set_time_limit(120s)
  tab = open_with(attached_bear())
  stroke(tab, front, [(0, 1200), (0, 500), (600, 400), (0, 300)])
  wait(1s)
  expect messages(tab) == ["{kept_to_line} {ear_stops}"]
  press_times(tab, side, "shift+right", 11)
  wait(1s)
  expect messages(tab) == [nose_stops]
}

test "a bow that stops an ear from going outward is named, and the ear still goes down" {
  set_time_limit(120s)
  tab = open_with(bear_with_bow())
  stroke(tab, front, [(850, 800), (1950, 1000)])
  expect kept(tab).parts[bow_id].front == oval(-2000, 700, -1800, 900)
  expect messages(tab) == ["Bow has reached the edge of the sheet."]
}

test "no carried part is blamed when the one in hand reaches the edge" {
  set_time_limit(120s)
  tab = open_with(attached_bear())
  stroke(tab, side, [(-400, 1500), (-1900, 4300)])
  expect kept(tab).parts[head_id].side == oval(-2000, 3000, -400, 4400) and messages(tab) == []
}

fn front_of(tab: BrowserTab, part: Int) -> (Int, Int, Int, Int) {
  Bounds { left, top, right, bottom } = kept(tab).parts[part].front.bounds()
  (left, top, right, bottom)
}

test "a head that's resized stretches its face, until the ears touch the edges" {
  set_time_limit(120s)
  tab = open_with(attached_bear())
  tab.click("Select Head")
  stroke(tab, front, [(860, 2260), (1260, 2960)])
  expect front_of(tab, head_id) == (-1200, 800, 1200, 2900)
  expect front_of(tab, ear_id) == (750, 500, 1350, 1100)
  expect front_of(tab, nose_id) == (-150, 1850, 150, 2150)
  expect kept(tab).parts.map(part => part.side) == attached_bear().parts.map(part => part.side)
  tab.click("Undo")
  expect kept(tab) == attached_bear()
  stroke(tab, front, [(860, 2260), (1960, 2260)])
  expect front_of(tab, head_id) == (-1778, 800, 1778, 2200)
  expect front_of(tab, ear_id) == (1111, 600, 2000, 1000)
  round = oval(1111, 600, 2000, 1000).points
  for i, point in kept(tab).parts[ear_id].front.points { expect point.distance_to(round[i]) <= 3.0 }
}

test "Move alone drags, nudges and resizes just the head, keeps its attachments, and isn't kept" {
  set_time_limit(120s)
  tab = open_with(attached_bear())
  expect not tab.is_checked("Move alone")
  tab.click("Move alone")
  stroke(tab, front, [(0, 1200), (300, 1500)])
  expect front_of(tab, head_id) == (-500, 1100, 1100, 2500) and messages(tab) == []
  tab.press_in(side, "shift+left")
  stroke(tab, front, [(1160, 2560), (1360, 2560)])
  expect front_of(tab, head_id) == (-500, 1100, 1300, 2500)
  expect kept(tab).parts[head_id].side == oval(-900, 1100, 700, 2500)
  expect all_but_head(kept(tab)) == all_but_head(attached_bear())
  tab.reload()
  expect not tab.is_checked("Move alone")
}

fn all_but_head(drawing: Drawing) -> List<Part> { drawing.parts.filter(part => part.id != head_id) }

test "bending, redrawing, painting or mirroring the head leaves what it carries as it was" {
  set_time_limit(120s)
  tab = open_with(attached_bear())
  tab.click("Select Head")
  for (tool, sheet) in [("Bend", front), ("Bend", side), ("Redraw", front), ("Redraw", side)] {
    before = kept(tab)
    tab.click(tool)
    stroke(tab, sheet, [(-780, 1500), (-1200, 1100), (0, 900)])
    expect kept(tab) != before and all_but_head(kept(tab)) == all_but_head(attached_bear())
  }

  for control in ["Moss", "Mirrored", "Mirrored"] { tab.click(control) }
  expect all_but_head(kept(tab)) == all_but_head(attached_bear())
}

// How many outlines are marked on a sheet, for each part.
fn marks(tab: BrowserTab, sheet: Str) -> List<Int> {
  List.filled_by(6, part => tab.count(css("{sheet} .carried[data-part='{part}']")))
}

test "both sheets mark what the selected part carries, and the marks go along with it" {
  set_time_limit(120s)
  tab = open_with(bear_with_bow())
  tab.click("Select Head")
  expect marks(tab, ".front") == [0, 0, 2, 2, 1, 1] and marks(tab, ".side") == [0, 0, 1, 1, 1, 1]
  stroke(tab, front, [(0, 1200), (0, 1500)])
  for sheet in [".front", ".side"] {
    expect path_of(tab, css("{sheet} .carried[data-part='{nose_id}']"))
      == path_of(tab, shape_in(sheet, nose_id))
  }

  tab.click("Select Ear")
  expect marks(tab, ".front") == [0, 0, 0, 2, 0, 1]
  tab.click("Select Body")
  expect tab.count(css(".carried")) == 0
}

// The names of the parts that differ from an earlier drawing's, each of which has gone 100 down.
fn lowered_since(tab: BrowserTab, before: Drawing) -> Text {
  var names = List<Text>()
  for i, part in kept(tab).parts {
    was = before.parts[i]
    if part == was { continue }
    expect part.front == was.front.moved(at(0, 100)) and part.side == was.side?.moved(at(0, 100))
    names.push(part.name)
  }

  names.join(", ")
}

test "each sample's body carries everything, its head takes its face along, and each leg its pad" {
  set_time_limit(120s)
  (label, bear, face) = each(
    (
      "Brown bear",
      samples.brown_bear(),
      "Cheek, Eye, Muzzle, Mouth, Nose, Cap tip, Pompom, Nightcap, Brim",
    ),
    ("Panda", samples.panda(), "Eye patch, Eye, Muzzle, Mouth, Nose"),
  )

  // The panda has the same ids for these.
  (body, pad) = (brown.body, brown.foot_pad)
  expect bear.parts.filter(part => not bear.carries(body, part.id)).map(part => part.name)
    == ["Body"]
  tab = open_with(attached_bear())
  start_with(tab, label)
  for button in ["Replace", "Select Head"] { tab.click(button) }
  tab.press_in(front, "shift+down")
  expect lowered_since(tab, bear) == "Ear, Inner ear, Head, {face}"
  (left, right) = span(tab, pad)
  tab.click("Select Leg")
  tab.press_in(front, "shift+right")
  expect left > 0 and span(tab, pad) == (left + 100, right + 100)
  expect span(tab, pad, is_twin: true) == (-right - 100, -left - 100)
}

test "a brown bear from before attachments has none, and its head moves alone" {
  set_time_limit(120s)
  tab = open_tab("/")
  open_file(tab, early_bear)
  expect part_count(tab) == brown.part_count and tab.count(css(".carrier")) == 0
  tab.click("Select Head")
  tab.press_in(front, "shift+down")
  expect lowered_since(tab, json.decode<Drawing>(early_bear)) == "Head"
}
