// A finger that slips a little is still tapping.
import test_tabs { BrowserTab, open_blank_tab }
import ./hands { bounds_of, front, keep, kept, shape_in, side, stroke }
import ./rules/brown
import ./rules/fixtures { body_and_belly }
import ./rules/gesture { Tool }

with test_tabs

fn touch_screen(width: Int) -> BrowserTab {
  tab = open_blank_tab()
  tab.add_touch_screen()
  tab.resize(width, 800)
  tab.visit("/")
  tab
}

// How many units there are in a pixel of a sheet.
fn pixel(tab: BrowserTab) -> F64 { 4000.0 / tab.bounding_box(front).width }

// The finger goes to each of these offsets, in pixels, from where it came down.
fn touch(tab: BrowserTab, sheet: Str, x: F64, y: F64, offsets: [(F64, F64)]) {
  scale = pixel(tab)
  tab.finger_down(sheet, x, y)
  for (across, down) in offsets { tab.finger_move(sheet, x + across * scale, y + down * scale) }
  tab.finger_up()
}

fn is_untouched(tab: BrowserTab) -> Bool {
  tab.stored(:local, "bear") is none and tab.is_disabled("Undo")
}

test "on a phone, a tap that slips 7 pixels selects the body, and doesn't redraw the ears" {
  set_time_limit(120s)
  tab = touch_screen(390)
  expect pixel(tab).is_near(13.0, 0.5)
  for button in ["Select Ear", "Redraw"] { tab.click(button) }
  touch(tab, side, -500.0, 3000.0, [(0.0, 7.0)])
  expect tab.value("Name") == "Body" and is_untouched(tab)
}

test "a finger's drag counts from where it began, and a mouse still drags by 3 pixels" {
  set_time_limit(120s)
  tab = touch_screen(390)
  belly = shape_in(".front", brown.belly)
  top = bounds_of(tab, belly).top
  touch(tab, front, 0.0, 3000.0, [(0.0, 20.0)])
  expect bounds_of(tab, belly).top == top + 258
  tab.click("Undo")
  stroke(tab, front, [(0, 3000), (0, 3039)])
  expect (bounds_of(tab, belly).top - top - 39).abs() <= 1
}

test "with any tool on either sheet, a finger taps within 8 pixels, and drags once it's past them" {
  set_time_limit(300s)
  tab = touch_screen(each(320, 1000))
  drawing = body_and_belly()
  keep(tab, drawing)
  for sheet in [front, side] {
    for tool in Tool.all {
      for button in ["Select Body", tool.label] { tab.click(button) }
      touch(tab, sheet, -800.0, 2800.0, [(0.0, 8.0), (-8.0, 0.0), (5.0, -6.0)])
      expect kept(tab) == drawing and tab.is_disabled("Undo") and tab.value("Name") == "Body"
      touch(tab, sheet, -800.0, 2800.0, [(0.0, 8.5), (1.0, 1.0)])
      expect kept(tab) != drawing
      tab.click("Undo")
    }

    // This is one of the body's resize handles.
    for button in ["Select Body", "Move"] { tab.click(button) }
    touch(tab, sheet, 1060.0, 3860.0, [(8.0, 0.0)])
    expect kept(tab) == drawing and tab.is_disabled("Undo")
  }
}

test "nothing moves under a finger until it's dragging, and then it follows the finger back" {
  set_time_limit(120s)
  tab = touch_screen(390)
  (belly, scale) = (shape_in(".bed", brown.belly), pixel(tab))
  top = bounds_of(tab, belly).top
  tab.finger_down(front, 0.0, 3000.0)
  for (pixels, moved) in [(8.0, 0), (9.0, 116), (2.0, 26)] {
    tab.finger_move(front, 0.0, 3000.0 + pixels * scale)
    expect bounds_of(tab, belly).top == top + moved
  }

  tab.finger_up()
  expect bounds_of(tab, belly).top == top + 26
}
