// Helpers for page tests, which draw on the sheets and read the pictures back.
import json
import test_tabs { BoundingBox, BrowserTab, css, open_tab }
import ./rules/drawing { Drawing }
import ./rules/geometry { Bounds, rounded_point }
import ./rules/ruler

pub const front = "Front sheet"
pub const side = "Side sheet"

pub fn open_with(drawing: Drawing) -> BrowserTab {
  tab = open_tab("/")
  tab.store(:local, "bear", json.encode(drawing))
  tab
}

pub fn kept(tab: BrowserTab) -> Drawing {
  json.try_decode<Drawing>(tab.stored(:local, "bear") else "") else panic("no drawing is kept")
}

// The path is in the drawing's own units.
pub fn begin_stroke(tab: BrowserTab, sheet: Str, path: [(Int, Int)]) {
  for i, (x, y) in path {
    tab.point_at(sheet, F64(x), F64(y))
    if i == 0 { tab.pointer_down() }
  }
}

pub fn stroke(tab: BrowserTab, sheet: Str, path: [(Int, Int)]) {
  begin_stroke(tab, sheet, path)
  tab.pointer_up()
}

pub fn shape_in(picture: Str, part: Int, is_twin: Bool = false) -> Text {
  css("{picture} .shape[data-part='{part}'][data-twin='{is_twin}'] .outline")
}

pub fn path_of(tab: BrowserTab, shape: Str) -> Text {
  tab.attribute(shape, "d") else panic("no path")
}

pub fn bounds_of(tab: BrowserTab, shape: Str) -> Bounds {
  Bounds.around(ruler.read(path_of(tab, shape)).map(spot => rounded_point(spot.x, spot.y)))
}

// A pointer lands on whole pixels, each of which is about ten units.
pub fn is_about(found: Bounds, left: Int, top: Int, right: Int, bottom: Int) -> Bool {
  [found.left - left, found.top - top, found.right - right, found.bottom - bottom].all(
    gap => gap.abs() <= 15
  )
}

pub fn holds(frame: BoundingBox, piece: BoundingBox) -> Bool {
  frame.x <= piece.x
    and piece.x + piece.width <= frame.x + frame.width
    and frame.y <= piece.y
    and piece.y + piece.height <= frame.y + frame.height
}
