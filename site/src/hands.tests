// Helpers for page tests, which draw on the sheets and read the pictures back.
import json
import test_tabs { BoundingBox, BrowserTab, css, open_tab, wait }
import ./rules/drawing { Drawing }
import ./rules/geometry { Bounds, Point, rounded_point }
import ./rules/ruler { Spot }

pub const front = "Front sheet"
pub const side = "Side sheet"

pub fn open_with(drawing: Drawing, browser: Str = "tab") -> BrowserTab {
  tab = open_tab("/", browser: browser)
  keep(tab, drawing)
  tab
}

// Puts a drawing in the browser's storage, as another tab would.
pub fn keep(tab: BrowserTab, drawing: Drawing, is_heard: Bool = true) {
  tab.store(:local, "bear", json.encode(drawing), is_heard: is_heard)
}

pub fn kept(tab: BrowserTab) -> Drawing {
  json.try_decode<Drawing>(tab.stored(:local, "bear") else "") else panic("no drawing is kept")
}

pub fn start_with(tab: BrowserTab, choice: Str) {
  tab.click("New bear")
  tab.click(choice)
}

pub fn blank_sheets() -> BrowserTab {
  tab = open_tab("/")
  start_with(tab, "Blank sheets")
  tab
}

pub fn open_file(tab: BrowserTab, bytes: [u8]) {
  tab.add_file("bear.json", "application/json", bytes)
  tab.type("Open", "bear.json")
  wait(1s)
}

pub fn download_drawing(tab: BrowserTab) -> ignorable Text {
  download(tab, "Drawing, to open later")
}

pub fn download_animation(tab: BrowserTab) -> ignorable Text {
  download(tab, "Animation, to show a friend")
}

fn download(tab: BrowserTab, choice: Str) -> Text {
  earlier = tab.downloads().size
  tab.click("Save")
  tab.click(choice)
  tab.downloads()[earlier].text()
}

// An animation's text, cut into the heading that has its timing, and then its frames.
pub data Reel { heading: Text, frames: List<Text> }

pub fn reel_of(animation: Str) -> Reel {
  pieces = animation.split_text(`<g class="frame"`).list().map(piece => Text(piece))
  Reel { heading: pieces[0], frames: pieces[1..] }
}

// The path is in the drawing's own units.
pub fn begin_stroke(tab: BrowserTab, sheet: Str, path: [(Int, Int)]) {
  for i, (x, y) in path {
    tab.point_at(sheet, F64(x), F64(y))
    if i == 0 { tab.pointer_down() }
  }
}

pub fn stroke(tab: BrowserTab, sheet: Str, path: [(Int, Int)]) {
  begin_stroke(tab, sheet, path)
  tab.pointer_up()
}

// Drags out one of a column of small ovals, to the right on the front sheet.
pub fn draw_oval(tab: BrowserTab, number: Int) {
  tab.click("Oval")
  stroke(tab, front, [(1000, 200 + 600 * number), (1400, 600 + 600 * number)])
}

// Draws with a freehand tool, and returns the pencil line as it was just before the pen lifted.
pub fn draw(tab: BrowserTab, tool: Str, sheet: Str, path: [Point]) -> ignorable List<Spot> {
  tab.click(tool)
  begin_stroke(tab, sheet, path.map(point => (point.x, point.y)))
  pencil = tab.attribute(css(".pencil:not(.twin)"), "points") else panic("no pencil line")
  tab.pointer_up()
  ruler.read(pencil)
}

pub fn part_count(tab: BrowserTab) -> Int { tab.count(css(".part")) }

// The names in the list, from the top down.
pub fn part_names(tab: BrowserTab) -> List<Text> { tab.texts(css(".part .name")) }

pub fn has_selection(tab: BrowserTab) -> Bool { not tab.is_visible("Paint for new shapes") }

pub fn chosen_tool(tab: BrowserTab) -> Text {
  [label] = tab.texts(css(".tools [aria-pressed=true]")) else panic("not one tool")
  label
}

// What each toast says, without its buttons.
pub fn messages(tab: BrowserTab) -> List<Text> {
  tab.texts(css("[data-kind]")).map(text => Text(text.cut_text(" OK").0))
}

pub fn shape_in(picture: Str, part: Int, is_twin: Bool = false) -> Text {
  css("{picture} .shape[data-part='{part}'][data-twin='{is_twin}'] .outline")
}

pub fn path_of(tab: BrowserTab, shape: Str) -> Text {
  tab.attribute(shape, "d") else panic("no path")
}

// The path of each shape in a picture, from the bottom up.
pub fn paths_in(tab: BrowserTab, picture: Str) -> List<Text> {
  List.filled_by(tab.count(css("{picture} .shape")), layer => {
    path_of(tab, css("{picture} .shape:nth-child({layer + 1}) .outline"))
  })
}

// Turns the bear, and returns the paths that the bed then shows.
pub fn bed_at(tab: BrowserTab, degrees: Int) -> List<Text> {
  tab.type("Roll", "{degrees}")
  paths_in(tab, ".bed")
}

pub fn ink_in(tab: BrowserTab, picture: Str, part: Int, is_twin: Bool = false) -> List<Spot> {
  ruler.read(path_of(tab, shape_in(picture, part, is_twin: is_twin)))
}

pub fn bounds_of(tab: BrowserTab, shape: Str) -> Bounds {
  Bounds.around(ruler.read(path_of(tab, shape)).map(spot => rounded_point(spot.x, spot.y)))
}

// A pointer lands on whole pixels, each of which is about ten units.
pub fn is_about(found: Bounds, left: Int, top: Int, right: Int, bottom: Int) -> Bool {
  [found.left - left, found.top - top, found.right - right, found.bottom - bottom].all(
    gap => gap.abs() <= 15
  )
}

pub fn holds(frame: BoundingBox, piece: BoundingBox) -> Bool {
  frame.x <= piece.x
    and piece.x + piece.width <= frame.x + frame.width
    and frame.y <= piece.y
    and piece.y + piece.height <= frame.y + frame.height
}
